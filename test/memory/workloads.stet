// The pieces that the programs in this folder build their workloads from.
import broker { CostTable, Pages }
import queue
import random { Rng }
import tasks
import ./checkpoint
import ./checks { check }

// From 32 bytes to 4 MiB. Half of them are powers of two.
pub fn any_page_size(edit rng: Rng) -> Size {
  power = 32 << rng.below(17)
  if rng.below(2) == 0 { power } else { power + rng.below(power) }
}

pub fn fill(edit pages: Pages, mark: u8) {
  for number in 0..pages.count() { pages.at(number).fill(mark) }
}

pub fn wait_until(test: fn() -> Bool) {
  while not test() and tasks.sleep(1ms) is :woke {}
}

// Fills an index of this many bytes in one list, holds it for a while, and reads it.
pub fn load(size: Size) {
  var index = List.filled(size, u8(0))
  for at in 0..size { index[at] = u8.wrap(at) }
  _ = tasks.sleep(300ms)
  check(index.count(byte => byte == 7) == size / 256, "the index holds what was written")
}

// Fills an index of many lists, and reads it. It never waits.
pub fn load_lists(lists: Size, size: Size) {
  index = List.filled_by(lists, number => List.filled(size, u8.wrap(number)))
  for number, list in index {
    check(list.count(byte => byte == u8.wrap(number)) == size, "the index holds what was written")
  }
}

// Runs `work` on each of a pool's items, none of which may fail. If one panics, the others go on,
// and then this fails with `Unfinished`.
pub fn in_a_pool<E>(
  items: Size = 1,
  max_tasks: Int = tasks.as_many_as_fit,
  work: concurrent fn(Int) fails E,
) {
  queue.Queue<Int>.new(items).feed_workers(
    max_tasks,
    start => for item in 0..items { check(start(item), "the pool takes every item") },
    item => work(item) catch _ { check(false, "the pool's item succeeds") },
  )
}

// Runs a job that's alone, and fills the whole budget.
pub fn whole_job(costs: CostTable) {
  broker.with_lease(costs, lease => {
    check(lease.pages.count() == broker.report().budget, "a job that's alone gets the whole budget")
    fill(edit lease.pages, 1)
    checkpoint.reach()
  })
}
