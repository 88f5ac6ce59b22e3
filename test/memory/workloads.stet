// The pieces that the programs in this folder build their workloads from.
import broker { CostTable, Pages }
import cores
import queue
import random { Rng }
import tasks
import ./checkpoint
import ./checks { check, check_contents }

// From 32 bytes to 4 MiB. Half of them are powers of two.
pub fn any_page_size(edit rng: Rng) -> Size {
  power = 32 << rng.below(17)
  if rng.below(2) == 0 { power } else { power + rng.below(power) }
}

pub fn fill(edit pages: Pages, mark: u8) {
  for number in 0..pages.count() { pages.at(number).fill(mark) }
}

pub fn wait_until(test: fn() -> Bool) {
  while not test() and tasks.sleep(1ms) is :woke {}
}

// Fills an index of this many bytes in one list, holds it for a while, and reads it.
pub fn load(size: Size) {
  var index = List.filled(size, u8(0))
  for at in 0..size { index[at] = u8.wrap(at) }
  _ = tasks.sleep(300ms)
  check(index.count(byte => byte == 7) == size / 256, "the index holds what was written")
}

// Fills an index of many lists, and reads it. It never waits.
pub fn load_lists(lists: Size, size: Size) {
  index = List.filled_by(lists, number => List.filled(size, u8.wrap(number)))
  for number, list in index {
    check(list.count(byte => byte == u8.wrap(number)) == size, "the index holds what was written")
  }
}

// Runs `work` on each of a pool's items, none of which may fail. If one panics, the others go on,
// and then this fails with `Unfinished`.
pub fn in_a_pool<E>(
  items: Size = 1,
  max_tasks: Int = tasks.as_many_as_fit,
  work: concurrent fn(Int) fails E,
) {
  queue.Queue<Int>.new(items).feed_workers(
    max_tasks,
    start => for item in 0..items { check(start(item), "the pool takes every item") },
    item => work(item) catch _ { check(false, "the pool's item succeeds") },
  )
}

// Runs a job that's alone, and fills the whole budget.
pub fn whole_job(costs: CostTable) {
  broker.with_lease(costs, lease => {
    check(lease.pages.count() == broker.report().budget, "a job that's alone gets the whole budget")
    fill(edit lease.pages, 1)
    checkpoint.reach()
  })
}

// Fills the whole budget, is recalled once, to `keep` pages, and grows back. The pages that it
// keeps are `stride` apart.
pub fn lend(costs: CostTable, keep: Size, stride: Size = 1) {
  budget = broker.report().budget
  broker.with_lease(costs, lease => {
    check(lease.pages.count() == budget, "a job that's alone gets the whole budget")
    fill(edit lease.pages, 9)
    for number in 0..keep { lease.pages.at(number * stride).fill(1) }
    checkpoint.reach()

    var asked = List<Size>()
    while asked.is_empty() or lease.pages.count() < budget {
      _ = tasks.sleep(10ms)
      lease.safe_point((pages, told) => {
        asked.push(told)
        for number in 0..keep { pages.swap(number, number * stride) }
      })
    }

    check(asked == [keep] and lease.report().usage.recalls == 1, "it's recalled once, to its size")
    check_contents(lease.pages, keep, 1)
    fill(edit lease.pages, 1)
  })
}

// Waits until another job has the whole budget, and then takes this many pages from it.
pub fn borrow(pages: Size) {
  while broker.report().granted < broker.report().budget and tasks.sleep(10ms) is :woke {}
  broker.with_lease(CostTable.fixed(pages), lease => fill(edit lease.pages, 2))
}

// Runs two pieces of work at once, each isolated on a thread of its own.
pub fn side_by_side<E: Copy>(first: concurrent fn() fails E, second: concurrent fn() fails E) {
  cores.each(2, thread => tasks.isolated(() => if thread == 0 { first() } else { second() }))
}
