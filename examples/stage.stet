import broker { CostTable, Lease, Memory, Pages }
import cores
import tasks

const page_size = 4096

// Restores the budget when it's dropped, however the stage ends.
unique type Room { budget: Size } cleanup broker.set_budget(budget)

// Runs a stage that needs memory of its own, up to the whole budget.
fn with_room<E>(pages: Size, stage: fn() fails E) {
  room = Room { budget: broker.report().goal }
  broker.set_budget(room.budget - pages)
  broker.wait_for_cut()
  stage()
  _ = take room
}

// Runs such a stage in the middle of a job, which may have to give up some of its own pages.
fn with_own_room<E>(
  edit lease: Lease,
  pages: Size,
  save: fn(edit Pages, Size) fails E,
  stage: fn() fails E,
) {
  room = Room { budget: broker.report().goal }
  broker.set_budget(room.budget - pages)
  lease.wait_for_cut(save)
  stage()
  _ = take room
}

fn align() {
  index = List.filled(60 * page_size, u8(1))
  Console.print("{index.size} bytes of index, and a budget of {broker.report().budget} pages")
}

fn sort() {
  broker.with_lease(CostTable.sampled(2, 100, pages => (100 - pages) * page_size), lease => {
    for _ in 0..10 {
      _ = tasks.sleep(10ms)
      lease.safe_point((_, _) => {})
    }
  })
}

fn sort_and_align() {
  broker.with_lease(CostTable.sampled(2, 100, pages => (100 - pages) * page_size), lease => {
    with_own_room(
      edit lease,
      60,
      (pages, keep) => pages.record_spill((pages.count() - keep) * page_size),
      align,
    )
  })
}

fn main() {
  with Memory = broker.new(budget: 100, page_size) {
    cores.each(2, thread => if thread == 0 { sort() } else { with_room(60, align) })
    sort_and_align()
    Console.print("{broker.report()}")
  }
}
