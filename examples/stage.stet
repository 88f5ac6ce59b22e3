import broker { CostTable, Memory }
import cores
import tasks

const page_size = 4096

fn align() {
  index = List.filled(60 * page_size, u8(1))
  Console.print("{index.size} bytes of index, and a budget of {broker.report().budget} pages")
}

fn sort() {
  broker.with_lease(CostTable.sampled(2, 100, pages => (100 - pages) * page_size), lease => {
    for _ in 0..10 {
      _ = tasks.sleep(10ms)
      lease.safe_point((_, _) => {})
    }
  })
}

fn sort_and_align() {
  broker.with_lease(CostTable.sampled(2, 100, pages => (100 - pages) * page_size), lease => {
    lease.with_room(
      60,
      (pages, keep) => pages.record_spill((pages.count() - keep) * page_size),
      _ => align(),
    )
  })
}

fn main() {
  with Memory = broker.new(budget: 100, page_size) {
    cores.each(2, thread => if thread == 0 { sort() } else { broker.with_room(60, align) })
    sort_and_align()
    Console.print("{broker.report()}")
  }
}
