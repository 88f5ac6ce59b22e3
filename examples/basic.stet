import broker { CostTable, Memory }
import cores

const page_size = 4096

// Buffers `batches` pages of data, and pretends to write out whatever doesn't fit.
fn buffer(name: Str, batches: Size) {
  // It can run in 2 pages, and each further page is one less that it has to spill.
  costs = CostTable.sampled(2, batches, pages => max(batches - pages, 0) * page_size)
  broker.with_lease(costs, name, lease => {
    var used = 0
    for batch in 0..batches {
      // If pages are recalled, save what's in those from number `keep` on.
      lease.safe_point((pages, keep) => {
        pages.record_spill(max(used - keep, 0) * page_size)
        used = min(used, keep)
      })

      if used == lease.pages.count() {
        lease.pages.record_spill(page_size)
        used -= 1
      }

      lease.pages.at(used).fill(u8.wrap(batch))
      used += 1
    }
  })
}

fn main() {
  with Memory = broker.new(budget: 100, page_size) {
    cores.each(3, thread => buffer("buffer {thread}", 50 * (thread + 1)))
    Console.print("{broker.report()}")
  }
}
