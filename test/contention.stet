// Has many real threads join, grow, shrink and leave as fast as they can. Each one marks its pages,
// so a page that two jobs held at once would show. A deadlock would keep this from ending.
import broker { CostTable, Lease, Memory, Pages }
import cores
import random

const threads = 12
const jobs_per_thread = 300
const budget = 64

fn main() {
  with Memory = broker.new(budget, page_size: 64) {
    cores.each(threads, thread => {
      var rng = random.new(u64(thread))
      for _ in 0..jobs_per_thread {
        broker.with_lease(any_table(edit rng), lease => work(edit lease, edit rng, u8(thread + 1)))
      }
    })

    report = broker.report()
    Console.print("{report}")
    if report.granted != 0 or report.total.peak_pages > budget { panic("the books are wrong") }
  }
}

fn work(edit lease: Lease, edit rng: random.Rng, mark: u8) {
  var minimum = lease.report().minimum, marked = 0
  for _ in 0..20 {
    if rng.below(4) == 0 {
      costs = any_table(edit rng)
      {
        lease.declare(costs, (_, keep) => { marked = min(marked, keep) })
        minimum = costs.minimum()
      } catch broker.WouldDeadlock(_) {}
    } else {
      lease.safe_point((_, keep) => { marked = min(marked, keep) })
    }

    if lease.pages.count() < minimum { panic("a job is below its minimum") }
    check_and_mark(edit lease.pages, marked, mark)
    marked = lease.pages.count()
  }
}

fn check_and_mark(edit pages: Pages, marked: Size, mark: u8) {
  for number in 0..pages.count() {
    expected = if number < marked { mark } else { 0 }
    if pages.at(number).any(byte => byte != expected) { panic("a page has the wrong contents") }
    pages.at(number).fill(mark)
  }
}

// Most minimums are small, and some are up to the whole budget.
fn any_table(edit rng: random.Rng) -> CostTable {
  minimum = rng.below(if rng.below(8) == 0 { budget + 1 } else { 8 })
  weight = rng.below(1_000_000)
  CostTable.sampled(minimum, budget, pages => weight / (pages + 1))
}
