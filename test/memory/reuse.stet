// Lends a budget of 1 GiB again and again, in pages of the given size. Each job has a buffer of its
// own too, so its pages don't land where the last job's did.
import broker { CostTable, Memory }
import tasks
import ./checks { allowance, check, peak_resident }
import ./workloads { fill }

const budget_bytes = 1 << 30
const largest_buffer = 2 << 20

fn main() {
  [argument] = Env.args() else panic("give a page size")
  page_size = argument.to_int() else panic("a page size is a number")
  budget = budget_bytes / page_size
  at_start = peak_resident()
  with Memory = broker.new(budget, page_size) {
    for eighths in [0, 5, 7, 6] {
      tasks.isolated(() => {
        buffer = List.filled(largest_buffer * eighths / 8, u8(1))
        broker.with_lease(CostTable.fixed(budget), lease => fill(edit lease.pages, 2))
        check(not buffer.has(2), "a job's pages are apart from its other memory")
      })
    }
  }

  over = peak_resident() - at_start - budget_bytes - largest_buffer
  Console.print("reusing pages of {page_size}: {over >> 20} MiB over")
  check(
    over <= allowance(budget_bytes, threads: 1, jobs: 1),
    "real memory stays within the allowance",
  )
}
