// Under a budget of 512 MiB, in pages of the given size, one isolated job takes every page. It's
// recalled for a second job on another thread, and keeps one page in 16, spread evenly.
import broker { Cost, CostTable, Memory }
import ./checks { check, peak_resident, resident }
import ./workloads { borrow, lend, side_by_side }

fn main() {
  [argument] = Env.args() else panic("give a page size")
  page_size = argument.to_int() else panic("a page size is a number")
  budget = (512 << 20) / page_size
  keep = budget / 16
  costs = CostTable.new(Cost { pages: keep, spill: 1 << 30 }, [Cost { pages: budget, spill: 0 }])
  with Memory = broker.new(budget, page_size) {
    side_by_side(() => lend(costs, keep, stride: 16), () => borrow(budget - keep))
  }

  peak = peak_resident()
  Console.print("pages of {page_size}: {peak >> 20} MiB")
  check(peak < 600 << 20, "resident memory stays under 600 MiB")
}
