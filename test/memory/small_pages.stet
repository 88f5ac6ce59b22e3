// Under a budget of 512 MiB, in pages of the given size, one isolated job takes every page. It's
// recalled for a second job on another thread, and keeps one page in 16, spread evenly.
import broker { Cost, CostTable, Memory }
import cores
import tasks
import ./checks { check, check_contents, peak_resident, resident }
import ./workloads { fill }

fn main() {
  [argument] = Env.args() else panic("give a page size")
  page_size = argument.to_int() else panic("a page size is a number")
  budget = (512 << 20) / page_size
  with Memory = broker.new(budget, page_size) {
    cores.each(2, thread => tasks.isolated(() => if thread == 0 {
      lend(budget)
    } else {
      borrow(budget)
    }))
  }

  peak = peak_resident()
  Console.print("pages of {page_size}: {peak >> 20} MiB")
  check(peak < 600 << 20, "resident memory stays under 600 MiB")
}

fn lend(budget: Size) {
  minimum = Cost { pages: budget / 16, spill: 1 << 30 }
  broker.with_lease(CostTable.new(minimum, [Cost { pages: budget, spill: 0 }]), lease => {
    fill(edit lease.pages, 9)
    for number in 0..minimum.pages { lease.pages.at(number * 16).fill(1) }
    while lease.report().usage.grants < 2 and tasks.sleep(10ms) is :woke {
      lease.safe_point((pages, keep) => for number in 0..keep { pages.swap(number, number * 16) })
    }

    check_contents(lease.pages, minimum.pages, 1)
  })
}

fn borrow(budget: Size) {
  while broker.report().granted < budget and tasks.sleep(10ms) is :woke {}
  broker.with_lease(CostTable.fixed(budget - budget / 16), lease => fill(edit lease.pages, 2))
}
