// Sets the process limit that README.md gives for a budget, and has one job fill that budget.
import broker { CostTable, Cost, Memory }
import tasks
import ./checks { check, fill, in_a_pool, process_limit }

const page_size = 64 << 10

fn main() {
  [argument] = Env.args() else panic("give a way and a budget, as in direct:8192")
  (way, pages) = "{argument}".cut(':')
  budget = pages?.to_int() else panic("a budget is a number")
  tasks.set_process_memory_limit(process_limit(budget, page_size, threads: 1, jobs: 1))
  with Memory = broker.new(budget, page_size) {
    match way {
      "direct" => whole_job(budget)
      "isolated" => tasks.isolated(() => whole_job(budget))
      "in_a_pool" => in_a_pool(() => whole_job(budget))
      else => panic("there's no such way")
    }

    check(broker.report().total.bytes_spilled == budget, "the job filled every page")
  }
}

fn whole_job(budget: Size) {
  costs = CostTable.new(Cost { pages: 8, spill: 1000 }, [Cost { pages: budget, spill: 0 }])
  broker.with_lease(costs, lease => {
    fill(edit lease.pages, 1)
    lease.pages.record_spill(lease.pages.count())  // This counts the pages that were filled.
  })
}
