// Sets the process limit that README.md gives for a budget, and has one job fill that budget.
import broker { CostTable, Cost, Memory }
import tasks
import ./checkpoint
import ./checks { check, process_limit }
import ./workloads { in_a_pool, whole_job }

const page_size = 64 << 10

fn main() {
  [argument] = Env.args() else panic("give a way and a budget, as in direct:8192")
  (way, pages) = "{argument}".cut(':')
  budget = pages?.to_int() else panic("a budget is a number")
  tasks.set_process_memory_limit(process_limit(budget, page_size, threads: 1, jobs: 1))
  costs = CostTable.new(Cost { pages: 8, spill: 1000 }, [Cost { pages: budget, spill: 0 }])
  with Memory = broker.new(budget, page_size) {
    match way {
      "direct" => whole_job(costs)
      "isolated" => tasks.isolated(() => whole_job(costs))
      "in_a_pool" => in_a_pool(_ => whole_job(costs))
      else => panic("there's no such way")
    }

    check(checkpoint.count() == 1, "the job filled every page")
  }
}
