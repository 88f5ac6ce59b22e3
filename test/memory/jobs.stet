// Runs one of the named workloads, in which jobs take turns with a budget of 512 MiB, and checks
// how much real memory it took.
import broker { Cost, CostTable, Memory }
import cores
import tasks
import ./checks { check, peak_resident, resident }
import ./workloads { borrow, fill, in_a_pool, lend, side_by_side, whole_job }

const budget = 8192
const whole = CostTable.fixed(budget)

fn main() {
  [argument] = Env.args() else panic("give a workload's name")
  name = "{argument}"
  with Memory = broker.new(budget) {
    match name {
      "direct" => four_whole_jobs(() => for _ in 0..4 { whole_job(whole) })
      "in_a_pool" => four_whole_jobs(() => in_a_pool(items: 4, max_tasks: 1, _ => whole_job(whole)))
      "isolated" => four_whole_jobs(() => for _ in 0..4 { tasks.isolated(() => whole_job(whole)) })
      "some_panic" => some_jobs_panic()
      "recalled" => recall_for_a_newcomer()
      "competing" => cores.each(4, thread => tasks.isolated(() => compete(thread)))
      "slow_cleanup" =>
        cores.each(3, _ => tasks.isolated(panic_slowly) catch tasks.StopReport(_) {})
      else => panic("there's no such workload")
    }

    (report, peak) = (broker.report(), peak_resident())
    Console.print("{name}: {peak >> 20} MiB")
    check(report.granted == 0, "every page went back")
    check(report.total.peak_pages == budget or name == "competing", "the whole budget was lent")
    check(report.total.peak_pages <= budget, "no more than the budget was lent")
    check(peak < 600 << 20, "resident memory stays under 600 MiB")
  }
}

fn four_whole_jobs<E>(run: fn() fails E) {
  run()
  total = broker.report().total
  check((total.grants, total.pages_granted, total.recalls) == (4, 32_768, 0), "each had one grant")
}

fn some_jobs_panic() {
  for job in 1..=5 {
    tasks.isolated(() => {
      if job % 2 == 1 { return whole_job(whole) }
      broker.with_lease(whole, _ => panic("this job is meant to panic"))
    }) catch tasks.StopReport(_) {
      check(job % 2 == 0, "only the second and fourth jobs panic")
    }
  }

  check(broker.report().total.grants == 5, "each had one grant")
}

fn recall_for_a_newcomer() {
  costs = CostTable.new(Cost { pages: 8, spill: 1 << 30 }, [Cost { pages: budget, spill: 0 }])
  side_by_side(() => lend(costs, keep: 8), () => borrow(budget - 8))
}

// Runs six jobs in a row, each of which could use the whole budget.
fn compete(thread: Int) {
  for job in 0..6 {
    weight = (1 + (thread + 2 * job) % 5) * 1_000_000_000
    broker.with_lease(CostTable.sampled(8, budget, pages => weight / (pages + 1)), lease => {
      for _ in 0..5 {
        lease.safe_point((_, _) => {})
        fill(edit lease.pages, u8(thread + 1))
      }
    })
  }
}

unique type SlowToClose {} cleanup tasks.sleep(500ms)

// A job that's waiting on another thread gets these pages while this one's cleanups still run.
fn panic_slowly() {
  slow = SlowToClose {}
  broker.with_lease(whole, lease => {
    fill(edit lease.pages, 1)
    if lease.pages.count() == budget { panic("this job is meant to panic") }
  })

  _ = take slow
}
