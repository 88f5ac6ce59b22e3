// Runs one of eleven workloads, chosen by its number, under a budget of 512 MiB, and checks how
// much real memory it took.
import broker { Cost, CostTable, Memory }
import cores
import tasks
import ./checkpoint
import ./checks { check, check_contents, peak_resident, resident }
import ./workloads { fill, in_a_pool, whole_job }

const budget = 8192
const whole = CostTable.fixed(budget)

fn main() {
  [number] = Env.args() else panic("give a case's number")
  with Memory = broker.new(budget) {
    match number.to_int() else 0 {
      1 => four_whole_jobs(() => for _ in 0..4 { whole_job(whole) })
      2 => four_whole_jobs(() => in_a_pool(items: 4, max_tasks: 1, _ => whole_job(whole)))
      3 => four_whole_jobs(() => for _ in 0..4 { tasks.isolated(() => whole_job(whole)) })
      4 => some_jobs_panic()
      5 => cores.each(2, thread => tasks.isolated(() => if thread == 0 {
        lend()
      } else {
        borrow()
      }))
      6 => cores.each(
        4,
        thread => tasks.isolated(() => for job in 0..6 { elastic_job(thread, job) }),
      )
      7 => cores.each(3, _ => tasks.isolated(panic_slowly) catch tasks.StopReport(_) {})
      8 => cores.each(2, thread => if thread == 0 { lend_to_a_stage() } else { run_a_stage() })
      9 => cores.each(2, thread => tasks.isolated(() => if thread == 0 {
        lend_to_a_stage()
      } else {
        run_a_stage()
      }))
      10 => run_own_stage()
      11 => tasks.isolated(run_own_stage)
      else => panic("there's no such case")
    }

    (report, peak) = (broker.report(), peak_resident())
    Console.print("case {number}: {peak >> 20} MiB")
    check(report.granted == 0, "every page went back")
    check(report.total.peak_pages == budget or number == "6", "the whole budget was lent")
    check(report.total.peak_pages <= budget, "no more than the budget was lent")
    check(peak < 600 << 20, "resident memory stays under 600 MiB")
  }
}

fn four_whole_jobs<E>(run: fn() fails E) {
  run()
  total = broker.report().total
  check((total.grants, total.pages_granted, total.recalls) == (4, 32_768, 0), "each had one grant")
}

fn some_jobs_panic() {
  for job in 1..=5 {
    tasks.isolated(() => {
      if job % 2 == 1 { return whole_job(whole) }
      broker.with_lease(whole, _ => panic("this job is meant to panic"))
    }) catch tasks.StopReport(_) {
      check(job % 2 == 0, "only the second and fourth jobs panic")
    }
  }

  check(broker.report().total.grants == 5, "each had one grant")
}

// Takes the whole budget, shrinks for `borrow`, and grows back.
fn lend() {
  costs = CostTable.new(Cost { pages: 8, spill: 1 << 30 }, [Cost { pages: budget, spill: 0 }])
  broker.with_lease(costs, lease => {
    check(lease.pages.count() == budget, "a job that's alone gets the whole budget")
    fill(edit lease.pages, 1)
    var asked = List<Size>()
    while asked.is_empty() or lease.pages.count() < budget {
      _ = tasks.sleep(10ms)
      lease.safe_point((_, keep) => asked.push(keep))
    }

    check(asked == [8] and lease.report().usage.recalls == 1, "it's recalled once, to 8 pages")
    check_contents(lease.pages, 8, 1)
  })
}

fn borrow() {
  while broker.report().granted < budget and tasks.sleep(10ms) is :woke {}
  broker.with_lease(CostTable.fixed(budget - 8), lease => fill(edit lease.pages, 2))
}

fn stage_costs() -> CostTable {
  CostTable.new(Cost { pages: 8, spill: 2000 }, [
    Cost { pages: 2048, spill: 1000 },
    Cost { pages: budget, spill: 0 },
  ])
}

// Fills the whole budget, shrinks for `run_a_stage`, and grows back.
fn lend_to_a_stage() {
  broker.with_lease(stage_costs(), lease => {
    fill(edit lease.pages, 1)
    checkpoint.reach()
    var asked = List<Size>()
    while asked.is_empty() or lease.pages.count() < budget {
      _ = tasks.sleep(10ms)
      lease.safe_point((_, keep) => asked.push(keep))
    }

    check(asked == [2048], "it's recalled once, to 2,048 pages")
    check_contents(lease.pages, 2048, 1)
    fill(edit lease.pages, 1)
  })
}

// Has no lease, and uses three quarters of the budget for an index of its own.
fn run_a_stage() {
  checkpoint.wait_for(jobs: 1)
  broker.set_budget(2048)
  broker.wait_for_cut()
  use_an_index(384 << 20)
  broker.set_budget(budget)
}

// Fills the whole budget, and then makes room for an index with no other thread or task.
fn run_own_stage() {
  broker.with_lease(stage_costs(), lease => {
    fill(edit lease.pages, 1)
    broker.set_budget(2048)
    lease.wait_for_cut((_, _) => {})
    use_an_index(384 << 20)
    check(lease.pages.count() == 2048, "it's recalled to 2,048 pages")
    check_contents(lease.pages, 2048, 1)
  })
}

fn use_an_index(size: Size) {
  var index = List.filled(size, u8(0))
  for at in 0..size { index[at] = u8.wrap(at) }
  check(index.count(byte => byte == 7) == size / 256, "the index holds what was written")
}

fn elastic_job(thread: Int, job: Int) {
  weight = (1 + (thread + 2 * job) % 5) * 1_000_000_000
  broker.with_lease(CostTable.sampled(8, budget, pages => weight / (pages + 1)), lease => {
    for _ in 0..5 {
      lease.safe_point((_, _) => {})
      fill(edit lease.pages, u8(thread + 1))
    }
  })
}

unique type SlowToClose {} cleanup tasks.sleep(500ms)

// A job that's waiting on another thread gets these pages while this one's cleanups still run.
fn panic_slowly() {
  slow = SlowToClose {}
  broker.with_lease(whole, lease => {
    fill(edit lease.pages, 1)
    if lease.pages.count() == budget { panic("this job is meant to panic") }
  })

  _ = take slow
}
