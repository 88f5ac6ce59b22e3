// Times the broker's calls: a safe point with nothing to do, and a new plan.
import broker { CostTable, Memory }
import cores

const budget = 1 << 14

fn main() {
  for threads in [1, 4] { time_safe_points(threads) }
  for jobs in [4, 32, 256, 2048] { time_plans(jobs) }
}

fn time_safe_points(threads: Size) {
  calls = 5_000_000
  start = Clock.monotonic()
  with Memory = broker.new(budget, page_size: 1) {
    cores.each(threads, _ => broker.with_lease(CostTable.fixed(1), lease => {
      for _ in 0..calls {
        lease.safe_point((_, _) => {})
      }
    }))
  }

  nanos = (Clock.monotonic() - start).micros() * 1000 / calls
  Console.print(
    "a safe point, with {threads.with_noun("thread", "threads")} calling nonstop: {nanos} ns"
  )
}

// Every job has a table of about 70 rows, and could use the whole budget. Their minimums are 0,
// so each can start inside the one before, without waiting for a recall.
fn time_plans(jobs: Size) {
  with Memory = broker.new(budget, page_size: 1) { join_then_time(jobs, left: jobs) }
}

// allow(may-not-terminate): `left` goes down by one with each call.
fn join_then_time(jobs: Size, left: Size) {
  costs = CostTable.sampled(0, budget, pages => left * 1_000_000_000 / (pages + 1))
  broker.with_lease(costs, lease => {
    if left > 1 { return join_then_time(jobs, left - 1) }
    calls = 200
    start = Clock.monotonic()
    for _ in 0..calls {
      lease.declare(costs, (_, _) => {})
    }

    Console.print("a new plan for {jobs} jobs: {(Clock.monotonic() - start).micros() / calls} us")
  })
}
