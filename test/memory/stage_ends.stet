// Draws how stages give their memory back from a seed: where they run, what they allocate, how and
// when they end, and what uses the memory next. Whatever is drawn, the process may take only a
// small allowance beyond the budget.
import broker { CostTable, Memory }
import cores
import random
import tasks
import ./checkpoint
import ./checks { allowance, check, peak_resident, resident, stage_allowance }
import ./workloads { fill, in_a_pool, load, load_lists }

const budget = 4096
const page_size = 64 << 10

type Way = direct | isolated | in_a_pool
type Ending = returns | gives_up | times_out | panics
type Next = same_job | new_jobs | new_stages

data Plan { way: Way, ending: Ending, next: Next, threads: Size, list_size: Size, delay: Duration }

data GaveUp {}

fn main() {
  [argument] = Env.args() else panic("give a seed")
  seed = argument.to_int() else panic("a seed is a number")
  var rng = random.new(u64(seed))

  // Any twelve seeds in a row have every way with every ending.
  plan = Plan {
    way: Way.all[seed % 3],
    ending: Ending.all[seed % 4],
    next: Next.all[max(rng.below(4) - 1, 0)],
    threads: [1, 1, 2, 8][rng.below(4)],
    list_size: [64, 500, 1000, 20_000, 12 << 20][rng.below(5)],
    delay: 1ms * rng.below(1000),
  }

  at_start = peak_resident()
  allowed = allowance(budget * page_size, plan.threads, jobs: plan.threads) + stage_allowance
  with Memory = broker.new(budget, page_size) {
    cores.each(plan.threads, _ => match plan.way {
      :direct => run_job(plan)
      :isolated => isolate(plan)
      :in_a_pool =>
        in_a_pool(_ => if plan.ending is :panics { isolate(plan) } else { run_job(plan) })
    })

    check(broker.report().goal == budget, "every room came back")
    match plan.next {
      :same_job => {}
      :new_jobs => cores.each(4, _ => broker.with_lease(CostTable.fixed(budget / 4), lease => {
        fill(edit lease.pages, 2)
        _ = tasks.sleep(300ms)
      }))
      :new_stages => broker.with_room(budget, () => {
        check(resident() - at_start <= allowed, "a stage's room is free when it starts")
        cores.each(4, _ => load(budget / 4 * page_size))
      })
    }
  }

  over = peak_resident() - at_start - budget * page_size
  Console.print("seed {seed}: {plan}: {over >> 20} MiB over")
  check(over <= allowed, "real memory stays within the allowance")
}

fn isolate(plan: Plan) {
  tasks.isolated(() => run_job(plan)) catch tasks.StopReport(_) {
    check(plan.ending is :panics, "only a stage that panics is stopped")
  }
}

// Each thread's job fills its share, and then runs a stage in seven eighths of that.
fn run_job(plan: Plan) {
  share = budget / plan.threads
  broker.with_lease(CostTable.sampled(0, share, pages => share - pages), lease => {
    fill(edit lease.pages, 1)
    checkpoint.reach()
    checkpoint.wait_for(jobs: plan.threads)
    tasks.limit_waits(
      if plan.ending is :times_out { 2500ms + plan.delay } else { forever },
      () => lease.with_room(share * 7 / 8, (_, _) => {}, _ => stage(plan, share * 3 / 4)),
    ) catch GaveUp(_) | tasks.CancelReason(_) {}

    if plan.next is :same_job {
      lease.safe_point((_, _) => {})
      fill(edit lease.pages, 1)
    }
  })
}

fn stage(plan: Plan, pages: Size) {
  _ = tasks.sleep(if plan.ending is :times_out { forever } else { plan.delay })

  // Each list also takes a header and its place in the index.
  load_lists(pages * page_size / (plan.list_size + 64), plan.list_size)
  if plan.ending is :gives_up { fail GaveUp {} }
  if plan.ending is :panics and plan.way is not :direct { panic("this stage is meant to panic") }
}
