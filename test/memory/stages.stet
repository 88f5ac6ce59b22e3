// Runs one of the named workloads, in which stages or plain cuts take 384 MiB of a budget of 512,
// and checks how much real memory it took.
import broker { Cost, CostTable, Memory }
import cores
import tasks
import ./checkpoint
import ./checks { check, check_contents, peak_resident, process_limit, resident }
import ./workloads { fill, in_a_pool, lend, load, load_lists, side_by_side, wait_until }

const budget = 8192
const room = 6144

fn main() {
  [name] = Env.args() else panic("give a workload's name")
  with Memory = broker.new(budget) {
    match "{name}" {
      "direct" => index_and_grow_back()
      "isolated" => tasks.isolated(index_and_grow_back)
      "in_a_pool" => in_a_pool(_ => index_and_grow_back())
      "four_threads" => run_own_stage(load_on_four_threads)
      "two_jobs" => cores.each(2, share_a_cut)
      "no_lease" =>
        cores.each(5, thread => if thread == 0 { cut_for_loaders() } else { load_after_the_cut() })
      "outside_cut" =>
        cores.each(2, thread => if thread == 0 { lend_the_room() } else { cut_from_outside() })
      "outside_cut_isolated" => side_by_side(lend_the_room, cut_from_outside)
      "own_cut" => wait_for_own_cut()
      "own_cut_isolated" => tasks.isolated(wait_for_own_cut)
      "busy_isolated" => with_limit(() => keep_busy(() => tasks.isolated(index_and_grow_back)))
      "busy_threads" => with_limit(() => keep_busy(() => run_own_stage(load_on_four_threads)))
      "growing_lists" => with_limit(() => tasks.isolated(() => run_own_stage(grow_lists)))
      else => panic("there's no such workload")
    }

    report = broker.report()
    check(report.granted == 0, "every page went back")
    check(report.total.peak_pages == budget, "the whole budget was lent, and no more")
  }

  peak = peak_resident()
  Console.print("{name}: {peak >> 20} MiB")
  check(peak < 600 << 20, "resident memory stays under 600 MiB")
}

// The table of each of `jobs` that share the budget, and that keep a quarter of it in a stage.
fn costs(jobs: Size) -> CostTable {
  CostTable.new(Cost { pages: 8, spill: 2000 }, [
    Cost { pages: (budget - room) / jobs, spill: 1000 },
    Cost { pages: budget / jobs, spill: 0 },
  ])
}

// Fills the whole budget, runs the stage, and grows back.
fn run_own_stage<E>(stage: fn() fails E) {
  broker.with_lease(costs(jobs: 1), lease => {
    fill(edit lease.pages, 1)
    lease.with_room(room, (_, _) => {}, _ => stage())
    lease.safe_point((_, _) => {})
    check(lease.pages.count() == budget, "it grows back at its next safe point")
    check_contents(lease.pages, budget - room, 1)
    fill(edit lease.pages, 1)
  })
}

fn index_and_grow_back() { run_own_stage(() => load_lists(300_000, 1000)) }

fn load_on_four_threads() { cores.each(4, _ => load(96 << 20)) }

// README.md's cure for what no pause can prevent.
fn with_limit<E>(work: fn() fails E) {
  tasks.set_process_memory_limit(process_limit(budget, 64 << 10, threads: 1, jobs: 1))
  work()
}

// Runs `work` beside a task that never lets the thread be idle.
fn keep_busy<E>(work: fn() fails E) {
  tasks.cancel_when(work, () => while tasks.yield_now() {})
}

// In isolation, what each list outgrows isn't freed at once.
fn grow_lists() {
  var places = Map<Int, List<Int>>()
  for at in 0..30_000_000 { places.get_or_insert(at % 937_500, []).push(at) }
  check(places.size == 937_500, "the index has every key")
}

fn share_a_cut(job: Int) {
  broker.with_lease(costs(jobs: 2), lease => {
    fill(edit lease.pages, 1)
    checkpoint.reach()
    checkpoint.wait_for(jobs: 2)
    if job == 0 { broker.set_budget(budget - room) }
    wait_until(() => broker.report().goal < budget)
    lease.wait_for_cut((_, _) => {})
    load(192 << 20)
  })
}

// Fills the whole budget, and gives up the room once the loaders are waiting for it.
fn cut_for_loaders() {
  broker.with_lease(costs(jobs: 1), lease => {
    fill(edit lease.pages, 1)
    broker.set_budget(budget - room)
    _ = tasks.sleep(100ms)
    lease.safe_point((_, _) => {})
    _ = tasks.sleep(3s)
  })
}

fn load_after_the_cut() {
  wait_until(() => broker.report().goal < budget)
  broker.wait_for_cut()
  load(96 << 20)
}

fn lend_the_room() { lend(costs(jobs: 1), keep: budget - room) }

// Has no lease, and makes room for an index with a plain cut, which it then undoes.
fn cut_from_outside() {
  checkpoint.wait_for(jobs: 1)
  broker.set_budget(budget - room)
  broker.wait_for_cut()
  load(384 << 20)
  broker.set_budget(budget)
}

// Fills the whole budget, and then makes room for an index with no other thread or task.
fn wait_for_own_cut() {
  broker.with_lease(costs(jobs: 1), lease => {
    fill(edit lease.pages, 1)
    broker.set_budget(budget - room)
    lease.wait_for_cut((_, _) => {})
    load(384 << 20)
    check(lease.pages.count() == budget - room, "it's recalled to what the room leaves")
    check_contents(lease.pages, budget - room, 1)
  })
}
