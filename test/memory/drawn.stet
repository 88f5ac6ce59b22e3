// Draws a workload from a seed: the size of a page, how many threads there are, and how each job is
// run, what it does and how it ends. Whatever is drawn, the process may take only a small allowance
// beyond its pages.
import broker { CostTable, Lease, Memory, Pages }
import cores
import queue
import random { Rng }
import tasks
import ./checkpoint
import ./checks { allowance, check, check_contents, peak_resident }
import ./workloads { any_page_size, fill, in_a_pool }

const budget_bytes = 256 << 20
const jobs_per_thread = 6

type Way = direct | in_tasks | isolated | in_a_pool | isolated_in_a_pool
type Ending = returns | gives_up | panics

data GaveUp {}

fn main() {
  [argument] = Env.args() else panic("give a seed")
  seed = argument.to_u64() else panic("a seed is a number")
  var rng = random.new(seed)
  page_size = any_page_size(edit rng)
  threads = 1 + rng.below(4)
  at_start = peak_resident()
  with Memory = broker.new(budget_bytes / page_size, page_size) {
    cores.each(threads, thread => run_jobs(seed * 100 + u64(thread)))
    report = broker.report()
    over = peak_resident() - at_start - report.total.peak_pages * page_size
    Console.print("seed {seed}: {threads} threads, pages of {page_size}: {over >> 20} MiB over")
    check(checkpoint.count() == threads * jobs_per_thread, "every job did its work")
    check(report.granted == 0, "every page went back")
    check(
      over <= allowance(budget_bytes, threads, jobs: 2 * threads),
      "real memory stays within the allowance",
    )
  }
}

// Runs two jobs at a time, or two in a row, each pair in a way of its own.
fn run_jobs(seed: u64) {
  var rng = random.new(seed)
  for _ in 0..jobs_per_thread / 2 {
    seeds = List.filled_by(2, _ => u64(rng.below(1 << 32)))
    match Way.all[rng.below(Way.all.size)] {
      :direct => for job in seeds { run_job(job, may_panic: false) }
      :in_tasks => tasks.each_index(2, job => run_job(seeds[job], may_panic: false))
      :isolated => tasks.each_index(2, job => isolate(seeds[job]))
      :in_a_pool => in_a_pool(
        items: 2,
        job => run_job(seeds[job], may_panic: true),
      ) catch queue.Unfinished(_) {}
      :isolated_in_a_pool => in_a_pool(items: 2, job => isolate(seeds[job]))
    }
  }
}

fn isolate(seed: u64) {
  tasks.isolated(() => run_job(seed, may_panic: true)) catch tasks.StopReport(_) {}
}

fn run_job(seed: u64, may_panic: Bool) {
  var rng = random.new(seed)
  ending = Ending.all[rng.below(Ending.all.size)]
  broker.with_lease(any_table(edit rng), lease => {
    work(edit lease, edit rng) catch _ { check(false, "a job's work doesn't fail") }
    checkpoint.reach()
    if ending is :gives_up { fail GaveUp {} }
    if ending is :panics and may_panic { panic("this job is meant to panic") }
  }) catch e {
    check(e is GaveUp(_), "only a job that gives up fails")
  }
}

fn work(edit lease: Lease, edit rng: Rng) {
  mark = u8(1 + rng.below(255))
  var marked: Size = 0
  for _ in 0..4 {
    check_contents(lease.pages, marked, mark)
    fill(edit lease.pages, mark)
    marked = lease.pages.count()
    _ = tasks.sleep(1ms)
    if rng.below(3) == 0 {
      lease.declare(any_table(edit rng), (_, keep) => {
        marked = min(marked, keep)
      }) catch broker.WouldDeadlock(_) {}
    } else {
      lease.safe_point((pages, keep) => save(edit pages, keep, edit marked))
    }
  }
}

// Keeps pages from all over the job's memory.
fn save(edit pages: Pages, keep: Size, edit marked: Size) {
  kept = min(marked, keep)
  for number in 0..kept { pages.swap(number, number * (marked / kept)) }
  marked = kept
}

// Some jobs need up to the whole budget, and the others take whatever is spare.
fn any_table(edit rng: Rng) -> CostTable {
  budget = broker.report().budget
  if rng.below(3) == 0 { return CostTable.fixed(rng.below(budget + 1)) }
  weight = (1 + rng.below(5)) * 1_000_000_000_000
  CostTable.sampled(rng.below(budget / 8), budget, pages => weight / (pages + 1))
}
