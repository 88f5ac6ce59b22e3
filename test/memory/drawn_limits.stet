// Draws a budget, a page size and a number of threads from a seed, and sets the process limit that
// README.md gives for them. Isolated jobs then have to fill the budget, and run stages in it.
import broker { CostTable, Memory }
import cores
import random
import tasks
import ./checkpoint
import ./checks { check, process_limit }
import ./workloads { any_page_size, fill, load_lists }

fn main() {
  [argument] = Env.args() else panic("give a seed")
  seed = argument.to_int() else panic("a seed is a number")
  var rng = random.new(u64(seed))

  // Any twelve seeds in a row go from half a MiB to 1 GiB.
  budget_bytes = (512 << 10) << (seed % 12)
  page_size = any_page_size(edit rng)
  threads = 1 << rng.below(3)
  share = budget_bytes / page_size / threads
  limit = process_limit(share * threads, page_size, threads, jobs: threads)
  Console.print("seed {seed}: {threads} threads, {share} pages of {page_size}: {limit >> 20} MiB")
  tasks.set_process_memory_limit(limit)
  with Memory = broker.new(share * threads, page_size) {
    cores.each(threads, _ => tasks.isolated(() => run_job(share, threads)))
    check(broker.report().total.peak_pages == share * threads, "the whole budget was lent")
  }
}

fn run_job(share: Size, jobs: Size) {
  broker.with_lease(CostTable.sampled(0, share, pages => share - pages), lease => {
    fill(edit lease.pages, 1)
    checkpoint.reach()
    checkpoint.wait_for(jobs)

    // Each list also takes a header and its place in the index.
    lists = share / 2 * lease.pages.page_size / 1200
    lease.with_room(share / 2, (_, _) => {}, _ => load_lists(lists, 1000))
    lease.safe_point((_, _) => {})
    fill(edit lease.pages, 1)
  })
}
