// Draws how a stage gets its memory from a seed: how the pages come back, how it waits for them,
// and how many threads then use the memory at once. Whatever is drawn, the process may take only a
// small allowance beyond the budget.
import broker { CostTable, Memory }
import cores
import random
import tasks
import ./checkpoint
import ./checks { allowance, check, peak_resident, stage_allowance }
import ./workloads { fill, load, wait_until }

const budget_bytes = 256 << 20

// The job that had the pages ended before the stage began, or ends or is recalled while it waits.
type Source = ended | ending | recalled
type Wait = one_cut | a_room_each | a_lease_each

fn main() {
  [argument] = Env.args() else panic("give a seed")
  seed = argument.to_int() else panic("a seed is a number")
  var rng = random.new(u64(seed))

  // Any nine seeds in a row have every source with every wait.
  (source, wait) = (Source.all[seed % 3], Wait.all[seed / 3 % 3])
  (page_size, loaders) = (4096 << rng.below(8), 2 + rng.below(11))
  budget = budget_bytes / page_size
  room = budget * 7 / 8 / loaders
  at_start = peak_resident()
  with Memory = broker.new(budget, page_size) {
    cores.each(1 + loaders, thread => {
      if thread == loaders { return fill_and_give_back(budget, source) }
      checkpoint.wait_for(jobs: 1)
      if source is :ended { wait_until(() => broker.report().granted == 0) }
      match wait {
        :one_cut => {
          broker.set_budget(budget - room * loaders)
          broker.wait_for_cut()
          load(room * page_size)
        }
        :a_room_each => broker.with_room(room, () => load(room * page_size))
        :a_lease_each => broker.with_lease(CostTable.fixed(0), lease => {
          lease.with_room(room, (_, _) => {}, _ => load(room * page_size))
        })
      }
    })
  }

  over = peak_resident() - at_start - budget_bytes
  Console.print("seed {seed}: {source}, {wait}, {loaders} threads: {over >> 20} MiB over")
  check(
    over <= allowance(budget_bytes, threads: 1, jobs: 1) + stage_allowance,
    "real memory stays within the allowance",
  )
}

// Fills the whole budget, and then gives its pages back in the way that was drawn.
fn fill_and_give_back(budget: Size, source: Source) {
  broker.with_lease(CostTable.sampled(0, budget, pages => budget - pages), lease => {
    fill(edit lease.pages, 1)
    checkpoint.reach()
    if source is :ended { return }
    wait_until(() => lease.is_recalled())
    _ = tasks.sleep(100ms)
    if source is :ending { return }
    lease.safe_point((_, _) => {})
    _ = tasks.sleep(3s)
  })
}
