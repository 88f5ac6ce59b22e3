// Runs a stage in isolation, and straight after it one that takes the whole budget on four threads.
// The first lasts for the given number of milliseconds, since the runtime hands memory back on a
// tick of one second.
import broker { Memory }
import cores
import tasks
import ./checks { allowance, check, peak_resident, resident, stage_allowance }
import ./workloads { load, load_lists }

const budget = 3072
const bytes = budget * (64 << 10)

fn main() {
  [argument] = Env.args() else panic("give the milliseconds")
  millis = argument.to_int() else panic("the milliseconds are a number")
  at_start = resident()
  allowed = allowance(bytes, threads: 1, jobs: 0) + stage_allowance
  with Memory = broker.new(budget) {
    tasks.isolated(() => broker.with_room(budget, () => {
      // What this frees starts the tick.
      load_index()
      _ = tasks.sleep(1ms * millis)
      load_index()
    }))

    broker.with_room(budget, () => {
      // Threads may be lucky and reuse what's left, so the peak alone would often miss it.
      left = resident() - at_start
      Console.print("{millis} ms: {left >> 20} MiB left")
      check(left <= allowed, "a stage's room is free when it starts")
      cores.each(4, _ => load(bytes / 4))
    })
  }

  check(peak_resident() - at_start <= bytes + allowed, "real memory stays within the allowance")
}

// Each list also takes a header and its place in the index.
fn load_index() { load_lists(bytes * 3 / 4 / 128, 64) }
