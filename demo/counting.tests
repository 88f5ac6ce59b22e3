import broker { Memory, sleep }
import random
import sim
import system { FakeDisk }
import tasks
import ./helpers { Visits, make_visits }

with Fs, Disk, FileInfo, FileControl = FakeDisk.new()

const page_size = 16

// Counts random k-mers at a millisecond each, and compares the result with a plain count.
fn check_count(name: Str, kinds: Size, total: u8, seed: u64) {
  var rng = random.new(seed), kmers_read = 0, output = List<(Int, Int)>()
  input = List.filled_by(total, _ => u32(rng.below(kinds)))
  count(
    name,
    page_size,
    SpillFile.create("./{name}"),
    kinds,
    total,
    () => {
      sleep(1ms)
      kmers_read += 1
      input[kmers_read - 1]
    },
    (kmer, times) => {
      sleep(1ms)
      output.push((kmer, times))
    },
  )

  plain = List.filled_by(kinds, kmer => (kmer, input.count(other => other == kmer)))
  expect output == plain.filter(((_, times)) => times > 0)
}

test "a count whose table fits spills nothing" with Memory = broker.new(16, page_size) {
  check_count("count", 57, each(0, 200), 1)
  expect broker.report().total.bytes_spilled == 0
}

test "a count works at its minimum" with Memory = broker.new(2, page_size) {
  check_count("count", 99, 200, 1)
  expect broker.report().total.bytes_spilled == Fs.files.get("count")?.size
}

test "two counts that both want most of the memory for their passes both finish"
    with Memory = broker.new(5, page_size) {
  tasks.each_index(2, job => check_count("count{job}", 128, 100, u64(job)))
}

test "a count is right whenever its pages come and go" (total: u8, seed: u64, visits: Visits)
    with Memory = broker.new(14, page_size) {
  _ = tasks.all(() => check_count("count", 70, total, seed), () => make_visits(visits))
}

// It would like 5 pages for its passes.
test "a count asks for no more than the goal, while a cut isn't done"
    with Memory = broker.new(14, page_size) {
  sim.set_max_delay(0ms)
  broker.with_lease(broker.CostTable.fixed(10), _ => {
    _ = tasks.all(
      () => check_count("count", 128, 100, 1),
      () => {
        sleep(10ms)
        broker.set_budget(4)
        sleep(1m)
        broker.set_budget(14)
        expect broker.report().jobs.map(job => job.is_waiting) == [false, true]
      },
    )
  })
}

test "a count goes on if a cut ends its wait for more memory"
    with Memory = broker.new(14, page_size) {
  broker.with_lease(broker.CostTable.fixed(10), _ => {
    _ = tasks.all(
      () => check_count("count", 128, 100, 1),
      () => {
        sleep(1m)
        expect broker.report().jobs[1].is_waiting
        broker.set_budget(4)
      },
    )
  })
}
