import broker { Memory, sleep }
import random
import system { FakeDisk }
import tasks
import ./helpers { Visit, Visits, make_visits }

with Fs, Disk, FileInfo, FileControl = FakeDisk.new()

const page_size = 32

// Sorts keys with many repeats, at a millisecond for each that's read or emitted.
fn check_sort(count: Size, seed: u64) {
  var rng = random.new(seed), keys_read = 0, output = List<u64>()
  input = List.filled_by(count, _ => u64(rng.below(100)) *% 0x0321_0000_0000_0001)
  sort(
    "sort",
    page_size,
    SpillFile.create("spill"),
    count,
    () => {
      sleep(1ms)
      keys_read += 1
      input[keys_read - 1]
    },
    key => {
      sleep(1ms)
      output.push(key)
    },
  )

  expect output == input.sorted()
  expect broker.report().total.bytes_spilled == (Fs.files.get("spill")?.size else 0)
}

test "a sort that fits spills nothing" with Memory = broker.new(16, page_size) {
  check_sort(each(0, 1, 60), 1)
  expect broker.report().total.bytes_spilled == 0
}

test "a sort that nearly fits spills only the excess" with Memory = broker.new(16, page_size) {
  check_sort(68, 1)
  expect broker.report().total.bytes_spilled == 3 * page_size
}

test "a sort works at its minimum" with Memory = broker.new(3, page_size) { check_sort(201, 1) }

test "a sort shrinks and grows, both as it reads and as it merges"
    with Memory = broker.new(16, page_size) {
  visit = Visit { after: 40, pages: 12, stay: 1 }
  _ = tasks.all(() => make_visits([visit, visit]), () => check_sort(60, 1))
  expect broker.report().total.recalls >= 2 and broker.report().total.bytes_spilled > 0
}

test "a sort is right whenever its pages come and go" (count: u8, seed: u64, visits: Visits)
    with Memory = broker.new(16, page_size) {
  _ = tasks.all(() => check_sort(count, seed), () => make_visits(visits))
}
