// What the programs in this folder check with.
import broker { Pages }
import io
import tasks

// Ends the process unless the rule holds. A panic would end only the pool item that it's in.
pub fn check(holds: Bool, rule: Literal) {
  if holds { return }
  Log.line("failed: {rule}")
  tasks.quit(1)
}

// Returns the most bytes that this process has had resident.
pub fn peak_resident() -> Int { status_bytes("VmHWM:") }

// Returns the bytes that it has resident now.
pub fn resident() -> Int { status_bytes("VmRSS:") }

fn status_bytes(field: Str) -> Int {
  for line in io.read_text("/proc/self/status").lines() {
    if line.words().list() is [name, number, "kB"]
        and name == field
        and number.to_int() is some(kib) {
      return kib << 10
    }
  }

  panic("Linux reports each process's memory")
}

// Returns the bytes to allow for beyond the pages themselves: the lower of what README.md gives.
pub fn allowance(budget_bytes: Int, threads: Int, jobs: Int) -> Int {
  budget_bytes / 100 + ((8 * threads + jobs) << 20)
}

// What README.md adds to that for a program that runs stages.
pub const stage_allowance = 32 << 20

// Returns the process limit that README.md gives.
pub fn process_limit(budget: Size, page_size: Size, threads: Int, jobs: Int) -> Int {
  is_round = page_size <= 512 << 10 and (page_size & (page_size - 1)) == 0
  total = budget * page_size + allowance(budget * page_size, threads, jobs)
  total * (if is_round { 115 } else { 145 }) / 100
}

// Checks that the first `marked` pages are full of `mark`, and that the rest are zeros.
pub fn check_contents(pages: Pages, marked: Size, mark: u8) {
  for number in 0..pages.count() {
    expected = if number < marked { mark } else { 0 }
    check(
      pages.at(number).count(byte => byte != expected) == 0,
      "kept pages hold what was written, and new ones are zeros",
    )
  }
}
