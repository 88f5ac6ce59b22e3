// What the broker tells about its grants, and about the disk work that they led to.
import unicode

// Running totals, for one job or for all of them. They're kept under the broker's lock, where an
// overflow would end every job, so each stops at the largest Int.
pub data Usage {
  peak_pages: Size = 0,  // the most that were held at once
  grants: Int = 0,       // how often pages were handed over
  pages_granted: Int = 0,
  recalls: Int = 0,  // how often pages were returned on request
  pages_recalled: Int = 0,
  bytes_spilled: Int = 0,  // what was passed to `record_spill`
}

// `target` is the size that the job will be brought to. Until it starts, its `minimum` is 0.
pub data JobReport {
  name: Text,
  minimum: Size,
  pages: Size,
  target: Size,
  is_waiting: Bool,
  usage: Usage,
}

// `budget` is the one in force, which is above the `goal` until a cut's pages have come back.
// `jobs` has those that haven't ended, in the order that they joined. `total` counts ended ones
// too.
pub data Report { budget: Size, goal: Size, granted: Size, jobs: List<JobReport>, total: Usage }

// Counts a change in the number of pages that are held.
pub fn count_resize(edit usage: Usage, from: Size, to: Size) {
  usage.peak_pages = max(usage.peak_pages, to)
  if to > from {
    add(edit usage.grants, 1)
    add(edit usage.pages_granted, to - from)
  } else if to < from {
    add(edit usage.recalls, 1)
    add(edit usage.pages_recalled, from - to)
  }
}

pub fn count_spill(edit usage: Usage, bytes: Size) { add(edit usage.bytes_spilled, bytes) }

fn add(edit total: Int, amount: Size) { total = total.saturating_add(amount) }

Report is Shown {
  fn text(self) -> Text {
    var rows: List<List<Text>> = [["job", "pages", "peak", "grants", "recalls", "bytes spilled"]]
    for job in @jobs {
      rows.push(
        row(if job.is_waiting { "{job.name} (waiting)" } else { job.name }, job.pages, job.usage)
      )
    }

    falling = if @goal == @budget { "" } else { ", falling to {@goal}" }
    rows.push(row("all, of {@budget} pages{falling}", @granted, @total))
    unicode.format_table(rows, [:left, :right, :right, :right, :right, :right])
  }
}

fn row(name: Str, pages: Size, usage: Usage) -> List<Text> {
  numbers = [pages, usage.peak_pages, usage.grants, usage.recalls, usage.bytes_spilled]
  var cells: List<Text> = [name]
  for number in numbers { cells.push(number.with_commas()) }
  cells
}
