// Draws a series of the broker's reports as a table, with a bar chart of each job's pages over
// time.
import broker { Report, Usage }
import printf
import unicode

const width = 48
const bars = ["▁", "▂", "▃", "▄", "▅", "▆", "▇", "█"]

// A full bar is the largest budget, and a goal that changes has a row of its own. A job's totals
// are from the last report that it's in.
pub fn draw(reports: [Report]) -> Text {
  last = reports.last() else return ""
  var usages = Map<Text, Usage>()
  for report in reports {
    for job in report.jobs { usages[job.name] = job.usage }
  }

  var rows: List<List<Text>> = [
    ["job", "pages held over time", "peak", "grants", "recalls", "spilled"],
  ]
  for name, usage in usages {
    rows.push(row(name, timeline(reports, report => pages_of(report, name)), usage))
  }

  rows.push(row("all", timeline(reports, report => report.granted), last.total))
  if reports.any(report => report.goal != last.goal) {
    rows.push(["goal", timeline(reports, report => report.goal)])
  }

  unicode.format_table(rows, [:left, :left, :right, :right, :right, :right])
}

fn pages_of(report: Report, name: Str) -> Size {
  report.jobs.first_where(job => job.name == name)?.pages else 0
}

fn timeline(reports: [Report], pages_in: fn(Report) -> Size) -> Text {
  var line = ""
  columns = min(width, reports.size)
  full = reports.map(report => report.budget).max() else return line
  for column in 0..columns {
    report = reports[column * reports.size / columns]
    pages = pages_in(report)
    line.add(if pages == 0 { " " } else { bars[(pages * bars.size).ceil_div(full) - 1] })
  }

  line
}

fn row(name: Str, take line: Text, usage: Usage) -> List<Text> {
  spilled = printf.format_size(usage.bytes_spilled, :binary)
  [name, line, "{usage.peak_pages}", "{usage.grants}", "{usage.recalls}", spilled]
}
