// Runs the demo's pipeline at its full size, on real threads and a real disk. The pipeline checks
// each job's answer itself.
import io
import ../demo/pipeline

fn main() -> u8 {
  sample = pipeline.sample()
  (reports, split) =
    io.with_temp_folder(folder => (sample.run_shared(folder), sample.run_split(folder)))
  total = reports[reports.size - 1].total
  Console.print(
    "spilled {total.bytes_spilled} bytes with the broker, and {split} with equal shares"
  )

  checks = [
    ("stays within the budget", total.peak_pages <= sample.budget),
    (
      "keeps every minimum",
      reports.all(report => report.jobs.all(job => job.pages >= job.minimum)),
    ),
    ("recalls pages", total.recalls > 0),
    ("spills less than equal shares", total.bytes_spilled < split),
  ]

  for (rule, holds) in checks {
    if not holds { return io.report(1, "failed: the broker {rule}") }
  }

  0
}
