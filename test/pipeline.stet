// Runs the demo's pipeline at its full size, on real threads and a real disk. The pipeline checks
// each job's answer itself.
import broker { Report }
import io
import ../demo/pipeline

fn main() -> u8 {
  sample = pipeline.sample()
  (reports, split) =
    io.with_temp_folder(folder => (sample.run_shared(folder), sample.run_split(folder)))
  staged = io.with_temp_folder(folder => sample.with_room_for(pipeline.stage).run_shared(folder))
  total = reports[reports.size - 1].total
  Console.print(
    "spilled {total.bytes_spilled} bytes with the broker, and {split} with equal shares"
  )

  checks = [
    ("stays within the budget", total.peak_pages <= sample.budget),
    (
      "keeps every minimum",
      (reports + staged).all(report => report.jobs.all(job => job.pages >= job.minimum)),
    ),
    ("recalls pages", total.recalls > 0),
    ("spills less than equal shares", total.bytes_spilled < split),
    (
      "lends only half the budget during the stage",
      staged.any(runs_stage)
        and staged.all(report => not runs_stage(report) or report.granted <= sample.budget / 2),
    ),
    ("restores the budget", staged[staged.size - 1].budget == sample.budget),
  ]

  for (rule, holds) in checks {
    if not holds { return io.report(1, "failed: the broker {rule}") }
  }

  0
}

fn runs_stage(report: Report) -> Bool { report.jobs.any(job => job.name == pipeline.stage) }
