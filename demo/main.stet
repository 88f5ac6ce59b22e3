// Runs a pipeline of sorts and counts on four threads, first under one broker and then with an
// equal share of the same memory for each thread, and shows what each way spills. Then it runs them
// under the broker again, with the budget halved for one stage.
import broker { Report }
import io
import printf
import ./chart
import ./pipeline

fn main() {
  sample = pipeline.sample()
  Console.print(
    "{sample.lanes.size} threads share {sample.budget} pages of {size(sample.page_size)}.\n"
  )
  io.with_temp_folder(folder => {
    show(sample.run_shared(folder), "Spilled with the broker:  ")
    Console.print("Spilled with equal shares: {size(sample.run_split(folder))}")

    Console.print(
      "\nNow the budget is halved while \"{pipeline.stage}\" runs, and then restored.\n"
    )
    show(sample.with_room_for(pipeline.stage).run_shared(folder), "Spilled with the cut:     ")
  })
}

fn show(reports: [Report], label: Str) {
  Console.print(chart.draw(reports))
  Console.print("{label} {size(reports[reports.size - 1].total.bytes_spilled)}")
}

fn size(bytes: Int) -> Text { printf.format_size(bytes, :binary) }
