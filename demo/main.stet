// Runs a pipeline of sorts and counts on four threads, first under one broker and then with an
// equal share of the same memory for each thread, and shows what each way spills.
import io
import printf
import ./chart
import ./pipeline

fn main() {
  sample = pipeline.sample()
  Console.print(
    "{sample.lanes.size} threads share {sample.budget} pages of {size(sample.page_size)}.\n"
  )
  io.with_temp_folder(folder => {
    reports = sample.run_shared(folder)
    Console.print(chart.draw(reports))
    Console.print(
      "Spilled with the broker:   {size(reports[reports.size - 1].total.bytes_spilled)}"
    )
    Console.print("Spilled with equal shares: {size(sample.run_split(folder))}")
  })
}

fn size(bytes: Int) -> Text { printf.format_size(bytes, :binary) }
