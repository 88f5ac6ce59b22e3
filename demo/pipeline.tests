import system { FakeDisk }

with Fs, Disk, FileInfo, FileControl = FakeDisk.new()

fn uneven() -> Pipeline {
  lanes: List<List<Job>> = [
    [sort_job("large sort", 60)],
    [count_job("small count", 1, 40), sort_job("small sort", 4)],
  ]

  Pipeline { lanes, budget: 20, page_size: 32 }
}

test "a large job uses the memory that an equal share would leave idle" {
  io.make_folders("spill")
  reports = uneven().run_shared("spill")
  last = reports[reports.size - 1]
  expect last.total.bytes_spilled < uneven().run_split("spill")
  expect last.granted == 0 and last.total.peak_pages <= 20
  expect io.list_names("spill").is_empty()
}

test "the answers are right however the threads interleave" {
  io.make_folders("spill")
  tight = Pipeline { ..uneven(), budget: 7 }
  reports = simulate(only: [], () => tight.run_shared("spill"))
  expect reports[reports.size - 1].total.peak_pages <= 7
}

test "the answers are right however a cut falls among the jobs, and the budget is restored" {
  io.make_folders("spill")
  cut = Pipeline { ..uneven(), budget: each(7, 20) }.with_room_for(
    each("small count", "small sort")
  )
  reports = simulate(only: [], () => cut.run_shared("spill"))
  last = reports[reports.size - 1]
  expect last.goal == cut.budget and last.granted == 0 and last.total.peak_pages <= cut.budget
}
