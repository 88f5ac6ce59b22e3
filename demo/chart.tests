import broker { JobReport }

fn report_of(pages: Size) -> Report {
  usage = Usage { peak_pages: 16, grants: 2, recalls: 1, bytes_spilled: 2048 }
  job = JobReport { name: "sort", minimum: 1, pages, target: pages, is_waiting: false, usage }
  Report {
    budget: 16,
    goal: 16,
    granted: pages,
    jobs: if pages > 0 { [job] } else { [] },
    total: usage,
  }
}

test "a job's bars follow its share of the budget" {
  expect draw([0, 1, 16, 8, 0].map(report_of)).trim_end() == """
    job   pages held over time  peak  grants  recalls  spilled
    sort   ▁█▄                    16       2        1  2.0 KiB
    all    ▁█▄                    16       2        1  2.0 KiB
    """
}

test "a cut shows as lower bars, even if it's to nothing" {
  reports = [(16, 16), (16, 8), (8, 8), (0, 0), (4, 16)].map(((pages, goal)) => Report {
    ..report_of(pages),
    budget: max(pages, goal),
    goal,
  })

  expect draw(reports).lines().map(line => line.trim_end()).join("\n") == """
    job   pages held over time  peak  grants  recalls  spilled
    sort  ██▄ ▂                   16       2        1  2.0 KiB
    all   ██▄ ▂                   16       2        1  2.0 KiB
    goal  █▄▄ █
    """
}
