import sim
import ./core/helpers { elastic, table_of }

// Stands for a job that allocates the whole budget the moment that the broker hears of an end.
type Eager { bytes: Size }

Eager is Memory {
  forward bytes_per_page,
    set_budget,
    add_room,
    remove_room,
    is_over_goal,
    cut_signal,
    begin_pause,
    end_pause,
    end_stage,
    join,
    declare,
    await_cut,
    withdraw,
    news,
    is_waiting,
    settle,
    record_spill,
    job_report,
    report

  fn leave(self, id: JobId) {
    Memory.leave(id)
    expect List.filled(@bytes, u8(1))[@bytes - 1] == 1
  }
}

// Recalls and offers, and what the pages hold afterward.

test "a job shrinks for a newcomer at its safe point, and grows back afterward"
    with Memory = new(10, page_size: 4) {
  sim.set_max_delay(0ms)
  (saved, _) = tasks.all(
    () => with_lease(elastic(2, 10), lease => {
      lease.number_pages()
      sleep(5s)
      expect lease.is_recalled() and lease.pages.count() == 10

      var rescued = List<u8>()
      lease.safe_point((pages, keep) => {
        pages.swap(0, 9)
        for number in keep..pages.count() { rescued.push(pages.at(number)[0]) }
      })

      expect not lease.is_recalled() and lease.pages.count() == 6
      sleep(5s)
      lease.yield_pages()
      expect List.filled_by(10, n => lease.pages.at(n)[3]) == [10, 2, 3, 4, 5, 6, 0, 0, 0, 0]
      rescued
    }),
    () => {
      start = Clock.monotonic()
      sleep(1s)
      with_lease(CostTable.fixed(4), lease => {
        expect Clock.monotonic() - start >= 5s
        expect List.filled_by(4, n => copy lease.pages.at(n)) == List.filled(4, [0, 0, 0, 0])
        lease.pages.at(0).fill(99)
      })
    },
  )

  expect saved == [7, 8, 9, 1]
}

test "an offer isn't a recall" with Memory = new(10, 4) {
  with_lease(table_of([(2, 1000), (10, 0)]), lease => {
    expect lease.pages.count() == 10
    _ = tasks.all(
      () => {
        sleep(1s)
        lease.yield_pages()
      },
      () => with_lease(CostTable.fixed(4), _ => {}),
    )

    expect lease.pages.count() == 2 and not lease.is_recalled()
    lease.safe_point(never_save)
    expect lease.pages.count() == 10
  })
}

test "a job that can't save keeps its pages, and is asked again" with Memory = new(10, 4) {
  _ = tasks.all(
    () => with_lease(elastic(2, 10), lease => {
      sleep(2s)
      expect lease.safe_point((_, _) => fail Broken {}) fails Broken {}
      expect lease.pages.count() == 10 and lease.is_recalled()
    }),
    () => {
      sleep(1s)
      with_lease(CostTable.fixed(4), _ => {})
    },
  )
}

test "if a recall is dropped while a job saves, the pages that it emptied come back as zeros"
    with Memory = new(10, 4) {
  _ = tasks.all(
    () => with_lease(elastic(2, 10), lease => {
      for number in 0..10 { lease.pages.at(number).fill(1) }
      sleep(2s)
      lease.safe_point((_, _) => sleep(5s))
      expect List.filled_by(10, n => lease.pages.at(n)[3]) == [1, 1, 1, 1, 1, 1, 0, 0, 0, 0]
    }),
    () => {
      sleep(1s)
      expect tasks.limit_waits(2s, () => with_lease(CostTable.fixed(4), _ => {})) fails :timed_out
    },
  )
}

// A job's end: however it comes, the pages go back.

test "a job's pages go back if it fails, panics or stops waiting" with Memory = new(10, 4) {
  whole = CostTable.fixed(10)
  expect with_lease(whole, _ => fail Broken {}) fails Broken {}

  sim.allow_panics(1)
  expect tasks.isolated(() => with_lease(whole, _ => panic("a bug"))) fails tasks.StopReport { .. }

  with_lease(CostTable.fixed(1), _ => {
    expect tasks.limit_waits(1s, () => with_lease(whole, _ => {})) fails :timed_out
  })

  expect with_lease(whole, lease => lease.pages.count()) == 10
}

test "a job's pages are lent again only once it has left" {
  var state = new(3, 1)
  table = CostTable.fixed(3)
  first = state.join(table, "")
  second = state.join(table, "")
  expect state.settle(first, 0) == 3
  expect state.settle(second, 0) == 0
  state.leave(first)
  expect state.settle(second, 0) == 3
}

test "a job's pages are freed before the broker hears of its end" {
  gives_up = each(false, true)
  (budget, page_size) = (64, 64 << 10)
  tasks.isolated(limits: tasks.Limits { memory: budget * page_size * 3 / 2 }, () => {
    with Memory = new(budget, page_size) {
      with Memory = Eager { bytes: budget * page_size } {
        with_lease(CostTable.fixed(budget), _ => if gives_up { fail Broken {} }) catch Broken(_) {}
      }
    }
  })
}

// Odd pages: a job keeps them until they're wanted.

test "a job that's alone keeps its pages when it says that it could use more"
    with Memory = new(100, 4) {
  with_lease(CostTable.fixed(100), lease => {
    lease.number_pages()
    lease.declare(CostTable.sampled(2, 200, pages => 200 - pages), never_save)
    expect lease.has_numbered_pages(100)
    expect lease.report().target == 100 and lease.report().usage.recalls == 0
  })
}

test "a job keeps its odd pages however far apart its sizes are" with Memory = new(8192, 1) {
  with_lease(CostTable.fixed(8192), lease => {
    lease.declare(table_of([(8, 1000), (4096, 500), (16_384, 0)]), never_save)
    expect lease.pages.count() == 8192
  })
}

test "odd pages are recalled only while a newcomer needs them, and aren't lent again"
    with Memory = new(100, 4) {
  sim.set_max_delay(0ms)
  _ = tasks.all(
    () => with_lease(table_of([(2, 1000), (100, 0)]), lease => {
      lease.declare(table_of([(10, 1000), (60, 500), (200, 0)]), never_save)
      expect lease.pages.count() == 100
      sleep(2s)
      expect lease.is_recalled()

      sleep(2s)  // The first newcomer gives up.
      expect not lease.is_recalled()
      lease.safe_point(never_save)
      expect holdings() == [(100, 100)]

      sleep(2s)  // The second one comes.
      var asked = List<Size>()
      expect holdings() == [(100, 60), (0, 5)]
      lease.safe_point((_, keep) => asked.push(keep))
      sleep(1s)
      expect asked == [60] and holdings() == [(60, 60), (5, 5)]

      sleep(2s)  // It ends.
      lease.safe_point(never_save)
      expect holdings() == [(60, 60)]
    }),
    () => {
      sleep(1s)
      expect tasks.limit_waits(2s, () => with_lease(CostTable.fixed(5), _ => {})) fails :timed_out
      sleep(2s)
      with_lease(CostTable.fixed(5), _ => sleep(2s))
    },
  )
}

test "the job that joined first keeps its odd pages longest" with Memory = new(100, 4) {
  table = table_of([(2, 1000), (30, 500), (200, 0)])
  with_lease(CostTable.fixed(40), first => with_lease(CostTable.fixed(40), second => {
    first.declare(table, never_save)
    second.declare(table, never_save)
    with_lease(CostTable.fixed(20), _ => {
      expect holdings() == [(40, 40), (40, 40), (20, 20)]
      _ = tasks.all(
        () => {
          sleep(1s)
          expect holdings() == [(40, 40), (40, 30), (20, 20), (0, 10)]
          expect not first.is_recalled() and second.is_recalled()
          second.yield_pages()
        },
        () => with_lease(CostTable.fixed(10), _ => {
          expect holdings() == [(40, 40), (30, 30), (20, 20), (10, 10)]
        }),
      )
    })
  }))
}

test "another job's loan comes before odd pages" with Memory = new(100, 4) {
  with_lease(CostTable.fixed(70), first => {
    first.declare(table_of([(2, 1000), (60, 500), (200, 0)]), never_save)
    expect first.pages.count() == 70
    with_lease(table_of([(10, 900), (40, 0)]), newcomer => {
      expect holdings() == [(70, 60), (10, 40)] and first.is_recalled()
      first.yield_pages()
      newcomer.safe_point(never_save)
      expect first.pages.count() == 60 and newcomer.pages.count() == 40
    })
  })
}

test "pages above the largest size that saves anything go back" with Memory = new(100, 4) {
  with_lease(table_of([(2, 1000), (100, 0)]), lease => {
    expect lease.pages.count() == 100
    lease.declare(table_of([(2, 1000), (60, 0), (200, 0)]), (_, _) => {})
    expect lease.pages.count() == 60
    lease.declare(CostTable.fixed(2), (_, _) => {})
    expect lease.pages.count() == 2
  })
}

test "odd pages go by the goal, and a rise drops their recall" with Memory = new(100, 4) {
  with_lease(CostTable.fixed(70), lease => {
    lease.number_pages()
    lease.declare(table_of([(2, 1000), (60, 500), (200, 0)]), never_save)
    set_budget(70)
    expect not lease.is_recalled()
    tasks.limit_waits(0s, wait_for_cut)
    set_budget(69)
    expect lease.is_recalled() and holdings() == [(70, 60)]
    set_budget(200)
    expect not lease.is_recalled()

    lease.safe_point(never_save)
    expect lease.has_numbered_pages(70, then_zeros: 130)
  })
}
