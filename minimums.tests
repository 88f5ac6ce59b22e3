import io
import sim
import system { FakeDisk }
import ./core/helpers { elastic, table_of }

fn start_within<E>(max_wait: Duration, pages: Size, work: fn(edit Lease) fails E) {
  with_lease(CostTable.fixed(pages), max_wait: max_wait, work)
}

data Errand { delay: Seconds, max_wait: Seconds, pages: Minimum, length: Seconds }

// Newcomers: when they start, and in what order.

test "a minimum over the budget fails at once" with Memory = new(10, 4) {
  expect with_lease(CostTable.fixed(11), _ => {}) fails OverBudget { minimum: 11, budget: 10 }
}

test "a newcomer starts as soon as the job ahead of it stops waiting" with Memory = new(10, 4) {
  with_lease(CostTable.fixed(4), _ => with_lease(CostTable.fixed(2), lease => {
    _ = tasks.all(
      () => {
        expect tasks.limit_waits(
          2s,
          () => lease.declare(CostTable.fixed(8), (_, _) => {}),
        ) fails :timed_out
      },
      () => {
        sleep(1s)
        with_lease(CostTable.fixed(1), _ => expect report().jobs.all(job => not job.is_waiting))
      },
    )
  }))
}

test "newcomers in line start in order, even if a later one's pages are free first"
    with Memory = new(10, 4) {
  sim.set_max_delay(0ms)
  start = Clock.monotonic()
  tables = [CostTable.fixed(6), elastic(0, 4), CostTable.fixed(8), CostTable.fixed(2)]
  waits = tasks.map_index(4, job => {
    sleep(1s * job)
    with_lease(tables[job], lease => {
      started = Clock.monotonic() - start
      sleep(10s * (job + 1))
      lease.yield_pages()
      sleep(1s)
      started.seconds()
    })
  })

  // The first job ends at 11 s, and the second answers its recall at 21 s.
  expect waits == [0, 1, 21, 21]
}

test "after a rise, waiting jobs start in order" with Memory = new(100, 4) {
  sim.set_max_delay(0ms)
  _ = tasks.all(
    () => visit(0s, 80),
    () => visit(1s, 50),
    () => visit(2s, 10),
    () => {
      sleep(3s)
      set_budget(130)
      sleep(1s)
      expect holdings() == [(80, 80), (50, 50), (0, 0)]
      set_budget(140)
      sleep(1s)
      expect holdings() == [(80, 80), (50, 50), (10, 10)] and budget_and_goal() == (140, 140)
    },
  )
}

// Time limits: they end only the wait to start.

test "a limit on the wait to start ends that wait, and leaves a job that has started alone"
    with Memory = new(100), Fs, Disk, FileInfo, FileControl = FakeDisk.new() {
  sim.set_max_delay(0ms)
  start = Clock.monotonic()
  _ = tasks.all(
    () => start_within(1s, 80, _ => {
      expect tasks.sleep(2s) is :woke
      io.save("output", "sorted")
    }),
    () => {
      sleep(100ms)
      expect start_within(1s, 50, never_work) fails :timed_out
      expect Clock.monotonic() - start == 1100ms and report().jobs.size == 2
    },
    () => {
      sleep(200ms)
      with_lease(CostTable.fixed(20), _ => {
        expect Clock.monotonic() - start == 1100ms and holdings() == [(80, 80), (20, 20)]
      })
    },
  )

  expect io.read_text("output") == "sorted"
}

test "a limit of 0 starts a job only if it needn't wait, even for a recall"
    with Memory = new(100, 4) {
  with_lease(table_of([(10, 1000), (90, 0)]), lease => {
    start_within(0s, 10, _ => expect tasks.sleep(1h) is :woke)
    expect start_within(0s, 11, never_work) fails :timed_out
    expect holdings() == [(90, 90)] and not lease.is_recalled()
  })
}

test "a real cancel reaches a job with a limit, whether it's running or waiting"
    with Memory = new(100, 4) {
  tasks.cancel_when(
    () => start_within(1s, 80, _ => {
      expect start_within(1h, 50, never_work) fails :by_sibling
      expect tasks.sleep(1h) is :canceled
    }),
    () => sleep(1m),
  )
}

test "a job either starts within its limit and runs undisturbed, or leaves just when that runs out" (
  errands: [Errand; 4],
) with Memory = new(8, 1) {
  sim.set_max_delay(0ms)
  tasks.each_index(4, job => {
    Errand { delay, max_wait, pages, length } = errands[job]
    sleep(1s * delay)
    deadline = Clock.monotonic() + 1s * max_wait
    must_wait = report().granted + pages > 8 or waiters().has(true)
    var has_run = false
    start_within(1s * max_wait, pages, _ => {
      has_run = true
      expect Clock.monotonic() <= deadline
      expect tasks.sleep(1s * length) is :woke and not tasks.is_canceled()
    }) catch :timed_out {
      expect must_wait and not has_run and Clock.monotonic() == deadline
    }
  })

  expect report().jobs.is_empty()
}

// Progress: jobs that grow answer recalls, and can't deadlock each other.

test "a job that's waiting to grow answers the recall that lets another grow"
    with Memory = new(10, 4) {
  sim.set_max_delay(0ms)
  recalls = tasks.map([1s, 2s], delay => with_lease(elastic(1, 5), lease => {
    sleep(delay)
    var asked = List<Size>()
    lease.declare(CostTable.fixed(8), (_, keep) => asked.push(keep))
    expect lease.pages.count() == 8
    asked
  }))

  expect recalls == [[], [2]]
}

test "a job that's already asleep is woken by a recall" with Memory = new(10, 4) {
  var asked = List<Size>()
  _ = tasks.all(
    () => with_lease(elastic(2, 6), lease => {
      sleep(1s)
      lease.declare(CostTable.fixed(8), (_, keep) => asked.push(keep))
    }),
    () => with_lease(CostTable.fixed(4), lease => {
      sleep(2s)
      lease.declare(CostTable.fixed(7), (_, _) => {})
    }),
  )

  expect asked == [3]
}

test "when minimums can't fit together, the younger job is refused and the older goes on"
    with Memory = new(10, 4) {
  sizes = tasks.map([1s, 2s], delay => {
    sleep(delay)
    with_lease(CostTable.fixed(4), lease => {
      sleep(10s - delay * 3)
      lease.declare(CostTable.fixed(8), (_, _) => {}) catch WouldDeadlock(_) {}
      lease.pages.count()
    })
  })

  expect sizes == [8, 4]
}

// A `declare` that fails.

test "a job that can't save while it waits stops waiting, and keeps its pages"
    with Memory = new(10, 4) {
  tasks.each_index(2, job => with_lease(elastic(1, 5), lease => {
    sleep(1s * (job + 1))
    if job == 0 {
      return lease.declare(CostTable.fixed(8), (_, _) => {})
    }

    expect lease.declare(CostTable.fixed(8), (_, _) => fail Broken {}) fails Broken {}
    expect lease.pages.count() == 5 and not lease.report().is_waiting
  }))
}

test "a smaller minimum is in force at once, even if `save` then fails" with Memory = new(10, 4) {
  with_lease(CostTable.fixed(8), lease => {
    expect lease.declare(CostTable.fixed(2), (_, _) => fail Broken {}) fails Broken {}
    expect lease.report().minimum == 2 and lease.pages.count() == 8 and lease.is_recalled()
  })
}

test "a wait that's given up leaves the old table, and holds nobody up" with Memory = new(10, 4) {
  with_lease(CostTable.fixed(4), _ => with_lease(elastic(2, 6), lease => {
    expect lease.declare(CostTable.fixed(11), (_, _) => {}) fails OverBudget { .. }
    expect tasks.limit_waits(
      1s,
      () => lease.declare(CostTable.fixed(8), (_, _) => {}),
    ) fails :timed_out
    expect lease.pages.count() == 6

    _ = tasks.all(
      () => {
        sleep(1s)
        lease.yield_pages()
        expect lease.pages.count() == 2
      },
      () => with_lease(CostTable.fixed(4), _ => {}),
    )
  }))
}

// A cut that comes while jobs wait for their minimums.

test "a newcomer waits until a cut has had its pages" with Memory = new(100, 4) {
  sim.set_max_delay(0ms)
  with_two_loans(1000, (a, b) => {
    set_budget(40)
    expect holdings() == [(50, 10), (50, 10)]
    _ = tasks.all(
      () => {
        sleep(1s)
        a.yield_pages()
        sleep(1s)
        expect holdings() == [(10, 10), (50, 10), (0, 20)] and budget_and_goal() == (60, 40)
        b.yield_pages()
        sleep(1s)
        expect holdings() == [(10, 10), (10, 10), (20, 20)] and budget_and_goal() == (40, 40)
      },
      () => visit(0s, 20),
    )
  })
}

test "a cut fails the waits for minimums above it, even if it's undone before they hear"
    with Memory = new(100, 4) {
  sim.set_max_delay(0ms)
  is_undone = each(false, true)
  _ = tasks.all(
    () => visit(0s, 50),
    () => {
      sleep(1s)
      with_lease(CostTable.fixed(20), lease => {
        expect lease.declare(CostTable.fixed(80), never_save) fails OverBudget {
          minimum: 80,
          budget: 75,
        }

        expect lease.pages.count() == 20 and lease.report().minimum == 20
        sleep(1m)
      })
    },
    () => {
      sleep(2s)
      expect with_lease(CostTable.fixed(90), never_work) fails OverBudget {
        minimum: 90,
        budget: 75,
      }
    },
    () => {
      _ = tasks.all(
        () => visit(3s, 5),
        () => {
          sleep(4s)
          expect waiters() == [false, true, true, true]
          set_budget(75)
          if is_undone { set_budget(100) }
          sleep(1s)
          expect holdings() == [(50, 50), (20, 20), (5, 5)]
          expect report().jobs.all(job => not job.is_waiting)
        },
      )
    },
  )
}

test "a job whose promise a cut took back is refused if the other then waits for it"
    with Memory = new(100, 4) {
  sim.set_max_delay(0ms)
  _ = tasks.all(
    () => with_lease(table_of([(10, 1000), (90, 0)]), a => {
      sleep(2s)
      expect holdings() == [(90, 10), (10, 50)]
      set_budget(55)
      a.yield_pages()
      sleep(1s)
      expect holdings() == [(10, 10), (10, 10)] and report().jobs[1].is_waiting
      a.declare(CostTable.fixed(50), never_save)
      expect holdings() == [(50, 50)]
    }),
    () => {
      sleep(1s)
      with_lease(CostTable.fixed(10), b => {
        expect b.declare(CostTable.fixed(50), never_save) fails WouldDeadlock { cut: none }
        expect b.pages.count() == 10
      })
    },
  )
}

test "a job that's asleep answers a cut's recall, and keeps its old table if its wait fails"
    with Memory = new(100, 4) {
  var asked = List<Size>()
  with_lease(CostTable.fixed(30), _ => with_lease(elastic(10, 70), lease => {
    _ = tasks.all(
      () => {
        expect lease.declare(CostTable.fixed(80), (_, keep) => asked.push(keep)) fails OverBudget {
          minimum: 80,
          budget: 60,
        }
      },
      () => {
        sleep(1s)
        set_budget(90)
        sleep(1s)
        set_budget(60)
      },
    )

    expect asked == [60, 30]
    set_budget(100)
    lease.yield_pages()
    expect lease.pages.count() == 70 and lease.report().minimum == 10
  }))
}
