import sim
import ./core/helpers { elastic, table_of }

// Waits for the cut, and returns how many seconds that took.
fn time_the_cut() -> Int {
  start = Clock.monotonic()
  wait_for_cut()
  (Clock.monotonic() - start).seconds()
}

// Waits for the cut, and returns each `keep` that `save` was given.
fn Lease.recalls_until_cut(edit self) -> List<Size> {
  var asked = List<Size>()
  @wait_for_cut((_, keep) => asked.push(keep))
  asked
}

// Like `with_two_loans`, but each job has a task. The second acts a second after the first begins,
// and neither ends until long after that.
fn with_two_tasks<E>(
  first_spill: Size,
  first: fn(edit Lease) fails E,
  second: concurrent fn(edit Lease) fails E,
) {
  sim.set_max_delay(0ms)
  _ = tasks.all(
    () => with_lease(table_of([(10, first_spill), (50, 0)]), a => {
      sleep(2s)
      expect holdings() == [(50, 50), (50, 50)]
      first(edit a)
      sleep(1m)
    }),
    () => {
      sleep(1s)
      with_lease(table_of([(10, 1000), (50, 0)]), b => {
        sleep(2s)
        second(edit b)
        sleep(1m)
      })
    },
  )
}

// Waits for the cut in either way, and answers any recall that's already there.
fn Lease.wait_either_way(edit self, is_on_lease: Bool) {
  if is_on_lease {
    return @wait_for_cut((_, _) => {})
  }

  @safe_point((_, _) => {})
  wait_for_cut()
}

// A wait with no lease ends once the pages are within the latest goal.

test "waits for a cut end once the cheapest job has saved, and not before"
    with Memory = new(100, 4) {
  sim.set_max_delay(0ms)
  with_two_loans(9000, (a, b) => {
    set_budget(60)
    expect holdings() == [(50, 50), (50, 10)] and not a.is_recalled()
    expect last_row().starts_with("all, of 100 pages, falling to 60")
    expect tasks.limit_waits(1s, wait_for_cut) fails :timed_out
    expect b.is_recalled() and budget_and_goal() == (100, 60)

    (_, first, second) = tasks.all(() => {
      sleep(1s)
      expect b.safe_point((_, _) => fail Broken {}) fails Broken {}
      sleep(1s)
      b.safe_point((_, _) => sleep(1s))
    }, time_the_cut, time_the_cut)

    expect (first, second) == (3, 3)
    expect last_row().starts_with("all, of 60 pages") and not last_row().contains("falling")
  })
}

test "a cut below the running jobs' minimums is only done when one of them ends"
    with Memory = new(100, 4) {
  sim.set_max_delay(0ms)
  _ = tasks.all(
    () => with_lease(table_of([(40, 1000), (70, 0)]), a => {
      sleep(3s)
      expect holdings() == [(70, 40), (30, 30)]
      a.yield_pages()
      expect budget_and_goal() == (70, 35)
      a.declare(table_of([(40, 800), (70, 0)]), never_save)
      expect a.declare(CostTable.fixed(41), never_save) fails OverBudget { minimum: 41, budget: 35 }
      expect a.pages.count() == 40
      sleep(2s)
      expect holdings() == [(40, 40), (30, 30), (0, 0)]
    }),
    () => visit(1s, 30),
    () => {
      sleep(2s)
      set_budget(35)
      expect time_the_cut() == 3
      sleep(1s)
      expect holdings() == [(30, 30), (5, 5)] and budget_and_goal() == (35, 35)
    },
    () => {
      sleep(4s)
      expect tasks.limit_waits(
        0s,
        () => with_lease(CostTable.fixed(36), never_work),
      ) fails OverBudget { minimum: 36, budget: 35 }
      visit(0s, 5)
    },
  )
}

test "a wait for a cut goes by the latest goal" with Memory = new(100, 4) {
  sim.set_max_delay(0ms)
  with_lease(elastic(10, 100), lease => {
    set_budget(60)
    (_, seconds) = tasks.all(() => {
      sleep(1s)
      lease.yield_pages()
      set_budget(40)  // The waiter has been woken, but hasn't run.
      sleep(1s)
      set_budget(59)
      sleep(1s)
      set_budget(60)
    }, time_the_cut)

    expect seconds == 3
  })
}

test "a wait for a cut fails if it's canceled, and isn't a safe point" with Memory = new(100, 4) {
  with_lease(elastic(10, 100), lease => {
    set_budget(60)
    tasks.cancel_when(() => expect wait_for_cut() fails :by_sibling, () => sleep(1h))
    expect lease.pages.count() == 100 and budget_and_goal() == (100, 60)
  })
}

test "a wait for a cut ends when a job panics" with Memory = new(100, 4) {
  sim.allow_panics(1)
  _ = tasks.all(
    () => {
      expect tasks.isolated(() => with_lease(CostTable.fixed(100), _ => {
        set_budget(0)
        sleep(1m)
        panic("a bug")
      })) fails tasks.StopReport { .. }
    },
    () => {
      while report().goal > 0 { sleep(1s) }
      wait_for_cut()
      expect budget_and_goal() == (0, 0)
    },
  )
}

// A wait on a lease does too, and answers recalls meanwhile.

test "a job waits for its own cut, and grows back afterward" with Memory = new(100, 4) {
  with_lease(table_of([(10, 1000), (40, 500), (100, 0)]), a => {
    a.number_pages()
    set_budget(60)
    expect a.recalls_until_cut() == [40]
    expect a.has_numbered_pages(40) and budget_and_goal() == (60, 60)
    set_budget(100)
    a.safe_point(never_save)
    expect a.pages.count() == 100
  })
}

test "with no cut, a job's wait is an ordinary safe point" with Memory = new(100, 4) {
  sim.set_max_delay(0ms)
  _ = tasks.all(
    () => with_lease(table_of([(10, 1000), (100, 0)]), a => {
      sleep(2s)
      expect tasks.limit_waits(0s, () => a.recalls_until_cut()) == [10]
      sleep(1s)
      expect holdings() == [(10, 10), (30, 30)]
      sleep(2m)
      tasks.limit_waits(0s, () => a.wait_for_cut(never_save))
      expect a.pages.count() == 100
    }),
    () => visit(1s, 30),
  )
}

test "the job that waits for a cut may not be the one that shrinks" with Memory = new(100, 4) {
  with_two_tasks(
    9000,
    a => {
      set_budget(60)
      a.wait_for_cut(never_save)
      expect holdings() == [(50, 50), (10, 10)] and waiters() == [false, false]
    },
    b => {
      expect waiters() == [true, false] and "{report()}".count("(waiting)") == 1
      b.yield_pages()
    },
  )
}

test "a job answers a recall that comes later in its wait for a cut" with Memory = new(100, 4) {
  with_two_tasks(
    9000,
    a => {
      set_budget(60)
      expect a.recalls_until_cut() == [10] and holdings() == [(10, 10), (50, 50)]
    },
    b => b.declare(table_of([(10, 20_000), (50, 0)]), never_save),
  )
}

test "a job goes on waiting after a later recall, if that doesn't finish the cut"
    with Memory = new(100, 4) {
  with_two_tasks(
    9000,
    a => {
      set_budget(60)
      expect a.recalls_until_cut() == [10] and holdings() == [(10, 10), (10, 10)]
    },
    b => {
      set_budget(20)
      sleep(1s)
      expect holdings() == [(10, 10), (50, 10)] and waiters() == [true, false]
      b.yield_pages()
    },
  )
}

test "two jobs wait for one cut, and both go on once both have saved" with Memory = new(100, 4) {
  with_two_tasks(
    1000,
    a => {
      set_budget(40)
      expect a.recalls_until_cut() == [10] and holdings() == [(10, 10), (10, 10)]
    },
    b => {
      expect holdings() == [(10, 10), (50, 10)] and waiters() == [true, false]
      expect b.recalls_until_cut() == [10]
      sleep(1s)
      expect waiters() == [false, false]
    },
  )
}

test "a job shows as waiting while it saves for a cut, and goes by the latest goal"
    with Memory = new(100, 4) {
  with_lease(elastic(10, 100), lease => {
    var asked = List<Size>()
    set_budget(60)
    lease.wait_for_cut((_, keep) => {
      expect waiters() == [true]
      asked.push(keep)
      set_budget(40)
    })

    expect asked == [60, 40] and budget_and_goal() == (40, 40)
  })
}

test "a wait for a cut doesn't answer the recall of another lease that its thread holds"
    with Memory = new(100, 4) {
  with_lease(table_of([(10, 1000), (90, 0)]), outer => with_lease(CostTable.fixed(10), inner => {
    expect holdings() == [(90, 90), (10, 10)]
    set_budget(50)
    expect inner.wait_for_cut(max_wait: 1s, never_save) fails :timed_out
    expect outer.pages.count() == 90 and outer.is_recalled()

    var asked = List<Size>()
    outer.safe_point((_, keep) => asked.push(keep))
    expect asked == [10]
    inner.wait_for_cut(max_wait: 0s, never_save)
  }))
}

// A wait on a lease that fails loses only the pages that were saved, and leaves the goal.

test "a job that can't save for its cut keeps its pages, and can wait again"
    with Memory = new(100, 4) {
  with_lease(table_of([(10, 1000), (40, 500), (100, 0)]), a => {
    a.number_pages()
    set_budget(60)
    expect a.wait_for_cut((_, _) => fail Broken {}) fails Broken {}
    expect a.has_numbered_pages(100) and a.is_recalled() and waiters() == [false]
    expect budget_and_goal() == (100, 60)
    expect a.recalls_until_cut() == [40] and a.has_numbered_pages(40)
  })
}

test "a job that can't save later in its wait for a cut stops waiting, and is still recalled"
    with Memory = new(100, 4) {
  with_two_tasks(
    9000,
    a => {
      a.number_pages()
      set_budget(60)
      expect a.wait_for_cut((_, _) => fail Broken {}) fails Broken {}
      expect a.has_numbered_pages(50) and a.is_recalled() and waiters() == [false, false]
    },
    b => b.declare(table_of([(10, 20_000), (50, 0)]), never_save),
  )
}

test "a job's wait for a cut can time out or be canceled, and a rise ends the next one"
    with Memory = new(100, 4) {
  sim.set_max_delay(0ms)
  (is_canceled, raised) = (each(false, true), each(60, 100))
  with_two_loans(1000, (a, _) => {
    set_budget(40)
    if is_canceled {
      tasks.cancel_when(() => expect a.recalls_until_cut() fails :by_sibling, () => sleep(1s))
    } else {
      expect tasks.limit_waits(1s, () => a.recalls_until_cut()) fails :timed_out
    }

    expect a.pages.count() == 10 and waiters() == [false, false] and report().goal == 40
    _ = tasks.all(
      () => a.wait_for_cut(never_save),
      () => {
        sleep(1h)
        expect waiters() == [true, false]
        set_budget(raised)
      },
    )

    expect a.pages.count() == 10 and budget_and_goal() == (raised, raised)
  })
}

test "a limit on a job's wait for a cut neither disturbs `save` nor counts its time"
    with Memory = new(100, 4) {
  sim.set_max_delay(0ms)
  with_two_loans(1000, (a, _) => {
    set_budget(40)
    var asked = List<Size>()
    start = Clock.monotonic()
    expect a.wait_for_cut(max_wait: 1s, (_, keep) => {
      asked.push(keep)
      expect tasks.sleep(2s) is :woke
    }) fails :timed_out

    expect asked == [10] and Clock.monotonic() - start == 3s
    expect holdings() == [(10, 10), (50, 10)] and waiters() == [false, false]
    expect report().goal == 40
  })
}

test "a job that panics while it saves for a cut stops waiting, and its pages go back"
    with Memory = new(100, 4) {
  sim.allow_panics(1)
  expect tasks.isolated(() => with_lease(elastic(10, 100), lease => {
    set_budget(60)
    lease.wait_for_cut((_, _) => panic("a bug"))
  })) fails tasks.StopReport { .. }

  expect report().jobs.is_empty() and budget_and_goal() == (60, 60)
}

// Progress: a wait that no job could end is refused.

test "a lone job's wait for a cut below its minimum is refused, once it has answered its recall"
    with Memory = new(100, 4) {
  with_lease(elastic(50, 100), lease => {
    lease.number_pages()
    set_budget(49)
    expect lease.recalls_until_cut() fails WouldDeadlock {
      cut: UnmetCut { minimums: 50, goal: 49 },
    }

    expect lease.has_numbered_pages(50) and waiters() == [false] and budget_and_goal() == (50, 49)
    lease.declare(CostTable.fixed(49), (_, _) => {})
    lease.wait_for_cut(never_save)
  })
}

test "a refused wait for a cut says that the minimums are over the goal" with Memory = new(100) {
  with_lease(table_of([(40, 1000), (100, 0)]), lease => {
    var asked = List<Size>()
    set_budget(35)
    message = {
      tasks.limit_waits(0s, () => lease.wait_for_cut((_, keep) => asked.push(keep)))
      "it succeeded"
    } catch WouldDeadlock(error) {
      "{error}"
    }

    expect asked == [40]
    expect message
      == "waiting for the cut would deadlock, as the running jobs' minimums add up to 40 pages, over the goal of 35"
  })
}

test "whichever wait is refused, its error gives that wait's cause" (
  minimums: [Minimum; 3],
  grows: [Bool; 3],
  goal: PageCount,
) with Memory = new(24, 1) {
  tasks.each_index(3, job => with_lease(elastic(minimums[job], 8), lease => {
    sleep(1s)
    set_budget(goal)
    {
      if grows[job] {
        lease.declare(CostTable.fixed(minimums[job] + 1), (_, _) => {}) catch OverBudget(_) {}
      } else {
        lease.wait_for_cut((_, _) => {})
      }
    } catch WouldDeadlock(error) {
      total = report().jobs.sum(each => each.minimum)
      if grows[job] {
        expect "{error}".starts_with("waiting for more memory")
      } else {
        expect total > goal and not "{error}".contains("more memory")
        expect "{error}".ends_with("minimums add up to {total} pages, over the goal of {goal}")
      }
    }
  }))
}

test "a wait for a cut isn't refused if the goal rises while the job saves"
    with Memory = new(100, 4) {
  with_lease(elastic(50, 100), lease => {
    set_budget(49)
    lease.wait_for_cut((_, _) => set_budget(50))
  })
}

test "a job waits for a cut below the minimums until another ends, even one that has to be refused"
    with Memory = new(100, 4) {
  sim.set_max_delay(0ms)
  (delay, other_wait) = (each(0s, 2s), each("none", "to grow", "for the cut"))
  _ = tasks.all(
    () => with_lease(CostTable.fixed(30), a => {
      sleep(2s)
      set_budget(50)
      sleep(delay)
      a.wait_for_cut(never_save)
      expect holdings() == [(30, 30)] and budget_and_goal() == (50, 50)
    }),
    () => {
      sleep(1s)
      with_lease(CostTable.fixed(30), b => {
        sleep(2s)
        match other_wait {
          "to grow" => expect b.declare(CostTable.fixed(40), never_save) fails WouldDeadlock {
            cut: none,
          }
          "for the cut" => expect b.wait_for_cut(never_save) fails WouldDeadlock {
            cut: UnmetCut { minimums: 60, goal: 50 },
          }
          else => {}
        }

        sleep(1h)
        expect waiters() == [true, false]
      })
    },
  )
}

// The pause after a large cut.

test "a wait pauses once after a large cut, whatever its time limit, and not after a small one"
    with Memory = new(40, mebibyte) {
  (is_on_lease, limit) = (each(false, true), each(0s, 1s, forever))
  with_every_page(lease => {
    pauses = [9, 8, 8, 0, 40, 0, 40, 0, 40, 0].map(budget => {
      set_budget(budget)
      millis(() => tasks.limit_waits(limit, () => lease.wait_either_way(is_on_lease)))
    })

    expect pauses == [0, 2000, 0, 0, 0, 2000, 0, 2000, 0, 2000]
  })
}

test "a job answers recalls during its pause, which takes no longer"
    with Memory = new(40, mebibyte) {
  limit = each(0s, forever)
  with_every_page(lease => {
    set_budget(8)
    _ = tasks.all(
      () => expect millis(() => tasks.limit_waits(limit, () => lease.wait_either_way(true)))
        == 2000,
      () => {
        sleep(1s)
        expect report().jobs[0].is_waiting
        expect millis(() => with_lease(CostTable.fixed(5), _ => {})) == 0
      },
    )

    expect lease.pages.count() == 3
  })
}
