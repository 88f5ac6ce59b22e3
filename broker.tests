import cores
import sim
import ./core/helpers { elastic, table_of }

fn Lease.yield_pages(edit self) {
  @safe_point((_, _) => {})
}

// For a safe point at which nothing should be recalled.
fn never_save(edit _pages: Pages, keep: Size) { panic("it was told to keep only {keep} pages") }

pub fn sleep(time: Duration) { _ = tasks.sleep(time) }

data Broken {}

// What each job holds, and its target.
fn holdings() -> List<(Size, Size)> { report().jobs.map(job => (job.pages, job.target)) }

test "reports show grants, recalls and spills, and remember jobs that have ended"
    with Memory = new(10, 4) {
  _ = tasks.all(
    () => with_lease(elastic(2, 10), name: "sort", lease => {
      sleep(2s)
      expect report().jobs.map(job => (job.minimum, job.pages, job.target))
        == [(2, 10, 6), (0, 0, 4)]
      lease.safe_point((pages, keep) => pages.record_spill((pages.count() - keep) * 1000))
      expect lease.report().usage.bytes_spilled == 4000
      expect "{report()}".trim_end() == """
        job               pages  peak  grants  recalls  bytes spilled
        sort                  6    10       1        1          4,000
        count (waiting)       0     0       0        0              0
        all, of 10 pages      6    10       1        1          4,000
        """
      sleep(1s)
    }),
    () => {
      sleep(1s)
      with_lease(CostTable.fixed(4), name: "count", lease => {
        lease.pages.record_spill(5)
        sleep(2s)
      })
    },
  )

  total = Usage {
    peak_pages: 10,
    grants: 2,
    pages_granted: 14,
    recalls: 1,
    pages_recalled: 4,
    bytes_spilled: 4005,
  }

  expect report() == Report { budget: 10, goal: 10, granted: 0, jobs: [], total }
}

test "a report shows every job that's waiting, even one that there's no room for yet"
    with Memory = new(10, 4) {
  sim.set_max_delay(0ms)
  _ = tasks.all(
    () => with_lease(CostTable.fixed(6), _ => {
      sleep(4s)
      expect waiters() == [false, true, true]
      expect "{report()}".count("(waiting)") == 2
    }),
    () => {
      sleep(1s)
      with_lease(CostTable.fixed(2), lease => {
        lease.declare(CostTable.fixed(5), never_save)
        sleep(1s)
        expect report().jobs.map(job => (job.pages, job.is_waiting)) == [(5, false), (5, false)]
      })
    },
    () => {
      sleep(2s)
      with_lease(CostTable.fixed(5), _ => sleep(2s))
    },
  )
}

test "spills that add up to more than an Int holds stay at the largest one"
    with Memory = new(1, 1) {
  with_lease(CostTable.fixed(1), lease => {
    for _ in 0..200 { lease.pages.record_spill(Size.largest()) }
    expect lease.report().usage.bytes_spilled == Int.max_value()
  })

  expect report().total.bytes_spilled == Int.max_value()
}

// A job can be granted more than it's able to allocate, and then only that job should end.
test "grants that add up to more than an Int holds stay at the largest one" {
  var state = new(Size.largest(), 1)
  for _ in 0..200 {
    id = state.join(CostTable.fixed(Size.largest()), "")
    expect state.settle(id, 0) == Size.largest()
    state.leave(id)
  }

  expect state.report().total.pages_granted == Int.max_value()
}

type Seconds = Int where 0 <= it <= 3

fn budget_and_goal() -> (Size, Size) { (report().budget, report().goal) }

// Runs a job of a fixed size that joins after `delay`, and stays for a minute once it has started.
fn visit(delay: Duration, pages: Size) {
  sleep(delay)
  with_lease(CostTable.fixed(pages), _ => sleep(1m))
}

fn never_work(edit _lease: Lease) { panic("its work was run") }

// Runs two jobs inside each other, each with a minimum of 10 pages and a loan of 40 more. The
// second would spill 1000 bytes without its loan.
fn with_two_loans<E>(first_spill: Size, work: fn(edit Lease, edit Lease) fails E) {
  with_lease(
    table_of([(10, 1000), (50, 0)]),
    a => with_lease(table_of([(10, 1000), (50, 0)]), b => {
      a.declare(table_of([(10, first_spill), (50, 0)]), never_save)
      expect holdings() == [(50, 50), (50, 50)]
      work(edit a, edit b)
    }),
  )
}

fn last_row() -> Text { "{report()}".trim_end().lines().last() else "" }

test "a report shows the goal while the budget is falling to it" with Memory = new(100, 4) {
  with_lease(elastic(0, 100), lease => {
    set_budget(0)
    expect budget_and_goal() == (100, 0)
    expect last_row().starts_with("all, of 100 pages, falling to 0  ")
    lease.yield_pages()
    expect budget_and_goal() == (0, 0) and last_row().starts_with("all, of 0 pages  ")
  })
}

// Waits for the cut, and returns how many seconds that took.
fn time_the_cut() -> Int {
  start = Clock.monotonic()
  wait_for_cut()
  (Clock.monotonic() - start).seconds()
}

test "waits for a cut end once the cheapest job has saved, and not before"
    with Memory = new(100, 4) {
  sim.set_max_delay(0ms)
  with_two_loans(9000, (a, b) => {
    set_budget(60)
    expect holdings() == [(50, 50), (50, 10)] and not a.is_recalled()
    expect last_row().starts_with("all, of 100 pages, falling to 60")
    expect tasks.limit_waits(1s, wait_for_cut) fails :timed_out
    expect b.is_recalled() and budget_and_goal() == (100, 60)

    (_, first, second) = tasks.all(() => {
      sleep(1s)
      expect b.safe_point((_, _) => fail Broken {}) fails Broken {}
      sleep(1s)
      b.safe_point((_, _) => sleep(1s))
    }, time_the_cut, time_the_cut)

    expect (first, second) == (3, 3)
    expect last_row().starts_with("all, of 60 pages") and not last_row().contains("falling")
  })
}

test "a cut below the running jobs' minimums is only done when one of them ends"
    with Memory = new(100, 4) {
  sim.set_max_delay(0ms)
  _ = tasks.all(
    () => with_lease(table_of([(40, 1000), (70, 0)]), a => {
      sleep(3s)
      expect holdings() == [(70, 40), (30, 30)]
      a.yield_pages()
      expect budget_and_goal() == (70, 35)
      a.declare(table_of([(40, 800), (70, 0)]), never_save)
      expect a.declare(CostTable.fixed(41), never_save) fails OverBudget { minimum: 41, budget: 35 }
      expect a.pages.count() == 40
      sleep(2s)
      expect holdings() == [(40, 40), (30, 30), (0, 0)]
    }),
    () => visit(1s, 30),
    () => {
      sleep(2s)
      set_budget(35)
      expect time_the_cut() == 3
      sleep(1s)
      expect holdings() == [(30, 30), (5, 5)] and budget_and_goal() == (35, 35)
    },
    () => {
      sleep(4s)
      expect tasks.limit_waits(
        0s,
        () => with_lease(CostTable.fixed(36), never_work),
      ) fails OverBudget { minimum: 36, budget: 35 }
      visit(0s, 5)
    },
  )
}

test "a wait for a cut goes by the latest goal" with Memory = new(100, 4) {
  sim.set_max_delay(0ms)
  with_lease(elastic(10, 100), lease => {
    set_budget(60)
    (_, seconds) = tasks.all(() => {
      sleep(1s)
      lease.yield_pages()
      set_budget(40)  // The waiter has been woken, but hasn't run.
      sleep(1s)
      set_budget(59)
      sleep(1s)
      set_budget(60)
    }, time_the_cut)

    expect seconds == 3
  })
}

test "a wait for a cut fails if it's canceled, and isn't a safe point" with Memory = new(100, 4) {
  with_lease(elastic(10, 100), lease => {
    set_budget(60)
    tasks.cancel_when(() => expect wait_for_cut() fails :by_sibling, () => sleep(1h))
    expect lease.pages.count() == 100 and budget_and_goal() == (100, 60)
  })
}

test "a wait for a cut ends when a job panics" with Memory = new(100, 4) {
  sim.allow_panics(1)
  _ = tasks.all(
    () => {
      expect tasks.isolated(() => with_lease(CostTable.fixed(100), _ => {
        set_budget(0)
        sleep(1m)
        panic("a bug")
      })) fails tasks.StopReport { .. }
    },
    () => {
      while report().goal > 0 { sleep(1s) }
      wait_for_cut()
      expect budget_and_goal() == (0, 0)
    },
  )
}

fn waiters() -> List<Bool> { report().jobs.map(job => job.is_waiting) }

// Waits for the cut, and returns each `keep` that `save` was given.
fn Lease.recalls_until_cut(edit self) -> List<Size> {
  var asked = List<Size>()
  @wait_for_cut((_, keep) => asked.push(keep))
  asked
}

fn Lease.number_pages(edit self) {
  for number in 0..@pages.count() { @pages.at(number).fill(u8(number + 1)) }
}

// Whether the job has just `count` pages that hold what `number_pages` wrote, and then so many that
// are all zeros.
fn Lease.has_numbered_pages(self, count: Size, then_zeros: Size = 0) -> Bool {
  List.filled_by(@pages.count(), n => copy @pages.at(n)) == List.filled_by(
    count + then_zeros,
    n => List.filled(4, u8(if n < count { n + 1 } else { 0 })),
  )
}

test "a job waits for its own cut, and grows back afterward" with Memory = new(100, 4) {
  with_lease(table_of([(10, 1000), (40, 500), (100, 0)]), a => {
    a.number_pages()
    set_budget(60)
    expect a.recalls_until_cut() == [40]
    expect a.has_numbered_pages(40) and budget_and_goal() == (60, 60)
    set_budget(100)
    a.safe_point(never_save)
    expect a.pages.count() == 100
  })
}

test "a job that can't save for its cut keeps its pages, and can wait again"
    with Memory = new(100, 4) {
  with_lease(table_of([(10, 1000), (40, 500), (100, 0)]), a => {
    a.number_pages()
    set_budget(60)
    expect a.wait_for_cut((_, _) => fail Broken {}) fails Broken {}
    expect a.has_numbered_pages(100) and a.is_recalled() and waiters() == [false]
    expect budget_and_goal() == (100, 60)
    expect a.recalls_until_cut() == [40] and a.has_numbered_pages(40)
  })
}

// Like `with_two_loans`, but each job has a task. The second acts a second after the first begins,
// and neither ends until long after that.
fn with_two_tasks<E>(
  first_spill: Size,
  first: fn(edit Lease) fails E,
  second: concurrent fn(edit Lease) fails E,
) {
  sim.set_max_delay(0ms)
  _ = tasks.all(
    () => with_lease(table_of([(10, first_spill), (50, 0)]), a => {
      sleep(2s)
      expect holdings() == [(50, 50), (50, 50)]
      first(edit a)
      sleep(1m)
    }),
    () => {
      sleep(1s)
      with_lease(table_of([(10, 1000), (50, 0)]), b => {
        sleep(2s)
        second(edit b)
        sleep(1m)
      })
    },
  )
}

test "the job that waits for a cut may not be the one that shrinks" with Memory = new(100, 4) {
  with_two_tasks(
    9000,
    a => {
      set_budget(60)
      a.wait_for_cut(never_save)
      expect holdings() == [(50, 50), (10, 10)] and waiters() == [false, false]
    },
    b => {
      expect waiters() == [true, false] and "{report()}".count("(waiting)") == 1
      b.yield_pages()
    },
  )
}

test "a job answers a recall that comes later in its wait for a cut" with Memory = new(100, 4) {
  with_two_tasks(
    9000,
    a => {
      set_budget(60)
      expect a.recalls_until_cut() == [10] and holdings() == [(10, 10), (50, 50)]
    },
    b => b.declare(table_of([(10, 20_000), (50, 0)]), never_save),
  )
}

test "a job goes on waiting after a later recall, if that doesn't finish the cut"
    with Memory = new(100, 4) {
  with_two_tasks(
    9000,
    a => {
      set_budget(60)
      expect a.recalls_until_cut() == [10] and holdings() == [(10, 10), (10, 10)]
    },
    b => {
      set_budget(20)
      sleep(1s)
      expect holdings() == [(10, 10), (50, 10)] and waiters() == [true, false]
      b.yield_pages()
    },
  )
}

test "a job that can't save later in its wait for a cut stops waiting, and is still recalled"
    with Memory = new(100, 4) {
  with_two_tasks(
    9000,
    a => {
      a.number_pages()
      set_budget(60)
      expect a.wait_for_cut((_, _) => fail Broken {}) fails Broken {}
      expect a.has_numbered_pages(50) and a.is_recalled() and waiters() == [false, false]
    },
    b => b.declare(table_of([(10, 20_000), (50, 0)]), never_save),
  )
}

test "two jobs wait for one cut, and both go on once both have saved" with Memory = new(100, 4) {
  with_two_tasks(
    1000,
    a => {
      set_budget(40)
      expect a.recalls_until_cut() == [10] and holdings() == [(10, 10), (10, 10)]
    },
    b => {
      expect holdings() == [(10, 10), (50, 10)] and waiters() == [true, false]
      expect b.recalls_until_cut() == [10]
      sleep(1s)
      expect waiters() == [false, false]
    },
  )
}

test "a job's wait for a cut can time out or be canceled, and a rise ends the next one"
    with Memory = new(100, 4) {
  sim.set_max_delay(0ms)
  (is_canceled, raised) = (each(false, true), each(60, 100))
  with_two_loans(1000, (a, _) => {
    set_budget(40)
    if is_canceled {
      tasks.cancel_when(() => expect a.recalls_until_cut() fails :by_sibling, () => sleep(1s))
    } else {
      expect tasks.limit_waits(1s, () => a.recalls_until_cut()) fails :timed_out
    }

    expect a.pages.count() == 10 and waiters() == [false, false] and report().goal == 40
    _ = tasks.all(
      () => a.wait_for_cut(never_save),
      () => {
        sleep(1h)
        expect waiters() == [true, false]
        set_budget(raised)
      },
    )

    expect a.pages.count() == 10 and budget_and_goal() == (raised, raised)
  })
}

test "with no cut, a job's wait is an ordinary safe point" with Memory = new(100, 4) {
  sim.set_max_delay(0ms)
  _ = tasks.all(
    () => with_lease(table_of([(10, 1000), (100, 0)]), a => {
      sleep(2s)
      expect tasks.limit_waits(0s, () => a.recalls_until_cut()) == [10]
      sleep(1s)
      expect holdings() == [(10, 10), (30, 30)]
      sleep(2m)
      tasks.limit_waits(0s, () => a.wait_for_cut(never_save))
      expect a.pages.count() == 100
    }),
    () => visit(1s, 30),
  )
}

test "a job shows as waiting while it saves for a cut, and goes by the latest goal"
    with Memory = new(100, 4) {
  with_lease(elastic(10, 100), lease => {
    var asked = List<Size>()
    set_budget(60)
    lease.wait_for_cut((_, keep) => {
      expect waiters() == [true]
      asked.push(keep)
      set_budget(40)
    })

    expect asked == [60, 40] and budget_and_goal() == (40, 40)
  })
}

test "a job that panics while it saves for a cut stops waiting, and its pages go back"
    with Memory = new(100, 4) {
  sim.allow_panics(1)
  expect tasks.isolated(() => with_lease(elastic(10, 100), lease => {
    set_budget(60)
    lease.wait_for_cut((_, _) => panic("a bug"))
  })) fails tasks.StopReport { .. }

  expect report().jobs.is_empty() and budget_and_goal() == (60, 60)
}

test "a lone job's wait for a cut below its minimum is refused, once it has answered its recall"
    with Memory = new(100, 4) {
  with_lease(elastic(50, 100), lease => {
    lease.number_pages()
    set_budget(49)
    expect lease.recalls_until_cut() fails WouldDeadlock {
      cut: UnmetCut { minimums: 50, goal: 49 },
    }

    expect lease.has_numbered_pages(50) and waiters() == [false] and budget_and_goal() == (50, 49)
    lease.declare(CostTable.fixed(49), (_, _) => {})
    lease.wait_for_cut(never_save)
  })
}

test "a refused wait for a cut says that the minimums are over the goal" with Memory = new(100) {
  with_lease(table_of([(40, 1000), (100, 0)]), lease => {
    var asked = List<Size>()
    set_budget(35)
    message = {
      tasks.limit_waits(0s, () => lease.wait_for_cut((_, keep) => asked.push(keep)))
      "it succeeded"
    } catch WouldDeadlock(error) {
      "{error}"
    }

    expect asked == [40]
    expect message
      == "waiting for the cut would deadlock, as the running jobs' minimums add up to 40 pages, over the goal of 35"
  })
}

test "whichever wait is refused, its error gives that wait's cause" (
  minimums: [Minimum; 3],
  grows: [Bool; 3],
  goal: PageCount,
) with Memory = new(24, 1) {
  tasks.each_index(3, job => with_lease(elastic(minimums[job], 8), lease => {
    sleep(1s)
    set_budget(goal)
    {
      if grows[job] {
        lease.declare(CostTable.fixed(minimums[job] + 1), (_, _) => {}) catch OverBudget(_) {}
      } else {
        lease.wait_for_cut((_, _) => {})
      }
    } catch WouldDeadlock(error) {
      total = report().jobs.sum(each => each.minimum)
      if grows[job] {
        expect "{error}".starts_with("waiting for more memory")
      } else {
        expect total > goal and not "{error}".contains("more memory")
        expect "{error}".ends_with("minimums add up to {total} pages, over the goal of {goal}")
      }
    }
  }))
}

test "a wait for a cut isn't refused if the goal rises while the job saves"
    with Memory = new(100, 4) {
  with_lease(elastic(50, 100), lease => {
    set_budget(49)
    lease.wait_for_cut((_, _) => set_budget(50))
  })
}

test "a job waits for a cut below the minimums until another ends, even one that has to be refused"
    with Memory = new(100, 4) {
  sim.set_max_delay(0ms)
  (delay, other_wait) = (each(0s, 2s), each("none", "to grow", "for the cut"))
  _ = tasks.all(
    () => with_lease(CostTable.fixed(30), a => {
      sleep(2s)
      set_budget(50)
      sleep(delay)
      a.wait_for_cut(never_save)
      expect holdings() == [(30, 30)] and budget_and_goal() == (50, 50)
    }),
    () => {
      sleep(1s)
      with_lease(CostTable.fixed(30), b => {
        sleep(2s)
        match other_wait {
          "to grow" => expect b.declare(CostTable.fixed(40), never_save) fails WouldDeadlock {
            cut: none,
          }
          "for the cut" => expect b.wait_for_cut(never_save) fails WouldDeadlock {
            cut: UnmetCut { minimums: 60, goal: 50 },
          }
          else => {}
        }

        sleep(1h)
        expect waiters() == [true, false]
      })
    },
  )
}

// Counts the pages that threads say they have, apart from the broker's own books.
locked port Census = Headcount { change, set_limit }

type Headcount { budget: Size, total: Int = 0 }

fn Headcount.change(edit self, by: Int) {
  @total += by
  expect @total <= @budget
}

fn Headcount.set_limit(edit self, budget: Size) {
  @budget = budget
  expect @total <= @budget
}

type PageCount = Int where 0 <= it <= 12
type Minimum = Int where 1 <= it <= 8
data Script { first: Minimum, later: [Minimum; 2] }

// Runs a job that declares each of the script's minimums, and checks its pages at every turn.
// Only one of `goals` may make a minimum fail as over the budget.
fn run_script(script: Script, mark: u8, goals: [PageCount] = []) {
  with_lease(elastic(script.first, 8), lease => {
    var minimum = script.first, counted = 0
    for wanted in script.later {
      Census.change(lease.pages.count() - counted)
      counted = lease.pages.count()
      for number in 0..counted { lease.pages.at(number).fill(mark) }

      {
        lease.declare(elastic(wanted, 8), (pages, keep) => {
          expect keep >= min(minimum, wanted)
          Census.change(min(keep - counted, 0))
          counted = min(keep, counted)
          for number in 0..counted { expect pages.at(number)[0] == mark }
        })

        minimum = wanted
      } catch e {
        match e {
          WouldDeadlock(_) => {}
          OverBudget(error) => {
            expect error.minimum == wanted > max(error.budget, minimum) and goals.has(error.budget)
          }
          tasks.CancelReason(reason) => fail reason
        }
      }

      expect lease.pages.count() >= minimum
      for number in 0..lease.pages.count() {
        expect lease.pages.at(number)[0] == if number < counted { mark } else { 0 }
      }
    }

    Census.change(-counted)
  }) catch OverBudget(error) {
    expect error.minimum == script.first > error.budget and goals.has(error.budget)
  }
}

test "threads that grow and shrink at once all finish, within the budget" (scripts: [Script; 3])
    with Memory = new(8, 1), Census = Headcount { budget: 8 } {
  simulate(only: [], () => cores.each(3, thread => run_script(scripts[thread], u8(thread + 1))))
  expect with_lease(CostTable.fixed(8), lease => lease.pages.count()) == 8
}

// Asks for each goal. If it waits for a cut, the threads have to stay within that from then on.
fn change_budget(goals: [PageCount], waits: Bool) {
  var limit = 8
  for goal in goals {
    limit = max(limit, goal)
    Census.set_limit(limit)
    set_budget(goal)
    if waits {
      wait_for_cut()
      limit = goal
      Census.set_limit(limit)
    }
  }
}

test "threads all finish while the budget changes, and stay within each cut once it's done" (
  scripts: [Script; 3],
  goals: [PageCount; 3],
  waits: Bool,
) with Memory = new(8, 1), Census = Headcount { budget: 8 } {
  simulate(only: [], () => cores.each(5, thread => match thread {
    3 => change_budget(goals, waits)
    4 => for _ in goals { wait_for_cut() }
    else => run_script(scripts[thread], u8(thread + 1), goals)
  }))

  expect budget_and_goal() == (goals[2], goals[2]) and report().jobs.is_empty()
}

// Runs a job that asks for each goal and waits for it, and may then ask to grow. It checks that it
// has lost only the pages that it was told to save.
fn cut_and_wait(script: Script, mark: u8, goals: [PageCount], grows: Bool) {
  with_lease(elastic(script.first, 8), lease => {
    for turn, goal in goals {
      var kept = lease.pages.count()
      for number in 0..kept { lease.pages.at(number).fill(mark) }
      minimum = lease.report().minimum
      set_budget(goal)
      lease.wait_for_cut((_, keep) => { kept = min(kept, keep) }) catch WouldDeadlock(_) {}

      expect lease.pages.count() >= kept >= minimum == lease.report().minimum
      expect not lease.report().is_waiting
      for number in 0..lease.pages.count() {
        expect lease.pages.at(number)[0] == if number < kept { mark } else { 0 }
      }

      if grows {
        lease.declare(elastic(script.later[turn], 8), (_, _) => {}) catch WouldDeadlock(_)
          | OverBudget(_) {}
      }
    }
  }) catch OverBudget(_) {}
}

test "threads that grow and wait for their own cuts all finish, with the pages that they kept" (
  scripts: [Script; 3],
  goals: [[PageCount; 2]; 3],
  grows: [Bool; 3],
) with Memory = new(8, 1) {
  simulate(
    only: [],
    () => cores.each(
      3,
      thread => cut_and_wait(scripts[thread], u8(thread + 1), goals[thread], grows[thread]),
    ),
  )

  expect report().jobs.is_empty() and goals.any(pair => pair[1] == report().goal)
}

// Only the first thread sets the budget, so each goal stands until its wait is over.
test "once a job's own wait succeeds, the threads stay within that cut" (
  scripts: [Script; 2],
  goals: [PageCount; 3],
) with Memory = new(8, 1), Census = Headcount { budget: 8 } {
  simulate(only: [], () => cores.each(3, thread => {
    if thread > 0 { return run_script(scripts[thread - 1], u8(thread), goals) }
    with_lease(elastic(0, 8), lease => {
      var limit = 8, counted = 0
      for goal in goals {
        Census.change(lease.pages.count() - counted)
        counted = lease.pages.count()
        limit = max(limit, goal)
        Census.set_limit(limit)
        set_budget(goal)
        lease.wait_for_cut((_, keep) => {
          Census.change(min(keep - counted, 0))
          counted = min(keep, counted)
        })

        expect report().granted <= goal == report().goal
        limit = goal
        Census.set_limit(limit)
      }

      Census.change(-counted)
    })
  }))
}

test "a limit on a job's wait for a cut neither disturbs `save` nor counts its time"
    with Memory = new(100, 4) {
  sim.set_max_delay(0ms)
  with_two_loans(1000, (a, _) => {
    set_budget(40)
    var asked = List<Size>()
    start = Clock.monotonic()
    expect a.wait_for_cut(max_wait: 1s, (_, keep) => {
      asked.push(keep)
      expect tasks.sleep(2s) is :woke
    }) fails :timed_out

    expect asked == [10] and Clock.monotonic() - start == 3s
    expect holdings() == [(10, 10), (50, 10)] and waiters() == [false, false]
    expect report().goal == 40
  })
}

test "a wait for a cut doesn't answer the recall of another lease that its thread holds"
    with Memory = new(100, 4) {
  with_lease(table_of([(10, 1000), (90, 0)]), outer => with_lease(CostTable.fixed(10), inner => {
    expect holdings() == [(90, 90), (10, 10)]
    set_budget(50)
    expect inner.wait_for_cut(max_wait: 1s, never_save) fails :timed_out
    expect outer.pages.count() == 90 and outer.is_recalled()

    var asked = List<Size>()
    outer.safe_point((_, keep) => asked.push(keep))
    expect asked == [10]
    inner.wait_for_cut(max_wait: 0s, never_save)
  }))
}
