import cores
import sim
import ./core/helpers { table_of }

fn goal() -> Size { report().goal }

fn sleep_well() { expect tasks.sleep(1m) is :woke }

type StageEnd = returns | breaks | times_out | is_canceled | panics

// What the goal should be, worked out apart from the broker's own books.
shared port Model = Sums { ask, change_rooms, left }

type Sums { budget: Size, rooms: Int = 0 }

fn Sums.ask(edit self, budget: Size) { @budget = budget }

fn Sums.change_rooms(edit self, by: Int) { @rooms += by }

fn Sums.left(self) -> Int { @budget - @rooms }

fn expect_the_goal() { expect goal() == max(Model.left(), 0) }

type Ending = returns | breaks | times_out
data Plan { delay: Seconds, room: PageCount, length: Seconds, ending: Ending, minimum: PageCount? }

// Runs a stage, in a job of its own if the plan has a minimum.
fn run_plan(plan: Plan) {
  sleep(1s * plan.delay)
  minimum = plan.minimum else return account_for(plan, () => with_room(plan.room, () => act(plan)))
  with_lease(table_of([(minimum / 4, 1000), (6, 0)]), lease => {
    account_for(plan, () => lease.with_room(plan.room, (_, _) => {}, _ => act(plan)))
    sleep(1s)
  }) catch OverBudget(_) {}
}

fn account_for(plan: Plan, run: fn() fails Broken | NoRoom | WouldDeadlock | tasks.CancelReason) {
  left = Model.left()
  if plan.room > left {
    expect run() fails NoRoom { pages: plan.room, left: max(left, 0) }
  } else {
    Model.change_rooms(plan.room)
    tasks.limit_waits(if plan.ending is :times_out { 1s } else { forever }, run) catch e {
      match e {
        Broken(_) => expect plan.ending is :breaks
        WouldDeadlock(_) => expect plan.minimum is not none
        tasks.CancelReason(reason) => expect reason is :timed_out and plan.ending is :times_out
        NoRoom(_) => panic("a stage that fits was turned down")
      }
    }

    Model.change_rooms(-plan.room)
  }

  expect_the_goal()
}

fn act(plan: Plan) {
  expect report().granted <= goal()
  expect_the_goal()
  sleep(1s * plan.length)
  expect_the_goal()
  if plan.ending is :breaks { fail Broken {} }
}

// Counts the room that running stages use, apart from the broker's own books.
locked port Used = Tally { change }

type Tally { pages: Int = 0 }

fn Tally.change(edit self, by: Int) -> Int {
  @pages += by
  @pages
}

fn use_room(pages: Size) {
  expect Used.change(pages) <= 12
  expect report().granted + pages <= 12
  _ = Used.change(-pages)
}

// The goal: a stage's room comes off it, and comes back however the stage ends.

test "the goal comes back whether the stage ends, fails or never gets its room"
    with Memory = new(100, 1) {
  with_room(60, () => expect report().budget == 40)
  expect with_room(60, () => fail Broken {}) fails Broken {}
  with_lease(CostTable.fixed(50), _ => {
    expect tasks.limit_waits(1s, () => with_room(60, () => panic("it ran"))) fails :timed_out
  })

  expect report().goal == 100
}

test "a job makes room for its own stage, and the goal comes back however that ends"
    with Memory = new(100, 1) {
  costs = CostTable.new(Cost { pages: 10, spill: 1000 }, [Cost { pages: 100, spill: 0 }])
  with_lease(costs, lease => {
    expect lease.with_room(60, (_, _) => fail Broken {}, _ => panic("it ran")) fails Broken {}
    lease.with_room(60, (_, _) => {}, _ => expect report().budget == 40)
    expect lease.with_room(91, (_, _) => {}, _ => panic("it ran")) fails WouldDeadlock {
      cut: UnmetCut { minimums: 10, goal: 9 },
    }
  })

  expect report().goal == 100
}

test "two jobs' stages add up, and each gives back its own room" with Memory = new(100) {
  sim.set_max_delay(0ms)
  _ = tasks.all(
    () => with_lease(table_of([(10, 1000), (50, 0)]), a => {
      sleep(2s)
      var asked = List<(Size, Size)>()
      a.with_room(30, (_, keep) => asked.push((goal(), keep)), _ => sleep(2s))
      expect asked == [(70, 10)] and goal() == 70
      sleep(2s)
      a.safe_point((_, _) => panic("it was recalled"))
      expect a.pages.count() == 50
    }),
    () => with_lease(table_of([(10, 9000), (50, 0)]), b => {
      sleep(3s)
      expect b.pages.count() == 50
      var asked = List<(Size, Size)>()
      expect b.with_room(
        30,
        (_, keep) => asked.push((goal(), keep)),
        _ => {
          expect goal() == 40
          sleep(2s)
          fail Broken {}
        },
      ) fails Broken {}

      expect asked == [(40, 10)] and goal() == 100
      b.safe_point((_, _) => panic("it was recalled"))
      expect b.pages.count() == 50
    }),
  )
}

test "a job's stage can use its pages, make more room and return a value" with Memory = new(100) {
  sizes = with_lease(table_of([(10, 1000), (70, 500), (100, 0)]), lease => {
    lease.with_room(
      30,
      (_, _) => {},
      outer => {
        size = outer.pages.count()
        outer.with_room(30, (_, _) => {}, inner => (size, inner.pages.count(), goal()))
      },
    )
  })

  expect sizes == (70, 10, 40) and goal() == 100
}

test "a stage's room comes back if it panics, or if its `save` does" with Memory = new(100) {
  is_in_save = each(false, true)
  sim.allow_panics(1)
  with_room(10, () => {
    expect tasks.isolated(() => with_lease(table_of([(10, 1000), (90, 0)]), lease => {
      lease.with_room(30, (_, _) => if is_in_save { panic("a bug") }, _ => panic("a bug"))
    })) fails tasks.StopReport { .. }

    expect goal() == 90
  })
}

test "the goal is always the budget less the room of every stage that's waiting or running" (
  plans: [Plan; 4],
  budgets: [PageCount; 3],
) with Memory = new(12, 1), Model = Sums { budget: 12 } {
  sim.set_max_delay(0ms)
  _ = tasks.all(
    () => tasks.each_index(4, stage => run_plan(plans[stage])),
    () => for budget in budgets {
      sleep(1500ms)
      expect_the_goal()
      set_budget(budget)
      Model.ask(budget)
      expect_the_goal()
    },
  )

  expect goal() == budgets[2] and report().jobs.is_empty()
}

test "stages on several threads all end, within the budget, and leave it whole" (
  rooms: [PageCount; 3],
  minimums: [PageCount; 2],
) with Memory = new(12, 1), Used = Tally {} {
  simulate(only: [], () => cores.each(3, thread => {
    room = rooms[thread]
    if thread == 2 {
      return with_room(room, () => use_room(room)) catch NoRoom(_) {}
    }

    with_lease(table_of([(minimums[thread] / 2, 1000), (12, 0)]), lease => {
      lease.with_room(room, (_, _) => {}, _ => use_room(room))
    }) catch NoRoom(_) | WouldDeadlock(_) | OverBudget(_) {}
  }))

  expect goal() == 12 and report().jobs.is_empty()
}

// A stage that there's no room for.

test "a stage that there's no room for fails, and the budget may change under one that runs"
    with Memory = new(100) {
  with_room(60, () => {
    expect goal() == 40
    expect with_room(60, () => panic("it ran")) fails NoRoom { pages: 60, left: 40 }
    expect goal() == 40
    set_budget(50)
    expect goal() == 0
    expect with_room(0, () => panic("it ran")) fails NoRoom { pages: 0, left: 0 }
    set_budget(200)
    expect goal() == 140
  })

  expect goal() == 200
}

expect "{NoRoom { pages: 60, left: 40 }}"
  == "a stage needs room for 60 pages, and the budget has 40 left"

test "a job's stage that there's no room for changes nothing" with Memory = new(100) {
  with_lease(table_of([(10, 1000), (100, 0)]), lease => {
    before = report()
    expect lease.with_room(101, (_, _) => panic("it saved"), _ => panic("it ran")) fails NoRoom {
      pages: 101,
      left: 100,
    }

    expect report() == before
  })
}

// A stage's room is a cut like any other.

test "a stage that gives up at once still fails a queued job whose minimum is over its goal"
    with Memory = new(100) {
  sim.set_max_delay(0ms)
  with_lease(CostTable.fixed(60), a => {
    _ = tasks.all(
      () => expect with_lease(CostTable.fixed(50), _ => panic("it ran")) fails OverBudget {
        minimum: 50,
        budget: 40,
      },
      () => {
        sleep(1s)
        expect waiters() == [false, true]
        expect with_room(60, max_wait: 0s, () => panic("it ran")) fails :timed_out
      },
    )

    expect goal() == 100 and a.pages.count() == 60
  })
}

test "if the budget falls below a waiting stage's room, it starts once no page is held"
    with Memory = new(100) {
  sim.set_max_delay(0ms)
  with_lease(table_of([(0, 1000), (100, 0)]), lease => {
    expect lease.pages.count() == 100
    start = Clock.monotonic()
    var asked = List<Size>()
    (_, started) = tasks.all(
      () => {
        sleep(1s)
        set_budget(30)
        sleep(1s)
        expect goal() == 0
        lease.safe_point((_, keep) => asked.push(keep))
      },
      () => with_room(60, () => Clock.monotonic()),
    )

    expect asked == [0] and started - start == 2s and goal() == 30
  })
}

test "a lone job's stage is refused, even if another stage's end would make room"
    with Memory = new(100) {
  with_room(50, () => with_lease(table_of([(40, 1000), (50, 0)]), lease => {
    expect lease.pages.count() == 50
    var asked = List<Size>()
    expect lease.with_room(
      20,
      (_, keep) => asked.push(keep),
      _ => panic("it ran"),
    ) fails WouldDeadlock { cut: UnmetCut { minimums: 40, goal: 30 } }

    expect asked == [40] and goal() == 50
  }))

  expect goal() == 100
}

test "while a stage has the whole budget, only what needs no pages starts" with Memory = new(100) {
  sim.set_max_delay(0ms)
  with_room(100, () => {
    expect goal() == 0
    took = millis(() => {
      expect with_room(0, () => "it ran") == "it ran"
      expect with_lease(CostTable.fixed(1), max_wait: 1s, _ => panic("it ran")) fails OverBudget {
        minimum: 1,
        budget: 0,
      }

      expect with_lease(table_of([(0, 1000), (100, 0)]), lease => lease.pages.count()) == 0
    })

    expect took == 0
  })
}

// Time limits: they end only the wait to start.

test "a stage whose wait runs out leaves no recall behind" with Memory = new(100) {
  with_lease(table_of([(10, 1000), (100, 0)]), lease => {
    expect tasks.limit_waits(1s, () => with_room(60, () => panic("it ran"))) fails :timed_out
    expect goal() == 100 and lease.pages.count() == 100 and not lease.is_recalled()
  })
}

test "a limit on a stage's wait ends that wait, and affects neither `save` nor the stage"
    with Memory = new(40, mebibyte) {
  (is_on_lease, room) = (each(false, true), each(8, 32))
  with_every_page(lease => {
    took = millis(() => if is_on_lease {
      with_lease(CostTable.fixed(0), other => {
        expect other.with_room(
          room,
          max_wait: 1s,
          (_, _) => {},
          _ => panic("it ran"),
        ) fails :timed_out
      })
    } else {
      expect with_room(room, max_wait: 1s, () => panic("it ran")) fails :timed_out
    })

    expect took == 1000 and goal() == 40 and not lease.is_recalled()
    if is_on_lease {
      lease.with_room(room, max_wait: 0s, (_, _) => sleep_well(), _ => sleep_well())
    } else {
      lease.declare(CostTable.fixed(0), (_, _) => {})
      with_room(room, max_wait: 0s, sleep_well)
    }
  })
}

test "a recall doesn't renew the limit on a job's wait" with Memory = new(40, mebibyte) {
  sim.set_max_delay(0ms)
  with_lease(table_of([(0, 9000), (20, 0)]), _ => {
    with_lease(table_of([(0, 1000), (10, 900), (20, 0)]), lease => {
      var asked = List<Size>()
      _ = tasks.all(
        () => {
          took = millis(() => {
            expect lease.with_room(
              21,
              max_wait: 2s,
              (_, keep) => asked.push(keep),
              _ => {},
            ) fails :timed_out
          })

          expect took == 2000 and asked == [10, 0]
        },
        () => {
          sleep(1s)
          set_budget(21)
        },
      )
    })
  })
}

// The pause before a stage.

test "a stage pauses for the pages of a job that has ended, and not if none were ever lent"
    with Memory = new(40, mebibyte) {
  sim.set_max_delay(0ms)
  for pause_ms in [0, 2000] {
    start = Clock.monotonic()
    with_room(32, () => expect (Clock.monotonic() - start).ms() == pause_ms)
    with_every_page(_ => {})
  }
}

test "a stage pauses before it starts if it needs much of the room of a large one that has ended"
    with Memory = new(100, mebibyte) {
  sim.set_max_delay(0ms)
  (held, room) = (each(0, 10), each(71, 72))
  with_lease(CostTable.fixed(held), _ => {
    with_room(60 - held, () => {})
    start = Clock.monotonic()
    with_room(room, () => expect Clock.monotonic() - start == if room == 72 { 2s } else { 0s })
  })
}

test "a stage goes on waiting if the goal falls below the pages held during its pause"
    with Memory = new(40, mebibyte) {
  sim.set_max_delay(0ms)
  is_in_job = each(false, true)
  start = Clock.monotonic()
  _ = tasks.all(
    () => with_every_page(lease => {
      sleep(2s)
      lease.safe_point((_, _) => {})
      sleep(1s)
      set_budget(36)
      sleep(1m)
      lease.safe_point((_, _) => {})
      sleep(1m)
    }),
    () => {
      sleep(1s)
      started = if is_in_job {
        with_lease(CostTable.fixed(0), lease => {
          lease.with_room(32, (_, _) => {}, _ => Clock.monotonic())
        })
      } else {
        with_room(32, () => Clock.monotonic())
      }

      expect started - start == 63s
    },
  )
}

test "a stage that's canceled during its pause doesn't run" with Memory = new(40, mebibyte) {
  is_on_lease = each(false, true)
  with_every_page(lease => {
    if not is_on_lease {
      lease.declare(CostTable.fixed(0), (_, _) => {})
    }

    tasks.cancel_when(
      () => if is_on_lease {
        expect lease.with_room(32, (_, _) => {}, _ => panic("it ran")) fails :by_sibling
      } else {
        expect with_room(32, () => panic("it ran")) fails :by_sibling
      },
      () => sleep(1s),
    )

    expect goal() == 40 and not lease.report().is_waiting
  })
}

// The pause at the end of a large stage.

test "a large stage keeps its room through a pause, however it ends"
    with Memory = new(40, mebibyte) {
  sim.set_max_delay(0ms)
  sim.allow_panics(1)
  (ending, room) = (each(StageEnd.all), each(31, 32))
  (took, goal_meanwhile) = tasks.all(
    () => millis(() => match ending {
      :returns => with_room(room, () => sleep(1s))
      :breaks => expect with_room(room, () => {
        sleep(1s)
        fail Broken {}
      }) fails Broken {}
      :times_out => tasks.limit_waits(1s, () => with_room(room, () => sleep(1h)))
      :is_canceled => tasks.cancel_when(() => with_room(room, () => sleep(1h)), () => sleep(1s))
      :panics => expect tasks.isolated(() => with_room(room, () => {
        sleep(1s)
        panic("a bug")
      })) fails tasks.StopReport { .. }
    }),
    () => {
      sleep(2900ms)
      goal()
    },
  )

  expect (took, goal_meanwhile) == if room == 32 { (3000, 8) } else { (1000, 40) }
  expect goal() == 40
}

test "a large stage whose wait fails gives its room back at once" with Memory = new(40, mebibyte) {
  with_every_page(_ => {
    took = millis(() => {
      expect tasks.limit_waits(1s, () => with_room(32, () => panic("it ran"))) fails :timed_out
    })

    expect took == 1000 and goal() == 40
  })
}

test "small stages pause when they add up, but not for running beside a large one"
    with Memory = new(100, mebibyte) {
  sim.set_max_delay(0ms)
  with_room(32, () => with_room(16, () => {
    expect [15, 16].map(room => millis(() => with_room(room, () => {}))) == [0, 2000]
  }))
}
