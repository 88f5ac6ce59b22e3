import sim
import ../core/helpers { table_of }

data Broken {}

test "the budget comes back whether the stage ends, fails or never gets its room"
    with Memory = broker.new(100, 1) {
  with_room(60, () => expect broker.report().budget == 40)
  expect with_room(60, () => fail Broken {}) fails Broken {}
  broker.with_lease(CostTable.fixed(50), _ => {
    expect tasks.limit_waits(1s, () => with_room(60, () => panic("it ran"))) fails :timed_out
  })

  expect broker.report().goal == 100
}

test "a job makes room for its own stage, and the budget comes back however that ends"
    with Memory = broker.new(100, 1) {
  costs =
    CostTable.new(broker.Cost { pages: 10, spill: 1000 }, [broker.Cost { pages: 100, spill: 0 }])
  broker.with_lease(costs, lease => {
    expect with_own_room(
      edit lease,
      60,
      (_, _) => fail Broken {},
      () => panic("it ran"),
    ) fails Broken {}
    with_own_room(edit lease, 60, (_, _) => {}, () => expect broker.report().budget == 40)
    expect with_own_room(
      edit lease,
      91,
      (_, _) => {},
      () => panic("it ran"),
    ) fails broker.WouldDeadlock {}
  })

  expect broker.report().goal == 100
}

fn pause(time: Duration) { _ = tasks.sleep(time) }

fn goal() -> Size { broker.report().goal }

test "two jobs' stages add up, and each gives back its own room" with Memory = broker.new(100) {
  sim.set_max_delay(0ms)
  _ = tasks.all(
    () => broker.with_lease(table_of([(10, 1000), (50, 0)]), a => {
      pause(2s)
      var asked = List<(Size, Size)>()
      with_own_room(edit a, 30, (_, keep) => asked.push((goal(), keep)), () => pause(2s))
      expect asked == [(70, 10)] and goal() == 70
      pause(2s)
      a.safe_point((_, _) => panic("it was recalled"))
      expect a.pages.count() == 50
    }),
    () => broker.with_lease(table_of([(10, 9000), (50, 0)]), b => {
      pause(3s)
      expect b.pages.count() == 50
      var asked = List<(Size, Size)>()
      expect with_own_room(
        edit b,
        30,
        (_, keep) => asked.push((goal(), keep)),
        () => {
          expect goal() == 40
          pause(2s)
          fail Broken {}
        },
      ) fails Broken {}

      expect asked == [(40, 10)] and goal() == 100
      b.safe_point((_, _) => panic("it was recalled"))
      expect b.pages.count() == 50
    }),
  )
}

test "a stage that there's no room for fails, and the budget may change under one that runs"
    with Memory = broker.new(100) {
  with_room(60, () => {
    expect goal() == 40
    expect with_room(60, () => panic("it ran")) fails _
    expect goal() == 40
    broker.set_budget(50)
    expect goal() == 0
    broker.set_budget(200)
    expect goal() == 140
  })

  expect goal() == 200
}

test "a stage whose wait runs out leaves no recall behind" with Memory = broker.new(100) {
  broker.with_lease(table_of([(10, 1000), (100, 0)]), lease => {
    expect tasks.limit_waits(1s, () => with_room(60, () => panic("it ran"))) fails :timed_out
    expect goal() == 100 and lease.pages.count() == 100 and not lease.is_recalled()
  })
}

// What the goal should be, worked out apart from the broker.
shared port Model = Sums { ask, change_rooms, left }

type Sums { budget: Size, rooms: Int = 0 }

fn Sums.ask(edit self, budget: Size) { @budget = budget }

fn Sums.change_rooms(edit self, by: Int) { @rooms += by }

fn Sums.left(self) -> Int { @budget - @rooms }

fn expect_the_goal() { expect goal() == max(Model.left(), 0) }

type Few = Int where 0 <= it <= 12
type Seconds = Int where 0 <= it <= 3
type Ending = returns | breaks | times_out
data Plan { delay: Seconds, room: Few, length: Seconds, ending: Ending, minimum: Few? }

// Runs a stage, in a job of its own if the plan has a minimum.
fn follow(plan: Plan) {
  pause(1s * plan.delay)
  minimum = plan.minimum else return account_for(plan, () => with_room(plan.room, () => act(plan)))
  broker.with_lease(table_of([(minimum / 4, 1000), (6, 0)]), lease => {
    account_for(plan, () => with_own_room(edit lease, plan.room, (_, _) => {}, () => act(plan)))
    pause(1s)
  }) catch broker.OverBudget(_) {}
}

fn account_for<E>(plan: Plan, run: fn() fails E) {
  fits = plan.room <= Model.left()
  if fits { Model.change_rooms(plan.room) }
  has_run = {
    tasks.limit_waits(if plan.ending is :times_out { 1s } else { forever }, run)
    true
  } catch _ {
    false
  }

  expect fits or not has_run
  if fits { Model.change_rooms(-plan.room) }
  expect_the_goal()
}

fn act(plan: Plan) {
  expect broker.report().granted <= goal()
  expect_the_goal()
  pause(1s * plan.length)
  expect_the_goal()
  if plan.ending is :breaks { fail Broken {} }
}

test "the goal is always the budget less the room of every stage that's waiting or running" (
  plans: [Plan; 4],
  budgets: [Few; 3],
) with Memory = broker.new(12, 1), Model = Sums { budget: 12 } {
  sim.set_max_delay(0ms)
  _ = tasks.all(
    () => tasks.each_index(4, stage => follow(plans[stage])),
    () => for budget in budgets {
      pause(1500ms)
      expect_the_goal()
      broker.set_budget(budget)
      Model.ask(budget)
      expect_the_goal()
    },
  )

  expect goal() == budgets[2] and broker.report().jobs.is_empty()
}
