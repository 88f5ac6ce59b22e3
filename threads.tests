// Jobs on several threads at once, in many simulated orders.
import cores
import tasks
import ./broker {
  Memory, Minimum, OverBudget, PageCount, WouldDeadlock, CostTable, budget_and_goal, new, report,
  set_budget, wait_for_cut, with_lease,
}
import ./core/helpers { elastic }

// Counts the pages that threads say they have, apart from the broker's own books.
locked port Census = Headcount { change, set_limit }

type Headcount { budget: Size, total: Int = 0 }

fn Headcount.change(edit self, by: Int) {
  @total += by
  expect @total <= @budget
}

fn Headcount.set_limit(edit self, budget: Size) {
  @budget = budget
  expect @total <= @budget
}

data Script { first: Minimum, later: [Minimum; 2] }

// Runs a job that declares each of the script's minimums, and checks its pages at every turn.
// Only one of `goals` may make a minimum fail as over the budget.
fn run_script(script: Script, mark: u8, goals: [PageCount] = []) {
  with_lease(elastic(script.first, 8), lease => {
    var minimum = script.first, counted = 0
    for wanted in script.later {
      Census.change(lease.pages.count() - counted)
      counted = lease.pages.count()
      for number in 0..counted { lease.pages.at(number).fill(mark) }

      {
        lease.declare(elastic(wanted, 8), (pages, keep) => {
          expect keep >= min(minimum, wanted)
          Census.change(min(keep - counted, 0))
          counted = min(keep, counted)
          for number in 0..counted { expect pages.at(number)[0] == mark }
        })

        minimum = wanted
      } catch e {
        match e {
          WouldDeadlock(_) => {}
          OverBudget(error) => {
            expect error.minimum == wanted > max(error.budget, minimum) and goals.has(error.budget)
          }
          tasks.CancelReason(reason) => fail reason
        }
      }

      expect lease.pages.count() >= minimum
      for number in 0..lease.pages.count() {
        expect lease.pages.at(number)[0] == if number < counted { mark } else { 0 }
      }
    }

    Census.change(-counted)
  }) catch OverBudget(error) {
    expect error.minimum == script.first > error.budget and goals.has(error.budget)
  }
}

// Asks for each goal. If it waits for a cut, the threads have to stay within that from then on.
fn change_budget(goals: [PageCount], waits: Bool) {
  var limit = 8
  for goal in goals {
    limit = max(limit, goal)
    Census.set_limit(limit)
    set_budget(goal)
    if waits {
      wait_for_cut()
      limit = goal
      Census.set_limit(limit)
    }
  }
}

// Runs a job that asks for each goal and waits for it, and may then ask to grow. It checks that it
// has lost only the pages that it was told to save.
fn cut_and_wait(script: Script, mark: u8, goals: [PageCount], grows: Bool) {
  with_lease(elastic(script.first, 8), lease => {
    for turn, goal in goals {
      var kept = lease.pages.count()
      for number in 0..kept { lease.pages.at(number).fill(mark) }
      minimum = lease.report().minimum
      set_budget(goal)
      lease.wait_for_cut((_, keep) => { kept = min(kept, keep) }) catch WouldDeadlock(_) {}

      expect lease.pages.count() >= kept >= minimum == lease.report().minimum
      expect not lease.report().is_waiting
      for number in 0..lease.pages.count() {
        expect lease.pages.at(number)[0] == if number < kept { mark } else { 0 }
      }

      if grows {
        lease.declare(elastic(script.later[turn], 8), (_, _) => {}) catch WouldDeadlock(_)
          | OverBudget(_) {}
      }
    }
  }) catch OverBudget(_) {}
}

test "threads that grow and shrink at once all finish, within the budget" (scripts: [Script; 3])
    with Memory = new(8, 1), Census = Headcount { budget: 8 } {
  simulate(only: [], () => cores.each(3, thread => run_script(scripts[thread], u8(thread + 1))))
  expect with_lease(CostTable.fixed(8), lease => lease.pages.count()) == 8
}

test "threads all finish while the budget changes, and stay within each cut once it's done" (
  scripts: [Script; 3],
  goals: [PageCount; 3],
  waits: Bool,
) with Memory = new(8, 1), Census = Headcount { budget: 8 } {
  simulate(only: [], () => cores.each(5, thread => match thread {
    3 => change_budget(goals, waits)
    4 => for _ in goals { wait_for_cut() }
    else => run_script(scripts[thread], u8(thread + 1), goals)
  }))

  expect budget_and_goal() == (goals[2], goals[2]) and report().jobs.is_empty()
}

test "threads that grow and wait for their own cuts all finish, with the pages that they kept" (
  scripts: [Script; 3],
  goals: [[PageCount; 2]; 3],
  grows: [Bool; 3],
) with Memory = new(8, 1) {
  simulate(
    only: [],
    () => cores.each(
      3,
      thread => cut_and_wait(scripts[thread], u8(thread + 1), goals[thread], grows[thread]),
    ),
  )

  expect report().jobs.is_empty() and goals.any(pair => pair[1] == report().goal)
}

// Only the first thread sets the budget, so each goal stands until its wait is over.
test "once a job's own wait succeeds, the threads stay within that cut" (
  scripts: [Script; 2],
  goals: [PageCount; 3],
) with Memory = new(8, 1), Census = Headcount { budget: 8 } {
  simulate(only: [], () => cores.each(3, thread => {
    if thread > 0 { return run_script(scripts[thread - 1], u8(thread), goals) }
    with_lease(elastic(0, 8), lease => {
      var limit = 8, counted = 0
      for goal in goals {
        Census.change(lease.pages.count() - counted)
        counted = lease.pages.count()
        limit = max(limit, goal)
        Census.set_limit(limit)
        set_budget(goal)
        lease.wait_for_cut((_, keep) => {
          Census.change(min(keep - counted, 0))
          counted = min(keep, counted)
        })

        expect report().granted <= goal == report().goal
        limit = goal
        Census.set_limit(limit)
      }

      Census.change(-counted)
    })
  }))
}
