import cores
import sim
import ./core/helpers { elastic, table_of }

fn Lease.yield_pages(edit self) {
  @safe_point((_, _) => {})
}

// For a safe point at which nothing should be recalled.
fn never_save(edit _pages: Pages, keep: Size) { panic("it was told to keep only {keep} pages") }

pub fn sleep(time: Duration) { _ = tasks.sleep(time) }

data Broken {}

// What each job holds, and its target.
fn holdings() -> List<(Size, Size)> { report().jobs.map(job => (job.pages, job.target)) }

test "reports show grants, recalls and spills, and remember jobs that have ended"
    with Memory = new(10, 4) {
  _ = tasks.all(
    () => with_lease(elastic(2, 10), name: "sort", lease => {
      sleep(2s)
      expect report().jobs.map(job => (job.minimum, job.pages, job.target))
        == [(2, 10, 6), (0, 0, 4)]
      lease.safe_point((pages, keep) => pages.record_spill((pages.count() - keep) * 1000))
      expect lease.report().usage.bytes_spilled == 4000
      expect "{report()}".trim_end() == """
        job               pages  peak  grants  recalls  bytes spilled
        sort                  6    10       1        1          4,000
        count (waiting)       0     0       0        0              0
        all, of 10 pages      6    10       1        1          4,000
        """
      sleep(1s)
    }),
    () => {
      sleep(1s)
      with_lease(CostTable.fixed(4), name: "count", lease => {
        lease.pages.record_spill(5)
        sleep(2s)
      })
    },
  )

  total = Usage {
    peak_pages: 10,
    grants: 2,
    pages_granted: 14,
    recalls: 1,
    pages_recalled: 4,
    bytes_spilled: 4005,
  }

  expect report() == Report { budget: 10, goal: 10, granted: 0, jobs: [], total }
}

test "a report shows every job that's waiting, even one that there's no room for yet"
    with Memory = new(10, 4) {
  sim.set_max_delay(0ms)
  _ = tasks.all(
    () => with_lease(CostTable.fixed(6), _ => {
      sleep(4s)
      expect waiters() == [false, true, true]
      expect "{report()}".count("(waiting)") == 2
    }),
    () => {
      sleep(1s)
      with_lease(CostTable.fixed(2), lease => {
        lease.declare(CostTable.fixed(5), never_save)
        sleep(1s)
        expect report().jobs.map(job => (job.pages, job.is_waiting)) == [(5, false), (5, false)]
      })
    },
    () => {
      sleep(2s)
      with_lease(CostTable.fixed(5), _ => sleep(2s))
    },
  )
}

test "spills that add up to more than an Int holds stay at the largest one"
    with Memory = new(1, 1) {
  with_lease(CostTable.fixed(1), lease => {
    for _ in 0..200 { lease.pages.record_spill(Size.largest()) }
    expect lease.report().usage.bytes_spilled == Int.max_value()
  })

  expect report().total.bytes_spilled == Int.max_value()
}

// A job can be granted more than it's able to allocate, and then only that job should end.
test "grants that add up to more than an Int holds stay at the largest one" {
  var state = new(Size.largest(), 1)
  for _ in 0..200 {
    id = state.join(CostTable.fixed(Size.largest()), "")
    expect state.settle(id, 0) == Size.largest()
    state.leave(id)
  }

  expect state.report().total.pages_granted == Int.max_value()
}

type Seconds = Int where 0 <= it <= 3

fn budget_and_goal() -> (Size, Size) { (report().budget, report().goal) }

// Runs a job of a fixed size that joins after `delay`, and stays for a minute once it has started.
fn visit(delay: Duration, pages: Size) {
  sleep(delay)
  with_lease(CostTable.fixed(pages), _ => sleep(1m))
}

fn never_work(edit _lease: Lease) { panic("its work was run") }

// Runs two jobs inside each other, each with a minimum of 10 pages and a loan of 40 more. The
// second would spill 1000 bytes without its loan.
fn with_two_loans<E>(first_spill: Size, work: fn(edit Lease, edit Lease) fails E) {
  with_lease(
    table_of([(10, 1000), (50, 0)]),
    a => with_lease(table_of([(10, 1000), (50, 0)]), b => {
      a.declare(table_of([(10, first_spill), (50, 0)]), never_save)
      expect holdings() == [(50, 50), (50, 50)]
      work(edit a, edit b)
    }),
  )
}

fn last_row() -> Text { "{report()}".trim_end().lines().last() else "" }

test "a report shows the goal while the budget is falling to it" with Memory = new(100, 4) {
  with_lease(elastic(0, 100), lease => {
    set_budget(0)
    expect budget_and_goal() == (100, 0)
    expect last_row().starts_with("all, of 100 pages, falling to 0  ")
    lease.yield_pages()
    expect budget_and_goal() == (0, 0) and last_row().starts_with("all, of 0 pages  ")
  })
}

fn waiters() -> List<Bool> { report().jobs.map(job => job.is_waiting) }

fn Lease.number_pages(edit self) {
  for number in 0..@pages.count() { @pages.at(number).fill(u8(number + 1)) }
}

// Whether the job has just `count` pages that hold what `number_pages` wrote, and then so many that
// are all zeros.
fn Lease.has_numbered_pages(self, count: Size, then_zeros: Size = 0) -> Bool {
  List.filled_by(@pages.count(), n => copy @pages.at(n)) == List.filled_by(
    count + then_zeros,
    n => List.filled(4, u8(if n < count { n + 1 } else { 0 })),
  )
}

// Counts the pages that threads say they have, apart from the broker's own books.
locked port Census = Headcount { change, set_limit }

type Headcount { budget: Size, total: Int = 0 }

fn Headcount.change(edit self, by: Int) {
  @total += by
  expect @total <= @budget
}

fn Headcount.set_limit(edit self, budget: Size) {
  @budget = budget
  expect @total <= @budget
}

type PageCount = Int where 0 <= it <= 12
type Minimum = Int where 1 <= it <= 8
data Script { first: Minimum, later: [Minimum; 2] }

// Runs a job that declares each of the script's minimums, and checks its pages at every turn.
// Only one of `goals` may make a minimum fail as over the budget.
fn run_script(script: Script, mark: u8, goals: [PageCount] = []) {
  with_lease(elastic(script.first, 8), lease => {
    var minimum = script.first, counted = 0
    for wanted in script.later {
      Census.change(lease.pages.count() - counted)
      counted = lease.pages.count()
      for number in 0..counted { lease.pages.at(number).fill(mark) }

      {
        lease.declare(elastic(wanted, 8), (pages, keep) => {
          expect keep >= min(minimum, wanted)
          Census.change(min(keep - counted, 0))
          counted = min(keep, counted)
          for number in 0..counted { expect pages.at(number)[0] == mark }
        })

        minimum = wanted
      } catch e {
        match e {
          WouldDeadlock(_) => {}
          OverBudget(error) => {
            expect error.minimum == wanted > max(error.budget, minimum) and goals.has(error.budget)
          }
          tasks.CancelReason(reason) => fail reason
        }
      }

      expect lease.pages.count() >= minimum
      for number in 0..lease.pages.count() {
        expect lease.pages.at(number)[0] == if number < counted { mark } else { 0 }
      }
    }

    Census.change(-counted)
  }) catch OverBudget(error) {
    expect error.minimum == script.first > error.budget and goals.has(error.budget)
  }
}

test "threads that grow and shrink at once all finish, within the budget" (scripts: [Script; 3])
    with Memory = new(8, 1), Census = Headcount { budget: 8 } {
  simulate(only: [], () => cores.each(3, thread => run_script(scripts[thread], u8(thread + 1))))
  expect with_lease(CostTable.fixed(8), lease => lease.pages.count()) == 8
}

// Asks for each goal. If it waits for a cut, the threads have to stay within that from then on.
fn change_budget(goals: [PageCount], waits: Bool) {
  var limit = 8
  for goal in goals {
    limit = max(limit, goal)
    Census.set_limit(limit)
    set_budget(goal)
    if waits {
      wait_for_cut()
      limit = goal
      Census.set_limit(limit)
    }
  }
}

test "threads all finish while the budget changes, and stay within each cut once it's done" (
  scripts: [Script; 3],
  goals: [PageCount; 3],
  waits: Bool,
) with Memory = new(8, 1), Census = Headcount { budget: 8 } {
  simulate(only: [], () => cores.each(5, thread => match thread {
    3 => change_budget(goals, waits)
    4 => for _ in goals { wait_for_cut() }
    else => run_script(scripts[thread], u8(thread + 1), goals)
  }))

  expect budget_and_goal() == (goals[2], goals[2]) and report().jobs.is_empty()
}

// Runs a job that asks for each goal and waits for it, and may then ask to grow. It checks that it
// has lost only the pages that it was told to save.
fn cut_and_wait(script: Script, mark: u8, goals: [PageCount], grows: Bool) {
  with_lease(elastic(script.first, 8), lease => {
    for turn, goal in goals {
      var kept = lease.pages.count()
      for number in 0..kept { lease.pages.at(number).fill(mark) }
      minimum = lease.report().minimum
      set_budget(goal)
      lease.wait_for_cut((_, keep) => { kept = min(kept, keep) }) catch WouldDeadlock(_) {}

      expect lease.pages.count() >= kept >= minimum == lease.report().minimum
      expect not lease.report().is_waiting
      for number in 0..lease.pages.count() {
        expect lease.pages.at(number)[0] == if number < kept { mark } else { 0 }
      }

      if grows {
        lease.declare(elastic(script.later[turn], 8), (_, _) => {}) catch WouldDeadlock(_)
          | OverBudget(_) {}
      }
    }
  }) catch OverBudget(_) {}
}

test "threads that grow and wait for their own cuts all finish, with the pages that they kept" (
  scripts: [Script; 3],
  goals: [[PageCount; 2]; 3],
  grows: [Bool; 3],
) with Memory = new(8, 1) {
  simulate(
    only: [],
    () => cores.each(
      3,
      thread => cut_and_wait(scripts[thread], u8(thread + 1), goals[thread], grows[thread]),
    ),
  )

  expect report().jobs.is_empty() and goals.any(pair => pair[1] == report().goal)
}

// Only the first thread sets the budget, so each goal stands until its wait is over.
test "once a job's own wait succeeds, the threads stay within that cut" (
  scripts: [Script; 2],
  goals: [PageCount; 3],
) with Memory = new(8, 1), Census = Headcount { budget: 8 } {
  simulate(only: [], () => cores.each(3, thread => {
    if thread > 0 { return run_script(scripts[thread - 1], u8(thread), goals) }
    with_lease(elastic(0, 8), lease => {
      var limit = 8, counted = 0
      for goal in goals {
        Census.change(lease.pages.count() - counted)
        counted = lease.pages.count()
        limit = max(limit, goal)
        Census.set_limit(limit)
        set_budget(goal)
        lease.wait_for_cut((_, keep) => {
          Census.change(min(keep - counted, 0))
          counted = min(keep, counted)
        })

        expect report().granted <= goal == report().goal
        limit = goal
        Census.set_limit(limit)
      }

      Census.change(-counted)
    })
  }))
}

// With pages of this size, 32 of them are large.
const mebibyte = 1 << 20

fn millis<E>(run: fn() fails E) -> Int {
  start = Clock.monotonic()
  run()
  (Clock.monotonic() - start).ms()
}

// Runs a job that has all 40 pages, and gives up just those that it has to.
fn with_every_page<E>(work: fn(edit Lease) fails E) {
  sim.set_max_delay(0ms)
  with_lease(table_of(List.filled_by(41, pages => (pages, 40 - pages))), work)
}
