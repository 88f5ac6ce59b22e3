import random { Rng }
import ./helpers { Few, Sketch, any_sketch, elastic, table_of }

fn Ledger.sizes(self) -> List<Size> { @accounts.map(account => account.held) }

// Has a job do whatever its news says.
fn Ledger.answer(edit self, job: Size) {
  match @news(job) {
    :nothing => {}
    :recall(keep) => @settle(job, keep)
    :offer => @settle(job, @accounts[job].held)
    :refusal(_) | :over_budget(_) | :cut_done => if @accounts[job].has_started {
      @withdraw(job)
    } else {
      @leave(job)
    }
  }
}

// Goes on until no job has news.
fn Ledger.answer_all(edit self) {
  while List.filled_by(@accounts.size, job => @news(job)).any(news => news is not :nothing) {
    var job = 0
    while job < @accounts.size {
      @answer(job)
      job += 1
    }
  }
}

fn ledger_of(goal: Size, tables: [CostTable]) -> Ledger {
  var ledger = Ledger.new(goal)
  for costs in tables { ledger.join(costs) }

  ledger.answer_all()
  ledger
}

test "a newcomer gets recalled pages only after they're returned" {
  var ledger = ledger_of(10, [elastic(2, 10)])
  ledger.join(CostTable.fixed(4))
  expect ledger.news(0) == :recall(6) and ledger.news(1) == :nothing
  ledger.settle(1, 0)
  ledger.settle(0, 7)
  ledger.settle(1, 0)
  expect ledger.sizes() == [7, 0]

  ledger.answer_all()
  expect ledger.sizes() == [6, 4]

  ledger.leave(1)
  ledger.answer_all()
  expect ledger.sizes() == [10]
}

test "room for a newcomer comes from the jobs that would spill the least, not the least per page" {
  small = table_of([(0, 2000), (1, 0)])
  large = table_of([(0, 1_000_000), (1000, 0)])
  var ledger = ledger_of(2002, [small, large, small, large])
  ledger.join(CostTable.fixed(2))
  ledger.answer_all()
  expect ledger.sizes() == [0, 1000, 0, 1000, 2]
}

test "a recall that's no longer needed takes nothing" {
  var ledger = ledger_of(10, [elastic(2, 10)])
  ledger.join(CostTable.fixed(4))
  ledger.leave(1)
  ledger.settle(0, 6)
  expect ledger.sizes() == [10]
}

test "returned pages go to a newcomer's minimum before any loan" {
  var ledger = ledger_of(12, [elastic(2, 12)])
  ledger.join(table_of([(1, 900), (3, 500), (5, 0)]))
  ledger.join(CostTable.fixed(4))
  ledger.settle(0, 5)
  ledger.answer(1)
  ledger.answer(2)
  expect ledger.sizes() == [5, 3, 4]
}

test "newcomers whose minimums don't fit wait their turn" {
  var ledger = ledger_of(10, [CostTable.fixed(6), CostTable.fixed(8), CostTable.fixed(1)])
  expect ledger.sizes() == [6, 0, 0]
  ledger.leave(0)
  ledger.answer_all()
  expect ledger.sizes() == [8, 1]
}

test "a minimum over the budget is refused" {
  var ledger = Ledger.new(10)
  expect ledger.join(CostTable.fixed(11)) fails OverBudget { minimum: 11, budget: 10 }
  expect ledger.accounts.is_empty()
  expect ledger_of(10, [CostTable.fixed(10)]).sizes() == [10]
  expect ledger_of(0, [CostTable.fixed(0)]).accounts[0].request is :idle
}

test "a new table moves pages to the job that now saves more" {
  var ledger = ledger_of(10, [elastic(2, 8), elastic(2, 8)])
  expect ledger.sizes() == [8, 2]
  ledger.declare(1, table_of([(2, 600), (8, 0)]))
  ledger.answer_all()
  expect ledger.sizes() == [2, 8]
}

test "a recall is dropped once other jobs' moves have left nothing to gain by it" {
  lender = table_of([(3, 200), (6, 199), (10, 150), (15, 134)])
  var ledger = ledger_of(32, [lender, CostTable.fixed(4), CostTable.fixed(4)])
  ledger.declare(1, table_of([(0, 200), (4, 199), (12, 163), (13, 138), (18, 102)]))
  ledger.declare(2, table_of([(3, 200), (4, 184), (6, 180), (8, 155), (12, 130)]))
  expect ledger.news(0) == :recall(6)

  // They'd now spill 456 as they are, and also 456 with 6, 18 and 8 pages.
  ledger.answer(1)
  expect ledger.sizes() == [15, 13, 4] and ledger.news(0) == :nothing
}

test "a job that's queued for a larger minimum keeps its odd pages until they're wanted" {
  var ledger = ledger_of(100, [CostTable.fixed(40), CostTable.fixed(50)])
  ledger.declare(0, table_of([(2, 1000), (30, 500), (200, 0)]))
  ledger.declare(0, CostTable.fixed(90))
  expect ledger.accounts[0].is_queued() and ledger.news(0) == :nothing

  ledger.declare(1, CostTable.fixed(60))
  expect ledger.news(0) == :nothing
  ledger.declare(1, CostTable.fixed(61))
  expect ledger.news(0) == :recall(30)
}

test "a job that returns only some of its odd pages keeps the rest if they fit, in its turn" {
  var ledger = ledger_of(100, [CostTable.fixed(60), CostTable.fixed(40)])
  for job in 0..2 {
    ledger.declare(job, table_of([(2, 1000), (30, 500), (200, 0)]))
  }

  ledger.join(CostTable.fixed(20))
  expect ledger.news(0) == :recall(30) and ledger.news(1) == :nothing
  ledger.settle(0, 51)
  expect ledger.news(0) == :recall(30) and ledger.news(1) == :nothing
  ledger.settle(0, 50)
  expect ledger.news(0) == :nothing and ledger.news(1) == :recall(30)
}

test "nothing is set aside or recalled for a job that's queued, as it can't collect it" {
  keen = table_of([(2, 900), (6, 0)])
  var ledger = ledger_of(12, [CostTable.fixed(4), table_of([(4, 10), (8, 0)]), keen])
  ledger.declare(2, CostTable.fixed(9))
  ledger.leave(0)
  ledger.answer_all()
  expect ledger.sizes() == [8, 2]

  ledger.withdraw(1)
  ledger.answer_all()
  expect ledger.sizes() == [4, 6]
}

test "two growing jobs take turns, and the one that waits is recalled" {
  var ledger = ledger_of(10, [elastic(1, 5), elastic(1, 5)])
  ledger.declare(0, CostTable.fixed(8))
  ledger.declare(1, CostTable.fixed(8))
  expect ledger.accounts[1].is_queued() and ledger.news(1) == :recall(2)
  ledger.answer_all()
  expect ledger.sizes() == [8, 2]

  ledger.declare(0, CostTable.fixed(1))
  ledger.answer_all()
  expect ledger.sizes() == [1, 8]
}

test "a job can wait for another to end, unless that one is waiting for it" {
  var ledger = ledger_of(10, [CostTable.fixed(4), CostTable.fixed(4)])
  first = each(0, 1)
  ledger.declare(first, CostTable.fixed(8))
  expect ledger.news(0) == :nothing and ledger.news(1) == :nothing
  ledger.declare(1 - first, CostTable.fixed(8))
  expect ledger.news(0) == :nothing and ledger.news(1) == :refusal(WouldDeadlock {})

  ledger.answer_all()
  expect ledger.sizes() == [4, 4]
  ledger.leave(1)
  ledger.answer_all()
  expect ledger.sizes() == [8]
}

test "a deadlock that appears when a third job ends is broken too" {
  var ledger = ledger_of(10, [CostTable.fixed(4), CostTable.fixed(4), CostTable.fixed(1)])
  for job in 0..2 { ledger.declare(job, CostTable.fixed(8)) }
  expect ledger.news(1) == :nothing
  ledger.leave(2)
  expect ledger.news(1) == :refusal(WouldDeadlock {})
}

test "when room appears, queued running jobs get it in the order that they joined, if they fit" {
  var ledger = ledger_of(10, [6, 1, 1, 1, 1].map(pages => CostTable.fixed(pages)))
  for (job, pages) in [(3, 5), (2, 5), (1, 9)] { ledger.declare(job, CostTable.fixed(pages)) }
  ledger.leave(0)
  ledger.answer_all()
  expect ledger.sizes() == [1, 5, 1, 1]
}

test "newcomers don't take the room that a running job is waiting for" {
  var ledger = ledger_of(10, [CostTable.fixed(4), CostTable.fixed(4)])
  ledger.declare(0, CostTable.fixed(9))
  ledger.join(CostTable.fixed(2))
  ledger.answer_all()
  expect ledger.sizes() == [4, 4, 0]
  ledger.withdraw(0)
  ledger.answer_all()
  expect ledger.sizes() == [4, 4, 2]
}

test "a newcomer doesn't take the pages that one ahead of it in line is waiting for" {
  var ledger = ledger_of(10, [CostTable.fixed(6), elastic(0, 4)])
  for pages in [8, 2] { ledger.join(CostTable.fixed(pages)) }
  ledger.leave(0)
  expect ledger.news(2) == :nothing
  ledger.settle(2, 0)
  expect ledger.sizes() == [4, 0, 0]

  ledger.answer_all()
  expect ledger.sizes() == [0, 8, 2]
}

test "a newcomer in line loses its turn if a running job is queued before it starts" {
  var ledger = ledger_of(10, [CostTable.fixed(4), CostTable.fixed(2), CostTable.fixed(2)])
  ledger.join(CostTable.fixed(4))
  ledger.leave(0)
  ledger.declare(0, CostTable.fixed(9))
  ledger.answer_all()
  expect ledger.sizes() == [2, 2, 0]

  ledger.withdraw(0)
  ledger.answer_all()
  expect ledger.sizes() == [2, 2, 4]
}

test "a newcomer whose minimum fits when it comes doesn't wait for others to start" {
  var ledger = ledger_of(10, [elastic(2, 6)])
  for pages in [6, 2] { ledger.join(CostTable.fixed(pages)) }
  ledger.answer(2)
  expect ledger.sizes() == [6, 0, 2]
}

fn fixed_jobs(goal: Size, sizes: [Size]) -> Ledger {
  ledger_of(goal, sizes.map(pages => CostTable.fixed(pages)))
}

test "a rise counts at once, and a cut as pages come back" {
  var ledger = ledger_of(10, [elastic(2, 20)])
  ledger.set_goal(4)
  expect ledger.budget_in_force() == 10 and ledger.news(0) == :recall(4)
  ledger.settle(0, 7)
  expect ledger.budget_in_force() == 7
  ledger.set_goal(15)
  expect ledger.budget_in_force() == 15 and ledger.news(0) == :offer
  ledger.answer_all()
  expect ledger.sizes() == [15]
}

test "returned pages go to a cut, then to a promised minimum, and then to a loan" {
  var ledger = ledger_of(20, [table_of([(2, 10), (18, 0)]), CostTable.fixed(2)])
  ledger.set_goal(12)
  ledger.declare(1, table_of([(2, 900), (6, 0)]))
  ledger.join(CostTable.fixed(4))
  for (keep, sizes) in [(10, [10, 2, 0]), (6, [6, 2, 4]), (2, [2, 6, 4])] {
    ledger.settle(0, keep)
    ledger.settle(1, 2)
    ledger.answer(2)
    expect ledger.sizes() == sizes
  }
}

test "a minimum that takes no more pages doesn't wait for a cut" {
  var ledger = ledger_of(100, [elastic(10, 50), elastic(10, 50)])
  ledger.set_goal(60)
  ledger.declare(0, CostTable.fixed(50))
  ledger.join(CostTable.fixed(0))
  for job in [0, 2] { ledger.answer(job) }
  expect ledger.granted == 100 and ledger.accounts.all(account => account.request is :idle)
}

test "while the minimums are over the goal, jobs keep just those, and nobody starts or grows" {
  var ledger = ledger_of(100, [elastic(30, 60), elastic(20, 40), CostTable.fixed(0)])
  goal = each(21, 49)
  ledger.set_goal(goal)
  ledger.join(CostTable.fixed(0))
  ledger.declare(2, CostTable.fixed(1))
  ledger.answer_all()
  expect ledger.sizes() == [30, 20, 0, 0] and ledger.accounts[2..].all(job => job.is_queued())

  ledger.declare(0, CostTable.fixed(0))
  ledger.answer_all()
  expect ledger.sizes() == [0, min(goal - 1, 40), 1, 0]
  expect ledger.accounts.all(job => job.request is :idle)
}

test "with a goal of 0, a job may keep or lower its minimum, but not raise it" {
  var ledger = fixed_jobs(10, [5])
  ledger.set_goal(0)
  ledger.declare(0, elastic(5, 9))
  ledger.declare(0, elastic(4, 9))
  expect ledger.declare(0, CostTable.fixed(5)) fails OverBudget { minimum: 5, budget: 0 }
  expect ledger.join(CostTable.fixed(1)) fails OverBudget { minimum: 1, budget: 0 }
  expect ledger.news(0) == :recall(4)
}

test "a cut ends a wait for more than the goal, whatever the goal becomes before the job hears" {
  var ledger = ledger_of(100, [elastic(0, 100), CostTable.fixed(0)])
  ledger.declare(1, CostTable.fixed(51))  // It's promised, and the newcomers are queued.
  for pages in [51, 50] { ledger.join(CostTable.fixed(pages)) }
  ledger.set_goal(50)
  ledger.set_goal(each(50, 200))
  for job in [1, 2] {
    ledger.settle(job, 0)
    expect ledger.news(job) == :over_budget(OverBudget { minimum: 51, budget: 50 })
  }

  for job in [0, 3] { ledger.answer(job) }
  expect ledger.sizes()[1..] == [0, 0, 50]
}

test "promises stand at a cut if those that are left all fit" {
  var ledger = ledger_of(100, [elastic(0, 100), CostTable.fixed(10)])
  for pages in [70, 20] { ledger.join(CostTable.fixed(pages)) }
  ledger.declare(1, CostTable.fixed(25))
  ledger.set_goal(30)
  ledger.answer_all()
  expect ledger.sizes() == [0, 10, 20] and ledger.accounts[1].is_queued()
}

test "promises that no longer all fit are queued again, and running jobs get room first" {
  var ledger = ledger_of(100, [elastic(0, 100), CostTable.fixed(0)])
  for pages in [30, 5] { ledger.join(CostTable.fixed(pages)) }
  ledger.declare(1, CostTable.fixed(40))
  ledger.set_goal(60)
  ledger.answer_all()
  expect ledger.sizes() == [20, 40, 0, 0]

  // The newcomers are in line now, so the second doesn't start first.
  ledger.set_goal(75)
  ledger.settle(3, 0)
  expect ledger.sizes() == [20, 40, 0, 0]
  ledger.answer_all()
  expect ledger.sizes() == [0, 40, 30, 5]
}

test "if a cut leaves every job queued, the running one that joined last is refused" {
  var ledger = fixed_jobs(100, [20, 20])
  for job in 0..2 { ledger.declare(job, CostTable.fixed(40)) }
  ledger.join(CostTable.fixed(1))
  ledger.set_goal(50)
  expect [0, 1, 2].map(job => ledger.news(job)) == [:nothing, :refusal(WouldDeadlock {}), :nothing]
}

test "the largest budget can be cut to nothing, and restored" {
  most = Size.largest()
  var ledger = ledger_of(most, [table_of([(most - 1, most), (most, 0)])])
  ledger.join(CostTable.fixed(1))
  ledger.set_goal(0)
  ledger.answer_all()
  expect ledger.sizes() == [most - 1]
  ledger.set_goal(most)
  ledger.answer_all()
  expect ledger.sizes() == [most]
}

test "a job that awaits a cut hears its recall first, and then the cut's end" {
  var ledger = ledger_of(100, [elastic(10, 50), elastic(10, 50)])
  ledger.set_goal(20)
  ledger.await_cut(0)
  expect ledger.news(0) == :recall(10)
  ledger.answer(0)
  expect ledger.news(0) == :nothing
  ledger.answer(1)
  expect ledger.news(0) == :cut_done

  ledger.set_goal(100)
  expect ledger.news(0) == :offer
  ledger.answer(0)
  expect ledger.sizes() == [50, 10] and ledger.news(0) == :cut_done
}

fn Ledger.all_news(self) -> List<News> { List.filled_by(@accounts.size, job => @news(job)) }

test "a queued job is refused if the only other awaits a cut that needs it to end" {
  var ledger = fixed_jobs(100, [30, 30])
  (grower, waits_first) = (each(0, 1), each(false, true))
  ledger.set_goal(59)
  if waits_first { ledger.await_cut(1 - grower) }
  ledger.declare(grower, CostTable.fixed(40))
  if not waits_first { ledger.await_cut(1 - grower) }
  expect ledger.news(grower) == :refusal(WouldDeadlock {}) and ledger.news(1 - grower) == :nothing
  ledger.leave(grower)
  expect ledger.all_news() == [:cut_done]
}

test "nobody is refused while recalls can finish the cut, until a lower goal means that they can't" {
  var ledger = ledger_of(100, [elastic(30, 50), elastic(30, 50)])
  ledger.set_goal(60)
  ledger.declare(1, CostTable.fixed(40))
  ledger.await_cut(0)
  expect ledger.accounts[1].is_queued()
  ledger.set_goal(59)
  expect ledger.accounts[1].request is :refused
}

test "if no running job is queued, the youngest's wait for a cut is refused while all are waiting" {
  var ledger = fixed_jobs(100, [30, 30, 1])
  ledger.set_goal(59)
  ledger.join(CostTable.fixed(1))
  for job in [1, 0] { ledger.await_cut(job) }
  expect ledger.all_news().all(news => news is :nothing)
  ledger.leave(2)
  expect ledger.all_news()
    == [:nothing, :refusal(WouldDeadlock { cut: UnmetCut { minimums: 60, goal: 59 } }), :nothing]
  ledger.withdraw(0)
  expect ledger.all_news().all(news => news is :nothing)
}

type Budget = Int where 7 <= it <= 20

type Goal = Int where 0 <= it <= 7 + most_jobs * 10

type Pick = Int where 0 <= it < most_jobs

const most_jobs = 24

type Action =
  | join(Sketch)
  | leave(Pick)
  | answer(Pick)
  | settle(Pick, keep: Few)
  | declare(Pick, Sketch)
  | grow(Pick, Budget)
  | await_cut(Pick)
  | withdraw(Pick)
  | set_goal(Goal)

// Returns the job that acted, if it was one that had already joined.
fn Ledger.perform(edit self, action: Action) -> Size? {
  job = match action {
    :join(sketch) => {
      is_over = sketch.minimum > @goal
      if is_over {
        expect @join(sketch.costs()) fails OverBudget { .. }
      } else {
        @join(sketch.costs())
      }

      return none
    }
    :set_goal(goal) => {
      @set_goal(goal)
      return none
    }
    :leave(pick)
        | :answer(pick)
        | :settle(pick, _)
        | :declare(pick, _)
        | :grow(pick, _)
        | :await_cut(pick)
        | :withdraw(pick) => {
      if @accounts.is_empty() { return none }
      pick % @accounts.size
    }
  }

  match action {
    :join(_) | :set_goal(_) => {}
    :leave(_) => @leave(job)
    :answer(_) => @answer(job)
    :settle(_, keep) => @settle(job, min(keep, @accounts[job].held))
    :declare(_, sketch) => if @accounts[job].has_started {
      if sketch.minimum > max(@goal, @accounts[job].costs.minimum()) {
        expect @declare(job, sketch.costs()) fails OverBudget { .. }
      } else {
        @declare(job, sketch.costs())
      }
    }
    :grow(_, pages) => if @accounts[job].has_started {
      @declare(job, CostTable.fixed(min(pages, @goal)))
    }
    :await_cut(_) => if @accounts[job].request is :idle { @await_cut(job) }
    :withdraw(_) => if @accounts[job].has_started { @withdraw(job) }
  }

  job
}

// Returns the job that an action removes. A newcomer leaves when it hears that its wait has failed.
fn Ledger.leaver(self, action: Action) -> Size? {
  if @accounts.is_empty() { return none }
  match action {
    :leave(pick) => pick % @accounts.size
    :answer(pick) => {
      job = pick % @accounts.size
      if @news(job) is :over_budget(_) and not @accounts[job].has_started { job } else { none }
    }
    else => none
  }
}

test "the rules hold whatever jobs do, and every job gets to run" (
  budget: Budget,
  actions: List<Action>,
) {
  var ledger = Ledger.new(budget)
  for drawn in actions {
    // Goals stay small here, so that the few jobs still compete.
    action: Action = if drawn is :set_goal(goal) { :set_goal(goal % 21) } else { drawn }
    before = copy ledger
    var others = ledger.sizes()
    actor = ledger.perform(action)
    if action is :join(sketch) and sketch.minimum <= ledger.goal { others.push(0) }
    if actor is some(job) { others[job] = ledger.sizes().get(job) else 0 }
    if before.leaver(action) is some(job) { _ = others.remove(job) }

    expect ledger.sizes() == others
    expect ledger.goal == if action is :set_goal(goal) { goal } else { before.goal }
    expect ledger.sizes().sum() == ledger.granted <= max(ledger.goal, before.granted)
    for job, account in ledger.accounts {
      expect account.held >= account.costs.minimum()
      if ledger.news(job) is :recall(keep) { expect keep >= account.costs.minimum() }
    }
  }

  while not ledger.accounts.is_empty() {
    ledger.answer_all()
    if ledger.accounts.is_empty() { break }
    expect ledger.accounts.all(account => account.held == account.target)
    expect ledger.granted <= max(ledger.goal, ledger.running_minimums())
    running = ledger.accounts.find_where(account => account.request is :idle)
    ledger.leave(running else panic("every job is waiting"))
  }

  expect ledger.granted == 0
}

fn Ledger.running_minimums(self) -> Int { @accounts.sum(account => account.costs.minimum()) }

// Keeps about `crowd` jobs at work. They often answer, so that plans are seen part of the way done.
fn Ledger.any_action(self, edit rng: Rng, crowd: Size) -> Action {
  pick: Pick = rng.below(max(@accounts.size, 1))
  match rng.below(16) {
    0..=3 if @accounts.size < crowd => :join(any_sketch(edit rng))
    4 => :leave(pick)
    5 | 6 => :declare(pick, any_sketch(edit rng))
    7 => :grow(pick, 7 + rng.below(14))
    8 => :withdraw(pick)
    9 => :settle(pick, keep: rng.below(8))
    else => :answer(pick)
  }
}

// Calls `check(before, action, after)` at each step of some long runs, which have up to `most_jobs`
// jobs at once, and budgets from tight to ample. Each run has a fixed budget at first, and then
// goes on for as long again with one that changes, and with jobs that wait for its cuts.
fn each_step(seed: u64, check: fn(Ledger, Action, Ledger)) {
  var rng = random.new(seed)
  for crowd in [3, 4, 6, 10, most_jobs] {
    var ledger = Ledger.new(7 + rng.below(crowd * 10))
    steps = 60 + crowd * 5
    for step in 0..2 * steps {
      action: Action = if step >= steps and rng.below(8) == 0 {
        :set_goal(ledger.any_goal(edit rng, crowd))
      } else if step >= steps and ledger.is_over_goal() and rng.below(4) == 0 {
        :await_cut(rng.below(ledger.accounts.size))
      } else {
        ledger.any_action(edit rng, crowd)
      }

      before = copy ledger
      _ = ledger.perform(action)
      check(before, action, ledger)
    }
  }
}

// Some goals are below single minimums, and some are close to what the running jobs' add up to.
fn Ledger.any_goal(self, edit rng: Rng, crowd: Size) -> Goal {
  match rng.below(4) {
    0 => rng.below(12)
    1 => min(max(@running_minimums() - 2, 0) + rng.below(12), crowd * 10)
    else => 7 + rng.below(crowd * 10)
  }
}

// The rows that a job could run by. These helpers share nothing with the planner.
fn Account.choices(self) -> List<Cost> {
  match @request {
    :promised(costs) => costs.rows
    :queued(_) => @costs.rows.filter(row => row.pages <= @held)
    :idle | :refused | :over_budget(_) | :awaiting_cut => @costs.rows
  }
}

// The cheapest row that fits in `pages`, or else the minimum.
fn Account.choice_at(self, pages: Int) -> Cost {
  rows = @choices()
  rows.filter(row => row.pages <= pages).min_by(row => row.spill) else rows[0]
}

test "at every step, a job is only asked for pages that it can use if there's a reason" (
  seed: u64,
) {
  each_step(seed, (_, _, ledger) => {
    now = ledger.accounts.map(account => account.choice_at(account.held))
    planned = ledger.accounts.map(account => account.choice_at(account.target))
    for job, row in now {
      if ledger.news(job) is :recall(keep) and keep < row.pages {
        minimums_need_room = now.sum(each => each.pages) > ledger.goal
        expect minimums_need_room or planned.sum(each => each.spill) < now.sum(each => each.spill)
      }
    }
  })
}

// The pages that a job holds above one of its sizes and below the next.
fn Account.odd_pages(self) -> Int {
  rows = if @request is :promised(costs) { costs.rows } else { @costs.rows }
  if rows.any(row => row.pages > @held) { max(@held - @choice_at(@held).pages, 0) } else { 0 }
}

fn listed_targets(accounts: [Account]) -> List<Size> {
  accounts.map(account => account.choice_at(account.target).pages)
}

test "at every step, jobs keep the odd pages that fit, in the order that they joined" (seed: u64) {
  each_step(seed, (_, _, ledger) => {
    listed = listed_targets(ledger.accounts)
    var left = max(ledger.goal - listed.sum(), 0)
    for job, account in ledger.accounts {
      odd = account.odd_pages()
      kept = if listed[job] + odd == account.held and odd <= left { odd } else { 0 }
      expect account.target == listed[job] + kept
      left -= kept
    }
  })
}

test "every job is planned the size that it would be if nobody held odd pages" (seed: u64) {
  each_step(seed, (_, _, ledger) => {
    var with_odd = copy ledger.accounts
    var without = with_odd.map(each => Account { ..each, held: each.held - each.odd_pages() })
    set_targets(edit with_odd, ledger.goal)
    set_targets(edit without, ledger.goal)
    expect listed_targets(with_odd) == without.map(account => account.target)
  })
}

// Solves the knapsack problem exactly, with a table of the least spill for each number of pages.
fn Ledger.least_possible_spill(self) -> Int {
  capacity = max(@goal, @running_minimums())
  var least: List<Int?> = List.filled(capacity + 1, 0)
  for account in @accounts {
    rows = account.choices()
    least = List.filled_by(
      capacity + 1,
      pages => rows
        .filter_map(row => (try least.get(pages - row.pages)).map(n => n + row.spill))
        .min(),
    )
  }

  least[capacity] else panic("the minimums fit")
}

test "once jobs have answered, they save at least half of what they could, and no page is wasted" (
  seed: u64,
) {
  var steps = 0
  each_step(seed, (_, _, reached) => {
    steps += 1
    if steps % 20 != 0 { return }
    var ledger = copy reached
    ledger.answer_all()

    at_minimums = ledger.accounts.sum(account => account.choices()[0].spill)
    spill = ledger.accounts.sum(account => account.choice_at(account.held).spill)
    expect 2 * (at_minimums - spill) >= at_minimums - ledger.least_possible_spill()

    // Each job uses all that it holds but its odd pages, and none has a use for what's left, or for
    // anyone's odd pages.
    used = ledger.accounts.map(account => account.held - account.odd_pages())
    unused = max(ledger.goal - used.sum(), 0)
    for job, account in ledger.accounts {
      expect account.choice_at(used[job] + unused).pages == used[job]
    }
  })
}

fn Ledger.has_queued_runner(self) -> Bool {
  @accounts.any(account => account.has_started and account.request is :queued(_))
}

test "newcomers whose minimums don't fit start in order, and never while a running job is queued" (
  seed: u64,
) {
  // For each job, whether it has been left queued, and is still waiting to start.
  var in_line = List<Bool>()
  each_step(seed, (before, action, ledger) => {
    in_line.truncate(before.accounts.size)
    if before.leaver(action) is some(job) { _ = in_line.remove(job) }
    in_line.grow_to(ledger.accounts.size, false)

    for job, account in ledger.accounts {
      if account.request is :queued(_) and not account.has_started { in_line[job] = true }
      if account.request is :over_budget(_) { in_line[job] = false }
      if in_line[job] and account.has_started {
        expect not in_line[..job].has(true) and not before.has_queued_runner()
        in_line[job] = false
      }
    }
  })
}

// Whether a wait needs another job to end, or to lower its minimum.
fn Ledger.is_stuck(self, request: Request, goal: Size) -> Bool {
  request is :queued(_) or (request is :awaiting_cut and @running_minimums() > goal)
}

test "at every step some job can go on, and a wait for a cut is only refused if no other could" (
  seed: u64,
) {
  each_step(seed, (_, _, ledger) => {
    news = ledger.all_news()
    var can_go_on = ledger.accounts.is_empty()
    for job, account in ledger.accounts {
      if account.request is :idle or news[job] is not :nothing { can_go_on = true }
      if account.request is :awaiting_cut and news[job] is :refusal(_) {
        expect ledger.accounts.all(other => ledger.is_stuck(other.request, ledger.goal))
        expect news.count(each => each is :refusal(_)) == 1 and not ledger.has_queued_runner()
      }
    }

    expect can_go_on
  })
}

test "no job is queued without cause, and only the youngest is refused" (seed: u64) {
  each_step(seed, (before, action, ledger) => {
    room = ledger.goal - ledger.accounts.sum(account => account.choices()[0].pages)
    for job, account in ledger.accounts {
      if account.request is :queued(wanted) {
        is_held_back = not account.has_started
          and (ledger.has_queued_runner()
            or ledger.accounts[..job].any(other => other.request is :queued(_)))
        expect is_held_back or wanted.minimum() - account.costs.minimum() > room
      }

      if account.request is :refused
          and not before.accounts.any(other => other.request is :refused) {
        expect ledger.accounts[job + 1..].all(
          other => not other.has_started or other.request is :awaiting_cut
        )
        expect ledger.accounts.count(other => not ledger.is_stuck(other.request, ledger.goal)) == 1
      }
    }

    // A job that arrives while others are queued gets in line behind them.
    if ledger.accounts.size > before.accounts.size
        and before.accounts.any(account => account.request is :queued(_)) {
      expect ledger.accounts[before.accounts.size].request is :queued(_)
    }
  })
}

// What becomes of each job's request at a new goal, worked out from the rules alone.
fn Ledger.requests_at(self, goal: Size) -> List<Request> {
  var requests = List<Request>(), room = goal - @running_minimums(), promised = 0
  for account in @accounts {
    requests.push(match account.request {
      :queued(costs) | :promised(costs) if costs.minimum() > goal =>
        :over_budget(OverBudget { minimum: costs.minimum(), budget: goal })
      else => account.request
    })
  }

  for job, request in requests {
    if request is :promised(costs) { promised += costs.minimum() - @accounts[job].costs.minimum() }
  }

  if promised <= room {
    room -= promised
  } else {
    requests =
      requests.map(request => if request is :promised(costs) { :queued(costs) } else { request })
  }

  // Running jobs are passed over if they don't fit, but a newcomer waits behind anyone who's
  // queued.
  var is_blocked = false
  for has_started in [true, false] {
    for job, account in @accounts {
      :queued(costs) = copy requests[job] else continue
      if account.has_started != has_started { continue }
      rise = costs.minimum() - account.costs.minimum()
      if rise <= room and (has_started or not is_blocked) {
        requests[job] = :promised(costs)
        room -= rise
      } else {
        is_blocked = true
      }
    }
  }

  if requests.all(request => @is_stuck(request, goal)) {
    for job, account in reverse @accounts {
      if account.has_started and requests[job] is :queued(_) {
        requests[job] = :refused
        break
      }
    }
  }

  requests
}

test "a new goal moves no page, and leaves each request as the rules say" (seed: u64) {
  each_step(seed, (before, action, ledger) => {
    :set_goal(goal) = action else return
    expect ledger.sizes() == before.sizes()
    expect ledger.accounts.map(account => account.request) == before.requests_at(goal)
  })
}

test "nobody starts or gets a larger minimum unless the running jobs' then fit in the goal" (
  seed: u64,
) {
  each_step(seed, (before, _, ledger) => {
    has_grown = ledger.running_minimums() > before.running_minimums()
    has_started =
      ledger.accounts.count(job => job.has_started) > before.accounts.count(job => job.has_started)
    if has_grown or has_started { expect ledger.running_minimums() <= ledger.goal }
    if ledger.running_minimums() > ledger.goal {
      expect ledger.accounts.all(account => account.target == account.costs.minimum())
    }
  })
}

test "a cut recalls just what a newcomer of that size would" (seed: u64) {
  var rng = random.new(seed)
  each_step(seed, (_, _, reached) => {
    spare = reached.goal - reached.running_minimums()
    if spare <= 0 or reached.accounts.any(account => account.request is not :idle) { return }
    pages = 1 + rng.below(spare)
    var cut = copy reached, joined = copy reached
    cut.set_goal(reached.goal - pages)
    joined.join(CostTable.fixed(pages))
    expect cut.accounts.map(job => job.target) + [pages] == joined.accounts.map(job => job.target)
  })
}

test "starting and ending a wait for a cut changes no job's pages, table or target" (seed: u64) {
  each_step(seed, (_, _, reached) => {
    job = reached.accounts.find_where(account => account.request is :idle) else return
    var ledger = copy reached
    ledger.await_cut(job)
    expect reached.news(job) is :nothing or ledger.news(job) == reached.news(job)
    expect ledger.news(job) is not :cut_done or ledger.sizes().sum() <= ledger.goal
    ledger.withdraw(job)
    expect ledger.accounts.map(account => (account.held, account.costs, account.target))
      == reached.accounts.map(account => (account.held, account.costs, account.target))
  })
}
