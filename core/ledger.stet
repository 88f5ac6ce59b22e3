// The broker's books: who holds how many pages, who should, and who is waiting.
//
// A plan only sets each job's target. What a job holds changes in its own calls of `settle` and
// `leave`, and nowhere else, so a recall can't free a page that's still in use.

part ledger/accounts, ledger/admission, ledger/deadlocks
part ledger/errors, ledger/progress, ledger/targets

import ./costs { Cost, CostTable }
import ./planner { Bid }

// What a job should do at a safe point: nothing, shrink to a size, collect pages or stop waiting.
pub type News =
  | nothing
  | recall(Size)
  | offer
  | refusal(WouldDeadlock)
  | over_budget(OverBudget)
  | cut_done

// `goal` is the most that jobs should hold. After a cut, more than that may be `granted`.
pub type Ledger {
  pub readonly goal: Size,
  pub readonly granted: Size = 0,
  pub readonly accounts: List<Account> = [],
}
  claim @granted == @accounts.sum(account => account.held)
  claim aims_for_the_goal(@accounts, @goal)

  // No grant takes the pages that are held above the goal.
  claim every method { @granted <= max(old @granted, @goal) }
  claim every method except [set_goal] { @goal == old @goal }

  // No job holds less than its minimum, or is on its way to less.
  claim every account in @accounts {
    account.is_sound(@goal) and account.floor() <= account.target
  }

  // The jobs are never all queued behind each other.
  claim @accounts.is_empty() or @accounts.any(account => not account.is_queued())

  claim keeps_the_line(@accounts)
  claim is_worth_its_recalls(@accounts, @goal)
  claim recalls_only_wanted_pages(@accounts, @goal)
  claim every account in @accounts { account.aims_within_its_table() }

  // No pages are set aside for a job that can't collect them.
  claim every account in @accounts {
    if account.is_queued() { account.target <= account.held }
  }

pub fn Ledger.new(goal: Size) -> Ledger { Ledger { goal } }

// A rise counts at once, and a cut as pages come back.
pub fn Ledger.budget_in_force(self) -> Size { max(@goal, @granted) }

pub fn Ledger.is_over_goal(self) -> Bool { @granted > @goal }

// Asks for a new goal. Running jobs keep their minimums, and waiting ones may lose their
// promises.
pub fn Ledger.set_goal(edit self, goal: Size) {
  claim never panics
  claim @goal == goal and @granted == old @granted and @accounts.size == old @accounts.size
  claim every job, before in old @accounts { @accounts[job].has_same_holding(before) }

  // A wait fails as over the budget just if it's for more than the goal, and no later goal undoes
  // that.
  claim every job, before in old @accounts {
    account = @accounts[job]
    match before.request {
      :queued(costs) | :promised(costs) => if costs.minimum() > goal {
        account.request is :over_budget(error)
          and error.minimum == costs.minimum()
          and error.budget == goal
      } else {
        account.is_waiting_for(costs) or account.request is :refused
      }
      :idle | :refused | :over_budget(_) | :awaiting_cut => account.request == before.request
    }
  }

  claim every job, account in @accounts {
    if account.request is :refused and (old @accounts)[job].request is not :refused {
      others_are_stuck(@accounts, job, goal)
    }
  }

  // A newcomer that's still waiting keeps its place in line, and gets one if it loses its promise.
  claim every job, before in old @accounts {
    account = @accounts[job]
    if before.is_in_line
        or (not before.has_started and not before.is_queued() and account.is_queued()) {
      account.is_in_line or account.request is :over_budget(_)
    }
  }

  prove @accounts.sum(account => account.target) <= Size.largest()
  @goal = goal
  end_waits_above(edit @accounts, goal)
  prove every job, account in @accounts { account.floor() <= (old @accounts)[job].target }
  prove @accounts.sum(account => account.floor()) <= Size.largest()
  prove every account in @accounts { account.is_sound(goal) }
  if @accounts.sum(account => account.floor()) > goal {
    queue_again(edit @accounts, only_in_line: false)
    prove every account in @accounts { account.floor() <= account.held }
    prove @accounts.sum(account => account.held) == @granted
  }

  rebalance(edit @accounts, goal)
}

// Adds a job after the others. It has started once its request is idle.
pub fn Ledger.join(edit self, take costs: CostTable) fails OverBudget {
  claim fails == (old costs.minimum() > @goal)
  claim @accounts.size == old @accounts.size + if succeeds { 1 } else { 0 }
  claim every job, before in old @accounts { @accounts[job].is_left_alone(before) }
  claim if succeeds { @accounts[@accounts.size - 1].is_waiting_for(old costs) }
  claim if succeeds and @accounts.last() is some(newcomer) {
    not newcomer.has_started and newcomer.held == 0 and newcomer.is_in_line == newcomer.is_queued()
  }

  if costs.minimum() > @goal { fail OverBudget { minimum: costs.minimum(), budget: @goal } }

  @accounts.push(Account { costs: CostTable.fixed(0), request: :queued(costs) })
  rebalance(edit @accounts, @goal)
  edit newcomer = @accounts[@accounts.size - 1]
  newcomer.is_in_line = newcomer.is_queued()
}

// Replaces a running job's table. If that raises its minimum, the old table stays in force until
// the job holds the new minimum.
pub fn Ledger.declare(edit self, job: Size, take costs: CostTable) fails OverBudget {
  require job < @accounts.size, @accounts[job].has_started
  claim fails == (old costs.minimum() > max(@goal, (old @accounts)[job].costs.minimum()))
  claim @accounts.size == old @accounts.size
  claim @accounts[job].costs.minimum() <= (old @accounts)[job].costs.minimum()
  claim @accounts[job].costs == old costs or @accounts[job].costs == old @accounts[job].costs
  claim if succeeds {
    match @accounts[job].request {
      :idle => @accounts[job].costs == old costs
      :queued(_) | :promised(_) => @accounts[job].is_waiting_for(old costs)
      :refused => others_are_stuck(@accounts, job, @goal)
      :over_budget(_) | :awaiting_cut => false
    }
  }

  claim every other, before in old @accounts {
    @accounts[other].held == before.held
      and (other == job or @accounts[other].is_left_alone(before))
  }

  edit account = @accounts[job]
  if costs.minimum() > account.costs.minimum() {
    if costs.minimum() > @goal { fail OverBudget { minimum: costs.minimum(), budget: @goal } }
    account.request = :queued(costs)
    prove every other in @accounts { other.is_sound(@goal) }

    // A running job goes ahead of those in line.
    queue_again(edit @accounts, only_in_line: true)
    prove every other in @accounts { other.is_sound(@goal) }
  } else {
    account.costs = costs
    account.request = :idle
  }

  rebalance(edit @accounts, @goal)
}

// Has a running job wait for a cut, until it withdraws. Plans treat it as any other running job.
pub fn Ledger.await_cut(edit self, job: Size) {
  require job < @accounts.size, @accounts[job].request is :idle
  claim @accounts.size == old @accounts.size and @accounts[job].request is :awaiting_cut

  // No job's pages, table or target changes, and another's wait only fails in a deadlock.
  claim every other, before in old @accounts {
    account = @accounts[other]
    account == Account { ..before, request: account.request }
      and (other == job
        or account.request == before.request
        or (before.is_queued()
          and account.request is :refused
          and others_are_stuck(@accounts, other, @goal)))
  }

  @accounts[job].request = :awaiting_cut
  refuse_a_minimum(edit @accounts, @goal)
}

// Ends a running job's request, which has failed or which it has stopped waiting for.
pub fn Ledger.withdraw(edit self, job: Size) {
  require job < @accounts.size, @accounts[job].has_started
  claim @accounts.size == old @accounts.size
  claim every other, before in old @accounts { @accounts[other].is_left_alone(before) }
  claim @accounts[job].request is :idle

  // A wait for a cut has no part in the plan, so its end leaves the recalls as they are.
  claim if (old @accounts)[job].request is :awaiting_cut {
    every other, before in old @accounts { @accounts[other].target == before.target }
  }

  was_awaiting_cut = @accounts[job].request is :awaiting_cut
  @accounts[job].request = :idle
  if not was_awaiting_cut { rebalance(edit @accounts, @goal) }
}

// Removes a job, which has given up all of its pages. Later jobs move down by one.
pub fn Ledger.leave(edit self, job: Size) {
  require job < @accounts.size
  claim @accounts.size == old @accounts.size - 1
  claim every other, account in @accounts {
    account.is_left_alone((old @accounts)[if other < job { other } else { other + 1 }])
  }

  @granted -= @accounts[job].held
  _ = @accounts.remove(job)
  rebalance(edit @accounts, @goal)
}

// A recall comes before anything that the job is waiting for, since others may need those pages.
pub fn Ledger.news(self, job: Size) -> News {
  require job < @accounts.size
  claim (result is :recall(_)) == (@accounts[job].held > @accounts[job].target)
  claim if result is :offer {
    @accounts[job].request is :idle | :promised(_) | :awaiting_cut
  }

  claim if result is :refusal(error) {
    if error.cut is some(cut) {
      @accounts[job].request is :awaiting_cut
        and others_are_stuck(@accounts, job, @goal)
        and cut.minimums == @accounts.sum(account => account.costs.minimum())
        and cut.minimums > cut.goal == @goal
    } else {
      @accounts[job].request is :refused
    }
  }

  // A job that awaits a cut always has news once the pages are within the goal.
  claim if result is :cut_done { @granted <= @goal }
  claim if @accounts[job].request is :awaiting_cut and @granted <= @goal {
    result is :recall(_) | :offer | :cut_done
  }

  claim if result is :recall(keep) {
    keep == @accounts[job].target >= @accounts[job].costs.minimum()
  }

  account = @accounts[job]
  if account.held > account.target { return :recall(account.target) }
  match account.request {
    // Most safe points find the job at its target, and the first test saves those a call.
    :idle => if account.held < account.target and @offer(job) > account.held {
      :offer
    } else {
      :nothing
    }
    :promised(costs) => if @reach(job) >= costs.minimum() and @has_turn(job) {
      :offer
    } else {
      :nothing
    }
    :queued(_) => :nothing
    :refused => :refusal(WouldDeadlock {})
    :over_budget(error) => :over_budget(error)
    :awaiting_cut => @news_of_cut(job)
  }
}

// A job's wait for a cut begins with an ordinary safe point, which may find pages on offer.
fn Ledger.news_of_cut(self, job: Size) -> News {
  require job < @accounts.size

  if not @is_over_goal() {
    return if @offer(job) > @accounts[job].held { :offer } else { :cut_done }
  }

  if @refusal_of_cut(job) is some(error) { :refusal(error) } else { :nothing }
}

// A job's safe point, at which it can do without all but `keep` of its pages. Takes back those of
// the rest that are recalled, or else gives it what's on offer.
pub fn Ledger.settle(edit self, job: Size, keep: Size) {
  require job < @accounts.size, keep <= @accounts[job].held
  spec before = old @accounts[job]

  claim @accounts.size == old @accounts.size
  claim every other, account in @accounts {
    other == job or account == Account { ..(old @accounts)[other], target: account.target }
  }

  // It loses only pages that it gave up, and gains only pages that nobody held, within the goal.
  claim keep <= @accounts[job].held <= before.held + max(@goal - old @granted, 0)

  // Its table and its request change only together, when it gets the table that it asked for.
  claim (@accounts[job].costs == before.costs and @accounts[job].request == before.request)
    or (before.request == :promised(@accounts[job].costs) and @accounts[job].request is :idle)

  // Answering news does what it's for: it ends the recall, or the wait.
  claim if keep <= before.target < before.held { @accounts[job].held == before.target }
  claim if before.request is :promised(wanted) and (old self).news(job) is :offer {
    @accounts[job].request is :idle and @accounts[job].costs == wanted
  }

  // A loan leaves enough free for every minimum that has been promised.
  claim if @accounts[job].held > max(before.held, before.floor()) {
    @goal - @granted >= @accounts.sum(account => account.shortfall())
  }

  // Nobody starts, or gets a larger minimum, unless the running jobs' all fit in the goal.
  claim if @accounts[job].has_started != before.has_started
      or @accounts[job].costs != before.costs {
    @accounts.sum(account => account.costs.minimum()) <= @goal
  }

  // Those in line start in order, and never while a running job is queued.
  claim if before.is_in_line and not @accounts[job].is_in_line {
    every other, account in old @accounts {
      not (other < job and account.is_in_line) and not (account.has_started and account.is_queued())
    }
  }

  claim @accounts[job].is_in_line == (before.is_in_line and not @accounts[job].has_started)

  has_turn = @has_turn(job)
  offer = if has_turn { @offer(job) } else { @accounts[job].held }
  edit account = @accounts[job]
  held = if account.held > account.target { max(keep, account.target) } else { offer }
  @granted += held - account.held
  account.held = held
  if has_turn and account.request is :promised(costs) and held >= costs.minimum() {
    account.costs = costs
    account.request = :idle
    account.has_started = true
    account.is_in_line = false
    prove every other in @accounts { other.costs.minimum() <= other.target }
    prove @accounts.sum(other => other.target) <= @goal
    prove @accounts.sum(other => other.costs.minimum()) <= @goal
  }

  // Jobs carry out a plan one at a time, and what's left of it may no longer be worth a recall.
  if not recalls_have_reason(@accounts, @goal) {
    set_targets(edit @accounts, @goal)
  } else if held > @accounts[job].target {
    // It gave up only part of what's recalled, and there may be room for the rest.
    keep_odd_pages(edit @accounts, @goal)
  }
}

// Returns the size that a job can grow to now, on the way to its target. Minimums come first, so a
// loan never takes a page that a waiting job has been promised.
fn Ledger.offer(self, job: Size) -> Size {
  require job < @accounts.size
  claim @accounts[job].held <= result <= @reach(job)
  claim if @reach(job) >= @accounts[job].floor() { result >= @accounts[job].floor() }
  claim result <= max(@accounts[job].held, @accounts[job].target)
  claim if result > max(@accounts[job].held, @accounts[job].floor()) {
    @reach(job) - result >= @accounts.sum(other => other.shortfall()) - @accounts[job].shortfall()
  }

  claim never panics

  account = @accounts[job]
  if account.held >= account.target or @reach(job) < account.floor() { return account.held }
  prove @accounts.sum(other => other.shortfall()) <= @accounts.sum(other => other.target)
  owed_to_others = @accounts.sum(other => other.shortfall()) - account.shortfall()
  row = account.planned_costs().row_within(min(account.target, @reach(job) - owed_to_others))
  max(account.held, row.pages)
}

// Returns what a job would hold if it took every free page. None is free until a cut is done.
fn Ledger.reach(self, job: Size) -> Int {
  require job < @accounts.size

  @accounts[job].held + @budget_in_force() - @granted
}

// Follows a change to the jobs or the goal with new promises, any refusal, and new targets.
fn rebalance(edit accounts: [Account], goal: Size) {
  proved require every account in accounts { account.is_sound(goal) }
  proved require can_keep_promises(accounts, goal)
  proved require keeps_the_line(accounts)
  claim keeps_the_line(accounts) and is_worth_its_recalls(accounts, goal)
  claim recalls_only_wanted_pages(accounts, goal)
  claim every account in accounts { account.aims_within_its_table() }
  claim every account in accounts {
    if account.is_queued() { account.target <= account.held }
  }

  claim every job, account in accounts {
    account.is_left_alone((old accounts)[job])
      and account.is_sound(goal)
      and account.floor() <= account.target
  }

  claim accounts.sum(account => account.held) == (old accounts).sum(account => account.held)
  claim aims_for_the_goal(accounts, goal)
  claim accounts.is_empty() or accounts.any(account => not account.is_queued())

  // Only a queued request changes, and it's only refused if every other job is stuck too.
  claim every job, before in old accounts {
    accounts[job].request == before.request
      or (before.request is :queued(costs)
        and (accounts[job].is_waiting_for(costs)
          or (before.has_started and accounts[job].request is :refused)))
  }

  claim every job, account in accounts {
    if account.request is :refused and (old accounts)[job].request is not :refused {
      others_are_stuck(accounts, job, goal)
    }
  }

  admit(edit accounts, goal)
  refuse_a_minimum(edit accounts, goal)
  prove every account in accounts { account.is_sound(goal) }
  set_targets(edit accounts, goal)
  prove every account in accounts { account.is_sound(goal) }
}
