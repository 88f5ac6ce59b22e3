// The broker's books: who holds how many pages, who should, and who is waiting.
//
// A plan only sets each job's target. What a job holds changes in its own calls of `settle` and
// `leave`, and nowhere else, so a recall can't free a page that's still in use.
import ./costs { CostTable }
import ./planner { Bid }

// A job's request for a minimum that it doesn't hold yet.
// - `queued`: it has to wait for other jobs to end.
// - `promised`: the plan has room for it, and it only has to wait for recalled pages.
pub type Request = idle | queued(CostTable) | promised(CostTable)

// Jobs are in the order that they joined. One that hasn't started has a minimum of 0.
pub data Account { costs: CostTable, request: Request, held: Size = 0, target: Size = 0 }

// What a job should do at a safe point: nothing, shrink to a size, or collect pages.
pub type News = nothing | recall(Size) | offer

// A minimum is more than the whole budget, so no amount of waiting would help.
pub data OverBudget { minimum: Size, budget: Size }

OverBudget is Shown {
  fn text(self) -> Text {
    "a minimum of {@minimum} pages is over the budget of {@budget}"
  }
}

pub type Ledger {
  pub readonly budget: Size,
  pub readonly granted: Size = 0,
  pub readonly accounts: List<Account> = [],
}

pub fn Ledger.new(budget: Size) -> Ledger { Ledger { budget } }

// Adds a job after the others. It has started once its request is idle.
pub fn Ledger.join(edit self, take costs: CostTable) fails OverBudget {
  if costs.minimum() > @budget {
    fail OverBudget { minimum: costs.minimum(), budget: @budget }
  }

  @accounts.push(Account { costs: CostTable.fixed(0), request: :queued(costs) })
  rebalance(edit @accounts, @budget)
}

// Removes a job, which has given up all of its pages. Later jobs move down by one.
pub fn Ledger.leave(edit self, job: Size) {
  require job < @accounts.size

  @granted -= @accounts[job].held
  _ = @accounts.remove(job)
  rebalance(edit @accounts, @budget)
}

pub fn Ledger.news(self, job: Size) -> News {
  require job < @accounts.size

  account = @accounts[job]
  if account.held > account.target { return :recall(account.target) }
  match account.request {
    :idle => if @offer(job) > account.held { :offer } else { :nothing }
    :promised(costs) => if @reach(job) >= costs.minimum() { :offer } else { :nothing }
    :queued(_) => :nothing
  }
}

// A job's safe point, at which it can do without all but `keep` of its pages. Takes back those of
// the rest that are recalled, or else gives it what's on offer.
pub fn Ledger.settle(edit self, job: Size, keep: Size) {
  require job < @accounts.size, keep <= @accounts[job].held

  offer = @offer(job)
  edit account = @accounts[job]
  held = if account.held > account.target { max(keep, account.target) } else { offer }
  @granted += held - account.held
  account.held = held
  if account.request is :promised(costs) and held >= costs.minimum() {
    account.costs = costs
    account.request = :idle
  }
}

// Returns the size that a job can grow to now, on the way to its target. Minimums come first, so a
// loan never takes a page that a waiting job has been promised.
fn Ledger.offer(self, job: Size) -> Size {
  require job < @accounts.size

  account = @accounts[job]
  if account.held >= account.target or @reach(job) < account.floor() { return account.held }
  owed_to_others = @accounts.sum(other => other.shortfall()) - account.shortfall()
  row = account.planned_costs().row_within(min(account.target, @reach(job) - owed_to_others))
  max(account.held, row.pages)
}

// Returns what a job would hold if it took every free page.
fn Ledger.reach(self, job: Size) -> Int {
  require job < @accounts.size

  @accounts[job].held + @budget - @granted
}

// Returns the table that plans go by.
fn Account.planned_costs(self) -> read CostTable {
  if @request is :promised(costs) { costs } else { @costs }
}

// Returns the fewest pages that a plan may give this job.
fn Account.floor(self) -> Size { @planned_costs().minimum() }

fn Account.shortfall(self) -> Size { max(@floor() - @held, 0) }

fn rebalance(edit accounts: [Account], budget: Size) {
  admit_newcomers(edit accounts, budget)
  bids = accounts.map(account => Bid { costs: account.planned_costs(), held: account.held })
  rows = planner.plan(bids, budget)
  for job, row in rows { accounts[job].target = row.pages }
}

// Newcomers start in order, so that a stream of small jobs can't keep a large one out.
fn admit_newcomers(edit accounts: [Account], budget: Size) {
  var room = budget - accounts.sum(account => account.floor())
  for edit account in accounts {
    :queued(costs) = account.request else continue
    if costs.minimum() > room { return }
    room -= costs.minimum()
    account.request = :promised(costs)
  }
}
