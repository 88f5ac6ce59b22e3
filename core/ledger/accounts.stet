// One job's entry in the books.
part of ledger

// Jobs are in the order that they joined. One that hasn't started has a minimum of 0. A newcomer
// that has had to queue is in line until it starts, or a cut ends its wait.
pub data Account {
  costs: CostTable,
  request: Request,
  has_started: Bool = false,
  is_in_line: Bool = false,
  held: Size = 0,
  target: Size = 0,
}

// What a job is waiting for, if anything.
// - `idle`: it's running, and isn't waiting.
// - `queued`: it wants a new minimum, and has to wait for other jobs to end.
// - `promised`: the plan has room for that minimum, and it only has to wait for recalled pages.
// - `refused`: waiting for a minimum would have been a deadlock, and it has yet to hear.
// - `over_budget`: the goal was cut to less than the minimum that it wanted, and it has yet to
//   hear.
// - `awaiting_cut`: it's waiting for the pages that all jobs hold to be within the goal.
pub type Request =
  | idle
  | queued(CostTable)
  | promised(CostTable)
  | refused
  | over_budget(OverBudget)
  | awaiting_cut

// The job holds its minimum, and any that it's waiting for is no smaller and could be met. Only a
// job that's waiting can have yet to start.
spec fn Account.is_sound(self, goal: Int) -> Bool {
  @costs.minimum() <= @held
    and (@has_started or @costs.minimum() == 0)
    and match @request {
      :queued(wanted) | :promised(wanted) => @costs.minimum() <= wanted.minimum() <= goal
      :idle | :refused | :awaiting_cut => @has_started
      :over_budget(_) => not @is_in_line
    }
    and not (@is_in_line and @has_started)
}

// The job has the same pages, the same table and the same standing.
spec fn Account.is_left_alone(self, before: Account) -> Bool {
  @has_same_holding(before) and @is_in_line == before.is_in_line
}

spec fn Account.has_same_holding(self, before: Account) -> Bool {
  @held == before.held and @costs == before.costs and @has_started == before.has_started
}

pub spec fn Account.is_waiting_for(self, costs: CostTable) -> Bool {
  @request == :queued(costs) or @request == :promised(costs)
}

// Returns the table that plans go by.
fn Account.planned_costs(self) -> read CostTable {
  if @request is :promised(costs) { costs } else { @costs }
}

// Returns the row that a job goes by when it has this many pages.
fn Account.row_at(self, pages: Size) -> Cost { @planned_costs().row_within(pages) }

// Returns the fewest pages that a plan may give this job.
fn Account.floor(self) -> Size { @planned_costs().minimum() }

fn Account.is_queued(self) -> Bool { @request is :queued(_) }

fn Account.shortfall(self) -> Size { max(@floor() - @held, 0) }
