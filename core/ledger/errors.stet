// The ways that a wait for a minimum or for a cut can fail.
part of ledger

// A minimum is more than the whole budget, so no amount of waiting would help.
pub data OverBudget { minimum: Size, budget: Size }

OverBudget is Shown {
  fn text(self) -> Text {
    "a minimum of {@minimum} pages is over the budget of {@budget}"
  }
}

// Every running job was waiting, for a larger minimum or for a cut, and the minimums that they had
// left no room for any of that. The job that gets this should carry on with what it has, or end.
// `cut` is none if it was waiting for a larger minimum.
pub data WouldDeadlock { cut: UnmetCut? = none }

// The running jobs' minimums added up to more than the goal.
pub data UnmetCut { minimums: Size, goal: Size }

WouldDeadlock is Shown {
  fn text(self) -> Text {
    cut = @cut else return "waiting for more memory would deadlock, as every other job is waiting"
    "waiting for the cut would deadlock, as the running jobs' minimums add up to {cut.minimums} "
      + "pages, over the goal of {cut.goal}"
  }
}
