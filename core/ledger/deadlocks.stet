// Finds a deadlock, and ends it by refusing one job's wait. A refusal has two shapes:
// - A wait for a minimum is refused once and for all, so `refuse_a_minimum` stores that. It takes
//   the job out of the queue, and later promises and plans rely on its being gone.
// - A wait for a cut has no part in promises or plans, and is only refused while the deadlock
//   lasts. The goal may rise while the job answers its recall, and then its wait should succeed. So
//   nothing is stored, and `refusal_of_cut` works it out each time that the job asks.
part of ledger

// Every job but this one is queued, or awaits a cut that's below the running jobs' minimums.
spec fn others_are_stuck(accounts: [Account], job: Int, goal: Int) -> Bool {
  every other in 0..accounts.size {
    other == job
      or accounts[other].is_queued()
      or (accounts[other].request is :awaiting_cut
        and accounts.sum(account => account.costs.minimum()) > goal)
  }
}

// Whether every job is waiting for another to end. One that awaits a cut is, if the minimums are
// over the goal, since recalls alone can't then finish the cut.
fn is_deadlocked(accounts: [Account], goal: Size) -> Bool {
  accounts.all(account => account.is_queued())
    or (accounts.all(account => account.request is :queued(_) | :awaiting_cut)
      and accounts.sum(account => i128(account.floor())) > goal)
}

// In a deadlock no job will end, so the youngest running one that's queued has to give up its
// request. It can then end, which may let a cut finish.
fn refuse_a_minimum(edit accounts: [Account], goal: Size) {
  claim every job, account in accounts {
    before = (old accounts)[job]
    account == before or (before.is_queued() and account == Account { ..before, request: :refused })
  }

  claim every job, account in accounts {
    account == (old accounts)[job] or others_are_stuck(accounts, job, goal)
  }

  claim if (old accounts).any(account => account.has_started or not account.is_queued()) {
    accounts.any(account => not account.is_queued())
  }

  if not is_deadlocked(accounts, goal) { return }
  youngest =
    accounts.find_last_where(account => account.has_started and account.is_queued()) else return
  accounts[youngest].request = :refused
}

// A deadlock that's left has no running job that's queued. It's for the youngest job that awaits
// the cut to end, for as long as it lasts.
fn Ledger.refusal_of_cut(self, job: Size) -> WouldDeadlock? {
  require job < @accounts.size

  is_youngest = not @accounts[job + 1..].any(other => other.request is :awaiting_cut)
  if not (is_youngest and is_deadlocked(@accounts, @goal)) { return none }
  WouldDeadlock { cut: UnmetCut { minimums: @minimums(), goal: @goal } }
}

// Adds up the running jobs' minimums.
fn Ledger.minimums(self) -> Size {
  claim never panics
  claim result == @accounts.sum(account => account.costs.minimum())

  prove @accounts.sum(account => account.costs.minimum()) <= @accounts.sum(account => account.held)
  @accounts.sum(account => account.costs.minimum())
}
