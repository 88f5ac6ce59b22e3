// Decides which of the minimums that jobs are waiting for are promised, and in what order.
part of ledger

// Minimums are only promised while they all fit. Those that jobs hold did fit in an earlier goal.
spec fn can_keep_promises(accounts: [Account], goal: Int) -> Bool {
  accounts.sum(account => account.floor()) <= goal
    or (accounts.sum(account => account.floor()) <= Size.largest()
      and every account in accounts { account.request is not :promised(_) })
}

// Nobody in line has a promise while a running job or an earlier one is queued.
spec fn keeps_the_line(accounts: [Account]) -> Bool {
  every job, account in accounts {
    if account.is_in_line and not account.is_queued() {
      every other in 0..accounts.size {
        if other < job or accounts[other].has_started { not accounts[other].is_queued() }
      }
    }
  }
}

// Promises each queued minimum that fits beside the others. Running jobs go first, since they tie
// up pages while they wait. Newcomers start in order, and only if no running job is queued, so that
// a stream of small jobs can't keep a large one waiting.
fn admit(edit accounts: [Account], goal: Size) {
  proved require every account in accounts { account.is_sound(goal) }
  proved require can_keep_promises(accounts, goal)
  proved require keeps_the_line(accounts)
  claim keeps_the_line(accounts)
  claim every job, account in accounts {
    account.is_left_alone((old accounts)[job]) and account.is_sound(goal)
  }

  claim every job, before in old accounts {
    accounts[job].request == before.request
      or (before.request is :queued(costs) and accounts[job].request == :promised(costs))
  }

  claim can_keep_promises(accounts, goal)
  claim accounts.is_empty()
    or accounts.any(account => account.has_started or not account.is_queued())

  var room = goal - accounts.sum(account => account.floor())
  for edit account in accounts {
    if account.has_started { room -= account.promise_within(room) }
  }

  if accounts.any(account => account.has_started and account.is_queued()) { return }
  for edit account in accounts {
    room -= account.promise_within(room)
    if account.is_queued() { return }
  }
}

// Promises a queued minimum if that raises the job's floor by at most `room`, and returns the rise.
fn Account.promise_within(edit self, room: Int) -> Int {
  :queued(costs) = @request else return 0
  rise = costs.minimum() - @costs.minimum()
  if rise > room { return 0 }
  @request = :promised(costs)
  rise
}

// Whether no other job has to start before this one.
fn Ledger.has_turn(self, job: Size) -> Bool {
  require job < @accounts.size

  not (@accounts[job].is_in_line and @accounts[..job].any(other => other.is_in_line))
}

// Takes back every promise, or only those of the newcomers in line. `admit` then renews the ones
// that there's still room for. A newcomer that loses its promise is in line from then on.
fn queue_again(edit accounts: [Account], only_in_line: Bool) {
  claim every job, before in old accounts {
    account = accounts[job]
    if (before.is_in_line or not only_in_line) and before.request is :promised(costs) {
      account == Account { ..before, request: :queued(costs), is_in_line: not before.has_started }
    } else {
      account == before
    }
  }

  for edit account in accounts {
    if (account.is_in_line or not only_in_line) and account.request is :promised(costs) {
      account.request = :queued(copy costs)
      account.is_in_line = not account.has_started
    }
  }
}

// Fails each wait for a minimum that's above the goal. Those behind it in line go on at once.
fn end_waits_above(edit accounts: [Account], goal: Size) {
  claim every job, before in old accounts {
    account = accounts[job]
    if before.request is :queued(costs) | :promised(costs) and costs.minimum() > goal {
      error = OverBudget { minimum: costs.minimum(), budget: goal }
      account == Account { ..before, request: :over_budget(error), is_in_line: false }
    } else {
      account == before
    }
  }

  for edit account in accounts {
    if account.request is :queued(costs) | :promised(costs) and costs.minimum() > goal {
      account.request = :over_budget(OverBudget { minimum: costs.minimum(), budget: goal })
      account.is_in_line = false
    }
  }
}
