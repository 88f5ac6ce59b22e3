// Sets each job's target: the size that the planner picks, and any odd pages that it may keep.
part of ledger

// The pages that are planned are within the goal, or else every job is cut to the minimum that it
// has.
spec fn aims_for_the_goal(accounts: [Account], goal: Int) -> Bool {
  accounts.sum(account => account.target) <= goal or every account in accounts {
    account.target == account.costs.minimum() and account.request is not :promised(_)
  }
}

// The plan takes no page that a job's table has a use for, unless the minimums don't fit otherwise,
// or it lowers the total spill.
spec fn is_worth_its_recalls(accounts: [Account], goal: Int) -> Bool {
  (every account in accounts { account.row_at(account.held).pages <= account.target })
    or accounts.sum(account => account.row_at(account.held).pages) > goal
    or accounts.sum(account => account.row_at(account.target).spill)
      < accounts.sum(account => account.row_at(account.held).spill)
}

// Unless a job holds more than its largest size, it's only asked for pages if it couldn't keep them
// all beside what's planned for the others.
spec fn recalls_only_wanted_pages(accounts: [Account], goal: Int) -> Bool {
  every account in accounts {
    if account.target < account.held and account.lists_at_least(account.held) {
      accounts.sum(other => other.target) - account.target + account.held > goal
    }
  }
}

// A job is only grown or cut to a listed size, and isn't left above the largest.
spec fn Account.aims_within_its_table(self) -> Bool {
  @planned_costs().rows.any(row => row.pages == @target)
    or (@target == @held and @lists_at_least(@held))
}

spec fn Account.lists_at_least(self, pages: Int) -> Bool {
  @planned_costs().rows.any(row => row.pages >= pages)
}

fn set_targets(edit accounts: [Account], goal: Size) {
  proved require can_keep_promises(accounts, goal)
  claim every job, account in accounts {
    account == Account { ..(old accounts)[job], target: account.target }
      and account.floor() <= account.target
  }

  claim aims_for_the_goal(accounts, goal)
  claim is_worth_its_recalls(accounts, goal) and recalls_only_wanted_pages(accounts, goal)
  claim every account in accounts { account.aims_within_its_table() }
  claim every account in accounts {
    if account.is_queued() { account.target <= max(account.held, account.floor()) }
  }

  // A queued job sleeps through offers, so pages that were planned for it would lie idle.
  bids = accounts.map(account => Bid {
    costs: account.planned_costs(),
    held: account.held,
    can_grow: not account.is_queued(),
  })

  // Running jobs keep their minimums, even if those add up to more than the goal.
  rows = planner.plan(bids, max(goal, accounts.sum(account => account.floor())))
  spec made = bids
  for job, row in rows { accounts[job].target = row.pages }
  proof plan_carries_over(accounts, made, rows, goal)
  keep_odd_pages(edit accounts, goal)
}

// A job's odd pages are those that it holds above one of its sizes and below the next. They save
// nothing, so they get only the room that the planned sizes leave, in the order that jobs joined.
fn keep_odd_pages(edit accounts: [Account], goal: Size) {
  proved require every account in accounts { account.floor() <= account.target }
  proved require aims_for_the_goal(accounts, goal)
  proved require accounts.sum(account => account.target) <= Size.largest()
  proved require is_worth_its_recalls(accounts, goal)
  claim aims_for_the_goal(accounts, goal)
  claim is_worth_its_recalls(accounts, goal) and recalls_only_wanted_pages(accounts, goal)
  claim every account in accounts { account.aims_within_its_table() }

  // No job loses any of the size that's planned for it, or is given more than it holds.
  claim every job, account in accounts {
    before = (old accounts)[job]
    planned = before.row_at(before.target).pages
    account == Account { ..before, target: account.target }
      and (account.target == planned or planned < account.target == account.held)
  }

  for edit account in accounts { account.target = account.row_at(account.target).pages }

  var spare = goal - accounts.sum(account => account.target)
  for edit account in accounts {
    recalled = account.held - account.target
    if 0 < recalled <= spare and account.held <= account.planned_costs().largest() {
      account.target = account.held
      spare -= recalled
    }
  }
}

// Whether the targets take only pages that have no use, or make room for a minimum, or lower the
// total spill.
fn recalls_have_reason(accounts: [Account], goal: Size) -> Bool {
  proved require every account in accounts { account.floor() <= account.target }
  claim result == is_worth_its_recalls(accounts, goal)

  accounts.all(
    account => account.held <= account.target
      or account.row_at(account.held).pages <= account.target
  )
    or accounts.sum(account => i128(account.row_at(account.held).pages)) > goal
    or accounts.sum(account => i128(account.row_at(account.target).spill))
      < accounts.sum(account => i128(account.row_at(account.held).spill))
}

proof fn plan_carries_over(accounts: [Account], bids: [Bid], rows: [Cost], goal: Int) {
  require bids.size == accounts.size == rows.size, planner.shrinks_for_a_reason(bids, rows, goal)
  require every job, account in accounts {
    bids[job].costs == account.planned_costs()
      and bids[job].held == account.held
      and bids[job].allows(rows[job])
      and account.target == rows[job].pages
  }

  claim is_worth_its_recalls(accounts, goal)

  // A planned row is in the job's table, so its size alone picks it out again.
  prove every job, account in accounts { account.row_at(account.target) == rows[job] }
  prove every job, account in accounts { account.row_at(account.held) == bids[job].in_use() }
  prove accounts.sum(account => account.row_at(account.target).spill) == rows.sum(row => row.spill)
}
