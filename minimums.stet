// Waiting for a minimum: a newcomer's first, or a larger one that a running job declares.
part of broker

// Replaces the job's table, as its work shrinks or it learns more. This is a safe point, so `save`
// may be called, as often as pages are recalled.
//
// If the table has a larger minimum, this waits until the job holds that many pages, and they stay
// its own until it declares a smaller one. If this fails before then, the old table stays in force.
// Any other table is never over the budget, and is in force at once, even if `save` then fails.
pub fn Lease.declare<E>(edit self, take table: CostTable, save: fn(edit Pages, Size) fails E)
    fails E | OverBudget | WouldDeadlock | tasks.CancelReason uses Memory, tasks {
  spec job = (old self).id()

  // However this ends, it doesn't leave the job waiting on the books.
  claim if succeeds {
    Memory.declare(job, old table) returned _ and last Memory.is_waiting(job) returned false
  } else {
    Memory.declare never returned _ or Memory.withdraw(job) returned _
  } except [save]

  // The closure for `stop_on_misuse` would have to copy the table.
  Memory.declare(@id(), table) catch Misuse(misuse) { misuse.stop() }
  @wait_for_minimum(save) catch e {
    @withdraw()
    fail e
  }
}

// A waiting job is woken for a recall too, since the job that it's waiting for may need those
// pages.
fn Lease.wait_for_minimum<E>(edit self, save: fn(edit Pages, Size) fails E)
    fails E | OverBudget | WouldDeadlock | tasks.CancelReason {
  claim if succeeds { last Memory.is_waiting(@id()) returned false } except [save]
  claim @id() == (old self).id()

  loop {
    @safe_point(save)
    if not @is_waiting() { return }
    match @wait_for_news() {
      :refusal(error) => fail error
      :over_budget(error) => fail error
      :nothing | :recall(_) | :offer | :cut_done => {}
    }
  }
}

// A job that hasn't started holds nothing, so it's never recalled, or refused for a deadlock.
fn Lease.wait_to_start(edit self) fails OverBudget | tasks.CancelReason {
  claim if succeeds { last Memory.is_waiting(@id()) returned false }

  while @is_waiting() {
    if @wait_for_news() is :over_budget(error) { fail error }
    @pages.settle(0)
  }
}
