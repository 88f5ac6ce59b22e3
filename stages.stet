// Stages: work that needs memory of its own, for which the jobs' goal is lowered while it runs.
part of broker

// Runs `stage` with room for `pages` of its own, which come off the goal until it ends, however it
// ends. It first waits as `wait_for_cut` does, and fails without running `stage` if that fails. It
// fails at once if `pages` and the other stages' room add up to more than the budget.
//
// It isn't a safe point, so a job should call `Lease.with_room` instead.
pub fn with_room<R: Owned, E>(pages: Size, stage: fn() -> R fails E) -> R
    fails E | NoRoom | tasks.CancelReason uses Memory, tasks {
  room = Room { stage: Memory.add_room(pages) }
  wait_for_cut()
  result = stage()
  _ = take room
  result
}

// The same, in the middle of a job, which may have to give up some of its own pages. It waits as
// `Lease.wait_for_cut` does. `stage` gets the lease, so that a long one can reach safe points.
pub fn Lease.with_room<R: Owned, E>(
  edit self,
  pages: Size,
  save: fn(edit Pages, Size) fails E,
  stage: fn(edit Lease) -> R fails E,
) -> R fails E | NoRoom | WouldDeadlock | tasks.CancelReason uses Memory, tasks {
  room = Room { stage: Memory.add_room(pages) }
  @wait_for_cut(save)
  result = stage(edit self)
  _ = take room
  result
}

unique type Room { stage: Int } cleanup Memory.remove_room(stage)
