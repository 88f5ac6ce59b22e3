// Stages: work that needs memory of its own, for which the jobs' goal is lowered while it runs.
part of broker

// The runtime keeps freed memory for a second or more before it hands it back to the system. Until
// then, threads that allocate at the same moment take new memory beside it. So whoever is about to
// use much of that memory first pauses.
const pause_length = 1800ms

// Less than this isn't worth a pause, since the runtime may leave as much idle anyway.
const large_bytes = 32 << 20

// Runs `stage` with room for `pages` of its own, which come off the goal until it ends, however it
// ends. It first waits as `wait_for_cut` does, and fails without running `stage` if that fails. It
// fails at once if `pages` and the other stages' room add up to more than the budget.
//
// It isn't a safe point, so a job should call `Lease.with_room` instead.
pub fn with_room<R: Owned, E>(pages: Size, stage: fn() -> R fails E) -> R
    fails E | NoRoom | tasks.CancelReason uses Memory, tasks {
  room = Room { stage: Memory.add_room(pages) }
  wait_for_cut()
  result = stage()
  _ = take room
  result
}

// The same, in the middle of a job, which may have to give up some of its own pages. It waits as
// `Lease.wait_for_cut` does. `stage` gets the lease, so that a long one can reach safe points.
pub fn Lease.with_room<R: Owned, E>(
  edit self,
  pages: Size,
  save: fn(edit Pages, Size) fails E,
  stage: fn(edit Lease) -> R fails E,
) -> R fails E | NoRoom | WouldDeadlock | tasks.CancelReason uses Memory, tasks {
  room = Room { stage: Memory.add_room(pages) }
  @wait_for_cut(save)
  result = stage(edit self)
  _ = take room
  result
}

unique type Room { stage: Int } cleanup Memory.remove_room(stage)

// A time limit neither shortens a pause nor fails it, or no wait with a short one could ever
// succeed.
fn end_pause(pause: Int) fails tasks.CancelReason {
  Memory.end_pause(pause)
  if tasks.cancel_reason() is some(reason) and reason is not :timed_out { fail reason }
}
