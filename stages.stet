// Stages: work that needs memory of its own, for which the jobs' goal is lowered while it runs.
part of broker

// Runs `stage` with room for `pages` of its own, which come off the goal until it ends, however it
// ends. It first waits as `wait_for_cut` does, and fails without running `stage` if that fails. It
// fails at once if `pages` and the other stages' room add up to more than the budget. A large stage
// pauses for two seconds at its end, so that the jobs can use its memory.
//
// `max_wait` limits only the wait, and has no effect on `stage`.
//
// It isn't a safe point, so a job should call `Lease.with_room` instead.
pub fn with_room<R: Owned, E>(
  pages: Size,
  max_wait: Duration = forever,
  stage: fn() -> R fails E,
) -> R fails E | NoRoom | tasks.CancelReason uses Memory, tasks {
  // It runs only once the pages are within a goal that has its room taken off, and gives that back.
  claim before Memory.is_over_goal { Memory.add_room(pages) returned _ } except [stage]
  claim before Reservation.run {
    last Memory.is_over_goal returned false and Memory.remove_room never called
  } except [stage]

  claim after Memory.add_room returned number { Memory.remove_room(number) called } except [stage]

  reservation = Reservation { stage: Memory.add_room(pages) }
  tasks.limit_waits(max_wait, wait_for_cut)
  reservation.run(stage)
}

// The same, in the middle of a job, which may have to give up some of its own pages. It waits as
// `Lease.wait_for_cut` does. `stage` gets the lease, so that a long one can reach safe points.
pub fn Lease.with_room<R: Owned, E>(
  edit self,
  pages: Size,
  max_wait: Duration = forever,
  save: fn(edit Pages, Size) fails E,
  stage: fn(edit Lease) -> R fails E,
) -> R fails E | NoRoom | WouldDeadlock | tasks.CancelReason uses Memory, tasks {
  claim before Memory.is_over_goal { Memory.add_room(pages) returned _ } except [save, stage]
  claim before Reservation.run {
    last Memory.is_over_goal returned false and Memory.remove_room never called
  } except [save, stage]

  claim after Memory.add_room returned number { Memory.remove_room(number) called } except [
    save,
    stage,
  ]

  reservation = Reservation { stage: Memory.add_room(pages) }
  @wait_for_cut(max_wait, save)
  reservation.run(() => stage(edit self))
}

// A stage's hold on its room, from before its wait until after its end.
unique type Reservation { stage: Int } cleanup Memory.remove_room(stage)

// A stage that has started. Its cleanup comes before its reservation's, after a failure or a panic
// too.
unique type Running { stage: Int } cleanup pause_after(stage)

fn Reservation.run<R: Owned, E>(take self, stage: fn() -> R fails E) -> R fails E {
  running = Running { stage: @stage }
  result = stage()
  _ = take running
  result
}

// It's a cleanup, so the pause goes on past a deadline or a cancel.
fn pause_after(stage: Int) {
  if Memory.end_stage(stage) { _ = tasks.sleep(pause_length) }
}
