// Waiting for a cut, with a lease or without one, and the pause that follows a large cut.
part of broker

// The runtime keeps freed memory for one to two seconds before it hands it back to the system.
// Until then, threads that allocate at the same moment take new memory beside it. And in a pool
// item or an isolated call, small allocations aren't even freed until the thread is idle. So
// there's a pause whenever much memory passes between the jobs and a stage.
const pause_length = 2s

// Less than this isn't worth a pause, since the runtime may leave as much idle anyway.
const large_bytes = 32 << 20

// Waits until the pages that jobs hold are within the latest goal. By then the others have been
// freed. If the wait is canceled or times out, it fails and the goal stands. After a large cut it
// also pauses for two seconds, so that several threads can use the memory at once.
//
// It isn't a safe point, so a job that calls it may wait forever for its own pages. A job should
// call `Lease.wait_for_cut` instead.
pub fn wait_for_cut() fails tasks.CancelReason uses Memory, tasks {
  claim if succeeds { last Memory.is_over_goal returned false }
  claim leaves_the_goal_alone()

  see_cut_through(phase => match phase {
    :pages => wait_until(Memory.cut_signal(), () => not Memory.is_over_goal())
    :pause => sleep_through_pause()
  })
}

// Waits until the pages that jobs hold are within the latest goal. By then the others have been
// freed. It begins with a safe point, and then calls `save` for each recall that comes. After a
// large cut it also pauses, as `broker.wait_for_cut` does.
//
// It fails if `save` does, or if the wait is canceled or times out. It may fail with
// `WouldDeadlock` if the running jobs' minimums are over the goal and every other job is waiting
// too. The goal and the job's table stand however it ends, and pages that were returned stay
// returned. `max_wait` limits only the time spent waiting for other jobs, and never stops `save`.
pub fn Lease.wait_for_cut<E>(
  edit self,
  max_wait: Duration = forever,
  save: fn(edit Pages, Size) fails E,
) fails E | WouldDeadlock | tasks.CancelReason uses Memory, tasks {
  spec job = (old self).id()

  // It only succeeds after a safe point, once the broker says that the pages are within the goal.
  claim if succeeds { last Memory.is_over_goal returned false } except [save]
  claim before Memory.is_over_goal { Lease.safe_point returned _ } except [save]

  // It loses pages only at safe points, and goes no further once one of those has failed.
  claim never uses Pages.settle except [Lease.safe_point, save]
  claim never uses Pages.save_from except [Lease.safe_point, save]
  claim before Lease.safe_point { Lease.safe_point never failed } except [save]
  claim if succeeds { Lease.safe_point never failed } except [save]

  // It changes neither the goal nor the job's table.
  claim leaves_the_goal_alone() and Memory.declare never called except [save]

  // The job is waiting on the books for the whole call, and no longer.
  claim before Lease.safe_point {
    Memory.await_cut(job) returned _ and Memory.withdraw never called
  } except [save]

  claim Memory.withdraw(job) returned _ except [save]

  stop_on_misuse(() => Memory.await_cut(@id()))
  @answer_recalls_through_cut(max_wait, save) catch e {
    @withdraw()
    fail e
  }

  @withdraw()
}

spec fn leaves_the_goal_alone() -> Bool {
  Memory.set_budget never called
    and Memory.add_room never called
    and Memory.remove_room never called
}

// What a wait for a cut is waiting for: the jobs to return their pages, or the runtime to hand
// that memory back.
type CutPhase = pages | pause

// Takes any wait for a cut through its phases, and has `wait` sit out each. The goal may fall again
// during the pause, so it waits for the pages once more afterward.
inline fn see_cut_through<E>(wait: fn(CutPhase) fails E) fails E | tasks.CancelReason {
  wait(:pages)
  pause = Memory.begin_pause() else return
  wait(:pause)
  Memory.end_pause(pause)

  // A cancel during the pause counts now. A time limit doesn't, or no wait with a short one could
  // ever succeed.
  if tasks.cancel_reason() is some(reason) and reason is not :timed_out { fail reason }
  wait(:pages)
}

fn Lease.answer_recalls_through_cut<E>(
  edit self,
  max_wait: Duration,
  save: fn(edit Pages, Size) fails E,
) fails E | WouldDeadlock | tasks.CancelReason {
  var left = max_wait
  @safe_point(save)
  see_cut_through(phase => match phase {
    :pages => @answer_recalls_until_within_goal(edit left, save)
    :pause => @answer_recalls_through_pause(save)
  })
}

// `left` is how much longer it may wait, and the time that `save` takes doesn't count.
fn Lease.answer_recalls_until_within_goal<E>(
  edit self,
  edit left: Duration,
  save: fn(edit Pages, Size) fails E,
) fails E | WouldDeadlock | tasks.CancelReason {
  claim @id() == (old self).id()

  while Memory.is_over_goal() {
    match wait_and_deduct(edit left, () => @wait_for_news()) {
      :recall(_) => @safe_point(save)
      :refusal(error) => fail error
      :nothing | :offer | :over_budget(_) | :cut_done => {}
    }
  }
}

// The runtime needs the whole pause, so this sleeps on past a deadline or a cancel, as a cleanup
// may.
fn sleep_through_pause() { _ = as_cleanup(() => tasks.sleep(pause_length)) }

// The same, for a job. Only its sleeps are cleanups, so a cancel still reaches `save`.
fn Lease.answer_recalls_through_pause<E>(edit self, save: fn(edit Pages, Size) fails E) fails E {
  claim @id() == (old self).id()

  var left = pause_length
  loop {
    is_recalled = as_cleanup(
      () => wait_and_deduct(edit left, () => @id().signal.wait_until(() => @is_recalled()))
    )
    if not is_recalled { return }
    @safe_point(save)
  }
}

// Runs a wait with a limit of `left`, and takes off the time that it took. The deadline stands in
// for a clock, which callers would have to grant to this package.
fn wait_and_deduct<R: Owned, E>(edit left: Duration, wait: fn() -> R fails E) -> R fails E {
  limit = left
  tasks.limit_waits(limit, () => {
    result = wait()
    left = tasks.deadline_left()
    result
  })
}
