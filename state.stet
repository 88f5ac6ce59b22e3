// What the threads share: the ledger, and a way to wake each job. Each method runs under one lock.
//
// Only counts of pages come here, and never their bytes. A pool item or an isolated call has a heap
// of its own, so whatever it passes to the broker or gets back is copied.
part of broker

// Callers have no use for these. They're public only because they're in operations' signatures.
pub type News = ledger.News
pub type Misuse = wrong_broker | not_started | already_waiting | kept_too_many

// A panic under the lock could end every job in the process. So the broker fails with a Misuse, and
// the job that made the call panics here, once the lock is free.
inline fn stop_on_misuse<R: Owned, E>(call: fn() -> R fails Misuse | E) -> R fails E {
  call() catch Misuse(misuse) { misuse.stop() }
}

fn Misuse.stop(self) -> never {
  match self {
    :wrong_broker => panic("a lease was used under another broker than the one that gave it")
    :not_started => panic("a job changed its table before it had started")
    :already_waiting => panic("a job began to wait for a cut during another wait")
    :kept_too_many => panic("a job kept more pages than it holds")
  }
}

// Serial numbers rise in the order of joining. No two jobs have the same signal, even under
// different brokers.
data JobId { serial: Int, signal: tasks.Notify }

fn JobId.wake(self) { @signal.wake_all() }

data Job { id: JobId, name: Text, usage: Usage = Usage {} }

// `jobs` is in the same order as the ledger's accounts. `cut_done` wakes those who wait for a cut.
pub port type Broker {
  page_size: PageSize,
  rooms: Rooms,
  ledger: Ledger,
  cut_done: tasks.Notify,
  footprint: Footprint = Footprint.new(),
  jobs: List<Job> = [],
  total: Usage = Usage {},
  next_job: Int = 0,
}
  claim @jobs.size == @ledger.accounts.size
  claim every job, each in @jobs {
    each.id.serial < @next_job
      and every earlier in 0..job { @jobs[earlier].id.serial < each.id.serial }
  }

  // Nothing else changes how many pages any job holds.
  claim every method except [settle, leave] {
    every job: JobId { @held_by(job) == (old self).held_by(job) }
  }

  // The goal is the budget that was last asked for, less every stage's room.
  claim @ledger.goal == max(@rooms.requested_budget - @rooms.total(), 0)
  claim every method except [set_budget, add_room, remove_room] { identical(@rooms, old @rooms) }

  // No change leaves a job asleep with news to answer.
  claim every method { identical(@ledger, old @ledger) or @has_woken_waiters() }

  // Nor does one leave anyone asleep whose cut is done.
  claim every method { @cut_done == old @cut_done }
  claim every method {
    if old @ledger.granted > old @ledger.goal and @ledger.granted <= @ledger.goal {
      wake(@cut_done) called
    }
  }

spec fn Broker.has_woken_waiters(self) -> Bool {
  every job, account in @ledger.accounts {
    account.request is :idle or @ledger.news(job) is :nothing or JobId.wake(@jobs[job].id) called
  }
}

// The pages that the ledger has this job hold. It holds none before it joins, or once it has left.
spec fn Broker.held_by(self, id: JobId) -> Int {
  job = @jobs.find_where(each => each.id == id) else return 0
  @ledger.accounts[job].held
}

spec fn Broker.has(self, id: JobId) -> Bool { @jobs.any(job => job.id == id) }

internal fn Broker.bytes_per_page(self) -> PageSize { @page_size }

internal fn Broker.set_budget(edit self, budget: Size) uses tasks {
  claim never panics
  claim @rooms.requested_budget == budget and @rooms.total() == (old @rooms).total()
  claim every stage: Int { @rooms.room_of(stage) == (old @rooms).room_of(stage) }

  change_rooms(edit self, rooms => rooms.set_budget(budget))
}

// Sets aside room for a new stage, and returns its number.
internal fn Broker.add_room(edit self, pages: Size) -> Int fails NoRoom uses tasks {
  claim never panics except [out_of_serials]
  claim fails == ((old @rooms).total() + pages > @rooms.requested_budget)
  claim if fails { identical(self, old self) }
  claim if succeeds {
    @rooms.requested_budget == old @rooms.requested_budget
      and @rooms.total() == (old @rooms).total() + pages
      and every stage: Int {
        @rooms.room_of(stage) == if stage == result { pages } else { (old @rooms).room_of(stage) }
      }
  }

  change_rooms(edit self, rooms => rooms.add(pages))
}

// This is a cleanup, which may run twice.
internal fn Broker.remove_room(edit self, stage: Int) uses tasks {
  claim never panics
  claim @rooms.requested_budget == old @rooms.requested_budget
  claim @rooms.total() == (old @rooms).total() - (old @rooms).room_of(stage)
  claim every other: Int {
    @rooms.room_of(other) == if other == stage { 0 } else { (old @rooms).room_of(other) }
  }

  change_rooms(edit self, rooms => rooms.remove(stage))
}

internal fn Broker.is_over_goal(self) -> Bool {
  claim never panics
  claim result == (@ledger.accounts.sum(account => account.held) > @ledger.goal)

  @ledger.is_over_goal()
}

internal fn Broker.cut_signal(self) -> tasks.Notify {
  claim never panics
  claim result == @cut_done

  @cut_done
}

// Begins a pause and returns its number, if the process may still have the memory of many more
// pages than the goal.
internal fn Broker.begin_pause(edit self) -> Int? {
  claim never panics except [out_of_serials]

  if not @is_large(@footprint.pages - @ledger.goal) { return none }
  @footprint.begin_pause(@ledger.granted)
}

internal fn Broker.end_pause(edit self, pause: Int) {
  claim never panics

  @footprint.end_pause(pause)
}

// Returns whether a stage whose work is over is large, and so has to pause. Small stages count as
// large when they add up, but not just for running beside a large one.
internal fn Broker.end_stage(edit self, stage: Int) -> Bool {
  claim never panics

  room = @rooms.total_up_to(stage)
  if not @is_large(room) { return false }

  // Its memory may outlast that pause by a moment. Jobs reuse it, but a stage's threads may not.
  @footprint.note(@ledger.granted.plus_capped(room))
  true
}

fn Broker.is_large(self, pages: Int) -> Bool { pages >= large_bytes.ceil_div(@page_size) }

internal fn Broker.join(edit self, take costs: CostTable, name: Str) -> JobId fails OverBudget
    uses tasks {
  claim never panics except [out_of_serials]
  claim fails == (old costs.minimum() > @ledger.goal)
  claim if succeeds {
    spec job = old @jobs.size
    @jobs.size == job + 1
      and @jobs[job].id == result
      and @ledger.accounts[job].is_waiting_for(old costs)
  }

  @ledger.join(costs)
  id = JobId { serial: @next_job, signal: tasks.Notify.new() }
  @next_job = serial_after(@next_job)
  @jobs.push(Job { id, name })
  @wake_waiters()
  id
}

internal fn Broker.declare(edit self, id: JobId, take costs: CostTable) fails OverBudget | Misuse
    uses tasks {
  claim never panics
  claim every job, each in @jobs {
    if succeeds and each.id == id {
      account = @ledger.accounts[job]
      account.costs == old costs or account.is_waiting_for(old costs) or account.request is :refused
    }
  }

  @ledger.declare(@running_position(id), costs)
  @wake_waiters()
}

internal fn Broker.await_cut(edit self, id: JobId) fails Misuse uses tasks {
  claim never panics
  claim every job, each in @jobs {
    if each.id == id {
      succeeds == ((old @ledger).accounts[job].request is :idle)
        and (fails or @ledger.accounts[job].request is :awaiting_cut)
    }
  }

  job = @position(id)
  if @ledger.accounts[job].request is not :idle { fail Misuse.already_waiting }
  @ledger.await_cut(job)
  @wake_waiters()
}

internal fn Broker.withdraw(edit self, id: JobId) fails Misuse uses tasks {
  claim never panics
  claim every job, each in @jobs {
    if succeeds and each.id == id { @ledger.accounts[job].request is :idle }
  }

  @ledger.withdraw(@running_position(id))
  @wake_waiters()
}

// This is a cleanup, which may run twice.
internal fn Broker.leave(edit self, id: JobId) uses tasks {
  claim never panics
  claim not @has(id)
  claim every other: JobId {
    other == id
      or (@has(other) == (old self).has(other) and @held_by(other) == (old self).held_by(other))
  }

  job = @find(id) else return
  change_and_wake(edit self, state => {
    _ = state.jobs.remove(job)
    state.ledger.leave(job)
  })
}

internal fn Broker.news(self, id: JobId) -> News fails Misuse {
  claim never panics
  claim succeeds == @has(id)
  claim every job, each in @jobs {
    if each.id == id { succeeds and result == @ledger.news(job) }
  }

  @ledger.news(@position(id))
}

internal fn Broker.is_waiting(self, id: JobId) -> Bool fails Misuse {
  claim never panics
  claim every job, each in @jobs {
    if each.id == id {
      succeeds and result == (@ledger.accounts[job].request is not :idle)
    }
  }

  @ledger.accounts[@position(id)].request is not :idle
}

// A job's safe point. It has freed all but `kept` of its pages. Returns how many it now holds.
internal fn Broker.settle(edit self, id: JobId, kept: Size) -> Size fails Misuse uses tasks {
  claim never panics
  claim succeeds == ((old self).has(id) and kept <= (old self).held_by(id))
  claim if succeeds {
    result == @held_by(id) >= kept
  } else {
    @held_by(id) == (old self).held_by(id)
  }

  claim every other: JobId { other == id or @held_by(other) == (old self).held_by(other) }

  // A job that answers its recall is cut to `keep`, and one that collects an offer stops waiting
  // for its minimum.
  claim every job, each in old @jobs {
    if succeeds and each.id == id {
      match (old @ledger).news(job) {
        :recall(keep) => kept > keep or result == keep
        :offer => @ledger.accounts[job].request is :idle
          or (old @ledger).accounts[job].request is :awaiting_cut
        :nothing | :refusal(_) | :over_budget(_) | :cut_done => true
      }
    }
  }

  job = @position(id)
  (held, granted) = (@ledger.accounts[job].held, @ledger.granted)
  if kept > held { fail Misuse.kept_too_many }
  change_and_wake(edit self, state => state.ledger.settle(job, kept))
  @footprint.note(@ledger.granted)
  size = @ledger.accounts[job].held
  reports.count_resize(edit @jobs[job].usage, held, size)
  reports.count_resize(edit @total, granted, @ledger.granted)
  size
}

internal fn Broker.record_spill(edit self, id: JobId, bytes: Size) fails Misuse {
  claim never panics

  job = @position(id)
  reports.count_spill(edit @jobs[job].usage, bytes)
  reports.count_spill(edit @total, bytes)
}

internal fn Broker.job_report(self, id: JobId) -> JobReport fails Misuse {
  claim never panics
  claim every job, each in @jobs {
    if each.id == id { succeeds and shows(result, @ledger.accounts[job]) }
  }

  @describe(@position(id))
}

internal fn Broker.report(self) -> Report {
  claim never panics
  claim result.goal == @ledger.goal and result.granted == @ledger.granted
  claim result.budget == max(result.goal, result.granted)
  claim result.jobs.size == @jobs.size
  claim every job, account in @ledger.accounts { shows(result.jobs[job], account) }

  jobs = List.filled_by(@jobs.size, job => @describe(job))
  Report {
    budget: @ledger.budget_in_force(),
    goal: @ledger.goal,
    granted: @ledger.granted,
    jobs,
    total: @total,
  }
}

// A job is waiting until it has the minimum or the cut that it's waiting for, or has given up on
// it.
spec fn shows(report: JobReport, account: ledger.Account) -> Bool {
  report.is_waiting
      == (account.request is :queued(_) | :promised(_) | :refused | :over_budget(_) | :awaiting_cut)
    and report.minimum == account.costs.minimum()
    and report.pages == account.held
    and report.target == account.target
}

fn Broker.describe(self, job: Size) -> JobReport {
  account = @ledger.accounts[job]
  JobReport {
    name: @jobs[job].name,
    minimum: account.costs.minimum(),
    pages: account.held,
    target: account.target,
    is_waiting: account.request is not :idle,
    usage: @jobs[job].usage,
  }
}

// Changes the budget or the stages' room, and has the books go by the goal that's left.
inline fn change_rooms<R: Owned, E>(edit broker: Broker, change: fn(edit Rooms) -> R fails E) -> R
    fails E {
  change_and_wake(edit broker, state => {
    result = change(edit state.rooms)
    state.ledger.set_goal(state.rooms.goal())
    result
  })
}

// Changes the goal or the pages held. Then it wakes each job that has news, and if the pages have
// just come within the goal, everyone who waits for a cut.
inline fn change_and_wake<R: Owned, E>(
  edit broker: Broker,
  change: fn(edit Broker) -> R fails E,
) -> R fails E {
  was_over_goal = broker.ledger.is_over_goal()
  result = change(edit broker)
  broker.wake_waiters()
  if was_over_goal and not broker.ledger.is_over_goal() { wake(broker.cut_done) }
  result
}

// This is all that has to follow a change that touches neither the goal nor the pages held.
fn Broker.wake_waiters(self) {
  claim @has_woken_waiters()

  for job, account in @ledger.accounts {
    if account.request is not :idle and @ledger.news(job) is not :nothing { @jobs[job].id.wake() }
  }
}

// Claims can't name a call of `wake_all` itself.
fn wake(signal: tasks.Notify) { signal.wake_all() }

fn Broker.find(self, id: JobId) -> Size? {
  claim every job, each in @jobs { (each.id == id) == (result == job) }
  claim if result is some(job) { job < @jobs.size }

  job = @jobs.partition_point(other => other.id.serial < id.serial)
  if job < @jobs.size and @jobs[job].id == id { job } else { none }
}

fn Broker.position(self, id: JobId) -> Size fails Misuse { @find(id) else fail Misuse.wrong_broker }

fn Broker.running_position(self, id: JobId) -> Size fails Misuse {
  job = @position(id)
  if not @ledger.accounts[job].has_started { fail Misuse.not_started }
  job
}
