// What the threads share: the ledger, and a way to wake each job. Each method runs under one lock.
//
// Only counts of pages come here, and never their bytes. A pool item or an isolated call has a heap
// of its own, so whatever it passes to the broker or gets back is copied.
part of broker

// Callers have no use for this. It's public only because it's in the signature of an operation.
pub type News = ledger.News

// Serial numbers rise in the order of joining. No two jobs have the same signal, even under
// different brokers.
data JobId { serial: Int, signal: tasks.Notify }

data Job { id: JobId, name: Text, usage: Usage = Usage {} }

// `jobs` is in the same order as the ledger's accounts.
pub port type Broker {
  page_size: PageSize,
  ledger: Ledger,
  jobs: List<Job> = [],
  total: Usage = Usage {},
  next_serial: Int = 0,
}

internal fn Broker.bytes_per_page(self) -> PageSize { @page_size }

internal fn Broker.join(edit self, take costs: CostTable, name: Str) -> JobId fails OverBudget
    uses tasks {
  @ledger.join(costs)
  id = JobId { serial: @next_serial, signal: tasks.Notify.new() }
  @next_serial += 1
  @jobs.push(Job { id, name })
  @wake_waiters()
  id
}

internal fn Broker.declare(edit self, id: JobId, take costs: CostTable) fails OverBudget
    uses tasks {
  @ledger.declare(@position(id), costs)
  @wake_waiters()
}

internal fn Broker.withdraw(edit self, id: JobId) uses tasks {
  @ledger.withdraw(@position(id))
  @wake_waiters()
}

// This is a cleanup, which may run twice.
internal fn Broker.leave(edit self, id: JobId) uses tasks {
  job = @find(id) else return
  _ = @jobs.remove(job)
  @ledger.leave(job)
  @wake_waiters()
}

internal fn Broker.news(self, id: JobId) -> News { @ledger.news(@position(id)) }

internal fn Broker.is_waiting(self, id: JobId) -> Bool {
  @ledger.accounts[@position(id)].request is not :idle
}

// A job's safe point. It has freed all but `kept` of its pages. Returns how many it now holds.
internal fn Broker.settle(edit self, id: JobId, kept: Size) -> Size uses tasks {
  job = @position(id)
  (held, granted) = (@ledger.accounts[job].held, @ledger.granted)
  @ledger.settle(job, kept)
  size = @ledger.accounts[job].held
  reports.count_resize(edit @jobs[job].usage, held, size)
  reports.count_resize(edit @total, granted, @ledger.granted)
  @wake_waiters()
  size
}

internal fn Broker.record_spill(edit self, id: JobId, bytes: Size) {
  job = @position(id)
  reports.count_spill(edit @jobs[job].usage, bytes)
  reports.count_spill(edit @total, bytes)
}

internal fn Broker.job_report(self, id: JobId) -> JobReport { @describe(@position(id)) }

internal fn Broker.report(self) -> Report {
  jobs = List.filled_by(@jobs.size, job => @describe(job))
  Report { budget: @ledger.budget, granted: @ledger.granted, jobs, total: @total }
}

fn Broker.describe(self, job: Size) -> JobReport {
  account = @ledger.accounts[job]
  JobReport {
    name: @jobs[job].name,
    minimum: account.costs.minimum(),
    pages: account.held,
    target: account.target,
    is_waiting: account.request is not :idle,
    usage: @jobs[job].usage,
  }
}

fn Broker.wake_waiters(self) {
  for job, account in @ledger.accounts {
    if account.request is not :idle and @ledger.news(job) is not :nothing {
      @jobs[job].id.signal.wake_all()
    }
  }
}

fn Broker.find(self, id: JobId) -> Size? {
  job = @jobs.partition_point(other => other.id.serial < id.serial)
  if job < @jobs.size and @jobs[job].id == id { job } else { none }
}

fn Broker.position(self, id: JobId) -> Size {
  @find(id) else panic("a lease was used under another broker than the one that gave it")
}
