// What the threads share: the ledger, the pages that nobody holds, and a way to wake each job.
// Each method runs under one lock, so none of them allocates or clears a page.
part of broker

pub type PageSize = Size where it > 0
type Page = List<u8>

// Callers have no use for this. It's public only because it's in the signature of an operation.
pub type News = ledger.News

// Serial numbers rise in the order of joining. No two jobs have the same signal, even under
// different brokers.
data JobId { serial: Int, signal: tasks.Notify }

// After a safe point, a job should have `size` pages. It adds the `used` ones, and makes the rest.
data Delivery { size: Size, used: List<Page> }

// `jobs` is in the same order as the ledger's accounts.
pub port type Broker {
  page_size: PageSize,
  ledger: Ledger,
  jobs: List<JobId> = [],
  idle: List<Page> = [],
  next_serial: Int = 0,
}

internal fn Broker.bytes_per_page(self) -> PageSize { @page_size }

internal fn Broker.join(edit self, take costs: CostTable) -> JobId fails OverBudget uses tasks {
  @ledger.join(costs)
  id = JobId { serial: @next_serial, signal: tasks.Notify.new() }
  @next_serial += 1
  @jobs.push(id)
  @wake_waiters()
  id
}

internal fn Broker.declare(edit self, id: JobId, take costs: CostTable) fails OverBudget
    uses tasks {
  @ledger.declare(@position(id), costs)
  @wake_waiters()
}

internal fn Broker.withdraw(edit self, id: JobId) uses tasks {
  @ledger.withdraw(@position(id))
  @wake_waiters()
}

// This is a cleanup, which may run twice.
internal fn Broker.leave(edit self, id: JobId) uses tasks {
  job = @find(id) else return
  _ = @jobs.remove(job)
  @ledger.leave(job)
  @wake_waiters()
}

internal fn Broker.news(self, id: JobId) -> News { @ledger.news(@position(id)) }

internal fn Broker.is_waiting(self, id: JobId) -> Bool {
  @ledger.accounts[@position(id)].request is not :idle
}

// A job's safe point. It has `kept` pages left, and hands in the others that it held.
internal fn Broker.settle(edit self, id: JobId, kept: Size, take returned: List<Page>) -> Delivery
    uses tasks {
  job = @position(id)
  @recycle(returned)
  @ledger.settle(job, kept)
  @wake_waiters()

  // A page is only made when none is idle, so there are never more than the budget.
  size = @ledger.accounts[job].held
  Delivery { size, used: @idle.split_off(max(@idle.size - (size - kept), 0)) }
}

internal fn Broker.recycle(edit self, take pages: List<Page>) { @idle.append(pages) }

fn Broker.wake_waiters(self) {
  for job, account in @ledger.accounts {
    if account.request is not :idle and @ledger.news(job) is not :nothing {
      @jobs[job].signal.wake_all()
    }
  }
}

fn Broker.find(self, id: JobId) -> Size? {
  job = @jobs.partition_point(other => other.serial < id.serial)
  if job < @jobs.size and @jobs[job] == id { job } else { none }
}

fn Broker.position(self, id: JobId) -> Size {
  @find(id) else panic("a lease was used under another broker than the one that gave it")
}
