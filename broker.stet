// A memory broker that lends spare pages to running threads and asks for them back.
//
// Provide `Memory` around the threads, and run each job inside `with_lease`. The job works in its
// lease's pages, and calls `safe_point` whenever it could stand to have more or fewer of them.

pub module

part cuts, stages, state

import tasks
import ./core/blocks { Blocks }
import ./core/costs
import ./core/footprint { Footprint }
import ./core/ledger { Ledger }
import ./core/reports
import ./core/rooms { Rooms }
import ./core/serials { out_of_serials, serial_after }

pub type PageSize = blocks.PageSize
pub type Cost = costs.Cost
pub type CostTable = costs.CostTable
pub type NotLarger = costs.NotLarger
pub type OverBudget = ledger.OverBudget
pub type WouldDeadlock = ledger.WouldDeadlock
pub type UnmetCut = ledger.UnmetCut
pub type NoRoom = rooms.NoRoom
pub type Usage = reports.Usage
pub type JobReport = reports.JobReport
pub type Report = reports.Report

pub locked port Memory = Broker

// Returns a broker that lends at most `budget` pages of `page_size` bytes, until `set_budget`
// changes that. Pages are allocated when they're lent, and freed when they're returned.
pub fn new(budget: Size, page_size: PageSize = 64 << 10) -> Broker uses tasks {
  Broker {
    page_size,
    rooms: Rooms.new(budget),
    ledger: Ledger.new(budget),
    cut_done: tasks.Notify.new(),
  }
}

// Waits until the job has its minimum, and then runs `work`. Its pages go back however that ends.
// It fails without running `work` if the minimum is over the budget, even by a cut while it waits,
// or if the wait is canceled. After `max_wait` it fails with `:timed_out`, and that limit has no
// effect on `work`. `name` is for reports.
pub fn with_lease<R: Owned, E>(
  take table: CostTable,
  name: Str = "",
  max_wait: Duration = forever,
  work: fn(edit Lease) -> R fails E,
) -> R fails E | OverBudget | tasks.CancelReason uses Memory, tasks {
  // Whether it returns or fails, a job that has joined frees all its pages, and then leaves.
  claim Memory.join never returned _
    or (last Blocks.resize(count: 0) returned _ and Memory.leave called) except [work]
  claim if succeeds or fails {
    after Memory.leave(_) returned _ { Blocks.resize never called }
  } except [work]

  // The job that leaves is one that this broker knows, whatever `work` did with its lease.
  claim Memory.join never returned _
    or (last Memory.leave(id) returned _ and Memory.is_waiting(id) returned _) except [work]

  page_size = Memory.bytes_per_page()
  membership = Membership { id: Memory.join(table, name) }
  var lease = Lease { pages: Pages { page_size, blocks: Blocks.new(page_size), membership } }

  result = {
    tasks.limit_waits(max_wait, () => lease.wait_to_start())
    work(edit lease)
  } catch e {
    lease.pages.free()
    fail e
  }

  lease.pages.free()
  result
}

// Asks for a new budget. The goal is that, less the room of any stages. It never waits. A rise
// counts at once, and a cut as jobs return pages at their safe points. Running jobs keep their
// minimums, and a job that's waiting for one that's above the goal fails with `OverBudget`.
pub fn set_budget(budget: Size) uses Memory, tasks {
  claim Memory.set_budget(budget) returned _

  Memory.set_budget(budget)
}

// Returns what each job holds at this moment, and the totals so far.
pub fn report() -> Report uses Memory { Memory.report() }

// A job's standing with the broker.
pub unique type Lease { pub pages: Pages }

// The pages that a job holds, numbered from 0. It can only borrow their bytes, so it has no way to
// touch a page that it has returned.
pub unique type Pages { pub readonly page_size: PageSize, blocks: Blocks, membership: Membership }
  claim @page_size == @blocks.page_size()
  claim every method except [at, save_from, settle, free] { @count() == old @count() }

// So a job has as many pages as the broker last said that it holds, or fewer while it settles.
claim never uses Blocks.resize except [Pages.settle, Pages.free]
claim never uses Memory.settle except [Pages.settle]
claim never uses Blocks.new except [with_lease]
claim never uses Pages.free except [with_lease]

unique type Membership { id: JobId } cleanup Memory.leave(id)

// Answers a recall, or collects pages that are on offer. It never waits for another job.
//
// New pages are added at the end, and are full of zeros. For a recall it calls `save(pages, keep)`,
// which has to rescue whatever the job needs from page number `keep` on, and then returns those
// pages. `keep` is never below the job's minimum. If `save` fails, the job keeps all its pages.
pub fn Lease.safe_point<E>(edit self, save: fn(edit Pages, Size) fails E) fails E uses Memory {
  spec job = (old self).id()

  // It's the same job's lease afterward, even if `save` fails.
  claim @id() == job

  // `save` is told to keep what the broker's latest answer said, and just the rest are returned.
  claim before Pages.save_from(_, keep) { last Memory.news(job) returned :recall(keep) } except [
    save,
  ]
  claim before Memory.settle(id, kept) {
    id == job
      and if last Memory.news(job) returned :offer {
        kept == (old self).pages.count()
      } else {
        Pages.save_from(keep: kept) returned _
      }
  } except [save]

  // It always asks, and answers a recall or an offer.
  claim if succeeds {
    last Memory.news(job) returned news
      and (news is :nothing | :refusal(_) | :over_budget(_) | :cut_done
        or Memory.settle(job) returned _)
  } except [save]

  match @news() {
    :nothing | :refusal(_) | :over_budget(_) | :cut_done => {}
    :offer => @pages.settle(@pages.count())
    :recall(keep) => {
      @pages.save_from(keep, save)
      @pages.settle(keep)
    }
  }
}

// Whether the broker wants pages back. It's for a loop that has work to do to reach a safe point.
pub fn Lease.is_recalled(self) -> Bool uses Memory {
  claim last Memory.news(@id()) returned news and result == (news is :recall(_))

  @news() is :recall(_)
}

pub fn Lease.report(self) -> JobReport uses Memory {
  stop_on_misuse(() => Memory.job_report(@id()))
}

// Replaces the job's table, as its work shrinks or it learns more. This is a safe point, so `save`
// may be called, as often as pages are recalled.
//
// If the table has a larger minimum, this waits until the job holds that many pages, and they stay
// its own until it declares a smaller one. If this fails before then, the old table stays in force.
// Any other table is never over the budget, and is in force at once, even if `save` then fails.
pub fn Lease.declare<E>(edit self, take table: CostTable, save: fn(edit Pages, Size) fails E)
    fails E | OverBudget | WouldDeadlock | tasks.CancelReason uses Memory, tasks {
  spec job = (old self).id()

  // However this ends, it doesn't leave the job waiting on the books.
  claim if succeeds {
    Memory.declare(job, old table) returned _ and last Memory.is_waiting(job) returned false
  } else {
    Memory.declare never returned _ or Memory.withdraw(job) returned _
  } except [save]

  // The closure for `stop_on_misuse` would have to copy the table.
  Memory.declare(@id(), table) catch Misuse(misuse) { misuse.stop() }
  @wait_for_minimum(save) catch e {
    @withdraw()
    fail e
  }
}

// A waiting job is woken for a recall too, since the job that it's waiting for may need those
// pages.
fn Lease.wait_for_minimum<E>(edit self, save: fn(edit Pages, Size) fails E)
    fails E | OverBudget | WouldDeadlock | tasks.CancelReason {
  claim if succeeds { last Memory.is_waiting(@id()) returned false } except [save]
  claim @id() == (old self).id()

  loop {
    @safe_point(save)
    if not @is_waiting() { return }
    match @wait_for_news() {
      :refusal(error) => fail error
      :over_budget(error) => fail error
      :nothing | :recall(_) | :offer | :cut_done => {}
    }
  }
}

// A job that hasn't started holds nothing, so it's never recalled, or refused for a deadlock.
fn Lease.wait_to_start(edit self) fails OverBudget | tasks.CancelReason {
  claim if succeeds { last Memory.is_waiting(@id()) returned false }

  while @is_waiting() {
    if @wait_for_news() is :over_budget(error) { fail error }
    @pages.settle(0)
  }
}

fn Lease.wait_for_news(self) -> News fails tasks.CancelReason {
  wait_until(@id().signal, () => @news() is not :nothing)
  @news()
}

fn wait_until(signal: tasks.Notify, test: nonblocking fn() -> Bool) fails tasks.CancelReason {
  if not signal.wait_until(test) {
    fail tasks.cancel_reason() else panic("a wait with no time limit only ends by a cancel")
  }
}

fn Lease.news(self) -> News { stop_on_misuse(() => Memory.news(@id())) }

fn Lease.is_waiting(self) -> Bool { stop_on_misuse(() => Memory.is_waiting(@id())) }

fn Lease.withdraw(self) { stop_on_misuse(() => Memory.withdraw(@id())) }

fn Lease.id(self) -> JobId { @pages.membership.id }

pub fn Pages.count(self) -> Size { @blocks.count }

// What a page holds, for claims.
pub spec fn Pages.page(self, number: Int) -> [u8] { @blocks.page(number) }

// Returns a page's bytes, to read or to change.
pub fn Pages.at(self, number: Size) -> edit [u8] {
  require number < @count()

  @blocks.at(number)
}

// Exchanges two pages' numbers. Use it in `save` to choose which pages go. It only copies pages of
// up to 4 KiB. A larger one may be copied once at a recall, if it's kept in place of another.
pub fn Pages.swap(edit self, a: Size, b: Size) {
  require a < @count(), b < @count()
  claim @page(a) == (old self).page(b) and @page(b) == (old self).page(a)
  claim every other in 0..@count() {
    other == a or other == b or @page(other) == (old self).page(other)
  }

  @blocks.swap(a, b)
}

// Adds to the bytes that reports show this job has written to disk for lack of memory.
pub fn Pages.record_spill(self, bytes: Size) uses Memory {
  stop_on_misuse(() => Memory.record_spill(@membership.id, bytes))
}

fn Pages.save_from<E>(edit self, keep: Size, save: fn(edit Pages, Size) fails E) fails E {
  claim @membership.id == old @membership.id

  id = @membership.id
  save(edit self, keep) catch e {
    @check_owner(id)
    fail e
  }

  @check_owner(id)
}

fn Pages.check_owner(self, id: JobId) {
  if @membership.id != id { panic("`save` exchanged its pages for another lease's") }
}

// Pages are freed before the broker hears of it, since another job may allocate its own at once. If
// the recall has been dropped meanwhile, they come back as zeros.
fn Pages.settle(edit self, keep: Size) {
  claim before Memory.settle(_, kept) { last Blocks.resize(count: kept) returned _ }
  claim last Memory.settle(id, kept) returned held
    and id == @membership.id
    and kept == keep
    and @count() == held

  claim every number in 0..@count() {
    @page(number)
      == if number < min(keep, old @count()) {
        (old self).page(number)
      } else {
        repeated_byte(0, @page_size)
      }
  }

  @blocks.resize(keep)
  held = stop_on_misuse(() => Memory.settle(@membership.id, keep))
  @blocks.resize(held)
}

// This comes before the job leaves, for the same reason. After a panic, the runtime frees the pages
// before it runs the cleanup.
fn Pages.free(edit self) {
  // `work` may have exchanged its pages for another broker's, which `leave` would quietly ignore.
  _ = stop_on_misuse(() => Memory.is_waiting(@membership.id))
  @blocks.resize(0)
}
