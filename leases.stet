// A job's lease, from its start to its end, and its safe points.
part of broker

// A job's standing with the broker.
pub unique type Lease { pub pages: Pages }

unique type Membership { id: JobId } cleanup Memory.leave(id)

// Waits until the job has its minimum, and then runs `work`. Its pages go back however that ends.
// It fails without running `work` if the minimum is over the budget, even by a cut while it waits,
// or if the wait is canceled. After `max_wait` it fails with `:timed_out`, and that limit has no
// effect on `work`. `name` is for reports.
pub fn with_lease<R: Owned, E>(
  take table: CostTable,
  name: Str = "",
  max_wait: Duration = forever,
  work: fn(edit Lease) -> R fails E,
) -> R fails E | OverBudget | tasks.CancelReason uses Memory, tasks {
  // Whether it returns or fails, a job that has joined frees all its pages, and then leaves.
  claim Memory.join never returned _
    or (last Blocks.resize(count: 0) returned _ and Memory.leave called) except [work]
  claim if succeeds or fails {
    after Memory.leave(_) returned _ { Blocks.resize never called }
  } except [work]

  // The job that leaves is one that this broker knows, whatever `work` did with its lease.
  claim Memory.join never returned _
    or (last Memory.leave(id) returned _ and Memory.is_waiting(id) returned _) except [work]

  page_size = Memory.bytes_per_page()
  membership = Membership { id: Memory.join(table, name) }
  var lease = Lease { pages: Pages { page_size, blocks: Blocks.new(page_size), membership } }

  result = {
    tasks.limit_waits(max_wait, () => lease.wait_to_start())
    work(edit lease)
  } catch e {
    lease.pages.free()
    fail e
  }

  lease.pages.free()
  result
}

// Answers a recall, or collects pages that are on offer. It never waits for another job.
//
// New pages are added at the end, and are full of zeros. For a recall it calls `save(pages, keep)`,
// which has to rescue whatever the job needs from page number `keep` on, and then returns those
// pages. `keep` is never below the job's minimum. If `save` fails, the job keeps all its pages.
pub fn Lease.safe_point<E>(edit self, save: fn(edit Pages, Size) fails E) fails E uses Memory {
  spec job = (old self).id()

  // It's the same job's lease afterward, even if `save` fails.
  claim @id() == job

  // `save` is told to keep what the broker's latest answer said, and just the rest are returned.
  claim before Pages.save_from(_, keep) { last Memory.news(job) returned :recall(keep) } except [
    save,
  ]
  claim before Memory.settle(id, kept) {
    id == job
      and if last Memory.news(job) returned :offer {
        kept == (old self).pages.count()
      } else {
        Pages.save_from(keep: kept) returned _
      }
  } except [save]

  // It always asks, and answers a recall or an offer.
  claim if succeeds {
    last Memory.news(job) returned news
      and (news is :nothing | :refusal(_) | :over_budget(_) | :cut_done
        or Memory.settle(job) returned _)
  } except [save]

  match @news() {
    :nothing | :refusal(_) | :over_budget(_) | :cut_done => {}
    :offer => @pages.settle(@pages.count())
    :recall(keep) => {
      @pages.save_from(keep, save)
      @pages.settle(keep)
    }
  }
}

// Whether the broker wants pages back. It's for a loop that has work to do to reach a safe point.
pub fn Lease.is_recalled(self) -> Bool uses Memory {
  claim last Memory.news(@id()) returned news and result == (news is :recall(_))

  @news() is :recall(_)
}

pub fn Lease.report(self) -> JobReport uses Memory {
  stop_on_misuse(() => Memory.job_report(@id()))
}

fn Lease.wait_for_news(self) -> News fails tasks.CancelReason {
  wait_until(@id().signal, () => @news() is not :nothing)
  @news()
}

fn wait_until(signal: tasks.Notify, test: nonblocking fn() -> Bool) fails tasks.CancelReason {
  if not signal.wait_until(test) {
    fail tasks.cancel_reason() else panic("a wait with no time limit only ends by a cancel")
  }
}

fn Lease.news(self) -> News { stop_on_misuse(() => Memory.news(@id())) }

fn Lease.is_waiting(self) -> Bool { stop_on_misuse(() => Memory.is_waiting(@id())) }

fn Lease.withdraw(self) { stop_on_misuse(() => Memory.withdraw(@id())) }

fn Lease.id(self) -> JobId { @pages.membership.id }
