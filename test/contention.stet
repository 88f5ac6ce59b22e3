// Has many real threads join, grow, shrink and leave as fast as they can. Each one marks its pages,
// so a page that two jobs held at once would show. A deadlock would keep this from ending.
// It runs once with a fixed budget, and once with one that keeps changing, whose cuts the jobs wait
// for too. In that run they also make room for stages.
import broker { CostTable, Lease, Memory, Pages }
import cores
import random
import tasks

const threads = 12
const jobs_per_thread = 300
const budget = 64

locked port Progress = Workers { finish, are_done }

type Workers { left: Size }

fn Workers.finish(edit self) { @left -= 1 }

fn Workers.are_done(self) -> Bool { @left == 0 }

fn main() {
  run(is_changing: false)
  run(is_changing: true)
}

fn run(is_changing: Bool) {
  with Memory = broker.new(budget, page_size: 64), Progress = Workers { left: threads } {
    cores.each(threads + if is_changing { 2 } else { 0 }, thread => {
      var rng = random.new(u64(thread))
      if thread == threads { return change_budget(edit rng) }
      if thread > threads { return watch_cuts() }
      var left = jobs_per_thread
      while left > 0 {
        broker.with_lease(
          any_table(edit rng),
          lease => work(edit lease, edit rng, u8(thread + 1), is_changing),
        ) catch broker.OverBudget(error) {
          check_cut(error, is_changing)
          continue
        }

        left -= 1
      }

      Progress.finish()
    })

    broker.set_budget(budget)
    report = broker.report()
    if report.goal != budget { panic("a stage's room didn't come back") }
    Console.print("{report}")
    if report.granted != 0 or report.total.peak_pages > budget { panic("the books are wrong") }
  }
}

// No other thread sets the budget, so the pages have to stay within a goal once they've come to it.
fn change_budget(edit rng: random.Rng) {
  while not Progress.are_done() {
    goal = rng.below(budget + 1)
    broker.set_budget(goal)
    if rng.below(4) == 0 { continue }
    broker.wait_for_cut()
    _ = tasks.sleep(100us)
    if broker.report().granted > goal { panic("the pages held are over a cut that was done") }
  }
}

fn watch_cuts() {
  while not Progress.are_done() and tasks.sleep(100us) is :woke { broker.wait_for_cut() }
}

fn check_cut(error: broker.OverBudget, is_changing: Bool) {
  if not is_changing or error.minimum <= error.budget {
    panic("a minimum that fits was turned down")
  }
}

fn work(edit lease: Lease, edit rng: random.Rng, mark: u8, is_changing: Bool) {
  var minimum = lease.report().minimum, marked = 0
  for _ in 0..20 {
    if rng.below(4) == 0 {
      costs = any_table(edit rng)
      {
        lease.declare(costs, (_, keep) => { marked = min(marked, keep) })
        minimum = costs.minimum()
      } catch e {
        match e {
          broker.WouldDeadlock(_) => {}
          broker.OverBudget(error) => check_cut(error, is_changing)
          tasks.CancelReason(reason) => fail reason
        }
      }
    } else if is_changing and rng.below(4) == 0 {
      lease.wait_for_cut((_, keep) => {
        marked = min(marked, keep)
      }) catch broker.WouldDeadlock(_) {}
    } else if is_changing and rng.below(8) == 0 {
      room = rng.below(budget / 2)
      lease.with_room(
        room,
        (_, keep) => { marked = min(marked, keep) },
        _ => {
          if broker.report().granted + room > budget { panic("jobs hold a stage's room") }
        },
      ) catch broker.WouldDeadlock(_) | broker.NoRoom(_) {}
    } else {
      lease.safe_point((_, keep) => { marked = min(marked, keep) })
    }

    if lease.pages.count() < minimum { panic("a job is below its minimum") }
    check_and_mark(edit lease.pages, marked, mark)
    marked = lease.pages.count()
  }
}

fn check_and_mark(edit pages: Pages, marked: Size, mark: u8) {
  for number in 0..pages.count() {
    expected = if number < marked { mark } else { 0 }
    if pages.at(number).any(byte => byte != expected) { panic("a page has the wrong contents") }
    pages.at(number).fill(mark)
  }
}

// Most minimums are small, and some are up to the whole budget.
fn any_table(edit rng: random.Rng) -> CostTable {
  minimum = rng.below(if rng.below(8) == 0 { budget + 1 } else { 8 })
  weight = rng.below(1_000_000)
  CostTable.sampled(minimum, budget, pages => weight / (pages + 1))
}
