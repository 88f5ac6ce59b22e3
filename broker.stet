// A memory broker that lends spare pages to running threads and asks for them back.
//
// Provide `Memory` around the threads, and run each job inside `with_lease`. The job works in its
// lease's pages, and calls `safe_point` whenever it could stand to have more or fewer of them.

pub module

part cuts, leases, minimums, pages, stages, state

import tasks
import ./core/blocks { Blocks }
import ./core/costs
import ./core/footprint { Footprint }
import ./core/ledger { Ledger }
import ./core/reports
import ./core/rooms { Rooms }
import ./core/serials { out_of_serials, serial_after }

pub type PageSize = blocks.PageSize
pub type Cost = costs.Cost
pub type CostTable = costs.CostTable
pub type NotLarger = costs.NotLarger
pub type OverBudget = ledger.OverBudget
pub type WouldDeadlock = ledger.WouldDeadlock
pub type UnmetCut = ledger.UnmetCut
pub type NoRoom = rooms.NoRoom
pub type Usage = reports.Usage
pub type JobReport = reports.JobReport
pub type Report = reports.Report

pub locked port Memory = Broker

// Returns a broker that lends at most `budget` pages of `page_size` bytes, until `set_budget`
// changes that. Pages are allocated when they're lent, and freed when they're returned.
pub fn new(budget: Size, page_size: PageSize = 64 << 10) -> Broker uses tasks {
  Broker {
    page_size,
    rooms: Rooms.new(budget),
    ledger: Ledger.new(budget),
    cut_done: tasks.Notify.new(),
  }
}

// Asks for a new budget. The goal is that, less the room of any stages. It never waits. A rise
// counts at once, and a cut as jobs return pages at their safe points. Running jobs keep their
// minimums, and a job that's waiting for one that's above the goal fails with `OverBudget`.
pub fn set_budget(budget: Size) uses Memory, tasks {
  claim Memory.set_budget(budget) returned _

  Memory.set_budget(budget)
}

// Returns what each job holds at this moment, and the totals so far.
pub fn report() -> Report uses Memory { Memory.report() }
