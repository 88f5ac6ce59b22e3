import random
import ./helpers { Sketch, any_sketch, table_of }

fn sizes(tables: [CostTable], held: [Size], capacity: Size) -> List<Size> {
  bids = List.filled_by(tables.size, job => Bid { costs: tables[job], held: held[job] })
  plan(bids, capacity).map(row => row.pages)
}

test "spare pages go to the job that saves the most per page" {
  shallow = table_of([(1, 90), (5, 50), (9, 10)])
  steep = table_of([(1, 500), (5, 100), (9, 90)])
  expect sizes([shallow, steep], [0, 0], 6) == [1, 5]
  expect sizes([shallow, steep], [0, 0], 14) == [9, 5]
  expect sizes([shallow, steep], [0, 0], 99) == [9, 9]
}

test "room for a newcomer comes from the job that would spill the least" {
  shallow = table_of([(1, 40), (5, 0)])
  steep = table_of([(1, 400), (5, 0)])
  expect sizes([steep, shallow, CostTable.fixed(3)], [5, 5, 0], 10) == [5, 1, 3]
}

test "one page for a newcomer doesn't cost a large job all of its loan" {
  small = table_of([(0, 2000), (1, 0)])
  large = table_of([(0, 1_000_000), (1000, 0)])
  tables = [small, large, large, CostTable.fixed(1)]
  expect sizes(tables, [1, 1000, 1000, 0], 2001) == [0, 1000, 1000, 1]
}

test "a series of recalls ends where it's cheapest, and takes no more than it needs" {
  cheap = table_of([(0, 10), (1, 0)])
  cliff = table_of([(0, 60), (5, 45), (6, 30), (7, 0)])
  dear = table_of([(0, 25), (1, 0)])
  bids = [
    Bid { costs: cheap, held: 1 },
    Bid { costs: cliff, held: 7 },
    Bid { costs: dear, held: 1 },
  ]
  expect recall_by_steps(bids[..2], short: 2).map(row => row.pages) == [0, 6]
  expect recall_by_steps(bids, short: 2).map(row => row.pages) == [0, 7, 0]
  expect recall_by_steps(bids, short: 7).map(row => row.pages) == [1, 0, 1]
}

test "a poor step is taken if it leads to a good one" {
  cliff = table_of([(1, 1000), (5, 999), (9, 0)])
  slope = table_of([(1, 200), (5, 100), (9, 0)])
  expect sizes([slope, cliff], [0, 0], 10) == [1, 9]
}

test "a small saving doesn't crowd out a large one" {
  small = table_of([(0, 20), (1, 0)])
  large = table_of([(0, 1000), (100, 0)])
  expect sizes([small, large], [0, 0], 100) == [0, 100]
}

test "pages don't move between jobs that would do equally well with them" {
  twin = table_of([(1, 80), (5, 40), (9, 0)])
  expect sizes([twin, twin], [1, 9], 10) == [1, 9]
  expect sizes([twin, twin, CostTable.fixed(4)], [1, 9, 0], 10) == [1, 5, 4]

  wide = table_of([(0, 40), (4, 0)])
  narrow = table_of([(0, 40), (2, 0)])
  expect sizes([wide, narrow], [4, 0], 4) == [4, 0]
}

test "of two jobs that would lose as much by a recall, the later one gets it" {
  twin = table_of([(1, 80), (5, 40), (9, 0)])
  expect sizes([twin, twin, CostTable.fixed(4)], [9, 9, 0], 18) == [9, 5, 4]
  expect sizes([twin, twin, CostTable.fixed(8)], [9, 5, 0], 14) == [5, 1, 8]
}

test "the largest sizes and costs are compared exactly" {
  most = Size.largest()
  better = table_of([(0, most), (most, 0)])
  worse = table_of([(0, most), (most, 1)])
  expect sizes([worse, better], [0, 0], most) == [0, most]
  expect sizes(List.filled(300, worse), List.filled(300, 0), most).sum() == most
}

test "no jobs need no pages" { expect sizes([], [], 0).is_empty() }

type Spare = Int where 0 <= it <= 40
type Jobs = List<(Sketch, Spare)> where it.size <= 4

// Marginal benefit as it's defined: try every larger row of every job, and take the best that fits.
fn plain_lending(bids: [Bid], spare: Int) -> List<Cost> {
  var rows = bids.map(bid => bid.costs.rows[0]), left = spare
  loop {
    var moves = List<(F64, Bool, Int, Int, Int)>()
    for job, bid in bids {
      for row in bid.costs.rows {
        added = row.pages - rows[job].pages
        if 0 < added <= left and (bid.can_grow or row.pages <= bid.held) {
          cost_per_page = F64(row.spill - rows[job].spill) / F64(added)
          moves.push((cost_per_page, row.pages > bid.held, job, row.pages, row.spill))
        }
      }
    }

    (_, _, job, pages, spill) = moves.min_by(move => move) else return rows
    left -= pages - rows[job].pages
    rows[job] = Cost { pages, spill }
  }
}

test "lending agrees with the plain version" (jobs: Jobs, spare: Spare) {
  tables = jobs.map(((sketch, _)) => sketch.costs())
  bids = List.filled_by(jobs.size, job => Bid { costs: tables[job], held: jobs[job].1 })
  var rows = tables.map(costs => costs.rows[0])
  capacity = total_pages(rows) + spare
  _ = lend_spare(bids, edit rows, capacity)
  expect rows == plain_lending(bids, spare)
}

// The heap of candidates is several levels deep here, and many steps tie.
test "lending agrees with the plain version for dozens of jobs" (seed: u64) {
  var rng = random.new(seed)
  tables = List.filled_by(5 + rng.below(40), _ => any_sketch(edit rng).costs())
  bids = List.filled_by(tables.size, job => Bid {
    costs: tables[job],
    held: rng.below(20),
    can_grow: rng.below(4) > 0,
  })

  spare = rng.below(tables.size * 10)
  var rows = tables.map(costs => costs.rows[0])
  capacity = total_pages(rows) + spare
  _ = lend_spare(bids, edit rows, capacity)
  expect rows == plain_lending(bids, spare)
}

// Tries every combination of rows.
fn best_saving(tables: [CostTable], spare: Int) -> Int {
  costs = tables.first() else return 0
  var best = 0
  for row in costs.rows {
    left = spare - (row.pages - costs.minimum())
    if left >= 0 {
      best = max(best, costs.rows[0].spill - row.spill + best_saving(tables[1..], left))
    }
  }

  best
}

test "a plan saves at least half of what any could, and only shrinks a job for a reason" (
  jobs: Jobs,
  spare: Spare,
) {
  tables = jobs.map(((sketch, _)) => sketch.costs())
  bids = List.filled_by(jobs.size, job => Bid { costs: tables[job], held: jobs[job].1 })
  capacity = tables.sum(costs => costs.minimum()) + spare
  rows = plan(bids, capacity)
  expect rows.sum(row => row.pages) <= capacity
  for job, row in rows { expect tables[job].rows.has(row) }

  spill = rows.sum(row => row.spill)
  expect 2 * (tables.sum(costs => costs.rows[0].spill) - spill) >= best_saving(tables, spare)
  expect spill <= plain_lending(bids, spare).sum(row => row.spill)

  before = bids.map(bid => bid.costs.row_within(bid.held))
  for job, row in rows {
    if row.pages < before[job].pages {
      expect before.sum(kept => kept.pages) > capacity or spill < before.sum(kept => kept.spill)
    }
  }
}

// Sizes and savings vary by orders of magnitude, so the best use per page is often not the best.
fn any_uneven_table(edit rng: random.Rng) -> CostTable {
  var pairs: List<(Size, Size)> = [(rng.below(3), 1 << 20)]
  for _ in 0..1 + rng.below(3) {
    (pages, spill) = pairs[pairs.size - 1]
    added = 1 + rng.below(1 << rng.below(7))
    pairs.push((pages + added, spill - added * (1 + rng.below(20))))
  }

  table_of(pairs)
}

// The least that could be spilled by only taking pages back, from any number of jobs.
fn least_spill_by_recalls(bids: [Bid], capacity: Int) -> Int? {
  bid = bids.first() else return if capacity >= 0 { 0 } else { none }
  bid.costs.rows
    .filter(row => row.pages <= max(bid.held, bid.costs.minimum()))
    .filter_map(row => row.spill + try least_spill_by_recalls(bids[1..], capacity - row.pages))
    .min()
}

test "making room adds at most twice the spill that the best choice of recalls would" (seed: u64) {
  var rng = random.new(seed)
  for _ in 0..20 {
    var tables = List.filled_by(1 + rng.below(6), _ => any_uneven_table(edit rng))
    var used = tables.map(costs => costs.rows[1 + rng.below(costs.rows.size - 1)])
    capacity = used.sum(row => row.pages)
    spill_before = used.sum(row => row.spill)

    lent = capacity - tables.sum(costs => costs.minimum())
    tables.push(CostTable.fixed(1 + rng.below(min(lent, 1 << rng.below(8)))))
    used.push(Cost { pages: 0, spill: 0 })
    bids = List.filled_by(tables.size, job => Bid { costs: tables[job], held: used[job].pages })

    least = try least_spill_by_recalls(bids, capacity)
    expect plan(bids, capacity).sum(row => row.spill) - spill_before <= 2 * (least - spill_before)

    // The plan's other starts could hide a slip in the one that's meant to ensure that.
    rows = recall_by_steps(bids, short: tables[tables.size - 1].minimum())
    expect rows.sum(row => row.pages) <= capacity
    expect rows.sum(row => row.spill) - spill_before <= 2 * (least - spill_before)
  }
}
