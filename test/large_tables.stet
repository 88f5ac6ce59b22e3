// Plans are made under the broker's lock, where a slow one holds up every job's safe points. So
// even with a row for each of 100,000 sizes, a plan has to be quick, whatever the tables' shapes.
import io
import random
import tasks
import ../core/costs { Cost, CostTable }
import ../core/planner { Bid }

const sizes = 100_000

// A plan takes some tens of milliseconds. One that's quadratic in the rows takes half a minute.
const limits = tasks.Limits { cpu: :total(3s) }

type Shape = straight | diminishing | steep | accelerating | sawtooth | noisy

fn main() -> u8 {
  for first in Shape.all {
    for second in Shape.all {
      tables = [first.costs(), second.costs()]
      tasks.isolated(limits, () => plan_each_way(tables)) catch e {
        return io.report(1, "failed: for {first} and {second} tables, {e}")
      }
    }
  }

  0
}

// Plans for jobs that hold nothing yet, and then with no room for newcomers of several sizes.
fn plan_each_way(tables: [CostTable]) {
  plan(tables.map(costs => Bid { costs, held: 0 }), sizes)
  for pages in [1, sizes / 2, sizes, sizes * 3 / 2] {
    newcomer = CostTable.fixed(pages)
    var bids = tables.map(costs => Bid { costs, held: sizes })
    bids.push(Bid { costs: newcomer, held: 0 })
    plan(bids, 2 * sizes)
  }
}

fn plan(bids: [Bid], budget: Size) {
  require bids.sum(bid => bid.costs.minimum()) <= budget

  if planner.plan(bids, budget).sum(row => row.pages) > budget { panic("it's over the budget") }
}

// An accelerating table stays level with a diminishing one as both grow, and with a steep one as
// both shrink. So the two jobs keep taking turns as the best choice.
fn Shape.costs(self) -> CostTable {
  var rng = random.new(1), spill = 2 * sizes * sizes, larger = List<Cost>()
  minimum = Cost { pages: 0, spill }
  for pages in 1..=sizes {
    spill -= match self {
      :straight => sizes / 2
      :diminishing => sizes + 1 - pages
      :steep => 2 * sizes - pages
      :accelerating => 2 * pages - 1
      :sawtooth => 1 + pages * 300 % sizes
      :noisy => 1 + rng.below(sizes)
    }

    larger.push(Cost { pages, spill })
  }

  CostTable.new(minimum, larger) catch e { panic("{e}") }
}
