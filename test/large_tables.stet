// Plans are made under the broker's lock, where a slow one holds up every job's safe points. So
// even with a row for each of 100,000 sizes, a plan has to be quick.
import broker { Cost, CostTable, Memory }
import io
import tasks

const sizes = 100_000

// The calls take some tens of milliseconds. Work that's quadratic in the rows takes half a minute.
const limits = tasks.Limits { cpu: :total(3s) }

fn main() -> u8 {
  diminishing = table_saving(pages => pages * sizes - pages * (pages - 1) / 2)
  accelerating = table_saving(pages => pages * pages)
  tasks.isolated(limits, () => {
    with Memory = broker.new(sizes, page_size: 1) {
      broker.with_lease(diminishing, _ => broker.with_lease(accelerating, _ => {}))
    }
  }) catch e {
    return io.report(1, "failed: {e}")
  }

  0
}

fn table_saving(saving: fn(Size) -> Size) -> CostTable {
  most = saving(sizes)
  rows = List.filled_by(sizes + 1, pages => Cost { pages, spill: most - saving(pages) })
  CostTable.new(rows[0], rows[1..]) catch e { panic("{e}") }
}
