import ./helpers { table_of }

test "a table keeps only the sizes that save something, in order" {
  costs = table_of([(2, 90), (9, 10), (4, 90), (6, 50), (6, 40), (7, 60), (12, 10)])
  expect costs.rows == table_of([(2, 90), (6, 40), (9, 10)]).rows
  expect costs.rows.size == 3 and costs.minimum() == 2
}

test "a larger size has to be above the minimum" {
  pages = each(3, 4)
  expect CostTable.new(Cost { pages: 4, spill: 9 }, [Cost { pages, spill: 0 }]) fails NotLarger {
    minimum: 4,
    ..,
  }
}

test "a size costs as little as the best listed size that fits in it" (
  spill: u8,
  larger: List<(u8, u8)>,
  pages: u8,
) {
  listed = larger.map(((size, cost)) => Cost { pages: Int(size) + 1, spill: cost })
  costs = CostTable.new(Cost { pages: 0, spill }, listed)
  var best = Int(spill)
  for row in listed {
    if row.pages <= pages { best = min(best, row.spill) }
  }

  expect costs.row_within(pages).spill == best
}
