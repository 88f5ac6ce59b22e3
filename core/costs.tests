import ./helpers { table_of }

test "a table keeps only the sizes that save something, in order" {
  costs = table_of([(2, 90), (9, 10), (4, 90), (6, 50), (6, 40), (7, 60), (12, 10)])
  expect costs.rows == table_of([(2, 90), (6, 40), (9, 10)]).rows
  expect costs.rows.size == 3 and costs.minimum() == 2
}

test "a larger size has to be above the minimum" {
  pages = each(3, 4)
  expect CostTable.new(Cost { pages: 4, spill: 9 }, [Cost { pages, spill: 0 }]) fails NotLarger {
    minimum: 4,
    ..,
  }
}

test "a size costs as little as the best listed size that fits in it" (
  spill: u8,
  larger: List<(u8, u8)>,
  pages: u8,
) {
  listed = larger.map(((size, cost)) => Cost { pages: Int(size) + 1, spill: cost })
  costs = CostTable.new(Cost { pages: 0, spill }, listed)
  var best = Int(spill)
  for row in listed {
    if row.pages <= pages { best = min(best, row.spill) }
  }

  expect costs.row_within(pages).spill == best
}

test "a sampled table runs from the minimum to the most, in steps of an eighth" {
  costs = CostTable.sampled(14, 30, pages => 100 - pages)
  expect costs.rows.map(row => row.pages) == [14, 15, 16, 18, 20, 22, 24, 27, 30]
  expect costs.rows.all(row => row.spill == 100 - row.pages)
  expect CostTable.sampled(5, 2, _ => 7).rows == [Cost { pages: 5, spill: 7 }]
  expect CostTable.sampled(0, Size.largest(), pages => Size.largest() - pages).rows.size < 400
}
