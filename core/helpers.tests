import ./costs { Cost, CostTable }

// Makes a table from (pages, spill) pairs, of which the first is the minimum.
pub fn table_of(pairs: [(Size, Size)]) -> CostTable {
  rows = pairs.map(((pages, spill)) => Cost { pages, spill })
  CostTable.new(rows[0], rows[1..]) catch e { panic("{e}") }
}
