// What a job tells the broker about itself: the sizes that it can run at, and the cost of each.

// With this many pages from now on, the job expects to write this many more bytes to disk.
pub data Cost { pages: Size, spill: Size }

// The first row is the job's minimum. Each later row is larger than the one before, and cheaper.
pub type CostTable { pub readonly rows: List<Cost> }
  claim @rows.size > 0
  claim every i in 0..@rows.size {
    every j in 0..i {
      @rows[j].pages < @rows[i].pages and @rows[j].spill > @rows[i].spill
    }
  }

// Makes a table from the job's minimum and its costs at larger sizes, in any order. A size that
// saves nothing over a smaller one is left out, and a size that's listed twice gets the lower cost.
pub fn CostTable.new(minimum: Cost, larger: [Cost] = []) -> CostTable fails NotLarger {
  claim fails == larger.any(row => row.pages <= minimum.pages)
  claim if succeeds { result.rows[0] == minimum }

  if larger.first_where(row => row.pages <= minimum.pages) is some(row) {
    fail NotLarger { pages: row.pages, minimum: minimum.pages }
  }

  var rows: List<Cost> = [minimum]
  for row in larger.sorted_by(cost => (cost.pages, cost.spill)) { push_if_useful(edit rows, row) }

  CostTable { rows }
}

// Makes a table from a formula, by trying sizes from `minimum` to `most` that grow by an eighth.
pub fn CostTable.sampled(minimum: Size, most: Size, spill_at: fn(Size) -> Size) -> CostTable {
  claim result.minimum() == minimum

  var rows: List<Cost> = [Cost { pages: minimum, spill: spill_at(minimum) }], pages = minimum
  while pages < most {
    pages = min(pages + max(pages / 8, 1), most)
    push_if_useful(edit rows, Cost { pages, spill: spill_at(pages) })
  }

  CostTable { rows }
}

// The table of a job that needs exactly this many pages, and has no use for more.
pub fn CostTable.fixed(pages: Size) -> CostTable {
  claim result.minimum() == pages and result.rows.size == 1

  CostTable { rows: [Cost { pages, spill: 0 }] }
}

fn push_if_useful(edit rows: List<Cost>, row: Cost) {
  require rows.size > 0

  last = rows[rows.size - 1]
  if row.pages > last.pages and row.spill < last.spill { rows.push(row) }
}

pub fn CostTable.minimum(self) -> Size {
  claim @rows.any(row => row.pages == result) and @rows.all(row => row.pages >= result)

  @rows[0].pages
}

// Returns the largest size that saves anything, or else the minimum.
internal fn CostTable.largest(self) -> Size {
  claim @rows.any(row => row.pages == result) and @rows.all(row => row.pages <= result)

  @rows[@rows.size - 1].pages
}

// Returns the largest row that fits in `pages`, or the minimum's if none does.
pub fn CostTable.row_within(self, pages: Int) -> Cost {
  claim @rows.has(result) and result.pages >= @minimum()
  claim result.pages <= max(pages, @minimum())
  claim every row in @rows {
    if row.pages <= pages { row.pages <= result.pages and row.spill >= result.spill }
  }

  @rows[max(@rows.partition_point(row => row.pages <= pages) - 1, 0)]
}

// One of a table's larger sizes wasn't above its minimum.
pub data NotLarger { pages: Size, minimum: Size }

NotLarger is Shown {
  fn text(self) -> Text {
    "a cost at {@pages} pages isn't above the minimum of {@minimum}"
  }
}
