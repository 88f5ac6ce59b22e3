// Decides how many pages each job should have. It only plans, and moves nothing.

part recalls

import ./costs { Cost, CostTable }
import ./routes { Route, Step, advantage }

// A job that can't grow is only lent pages that it holds already.
pub data Bid { costs: read CostTable, held: Size, can_grow: Bool = true }

// Returns the row that the job goes by with the pages that it has.
pub fn Bid.in_use(self) -> Cost { @costs.row_within(@held) }

pub spec fn Bid.allows(self, row: Cost) -> Bool {
  @costs.rows.has(row) and (@can_grow or row.pages <= max(@held, @costs.minimum()))
}

spec fn Bid.allows_from(self, row: Cost, start: Cost) -> Bool {
  @allows(row) and row.pages >= start.pages and row.spill <= start.spill
}

// Unless the minimums need room, the plan takes no pages that are in use, or else it spills less.
pub spec fn shrinks_for_a_reason(bids: [Bid], rows: [Cost], capacity: Int) -> Bool {
  require rows.size == bids.size

  bids.sum(bid => bid.in_use().pages) > capacity
    or (every job, bid in bids { rows[job].pages >= bid.in_use().pages })
    or rows.sum(row => row.spill) < bids.sum(bid => bid.in_use().spill)
}

// If one job could make all the room that's needed, the plan spills no more than asking it would.
pub spec fn beats_any_one_recall(bids: [Bid], rows: [Cost], capacity: Int) -> Bool {
  short = bids.sum(bid => bid.in_use().pages) - capacity
  extra = rows.sum(row => row.spill) - bids.sum(bid => bid.in_use().spill)
  every bid in bids {
    every row in bid.costs.rows {
      if 0 < short <= bid.in_use().pages - row.pages { extra <= row.spill - bid.in_use().spill }
    }
  }
}

// Returns a row of each job's table. Together they take at most `capacity` pages.
//
// Finding the cheapest rows is a knapsack problem, so this lends by marginal benefit from several
// starts, and takes the cheapest result. A tie goes to one that starts from the pages in use.
pub fn plan(bids: [Bid], capacity: Size) -> List<Cost> {
  proved require bids.sum(bid => bid.costs.minimum()) <= capacity
  claim result.size == bids.size and result.sum(row => row.pages) <= capacity
  claim every job in 0..bids.size { result[job].pages >= bids[job].costs.minimum() }
  claim every job, bid in bids { bid.allows(result[job]) }
  claim shrinks_for_a_reason(bids, result, capacity)
  claim beats_any_one_recall(bids, result, capacity)
  claim never panics

  minimums = bids.map(bid => bid.costs.rows[0])
  var best = copy minimums
  missed = lend_spare(bids, edit best, capacity)

  // A few small steps can crowd out a large one that saves far more, such as the one at which a
  // job stops spilling. Trying that step first gets at least half of the best possible saving.
  if missed is some((job, row)) {
    var large_first = copy minimums
    large_first[job] = row
    if complete(bids, large_first, capacity) is some(rows)
        and total_spill(rows) < total_spill(best) {
      best = rows
    }
  }

  // A plan from the minimums can drop a large loan to find one page, if it saves the least per
  // page. So also start from the pages in use, less those that are cheapest to recall.
  in_place = bids.map(bid => bid.in_use())
  short = in_place.sum(row => i128(row.pages)) - capacity
  if short <= 0 {
    try_start(bids, in_place, capacity, edit best)
  } else {
    if cheapest_recall(bids, short) is some((job, row)) {
      var one_recall = copy in_place
      one_recall[job] = row
      try_start(bids, one_recall, capacity, edit best)
    }

    try_start(bids, recall_by_steps(bids, short), capacity, edit best)
  }

  best
}

// Replaces `best` with the plan that a start leads to, if that spills no more.
inline fn try_start(bids: [Bid], take start: List<Cost>, capacity: Size, edit best: List<Cost>) {
  if complete(bids, start, capacity) is some(rows) and total_spill(rows) <= total_spill(best) {
    best = rows
  }
}

// Returns the plan that a start leads to, or none if the start is already over the capacity.
fn complete(bids: [Bid], take start: List<Cost>, capacity: Size) -> List<Cost>? {
  proved require start.size == bids.size and every job, bid in bids { bid.allows(start[job]) }
  claim never panics
  claim (result is none) == ((old start).sum(row => row.pages) > capacity)
  claim if result is some(rows) {
    rows.size == bids.size
      and rows.sum(row => row.pages) <= capacity
      and rows.sum(row => row.spill) <= (old start).sum(row => row.spill)
      and every job, bid in bids {
        bid.allows(rows[job]) and rows[job].pages >= (old start)[job].pages
      }
  }

  if start.sum(row => i128(row.pages)) > capacity { return none }
  _ = lend_spare(bids, edit start, capacity)
  start
}

fn total_pages(rows: [Cost]) -> Int { rows.sum(row => row.pages) }

fn total_spill(rows: [Cost]) -> i128 { rows.sum(row => i128(row.spill)) }

// A job's next step, and whether the job already holds the pages for it.
data Candidate { step: Step, job: Size, is_held: Bool }

// Grows `rows` until nothing more fits, always by the step that saves the most per page. Returns
// the first job and row that would have been chosen if earlier steps had left room.
fn lend_spare(bids: [Bid], edit rows: [Cost], capacity: Size) -> (Size, Cost)? {
  proved require rows.sum(row => row.pages) <= capacity
  proved require rows.size == bids.size and every job, bid in bids { bid.allows(rows[job]) }
  claim rows.sum(row => row.pages) <= capacity
  claim every job, bid in bids { bid.allows_from(rows[job], (old rows)[job]) }
  claim if result is some((job, row)) {
    job < rows.size and bids[job].allows_from(row, (old rows)[job])
  }

  claim never panics

  var spare = capacity - total_pages(rows), missed: (Size, Cost)? = none
  var routes = List.filled_by(bids.size, job => route_up(bids[job], rows[job], spare))
  var candidates = first_candidates(bids, routes)
  while spare > 0 and candidates.peek() is some(Candidate { step, job, .. }) {
    invariant spare >= 0 and spare + rows.sum(each => each.pages) == capacity
    invariant routes.size == bids.size
    invariant every other, bid in bids { bid.allows_from(rows[other], (old rows)[other]) }
    invariant every other, route in routes {
      every stop in route.stops { bids[other].allows_from(stop.row, (old rows)[other]) }
    }

    invariant every each in candidates.items() {
      each.job < bids.size and bids[each.job].allows_from(each.step.row, (old rows)[each.job])
    }

    invariant if missed is some((other, row)) {
      other < rows.size and bids[other].allows_from(row, (old rows)[other])
    }

    added = step.row.pages - rows[job].pages
    if added <= spare {
      rows[job] = step.row
      spare -= added
      routes[job].advance()
    } else {
      if missed is none { missed = (job, step.row) }
      routes[job].cut_short()
    }

    replace_first(edit candidates, candidate(bids[job], job, routes[job]))
  }

  missed
}

// Returns the route from a row through the larger ones that are within `spare` more pages.
fn route_up(bid: Bid, from: Cost, spare: Int) -> Route {
  proved require bid.allows(from) and 0 <= spare <= Size.largest()
  claim every stop in result.stops { bid.allows_from(stop.row, from) }
  claim never panics

  rows = bid.costs.rows[..]
  room = if bid.can_grow { spare } else { min(spare, max(bid.held - from.pages, 0)) }
  start = rows.partition_point(row => row.pages < from.pages)
  end = rows.partition_point(row => row.pages - from.pages <= room)
  Route.new(rows[start..end])
}

fn first_candidates(bids: [Bid], routes: [Route]) -> Heap<Candidate> {
  require bids.size == routes.size

  var candidates = Heap<Candidate>()
  for job, bid in bids {
    if candidate(bid, job, routes[job]) is some(first) { candidates.push(first, goes_before) }
  }

  candidates
}

fn candidate(bid: Bid, job: Size, route: Route) -> Candidate? {
  step = try route.step()
  Candidate { step, job, is_held: step.row.pages <= bid.held }
}

fn replace_first(edit candidates: Heap<Candidate>, next: Candidate?) {
  if next is some(each) {
    candidates.replace_first(each, goes_before)
  } else {
    candidates.pop(goes_before)
  }
}

// Among equal steps, pages stay where they are. Then the earlier job is the first to grow, and the
// last to shrink.
fn goes_before(a: Candidate, b: Candidate) -> Bool {
  lead = advantage(a.step, b.step)
  if lead != 0 { return lead > 0 }
  if a.is_held != b.is_held { return a.is_held }
  if a.step.saved > 0 { a.job < b.job } else { a.job > b.job }
}
