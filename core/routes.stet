// The order in which one job's sizes are worth trying.
import ./costs { Cost }

// A move of `pages` pages that brings a job to `row`. One that shrinks it saves less than nothing.
pub data Step { pages: Size, saved: Int, row: Cost }

fn Step.between(from: Cost, to: Cost) -> Step {
  Step { pages: (to.pages - from.pages).abs(), saved: from.spill - to.spill, row: to }
}

// This is positive if `a` saves more per page than `b`, and zero if they save the same.
pub fn advantage(a: Step, b: Step) -> i128 { i128(a.saved) * b.pages - i128(b.saved) * a.pages }

// The numbers are positions in a route's `stops`, and 0 stands for none, since no step leads there.
// - `parent`: the stop before this one, on the lower convex hull of the rows up to here.
// - `best`: where the best step from here leads.
// - `fallback`: where the parent's best step leads, among those that end short of here.
pub data Stop { row: Cost, parent: Size = 0, best: Size = 0, fallback: Size = 0 }

// Offers steps along the lower convex hull of some rows. So a poor step that leads to a good one is
// joined to it, and no step saves more per page than the one before. If a step is too long, it goes
// on along the hull of the rows that are left. All those hulls are found in one pass, since finding
// each as it's needed can take quadratic time.
pub type Route { pub readonly stops: List<Stop>, at: Size = 0, to: Size }
  claim @at < @stops.size and @to < @stops.size
  claim every stop in @stops { stop.best < @stops.size and stop.fallback < @stops.size }

// The job starts at the first of `rows`, which either all grow from there or all shrink.
pub fn Route.new(rows: [Cost]) -> Route {
  require rows.size > 0
  claim every stop in result.stops { rows.has(stop.row) }
  claim never panics

  var stops = rows.map(row => Stop { row })
  for last in 1..stops.size {
    invariant every stop in stops { stop.parent < last }

    var parent = last - 1
    while parent > 0
        and is_above_hull(stops[stops[parent].parent].row, stops[parent].row, rows[last]) {
      parent = stops[parent].parent
    }

    stops[last].parent = parent
    stops[last].fallback = replace(edit stops[parent].best, last)
  }

  Route { to: stops[0].best, stops }
}

fn is_above_hull(before: Cost, row: Cost, after: Cost) -> Bool {
  advantage(Step.between(row, after), Step.between(before, row)) > 0
}

// Returns the step that saves the most per page, and the shortest of those if there's a tie.
pub fn Route.step(self) -> Step? {
  if @to > 0 { Step.between(@stops[@at].row, @stops[@to].row) } else { none }
}

// Takes that step.
pub fn Route.advance(edit self) {
  @at = @to
  @to = @stops[@at].best
}

// Rules out that step's row, and every row beyond it.
pub fn Route.cut_short(edit self) { @to = @stops[@to].fallback }
