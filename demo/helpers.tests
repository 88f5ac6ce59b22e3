import broker { CostTable }
import tasks

// A newcomer that arrives after some milliseconds, and stays for some more.
pub data Visit { after: Millis, pages: VisitorPages, stay: Millis }
pub type Visits = List<Visit> where it.size <= 6
pub type Millis = Int where 0 <= it <= 40
pub type VisitorPages = Int where 1 <= it <= 12

pub fn pause(time: Duration) { _ = tasks.sleep(time) }

pub fn make_visits(visits: [Visit]) {
  for visit in visits {
    pause(1ms * visit.after)
    broker.with_lease(CostTable.fixed(visit.pages), _ => pause(1ms * visit.stay))
  }
}
