import broker { CostTable, sleep }

// A newcomer that arrives after some milliseconds, and stays for some more.
pub data Visit { after: Millis, pages: VisitorPages, stay: Millis }
pub type Visits = List<Visit> where it.size <= 6
pub type Millis = Int where 0 <= it <= 40
pub type VisitorPages = Int where 1 <= it <= 12

pub fn make_visits(visits: [Visit]) {
  for visit in visits {
    sleep(1ms * visit.after)
    broker.with_lease(CostTable.fixed(visit.pages), _ => sleep(1ms * visit.stay))
  }
}
