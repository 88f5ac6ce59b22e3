// Counts the jobs that have got far enough, so that other threads can wait for them or check on
// them. In most programs, a job reaches the checkpoint once it has filled its pages.
import ./workloads { wait_until }

locked port Checkpoint = Arrivals { add, total }

default Checkpoint = Arrivals {}

type Arrivals { jobs: Int = 0 }

fn Arrivals.add(edit self) { @jobs += 1 }

fn Arrivals.total(self) -> Int { @jobs }

pub fn reach() { Checkpoint.add() }

pub fn count() -> Int { Checkpoint.total() }

pub fn wait_for(jobs: Int) { wait_until(() => count() >= jobs) }
