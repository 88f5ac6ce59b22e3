# Notes
README.md explains the terms that are used here.

## Open questions about the spec
None.

## Rules that must always hold
1. **The goal** is the budget that I last asked for, less the room of every stage that's waiting or
   running, and never below 0. However a stage ends, its room comes back. A wait for a cut never
   changes the goal.
2. **Grants.** No grant takes the pages held above the goal, so they only fall while they're over it.
3. **Recalls.** I lose only pages that I've been asked to save and have saved, even while I wait.
   Nobody else gets a page before I return it, and no change of budget takes it.
4. **Minimums.** Once my job is running, it never has less than its minimum, and is never asked to,
   whatever the budget becomes.
5. **Contents.** The pages that I keep hold what I wrote, new ones are all zeros, and no two jobs
   share one.
6. **A job's end.** However my job ends, its pages go back to the others.
7. **Plans.** Spare pages go where they save the most disk work. I'm only asked to give up pages that
   my table has a use for to make room for someone's minimum or for a cut, or to lower the total
   that's expected to spill. A plan is close enough if it gets half of the best saving, and if making
   room adds at most twice the least spill. It's judged as a whole, so one of its recalls may gain
   nothing by itself.
8. **Odd pages.** Unless I hold more than my table's largest size, I'm never asked for pages when I
   could keep them all beside what's planned for the others. But my odd pages never cost another job
   its minimum or a loan. At most it waits for my next safe point.
9. **Progress.** Growing jobs can't deadlock each other, and no change of budget deadlocks my jobs.
   While I wait on my lease, for a minimum or for a cut, I still get recalls, and there's always some
   job that can go on. Nobody is left asleep whose wait is over, apart from the pause after a large
   cut.
10. **Cuts.** A wait for a cut succeeds, and a stage starts, only once the pages held are within the
    latest goal.
11. **Time limits.** A limit on the wait to start never affects a job or a stage that has started.
12. **Misuse.** Nothing that another job passes to the broker can make it panic under its lock, which
    would end mine.
13. **Real memory.** What pages really take stays within the budget in force, apart from the overhead
    and the known limits that README.md lists, whether a job is called directly, on a thread, in a
    pool or in isolation. That includes the moments when pages are granted, recalled, or returned at a
    job's end. So once a wait for a cut ends, I can use the memory that was returned, on any number of
    threads, and once a stage ends, jobs can use its room. Where README.md says that no pause can
    help, it stays within the process limit that README.md gives. That limit never stops a job for its
    pages.

## Other rules
### Tables and plans
- A minimum may be 0. A table's larger sizes may come in any order. Those that save nothing are
  dropped, and one that isn't above the minimum fails with `NotLarger`.
- Between equally good uses, pages stay with their holder, and otherwise go to the earlier job.
- Returned pages go to a cut first, then to promised minimums, and then to loans.
- Each job keeps its odd pages if all of its own fit in what earlier jobs leave, and a report's target
  is then what it holds. A job that's waiting to grow keeps them too. It goes by its old table while
  it's queued, and by the new one once its minimum is promised.
- A recall that's no longer needed is dropped. If the job was already saving, the pages that it
  emptied come back as zeros.

### Waiting for a minimum
- A newcomer whose minimum fits beside the others' when it comes, with nobody queued, only waits for
  its pages. A running job that asks to grow may go ahead of one that had to queue, even if that
  newcomer's turn has come.
- Running jobs that are queued get room in the order that they joined, passing over any that don't
  fit. Meanwhile they may keep their loans, but get no new ones.
- If `declare` fails before a larger minimum is met, the old table stays in force. A table that
  doesn't raise the minimum is in force at once, even if `save` then fails.
- If the promised minimums that a cut hasn't failed don't all fit, they're all queued again. From then
  on, each of those newcomers counts as one that had to queue.
- A promised minimum that takes no more pages, because it's 0 or the job holds them already, doesn't
  wait for a cut to finish. But while the running jobs' minimums are over the goal, even a newcomer
  whose minimum is 0 is queued.

### Waits that fail
- In a deadlock, the job that's refused is the last to join of the running jobs that are queued, or if
  there's none, of those that wait for the cut. A wait for a cut is only refused if the deadlock is
  still there once the job has answered its recall.
- A failed wait for a minimum stays failed, whatever the goal becomes before the job hears, and
  `OverBudget` gives the goal that failed it. A running job answers any recall before it hears. Until
  then it shows as waiting but isn't queued, so nobody else is refused with `WouldDeadlock`.

### Cuts and stages
- If the pages come within one goal, and I ask for a lower one before a waiter has run, it goes on
  waiting.
- Several jobs may wait for a cut at once. The safe point that begins a job's wait may collect pages.
  After it, the wait only answers recalls, so pages that a rise puts on offer arrive at the job's next
  safe point.
- A wait for a cut pauses at most once. If the pages are over the goal again by then, it goes on
  waiting, and the memory that this further cut frees is for whoever waits for that.
- A stage pauses at its end if its room, with that of every stage that's no larger, is 32 MiB or more.
  It counts as running until then, so its job answers no recall. The same total counts toward the
  pause before the next stage. A stage that never started doesn't pause.
- If I lower the budget below the stages' room, those that are waiting start once no page is held. A
  new one fails with `NoRoom`, even if its room is 0.

### Leases and reports
- `work` may exchange two leases of one broker. Each job then ends with the other's `with_lease`.
- Pages that go back because a job ends don't count as recalls in a report.
- A total in a report stops at the largest Int.
