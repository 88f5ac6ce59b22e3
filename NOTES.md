# Notes

## Open questions about the spec
None.

## Rules that must always hold
1. No grant takes the pages held above the goal. So they only fall while they're over it. The budget
   in force is the larger of the goal and the pages held.
2. A page that's recalled stays mine until I return it. Nobody else gets it before then, and no
   change of budget takes it.
3. Once my job is running, it never has less than its minimum, and is never asked to, whatever the
   budget becomes.
4. Growing jobs can't deadlock each other, and no change of budget deadlocks my jobs. While I wait for
   more memory, or on my lease for a cut, I still get recalls, and there's always some job that can
   go on.
5. Spare pages go where they save the most disk work. I'm only asked to give up pages that my table
   has a use for to make room for someone's minimum or for a cut, or to lower the total that's
   expected to spill. A plan is close enough if it gets half of the best saving, and if making room
   adds at most twice the least spill. It's judged as a whole, so one of its recalls may gain nothing
   by itself.
6. However my job ends, its pages go back to the others.
7. The memory that pages really take stays within the budget in force, apart from the overhead that
   README.md lists, whether a job is called directly, on a thread, in a pool or in isolation. That
   includes the moments when pages are granted, recalled, or returned at a job's end. The allocator's
   rounding is allowed, as is the 1 MiB for each job. So once a wait for a cut ends, I can use the
   memory that was returned, on any number of threads, and once a stage ends, jobs can use its room.
   Where README.md says that no pause can help, it stays within the process limit that README.md gives.
8. The pages that I keep hold what I wrote, new ones are all zeros, and no two jobs share one.
9. Nothing that another job passes to the broker can make it panic under its lock, which would end mine.
10. Unless I hold more than my table's largest size, I'm never asked for pages when I could keep them
    all beside what's planned for the others.
11. Odd pages, which a job holds above one of its sizes and below the next, never cost another job its
    minimum or a loan. At most it waits for their holder's next safe point.
12. Nobody is left asleep whose wait is over, whether it's for a minimum or for a cut, apart from the
    pause after a large cut.
13. A wait for a cut succeeds only once the pages held are within the latest goal. It never changes
    the goal, however it ends.
14. While I wait on my lease for a cut, I lose only pages that I've been asked to save, and have saved.
15. The goal is the budget that I last asked for, less the room of every stage that's waiting or
    running, and never below 0. However a stage ends, its room comes back. So when no stage is left,
    the goal is that budget.
16. A stage starts only once the pages held are within the goal.
17. Under the process limit that README.md gives for my budget, no job is stopped for its pages.
18. A limit on the wait to start never affects a job or a stage that has started.

## Other rules
- A page is real memory: a block of bytes that the broker lends and takes back. A job's other memory
  isn't counted.
- The broker doesn't guess the cost of a size between two rows of a table, so odd pages count as
  saving nothing. A job only grows to a listed size, and is only recalled to one.
- Jobs keep their odd pages in the order that they joined, each if all of its own fit in what's left.
  A report's target is then what the job holds.
- A job that's waiting to grow keeps odd pages too. It goes by its old table while it's queued, and by
  the new one once the plan has room for its minimum.
- A job that waits for more memory waits for a larger minimum. Spare pages are never waited for: they
  arrive at safe points.
- While a job is queued for a larger minimum, it may keep its loans, but gets no new ones.
- If every running job wants a larger minimum and none fits beside the others' minimums, the one that
  joined last is refused, and keeps its old minimum.
- A minimum may be 0. One that's above the goal fails at once with `OverBudget`, which gives the goal,
  unless it's a running job's and no larger than the one that it has.
- A table's larger sizes may come in any order. Those that save nothing are dropped, so they don't
  count as its largest. One that isn't above the minimum fails with `NotLarger`.
- Newcomers whose minimums don't fit start in the order that they came. None starts while a running
  job is queued for a larger minimum. One whose minimum fits beside the others' when it comes, with
  nobody queued, only waits for its pages.
- A running job that asks to grow may go ahead of a newcomer that had to queue and hasn't started,
  even if that newcomer's turn has come.
- Running jobs that are queued get room in the order that they joined, passing over any that don't fit.
- Returned pages go to a cut first, then to promised minimums, and then to loans.
- Plans, odd pages and whether a minimum fits all go by the goal. A cut chooses its recalls as making
  room for a newcomer does.
- While the running jobs' minimums add up to more than the goal, each is recalled to its minimum, and
  nobody starts or gets a larger minimum. That includes a newcomer whose minimum is 0.
- A promised minimum that takes no more pages, because it's 0 or the job holds them already, doesn't
  wait for a cut to finish.
- At a cut, a job that's waiting for a minimum above the goal fails with `OverBudget`. That gives the
  goal of this cut, and stands whatever the goal becomes before the job hears. So does a refusal of
  a minimum with `WouldDeadlock`. A running job answers any recall before it hears either.
- If the other promised minimums then don't all fit, they're all queued again. From then on, each of
  those newcomers counts as one that had to queue.
- A job whose wait has failed shows as waiting until it hears. It doesn't count as queued, so nobody
  is refused with `WouldDeadlock` before then.
- A wait for a cut goes by the latest goal. If the pages come within one goal, and I ask for a lower
  one before the waiter has run, it goes on waiting.
- A job that waits on its lease for a cut keeps its table, and starting or ending the wait makes no new
  plan. It shows as waiting for the whole call, including its first safe point.
- That first safe point may collect pages. After it, the wait only answers recalls, so pages that a
  rise puts on offer arrive at the job's next safe point.
- If the running jobs' minimums are over the goal, and every job is queued or waiting on its lease for
  a cut, one is refused with `WouldDeadlock`. It's the last to join of the running jobs that are
  queued, or if there's none, of those that wait for the cut.
- A wait for a cut is only refused if that deadlock is still there once the job has answered its recall.
  It's refused even if the job is alone, or a rise is coming, such as at the end of another stage.
- A wait for a cut pauses at most once. If the pages are over the goal again by then, it goes on
  waiting, and the memory that this further cut frees is for whoever waits for that.
- A stage pauses at its end if its room, with that of every stage that's no larger, is 32 MiB or more.
  It counts as running until then, so its job answers no recall. One that never started doesn't pause.
- One large stage after another can pause twice in between: at the first one's end, and at the second
  one's start. A stage that has ended counts there with the same total room as for its own pause.
- A stage's room is a cut like any other, so it can fail a waiting job with `OverBudget`.
- If I lower the budget below the stages' room, those that are waiting start once no page is held. A
  new one fails with `NoRoom`, even if its room is 0.
- Between equally good uses, pages stay with their holder, and otherwise go to the earlier job.
- A recall that's no longer needed is dropped. If the job was already saving, the pages that it
  emptied come back as zeros.
- If `save` fails, the job keeps its pages and the recall stands.
- If `declare` fails before a larger minimum is met, the old table stays in force. A table that
  doesn't raise the minimum is in force at once, even if `save` then fails.
- `work` may exchange two leases of one broker. Each job then ends with the other's `with_lease`.
- Pages that go back because a job ends don't count as recalls in a report.
- A total in a report stops at the largest Int.
