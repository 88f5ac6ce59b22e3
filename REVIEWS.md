# Reviews

## 2027-01-09, of 9704518
Two bugs, both seen on four cores in programs from `stet build`. A table is written as pages:spill.

### Bug 1: threads that use a cut's memory at the same moment take far more than the cut freed
**Input.** The ticket's case 8, but four threads load the 384 MiB index, a quarter each:
```stet
costs = CostTable.new(Cost { pages: 8, spill: 2000 }, [
  Cost { pages: 2048, spill: 1000 },
  Cost { pages: 8192, spill: 0 },
])
with Memory = broker.new(8192) {
  broker.with_lease(costs, lease => {
    for number in 0..8192 { lease.pages.at(number).fill(1) }
    broker.set_budget(2048)
    lease.wait_for_cut((_, _) => {})
    cores.each(4, _ => {
      var index = List.filled(96 << 20, u8(0))
      for at in 0..index.size { index[at] = u8.wrap(at) }
      _ = tasks.sleep(300ms)
      if index.count(byte => byte == 7) != index.size / 256 { panic("the index is wrong") }
    })
  })
}
```
**Right answer.** A peak under 600 MiB, as with one thread (523). The pages and the index never add up
to more than 512 MiB. NOTES.md's rule 7 and the ticket both say that once the wait ends, I can use the
memory that was returned. README.md says that the runtime's extra second matters to C code or another
process, and this is Stet code.

**What it did.** The process peaked (`VmHWM`) at **803 MiB** in 14 of 20 runs, and at 524 in the others.
Nothing warns of it, and a pipeline that's sized by the budget could run out of memory. Also:

| Variation | Peak |
|-|-|
| Two threads load 192 MiB each | 704 MiB, in 10 of 10 runs |
| Two jobs on two threads, with 1024:1000, 4096:0, each wait and then load 192 MiB | 706 MiB, in 8 of 10 |
| Four threads with no lease each call `broker.wait_for_cut`, and then load 96 MiB | 803 MiB, in 9 of 10 |
| The four threads start 0.5 s after the wait | 803 MiB, in 6 of 6 |
| They start 1 s after it, or 100 ms apart | 519 or 524 MiB |
| The two jobs, with `STET_MEMORY=600M` | 524 MiB |

### Bug 2: thousands of jobs take minutes to leave `lease.wait_for_cut` after a rise
This one matters much less, since it takes thousands of jobs.

**Input.** 4,000 jobs run as tasks, in a budget of 40,000 pages of 64 bytes. Job n has 2:1000+n, 10:0,
and holds 10. A task with no lease asks for 4,000. The first job goes on running, and the others call
`lease.wait_for_cut`. Once those are all waiting, the task asks for 40,000. Each job then ends.

**Right answer.** Seconds, as README.md says of thousands of jobs. It takes 4.4 s if they call
`lease.safe_point` and then `broker.wait_for_cut` instead.

**What it did.** It took **105 s** from the cut to the last job's end. 2,000 jobs took 14 s, 1,000 took
2 s, and 256 had no delay to speak of.

### For the owner to decide
README.md or NOTES.md names each of these gaps. I tried them, and each could hurt a user.
1. **Two jobs that use README.md's `with_own_room` at once lose part of the budget for good.** With 100
   pages, two overlapping stages each asked for 30. The first to end put the goal back to 100 while the
   other still ran, and the second left it at 70. With 60 each, the second job panicked, on 40 - 60.
   README.md says that such stages "have to agree", but also that several jobs may wait at once, and
   this is the code that callers will copy. Should the example, or the broker, count the room taken?
2. **A wait for a cut can be refused although a rise is coming** (the open question in NOTES.md). A
   lone job with 50:1000, 100:0 asked for 40, and failed at once with `WouldDeadlock`, having given up
   50 pages. Another task asked for 60 after 100 ms. The ticket says that the job waits.
3. **A thread with two leases can wait forever.** Its outer lease held 90 pages and its inner one 10.
   It asked for 50, and waited on the inner. Only a time limit ended that, and no deadlock was reported.
4. **A short stage fails a large newcomer, which could have waited.** While `with_own_room` took 60 of
   100 pages, `with_lease` for a fixed 50 failed with `OverBudget`. An earlier ticket asked for this.

### Also tried, with nothing found
- A million cuts and rises through the public calls, with 1 to 6 jobs waiting on their leases, many
  ties, minimums of 0 and costs near 2^54. Each wait ended within the goal. The pages that the asking
  job kept held their bytes, and its new ones were zeros. Each result met rule 5, against the best
  plan by an exact search.
- Ending a wait by `limit_waits` (also of 0 s), `race`, `uncanceled` and `as_cleanup`. A budget of 0
  with a size of 2^56. Control characters and Japanese in a job's name.
- Real memory after a cut, with one thread loading the index whole or in pieces: 1 to 32 jobs, in
  tasks, threads and isolation, with pages of 4 KiB to 1 MiB, and jobs that grew in turns. Peaks were
  520 to 593 MiB, or 618 for pieces of 1 KiB in isolation.
- The demo, examples/stage.stet, and 400 drawn pipelines of the demo's sorts and counts, with cuts,
  empty inputs, pages from 8 bytes and budgets from 6 pages.

## 2027-01-09, of 8f16306
A second look at the same code, so the bugs above still stand. Three more, all about real memory, and
all seen on four cores in programs that add the package as `lab/broker`. Pages are 64 KiB unless given.

### Bug 1: a pool's job is killed in a process that has all the memory that README.md asks for
**Input.** Run this with `STET_MEMORY=560M`:
```stet
with Memory = broker.new(8192) {
  queue.Queue<Int>.new(1).feed_workers(start => { _ = start(1) }, _ => {
    broker.with_lease(CostTable.sampled(8, 8192, pages => 8192 - pages), lease => {
      for number in 0..lease.pages.count() { lease.pages.at(number).fill(1) }
    }) catch _ { panic("failed") }
  })
}
```
**Right answer.** The job runs. README.md says to allow 526 MiB for this budget, whether the job is
called directly, in a pool or in isolation. It really peaks at 519, and it could run in 8 pages.

**What it did.** In 10 of 10 runs it was **stopped before `work` began**, while it took its first pages:
`task stopped: Memory (the process's limit is 560 MB, with 489 MB in use, …)`.

| Budget | README.md allows | Called directly, it runs in | In a pool or in isolation |
|-|-|-|-|
| 512 MiB | 526 MiB | 530M | Stopped at 590M, and runs at 600M |
| 4,096 MiB | 4,146 MiB | 4200M | Stopped at 4700M. In a pool it runs at 4750M |

So the limit has to be about 15% over the budget, and README.md's 1% is all that a user has to size it
by. `stet doc TASKS.limits` says that a cgroup sets the same limit, as a cluster's would. I didn't try one.

### Bug 2: a job that grows back after a stage can take nearly twice the budget
**Input.** In a pool item or `tasks.isolated`, with a budget of 8,192 and README.md's `with_own_room`.
The table is case 8's, 8:2000, 2048:1000, 8192:0.
```stet
broker.with_lease(costs, lease => {
  for number in 0..8192 { lease.pages.at(number).fill(1) }
  with_own_room(edit lease, 6144, (_, _) => {}, () => {
    var places = Map<Int, List<Int>>()
    for at in 0..30_000_000 { places.get_or_insert(at % 937_500, []).push(at) }
    if places.size != 937_500 { panic("the index is wrong") }
  })
  lease.safe_point((_, _) => {})
  for number in 0..8192 { lease.pages.at(number).fill(1) }
})
```
**Right answer.** A peak under 600 MiB, as when the job is called directly (551). The index has been
dropped before the budget is restored, so only 512 MiB of pages are in use. README.md says that the
budget bounds real memory in a pool too, and that the runtime keeps freed memory "to use again".

**What it did.** It peaked (`VmHWM`) at 670 MiB in the stage, and at **1,000 MiB** once the job had grown
back, in every run and with no warning. The first review only measured the cut. With an index of
300,000 lists of 1,000 bytes, the stage itself peaks at 522, and the growth alone does the harm:

| Variation | Peak |
|-|-|
| Called directly | 551 MiB, in 10 of 10 runs |
| In a pool, or in isolation | 820 to 844 MiB, in 20 of 20 |
| The job computes for 10 s before it grows | 860 MiB |
| It sleeps for 100 ms first, or runs with `STET_MEMORY=600M` | 550 MiB |
| `with_room` in an isolated call that goes on computing, while a job on another thread grows | 868 MiB, in 5 of 5 |
| The same bytes in lists of 1,500 to 16,000 | 552 MiB or less |

### Bug 3: many small jobs leave a later large one over its allowance
This one is slight. **Input.** In a budget of 8,192, run 1,024 tasks on one thread. Each fills a fixed 7
pages, sleeps for 100 ms and ends. Then one job fills a fixed 8,192.

**Right answer.** At most 526 MiB while that job runs, by rule 7 and README.md's table. Alone it takes 519.

**What it did.** The peak was 457 MiB after the small jobs, and then **543**. After 2,048 jobs of 4 pages it
was 544. After 128 of them it was 520.

### For the owner to decide
1. **README.md's way to give up on a wait also cancels the job's work.** With `tasks.limit_waits(1s, …)`
   around `with_lease`, a job started at once and worked for 2 s. Every `io.save` of its output then failed
   with "it was stopped". `tasks.uncanceled` inside `work` avoids that, but hides real cancels too, and
   README.md doesn't mention either point. Should the wait to start have a limit of its own?
2. **A loan can kill a job that has a `memory` limit.** With a limit of 64 MiB and sizes from 8 to 8,192
   pages, it was stopped before `work` began, because the broker had 512 MiB to spare. README.md says that
   pages count toward the limit, but not that the table has to stop short of it.
3. **The 1 MiB for each job can be most of the budget again.** 908 jobs of 9 pages took 925 MiB in a
   budget of 512. Jobs of 8 pages took 526. Both are within README.md's table.
4. **Starting thousands of queued newcomers is slow, as in the first review's bug 2.** With n jobs running
   and n queued, each of a fixed 2 pages of 64 bytes, I doubled the budget. The last one started after
   0.5 s for 1,000, 4 s for 2,000 and 27 s for 4,000. README.md says "seconds".

### Also tried, with nothing found
- 254,000 drawn jobs in isolation, on 1 to 16 real threads, checked against a model of their pages. They
  declared, cut, waited, swapped, timed out, failed to save and panicked. None hung or lost a byte.
- Thousands of jobs stopped by `cpu`, `memory` or `stop_after_cancel` as they joined and left. None stayed
  on the books. Nor did real memory pass the allowance when a large job was stopped in those ways,
  or by a panic in a subtask, a sibling, `cores.compute` or an outer isolated call.
- A newcomer's wait ended by `cancel_on_wake`, by a failure on another thread, and inside `cores.map`,
  `cores.without_blocking` and a cleanup.
- Real memory with budgets up to 4 GiB, pages from 1 byte to 64 MiB, 64 threads, and 2,000 isolated calls
  that outlive their jobs. 20 million jobs in a row leak nothing.
- Cuts while 64 threads call `safe_point` nonstop, the demo on one core and with a spill file that can't
  grow, the benchmark, and examples/basic.stet from another package.
