# Reviews

## 2027-01-09, of 9704518
Two bugs, both seen on four cores in programs from `stet build`. A table is written as pages:spill.

### Bug 1: threads that use a cut's memory at the same moment take far more than the cut freed
**Input.** The ticket's case 8, but four threads load the 384 MiB index, a quarter each:
```stet
costs = CostTable.new(Cost { pages: 8, spill: 2000 }, [
  Cost { pages: 2048, spill: 1000 },
  Cost { pages: 8192, spill: 0 },
])
with Memory = broker.new(8192) {
  broker.with_lease(costs, lease => {
    for number in 0..8192 { lease.pages.at(number).fill(1) }
    broker.set_budget(2048)
    lease.wait_for_cut((_, _) => {})
    cores.each(4, _ => {
      var index = List.filled(96 << 20, u8(0))
      for at in 0..index.size { index[at] = u8.wrap(at) }
      _ = tasks.sleep(300ms)
      if index.count(byte => byte == 7) != index.size / 256 { panic("the index is wrong") }
    })
  })
}
```
**Right answer.** A peak under 600 MiB, as with one thread (523). The pages and the index never add up
to more than 512 MiB. NOTES.md's rule 7 and the ticket both say that once the wait ends, I can use the
memory that was returned. README.md says that the runtime's extra second matters to C code or another
process, and this is Stet code.

**What it did.** The process peaked (`VmHWM`) at **803 MiB** in 14 of 20 runs, and at 524 in the others.
Nothing warns of it, and a pipeline that's sized by the budget could run out of memory. Also:

| Variation | Peak |
|-|-|
| Two threads load 192 MiB each | 704 MiB, in 10 of 10 runs |
| Two jobs on two threads, with 1024:1000, 4096:0, each wait and then load 192 MiB | 706 MiB, in 8 of 10 |
| Four threads with no lease each call `broker.wait_for_cut`, and then load 96 MiB | 803 MiB, in 9 of 10 |
| The four threads start 0.5 s after the wait | 803 MiB, in 6 of 6 |
| They start 1 s after it, or 100 ms apart | 519 or 524 MiB |
| The two jobs, with `STET_MEMORY=600M` | 524 MiB |

### Bug 2: thousands of jobs take minutes to leave `lease.wait_for_cut` after a rise
This one matters much less, since it takes thousands of jobs.

**Input.** 4,000 jobs run as tasks, in a budget of 40,000 pages of 64 bytes. Job n has 2:1000+n, 10:0,
and holds 10. A task with no lease asks for 4,000. The first job goes on running, and the others call
`lease.wait_for_cut`. Once those are all waiting, the task asks for 40,000. Each job then ends.

**Right answer.** Seconds, as README.md says of thousands of jobs. It takes 4.4 s if they call
`lease.safe_point` and then `broker.wait_for_cut` instead.

**What it did.** It took **105 s** from the cut to the last job's end. 2,000 jobs took 14 s, 1,000 took
2 s, and 256 had no delay to speak of.

### For the owner to decide
README.md or NOTES.md names each of these gaps. I tried them, and each could hurt a user.
1. **Two jobs that use README.md's `with_own_room` at once lose part of the budget for good.** With 100
   pages, two overlapping stages each asked for 30. The first to end put the goal back to 100 while the
   other still ran, and the second left it at 70. With 60 each, the second job panicked, on 40 - 60.
   README.md says that such stages "have to agree", but also that several jobs may wait at once, and
   this is the code that callers will copy. Should the example, or the broker, count the room taken?
2. **A wait for a cut can be refused although a rise is coming** (the open question in NOTES.md). A
   lone job with 50:1000, 100:0 asked for 40, and failed at once with `WouldDeadlock`, having given up
   50 pages. Another task asked for 60 after 100 ms. The ticket says that the job waits.
3. **A thread with two leases can wait forever.** Its outer lease held 90 pages and its inner one 10.
   It asked for 50, and waited on the inner. Only a time limit ended that, and no deadlock was reported.
4. **A short stage fails a large newcomer, which could have waited.** While `with_own_room` took 60 of
   100 pages, `with_lease` for a fixed 50 failed with `OverBudget`. An earlier ticket asked for this.

### Also tried, with nothing found
- A million cuts and rises through the public calls, with 1 to 6 jobs waiting on their leases, many
  ties, minimums of 0 and costs near 2^54. Each wait ended within the goal. The pages that the asking
  job kept held their bytes, and its new ones were zeros. Each result met rule 5, against the best
  plan by an exact search.
- Ending a wait by `limit_waits` (also of 0 s), `race`, `uncanceled` and `as_cleanup`. A budget of 0
  with a size of 2^56. Control characters and Japanese in a job's name.
- Real memory after a cut, with one thread loading the index whole or in pieces: 1 to 32 jobs, in
  tasks, threads and isolation, with pages of 4 KiB to 1 MiB, and jobs that grew in turns. Peaks were
  520 to 593 MiB, or 618 for pieces of 1 KiB in isolation.
- The demo, examples/stage.stet, and 400 drawn pipelines of the demo's sorts and counts, with cuts,
  empty inputs, pages from 8 bytes and budgets from 6 pages.
