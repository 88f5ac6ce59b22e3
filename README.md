# broker
This package shares a fixed amount of memory among threads that each go faster with more of it, such
as the sorts and counts of a sequencing pipeline. Each one says how little it can run in, and how much
it expects to *spill* to disk at larger sizes. The broker lends spare memory to whoever saves the most
by it, and asks for it back when someone else needs it more.

It's proved that, by its own books, the broker never lends more than its budget, never takes a running
job below its minimum, and always leaves some job able to go on. How much real memory the process
takes, how good the broker's choices are, and that real threads wake up are only tested.
[What's proved](#whats-proved) has the whole list. Every user needs the next four sections.

## Run a job
The broker lends memory in *pages*, and its *budget* is how many it may lend. A *job* is a piece of
work that runs inside `broker.with_lease`. Its *table* gives its *minimum* number of pages, and the
bytes that it would spill at each larger size. The job waits until it has its minimum, and then gets a
*lease*, which holds its pages. They go back when the job returns, fails or panics. The broker doesn't
count any other memory that the job uses.

1. In your program's folder, run `stet add DIR lab/broker`, where `DIR` is this package's folder.
2. In your package.stet, add the indented line `may use tasks` under `package lab/broker`.
3. Put this in src/main.stet, and run `stet run`.

```stet
import lab/broker { CostTable, Memory }
import cores

const page_size = 4096

// Buffers `batches` pages of data, and pretends to write out whatever doesn't fit.
fn buffer(name: Str, batches: Size) {
  // It can run in 2 pages, and each further page is one less that it has to spill.
  costs = CostTable.sampled(2, batches, pages => max(batches - pages, 0) * page_size)
  broker.with_lease(costs, name, lease => {
    var used = 0
    for batch in 0..batches {
      // If pages are recalled, save what's in those from number `keep` on.
      lease.safe_point((pages, keep) => {
        pages.record_spill(max(used - keep, 0) * page_size)
        used = min(used, keep)
      })

      if used == lease.pages.count() {
        lease.pages.record_spill(page_size)
        used -= 1
      }

      lease.pages.at(used).fill(u8.wrap(batch))
      used += 1
    }
  })
}

fn main() {
  with Memory = broker.new(budget: 100, page_size) {
    cores.each(3, thread => buffer("buffer {thread}", 50 * (thread + 1)))
    Console.print("{broker.report()}")
  }
}
```

It runs three jobs on three threads in 100 pages, and prints how much they were lent and how much
they spilled. To try it in this folder instead, run `stet run examples/basic.stet`.

## Reach safe points often
The broker never takes pages away. It makes a request, called a *recall*, which the job answers at a
*safe point*: a call of `lease.safe_point(save)`, wherever it could stand to have more or fewer pages.
- If pages are recalled, the broker calls `save(pages, keep)`. That has to rescue whatever the job
  needs from page number `keep` on, and then those pages go back. If `save` fails, the job keeps them
  and is asked again.
- If spare pages are on offer, they're added at the end, full of zeros. A job never waits for those.

A safe point with nothing to do takes a few nanoseconds. A job that never reaches one keeps others
waiting, and so does one that holds a lease while it waits for a second lease, or for anything else
that needs its pages.

## Make room for a stage
A *stage* is work that needs memory of its own, such as loading an index. Its *room* is the number of
pages that the jobs have to do without meanwhile. This line from examples/stage.stet waits until the
jobs have left room for 60 pages, runs `align`, and then gives the room back:

```stet
broker.with_room(60, align)
```

**That call isn't a safe point, so a job that makes it can wait forever for its own pages.** Inside
`with_lease`, use the lease's own `with_room`, with the `save` that you'd give a safe point:

```stet
lease.with_room(
  60,
  (pages, keep) => pages.record_spill((pages.count() - keep) * page_size),
  _ => align(),
)
```

Ask for all the room that the stage really takes. For example, 300,000 lists of 1,000 bytes take about
345 MiB. A stage of 32 MiB or more may start two seconds later, and it ends two seconds later.

## Set the process's limit
Stet takes the process's memory limit from `STET_MEMORY`, or else from the cgroup or the machine. If
it's too low, Stet stops jobs that run in a pool of workers or in an isolated call, which it does once
seven eighths of the limit is in use. If it's far too high, a large stage can take its room twice
over, since the runtime is slow to give back freed memory until it nears the limit.

Add up your largest budget and 1% more, your program's own memory, 1 MiB for each running job, and
8 MiB for each thread that runs jobs. Then set the limit from that total:

| Page size | Set the limit to | For one job in 512 MiB | In 1 GiB |
|-|-|-|-|
| A power of two up to 512 KiB, as the default is | 1.15 times the total | `STET_MEMORY=605M` | `1200M` |
| Any other | 1.45 times the total | `771M` | `1528M` |

The least that Stet takes is `16M`. A server stops work at three quarters, so there add a fifth more.

## The details
### The calls
Four more terms help here. The *goal* is the budget that you last asked for, less the room of every
stage that's waiting or running, and never below 0. The broker plans by the goal. A *cut* lowers it,
and a *rise* raises it. The *budget in force* is the larger of the goal and the pages held, so a rise
counts at once, and a cut as jobs return pages.

| Call | What it does |
|-|-|
| `broker.new(budget, page_size)` | It makes a broker, to provide as `Memory` around your threads or tasks. Pages are 64 KiB by default. |
| `CostTable.new(minimum, larger)` | It makes a table from `Cost { pages, spill }` rows. `sampled` makes one from a formula, and `fixed` is for a job with one size. |
| `broker.with_lease(costs, name, max_wait, work)` | It waits for the job's minimum, and runs `work`. `name` and `max_wait` are optional. |
| `lease.pages` | This is the memory. It has `count()`, `at(n)` for a page's bytes, `swap(a, b)` and `record_spill(bytes)`. |
| `lease.safe_point(save)` | It answers a recall, or collects pages that are on offer. It never waits for another job. |
| `lease.is_recalled()` | It only asks, for a loop that has work to do to reach a safe point. |
| `lease.declare(costs, save)` | It replaces the table. For a larger minimum it waits, and answers recalls meanwhile. |
| `broker.set_budget(pages)` | It asks for a new budget, which may be 0. It needs no lease, and never waits or fails. |
| `broker.wait_for_cut()` | It waits until the pages held are within the latest goal. It isn't a safe point, so a job shouldn't call it. |
| `lease.wait_for_cut(max_wait, save)` | This is the same wait, for a job. It begins with a safe point, answers recalls meanwhile, and fails if `save` does. |
| `broker.with_room(pages, max_wait, stage)` | It takes `pages` off the goal, waits as `broker.wait_for_cut` does, and runs `stage`. |
| `lease.with_room(pages, max_wait, save, stage)` | It does the same in the middle of a job, and waits as `lease.wait_for_cut` does. |
| `broker.report()`, `lease.report()` | They give the pages held, grants, recalls and bytes spilled. The broker's also has the `budget` in force and the `goal`. |

### Tables
- A table gives the spill *from now on*. So include the cost of writing out what's in the pages that
  a smaller size would lose, and declare it again as the job goes on.
- A job only grows to a listed size, and is only recalled to one. Pages above the largest size that
  saves anything always go back.
- If a new table leaves a job between two of its sizes, the pages above the smaller are its *odd
  pages*. It keeps them while they all fit beside what's planned for every job. They count as saving
  nothing, so any other use comes first. If the size that it has now is worth more than that, list
  it, since `sampled` may miss it by up to a ninth.

### Waiting for a minimum
- A job whose minimum doesn't fit beside the others' is *queued*. Queued newcomers start in the order
  that they came. A running job that asks to grow goes ahead of them, which can keep them waiting for
  as long as it runs.
- A minimum above the goal fails with `OverBudget`, from `with_lease` or `declare`. That happens even
  if the job was already waiting for it, and even if the cut is soon undone, as a stage's is. A
  running job may always keep or lower the minimum that it has.
- `declare` fails with `WouldDeadlock` if its wait could never end, because every other job is
  waiting too.

### Cuts and stages
- Any job may wait on its lease, whoever asked for the cut, but it may not be the one that shrinks.
  It only answers recalls for that lease, and not for another that the same thread holds.
- If the running jobs' minimums add up to more than the goal, each job is recalled to its minimum, and
  the cut isn't done until jobs end or declare smaller ones. If every job is then waiting, one fails
  with `WouldDeadlock`, whose `cut` has the `minimums` and the `goal` if it was waiting for the cut. A
  job that's alone gets that error for a cut below its own minimum, even if a rise is coming.
- Stages may overlap, and you may change the budget meanwhile. If a stage's room and the others' add up
  to more than the budget, it fails at once with `NoRoom`, which gives the room `left`.
- A job's stage is given the lease, so that a long one can reach safe points for the others' sake.

### Giving up on a wait
Pass `max_wait`, as in `broker.with_lease(costs, max_wait: 1s, work)` or
`broker.with_room(60, max_wait: 1s, stage)`. If that runs out, the call fails with `:timed_out` without
running anything, and a job leaves the queue. With `0s`, it starts only if it needn't wait for another
job. The limit never affects `save`, or work that has started, but a real cancel does. However a wait
fails, returned pages stay returned. After `wait_for_cut`, the goal and any unanswered recall stand too.

`declare` and `broker.wait_for_cut` have no `max_wait`, so put `tasks.limit_waits` around those. It
covers everything inside it, including `save`, so around `with_lease` or `with_room` it stops the work
too.

### Pauses
Stet's runtime keeps freed memory for one to two seconds before it hands it back to the system, and
until then new allocations may land beside it. So the broker *pauses* for 2 s at these times:
- It pauses before a wait for a cut ends, and so before a stage starts, if the jobs have held at least
  32 MiB more than the goal since the last such pause. A job still answers recalls meanwhile. A large
  stage that has ended counts as having held its room, so there can be two pauses between two stages.
- It pauses after a stage with 32 MiB of room or more, before that comes back. Smaller stages that
  overlap count together. `set_budget` never waits, so use `with_room` for memory that jobs will want
  again.

A time limit neither shortens a pause nor makes it fail. After any other cancel, a wait fails once
its pause is over. With a job in 512 MiB, cutting it to 128, loading 384 MiB on four threads and
growing back peaks at about 520 MiB.

No pause can help in the cases below, and without the process's limit they can take 870 MiB on that
budget. So allow all of the limit for them. Under `STET_MEMORY=605M`, the first two peak at about
560 MiB.
- Another thread or task computes during a pause, or wakes 100 times a second or more. The runtime only
  hands memory back while the whole process is idle, so this is usual if other jobs run beside a stage.
- The stage is in a pool item or an isolated call, and frees small allocations without waiting, as
  lists do when they grow.
- A pause is cut short, which happens from 5 s after its task's cancel or deadline.
- The runtime takes a moment longer than the pause, which is rare, and several threads then allocate
  at once.

### Real memory
The budget in force bounds the real memory that pages take, whether a job is called directly, on a
thread, in a pool or in isolation. Each job allocates its own pages, in blocks of about 512 KiB, and
frees them before they're lent again. On top of the budget, and of your program's own memory, allow:

| For | Allow |
|-|-|
| Each running job | 1 MiB, mostly the unused end of its last block |
| Each thread that runs jobs | 8 MiB, of freed blocks that the runtime keeps for it |
| The allocator's rounding | 1% of the budget, or about 2% if the page size isn't a power of two |
| Stages and cuts, if you use any | 32 MiB, of freed memory that the runtime leaves idle |

So one job with 512 MiB brings a process to 519 MiB, and four threads that compete for it to about 535.
The process may not get smaller when jobs end, since the runtime keeps freed memory to use again.

### Speed
On four cores, bench/main.stet measures about 5 ns for a safe point with nothing to do, or 25 ns with
four threads calling nonstop. Each `declare`, `set_budget`, and start or end of a job or a stage makes
a new plan under the broker's lock, and so does a safe point that leaves a recall with nothing to gain.
With tables of 70 rows, a plan takes about 10 µs for 4 jobs and 1 ms for 256.

### Known limits
- **Thousands of waiting jobs can take minutes,** since every plan covers them too. After a rise, 4,000
  jobs that waited on their leases took about 90 s to end, and 4,000 queued newcomers took about 30 s
  to start.
- **Many small jobs can leave a later large one over its allowance.** After 1,024 jobs of 7 pages, one
  with all 512 MiB peaked at 543 MiB, against the 526 allowed.
- **A loan can kill a job that has a `memory` limit.** A *loan* is any pages above a job's minimum. All
  of its pages count toward the limit of the pool item or isolated call that it's in, and the broker
  doesn't know that limit. So the job's table has to stop short of it.
- **Pages should be 768 KiB or less.** The allocator may round a larger one up by as much as a quarter.

## The demo
    stet build demo/main.stet -o tmp/demo && tmp/demo

Four threads run six external sorts and four k-mer counts in 32 MiB, with real spill files, and check
their answers. It takes a few seconds, and charts the pages that each job held over time. The numbers
vary with the threads' timing, but one run spilled 134 MiB with the broker and 210 MiB with equal
shares. It then runs them again, and halves the budget while "count 10-mers" runs.

## What's proved
The broker keeps *books* of what each job holds, and of its *target*, the size that's planned for it.
Once the plan has room for a queued job's minimum, that minimum is *promised*, and the job only waits
for the pages.

These are proved of the books (core/ledger.stet and its parts), for any tables, goals and order of
calls:
- No grant takes the pages that jobs hold above the goal, so they never rise while they're over it.
- While they're over it, some job has a recall to answer, unless every job is down to its minimum.
- Nobody starts or gets a larger minimum unless the running jobs' minimums then fit in the goal.
- A new goal changes no job's pages or table. The jobs that it fails with `OverBudget` are exactly
  those that are waiting for a minimum above it, and no later goal undoes that.
- A running job's new table fails at once with `OverBudget` exactly when its minimum is above both
  the job's old one and the goal.
- A job loses pages only by giving them up at its own safe point, or by ending. It only gains pages
  that nobody holds.
- A job that has started always holds its minimum, and no recall asks it to go lower.
- A job that holds more than its target has a recall to answer, whether or not it's waiting.
- Some job can always go on. Either it isn't waiting on its lease, or it has a recall to answer, or
  its wait is ready to end, in success or failure.
- A wait only gets `WouldDeadlock` when every other job is stuck: it's queued, or it's waiting for a
  cut below the running jobs' minimums. A wait for a cut only gets it if that cut is below them,
  and its error then has their total and the goal.
- Starting or ending a job's wait for a cut changes no job's pages, table or target.
- A job is only asked for pages that its table has a use for if the promised minimums and the pages
  that are in use don't fit in the goal, or if the plan spills less than leaving them would.
- Unless a job holds more than its table's largest size, it's never asked for pages when it could keep
  them all within the goal, beside what's planned for the others.
- A job's target is a size that its table lists, or else just what it holds, if that's below the largest.
- A loan leaves enough pages free for every promised minimum, and none is planned for a queued job.
- Newcomers that were queued when they came, or left queued by a cut, start in the order that they
  came, and never while a running job is queued.

These are proved of each plan (core/planner.stet, and `keep_odd_pages` in core/ledger/targets.stet).
That the books follow it is only tested:
- If one job could make all the room that the minimums or a cut need, the plan spills no more than
  asking that job would.
- Letting jobs keep their odd pages takes nothing from the listed size that's planned for any job.

These carry the books' rules to a job (broker.stet's parts, and proved.stet):
- The broker answers each job from its own entry in the books. The pages that it holds there change
  only at its own safe point, or when it ends.
- `is_recalled` is true just when the broker's answer is a recall.
- A safe point that succeeds has asked the broker, and answered any recall or offer of pages.
- After it has answered a recall or an offer, a job has exactly as many pages as the broker said that
  it holds. Only that and its end change its count.
- A recall calls `save` with the broker's `keep`, and only the pages from there on are returned. If
  `save` fails, the call fails and the job keeps its pages, but that part is only tested.
- `declare` never leaves the job waiting, whether it succeeds or fails. When it succeeds, the job has
  its new table and minimum, but that part is only tested.
- A job drops pages before it tells the broker that they're returned. It drops them all before it
  ends, whether its work returns or fails.
- Each change to the books wakes every waiting job that then has a recall, or whose wait is ready to
  end. One that brings the pages within the goal wakes those who wait for a cut.
- Either `wait_for_cut` only succeeds once the broker says that the pages are within the goal, and
  neither changes the goal.
- `lease.wait_for_cut` begins with a safe point, loses pages only at safe points, and fails if one of
  those does. The job keeps its table, and counts as waiting until the call is over.
- A report lists every job as the books have it: its minimum, pages and target, and whether it's
  waiting. It gives the goal and the budget in force.
- Nothing panics inside the broker's lock, short of running out of memory or of 2^63 jobs and waits.

These are proved of stages (core/rooms.stet, state.stet and stages.stet):
- The goal is always the budget that was last asked for, less the room of every stage, and never below 0.
- A stage is turned down exactly when its room and the others' add up to more than the budget, and
  then nothing changes. The room that its error gives is only tested.
- Either `with_room` takes its room before it waits, and goes on to its stage only once the broker
  has said that the pages are within the goal.
- Whether it returns or fails, it gives back its own room and no other. That it does so after a
  panic, and not until its stage is over, is only tested.

And these are proved of the pages themselves (core/blocks.stet):
- The pages that a job keeps hold what they held, and new ones are all zeros.
- A write changes only its own page, and `swap` exchanges just the two.
- A job has no more blocks than its pages need. It owns them, so no other job can reach them.

### Where the proofs stop
- Each claim is about one call. The broker's side and the job's side are proved separately, and rely
  on `Memory` passing each call to the same broker, one change at a time.
- They say nothing about what `work` and `save` do, or that a job ever reaches a safe point. A job
  that's stuck in `broker.wait_for_cut`, or on a second lease, still counts as able to go on.
- They don't cover a job that panics. The runtime then frees its pages and has it leave.
- The claims share a few one-line helpers with the code, such as `Account.floor`, `is_queued` and
  `Bid.in_use`.

## What's only tested
Besides the parts that are marked above:
- The real memory that pages take, and that cutting them frees it. test/memory.sh measures it on
  Linux, for jobs that are run in each of the ways above and that return, fail or panic, with pages
  of many sizes. test/stage_*.sh and test/back_to_back.sh do so for stages, as they start, as they end
  and one after another. The figures depend on Stet's allocator.
- That jobs run under the process limit that's given above, and that it holds down a busy process's
  peak (test/process_limit.sh). A server's was only tried by hand, and a cgroup's not at all.
- When there's a pause, and that `max_wait` limits only the wait.
- That threads really go on: a sleeper hears its wake, answers recalls while it waits, and runs
  `work` only once it has its minimum, and a job's pages go back after a panic. Also that a job
  whose wait a cut has failed gets the error, and that a wait for a cut hears its wake, or fails when
  it's canceled or refused. Tests simulate many interleavings, and test/contention.stet uses real
  threads, with fixed and changing budgets, and with stages.
- That a plan is a good one, and that making it ends. It's compared with a plain version of marginal
  benefit, for dozens of jobs. In long drawn runs of the books with up to 24 jobs, it has to get at
  least half of the best possible saving, and leave no page free that a job could use. Making room
  for a newcomer may add at most twice the spill that the best choice of recalls would.
  test/large_tables.stet times plans for tables of 100,000 rows.
- That a cut recalls just what a newcomer of that size would, and which promises it takes back.
- That the listed sizes are planned as they would be if nobody held odd pages, and that jobs keep
  those in the order that they joined.
- That no job stays queued without cause, which of several queued running jobs gets room first, and
  which wait is refused in a deadlock.
- The reports' names, totals and text, and the demo's sorts and counts.
- That the example above runs in a new program (test/readme.sh).

## What's checked at run time
Each of these is a panic in the job that made the call, outside the broker's lock:
- A page number that the job doesn't hold, and the indexes and sums inside its blocks.
- A lease that's used under another broker, or `work` that ends with another broker's pages.
- A `save` that exchanges its pages for another lease's, even if it then fails.
- A job that would keep more pages than the books have it hold, which only a bug here could cause.
- A wait for a cut by a job that's already waiting.
