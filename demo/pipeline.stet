// A pretend sequencing pipeline. Each lane is a thread that runs its jobs one after another, on
// made-up data, and checks their answers.
import broker { Memory, PageSize, Report }
import cores
import io
import splitmix
import tasks
import ./counting
import ./sorting
import ./spilling { SpillFile }

// A sort is of 8-byte positions. A count's k-mers have `k` bases of two bits each.
pub type Work = sort(reads: Size) | count(k: KmerLength, kmers: u32)
pub type KmerLength = Int where 1 <= it <= 16

// A job that `needs_room` stands for a stage with a large index, and halves the budget while it
// runs.
pub data Job { name: Text, work: Work, needs_room: Bool = false }
pub data Pipeline { lanes: List<List<Job>>, budget: Size, page_size: PageSize }

pub data WrongAnswer { job: Text }

locked port Board = Bulletin { post, finish_lane, is_done, posted }

type Bulletin { lanes_left: Size, reports: List<Report> = [] }

fn Bulletin.post(edit self, take report: Report) { @reports.push(report) }

fn Bulletin.finish_lane(edit self) { @lanes_left -= 1 }

fn Bulletin.is_done(self) -> Bool { @lanes_left == 0 }

fn Bulletin.posted(self) -> List<Report> { @reports }

// Runs all the lanes under one broker. Returns its reports from every 10 ms, and from the end.
pub fn Pipeline.run_shared(self, folder: Path) -> List<Report> {
  with Memory = broker.new(@budget, @page_size), Board = Bulletin { lanes_left: @lanes.size } {
    cores.each(@lanes.size + 1, thread => {
      if thread < @lanes.size {
        @run_lane(thread, folder)
        Board.finish_lane()
      } else {
        while tasks.sleep(10ms) is :woke and not Board.is_done() { Board.post(broker.report()) }
      }
    })

    Board.posted() + [broker.report()]
  }
}

// For comparison, gives each lane an equal share that it keeps. Returns the bytes that are spilled.
pub fn Pipeline.run_split(self, folder: Path) -> Int {
  with Board = Bulletin { lanes_left: @lanes.size } {
    cores.each(@lanes.size, lane => Board.post(@run_lane_alone(lane, folder)))
    Board.posted().sum(report => report.total.bytes_spilled)
  }
}

fn Pipeline.run_lane_alone(self, lane: Size, folder: Path) -> Report {
  // allow(per-core-state): the point of this run is that the lanes don't share.
  with Memory = broker.new(@budget / @lanes.size, @page_size) {
    @run_lane(lane, folder)
    broker.report()
  }
}

fn Pipeline.run_lane(self, lane: Size, folder: Path) {
  path: Path = "{folder}/lane{lane}"
  for job in @lanes[lane] {
    if job.needs_room {
      broker.with_room(@budget - @budget / 2, () => @run_job(job, path))
    } else {
      @run_job(job, path)
    }
  }
}

fn Pipeline.run_job(self, job: Job, path: Path) {
  file = SpillFile.create(path)
  is_right = match job.work {
    :sort(reads) => sorts_right(job.name, @page_size, file, reads)
    :count(k, kmers) => counts_right(job.name, @page_size, file, k, kmers)
  }

  io.remove(path, durable: false)
  if not is_right { fail WrongAnswer { job: job.name } }
}

// The output has to be in order, and its checksum has to cancel the input's.
fn sorts_right(name: Str, page_size: Size, take file: SpillFile, reads: Size) -> Bool {
  var seed = u64(reads), sum_in = u64(0), sum_out = u64(0), last = u64(0), is_in_order = true
  sorting.sort(
    name,
    page_size,
    file,
    reads,
    () => {
      position = splitmix.next(edit seed)
      sum_in = sum_in +% splitmix.mix(position)
      position
    },
    position => {
      if position < last { is_in_order = false }
      last = position
      sum_out = sum_out +% splitmix.mix(position)
    },
  )

  is_in_order and sum_in == sum_out
}

fn counts_right(
  name: Str,
  page_size: Size,
  take file: SpillFile,
  k: KmerLength,
  kmers: u32,
) -> Bool {
  kinds = 1 << (2 * k)
  var seed = u64(kmers), sum_in = u64(0), sum_out = u64(0)
  counting.count(
    name,
    page_size,
    file,
    kinds,
    kmers,
    () => {
      kmer = splitmix.next(edit seed) & u64(kinds - 1)
      sum_in = sum_in +% splitmix.mix(kmer)
      u32(kmer)
    },
    (kmer, times) => { sum_out = sum_out +% splitmix.mix(u64(kmer)) *% u64(times) },
  )

  sum_in == sum_out
}

// The sample's job for which the demo halves the budget. Others come before and after it in its
// lane.
pub const stage = "count 10-mers"

// Four lanes that share 32 MiB, which is less than the largest sort would need by itself.
pub fn sample() -> Pipeline {
  lanes: List<List<Job>> = [
    [
      sort_job("sort genome", 6_000_000),
      sort_job("sort plasmids", 1_000_000),
      sort_job("sort exome", 3_000_000),
    ],
    [count_job("count 11-mers", 11, 40_000_000), sort_job("sort repeats", 2_000_000)],
    [
      sort_job("sort lane 1", 2_000_000),
      count_job(stage, 10, 60_000_000),
      sort_job("sort lane 2", 2_000_000),
    ],
    [count_job("count barcodes", 8, 50_000_000), count_job("count variants", 11, 30_000_000)],
  ]

  Pipeline { lanes, budget: 512, page_size: 64 << 10 }
}

// Returns the same pipeline, with the budget halved for one job.
pub fn Pipeline.with_room_for(take self, name: Str) -> Pipeline {
  for edit lane in @lanes {
    for edit job in lane { job.needs_room = job.name == name }
  }

  self
}

fn sort_job(name: Str, reads: Size) -> Job { Job { name, work: :sort(reads) } }

fn count_job(name: Str, k: KmerLength, kmers: u32) -> Job { Job { name, work: :count(k, kmers) } }
