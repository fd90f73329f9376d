import ./helpers { pages_in, set_of }
import ./job { Workload, min_pages }

type FewPages = Int where min_pages <= it <= 700

fn expect_exact_log(edit log: DirtyLog, job: Job, from: Size, to: Size) {
  var written = Set<Size>()
  for number in from..to { written.add(job.page_of(number)) }

  var dirty = set_of([1, 9], job.page_count)
  expect log.collect(job, from, to, edit dirty) == written.size
  expect pages_in(dirty.groups()) == written.union(Set.of([1, 9])).keys().sorted()
}

test "each tick adds just the pages of its writes, and counts each once" (
  workload: Workload,
  seed: u64,
  page_count: FewPages,
  first: u32,
  ticks: List<u8>,
) {
  job = Job { workload, seed, page_count }
  var log = DirtyLog.new(page_count), from: Size = first
  for writes in ticks {
    expect_exact_log(edit log, job, from, from + writes)
    from += writes
  }
}

test "a tick's pages are the same when cores share its writes" {
  job = Job { workload: each(:database, :flood), seed: 3, page_count: each(20, 30_000) }
  var log = DirtyLog.new(job.page_count)
  expect_exact_log(edit log, job, 77, 77 + min_shared_writes + each(-1, 0, 3))
}

test "a long silence's pages are the same, whether or not its writes reach all of them" (
  seed: u64,
) {
  job = Job { workload: each(:database, :flood), seed, page_count: each(64, 65, 700) }
  var log = DirtyLog.new(job.page_count)
  expect_exact_log(edit log, job, 77, 77 + each(5000, 40_000))
}
