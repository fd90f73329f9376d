// Logs the pages that the background job writes, as a hypervisor's dirty log does.
//
// The log has one bit for each page, so that of 512 MiB is 16 KiB and stays in the nearest cache.
// Collecting a few writes takes time only for those. Once a scattered job's are many, with at least
// one for every 16 pages, they're logged in whole sets, which also takes time for the guest's size.
import parallel
import ./control
import ./job { Job }
import ./page_set { PageSet, group_pages }

const min_shared_writes = 4096  // Fewer aren't worth sharing among cores.
const parts = 4

// Its fields are scratch space, and `seen` is empty between calls.
pub type DirtyLog { seen: PageSet, pages: List<u32> = [] }

pub fn DirtyLog.new(page_count: Size) -> DirtyLog { DirtyLog { seen: PageSet.empty(page_count) } }

// Adds the pages of the writes `from..to` to `dirty`, and returns how many different ones they are.
pub fn DirtyLog.collect(edit self, job: Job, from: Size, to: Size, edit dirty: PageSet) -> Size {
  claim dirty.has_grown_from(old dirty)
  claim every number in from..to { dirty.has(job.page_of(number)) }
  claim dirty.count() <= (old dirty).count() + job.most_pages(max(to - from, 0))
  claim result <= job.most_pages(max(to - from, 0))

  if to <= from { return 0 }
  if not job.is_scattered() { return collect_ring(job, from, to, edit dirty) }

  if to - from >= max(job.page_count / 16, min_shared_writes) {
    return collect_many(job, from, to, edit dirty)
  }

  @pages.clear()
  @pages.grow_to(to - from, 0)
  job.find_pages(from, edit @pages)

  var count = 0
  for at, page in @pages {
    // Without this, the proof only just passes.
    invariant every number in from..from + at { dirty.has(job.page_of(number)) }
    invariant dirty.count() <= (old dirty).count() + at

    count += Int(not @seen.has(page))
    @seen.add(page)
    dirty.add(page)
  }

  for page in @pages { @seen.words[page / group_pages] = 0 }
  count
}

// Cuts the writes into four parts, so that up to four cores can each log one in a set of its own.
// It then goes over each whole set to join them.
fn collect_many(job: Job, from: Size, to: Size, edit dirty: PageSet) -> Size {
  proved require job.is_scattered() and from <= to
  claim dirty.has_grown_from(old dirty)
  claim every number in from..to { dirty.has(job.page_of(number)) }
  claim dirty.count() <= (old dirty).count() + to - from
  claim result <= to - from

  var written = PageSet.empty(job.page_count)
  logs = log_parts(job, from, to)
  for at, log in logs {
    invariant every page: Size {
      if logs[..at].any(done => done.has(page)) { written.has(page) }
    }

    invariant written.count() <= logs[..at].sum(done => done.count())

    written.add_all(log)
  }

  dirty.add_all(written)
  written.count()
}

fn log_parts(job: Job, from: Size, to: Size) -> List<PageSet> {
  proved require job.is_scattered() and from <= to
  claim every number in from..to { result.any(log => log.has(job.page_of(number))) }
  claim result.sum(log => log.count()) <= to - from

  share = (to - from).ceil_div(parts)
  parallel.filled_by(parts, part => {
    pages_written(job, min(from + part * share, to), min(from + (part + 1) * share, to))
  })
}

fn pages_written(job: Job, from: Size, to: Size) -> PageSet {
  proved require job.is_scattered()
  claim never panics
  claim every number in from..to { result.has(job.page_of(number)) }
  claim result.count() <= max(to - from, 0)

  var written = PageSet.empty(job.page_count), buffer = [u32(0); 512], first = from
  var first_unwritten = control.page_count

  // A long silence leaves billions of writes, and once every page has one the rest add nothing.
  while first < to and first_unwritten < job.page_count {
    invariant every page in control.page_count..first_unwritten { written.has(page) }

    edit pages = buffer[..min(to - first, buffer.size)]
    job.find_pages(first, edit pages)
    for at, page in pages {
      invariant every number in from..first + at { written.has(job.page_of(number)) }
      invariant written.count() <= first + at - from

      written.add(page)
    }

    first += pages.size
    while written.has(first_unwritten) { first_unwritten += 1 }
  }

  written
}

// The writes to a ring cover one range of pages, which may wrap around.
fn collect_ring(job: Job, from: Size, to: Size, edit dirty: PageSet) -> Size {
  proved require not job.is_scattered() and from < to
  claim dirty.has_grown_from(old dirty)
  claim every number in from..to { dirty.has(job.page_of(number)) }
  claim dirty.count() <= (old dirty).count() + job.most_pages(to - from)
  claim result <= job.most_pages(to - from)

  (ring, per_page) = (job.ring_pages(), job.records_per_page())
  first = from / per_page % ring
  count = min((to - 1) / per_page - from / per_page + 1, ring)
  wrapped = max(first + count - ring, 0)

  start = control.page_count
  dirty.add_range(start + first, start + first + count - wrapped)
  dirty.add_range(start, start + wrapped)
  count
}
