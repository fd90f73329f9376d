// Logs the pages that the background job writes, as a hypervisor's dirty log does.
//
// The log has one bit for each page, so that of 512 MiB is 16 KiB and stays in the nearest cache.
// A tick costs time for its writes, and none for the pages that they leave alone.
import ./control
import ./job { Job }
import ./page_set { PageSet, bit_of, group_pages }

// Its fields are scratch space, which is empty between calls.
pub type DirtyLog { seen: PageSet, pages: List<u32> = [] }

pub fn DirtyLog.new(page_count: Size) -> DirtyLog { DirtyLog { seen: PageSet.empty(page_count) } }

// Adds the pages of the writes `from..to` to `dirty`, and returns how many different ones they are.
pub fn DirtyLog.collect(edit self, job: Job, from: Size, to: Size, edit dirty: PageSet) -> Size {
  if to <= from { return 0 }
  if not job.is_scattered() { return collect_ring(job, from, to, edit dirty) }

  for number in from..to { @pages.push(u32(job.scattered_page(job.salt(number)))) }

  var count = 0
  for page in @pages {
    count += Int(not @seen.has(page))
    @seen.add(page)
    dirty.add(page)
  }

  for page in @pages { @seen.words[page / group_pages] = 0 }
  @pages.clear()
  count
}

// The writes to a ring cover one range of pages, which may wrap around.
fn collect_ring(job: Job, from: Size, to: Size, edit dirty: PageSet) -> Size {
  (ring, per_page) = (job.ring_pages(), job.records_per_page())
  first = from / per_page % ring
  count = min((to - 1) / per_page - from / per_page + 1, ring)
  wrapped = max(first + count - ring, 0)

  start = control.page_count
  dirty.add_range(start + first, start + first + count - wrapped)
  dirty.add_range(start, start + wrapped)
  count
}
