// Makes the background job's writes to the original's memory, and the journal's copies to the
// spare's.
//
// No write or copy involves two pages, so each page is taken through its whole history in turn:
// it's booted, written, copied, written again and so on, and at last compared with the spare's. The
// bytes come out as they would in order of time, but they never leave a core's nearest cache, all
// cores can work at once, and a page needn't be kept once it has been compared.
import parallel
import ./control
import ./job { Job }
import ./journal { Delivery, Journal }
import ./memory { Page, stir_words, words_per_page }
import ./page_set { bit_of, group_pages }
import ./write_index { WriteIndex }

// One page, on both machines.
pub data PagePair { original: Page, spare: Page }

const blank = [u64(0); words_per_page]

// Returns how many of the job's pages differ on the two machines, after this many writes.
pub fn count_differing_pages(job: Job, writes: Size, journal: Journal) -> Size {
  // An index of more writes would take more room than keeping the pages from stage to stage does.
  fits = not job.is_scattered()
    or writes <= min(max(job.page_count * 2048, 1 << 22), write_index.max_writes)
  stage_writes = if fits {
    writes
  } else {
    (job.page_count * 128).clamp(1 << 20, write_index.max_writes)
  }

  run(job, writes, journal, stage_writes, keeps_pages: not fits).differing
}

// The pages are listed by region, and only if they were to be kept.
pub data Replayed { differing: Size, pages: List<List<PagePair>> }

// Goes through all the pages once for each `stage_writes` writes.
pub fn run(
  job: Job,
  writes: Size,
  journal: Journal,
  stage_writes: Size,
  keeps_pages: Bool,
) -> Replayed {
  require writes <= stage_writes or (keeps_pages and stage_writes > 0)

  var kept = List<List<PagePair>>(), from = 0
  loop {
    to = min(from + stage_writes, writes)
    index = if job.is_scattered() { WriteIndex.new(job, from, to) } else { none }
    region_pages = index?.region_pages() else group_pages
    stage = Stage { job, from, to, region_pages, keeps_pages }

    var differing = List.filled(job.page_count.ceil_div(region_pages), 0)
    kept.grow_to(differing.size, [])
    parallel.each_index(differing.size, region => {
      differing[region] = match index {
        some(found) => stage.run_scattered(region, found, journal, edit kept[region])
        none => stage.run_ring(region, journal, edit kept[region])
      }
    })

    if to == writes { return Replayed { differing: differing.sum(), pages: kept } }
    from = to
  }
}

// The writes `from..to`, and the copies that were made among them.
data Stage { job: Job, from: Size, to: Size, region_pages: Size, keeps_pages: Bool }

fn Stage.run_ring(self, region: Size, journal: Journal, edit kept: List<PagePair>) -> Size {
  (per_page, words) = (@job.records_per_page(), @job.workload.record_words)
  lap = @job.ring_pages() * per_page
  @each_page(region, edit kept, (page, edit pair) => {
    // The page's next write is to this record, in the lap that reaches the page at `lap_start`.
    var lap_start = @from / lap * lap + (page - control.page_count) * per_page
    var record = (@from - lap_start).clamp(0, per_page)
    is_in_ring = page - control.page_count < @job.ring_pages()
    @write_and_copy(page, journal, edit pair, (edit original, until) => {
      while is_in_ring {
        if record == per_page { (lap_start, record) = (lap_start + lap, 0) }
        if lap_start + record >= until { break }
        stir_words(edit original, record * words, words, @job.salt(lap_start + record))
        record += 1
      }
    })
  })
}

fn Stage.run_scattered(
  self,
  region: Size,
  index: WriteIndex,
  journal: Journal,
  edit kept: List<PagePair>,
) -> Size {
  sorted = index.sort_region(region)
  @each_page(region, edit kept, (page, edit pair) => {
    writes = sorted.to_page(page - region * @region_pages)
    var at = 0
    @write_and_copy(page, journal, edit pair, (edit original, until) => {
      while at < writes.size and @from + writes[at] < until {
        salt = @job.salt(@from + writes[at])
        stir_words(edit original, @job.scattered_slot(salt), @job.workload.record_words, salt)
        at += 1
      }
    })
  })
}

// Passes each of the job's pages in the region to `advance`, and counts those that then differ.
inline fn Stage.each_page(
  self,
  region: Size,
  edit kept: List<PagePair>,
  advance: fn(Size, edit PagePair),
) -> Size {
  first = max(region * @region_pages, control.page_count)
  var pair = PagePair { original: blank, spare: blank }, differing = 0
  for page in first..min((region + 1) * @region_pages, @job.page_count) {
    if @from == 0 {
      pair = PagePair { original: blank, spare: blank }
      stir_words(edit pair.original, 0, words_per_page, @job.boot_salt(page))
    } else {
      pair = kept[page - first]
    }

    advance(page, edit pair)
    differing += Int(pair.original != pair.spare)
    if @keeps_pages {
      if @from == 0 { kept.push(pair) } else { kept[page - first] = pair }
    }
  }

  differing
}

// `write_until` has to make the page's remaining writes whose numbers are below the one it's given.
// A copy that falls between two stages is made in both, which does no harm.
inline fn Stage.write_and_copy(
  self,
  page: Size,
  journal: Journal,
  edit pair: PagePair,
  write_until: fn(edit Page, Size),
) {
  for delivery in journal.by_group[page / group_pages] {
    if (delivery.bits & bit_of(page)) != 0 and @from <= delivery.writes_done <= @to {
      write_until(edit pair.original, delivery.writes_done)
      pair.spare = pair.original
    }
  }

  write_until(edit pair.original, @to)
}
