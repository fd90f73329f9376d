// Makes the background job's writes to the original's memory, and the journal's copies to the
// spare's.
//
// No write or copy involves two pages, so each page is taken through its whole history in turn:
// it's booted, written, copied, written again and so on, and at last compared with the spare's. The
// bytes come out as they would in order of time, but they never leave a core's nearest cache, all
// cores can work at once, and a page needn't be kept once it has been compared.
import parallel
import cpu/simd512
import ./control
import ./job { Job }
import ./journal { Delivery, Journal }
import ./memory { Page, Slot, stir_words, stirred, words_per_page }
import ./page_set { group_pages, has_page }
import ./write_index { WriteIndex }

// One page, on both machines.
pub data PagePair { original: Page, spare: Page }

const blank = [u64(0); words_per_page]
const min_stage_writes = 1 << 18  // Enough to give four cores a block of the index each.

// Returns how many of the job's pages differ on the two machines, after this many writes.
pub fn count_differing_pages(job: Job, writes: Size, journal: Journal) -> Size {
  if not job.is_scattered() or writes <= stage_size(job, words_per_page) {
    return run(job, writes, journal, writes, keeps_pages: false).differing
  }

  // Indexing this many writes at once could take more room than keeping both memories whole does.
  run(job, writes, journal, stage_size(job, words_per_page / 8), keeps_pages: true).differing
}

fn stage_size(job: Job, writes_per_page: Size) -> Size {
  (job.page_count * writes_per_page).clamp(min_stage_writes, write_index.max_writes)
}

// The pages are listed by region, and only if they were to be kept.
pub data Replayed { differing: Size, pages: List<List<PagePair>> }

// Goes through all the pages once for each `stage_writes` writes.
pub fn run(
  job: Job,
  writes: Size,
  journal: Journal,
  stage_writes: Size,
  keeps_pages: Bool,
) -> Replayed {
  require writes <= stage_writes or (keeps_pages and stage_writes > 0)

  var kept = List<List<PagePair>>(), from = 0
  loop {
    to = min(from + stage_writes, writes)
    index = if job.is_scattered() { WriteIndex.new(job, from, to) } else { none }
    region_pages = index?.region_pages() else group_pages
    stage = Stage { job, from, to, region_pages, keeps_pages }

    var differing = List.filled(job.page_count.ceil_div(region_pages), 0)
    kept.grow_to(differing.size, [])
    parallel.each_index(differing.size, region => {
      differing[region] = match index {
        some(found) => stage.run_scattered(region, found, journal, edit kept[region])
        none => stage.run_ring(region, journal, edit kept[region])
      }
    })

    if to == writes { return Replayed { differing: differing.sum(), pages: kept } }
    from = to
  }
}

// The writes `from..to`, and the copies that were made among them.
data Stage { job: Job, from: Size, to: Size, region_pages: Size, keeps_pages: Bool }

simd fn Stage.run_ring(self, region: Size, journal: Journal, edit kept: List<PagePair>) -> Size {
  simd512.enable()
  if @job.workload == :camera {
    @run_camera(region, journal, edit kept)
  } else {
    @run_historian(region, journal, edit kept)
  }
}

// A page is rewritten whole once in each lap of the ring, and takes many laps at a time.
inline fn Stage.run_camera(
  self,
  region: Size,
  journal: Journal,
  edit kept: List<PagePair>,
) -> Size {
  lap = @job.ring_pages()
  var salts = [u64(0); 64]
  @each_page(region, edit kept, (page, edit pair) => {
    place = page - control.page_count
    var next = if place < lap { place + (@from - place).ceil_div(lap) * lap } else { @to }
    @write_and_copy(page, journal, edit pair, (edit original, until) => {
      while next < until {
        laps = min((until - next).ceil_div(lap), salts.size)
        for k in 0..laps { salts[k] = @job.salt(next + k * lap) }
        for eighth in 0..8 { stir_eighth(edit original, eighth, salts[..laps]) }
        next += laps * lap
      }
    })
  })
}

// A page's eight records are written in turn, once in each lap. An idle job has no writes to make.
inline fn Stage.run_historian(
  self,
  region: Size,
  journal: Journal,
  edit kept: List<PagePair>,
) -> Size {
  lap = @job.ring_pages() * 8
  first_lap = @from / lap * lap
  @each_page(region, edit kept, (page, edit pair) => {
    // The page's next write is to this record, in the lap that reaches the page at `arrival`.
    var arrival = first_lap + (page - control.page_count) * 8
    var record = (@from - arrival).clamp(0, 8)
    @write_and_copy(page, journal, edit pair, (edit original, until) => {
      while arrival < until {
        end = min(until - arrival, 8)
        var salts = [u64(0); 8]
        for k in 0..8 { salts[k] = @job.salt_after(arrival, u32(k)) }
        for k in record..end { stir_eighth(edit original, k, [salts[k]]) }
        if end < 8 {
          record = end
          break
        }

        (arrival, record) = (arrival + lap, 0)
      }
    })
  })
}

spec fn stirred_by_all(word: u64, salts: [u64], slot: Slot) -> u64 {
  last = salts.last() else return word
  stirred(stirred_by_all(word, salts[..salts.size - 1], slot), last, u64(slot))
}

// Takes an eighth of a page through all the salts, while it stays in eight vector registers.
inline fn stir_eighth(edit words: Page, eighth: Size, salts: [u64]) {
  require eighth < 8
  claim every slot in 0..words_per_page {
    before = (old words)[slot]
    words[slot] == if slot / 64 == eighth { stirred_by_all(before, salts, slot) } else { before }
  }

  first = eighth * 64
  var rows = load_eighth(words, eighth)
  for at, salt in salts {
    invariant every i in 0..8 {
      every k in 0..8 {
        rows[i][k] == stirred_by_all(words[first + i * 8 + k], salts[..at], first + i * 8 + k)
      }
    }

    stir_rows(edit rows, first, salt)
  }

  store_eighth(edit words, eighth, rows)
}

type Rows = [[u64; 8]; 8]

inline fn load_eighth(words: Page, eighth: Size) -> Rows {
  require eighth < 8
  claim every i in 0..8 {
    every k in 0..8 { result[i][k] == words[eighth * 64 + i * 8 + k] }
  }

  var rows = [[u64(0); 8]; 8]
  for i in 0..8 {
    for k in 0..8 { rows[i][k] = words[eighth * 64 + i * 8 + k] }
  }

  rows
}

inline fn stir_rows(edit rows: Rows, first: Slot, salt: u64) {
  claim every i in 0..8 {
    every k in 0..8 {
      rows[i][k] == stirred((old rows)[i][k], salt, u64(first + i * 8 + k))
    }
  }

  shifted = salt +% u64(first)
  for i in 0..8 {
    for k in 0..8 { rows[i][k] = stirred(rows[i][k], shifted, u64(i * 8 + k)) }
  }
}

inline fn store_eighth(edit words: Page, eighth: Size, rows: Rows) {
  require eighth < 8
  claim every slot in 0..words_per_page {
    words[slot]
      == if slot / 64 == eighth { rows[slot / 8 % 8][slot % 8] } else { (old words)[slot] }
  }

  for i in 0..8 {
    for k in 0..8 { words[eighth * 64 + i * 8 + k] = rows[i][k] }
  }
}

simd fn Stage.run_scattered(
  self,
  region: Size,
  index: WriteIndex,
  journal: Journal,
  edit kept: List<PagePair>,
) -> Size {
  simd512.enable()
  sorted = index.sort_region(region)
  var salts = List<u64>()
  @job.specialize(job => @each_page(region, edit kept, (page, edit pair) => {
    writes = sorted.to_page(page - region * @region_pages)
    salts.grow_to(writes.size, 0)
    for k, write in writes { salts[k] = job.salt_after(@from, write) }

    var at = 0
    @write_and_copy(page, journal, edit pair, (edit original, until) => {
      while at < writes.size and writes[at] < until - @from {
        stir_words(
          edit original,
          job.scattered_slot(salts[at]),
          job.workload.record_words,
          salts[at],
        )
        at += 1
      }
    })
  }))
}

// Passes each of the job's pages in the region to `advance`, and counts those that then differ.
inline fn Stage.each_page(
  self,
  region: Size,
  edit kept: List<PagePair>,
  advance: fn(Size, edit PagePair),
) -> Size {
  first = max(region * @region_pages, control.page_count)
  var pair = PagePair { original: blank, spare: blank }, differing = 0
  for page in first..min((region + 1) * @region_pages, @job.page_count) {
    if @from == 0 {
      salt = @job.boot_salt(page)
      for slot in 0..words_per_page { pair.original[slot] = stirred(0, salt, u64(slot)) }
    } else {
      pair = kept[page - first]
    }

    advance(page, edit pair)
    var changed_bits: u64 = 0
    for slot in 0..words_per_page { changed_bits |= pair.original[slot] ^ pair.spare[slot] }
    differing += Int(changed_bits != 0)
    if @keeps_pages {
      if @from == 0 { kept.push(pair) } else { kept[page - first] = pair }
    }
  }

  differing
}

// `write_until` has to make the page's remaining writes whose numbers are below the one it's given.
// A copy that falls between two stages is made in both, which does no harm.
inline fn Stage.write_and_copy(
  self,
  page: Size,
  journal: Journal,
  edit pair: PagePair,
  write_until: fn(edit Page, Size),
) {
  var has_spare = @from > 0
  for delivery in journal.by_group[page / group_pages] {
    if has_page(delivery.bits, page) and @from <= delivery.writes_done <= @to {
      write_until(edit pair.original, delivery.writes_done)
      copy_page(pair.original, edit pair.spare)
      has_spare = true
    }
  }

  write_until(edit pair.original, @to)

  // Until its first copy, the spare's page is blank.
  if not has_spare { pair.spare = blank }
}

// An assignment would call a routine whose vectors are half as wide.
inline fn copy_page(from: Page, edit to: Page) {
  claim to == from

  for eighth in 0..8 { store_eighth(edit to, eighth, load_eighth(from, eighth)) }
}
