// Makes the background job's writes to the original's memory, and the journal's copies to the
// spare's.
//
// No write or copy involves two pages, so each page is taken through its whole history in turn:
// it's booted, written, copied, written again and so on, and at last compared with the spare's. The
// bytes come out as they would in order of time, but a page's writes are made in a core's nearest
// cache, and all cores can work at once, each on a region of the pages.
//
// A scattered job's writes have to be indexed by page first, and there may be too many for one
// index. They're then cut into stages, and a page has to be kept from one stage to the next. So
// there are three ways to replay, which give the same answer and differ in what they hold:
// - In one stage, which is the usual way. A page is dropped once it has been compared.
// - Stage by stage. It holds one stage's index at a time, but both memories whole.
// - Region by region. It holds every stage's index, but only one region's pages for each core.
part proofs/replay

import parallel
import cpu/simd512
import ./control
import ./job { Job, max_number }
import ./journal { Delivery, Journal, last_before }
import ./memory { Page, Slot, stirred, words_per_page }
import ./page_set { group_pages, has_page }
import ./vectors { copy_page }
import ./write_index { WriteIndex }
import ./writer { CameraWriter, HistorianWriter, ScatteredWriter, Span, Writer }

// One page, on both machines.
pub data PagePair { original: Page, spare: Page }

const blank = [u64(0); words_per_page]
const min_stage_writes = 1 << 18  // Enough to give four cores a block of the index each.

// What a word of the spare holds: what the original's did when its page was last copied.
pub spec fn spare_word(job: Job, journal: Journal, writes: Size, page: Size, slot: Slot) -> u64 {
  copied = journal.last_copy_before(page, writes) else return 0
  job.word_after(copied, page, slot)
}

// Whether the page would be the same on both machines, if each write and copy were made in turn.
pub spec fn is_alike(job: Job, journal: Journal, writes: Size, page: Size) -> Bool {
  every slot in 0..words_per_page {
    spare_word(job, journal, writes, page, slot) == job.word_after(writes, page, slot)
  }
}

spec fn count_unlike(job: Job, journal: Journal, writes: Size, first: Size, end: Size) -> Int {
  claim result >= 0
  claim (result == 0) == every page in first..end { is_alike(job, journal, writes, page) }

  if end <= first { return 0 }
  count_unlike(job, journal, writes, first, end - 1)
    + Int(not is_alike(job, journal, writes, end - 1))
}

// Whether every word on both machines is what it would then be.
spec fn PagePair.is_after(self, job: Job, journal: Journal, writes: Size, page: Size) -> Bool {
  job.is_page_after(writes, page, @original) and every slot in 0..words_per_page {
    @spare[slot] == spare_word(job, journal, writes, page, slot)
  }
}

// Whether a job that runs could have left these. An idle one makes no writes.
pub spec fn can_replay(job: Job, writes: Size, journal: Journal) -> Bool {
  journal.is_in_order(writes) and (job.workload != :idle or writes == 0)
}

// Returns how many of the job's pages differ on the two machines, after this many writes.
pub fn count_differing_pages(job: Job, writes: Size, journal: Journal) -> Size {
  proved require can_replay(job, writes, journal)
  claim result == count_unlike(job, journal, writes, control.page_count, job.page_count)
  claim (result == 0)
    == every page in control.page_count..job.page_count { is_alike(job, journal, writes, page) }

  // Both memories are only held whole once the writes outnumber their words.
  claim before stage_by_stage(_, _, _, _, keeps_pages) {
    if keeps_pages { writes > job.page_count * words_per_page }
  }

  match choose_way(job, writes) {
    :one_stage => stage_by_stage(job, writes, journal, writes, keeps_pages: false).differing
    :stage_by_stage => {
      stage_by_stage(job, writes, journal, small_stage_writes(job), keeps_pages: true).differing
    }
    :region_by_region => region_by_region(job, writes, journal, write_index.max_writes)
  }
}

type Way = one_stage | stage_by_stage | region_by_region

fn choose_way(job: Job, writes: Size) -> Way {
  // Only a scattered job's writes need an index.
  if not job.is_scattered() { return :one_stage }

  // Once the writes outnumber memory's words, indexing and sorting them all could take more room
  // than both memories do.
  if writes > max(memory_words(job), min_stage_writes) { return :stage_by_stage }

  if writes > write_index.max_writes { :region_by_region } else { :one_stage }
}

// Each stage goes through all of memory, so a short one wastes time and a long one takes room. With
// a write for every eight words, its index of two bytes a write is only 1/32 of the guest's size.
fn small_stage_writes(job: Job) -> Size {
  (memory_words(job) / 8).clamp(min_stage_writes, write_index.max_writes)
}

fn memory_words(job: Job) -> Size { job.page_count * words_per_page }

// Indexes every stage first, and then takes each region through them all. Returns how many pages
// differ.
fn region_by_region(job: Job, writes: Size, journal: Journal, stage_writes: Size) -> Size {
  require writes > 0, stage_writes > 0
  proved require job.is_scattered() and can_replay(job, writes, journal)
  claim result == count_unlike(job, journal, writes, control.page_count, job.page_count)

  indexes = List.filled_by(writes.ceil_div(stage_writes), stage => {
    WriteIndex.new(job, stage * stage_writes, min((stage + 1) * stage_writes, writes))
  })

  region_pages = 1 << write_index.region_bits_for(job)
  differing = parallel.filled_by(job.page_count.ceil_div(region_pages), region => {
    take_region_through_stages(job, writes, journal, indexes, region)
  })

  proof regions_add_up(job, journal, writes, region_pages, differing)
  differing.sum()
}

// Returns how many of the region's pages differ after the last stage.
fn take_region_through_stages(
  job: Job,
  writes: Size,
  journal: Journal,
  indexes: [WriteIndex],
  region: Size,
) -> Size {
  spec size = 1 << write_index.region_bits_for(job)
  proved require journal.is_in_order(max_number) and are_in_turn(indexes, job, writes)
  claim result == count_unlike(
    job,
    journal,
    writes,
    start_of(job, size, region),
    start_of(job, size, region + 1),
  )

  var kept = List<PagePair>(), differing = 0
  for at, index in indexes {
    invariant if at == 0 {
      kept.is_empty()
    } else {
      stage_of(indexes[at - 1]).has_finished(region, journal, kept, differing)
    }

    differing = stage_of(index).run_scattered(region, index, journal, edit kept)
  }

  differing
}

fn stage_of(index: WriteIndex) -> Stage {
  span = Span { job: index.job, from: index.from, to: index.from + index.offsets.size }
  Stage { span, region_pages: index.region_pages(), keeps_pages: true }
}

// The pages are listed by region, and only if they were to be kept.
pub data Replayed { differing: Size, pages: List<List<PagePair>> }

// Takes all the pages through `stage_writes` writes, then all through the next that many, and so
// on. The pages have to be kept if there's more than one stage.
pub fn stage_by_stage(
  job: Job,
  writes: Size,
  journal: Journal,
  stage_writes: Size,
  keeps_pages: Bool,
) -> Replayed {
  require writes <= stage_writes or (keeps_pages and stage_writes > 0)
  proved require can_replay(job, writes, journal)
  claim result.differing == count_unlike(job, journal, writes, control.page_count, job.page_count)

  var kept = List<List<PagePair>>(), from = 0
  spec size = if job.is_scattered() { 1 << write_index.region_bits_for(job) } else { group_pages }
  loop {
    invariant 0 <= from <= writes and (from == 0 or (keeps_pages and stage_writes > 0))
    invariant if from == 0 {
      kept.is_empty()
    } else {
      kept.size == job.page_count.ceil_div(size)
        and every region, pairs in kept { holds_region(pairs, job, journal, from, size, region) }
    }

    to = min(from + stage_writes, writes)
    index = if job.is_scattered() { WriteIndex.new(job, from, to) } else { none }
    region_pages = index?.region_pages() else group_pages
    stage = Stage { span: Span { job, from, to }, region_pages, keeps_pages }

    var differing = List.filled(job.page_count.ceil_div(region_pages), 0)
    kept.grow_to(differing.size, [])

    // Passes run in any order, so each has to know this of its region before any has begun.
    prove every region, pairs in kept { stage.can_start(region, journal, pairs) }
    parallel.each_index(differing.size, region => {
      invariant kept.size == differing.size == job.page_count.ceil_div(size)
      invariant every later in region..kept.size { stage.can_start(later, journal, kept[later]) }
      invariant every done in 0..region {
        stage.has_finished(done, journal, kept[done], differing[done])
      }

      differing[region] = match index {
        some(found) => stage.run_scattered(region, found, journal, edit kept[region])
        none => stage.run_ring(region, journal, edit kept[region])
      }
    })

    proof regions_add_up(job, journal, to, size, differing)
    if to == writes { return Replayed { differing: differing.sum(), pages: kept } }
    from = to
  }
}

// A span of writes, and the copies that were made among them.
data Stage { span: Span, region_pages: Size, keeps_pages: Bool }

// For a job that goes round a ring, or an idle one, which is replayed as a historian with no
// writes.
simd fn Stage.run_ring(self, region: Size, journal: Journal, edit kept: List<PagePair>) -> Size {
  proved require @span.job.workload is :camera | :historian or @span.has_no_writes()
  proved require @can_start(region, journal, kept)
  claim @has_finished(region, journal, kept, result)

  simd512.enable()
  if @span.job.workload == :camera {
    @run_region(region, CameraWriter.new(), journal, edit kept)
  } else {
    @run_region(region, HistorianWriter.new(@span), journal, edit kept)
  }
}

simd fn Stage.run_scattered(
  self,
  region: Size,
  index: WriteIndex,
  journal: Journal,
  edit kept: List<PagePair>,
) -> Size {
  proved require index.job == @span.job and index.region_pages() == @region_pages
  proved require index.from == @span.from and index.offsets.size == @span.to - @span.from
  proved require @can_start(region, journal, kept)
  claim @has_finished(region, journal, kept, result)

  simd512.enable()
  @span.job.specialize(job => {
    writer = ScatteredWriter.new(index.sort_region(region), region * @region_pages)
    Stage { ..self, span: Span { ..@span, job } }.run_region(region, writer, journal, edit kept)
  })
}

// Takes each of the job's pages in the region through the stage, and counts those that then differ.
inline fn Stage.run_region<W: Writer>(
  self,
  region: Size,
  take writer: W,
  journal: Journal,
  edit kept: List<PagePair>,
) -> Size {
  spec first_page = start_of(@span.job, @region_pages, region)
  spec end_page = start_of(@span.job, @region_pages, region + 1)
  proved require every page in first_page..end_page { writer.can_write(@span, page) }
  proved require @can_start(region, journal, kept)
  claim @has_finished(region, journal, kept, result)

  job = @span.job
  first = (region * @region_pages).clamp(control.page_count, job.page_count)
  end = ((region + 1) * @region_pages).clamp(control.page_count, job.page_count)
  var pair = PagePair { original: blank, spare: blank }, differing = 0
  for page in first..end {
    // The count so far is the one that making each write and copy in turn would give.
    invariant differing == count_unlike(job, journal, @span.to, first, page)
    invariant kept.size
      == if @span.from > 0 { end - first } else if @keeps_pages { page - first } else { 0 }
    invariant every at, held in kept {
      writes = if @keeps_pages and first + at < page { @span.to } else { @span.from }
      held.is_after(job, journal, writes, first + at)
    }

    if @span.from == 0 {
      boot_page(job, page, edit pair.original)
    } else {
      pair = kept[page - first]
    }

    write_and_copy(@span, page, edit writer, journal, edit pair)
    differing += Int(pair.differs())
    if @keeps_pages {
      if @span.from == 0 { kept.push(pair) } else { kept[page - first] = pair }
    }
  }

  differing
}

inline fn boot_page(job: Job, page: Size, edit words: Page) {
  claim job.is_page_after(0, page, words)

  salt = job.boot_salt(page)
  for slot in 0..words_per_page { words[slot] = stirred(0, salt, u64(slot)) }
}

inline fn PagePair.differs(self) -> Bool {
  claim result == not every slot in 0..words_per_page { @original[slot] == @spare[slot] }

  var changed_bits: u64 = 0
  for slot in 0..words_per_page { changed_bits |= @original[slot] ^ @spare[slot] }

  changed_bits != 0
}

// A copy that falls between two stages is made in both, which does no harm.
inline fn write_and_copy<W: Writer>(
  span: Span,
  page: Size,
  edit writer: W,
  journal: Journal,
  edit pair: PagePair,
) {
  proved require writer.can_write(span, page) and journal.is_in_order(max_number)
  proved require span.from <= span.to and control.page_count <= page < span.job.page_count
  proved require span.job.is_page_after(span.from, page, pair.original)
  proved require span.from == 0 or pair.is_after(span.job, journal, span.from, page)

  // No write or copy is missed, repeated or made out of turn.
  claim pair.is_after(span.job, journal, span.to, page)
  claim every other: Size {
    if (old writer).can_write(span, other) { writer.can_write(span, other) }
  }

  writer.turn_to(span, page)
  deliveries = journal.by_group[page / group_pages]
  var has_spare = span.from > 0, done = span.from
  for at, delivery in deliveries {
    invariant writer.is_at(span, page, done) and span.job.is_page_after(done, page, pair.original)
    invariant every other: Size {
      if (old writer).can_write(span, other) { writer.can_write(span, other) }
    }

    invariant if last_before(deliveries[..at], page, span.to) is some(copied)
        and copied >= span.from {
      has_spare
        and done == copied
        and pair.spare == pair.original
        and at > 0
        and copied <= deliveries[at - 1].writes_done
    } else {
      has_spare == (span.from > 0)
        and done == span.from
        and pair.spare == (old pair).spare
        and last_before(deliveries[..at], page, span.to)
          == last_before(deliveries[..at], page, span.from)
    }

    if has_page(delivery.bits, page) and span.from <= delivery.writes_done <= span.to {
      writer.write(span, page, done, delivery.writes_done, edit pair.original)
      copy_page(pair.original, edit pair.spare)
      (has_spare, done) = (true, delivery.writes_done)
    }
  }

  writer.write(span, page, done, span.to, edit pair.original)

  // Until its first copy, the spare's page is blank.
  if not has_spare { pair.spare = blank }
}
