// What each region holds before and after a stage, and lemmas about adding up their counts.
part of replay

// The first of the job's pages in a region, which is also where the one before it ends.
spec fn start_of(job: Job, region_pages: Size, region: Int) -> Size {
  max(min(region * region_pages, job.page_count), control.page_count)
}

spec fn holds_region(
  pairs: [PagePair],
  job: Job,
  journal: Journal,
  writes: Size,
  region_pages: Size,
  region: Int,
) -> Bool {
  opaque
  first = start_of(job, region_pages, region)
  pairs.size == start_of(job, region_pages, region + 1) - first
    and every at, pair in pairs { pair.is_after(job, journal, writes, first + at) }
}

spec fn Stage.can_start(self, region: Int, journal: Journal, kept: [PagePair]) -> Bool {
  @span.from <= @span.to
    and journal.is_in_order(max_number)
    and if @span.from == 0 {
      kept.is_empty()
    } else {
      holds_region(kept, @span.job, journal, @span.from, @region_pages, region)
    }
}

spec fn Stage.has_finished(
  self,
  region: Int,
  journal: Journal,
  kept: [PagePair],
  differing: Int,
) -> Bool {
  (job, size) = (@span.job, @region_pages)
  (first, end) = (start_of(job, size, region), start_of(job, size, region + 1))
  differing == count_unlike(job, journal, @span.to, first, end)
    and (not @keeps_pages or holds_region(kept, job, journal, @span.to, size, region))
}

// Whether each index takes up where the one before left off, and together they have all the writes.
spec fn are_in_turn(indexes: [WriteIndex], job: Job, writes: Size) -> Bool {
  not indexes.is_empty() and indexes[0].from == 0 and every at, index in indexes {
    next = if at + 1 < indexes.size { indexes[at + 1].from } else { writes }
    index.job == job
      and index.region_bits == write_index.region_bits_for(job)
      and index.from < next == index.from + index.offsets.size
  }
}

proof fn counts_join(
  job: Job,
  journal: Journal,
  writes: Size,
  first: Size,
  middle: Size,
  end: Size,
) {
  require first <= middle <= end
  claim count_unlike(job, journal, writes, first, end)
    == count_unlike(job, journal, writes, first, middle)
      + count_unlike(job, journal, writes, middle, end)
}

proof fn regions_add_up(job: Job, journal: Journal, writes: Size, size: Size, counts: [Int]) {
  require every region, count in counts {
    count == count_unlike(
      job,
      journal,
      writes,
      start_of(job, size, region),
      start_of(job, size, region + 1),
    )
  }

  decreases counts.size
  claim counts.sum()
    == count_unlike(job, journal, writes, control.page_count, start_of(job, size, counts.size))

  if counts.size > 0 {
    regions_add_up(job, journal, writes, size, counts[..counts.size - 1])
    counts_join(
      job,
      journal,
      writes,
      control.page_count,
      start_of(job, size, counts.size - 1),
      start_of(job, size, counts.size),
    )
  }
}
