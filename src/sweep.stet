// The pages that the spare lacks, and a cursor that goes round and round them.
//
// A round is one pass of the cursor. A page that's written while it's still ahead of the cursor is
// sent only once, and a hot page can't be sent twice before a cold one has had its turn.
import ./page_set { Group, PageSet, group_pages, no_pages_count_zero, pages_in_all }

pub data Sweep { dirty: PageSet, cursor: Size = 0 }

pub fn Sweep.over_all(page_count: Size) -> Sweep {
  claim every page in 0..page_count { result.dirty.has(page) }
  claim result.dirty.count() <= page_count

  var dirty = PageSet.empty(page_count)
  dirty.add_range(0, page_count)
  Sweep { dirty }
}

// `size` is how many pages the groups have.
pub data Batch { groups: List<Group> = [], size: Size = 0, ends_round: Bool = false }

// Takes the next dirty pages. At the end of a pass it fills up from the start of the next one,
// since a link that idled for part of each round would stall rounds that could have shrunk.
pub fn Sweep.take_batch(edit self, limit: Size) -> Batch {
  claim result.size <= limit and result.size == pages_in_all(result.groups)
  claim @dirty.words.size == (old @dirty).words.size

  // The link is never left with room while a page is waiting.
  claim result.size == min(limit, (old @dirty).count())
  claim @dirty.count() == (old @dirty).count() - result.size

  claim if limit > 0 and not result.ends_round {
    old @cursor < @cursor <= @dirty.words.size * group_pages
  }

  claim every page: Size {
    if (old @dirty).has(page) {
      @dirty.has(page) or result.groups.any(group => group.has(page))
    }
  }

  var batch = Batch {}
  @take_ahead(limit, edit batch)
  batch.ends_round = @dirty.first_group_from(@cursor) is none
  if batch.ends_round {
    @cursor = 0
    @take_ahead(limit, edit batch)
  }

  proof if batch.size < limit { no_pages_count_zero(@dirty) }
  batch
}

fn Sweep.take_ahead(edit self, limit: Size, edit batch: Batch) {
  claim terminates
  claim @dirty.words.size == (old @dirty).words.size and batch.ends_round == old batch.ends_round
  claim batch.size <= max(limit, old batch.size)
  claim batch.size - pages_in_all(batch.groups) == old batch.size - pages_in_all(old batch.groups)
  claim @cursor == old @cursor or old @cursor < @cursor <= @dirty.words.size * group_pages
  claim @dirty.count() + batch.size == (old @dirty).count() + old batch.size
  claim if @cursor == old @cursor and old batch.size < limit {
    @dirty.first_group_from(@cursor) is none
  }

  claim if batch.size < limit {
    @dirty.first_group_from(@cursor) is none
      and every page: Size { page < old @cursor or not @dirty.has(page) }
  }

  claim every page: Size {
    if (old @dirty).has(page) or (old batch).groups.any(group => group.has(page)) {
      @dirty.has(page) or batch.groups.any(group => group.has(page))
    }
  }

  while batch.size < limit and @dirty.first_group_from(@cursor) is some(ahead) {
    invariant @dirty.count() + batch.size == (old @dirty).count() + old batch.size
    invariant if batch.size < limit {
      every page in old @cursor..@cursor { not @dirty.has(page) }
    }

    group = Group { ..ahead, bits: lowest_bits(ahead.bits, limit - batch.size) }
    @dirty.remove_group(group)
    batch.groups.push(group)
    batch.size += group.bits.count_ones()
    @cursor = group.number * group_pages + group.bits.bit_width()
  }
}

// Keeps at most `count` of the bits that are set.
fn lowest_bits(bits: u64, count: Size) -> u64 {
  claim if bits != 0 and count > 0 { bits.trailing_zeros() < result.bit_width() }
  claim (result & ~bits) == 0 and result.count_ones() == min(bits.count_ones(), count)
  claim if bits.count_ones() <= count { result == bits }

  if bits.count_ones() <= count { return bits }

  var rest = bits
  for cleared in 0..count {
    invariant (rest & ~bits) == 0 and rest.count_ones() == bits.count_ones() - cleared

    rest &= rest -% 1
  }

  bits & ~rest
}
