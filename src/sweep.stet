// The pages that the spare lacks, and a cursor that goes round and round them.
//
// A round is one pass of the cursor. A page that's written while it's still ahead of the cursor is
// sent only once, and a hot page can't be sent twice before a cold one has had its turn.
import ./page_set { Group, PageSet, group_pages }

pub data Sweep { dirty: PageSet, cursor: Size = 0 }

pub fn Sweep.over_all(page_count: Size) -> Sweep {
  tested claim every page in 0..page_count { result.dirty.has(page) }

  var dirty = PageSet.empty(page_count)
  dirty.add_range(0, page_count)
  Sweep { dirty }
}

// `size` is how many pages the groups have.
pub data Batch { groups: List<Group> = [], size: Size = 0, ends_round: Bool = false }

// Takes the next dirty pages. At the end of a pass it fills up from the start of the next one,
// since a link that idled for part of each round would stall rounds that could have shrunk.
pub fn Sweep.take_batch(edit self, limit: Size) -> Batch {
  tested claim result.size <= limit
  tested claim if limit > 0 and not result.ends_round {
    @cursor > old @cursor and result.groups.any(group => group.has(@cursor - 1))
  }

  tested claim every page in 0..@dirty.words.size * group_pages {
    if (old @dirty).has(page) {
      @dirty.has(page) or result.groups.any(group => group.has(page))
    }
  }

  var batch = Batch {}
  @take_ahead(limit, edit batch)
  batch.ends_round = @dirty.first_group_from(@cursor) is none
  if batch.ends_round {
    @cursor = 0
    @take_ahead(limit, edit batch)
  }

  batch
}

fn Sweep.take_ahead(edit self, limit: Size, edit batch: Batch) {
  while batch.size < limit and @dirty.first_group_from(@cursor) is some(ahead) {
    group = Group { ..ahead, bits: lowest_bits(ahead.bits, limit - batch.size) }
    @dirty.remove_group(group)
    batch.groups.push(group)
    batch.size += group.bits.count_ones()
    @cursor = group.number * group_pages + group.bits.bit_width()
  }
}

// Keeps at most `count` of the bits that are set.
fn lowest_bits(bits: u64, count: Size) -> u64 {
  if bits.count_ones() <= count { return bits }

  var rest = bits
  for _ in 0..count { rest &= rest -% 1 }
  bits & ~rest
}
