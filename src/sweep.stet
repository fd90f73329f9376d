// The pages that the spare lacks, and a cursor that goes round and round them.
//
// A round is one pass of the cursor. A page that's written while it's still ahead of the cursor is
// sent only once, and a hot page can't be sent twice before a cold one has had its turn.
import bitset { BitSet }

pub data Sweep { dirty: BitSet, cursor: Size = 0 }

pub fn Sweep.over_all(page_count: Size) -> Sweep {
  claim every page in 0..page_count { result.dirty.has(page) }

  Sweep { dirty: BitSet.new().complement(page_count) }
}

pub data Batch { pages: List<Size>, ends_round: Bool }

// Takes the next dirty pages. At the end of a pass it fills up from the start of the next one,
// since a link that idled for part of each round would stall rounds that could have shrunk.
pub fn Sweep.take_batch(edit self, limit: Size) -> Batch {
  claim result.pages.size <= limit
  claim if limit > 0 and not result.ends_round {
    @cursor > old @cursor and result.pages.has(@cursor - 1)
  }

  claim every page: Size {
    if (old @dirty).has(page) { @dirty.has(page) or result.pages.has(page) }
  }

  var pages = List<Size>()
  @take_ahead(limit, edit pages)
  ends_round = @dirty.first_from(@cursor) is none
  if ends_round {
    @cursor = 0
    @take_ahead(limit, edit pages)
  }

  Batch { pages, ends_round }
}

fn Sweep.take_ahead(edit self, limit: Size, edit pages: List<Size>) {
  while pages.size < limit and @dirty.first_from(@cursor) is some(page) {
    @dirty.remove(page)
    pages.push(page)
    @cursor = page + 1
  }
}
