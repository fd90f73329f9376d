import ./helpers { pages_in, set_of }

data Taken { pages: List<Size>, ends_round: Bool }

fn Sweep.take_pages(edit self, limit: Size) -> Taken {
  batch = @take_batch(limit)
  pages = pages_in(batch.groups)
  expect batch.size == pages.size
  Taken { pages, ends_round: batch.ends_round }
}

test "a page that's dirtied behind the cursor waits for the next round" {
  var sweep = Sweep.over_all(5)
  expect sweep.take_pages(3) == Taken { pages: [0, 1, 2], ends_round: false }
  for page in [0, 1, 4] { sweep.dirty.add(page) }
  expect sweep.take_pages(3) == Taken { pages: [3, 4, 0], ends_round: true }
  expect sweep.take_pages(3) == Taken { pages: [1], ends_round: true }
  expect sweep.take_pages(3) == Taken { pages: [], ends_round: true }
}

test "a round that just fills its last batch ends there" {
  var sweep = Sweep.over_all(64)
  expect sweep.take_pages(64).ends_round
}

test "a batch is the next dirty pages in a circle" (dirty: Set<u8>, cursor: u8, limit: u8) {
  pages = dirty.keys().sorted().map(page => Size(page))
  ahead = pages.filter(page => page >= cursor)
  in_turn = ahead + pages.filter(page => page < cursor)

  var sweep = Sweep { dirty: set_of(pages, 256), cursor }
  batch = sweep.take_pages(limit)
  expect batch.pages == in_turn.first_items(limit) and batch.ends_round == (ahead.size <= limit)
  expect pages_in(sweep.dirty.groups()) == in_turn[batch.pages.size..].sorted()
}
