test "a page that's dirtied behind the cursor waits for the next round" {
  var sweep = Sweep.over_all(5)
  expect sweep.take_batch(3) == Batch { pages: [0, 1, 2], ends_round: false }
  for page in [0, 1, 4] { sweep.dirty.add(page) }
  expect sweep.take_batch(3) == Batch { pages: [3, 4, 0], ends_round: true }
  expect sweep.take_batch(3) == Batch { pages: [1], ends_round: true }
  expect sweep.take_batch(3) == Batch { pages: [], ends_round: true }
}

test "a round that just fills its last batch ends there" {
  var sweep = Sweep.over_all(64)
  expect sweep.take_batch(64).ends_round
}

test "a batch is the next dirty pages in a circle" (dirty: Set<u8>, cursor: u8, limit: u8) {
  pages = dirty.keys().sorted().map(page => Size(page))
  ahead = pages.filter(page => page >= cursor)
  in_turn = ahead + pages.filter(page => page < cursor)

  var sweep = Sweep { dirty: BitSet.of(pages), cursor }
  batch = sweep.take_batch(limit)
  expect batch.pages == in_turn.first_items(limit) and batch.ends_round == (ahead.size <= limit)
  expect sweep.dirty.list() == in_turn[batch.pages.size..].sorted()
}
