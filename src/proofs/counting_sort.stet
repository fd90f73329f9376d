// Lemmas about the runs of a counting sort.
part of counting_sort

// The runs have room for their items before any is placed.
pub proof fn start_placing(keys: [Int], ranks: [u32], starts: [u32], items: [Int], sorted: [Int]) {
  require is_ranking(keys, ranks, starts), items.size == keys.size, sorted.size == keys.size
  claim has_placed(keys, items, 0, starts, sorted)

  prove every k in 0..starts.size - 1 {
    starts[k] + places_of(keys, k, keys.size).size == starts[k + 1]
  } by {
    runs_adjoin(keys, k + 1, keys.size)
  }
}

// An item goes at the end of its own run so far, and overwrites nothing in any other.
pub proof fn place_next(
  keys: [Int],
  ranks: [u32],
  starts: [u32],
  items: [Int],
  sorted: [Int],
  at: Int,
) {
  require is_ranking(keys, ranks, starts),
    has_placed(keys, items, at, starts, sorted),
    at < keys.size
  claim starts[keys[at]] + ranks[at] < sorted.size
  claim has_placed(
    keys,
    items,
    at + 1,
    starts,
    sorted.with_item_at(starts[keys[at]] + ranks[at], items[at]),
  )

  places_only_grow(keys, keys[at], at + 1, keys.size)
  prove starts[keys[at]] + ranks[at] < starts[keys[at] + 1]
  prove every k in 0..starts.size {
    if k <= keys[at] { starts[k] <= starts[keys[at]] }
  }
}

proof fn runs_adjoin(keys: [Int], key: Int, end: Int) {
  require 0 <= end <= keys.size
  claim count_below(keys, key, end)
    == count_below(keys, key - 1, end) + places_of(keys, key - 1, end).size
}

proof fn places_only_grow(keys: [Int], key: Int, from: Int, to: Int) {
  require 0 <= from <= to <= keys.size
  claim places_of(keys, key, from).size <= places_of(keys, key, to).size
}
