// Works out where each item goes in a stable sort by a small key, and where each key's run starts.
part proofs/counting_sort

// The places before `end` that have this key.
pub spec fn places_of(keys: [Int], key: Int, end: Int) -> [Int] {
  require 0 <= end <= keys.size
  claim every place in result { 0 <= place < end and keys[place] == key }
  claim every place in 0..end {
    if keys[place] == key { result.has(place) }
  }

  claim every j in 0..result.size {
    every i in 0..j { result[i] < result[j] }
  }

  if end == 0 { return [] }
  earlier = places_of(keys, key, end - 1)
  if keys[end - 1] == key { earlier + [end - 1] } else { earlier }
}

pub trait SortKey { index(self) -> Size }

pub u8 is SortKey {
  inline fn index(self) -> Size { self }
}

pub u32 is SortKey {
  inline fn index(self) -> Size { self }
}

// Whether each key's run has room for just its items, and each item has its rank in that run.
pub spec fn is_ranking(keys: [Int], ranks: [u32], starts: [u32]) -> Bool {
  ranks.size == keys.size
    and (every k in 0..starts.size { starts[k] == count_below(keys, k, keys.size) })
    and every at, key in keys {
      0 <= key < starts.size - 1 and ranks[at] == places_of(keys, key, at).size
    }
}

// Whether the first `done` items are in their keys' runs, in order.
pub spec fn has_placed(keys: [Int], items: [Int], done: Int, starts: [u32], sorted: [Int]) -> Bool {
  0 <= done <= keys.size
    and items.size == keys.size
    and sorted.size == keys.size
    and every k in 0..starts.size - 1 {
      places = places_of(keys, k, done)
      starts[k] + places_of(keys, k, keys.size).size == starts[k + 1] <= sorted.size
        and starts[k] + places.size <= starts[k + 1]
        and every i in 0..places.size { sorted[starts[k] + i] == items[places[i]] }
    }
}

// The item at `at` then belongs at `starts[keys[at]] + result[at]`. `starts` comes as zeros, one
// more than there are keys.
pub inline fn rank<K: SortKey>(keys: [K], edit starts: [u32]) -> List<u32> {
  proved require every start in starts { start == 0 }
  claim starts.size == (old starts).size
  claim is_ranking(keys.map(key => Int(key.index())), result, starts)

  spec numbers = keys.map(key => Int(key.index()))

  // Noting each item's rank among its equals means that no store has to wait for the one before.
  var ranks = List<u32>()
  ranks.reserve(keys.size)
  for at, key in keys {
    invariant starts.size == (old starts).size and ranks.size == at
    invariant every k in 0..starts.size { starts[k] == places_of(numbers, k - 1, at).size }
    invariant every i in 0..at {
      numbers[i] + 1 < starts.size and ranks[i] == places_of(numbers, numbers[i], i).size
    }

    edit seen = starts[key.index() + 1]
    ranks.push(seen)
    seen += 1
  }

  add_up(proof_only(numbers), edit starts)
  ranks
}

inline fn add_up(keys: ProofOnly<List<Int>>, edit counts: [u32]) {
  proved require every key in keys { key >= 0 }
  proved require every k in 0..counts.size { counts[k] == places_of(keys, k - 1, keys.size).size }
  claim counts.size == (old counts).size
  claim every k in 0..counts.size { counts[k] == count_below(keys, k, keys.size) }

  for at in 1..counts.size {
    invariant every k in 0..counts.size {
      counts[k] == if k < at { count_below(keys, k, keys.size) } else { (old counts)[k] }
    }

    proof runs_adjoin(keys, at, keys.size)
    counts[at] += counts[at - 1]
  }
}

// How many of the places before `end` have a smaller key.
spec fn count_below(keys: [Int], key: Int, end: Int) -> Int {
  require 0 <= end <= keys.size
  claim 0 <= result <= end
  claim if every other in keys { other >= key } { result == 0 }

  if end == 0 { return 0 }
  count_below(keys, key, end - 1) + Int(keys[end - 1] < key)
}
