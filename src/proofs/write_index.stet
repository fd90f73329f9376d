// Lemmas about lists of writes.
part of write_index

proof fn split_page(page: Size, region: Size, bits: RegionBits) {
  claim (page >> bits == region) == (0 <= page - region * (1 << bits) < 1 << bits) by { cases bits }
  claim if page >> bits == region { page & ((1 << bits) - 1) == page - region * (1 << bits) } by {
    cases bits
  }
}

// Those of a region's writes that have one key are all of the writes to that page.
proof fn narrow_to_page(
  job: Job,
  from: Size,
  count: Int,
  region: Size,
  bits: RegionBits,
  in_order: [Int],
  keys: [Int],
  key: Int,
  picked: [Int],
) {
  spec first_page = region * (1 << bits)

  require lists_writes(in_order, job, from, count, region, bits), keys.size == in_order.size
  require 0 <= key < 1 << bits
  require every at, write in in_order { keys[at] == job.page_of(from + write) - first_page }
  require picked.size == places_of(keys, key, keys.size).size
  require every i, place in places_of(keys, key, keys.size) { picked[i] == in_order[place] }

  claim lists_writes(picked, job, from, count, first_page + key, 0)

  prove every write in 0..count {
    if job.page_of(from + write) == first_page + key { picked.has(write) }
  } by {
    split_page(job.page_of(from + write), region, bits)
    prove in_order.has(write)
    if in_order.find(write) is some(place) { prove places_of(keys, key, keys.size).has(place) }
  }
}

// The lists for two spans of writes, one after the other, make the list for both.
proof fn join_lists(
  job: Job,
  from: Size,
  first: Size,
  count: Size,
  region: Int,
  bits: RegionBits,
  earlier: [Int],
  later: [Int],
  all: [Int],
) {
  require lists_writes(earlier, job, from, first, region, bits)
  require lists_writes(later, job, from + first, count, region, bits)
  require all.size == earlier.size + later.size and earlier.is_prefix_of(all)
  require every at, offset in later { all[earlier.size + at] == first + offset }
  claim lists_writes(all, job, from, first + count, region, bits)

  prove every write in first..first + count {
    if job.page_of(from + write) >> bits == region { all.has(write) }
  } by {
    prove later.has(write - first)
  }
}
