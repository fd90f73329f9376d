// Lemmas about lists of writes.
part of write_index

// Those of a region's writes that have one key are all of the writes to that page.
proof fn narrow_to_page(
  job: Job,
  from: Size,
  count: Int,
  region: Size,
  bits: RegionBits,
  in_order: [Int],
  keys: [Int],
  key: Int,
  picked: [Int],
) {
  spec first_page = region * (1 << bits)

  require lists_writes(in_order, job, from, count, region, bits), keys.size == in_order.size
  require 0 <= key < 1 << bits
  require every at, write in in_order { keys[at] == job.page_of(from + write) - first_page }
  require picked.size == places_of(keys, key, keys.size).size
  require every i, place in places_of(keys, key, keys.size) { picked[i] == in_order[place] }

  claim lists_writes(picked, job, from, count, first_page + key, 0)

  prove every write in 0..count {
    if job.page_of(from + write) == first_page + key { picked.has(write) }
  }
}
