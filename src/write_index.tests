import ./job { Workload, min_pages }

fn expect_exact_index(job: Job, from: Size, count: Size) {
  var expected = List.filled(job.page_count, List<u32>())
  for write in 0..count { expected[job.page_of(from + write)].push(u32(write)) }

  index = WriteIndex.new(job, from, from + count)
  for first in 0..job.page_count by index.region_pages() {
    region = index.sort_region(first / index.region_pages())
    for page in first..min(first + index.region_pages(), job.page_count) {
      expect region.to_page(page - first) == expected[page]
    }
  }
}

type SomePages = Int where min_pages <= it <= 1500

test "each page gets just its own writes, in order" (
  seed: u64,
  page_count: SomePages,
  from: u32,
  count: u8,
) {
  workload: Workload = each(:database, :flood)
  expect_exact_index(Job { workload, seed, page_count }, from, Int(count) * 3)
}

test "writes can fill several blocks, and pages every region" {
  (page_count, count) = each((1024, 2 * block_writes), (1025, block_writes + 1))
  workload: Workload = each(:database, :flood)
  expect_exact_index(Job { workload, seed: 5, page_count }, 1 << 33, count)
}
