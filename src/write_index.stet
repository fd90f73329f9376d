// Finds the writes that a scattered job makes to each page, in the order that it makes them.
//
// It takes two counting sorts, each small enough to stay in a core's cache. The first sorts each
// block of writes by region of memory, and keeps two bytes for each write. The second sorts one
// region's writes by page, when that region's turn comes.
part proofs/write_index

import parallel
import cpu/simd512
import ./counting_sort { has_placed, place_next, places_of, start_placing }
import ./job { Job, max_number }

const block_writes = 1 << 16
const max_regions = 256

// A write is kept as a u32, which counts from the first in the index.
pub const max_writes = 1 << 31

// Whether, of the `count` writes from `from` on, these are just the ones that go to this region, in
// order. They count from `from`, and with no `region_bits` a region is one page.
pub spec fn lists_writes(
  writes: [Int],
  job: Job,
  from: Size,
  count: Int,
  region: Int,
  region_bits: RegionBits,
) -> Bool {
  from + count <= max_number
    and (every write in writes {
      0 <= write < count and job.page_of(from + write) >> region_bits == region
    })
    and (every write in 0..count {
      if job.page_of(from + write) >> region_bits == region { writes.has(write) }
    })
    and every j in 0..writes.size {
      every i in 0..j { writes[i] < writes[j] }
    }
}

pub type WriteIndex {
  pub readonly job: Job,
  pub readonly from: Size,
  pub readonly region_bits: RegionBits,
  pub readonly offsets: List<u16>,  // Each write's place in its block.
  starts: List<Starts>,
}
  claim @job.is_scattered() and @offsets.size <= max_writes and @from + @offsets.size <= max_number
  claim @starts.size == @offsets.size.ceil_div(block_writes)
  claim every block, starts in @starts {
    is_sorted_block(
      @job,
      @from + block * block_writes,
      @region_bits,
      block_of(@offsets, block),
      starts,
    )
  }

type Starts = [u32; max_regions + 1]  // Where each region starts in a block's offsets.
type RegionBits = Int where 0 <= it < 32

spec fn block_of(offsets: [u16], block: Int) -> [u16] {
  require 0 <= block * block_writes <= offsets.size

  offsets[block * block_writes..min((block + 1) * block_writes, offsets.size)]
}

spec fn is_sorted_block(
  job: Job,
  first: Size,
  region_bits: RegionBits,
  offsets: [u16],
  starts: Starts,
) -> Bool {
  opaque
  every region in 0..max_regions {
    starts[region] <= starts[region + 1] <= offsets.size
      and lists_writes(
        offsets[starts[region]..starts[region + 1]],
        job,
        first,
        offsets.size,
        region,
        region_bits,
      )
  }
}

// Indexes the writes `from..to`.
pub fn WriteIndex.new(job: Job, from: Size, to: Size) -> WriteIndex {
  require 0 <= to - from <= max_writes
  proved require job.is_scattered()
  claim result.job == job and result.from == from and result.offsets.size == to - from
  claim result.region_bits == region_bits_for(job)

  region_bits = region_bits_for(job)
  var offsets = List.filled(to - from, u16(0))
  var starts = List.filled((to - from).ceil_div(block_writes), [u32(0); max_regions + 1])
  parallel.each_index(starts.size, block => {
    invariant every done in 0..block {
      is_sorted_block(
        job,
        from + done * block_writes,
        region_bits,
        block_of(offsets, done),
        starts[done],
      )
    }

    first = from + block * block_writes
    starts[block] =
      sort_block(job, first, region_bits, edit offsets.chunk_up_to(block, block_writes))
  })

  WriteIndex { job, from, region_bits, offsets, starts }
}

pub fn region_bits_for(job: Job) -> RegionBits { ((job.page_count - 1) / max_regions).bit_width() }

pub fn WriteIndex.region_pages(self) -> Size { 1 << @region_bits }

fn sort_block(job: Job, first: Size, region_bits: RegionBits, edit offsets: [u16]) -> Starts {
  proved require first + offsets.size <= max_number and offsets.size <= block_writes
  claim offsets.size == (old offsets).size
  claim is_sorted_block(job, first, region_bits, offsets, result)

  var starts = [u32(0); max_regions + 1]
  regions = find_regions(job, first, offsets.size, region_bits)
  ranks = counting_sort.rank(regions, edit starts)
  spec places = range_list(0, regions.size)
  proof start_placing(regions, ranks, starts, places, offsets)
  for at, rank in ranks {
    // The writes so far are in their regions' runs, in order.
    invariant has_placed(regions, places, at, starts, offsets)

    proof place_next(regions, ranks, starts, places, offsets, at)
    offsets[Int(starts[regions[at]]) + rank] = u16(at)
  }

  prove every region in 0..max_regions {
    offsets[starts[region]..starts[region + 1]] == places_of(regions, region, regions.size)
  }

  starts
}

simd fn find_regions(job: Job, first: Size, count: Size, region_bits: RegionBits) -> List<u8> {
  proved require first + count <= max_number
  claim result.size == count
  claim every at, region in result { region == job.page_of(first + at) >> region_bits }

  simd512.enable()
  var regions = List<u8>(), buffer = [u32(0); 1024]
  regions.reserve(count)
  for at in 0..count by buffer.size {
    // Each write so far has the region of its page.
    invariant every i, region in regions { region == job.page_of(first + i) >> region_bits }

    edit pages = buffer[..min(count - at, buffer.size)]
    job.find_pages(first + at, edit pages)
    for k, page in pages {
      invariant regions.size == at + k

      regions.push(u8(page >> region_bits))
    }
  }

  regions
}

pub type RegionWrites { pub readonly writes: List<u32>, pub readonly starts: List<u32> }

// Whether it has the writes to this page of the region, whose first page is `first_page`.
pub spec fn RegionWrites.lists_page(
  self,
  job: Job,
  from: Size,
  count: Int,
  first_page: Int,
  page: Int,
) -> Bool {
  at = page - first_page
  0 <= at < @starts.size - 1
    and @starts[at] <= @starts[at + 1] <= @writes.size
    and lists_writes(@writes[@starts[at]..@starts[at + 1]], job, from, count, page, 0)
}

pub simd fn WriteIndex.sort_region(self, region: Size) -> RegionWrites {
  claim every page in region * @region_pages()..(region + 1) * @region_pages() {
    result.lists_page(@job, @from, @offsets.size, region * @region_pages(), page)
  }

  simd512.enable()
  in_order = @writes_to(region)
  (from, in_region) = (@from, u32(@region_pages() - 1))
  pages = @job.specialize(job => {
    in_order.map(write => job.scattered_page(job.salt_after(from, write)) & in_region)
  })

  spec first_page = region * @region_pages()
  prove every at, write in in_order { pages[at] == @job.page_of(from + write) & in_region }
  prove every at, write in in_order { pages[at] == @job.page_of(from + write) - first_page }

  var writes = List.filled(pages.size, u32(0)), starts = List.filled(@region_pages() + 1, u32(0))
  ranks = counting_sort.rank(pages, edit starts)
  proof start_placing(pages, ranks, starts, in_order, writes)
  for at, rank in ranks {
    // The writes so far are in their pages' runs, in order.
    invariant has_placed(pages, in_order, at, starts, writes)

    proof place_next(pages, ranks, starts, in_order, writes, at)
    writes[Int(starts[pages[at]]) + rank] = in_order[at]
  }

  prove every at in 0..@region_pages() {
    lists_writes(writes[starts[at]..starts[at + 1]], @job, from, @offsets.size, first_page + at, 0)
  } by {
    narrow_to_page(
      @job,
      from,
      @offsets.size,
      region,
      @region_bits,
      in_order,
      pages,
      at,
      writes[starts[at]..starts[at + 1]],
    )
  }

  RegionWrites { writes, starts }
}

inline fn WriteIndex.writes_to(self, region: Size) -> List<u32> {
  claim lists_writes(result, @job, @from, @offsets.size, region, @region_bits)

  var writes = List<u32>()
  writes.reserve(@starts.sum(starts => Int(starts[region + 1] - starts[region])))
  for block in 0..@starts.size {
    invariant lists_writes(
      writes,
      @job,
      @from,
      min(block * block_writes, @offsets.size),
      region,
      @region_bits,
    )

    // The blocks are too far apart for the processor to see what's coming.
    if block + 3 < @starts.size {
      coming = @offsets_in(block + 3, region)
      for line in 0..coming.size.ceil_div(32) { coming.prefetch(line * 32) }
    }

    first = u32(block * block_writes)
    offsets = @offsets_in(block, region)
    push_all(edit writes, first, offsets)
  }

  writes
}

inline fn push_all(edit writes: List<u32>, first: u32, offsets: [u16]) {
  proved require first % block_writes == 0
  claim writes.size == (old writes).size + offsets.size and (old writes).is_prefix_of(writes)
  claim every at, offset in offsets { writes[(old writes).size + at] == first + offset }

  for offset in offsets { writes.push(first | offset) }
}

inline fn WriteIndex.offsets_in(self, block: Size, region: Size) -> [u16] {
  claim block < @starts.size
  claim lists_writes(
    result,
    @job,
    @from + block * block_writes,
    block_of(@offsets, block).size,
    region,
    @region_bits,
  )

  first = block * block_writes
  @offsets[first + @starts[block][region]..first + @starts[block][region + 1]]
}

// `page` counts from the region's first, and the writes count from the index's first.
pub inline fn RegionWrites.to_page(self, page: Size) -> [u32] {
  @writes[@starts[page]..@starts[page + 1]]
}
