// Finds the writes that a scattered job makes to each page, in the order that it makes them.
//
// It takes two counting sorts, each small enough to stay in a core's cache. The first sorts each
// block of writes by region of memory, and keeps two bytes for each write. The second sorts one
// region's writes by page, when that region's turn comes.
import parallel
import ./job { Job }

const block_writes = 1 << 16
const max_regions = 256

// A write is kept as a u32, which counts from the first in the index.
pub const max_writes = 1 << 31

pub type WriteIndex {
  job: Job,
  from: Size,
  region_bits: RegionBits,
  offsets: List<u16>,                    // Each write's place in its block.
  starts: List<[u32; max_regions + 1]>,  // Where each region starts in each block's offsets.
}

type RegionBits = Int where 0 <= it < 32

// Indexes the writes `from..to`.
pub fn WriteIndex.new(job: Job, from: Size, to: Size) -> WriteIndex {
  require 0 <= to - from <= max_writes

  region_bits: RegionBits = ((job.page_count - 1) / max_regions).bit_width()
  var offsets = List.filled(to - from, u16(0))
  var starts = List.filled((to - from).ceil_div(block_writes), [u32(0); max_regions + 1])
  parallel.each_index(starts.size, block => {
    first = from + block * block_writes
    starts[block] =
      sort_block(job, first, region_bits, edit offsets.chunk_up_to(block, block_writes))
  })

  WriteIndex { job, from, region_bits, offsets, starts }
}

pub fn WriteIndex.region_pages(self) -> Size { 1 << @region_bits }

fn sort_block(
  job: Job,
  first: Size,
  region_bits: RegionBits,
  edit offsets: [u16],
) -> [u32; max_regions + 1] {
  var regions = List.filled(offsets.size, u8(0))
  for at in 0..regions.size {
    regions[at] = u8(job.scattered_page(job.salt(first + at)) >> region_bits)
  }

  var starts = [u32(0); max_regions + 1]
  for region in regions { starts[Int(region) + 1] += 1 }
  for region in 0..max_regions { starts[region + 1] += starts[region] }

  var next = copy starts
  for at, region in regions {
    offsets[next[region]] = u16(at)
    next[region] += 1
  }

  starts
}

pub type RegionWrites { writes: List<u32>, starts: List<u32> }

pub fn WriteIndex.sort_region(self, region: Size) -> RegionWrites {
  var in_order = List<u32>()
  for block, starts in @starts {
    first = block * block_writes
    for offset in @offsets[first + starts[region]..first + starts[region + 1]] {
      in_order.push(u32(first + offset))
    }
  }

  first_page = region << @region_bits
  pages = in_order.map(write => u32(@job.scattered_page(@job.salt(@from + write)) - first_page))

  var starts = List.filled(@region_pages() + 1, u32(0))
  for page in pages { starts[page + 1] += 1 }
  for page in 0..@region_pages() { starts[page + 1] += starts[page] }

  var writes = List.filled(in_order.size, u32(0)), next = copy starts
  for at, page in pages {
    writes[next[page]] = in_order[at]
    next[page] += 1
  }

  RegionWrites { writes, starts }
}

// `page` counts from the region's first, and the writes count from the index's first.
pub inline fn RegionWrites.to_page(self, page: Size) -> [u32] {
  @writes[@starts[page]..@starts[page + 1]]
}
