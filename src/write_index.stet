// Finds the writes that a scattered job makes to each page, in the order that it makes them.
//
// It takes two counting sorts, each small enough to stay in a core's cache. The first sorts each
// block of writes by region of memory, and keeps two bytes for each write. The second sorts one
// region's writes by page, when that region's turn comes.
import parallel
import cpu/simd512
import ./job { Job }

const block_writes = 1 << 16
const max_regions = 256

// A write is kept as a u32, which counts from the first in the index.
pub const max_writes = 1 << 31

pub type WriteIndex {
  job: Job,
  from: Size,
  region_bits: RegionBits,
  offsets: List<u16>,  // Each write's place in its block.
  starts: List<Starts>,
}

type Starts = [u32; max_regions + 1]  // Where each region starts in a block's offsets.
type RegionBits = Int where 0 <= it < 32

// Indexes the writes `from..to`.
pub fn WriteIndex.new(job: Job, from: Size, to: Size) -> WriteIndex {
  require 0 <= to - from <= max_writes

  region_bits: RegionBits = ((job.page_count - 1) / max_regions).bit_width()
  var offsets = List.filled(to - from, u16(0))
  var starts = List.filled((to - from).ceil_div(block_writes), [u32(0); max_regions + 1])
  parallel.each_index(starts.size, block => {
    first = from + block * block_writes
    starts[block] =
      sort_block(job, first, region_bits, edit offsets.chunk_up_to(block, block_writes))
  })

  WriteIndex { job, from, region_bits, offsets, starts }
}

pub fn WriteIndex.region_pages(self) -> Size { 1 << @region_bits }

fn sort_block(job: Job, first: Size, region_bits: RegionBits, edit offsets: [u16]) -> Starts {
  var starts = [u32(0); max_regions + 1]
  regions = find_regions(job, first, offsets.size, region_bits)
  counting_sort(regions.size, at => regions[at], edit starts, (at, to) => { offsets[to] = u16(at) })
  starts
}

simd fn find_regions(job: Job, first: Size, count: Size, region_bits: RegionBits) -> List<u8> {
  simd512.enable()
  var regions = List<u8>(), buffer = [u32(0); 1024]
  regions.reserve(count)
  for at in 0..count by buffer.size {
    edit pages = buffer[..min(count - at, buffer.size)]
    job.find_pages(first + at, edit pages)
    for page in pages { regions.push(u8(page >> region_bits)) }
  }

  regions
}

pub type RegionWrites { writes: List<u32>, starts: List<u32> }

pub simd fn WriteIndex.sort_region(self, region: Size) -> RegionWrites {
  simd512.enable()
  in_order = @writes_to(region)
  (from, in_region) = (@from, u32(@region_pages() - 1))
  pages = @job.specialize(job => {
    in_order.map(write => job.scattered_page(job.salt_after(from, write)) & in_region)
  })

  var writes = List.filled(pages.size, u32(0)), starts = List.filled(@region_pages() + 1, u32(0))
  counting_sort(pages.size, at => pages[at], edit starts, (at, to) => { writes[to] = in_order[at] })
  RegionWrites { writes, starts }
}

inline fn WriteIndex.writes_to(self, region: Size) -> List<u32> {
  var writes = List<u32>()
  writes.reserve(@starts.sum(starts => Int(starts[region + 1] - starts[region])))
  for block in 0..@starts.size {
    // The blocks are too far apart for the processor to see what's coming.
    if block + 3 < @starts.size {
      coming = @offsets_in(block + 3, region)
      for line in 0..coming.size.ceil_div(32) { coming.prefetch(line * 32) }
    }

    first = u32(block * block_writes)
    for offset in @offsets_in(block, region) { writes.push(first | offset) }
  }

  writes
}

inline fn WriteIndex.offsets_in(self, block: Size, region: Size) -> [u16] {
  first = block * block_writes
  @offsets[first + @starts[block][region]..first + @starts[block][region + 1]]
}

// Tells `place` where each item goes in a stable sort by key. `starts` comes as zeros, one more
// than there are keys, and is left saying where each key's items start.
inline fn counting_sort(
  count: Size,
  key: fn(Size) -> Size,
  edit starts: [u32],
  place: fn(Size, Size),
) {
  // Noting each item's rank among its equals means that no store has to wait for the one before.
  ranks = List.filled_by(count, at => {
    edit seen = starts[key(at) + 1]
    seen += 1
    seen - 1
  })

  for at in 1..starts.size { starts[at] += starts[at - 1] }
  for at, rank in ranks { place(at, Int(starts[key(at)]) + rank) }
}

// `page` counts from the region's first, and the writes count from the index's first.
pub inline fn RegionWrites.to_page(self, page: Size) -> [u32] {
  @writes[@starts[page]..@starts[page + 1]]
}
