// The guest's background job, which has all of memory but the control loop's pages.
//
// What a write does depends only on its number, so the writes can be looked up in any order.
import cpu/simd512
import ./control
import ./memory { Page, Slot, page_bytes, stirred, words_per_page }

// Each write rewrites one record.
pub table Workload | usual_rate: Rate | record_words: RecordWords {
  idle             | 0                | 1    // Does nothing.
  historian        | 20_000           | 64   // Appends to a ring that takes all of its memory.
  database         | 15_000           | 8    // Updates rows, nine in ten of them in the first 1/16.
  camera           | 60_000           | 512  // Rewrites frame buffers in the first quarter.
  flood            | 5_000_000        | 1    // Writes single words anywhere.
}

// Writes per second, when the job isn't throttled.
pub type Rate = Int where 0 <= it <= 100_000_000

type RecordWords = Int where 1 <= it <= words_per_page

pub const min_pages = 16  // The control loop's pages, and enough for each workload's regions.
pub const max_pages = (1 << 40) / page_bytes

pub const max_number = 1 << 56  // The number of a write is a Size.

pub type PageCount = Int where min_pages <= it <= max_pages

// `page_count` is the size of the whole guest.
pub data Job { workload: Workload = :idle, seed: u64 = 0, page_count: PageCount = min_pages }

// The noise that fills a page at boot, so that no page can be told from another without copying it.
pub inline fn Job.boot_salt(self, page: Size) -> u64 { mix(@seed +% random_step *% u64(page + 1)) }

// The random number that a write mixes into its record.
pub inline fn Job.salt(self, number: Size) -> u64 { mix(@state(number)) }

// The salt of the write `first + count`.
pub inline fn Job.salt_after(self, first: Size, count: u32) -> u64 {
  claim if first + count <= max_number { result == @salt(first + count) }

  mix(@state(first) +% random_step *% u64(count))
}

// The page that a write goes to.
pub fn Job.page_of(self, number: Size) -> Size {
  // However much or little the job runs, it can't influence the control loop.
  claim control.page_count <= result < @page_count
  claim never panics

  if @is_scattered() { return @scattered_page(@salt(number)) }
  control.page_count + number / @records_per_page() % @ring_pages()
}

// Where in its page a write's record starts.
pub fn Job.slot_of(self, number: Size) -> Slot {
  claim never panics

  if @is_scattered() { return @scattered_slot(@salt(number)) }
  number % @records_per_page() * @workload.record_words
}

// What a word holds once the job has made its first `writes` writes, one by one and in order. The
// replay is proved against this.
pub spec fn Job.word_after(self, writes: Size, page: Size, slot: Slot) -> u64 {
  if writes == 0 { return stirred(0, @boot_salt(page), u64(slot)) }

  last = writes - 1
  before = @word_after(last, page, slot)
  is_written = @page_of(last) == page and 0 <= slot - @slot_of(last) < @workload.record_words
  if is_written { stirred(before, @salt(last), u64(slot)) } else { before }
}

pub spec fn Job.is_page_after(self, writes: Size, page: Size, words: Page) -> Bool {
  every slot in 0..words_per_page { words[slot] == @word_after(writes, page, slot) }
}

// Whether none of the writes `from..to` goes to the page.
pub spec fn Job.leaves_alone(self, page: Size, from: Size, to: Size) -> Bool {
  every number in from..to { @page_of(number) != page }
}

pub proof fn other_writes_change_nothing(job: Job, page: Size, from: Size, to: Size) {
  require from <= to, job.leaves_alone(page, from, to)
  claim every slot in 0..words_per_page {
    job.word_after(to, page, slot) == job.word_after(from, page, slot)
  }
}

// The most different pages that this many writes in a row can go to.
pub fn Job.most_pages(self, writes: Size) -> Size {
  if writes == 0 or @is_scattered() { return writes }
  min((writes - 1).ceil_div(@records_per_page()) + 1, @ring_pages())
}

// Whether each write's salt picks its record. If not, the writes go round and round a ring.
pub inline fn Job.is_scattered(self) -> Bool { @workload is :database | :flood }

pub inline fn Job.records_per_page(self) -> Size { words_per_page / @workload.record_words }

// A ring starts at the job's first page.
pub inline fn Job.ring_pages(self) -> Size {
  if @workload == :camera { @own_pages().ceil_div(4) } else { @own_pages() }
}

// Taken as a fraction of 2^64, the salt says how far into its span of pages the record is. It's
// multiplied in halves, which vectors can do.
pub inline fn Job.scattered_page(self, salt: u64) -> u32 {
  span = u64(@span(salt))
  (high, low) = (u64(u32.wrap(salt >> 32)) * span, u64(u32.wrap(salt)) * span)
  control.page_count + u32((high + (low >> 32)) >> 32)
}

pub inline fn Job.scattered_slot(self, salt: u64) -> Slot {
  Int((salt *% u64(@span(salt))) >> 55) & -@workload.record_words
}

// The pages of a scattered job's writes from `first` on.
pub simd fn Job.find_pages(self, first: Size, edit pages: [u32]) {
  require @is_scattered(), first + pages.size <= max_number
  claim never panics
  claim every at, page in pages { page == @page_of(first + at) }

  simd512.enable()
  @specialize(job => {
    var state = job.state(first)
    for at in 0..pages.size {
      invariant state == job.state(first + at)
      invariant every done in 0..at { pages[done] == @page_of(first + done) }

      pages[at] = job.scattered_page(mix(state))
      state +%= random_step
    }
  })
}

// Calls `f` with this scattered job, in code of its own in which the workload is a constant.
pub inline fn Job.specialize<T>(self, f: fn(Job) -> T) -> T {
  require @is_scattered()

  if @workload == :flood {
    f(Job { ..self, workload: :flood })
  } else {
    f(Job { ..self, workload: :database })
  }
}

inline fn Job.span(self, salt: u64) -> u32 {
  (all, hot) = (u32(@own_pages()), u32((@own_pages() + 15) / 16))
  if @workload == :database and not is_multiple_of_ten(salt) { hot } else { all }
}

// Vectors can't divide. Multiplying by the inverse of 5 divides its multiples exactly, and makes
// every other number larger than any of those quotients. The rotation does the same for 2.
inline fn is_multiple_of_ten(n: u64) -> Bool {
  claim result == (n % 10 == 0)

  (n *% 0xcccc_cccc_cccc_cccd).rotate_right(1) <= u64.max_value() / 10
}

inline fn Job.own_pages(self) -> Size { @page_count - control.page_count }

// The random numbers are SplitMix64's, whose state only counts, so they can be had in any order.
// The boot takes one for each page, and then each write takes one.
const random_step: u64 = 0x9e37_79b9_7f4a_7c15

inline fn Job.state(self, number: Size) -> u64 {
  @seed +% random_step *% (u64(@page_count) +% u64(number) +% 1)
}

inline fn mix(state: u64) -> u64 {
  var mixed = (state ^ (state >> 30)) *% 0xbf58_476d_1ce4_e5b9
  mixed = (mixed ^ (mixed >> 27)) *% 0x94d0_49bb_1331_11eb
  mixed ^ (mixed >> 31)
}
