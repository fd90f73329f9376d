// Memory that's read and written as the guest runs, as the control loop's is. It logs the pages
// that are written, with one bit for each.
import bitset { BitSet }
import ./page_set { PageSet }

pub const words_per_page = 512
pub const page_bytes = words_per_page * 8

pub type Page = [u64; words_per_page]
pub type Slot = Int where 0 <= it < words_per_page  // A word's position in its page.

pub type Memory { pub readonly pages: List<Page>, pub readonly written: BitSet = BitSet.new() }

pub fn Memory.zeroed(page_count: Size) -> Memory {
  Memory { pages: List.filled(page_count, [u64(0); words_per_page]) }
}

// Whether the log has kept what it had, and accounts for every page that differs from `earlier`.
pub spec fn Memory.has_logged_changes_since(self, earlier: Memory) -> Bool {
  @pages.size == earlier.pages.size and every page in 0..@pages.size {
    @written.has(page) or (not earlier.written.has(page) and @pages[page] == earlier.pages[page])
  }
}

pub spec fn Memory.has_logged_nothing(self) -> Bool {
  every page: Size { not @written.has(page) }
}

// Whether the log has this page, and at most one other.
pub spec fn Memory.has_logged_pair_with(self, page: Size) -> Bool {
  @written.has(page) and every a: Size {
    every b: Size {
      if @written.has(a) and @written.has(b) and a != page and b != page { a == b }
    }
  }
}

pub inline fn Memory.load(self, page: Size, slot: Slot) -> u64 { @pages[page][slot] }

pub inline fn Memory.store(edit self, page: Size, slot: Slot, value: u64) {
  claim @has_logged_changes_since(old self)
  claim every other: Size {
    @written.has(other) == (other == page or (old @written).has(other))
  }

  @written.add(page)
  @pages[page][slot] = value
}

// A write makes each word from its old value and `salt`. A stale word therefore stays wrong when
// it's rewritten, so later work can't hide a page that a migration missed.
pub inline fn stirred(word: u64, salt: u64, slot: u64) -> u64 {
  word.rotate_left(7) +% salt +% slot
}

// Rewrites a run of words in one page.
pub inline fn stir_words(edit words: Page, first: Slot, count: Size, salt: u64) {
  require first + count <= words_per_page
  claim every slot in 0..words_per_page {
    before = (old words)[slot]
    words[slot]
      == if first <= slot < first + count { stirred(before, salt, u64(slot)) } else { before }
  }

  for slot in first..first + count { words[slot] = stirred(words[slot], salt, u64(slot)) }
}

pub inline fn Memory.stir(edit self, page: Size, first: Slot, count: Size, salt: u64) {
  require first + count <= words_per_page
  claim @has_logged_changes_since(old self)
  claim every other in 0..@pages.size { other == page or @pages[other] == (old @pages)[other] }

  @written.add(page)
  stir_words(edit @pages[page], first, count, salt)
}

// Stores a page that came from another machine. That isn't the guest's write, so it isn't logged.
pub fn Memory.receive(edit self, page: Size, contents: Page) { @pages[page] = contents }

pub fn Memory.forget_written(edit self) { @written.clear() }

// Moves the logged pages into `dirty`, and returns how many the log had.
pub fn Memory.collect_written(edit self, edit dirty: PageSet) -> Size {
  claim @pages == old @pages
  claim dirty.words.size == (old dirty).words.size
  claim every page: Size {
    dirty.has(page) == ((old dirty).has(page) or (old @written).has(page))
  }

  claim @has_logged_nothing() and dirty.count() <= (old dirty).count() + result
  claim every page: Size {
    if (old self).has_logged_pair_with(page) { result <= 2 }
  }

  var count = 0

  for page in @written.list() {
    dirty.add(page)
    count += 1
  }

  @written.clear()
  count
}
