// The software that's migrated: the control loop, and a background job that has the rest of memory.
import ./control
import ./furnace { Command, Reading, Tick }
import ./memory { Memory, words_per_page }

pub table Workload | usual_rate: Rate {
  idle             | 0  // Does nothing.
  historian        | 20_000  // Appends records of 512 bytes to a ring that takes all of its memory.
  database         | 15_000  // Updates rows of 64 bytes, nine in ten of them in the first 1/16.
  camera           | 60_000  // Writes whole pages to frame buffers in the first quarter.
  flood            | 5_000_000  // Writes single words anywhere.
}

// The background job's writes per second, when it isn't throttled.
pub type Rate = Int where 0 <= it <= 100_000_000

// The percentage of its time that the background job is held back.
pub type Throttle = Int where 0 <= it <= 100

// All of the guest's state that isn't in memory.
pub data Registers {
  workload: Workload = :idle,
  rate: Rate = 0,
  random: u64 = 0,
  writes_done: Size = 0,
  partial_write: Size = 0,  // Progress toward the next write, out of `whole_write`.
}

const whole_write = 1_000_000 * 100  // Work is counted in microseconds times percent.

pub data Guest { memory: Memory, registers: Registers = Registers {} }

// The control loop's pages, and enough for each workload's regions.
pub const min_pages = 16

// Fills all of memory with noise, so that no page can be told from another without copying it.
pub fn Guest.boot(page_count: Size, tick: Tick, take registers: Registers) -> Guest {
  require page_count >= min_pages

  var memory = Memory.zeroed(page_count)
  for page in 0..page_count {
    memory.stir(page, 0, words_per_page, registers.next_random())
  }

  control.boot(edit memory, tick)
  Guest { memory, registers }
}

pub fn Guest.control(edit self, reading: Reading) -> Command { control.step(edit @memory, reading) }

// Runs the background job for this much virtual time.
pub fn Guest.work(edit self, time: Duration, throttle: Throttle) {
  require 0s <= time <= 1s
  claim @memory.has_logged_changes_since(old @memory)

  // However much or little it runs, it can't influence the control loop.
  claim every page in 0..min(control.page_count, @memory.pages.size) {
    @memory.pages[page] == (old @memory).pages[page]
  }

  progress = @registers.partial_write + time.micros() * (100 - throttle) * @registers.rate
  @registers.partial_write = progress % whole_write
  if @registers.workload is :idle { return }

  own_pages = @memory.pages.size - control.page_count
  for _ in 0..progress / whole_write {
    salt = @registers.next_random()
    write = @registers.workload.next_write(own_pages, @registers.writes_done, salt)
    page = control.page_count + write.first_word / words_per_page
    @memory.stir(page, write.first_word % words_per_page, write.words, salt)
    @registers.writes_done += 1
  }
}

// A run of words in one page. They're counted from the start of the background job's memory.
data Write { first_word: Size, words: Size }

inline fn Workload.next_write(self, pages: Size, writes_done: Size, random: u64) -> Write {
  match self {
    :idle => Write { first_word: 0, words: 0 }
    :historian => in_turn(pages, 64, writes_done)
    :database => at_random(if random % 10 == 0 { pages } else { pages.ceil_div(16) }, 8, random)
    :camera => in_turn(pages.ceil_div(4), words_per_page, writes_done)
    :flood => at_random(pages, 1, random)
  }
}

inline fn in_turn(pages: Size, words: Size, writes_done: Size) -> Write {
  Write { first_word: writes_done % (pages * words_per_page / words) * words, words }
}

inline fn at_random(pages: Size, words: Size, random: u64) -> Write {
  Write { first_word: Int(random.mul_high(u64(pages * words_per_page / words))) * words, words }
}

// This is SplitMix64, whose whole state fits in one register.
inline fn Registers.next_random(edit self) -> u64 {
  @random +%= 0x9e37_79b9_7f4a_7c15
  var mixed = (@random ^ (@random >> 30)) *% 0xbf58_476d_1ce4_e5b9
  mixed = (mixed ^ (mixed >> 27)) *% 0x94d0_49bb_1331_11eb
  mixed ^ (mixed >> 31)
}
