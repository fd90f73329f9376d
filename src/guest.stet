// The software that's migrated: the control loop, and a background job that has the rest of memory.
import ./control
import ./furnace { Command, Reading, Tick }
import ./memory { Memory, words_per_page }

pub table Workload | usual_rate: Rate {
  idle             | 0  // Does nothing.
  historian        | 20_000  // Appends records of 512 bytes to a ring that takes all of its memory.
  database         | 15_000  // Updates rows of 64 bytes, nine in ten of them in the first 1/16.
  camera           | 60_000  // Writes whole pages to frame buffers in the first quarter.
  flood            | 5_000_000  // Writes single words anywhere.
}

// The background job's writes per second, when it isn't throttled.
pub type Rate = Int where 0 <= it <= 100_000_000

// The percentage of its time that the background job is held back.
pub type Throttle = Int where 0 <= it <= 100

// All of the guest's state that isn't in memory.
pub data Registers {
  workload: Workload = :idle,
  rate: Rate = 0,
  random: u64 = 0,
  writes_done: Size = 0,
  partial_write: Size = 0,  // Progress toward the next write, out of `whole_write`.
}

const whole_write = 1_000_000 * 100  // Work is counted in microseconds times percent.

pub data Guest { memory: Memory, registers: Registers = Registers {} }

// The control loop's pages, and enough for each workload's regions.
pub const min_pages = 16

// Fills all of memory with noise, so that no page can be told from another without copying it.
pub fn Guest.boot(page_count: Size, tick: Tick, take registers: Registers) -> Guest {
  require page_count >= min_pages

  var memory = Memory.zeroed(page_count)
  for page in 0..page_count {
    memory.stir(page, 0, words_per_page, registers.next_random())
  }

  control.boot(edit memory, tick)
  Guest { memory, registers }
}

pub fn Guest.control(edit self, reading: Reading) -> Command { control.step(edit @memory, reading) }

// Runs the background job for this much virtual time.
pub fn Guest.work(edit self, time: Duration, throttle: Throttle) {
  require 0s <= time <= 1s
  claim @memory.has_logged_changes_since(old @memory)

  // However much or little it runs, it can't influence the control loop.
  claim every page in 0..min(control.page_count, @memory.pages.size) {
    @memory.pages[page] == (old @memory).pages[page]
  }

  progress = @registers.partial_write + time.micros() * (100 - throttle) * @registers.rate
  @registers.partial_write = progress % whole_write
  count = progress / whole_write
  pages = @memory.pages.size - control.page_count

  // Each workload gets a loop of its own, in which the size of a write is a constant.
  match @registers.workload {
    :idle => {}
    :historian => @write(count, 64, (number, _) => number % (pages * 8))
    :database => {
      (rows, hot_rows) = (pages * 64, pages.ceil_div(16) * 64)
      @write(count, 8, (_, random) => below(if random % 10 == 0 { rows } else { hot_rows }, random))
    }
    :camera => @write(count, words_per_page, (number, _) => number % pages.ceil_div(4))
    :flood => @write(count, 1, (_, random) => below(pages * words_per_page, random))
  }
}

// Treats the background job's memory as records of `words` words, and rewrites `count` of them.
// `choose` picks each, from the write's number and a random number.
inline fn Guest.write(edit self, count: Size, words: Size, choose: fn(Size, u64) -> Size) {
  // Scattered writes miss the cache, so each one's memory is asked for this many writes early.
  lead = 16
  for _ in 0..count {
    coming = choose(@registers.writes_done + lead, @registers.peek_random(lead)) * words
    @memory.prefetch(control.page_count + coming / words_per_page, coming % words_per_page)

    salt = @registers.next_random()
    first = choose(@registers.writes_done, salt) * words
    @memory.stir(control.page_count + first / words_per_page, first % words_per_page, words, salt)
    @registers.writes_done += 1
  }
}

inline fn below(limit: Size, random: u64) -> Size { Int(random.mul_high(u64(limit))) }

// This is SplitMix64, whose whole state fits in one register, and which can be read ahead.
const random_step: u64 = 0x9e37_79b9_7f4a_7c15

inline fn Registers.next_random(edit self) -> u64 {
  random = @peek_random(0)
  @random +%= random_step
  random
}

// What `next_random` will return after this many other calls.
inline fn Registers.peek_random(self, skipped: Size) -> u64 {
  var mixed = @random +% random_step *% u64(skipped + 1)
  mixed = (mixed ^ (mixed >> 30)) *% 0xbf58_476d_1ce4_e5b9
  mixed = (mixed ^ (mixed >> 27)) *% 0x94d0_49bb_1331_11eb
  mixed ^ (mixed >> 31)
}
