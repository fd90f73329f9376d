// The software that's migrated: the control loop, and a background job that has the rest of memory.
import ./control
import ./furnace { Command, Reading, Tick }
import ./job { Job, Rate }
import ./memory { Memory, words_per_page }

// The percentage of its time that the background job is held back.
pub type Throttle = Int where 0 <= it <= 100

// All of the guest's state that isn't in memory.
pub data Registers {
  job: Job = Job {},
  rate: Rate = 0,
  writes_done: Size = 0,
  partial_write: Size = 0,  // Progress toward the next write, out of `whole_write`.
}

const whole_write = 1_000_000 * 100  // Work is counted in microseconds times percent.

pub data Guest { memory: Memory, registers: Registers = Registers {} }

pub fn Guest.boot(job: Job, rate: Rate, tick: Tick) -> Guest {
  var memory = Memory.zeroed(job.page_count)
  for page in 0..job.page_count { memory.stir(page, 0, words_per_page, job.boot_salt(page)) }

  control.boot(edit memory, tick)
  Guest { memory, registers: Registers { job, rate } }
}

pub fn Guest.control(edit self, reading: Reading) -> Command { control.step(edit @memory, reading) }

// Runs the background job for this much virtual time.
pub fn Guest.work(edit self, time: Duration, throttle: Throttle) {
  require 0s <= time <= 1s
  claim @memory.has_logged_changes_since(old @memory)

  // However much or little it runs, it can't influence the control loop.
  claim every page in 0..min(control.page_count, @memory.pages.size) {
    @memory.pages[page] == (old @memory).pages[page]
  }

  progress = @registers.partial_write + time.micros() * (100 - throttle) * @registers.rate
  @registers.partial_write = progress % whole_write
  job = @registers.job
  if job.workload == :idle { return }

  for _ in 0..progress / whole_write {
    number = @registers.writes_done
    words = job.workload.record_words
    @memory.stir(job.page_of(number), job.slot_of(number), words, job.salt(number))
    @registers.writes_done += 1
  }
}
