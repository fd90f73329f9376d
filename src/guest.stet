// The software that's migrated: the control loop, and a background job that has the rest of memory.
//
// Nothing reads the job's pages while it runs, so its writes are only counted and logged here.
// They're made later, a page at a time, by replay.stet.
import ./control
import ./dirty_log { DirtyLog }
import ./furnace { Command, Reading, Tick }
import ./job { Job, Rate }
import ./memory { Memory, words_per_page }
import ./page_set { PageSet }

// The percentage of its time that the background job is held back.
pub type Throttle = Int where 0 <= it <= 100

// All of the guest's state that isn't in memory.
pub data Registers {
  job: Job = Job {},
  rate: Rate = 0,
  writes_done: Size = 0,
  partial_write: PartialWrite = 0,
}

const whole_write = 1_000_000 * 100  // Work is counted in microseconds times percent.

type PartialWrite = Int where 0 <= it < whole_write  // Progress toward the next write.

pub data Guest {
  memory: Memory = Memory.zeroed(control.page_count),  // The control loop's pages.
  registers: Registers = Registers {},
  writes_collected: Size = 0,  // How many of the job's writes `collect_written` has accounted for.
}

pub fn Guest.boot(job: Job, rate: Rate, tick: Tick) -> Guest {
  var memory = Memory.zeroed(control.page_count)
  for page in 0..control.page_count { memory.stir(page, 0, words_per_page, job.boot_salt(page)) }

  control.boot(edit memory, tick)
  Guest { memory, registers: Registers { job, rate } }
}

pub fn Guest.control(edit self, reading: Reading) -> Command { control.step(edit @memory, reading) }

// Runs the background job for this much virtual time.
pub fn Guest.work(edit self, time: Duration, throttle: Throttle) {
  require 0s <= time <= 1s

  // However much or little it runs, it can't influence the control loop.
  claim identical(@memory, old @memory)

  claim 0
    <= @registers.writes_done - old @registers.writes_done
    <= @registers.most_writes(time, throttle)

  progress = @registers.partial_write + time.micros() * (100 - throttle) * @registers.rate
  @registers.partial_write = progress % whole_write
  if @registers.job.workload != :idle { @registers.writes_done += progress / whole_write }
}

// The most different pages that the guest can write from one tick to the next.
pub fn Registers.most_pages_per_tick(self, tick: Tick, throttle: Throttle) -> Size {
  // That's no more than the control loop's two, and one for each write.
  claim result <= 2 + (tick.micros() * (100 - throttle) * @rate).ceil_div(100_000_000)

  control.pages_written_per_tick + @job.most_pages(@most_writes(tick, throttle))
}

pub fn Registers.most_writes(self, time: Duration, throttle: Throttle) -> Size {
  require 0s <= time <= 1s

  if @job.workload == :idle { return 0 }
  (time.micros() * (100 - throttle) * @rate).ceil_div(whole_write)
}

pub spec fn Guest.has_logged_nothing(self) -> Bool {
  @writes_collected == @registers.writes_done and @memory.has_logged_nothing()
}

// Adds the pages that were written since the last call to `dirty`, and returns how many they are.
pub fn Guest.collect_written(edit self, edit log: DirtyLog, edit dirty: PageSet) -> Size {
  spec writes = max(old @registers.writes_done - old @writes_collected, 0)
  claim @has_logged_nothing()
  claim if (old @memory).has_logged_pair_with(control.state_page) {
    dirty.has(control.state_page)
      and dirty.count()
        <= (old dirty).count() + control.pages_written_per_tick + @registers.job.most_pages(writes)
      and result <= control.pages_written_per_tick + @registers.job.most_pages(writes)
  }

  by_job = log.collect(@registers.job, @writes_collected, @registers.writes_done, edit dirty)
  @writes_collected = @registers.writes_done
  by_job + @memory.collect_written(edit dirty)
}

// Forgets what has been written so far, without working out where it went.
pub fn Guest.forget_written(edit self) {
  @writes_collected = @registers.writes_done
  @memory.forget_written()
}
