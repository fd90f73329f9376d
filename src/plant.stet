// The furnace and the two machines that are wired to it, in virtual time.
//
// The furnace's selector switch sends the tick to one machine, and takes commands from only that
// one. It has its own wiring, so it works whatever happens to the link between the machines.
import ./closed_loop { ClosedLoop }
import ./control
import ./dirty_log { DirtyLog }
import ./furnace { Command, Furnace, Tick }
import ./guest { Guest, Throttle }
import ./job { other_writes_change_nothing }
import ./journal { Journal, no_copy_is_later }
import ./memory { Page }
import ./page_set { Group, PageSet }
import ./replay

pub type Machine = original | spare

pub data Received { from: Machine, command: Command }

// Between calls, it stands just after a control tick, or at the end of a pause that began there.
pub type Plant {
  pub readonly tick: Tick,
  pub readonly furnace: Furnace,
  pub readonly original: Guest,
  pub readonly spare: Guest = Guest {},
  pub readonly journal: Journal,  // The copies of the job's pages.
  pub readonly selector: Machine = :original,
  pub readonly received: List<Received> = [],  // What the furnace was told, at each tick so far.
  pub readonly paused_for: Duration = 0s,  // How long the guest has been paused since the tick.
  pub readonly copied: ProofOnly<List<Group>> = proof_only([]),  // Since the tick.
  pub readonly start: ProofOnly<ClosedLoop>,  // As it was before the first tick.
}
  // The furnace gets the commands that the control loop would give with nothing else going on.
  claim follows_loop(@received, @start, @tick)
  claim is_loop_after(
    @start,
    @received.size,
    @tick,
    @furnace,
    if @selector == :original { @original.memory.pages } else { @spare.memory.pages },
  )
  claim every method { identical(@start, old @start) and @tick == old @tick }

  // No page reaches the spare without being noted in `copied`.
  claim every method except [advance, run_for, prepare_spare, copy_group] {
    @copied == old @copied
      and @journal == old @journal
      and @spare.memory.pages == old @spare.memory.pages
  }

  // A pause never reaches the next tick.
  claim 0s <= @paused_for < @tick

  claim replay.can_replay(@original.registers.job, @original.registers.writes_done, @journal)
  claim @original.memory.pages.size == control.page_count
  claim @spare.memory.pages.size == control.page_count

  // Once the spare has driven the furnace, the original never does again.
  claim every at, entry in @received {
    if entry.from == :spare {
      @selector == :spare and every later in at..@received.size { @received[later].from == :spare }
    }
  }

pub spec fn follows_loop(received: [Received], start: ClosedLoop, tick: Tick) -> Bool {
  every at, entry in received { entry.command == start.after(at, tick).command() }
}

spec fn is_loop_after(
  start: ClosedLoop,
  ticks: Size,
  tick: Tick,
  furnace: Furnace,
  pages: [Page],
) -> Bool {
  now = start.after(ticks, tick)
  identical(now.furnace, furnace) and now.pages == pages
}

pub fn Plant.new(take original: Guest, take furnace: Furnace, tick: Tick) -> Plant {
  proved require original.registers.writes_done == 0
  proved require original.memory.pages.size == control.page_count

  start: ProofOnly<ClosedLoop> = proof_only(ClosedLoop { furnace, pages: original.memory.pages })
  Plant { start, tick, furnace, journal: Journal.new(original.registers.job.page_count), original }
}

// Runs the selected machine's background job up to the next tick, and then its control loop.
pub fn Plant.advance(edit self, throttle: Throttle) {
  // The furnace gets exactly one command, and it's from the selected machine.
  claim Furnace.obey.calls.size == 1
  claim @received.size == (old @received).size + 1
  claim @received[..@received.size - 1] == old @received
  claim @received[@received.size - 1].from == @selector and @selector == old @selector

  // The other machine stands still.
  claim if @selector == :original { identical(@spare, old @spare) }
  claim if @selector == :spare { identical(@original, old @original) }

  claim @original.memory.has_logged_changes_since(old @original.memory)
  claim @paused_for == 0s and @tick == old @tick and @copied.is_empty() and @journal == old @journal
  claim if @selector == :original and (old @original).has_logged_nothing() {
    writes = @original.registers.writes_done - @original.writes_collected
    0 <= writes
      and (old @paused_for > 0s or writes <= @original.registers.most_writes(@tick, throttle))
      and @original.memory.has_logged_pair_with(control.state_page)
  }

  edit guest = if @selector == :original { @original } else { @spare }
  guest.work(@tick - @paused_for, throttle)
  command = guest.control(@furnace.read_sensors())
  @furnace.obey(command, @tick)
  @received.push(Received { from: @selector, command })
  @paused_for = 0s
  @copied = proof_only([])
}

// Runs at full speed until the first tick that's at least this far off.
pub fn Plant.run_for(edit self, time: Duration) {
  for _ in 0..time.micros().ceil_div(@tick.micros()) { @advance(0) }
}

pub fn Plant.pause(edit self, length: Duration) {
  proved require 0s <= length and @paused_for + length < @tick

  @paused_for += length
}

pub inline fn Plant.page_count(self) -> Size { @original.registers.job.page_count }

// Gives the spare blank memory, and starts the original's log of written pages afresh.
pub fn Plant.prepare_spare(edit self) {
  proved require @selector == :original

  @spare = Guest {}
  @journal = Journal.new(@page_count())
  @copied = proof_only([])
  @original.forget_written()
}

// Moves the original's log of written pages into `dirty`, and returns how many it had.
pub fn Plant.collect_written(edit self, edit log: DirtyLog, edit dirty: PageSet) -> Size {
  @original.collect_written(edit log, edit dirty)
}

// The control loop's pages are copied at once, and the job's when the journal is replayed.
pub fn Plant.copy_group(edit self, group: Group) {
  proved require @selector == :original

  @copied = proof_only(@copied + [group])
  @journal.add(group, @original.registers.writes_done)
  for page in 0..control.page_count {
    if group.has(page) { @spare.memory.receive(page, @original.memory.pages[page]) }
  }
}

pub fn Plant.copy_registers(edit self) {
  proved require @selector == :original

  @spare.registers = @original.registers
}

// Whether the spare's page is the same as the original's. One of the job's is, if it was copied
// after the last write to it.
pub spec fn Plant.is_current(self, page: Size) -> Bool {
  if page < control.page_count {
    return @spare.memory.pages.get(page) == @original.memory.pages.get(page)
  }

  registers = @original.registers
  @journal.last_copy(page) is some(copied)
    and registers.job.leaves_alone(page, copied, registers.writes_done)
}

// Whether the two machines have the same registers, and the same words in every page.
pub spec fn Plant.has_exact_copy(self) -> Bool {
  registers = @original.registers
  @spare.registers == registers
    and @spare.memory.pages == @original.memory.pages
    and every page in control.page_count..@page_count() {
      replay.is_alike(registers.job, @journal, registers.writes_done, page)
    }
}

pub proof fn current_pages_make_an_exact_copy(plant: Plant) {
  spec registers = plant.original.registers

  require plant.spare.registers == registers
  require every page in 0..plant.page_count() { plant.is_current(page) }

  claim plant.has_exact_copy()

  prove every page in control.page_count..plant.page_count() {
    replay.is_alike(registers.job, plant.journal, registers.writes_done, page)
  } by {
    no_copy_is_later(plant.journal, page, registers.writes_done)
    if plant.journal.last_copy(page) is some(copied) {
      other_writes_change_nothing(registers.job, page, copied, registers.writes_done)
    }
  }
}

// Makes the job's writes and the journal's copies, and compares the two machines word for word.
pub fn Plant.replay_and_compare(self) -> Bool {
  claim result == @has_exact_copy()

  registers = @original.registers
  replay.count_differing_pages(registers.job, registers.writes_done, @journal) == 0
    and @spare.memory.pages == @original.memory.pages
    and @spare.registers == registers
}

// Throws the selector, which nothing else does.
pub fn Plant.hand_over(edit self) {
  proved require @has_exact_copy()

  @selector = :spare
}
