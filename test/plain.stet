// A whole run, written plainly, for tests to compare the program with. Both memories are held
// whole, and each write and each copy is made when it happens.
import bitset { BitSet }
import /src/control
import /src/furnace { Furnace, Tick }
import /src/guest { Throttle }
import /src/job { Rate, Workload }
import /src/memory { Memory, Page, words_per_page }
import /src/outcome { Outcome, Round, Silence }
import /src/pause { Pause }
import /src/policy { Policy }
import /src/simulation { Scenario, Summary }

pub data Guest {
  memory: Memory,
  workload: Workload,
  random: u64,
  writes_done: Size = 0,
  partial_write: Size = 0,
}

pub fn boot(page_count: Size, workload: Workload, seed: u64, tick: Tick = 10ms) -> Guest {
  var guest = Guest { memory: Memory.zeroed(page_count), workload, random: seed }
  for page in 0..page_count {
    guest.rewrite(page * words_per_page, words_per_page, guest.draw())
  }

  control.boot(edit guest.memory, tick)
  guest
}

fn Guest.draw(edit self) -> u64 {
  @random +%= 0x9e37_79b9_7f4a_7c15
  var mixed = (@random ^ (@random >> 30)) *% 0xbf58_476d_1ce4_e5b9
  mixed = (mixed ^ (mixed >> 27)) *% 0x94d0_49bb_1331_11eb
  mixed ^ (mixed >> 31)
}

fn Guest.rewrite(edit self, address: Size, words: Size, salt: u64) {
  (page, first) = (address / words_per_page, address % words_per_page)
  for slot in first..first + words {
    @memory.store(page, slot, @memory.load(page, slot).rotate_left(7) +% salt +% u64(slot))
  }
}

// Makes the background job's next write.
pub fn Guest.write(edit self) {
  pages = @memory.pages.size - control.page_count
  salt = @draw()
  (words, record) = match @workload {
    :idle => return
    :historian => (64, @writes_done % (pages * 8))
    :database => (8, below(64 * if salt % 10 == 0 { pages } else { pages.ceil_div(16) }, salt))
    :camera => (words_per_page, @writes_done % pages.ceil_div(4))
    :flood => (1, below(pages * words_per_page, salt))
  }

  @rewrite(control.page_count * words_per_page + record * words, words, salt)
  @writes_done += 1
}

fn below(limit: Size, random: u64) -> Size { Int(random.mul_high(u64(limit))) }

data Plant {
  guest: Guest,
  furnace: Furnace,
  rate: Rate,
  tick: Tick,
  ticks: Size = 0,
  paused_for: Duration = 0s,
}

fn new_plant(scenario: Scenario) -> Plant {
  guest = boot(scenario.pages, scenario.workload, scenario.seed, scenario.tick)
  Plant { guest, furnace: Furnace.new(scenario.seed), rate: scenario.rate, tick: scenario.tick }
}

fn Plant.advance(edit self, throttle: Throttle = 0) {
  progress = @guest.partial_write + (@tick - @paused_for).micros() * (100 - throttle) * @rate
  @guest.partial_write = progress % 100_000_000
  for _ in 0..progress / 100_000_000 { @guest.write() }
  @furnace.obey(control.step(edit @guest.memory, @furnace.read_sensors()), @tick)
  @ticks += 1
  @paused_for = 0s
}

// Adds the pages that the tick wrote to `dirty`, and returns how many they are.
fn Plant.advance_logged(edit self, throttle: Throttle, edit dirty: BitSet) -> Size {
  @advance(throttle)
  count = @guest.memory.written.count()
  dirty.add_all(@guest.memory.written)
  @guest.memory.forget_written()
  count
}

// The control loop writes two. A historian's writes touch the most pages when the first of them is
// to a page's last record.
pub fn most_pages_per_tick(
  workload: Workload,
  page_count: Size,
  rate: Rate,
  tick: Tick,
  throttle: Throttle,
) -> Size {
  writes = (tick.micros() * (100 - throttle) * rate).ceil_div(100_000_000)
  2 + match workload {
    :idle => 0
    :historian => if writes == 0 { 0 } else { min((7 + writes).ceil_div(8), page_count - 4) }
    :camera => min(writes, (page_count - 4).ceil_div(4))
    :database | :flood => writes
  }
}

// The memories are as the migration left them.
pub data Run { summary: Summary, original: List<Page>, spare: List<Page> }

pub fn run(scenario: Scenario) -> Run {
  var plant = new_plant(scenario), rounds = List<Round>(), silences = List<Silence>()
  var spare = List.filled(scenario.pages, [u64(0); words_per_page])
  for _ in 0..scenario.before.micros().ceil_div(scenario.tick.micros()) { plant.advance() }
  outcome = migrate(edit plant, scenario, edit spare, edit rounds, edit silences)

  original = copy plant.guest.memory.pages
  has_moved = outcome is :handed_over(_)
  if has_moved {
    for page, words in spare { plant.guest.memory.receive(page, words) }
  }

  ticks_after = scenario.after.micros().ceil_div(scenario.tick.micros())
  for _ in 0..ticks_after { plant.advance() }

  var unmoved = new_plant(scenario)
  for _ in 0..plant.ticks { unmoved.advance() }
  ticks_on_spare = if has_moved { ticks_after } else { 0 }
  summary = Summary {
    rounds,
    silences,
    outcome,
    ticks_on_original: plant.ticks - ticks_on_spare,
    ticks_on_spare,
    glass_celsius: plant.furnace.glass_celsius,
    writes: plant.guest.writes_done,
    writes_without_migration: unmoved.guest.writes_done,
  }

  Run { summary, original, spare }
}

fn migrate(
  edit plant: Plant,
  scenario: Scenario,
  edit spare: List<Page>,
  edit rounds: List<Round>,
  edit silences: List<Silence>,
) -> Outcome {
  (link, max_throttle) = (scenario.link, scenario.max_throttle)
  var capacity = link.pages_within(plant.tick - 101us)
  if scenario.max_pause is some(limit) {
    while capacity > 0 and 100us + link.round_trip(capacity) > limit { capacity -= 1 }
  }

  if capacity < 2 { return :nothing_fits(100us + link.round_trip(2)) }

  is_sure_to_fit = most_pages_per_tick(
    plant.guest.workload, spare.size, plant.rate, plant.tick, max_throttle,
  ) <= capacity
  var policy = Policy.new(spare.size, capacity, max_throttle, may_shorten: is_sure_to_fit)
  var dirty = BitSet.new().complement(spare.size), cursor = 0, now = 0s
  var silent_since: Duration? = none, called_off: Pause? = none
  plant.guest.memory.forget_written()
  loop {
    (number, throttle) = (rounds.size + 1, policy.throttle)
    skips_state_page = rounds.last_where(round => round.decision is not :pause | :shorten)
        is some(judged)
      and judged.decision == :retry
      and judged.working_set <= capacity
    var sent = 0, written = 0, ticks = 0, has_ended = false, is_interrupted = false
    while not has_ended {
      if skips_state_page { dirty.remove(control.state_page) }
      ahead = dirty.list().filter(page => page >= cursor)
      in_turn = ahead + dirty.list().filter(page => page < cursor)
      batch = in_turn.first_items(link.pages_within(plant.tick))
      if link.fate(now, batch.size) != :acknowledged {
        began_at = silent_since else now
        silent_since = began_at
        if now + plant.tick - began_at > scenario.wait_for_link {
          if called_off is some(pause) { return :link_failed_in_pause(pause, now) }
          return :link_failed_in_round(number, began_at, now)
        }

        _ = plant.advance_logged(if now - began_at >= 1s { 0 } else { throttle }, edit dirty)
        now += plant.tick
        continue
      }

      if silent_since.take() is some(began_at) {
        silences.push(Silence { began_at, ended_at: now, called_off: called_off.take() })
        is_interrupted = true
      }

      has_ended = batch.size >= ahead.size
      cursor = if batch.size == ahead.size { 0 } else { batch[batch.size - 1] + 1 }
      for page in batch {
        spare[page] = plant.guest.memory.pages[page]
        dirty.remove(page)
      }

      written += plant.advance_logged(throttle, edit dirty)
      now += plant.tick
      sent += batch.size
      ticks += 1
    }

    (left, working_set) = (dirty.count(), written.ceil_div(ticks))
    forecast = 100us + link.round_trip(working_set)
    decision = policy.decide(left, working_set, is_interrupted)
    round = Round { number, throttle, ended_at: now, sent, left, working_set, forecast, decision }
    rounds.push(round)
    if decision == :give_up { return :guest_too_busy(round) }
    if decision != :pause { continue }

    pause = Pause { began_at: now, length: 100us + link.round_trip(left), pages: left }
    plant.paused_for = pause.length
    fate = link.fate(now, left)
    if fate != :lost {
      for page in dirty.iter() { spare[page] = plant.guest.memory.pages[page] }
    }

    if fate == :acknowledged { return :handed_over(pause) }
    if plant.tick > scenario.wait_for_link { return :link_failed_in_pause(pause, now) }

    silent_since = now
    called_off = pause
    _ = plant.advance_logged(throttle, edit dirty)
    now += plant.tick
  }
}
