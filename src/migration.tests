import sim
import /test/plain
import ./furnace { Tick }
import ./helpers { any_outages }
import ./job { Workload, min_pages }
import ./outages { Outage, Outages }
import ./pause { Pause, switch_time }
import ./simulation { Migration, Scenario }

// With a tick of 1ms, this link carries 21 pages in a tick, and 18 in a pause.
const small_link = Link { megabits: 800, latency: 60us }

const small = Scenario {
  pages: 200,
  workload: :database,
  rate: 8000,
  seed: 1,
  tick: 1ms,
  link: small_link,
  max_throttle: 99,
  before: 2ms,
  after: 3ms,
}

const just_booted = Scenario { ..small, before: 0s }

// Migrates, runs the plant on, and checks the rules that hold however the migration ends.
fn Scenario.migrate_and_check(self) -> Migration {
  var result = @migrate()
  edit plant = result.plant
  expect plant.paused_for < @tick and result.rounds.all(round => round.throttle <= @max_throttle)
  if @max_pause is some(limit) {
    expect plant.paused_for <= limit
    called_off = result.silences.filter_map(silence => silence.called_off)
    expect called_off.all(pause => pause.length <= limit)
    if result.outcome is :link_failed_in_pause(pause, _) { expect pause.length <= limit }
  }

  has_moved = result.outcome is :handed_over(_)
  if has_moved {
    expect plant.spare.memory.pages == plant.original.memory.pages
    expect plant.spare.registers == plant.original.registers
    expect plant.replay_and_compare()
  }

  ticks_before = plant.received.size
  plant.run_for(@after)
  var unmoved = @boot()
  unmoved.run_for(@tick * ticks_before + @after)
  expect plant.received.map(entry => entry.command) == unmoved.received.map(entry => entry.command)
  for at, entry in plant.received {
    expect (entry.from == :spare) == (has_moved and at >= ticks_before)
  }

  result
}

// Rounds and throttling.

test "an idle guest's migration, worked by hand" {
  // Five batches cover the 100 pages. The last has room for the control loop's two as well.
  result = Scenario { ..small, pages: 100, workload: :idle }.migrate_and_check()
  length = 100us + 83us + 120us
  expect result.outcome == :handed_over(Pause { began_at: 5ms, length, pages: 2 })
  expect result.rounds == [
    Round {
      number: 1,
      throttle: 0,
      ended_at: 5ms,
      sent: 102,
      left: 2,
      working_set: 2,
      forecast: length,
      decision: :pause,
    },
  ]
}

test "a guest that the link can outrun isn't throttled, and the forecast comes true" {
  result = Scenario { ..small, pages: 400, workload: :camera, rate: 8000 }.migrate_and_check()
  expect result.rounds.size == 2 and result.rounds.all(round => round.throttle == 0)

  // It writes eight pages in a tick, and the control loop two. The policy accepts a remainder
  // that's up to an eighth above that.
  expect result.rounds.all(round => round.working_set == 10 and round.forecast == 632us)
  expect result.outcome is :handed_over(pause) and pause.pages is 10 | 11
}

test "a guest that outruns the link is throttled, and then moves" {
  result = Scenario { ..small, workload: :camera, rate: 40_000 }.migrate_and_check()
  expect result.outcome is :handed_over(_)
  expect result.rounds[0].throttle == 0 and result.rounds.any(round => round.throttle > 50)
}

test "a guest that can't be throttled enough stays, and gets its full speed back" {
  scenario = Scenario { ..small, workload: :camera, rate: 40_000, max_throttle: 40 }
  var result = scenario.migrate_and_check()
  expect result.outcome is :guest_too_busy(round) and round.throttle == 40
  before = result.plant.original.registers.writes_done
  result.plant.run_for(1ms)
  expect result.plant.original.registers.writes_done == before + 40
}

// How long a pause may be.

test "a pause has to end before the next tick, and not on it" {
  // The control loop's two pages take 1,000us in all here, and then 999us.
  idle = Scenario { ..small, workload: :idle }
  too_slow = Scenario { ..idle, link: Link { megabits: 100, latency: 119us } }.migrate_and_check()
  expect too_slow.outcome == :nothing_fits(1ms) and too_slow.rounds.is_empty()

  link = Link { megabits: 101, latency: 121us }
  just_enough = Scenario { ..idle, link }.migrate_and_check()
  expect just_enough.outcome is :handed_over(pause) and pause.length == 998us
}

test "a pause may be exactly as long as the operator accepts, and no longer" {
  scenario = Scenario { ..small, workload: :idle, max_pause: 303us }
  expect scenario.migrate_and_check().outcome is :handed_over(pause) and pause.length == 303us

  // Up to 100us, there's no time even to suspend and resume.
  result = Scenario { ..scenario, max_pause: each(1us, 99us, 100us, 302us) }.migrate_and_check()
  expect result.outcome == :nothing_fits(303us) and result.rounds.is_empty()
}

test "a limit of a tick or more changes nothing" {
  scenario = each(
    Scenario { ..small, workload: :camera, rate: 40_000 },
    Scenario { ..small, workload: :camera, rate: 40_000, max_throttle: 40 },
    Scenario { ..small, workload: :idle, link: Link { megabits: 100, latency: 119us } },
  )

  usual = scenario.migrate_and_check()
  limited = Scenario { ..scenario, max_pause: each(1ms, 1001us, 1s) }.migrate_and_check()
  expect limited.outcome == usual.outcome and limited.rounds == usual.rounds
}

// Which guests move.

type FewPages = Int where min_pages <= it <= 300
type SmallRate = Int where 0 <= it <= 100_000
type SmallMegabits = Int where 50 <= it <= 3000

test "over a sound link, a guest moves if its throttled writes fit in a pause" (
  pages: FewPages,
  workload: Workload,
  rate: SmallRate,
  seed: u64,
  megabits: SmallMegabits,
  latency: u8,
  max_throttle: Throttle,
) {
  set_time_limit(120s)
  link = Link { megabits, latency: Int(latency) * 1us }
  scenario = Scenario { ..small, pages, workload, rate, seed, link, max_throttle }
  outcome = scenario.migrate_and_check().outcome
  expect outcome is not :link_failed_in_round(_, _, _) | :link_failed_in_pause(_, _)

  // Each write dirties at most one page.
  most_written = 2 + (rate * (100 - max_throttle)).ceil_div(100 * 1000)
  bits = 512 + most_written * 4104 * 8
  if 100 + 2 * Int(latency) + bits.ceil_div(megabits) < 1000 { expect outcome is :handed_over(_) }
}

fn any_scenario_that_just_fits(workload: Workload, seed: u64) -> Scenario {
  tick: Tick = sim.one_of([1ms, 1300us, 10ms, 77_777us, 1s])
  capacity = 2 + Sim.below(sim.one_of([8, 100, 1000]))
  pages = min_pages + Sim.below(capacity * sim.one_of([1, 5, 80]))
  max_throttle: Throttle = sim.one_of([0, 50, 99])

  // The slowest link that carries that many pages in a pause, and the most writes that it allows.
  latency = Sim.below(200) * 1us
  megabits = (512 + capacity * 4104 * 8).ceil_div((tick - 101us - latency * 2).micros())
  writes = if workload == :historian { max((capacity - 3) * 8 + 1, 0) } else { capacity - 2 }
  rate = min(writes * 100_000_000 / (tick.micros() * (100 - max_throttle)), 200_000)
  expect plain.most_pages_per_tick(workload, pages, rate, tick, max_throttle) <= capacity

  link = Link { megabits, latency }
  Scenario { ..just_booted, pages, workload, rate, seed, tick, link, max_throttle }
}

test "a guest whose writes just fill a pause moves, at any tick and size" (
  workload: Workload,
  seed: u64,
) {
  set_time_limit(120s)
  expect any_scenario_that_just_fits(workload, seed).migrate().outcome is :handed_over(_)
}

test "a guest whose writes just fill a pause moves through any outages that it can wait out" (
  workload: Workload,
  seed: u64,
) {
  set_time_limit(120s)
  scenario = any_scenario_that_just_fits(workload, seed)
  link = Link { ..scenario.link, outages: any_outages(scenario.tick) }
  expect Scenario { ..scenario, link, wait_for_link: 1h }.migrate().outcome is :handed_over(_)
}

test "a guest whose writes just fill the operator's pause moves, however large the batches are" (
  workload: Workload,
  seed: u64,
) {
  set_time_limit(120s)
  scenario = any_scenario_that_just_fits(workload, seed)
  megabits = min(scenario.link.megabits * sim.one_of([1, 2, 20]), 1_000_000)
  link = Link { ..scenario.link, megabits, outages: any_outages(scenario.tick) }
  pages = plain.most_pages_per_tick(
    workload, scenario.pages, scenario.rate, scenario.tick, scenario.max_throttle,
  )
  max_pause = 100us + link.round_trip(pages)
  outcome = Scenario { ..scenario, link, max_pause, wait_for_link: 1h }.migrate().outcome
  expect outcome is :handed_over(pause) and pause.length <= max_pause
}

test "a guest that writes a whole batch in each tick still moves" {
  scenario = each(
    Scenario {
      ..just_booted,
      pages: 20,
      workload: :camera,
      rate: 3000,
      link: Link { megabits: 295, latency: 169us },
      max_throttle: 0,
    },
    Scenario {
      ..just_booted,
      pages: 57,
      workload: :flood,
      seed: 49,
      link: Link { megabits: 242, latency: 39us },
      max_throttle: 50,
    },
  )

  result = scenario.migrate()
  expect result.rounds.any(round => round.decision == :retry) and result.outcome is :handed_over(_)
  expect result.plant.replay_and_compare()
}

// A historian's writes may line up with its pages, so that it never touches as many as it might.
test "over a sound link, a guest moves if the pages that it really writes in each tick fit" (
  seed: u64,
) {
  set_time_limit(120s)
  writes = (1 + Sim.below(60)) * sim.one_of([8, 8, 4, 1])
  touched = List.filled_by(8, at => ((at + 1) * writes - 1) / 8 - at * writes / 8 + 1)
  capacity = 2 + (touched.max() else panic("there are eight"))
  tick: Tick = sim.one_of([1ms, 10ms, 100ms])
  megabits = (512 + capacity * 4104 * 8).ceil_div((tick - 101us).micros())
  scenario = Scenario {
    ..small,
    pages: max(min_pages, capacity + Sim.below(capacity * sim.one_of([1, 1, 3]))),
    workload: :historian,
    rate: writes * (1s / tick),
    seed,
    tick,
    link: Link { megabits, latency: 0s },
    max_throttle: 0,
  }

  for ticks in 0..min(scenario.pages, 30) {
    expect Scenario { ..scenario, before: tick * ticks }.migrate().outcome is :handed_over(_)
  }
}

test "a pause that may not come again isn't put off to shorten it" {
  // Six pages fit in a pause, and this guest writes seven in most ticks.
  link = Link { megabits: 262, latency: 42us }
  result = Scenario {
    ..just_booted,
    pages: 34,
    workload: :flood,
    rate: 5037,
    seed: 44,
    link,
    max_throttle: 0,
  }.migrate()

  expect result.rounds.map(round => round.left) == [12, 8, 6] and result.rounds[2].working_set == 5
  expect result.outcome is :handed_over(pause) and pause.pages == 6
}

// A link that is cut.

test "wherever the link is cut before the last acknowledgment, the original carries on" {
  set_time_limit(120s)
  scenario = Scenario { ..small, pages: 40 }
  :handed_over(pause) = scenario.migrate_and_check().outcome else panic("this guest can be moved")
  last_acknowledgment = pause.began_at + pause.length - switch_time

  var whole_copies_left_idle = 0
  for micros in reverse 0..=last_acknowledgment.micros() + 1 {
    cut_at = micros * 1us
    if cut_at < pause.began_at and micros % 50 != 0 { continue }
    result = Scenario { ..scenario, link: Link { ..small_link, cut_at } }.migrate_and_check()
    if cut_at > last_acknowledgment {
      expect result.outcome == :handed_over(pause)
    } else if cut_at >= pause.began_at {
      expect result.outcome == :link_failed_in_pause(pause, pause.began_at)
      if result.plant.spare.registers.job.workload == :database { whole_copies_left_idle += 1 }
    } else {
      expect result.outcome is :link_failed_in_round(_, _, _) | :link_failed_in_pause(_, _)
    }
  }

  // That's each microsecond in which the acknowledgment was on its way.
  expect whole_copies_left_idle == 60
}

test "the rules hold for any guest and any cut" (
  pages: FewPages,
  workload: Workload,
  rate: SmallRate,
  seed: u64,
  cut_micros: u16,
) {
  link = Link { ..small_link, cut_at: Int(cut_micros) * 1us }
  scenario = Scenario { ..small, pages, workload, rate, seed, link }
  if scenario.migrate_and_check().outcome is :handed_over(pause) {
    expect pause.began_at + pause.length - switch_time < Int(cut_micros) * 1us
  }
}

// A link that comes and goes.

fn Scenario.with_outages(self, spans: [(Duration, Duration)]) -> Scenario {
  outages = Outages.new(spans.map(((start, end)) => Outage { start, end }))
  Scenario { ..self, link: Link { ..@link, outages } }
}

test "a pass goes on from where it was, and the silent ticks don't count toward it" {
  scenario = Scenario { ..small, pages: 100, workload: :idle, wait_for_link: 3ms }
  result = scenario.with_outages([(2500us, 4500us)]).migrate_and_check()
  expect result.silences == [Silence { began_at: 2ms, ended_at: 5ms }]
  expect result.rounds == [Round { ..scenario.migrate_and_check().rounds[0], ended_at: 8ms }]
}

test "the last try is the latest within the wait, and each silence has the whole wait" {
  scenario = Scenario { ..small, wait_for_link: each(2ms, 2999us) }
  result = scenario.with_outages([(1ms, 3ms), (5ms, 7ms), (9ms, 11_001us)]).migrate_and_check()
  expect result.silences.map(silence => silence.ended_at) == [3ms, 7ms]
  expect result.outcome == :link_failed_in_round(1, 9ms, 11ms)
}

test "a silence keeps the job throttled for a second, rounded up to whole ticks" {
  (tick, throttled): (Tick, Duration) = each((10ms, 1s), (300ms, 1200ms), (999ms, 1998ms), (1s, 1s))

  // The link carries 20 pages in a tick, and this guest is stopped altogether for its last round.
  link = Link { megabits: 700_000.ceil_div(tick.micros()), latency: 0s }
  scenario = Scenario {
    ..just_booted,
    workload: :flood,
    rate: 1_000_000,
    tick,
    link,
    max_throttle: 100,
    wait_for_link: 1h,
  }

  usual = scenario.migrate()
  stopped_at = usual.rounds.last_where(round => round.throttle < 100)?.ended_at
    else panic("the first round isn't throttled")

  result = scenario.with_outages([(stopped_at, stopped_at + tick * 120)]).migrate()
  expect result.outcome is :handed_over(_)
  writes = result.plant.original.registers.writes_done - usual.plant.original.registers.writes_done
  expect writes == (tick * 120 - throttled).micros()
}

test "wherever a blip falls, the guest moves, and a pause that it touches is called off" {
  set_time_limit(120s)
  scenario = Scenario { ..small, pages: 40, wait_for_link: 2ms }
  :handed_over(pause) = scenario.migrate_and_check().outcome else panic("this guest can be moved")
  last_acknowledgment = pause.began_at + pause.length - switch_time

  for micros in 0..=last_acknowledgment.micros() {
    start = micros * 1us
    if micros % 20 != 0 and start != last_acknowledgment { continue }
    result = scenario.with_outages([(start, start + 1us)]).migrate_and_check()
    expect result.outcome is :handed_over(_)
    if start >= pause.began_at {
      ended_at = pause.began_at + 1ms
      expect result.silences == [Silence { began_at: pause.began_at, ended_at, called_off: pause }]
    }
  }
}

test "a wait that began with a pause is for that pause, whatever is tried later" {
  scenario = Scenario { ..small, pages: 40, wait_for_link: 3500us }
  :handed_over(pause) = scenario.migrate_and_check().outcome else panic("this guest can be moved")
  result = scenario.with_outages([(pause.began_at, 1s)]).migrate_and_check()
  expect result.outcome == :link_failed_in_pause(pause, pause.began_at + 3ms)
  expect result.silences.is_empty()
}

test "the rules hold though any message may be lost, with or without a limit on the pause" (
  workload: Workload,
  seed: u64,
  blips: Set<u8>,
) {
  set_time_limit(120s)
  spans = blips.map(blip => (Int(blip) * 70us, Int(blip) * 70us + 1us))
  (pages, wait_for_link) = (20 + Sim.below(40), sim.one_of([1ms, 1s]))
  scenario = Scenario { ..small, pages, workload, seed, wait_for_link }.with_outages(spans)

  // This leaves room for the three pages that the guest writes in a tick at the highest throttle.
  limited = Scenario { ..scenario, max_pause: 344us + Sim.below(700) * 1us }
  for tried in [scenario, limited] {
    outcome = tried.migrate_and_check().outcome
    expect outcome is not :guest_too_busy(_) | :nothing_fits(_)
    if wait_for_link == 1s { expect outcome is :handed_over(_) }
  }
}

test "a guest that outruns the link is paused or refused while regular blips still go on" (
  seed: u64,
  can_fit: Bool,
) {
  set_time_limit(120s)
  period = 1ms * (2 + Sim.below(3))
  scenario = Scenario {
    ..just_booted,
    pages: 200 + Sim.below(200),
    workload: sim.one_of([Workload.camera, :flood]),
    rate: 60_000 + Sim.below(40_000),
    seed,
    max_throttle: if can_fit { 99 } else { Sim.below(40) },
    wait_for_link: 1s,
  }

  spans = List.filled_by(1000, at => (period * at, period * at + 1us))
  result = scenario.with_outages(spans).migrate()
  expect (result.outcome is :handed_over(_)) == can_fit

  // Blips this close together can go on to call off every pause, which no policy could help.
  decided = result.rounds.first_where(round => round.decision is :pause | :give_up)
  expect decided is some(round) and round.ended_at < period * 500
}
