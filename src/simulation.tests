import sim
import ./furnace { Command }
import ./helpers { any_outages }
import /test/plain
import ./replay

const small = Scenario {
  pages: 100,
  workload: :flood,
  rate: 1000,
  seed: 1,
  tick: 1ms,
  link: Link { megabits: 800, latency: 60us },
  max_throttle: 99,
  before: 20ms,
  after: 30ms,
}

test "the summary counts each machine's ticks, and the work that the pause cost" {
  summary = small.run()
  :handed_over(pause) = summary.outcome else panic("this guest can be moved")
  expect summary.ticks_on_original == 20 + pause.began_at / 1ms and summary.ticks_on_spare == 30
  expect summary.writes_without_migration == summary.ticks_on_original + 30
  expect summary.writes == summary.writes_without_migration - 1
}

test "if the link fails, the original has every tick and loses no work" {
  summary = Scenario { ..small, link: Link { ..small.link, cut_at: 2500us } }.run()
  expect summary.outcome == :link_failed_in_round(1, 2ms, 2ms)
  expect summary.ticks_on_original == 52 and summary.ticks_on_spare == 0
  expect summary.writes == 52 and summary.writes_without_migration == 52
}

test "the comparison of commands notices a change, whoever sent it" {
  usual = Received { from: :original, command: Command { burner: 1, feeder: 2 } }
  moved = Received { ..usual, from: :spare }
  wrong = Received { ..moved, command: Command { burner: 1, feeder: 3 } }
  expect first_different_command([usual, moved], [usual, usual]) is none
  expect first_different_command([usual, wrong], [usual, usual]) == 1
}

// Small enough for the plain version, and spread over all the ways that a migration can end.
fn any_scenario(workload: Workload, seed: u64) -> Scenario {
  cut_at: Duration? = if Sim.below(4) == 0 { Sim.below(20_000) * 1us } else { none }
  Scenario {
    pages: 16 + Sim.below(sim.one_of([3, 60, 300])),
    workload,
    rate: Sim.below(sim.one_of([
      1,
      3000,
      30_000,
      if workload == :camera { 40_000 } else { 300_000 },
    ])),
    seed,
    tick: sim.one_of([1ms, 1300us]),
    link: Link {
      megabits: sim.one_of([60, 300, 800, 5000]),
      latency: Sim.below(100) * 1us,
      cut_at,
    },
    max_throttle: sim.one_of([0, 60, 99, 100]),
    before: Sim.below(3000) * 1us,
    after: Sim.below(3000) * 1us,
  }
}

// The same, over a link that comes and goes.
fn any_scenario_with_outages(workload: Workload, seed: u64) -> Scenario {
  scenario = any_scenario(workload, seed)
  Scenario {
    ..scenario,
    link: Link { ..scenario.link, outages: any_outages(scenario.tick) },
    wait_for_link: sim.one_of([0s, 1ms, 2599us, 2600us, 20ms]),
  }
}

test "a round that skips the state page is as the plain version's" {
  link = Link { megabits: 242, latency: 39us }
  scenario = Scenario {
    ..small,
    pages: 57,
    rate: 8000,
    seed: 49,
    link,
    max_throttle: 50,
    before: 0s,
  }

  summary = scenario.run()
  expect summary.rounds.any(round => round.decision == :retry)
    and summary == plain.run(scenario).summary
}

fn expect_plain_run(scenario: Scenario) {
  expected = plain.run(scenario)
  expect scenario.run() == expected.summary

  plant = scenario.migrate().plant
  (job, writes) = (plant.original.registers.job, plant.original.registers.writes_done)
  pairs =
    replay.stage_by_stage(job, writes, plant.journal, writes, keeps_pages: true).pages.flatten()
  expect plant.original.memory.pages + pairs.map(pair => pair.original) == expected.original
  expect plant.spare.memory.pages + pairs.map(pair => pair.spare) == expected.spare
}

test "a run has the plain version's summary, and leaves the same bytes on both machines" (
  workload: Workload,
  seed: u64,
) {
  set_time_limit(120s)
  expect_plain_run(any_scenario(workload, seed))
}

test "a run is as the plain version's, however the link comes and goes" (
  workload: Workload,
  seed: u64,
) {
  set_time_limit(120s)
  expect_plain_run(any_scenario_with_outages(workload, seed))
}

test "a run is as the plain version's, whatever pause the operator accepts" (
  workload: Workload,
  seed: u64,
) {
  set_time_limit(120s)
  scenario = if Sim.below(2) == 0 {
    any_scenario(workload, seed)
  } else {
    any_scenario_with_outages(workload, seed)
  }

  expect_plain_run(Scenario { ..scenario, max_pause: (1 + Sim.below(1500)) * 1us })
}

test "a run is as the plain version's when silences outlast the throttle" (
  workload: Workload,
  seed: u64,
) {
  set_time_limit(120s)
  tick: Tick = sim.one_of([250ms, 300ms, 500ms, 1s])
  expect_plain_run(Scenario {
    ..small,
    workload,
    rate: Sim.below(200),
    seed,
    tick,
    link: Link { megabits: 1, latency: 1ms, outages: any_outages(tick) },
    wait_for_link: sim.one_of([1s, 2s, 1h]),
  })
}
