// Compares whole runs with the plain version's on guests of the usual size, word for word. It runs
// on all cores, and needs about 1 GiB. To try the optimized vector code too, run what
// `stet build test/real_size.stet` makes.
import /src/job { Workload }
import /src/link { Link }
import /src/outages { Outage, Outages }
import ./plain
import /src/replay
import /src/simulation { Scenario }

fn usual(workload: Workload) -> Scenario {
  Scenario {
    pages: 65_536,
    workload,
    rate: workload.usual_rate,
    seed: 1,
    tick: 10ms,
    link: Link { megabits: 1000, latency: 100us },
    max_throttle: 99,
    before: 1s,
    after: 100ms,
  }
}

// Returns what differs, if anything does.
fn compare(scenario: Scenario) -> Text? {
  expected = plain.run(scenario)
  if scenario.run() != expected.summary { return "the summary" }

  plant = scenario.migrate().plant
  (job, writes) = (plant.original.registers.job, plant.original.registers.writes_done)
  for stage_writes in [writes, writes / 3 + 1] {
    var page = plant.original.memory.pages.size
    if plant.original.memory.pages != expected.original[..page] { return "a control page" }
    if plant.spare.memory.pages != expected.spare[..page] { return "a control page of the spare" }

    replayed = replay.stage_by_stage(job, writes, plant.journal, stage_writes, keeps_pages: true)
    for pairs in replayed.pages {
      for pair in pairs {
        if pair.original != expected.original[page] { return "page {page}" }
        if pair.spare != expected.spare[page] { return "page {page} of the spare" }
        page += 1
      }
    }

    if page != scenario.pages { return "the number of pages" }
  }

  none
}

fn main() -> u8 {
  var scenarios = Workload.all.map(workload => usual(workload))

  // The last region isn't full here, and the cut leaves the spare's pages stale or blank.
  database = usual(:database)
  scenarios.push(Scenario { ..database, pages: 65_601, link: Link { ..database.link, cut_at: 1s } })

  // The first outage loses the acknowledgment of a pause, and the second is in the next round.
  outages = Outages.new([Outage { start: 2475.1ms, end: 2.6s }, Outage { start: 2.62s, end: 4s }])
  scenarios.push(Scenario {
    ..database,
    link: Link { ..database.link, outages },
    wait_for_link: 2s,
  })

  // This one is throttled only to shorten its pause.
  scenarios.push(Scenario { ..database, max_pause: 2ms })

  // This camera makes more laps between two copies than the replay takes at a time.
  scenarios.push(Scenario { ..usual(:camera), pages: 4001, before: 3s })

  for number, scenario in scenarios {
    if compare(scenario) is some(difference) {
      Console.print(
        "run {number}, {scenario.workload}: {difference} differs from the plain version's"
      )
      return 1
    }
  }

  0
}
