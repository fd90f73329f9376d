// Runs a furnace through a migration, and then again without one, and compares the two runs.
import ./furnace { Furnace, Tick }
import ./guest { Guest, Throttle }
import ./job { Job, PageCount, Rate, Workload }
import ./link { Link, Wait }
import ./migration { migrate }
import ./outcome { Outcome, Round, Silence }
import ./pause { MaxPause }
import ./plant { Plant, Received, follows_loop }

pub data Scenario {
  pages: PageCount,
  workload: Workload,
  rate: Rate,
  seed: u64,
  tick: Tick,
  link: Link,
  max_throttle: Throttle,
  max_pause: MaxPause? = none,
  wait_for_link: Wait = 0s,
  before: Duration,  // How long the furnace runs before the migration,
  after: Duration,   // and after it.
}

pub data Summary {
  rounds: List<Round>,
  silences: List<Silence>,
  outcome: Outcome,
  ticks_on_original: Size,
  ticks_on_spare: Size,
  glass_celsius: F64,
  writes: Size,  // By the background job.
  writes_without_migration: Size,
}

pub fn Scenario.run(self) -> Summary {
  migrated = @run_with_migration()

  // Only the control loop's memory can affect a command, so this run's writes aren't replayed.
  var unmoved = @boot()
  for _ in migrated.received { unmoved.advance(0) }
  changed_at = first_different_command(migrated.received, unmoved.received)
  check(changed_at is none, "the migration changed a command to the furnace")

  Summary {
    rounds: migrated.rounds,
    silences: migrated.silences,
    outcome: migrated.outcome,
    ticks_on_original: migrated.received.count(entry => entry.from == :original),
    ticks_on_spare: migrated.received.count(entry => entry.from == :spare),
    glass_celsius: migrated.glass_celsius,
    writes: migrated.writes,
    writes_without_migration: unmoved.original.registers.writes_done,
  }
}

pub fn Scenario.boot(self) -> Plant {
  job = Job { workload: @workload, seed: @seed, page_count: @pages }
  Plant.new(Guest.boot(job, @rate, @tick), Furnace.new(@seed), @tick)
}

// The plant is as it was when the migration ended.
pub data Migration { plant: Plant, rounds: List<Round>, silences: List<Silence>, outcome: Outcome }

// Boots the plant, and runs it only to the end of the migration. Nothing is replayed, so it's quick
// at any size.
pub fn Scenario.migrate(self) -> Migration {
  var plant = @boot(), rounds = List<Round>(), silences = List<Silence>()
  plant.run_for(@before)
  outcome = migrate(
    edit plant,
    @link,
    @max_throttle,
    @max_pause,
    @wait_for_link,
    edit rounds,
    edit silences,
  )

  Migration { plant, rounds, silences, outcome }
}

// What's kept of a run once its plant, with a journal that may be large, has been dropped.
data FinishedRun {
  rounds: List<Round>,
  silences: List<Silence>,
  outcome: Outcome,
  received: List<Received>,
  glass_celsius: F64,
  writes: Size,
}

fn Scenario.run_with_migration(self) -> FinishedRun {
  claim follows_loop(result.received, @boot().start, @tick)

  // The replay takes time for every write since boot, so only a handover is worth it.
  claim before Plant.replay_and_compare(compared) { compared.selector == :spare }

  var migration = @migrate()
  edit plant = migration.plant
  if migration.outcome is :handed_over(_) {
    // This is where the job's pages are written and copied.
    check(plant.replay_and_compare(), "the spare differs from the original at handover")
  }

  plant.run_for(@after)
  driver = if plant.selector == :original { plant.original } else { plant.spare }
  FinishedRun {
    rounds: migration.rounds,
    silences: migration.silences,
    outcome: migration.outcome,
    received: plant.received,
    glass_celsius: plant.furnace.glass_celsius,
    writes: driver.registers.writes_done,
  }
}

// What's checked here is also proved, so only a fault in the compiler or the computer could fail
// it.
fn check(holds: Bool, problem: Str) {
  proved require holds

  if not holds { panic("{problem}") }
}

fn first_different_command(a: [Received], b: [Received]) -> Size? {
  require a.size == b.size
  claim (result is none) == every tick, entry in a { entry.command == b[tick].command }

  for tick, entry in a {
    if entry.command != b[tick].command { return tick }
  }

  none
}
