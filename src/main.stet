// The command: reads its options, runs the simulation, and prints the report.
import cli
import settings
import ./furnace { Tick }
import ./guest { Throttle }
import ./job { PageCount, Rate, Workload, max_pages, min_pages }
import ./link { Latency, Link, Megabits, Wait }
import ./memory { page_bytes }
import ./outages { Outage, Outages }
import ./pause { MaxPause }
import ./report
import ./simulation { Scenario }

// Moves a simulated furnace's running controller to a spare computer. Exits with 0 if it moved, and
// with 1 if the original carries on. All times are virtual.
data Options {
  memory: MemorySize?,  // the guest's memory, such as 512K or 1G (default: 256M)
  workload: Workload = :database,  // the guest's background job
  rate: Rate?,  // its writes per second, in place of its own, unless it's idle
  tick: Tick = 10ms,  // the time between control ticks
  bandwidth: Megabits = 1000,  // the link's speed, in Mbit/s
  latency: Latency = 100us,  // the link's delay, each way
  cut_link_at: Duration?,  // make the link fail, this long into the migration
  outages: List<Outage>,  // take it down for a while, as in 1s+500ms
  wait_for_link: Wait = 0s,  // how long to keep trying each time that it goes silent, up to 1h
  max_throttle: Throttle = 99,  // the most that the background job may be slowed, in percent
  max_pause: MaxPause?,  // the longest pause that's accepted, from 1us to 1s
  before: Duration = 1s,  // how long the furnace runs before the migration
  after: Duration = 1s,  // how long it runs afterward
  seed: u64 = 1,  // chooses memory's contents, the writes and the sensors' noise
}

Options is cli.Cli {
  memory as "--memory SIZE", workload as "--workload", outages as "--outage START+LENGTH"
}

const default_pages = (256 << 20) / page_bytes

data MemorySize { pages: PageCount }

MemorySize is Shown {
  fn text(self) -> Text { "{@pages * page_bytes}" }
}

MemorySize is FromText {
  misfit = "has to be a multiple of 4K, from 64K to 1T"

  fn read(text: Str) -> MemorySize? {
    bytes = try settings.SizeBase.binary.parse_size(text)
    pages = bytes / page_bytes
    if bytes % page_bytes == 0 and min_pages <= pages <= max_pages {
      MemorySize { pages }
    } else {
      none
    }
  }
}

fn Options.scenario(self) -> Scenario {
  Scenario {
    pages: @memory?.pages else default_pages,
    workload: @workload,
    rate: if @workload == :idle { 0 } else { @rate else @workload.usual_rate },
    seed: @seed,
    tick: @tick,
    link: Link {
      megabits: @bandwidth,
      latency: @latency,
      cut_at: @cut_link_at,
      outages: Outages.new(@outages),
    },
    max_throttle: @max_throttle,
    max_pause: @max_pause,
    wait_for_link: @wait_for_link,
    before: @before,
    after: @after,
  }
}

fn main() -> u8 {
  options = cli.read<Options>("furnace-migrate") catch e { return cli.report(e) }
  scenario = options.scenario()
  Console.print(report.introduction(scenario))

  summary = scenario.run()
  if not summary.rounds.is_empty() { Console.print(report.rounds_table(summary.rounds)) }
  Console.print(report.conclusion(summary, scenario))
  if summary.outcome is :handed_over(_) { 0 } else { 1 }
}
