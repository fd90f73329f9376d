// Runs the real main on a simulated machine. The tests of its options are here, and those of what
// it reports are in command/, with a file for each subject.
import server/scenarios { CommandResult, run_command }

with scenarios

pub fn with_tool(scene: fn()) { scenarios.run(main, autostart: false, scene) }

pub fn run_small(options: Str) -> CommandResult {
  run_command("--memory 1M --tick 1ms --before 5ms --after 5ms {options}")
}

// Expects all that the command prints, with nothing on standard error.
pub fn expect_report(options: Str, exit_code: u8, stdout: Str) {
  with_tool(() => {
    expect run_command(options) == CommandResult { exit_code, stdout }
  })
}

test "the rate and the bandwidth can be chosen" {
  with_tool(() => {
    result = run_small("--workload camera --rate 2000 --bandwidth 10000 --seed 9")
    expect result.stdout.contains("Moved at 2ms, in a pause of 0.314ms for the last 4 pages.")
  })
}

test "an option that's out of range is refused, with exit code 2" {
  (option, value) = each(
    ("--memory", "60K"),
    ("--memory", "65K"),
    ("--memory", "2T"),
    ("--memory", "lots"),
    ("--tick", "999us"),
    ("--tick", "2s"),
    ("--bandwidth", "0"),
    ("--latency", "2s"),
    ("--max-throttle", "101"),
    ("--max-pause", "0s"),
    ("--max-pause", "-1us"),
    ("--max-pause", "1.000001s"),
    ("--max-pause", "2"),
    ("--rate", "-1"),
    ("--workload", "mining"),
    ("--before", "-1s"),
    ("--cut-link-at", "-1s"),
    ("--outage", "1s+0s"),
    ("--outage", "-1s+2s"),
    ("--outage", "1s"),
    ("--wait-for-link", "-1s"),
    ("--wait-for-link", "3600.000001s"),
  )

  with_tool(() => {
    result = run_command("{option}={value}")
    expect result.exit_code == 2 and result.stdout == "" and result.stderr.contains(option)
  })
}

test "the help lists --max-pause" {
  with_tool(() => {
    expect run_command("--help").stdout.contains("--max-pause TIME")
  })
}

test "an idle job is said to make no writes, whatever the rate" {
  with_tool(() => {
    expect run_small("--workload idle --rate 500") == run_small("--workload idle")
  })
}

fn number_after(text: Str, words: Str) -> Int {
  rest = text.cut_text(words).1 else panic("the report has these words")
  rest.cut(' ').0.replace(",", "").to_int() else panic("a number follows them")
}

test "the rate that a report begins with accounts for the usual writes that it ends with" (
  rate: u16,
) {
  workload = each(Workload.all)
  with_tool(() => {
    stdout = run_small("--workload {workload} --rate {rate}").stdout
    stated_rate = number_after(stdout, "Background job: {workload}, ")
    milliseconds = number_after(stdout, "The furnace got ")
    expect number_after(stdout, "of its usual ") == stated_rate * milliseconds / 1000
  })
}

test "--before and --after are rounded up to whole ticks" {
  expect_report(
    "--workload idle --rate 500 --memory 64K --before 15ms --after 1us",
    exit_code: 0,
    """
      Guest: 16 pages of 4 KiB, a control tick every 10ms
      Background job: idle, 0 writes a second
      Link: 1,000 Mbit/s, 0.1ms each way

      round  ended at  throttle  pages sent  pages left  working set  pause forecast  next
          1    0.010s        0%          16           2            2         0.367ms  pause

      Moved at 10ms, in a pause of 0.367ms for the last 2 pages.
      At handover the spare's memory and registers equaled the original's.
      The furnace got 4 commands: 3 from the original, then 1 from the spare.
      They match a run with no migration. The glass is at 1448.0 C.
      The background job made 0 of its usual 0 writes.

      """,
  )
}
