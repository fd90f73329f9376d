// Runs the real main on a simulated machine. The tests of its options are here, and those of what
// it reports are in command/, with a file for each subject.
import server/scenarios { CommandResult, run_command }

pub fn with_tool(scene: fn()) { scenarios.run(main, autostart: false, scene) }

pub fn run_small(options: Str) -> CommandResult {
  run_command("--memory 1M --tick 1ms --before 5ms --after 5ms {options}")
}

// Expects all that the command prints, with nothing on standard error.
pub fn expect_report(options: Str, exit_code: u8, stdout: Str) {
  with_tool(() => {
    expect run_command(options) == CommandResult { exit_code, stdout }
  })
}

test "a whole report, of a guest that has to be throttled" with scenarios {
  stdout = """
    Guest: 256 pages of 4 KiB, a control tick every 1ms
    Background job: camera, 60,000 writes a second
    Link: 1,000 Mbit/s, 0.1ms each way

    round  ended at  throttle  pages sent  pages left  working set  pause forecast  next
        1    0.011s        0%         264          65           62         2.337ms  copy again
        2    0.014s        0%          72          62           62         2.337ms  not shrinking: throttle
        3    0.017s       84%          72          16           12         0.695ms  copy again, to shorten the pause
        4    0.018s       84%          16          12           12         0.695ms  pause

    Moved at 18ms, in a pause of 0.695ms for the last 12 pages.
    At handover the spare's memory and registers equaled the original's.
    The furnace got 28 commands: 23 from the original, then 5 from the spare.
    They match a run with no migration. The glass is at 1448.0 C.
    The background job made 1,436 of its usual 1,680 writes.

    """
  with_tool(() => {
    expect run_small("--workload camera") == CommandResult { stdout }
  })
}

test "the rate and the bandwidth can be chosen" with scenarios {
  with_tool(() => {
    result = run_small("--workload camera --rate 2000 --bandwidth 10000 --seed 9")
    expect result.stdout.contains("Moved at 2ms, in a pause of 0.314ms for the last 4 pages.")
  })
}

test "an option that's out of range is refused, with exit code 2" with scenarios {
  (option, value) = each(
    ("--memory", "60K"),
    ("--memory", "65K"),
    ("--memory", "2T"),
    ("--memory", "lots"),
    ("--tick", "999us"),
    ("--tick", "2s"),
    ("--bandwidth", "0"),
    ("--latency", "2s"),
    ("--max-throttle", "101"),
    ("--max-pause", "0s"),
    ("--max-pause", "-1us"),
    ("--max-pause", "1.000001s"),
    ("--max-pause", "2"),
    ("--rate", "-1"),
    ("--workload", "mining"),
    ("--before", "-1s"),
    ("--cut-link-at", "-1s"),
    ("--outage", "1s+0s"),
    ("--outage", "-1s+2s"),
    ("--outage", "1s"),
    ("--wait-for-link", "-1s"),
    ("--wait-for-link", "3600.000001s"),
  )

  with_tool(() => {
    result = run_command("{option}={value}")
    expect result.exit_code == 2 and result.stdout == "" and result.stderr.contains(option)
  })
}

test "an idle job is said to make no writes, whatever the rate" with scenarios {
  with_tool(() => {
    expect run_small("--workload idle --rate 500") == run_small("--workload idle")
  })
}

fn number_after(text: Str, words: Str) -> Int {
  rest = text.cut_text(words).1 else panic("the report has these words")
  rest.cut(' ').0.replace(",", "").to_int() else panic("a number follows them")
}

test "the rate that a report begins with accounts for the usual writes that it ends with" (
  rate: u16,
) with scenarios {
  workload = each(Workload.all)
  with_tool(() => {
    stdout = run_small("--workload {workload} --rate {rate}").stdout
    stated_rate = number_after(stdout, "Background job: {workload}, ")
    milliseconds = number_after(stdout, "The furnace got ")
    expect number_after(stdout, "of its usual ") == stated_rate * milliseconds / 1000
  })
}

test "the help lists --max-pause" with scenarios {
  with_tool(() => {
    expect run_command("--help").stdout.contains("--max-pause TIME")
  })
}

test "the report of a hopeless guest whose rounds each gain a few pages" with scenarios {
  stdout = """
    Guest: 131,072 pages of 4 KiB, a control tick every 10ms
    Background job: historian, 20,000 writes a second
    Link: 20 Mbit/s, 0.1ms each way

    round  ended at  throttle  pages sent  pages left  working set  pause forecast  next
        1  262.150s        0%     131,075     130,443           27        44.649ms  not shrinking: try again
        2  524.290s        0%     131,070     130,440           27        44.649ms  not shrinking: try again
        3  786.430s        0%     131,070     130,437           27        44.649ms  not shrinking: give up

    Not moved: at a throttle of 0%, the 130,437 pages left can't cross within a tick of 10ms.
    The original carries on at full speed.
    The furnace got 78,843 commands: 78,843 from the original, then 0 from the spare.
    They match a run with no migration. The glass is at 1449.9 C.
    The background job made 15,768,600 of its usual 15,768,600 writes.

    """
  with_tool(() => {
    result = run_command("--workload historian --memory 512M --bandwidth 20 --max-throttle 0")
    expect result == CommandResult { exit_code: 1, stdout }
  })
}

test "the report of a hopeless guest that's throttled first" with scenarios {
  stdout = """
    Guest: 65,536 pages of 4 KiB, a control tick every 10ms
    Background job: camera, 60,000 writes a second
    Link: 15 Mbit/s, 0.1ms each way

    round  ended at  throttle  pages sent  pages left  working set  pause forecast  next
        1  163.840s        0%      65,536      16,386          602      1317.992ms  copy again
        2  204.810s        0%      16,388      16,308          602      1317.992ms  not shrinking: throttle
        3  245.770s       99%      16,384       8,370            8        17.845ms  copy again
        4  286.740s       99%      16,388      12,213            8        17.845ms  not shrinking: try again
        5  327.700s       99%      16,384       8,352            8        17.845ms  not shrinking: try again
        6  368.670s       99%      16,388      12,222            8        17.845ms  not shrinking: give up

    Not moved: at a throttle of 99%, the 12,222 pages left can't cross within a tick of 10ms.
    The original carries on at full speed.
    The furnace got 37,067 commands: 37,067 from the original, then 0 from the spare.
    They match a run with no migration. The glass is at 1449.9 C.
    The background job made 12,506,916 of its usual 22,240,200 writes.

    """
  with_tool(() => {
    result = run_command("--workload camera --bandwidth 15")
    expect result == CommandResult { exit_code: 1, stdout }
  })
}

// The options for this many outages of 1ms, at regular times.
fn blips(period: Duration, count: Size) -> Text {
  List.filled_by(count, at => "--outage {period * (at + 1)}+1ms").join(" ")
}

test "the report of a guest that's throttled though every round has a blip" with scenarios {
  stdout = """
    Guest: 65,536 pages of 4 KiB, a control tick every 10ms
    Background job: camera, 60,000 writes a second
    Link: 1,000 Mbit/s, 0.1ms each way

    round  ended at  throttle  pages sent  pages left  working set  pause forecast  next
        1    2.240s        0%      65,560      16,363          602        20.066ms  interrupted: copy again
        2    2.800s        0%      16,390      14,996          602        20.066ms  interrupted: copy again
        3    3.360s        0%      16,390      15,825          602        20.066ms  interrupted: copy again
        4    3.920s        0%      16,390      16,385          602        20.066ms  not shrinking: throttle
        5    4.480s       76%      16,390       7,947          146         5.094ms  copy again
        6    5.030s       76%      15,723         146          146         5.094ms  pause

    The link was silent from 500ms to 510ms.
    The link was silent from 1s to 1.01s.
    The link was silent from 1.5s to 1.51s.
    The link was silent from 2s to 2.01s.
    The link was silent from 2.5s to 2.51s.
    The link was silent from 3s to 3.01s.
    The link was silent from 3.5s to 3.51s.
    The link was silent from 4s to 4.01s.
    The link was silent from 4.5s to 4.51s.
    The link was silent from 5s to 5.01s.
    Moved at 5.03s, in a pause of 5.094ms for the last 146 pages.
    At handover the spare's memory and registers equaled the original's.
    The furnace got 703 commands: 603 from the original, then 100 from the spare.
    They match a run with no migration. The glass is at 1449.1 C.
    The background job made 370,878 of its usual 421,800 writes.

    """
  with_tool(() => {
    result = run_command("--workload camera --wait-for-link 1s {blips(500ms, 20)}")
    expect result == CommandResult { stdout }
  })
}

test "the report of a fourth excused round, at the highest throttle" with scenarios {
  stdout = """
    Guest: 1,024 pages of 4 KiB, a control tick every 10ms
    Background job: historian, 20,000 writes a second
    Link: 100 Mbit/s, 0.1ms each way

    round  ended at  throttle  pages sent  pages left  working set  pause forecast  next
        1    0.370s        0%       1,044         349           27         9.170ms  interrupted: copy again
        2    0.730s        0%       1,015         236           27         9.170ms  interrupted: copy again
        3    1.100s        0%       1,015         148           27         9.170ms  interrupted: copy again
        4    1.470s        0%       1,044          31           27         9.170ms  interrupted: copy again
        5    1.480s        0%          29          27           27         9.170ms  pause

    The link was silent from 250ms to 260ms.
    The link was silent from 500ms to 510ms.
    The link was silent from 750ms to 760ms.
    The link was silent from 1s to 1.01s.
    The link was silent from 1.25s to 1.26s.
    Moved at 1.48s, in a pause of 9.170ms for the last 27 pages.
    At handover the spare's memory and registers equaled the original's.
    The furnace got 348 commands: 248 from the original, then 100 from the spare.
    They match a run with no migration. The glass is at 1448.3 C.
    The background job made 69,416 of its usual 69,600 writes.

    """
  with_tool(() => {
    result = run_command(
      "--workload historian --memory 4M --bandwidth 100 --max-throttle 0 --wait-for-link 1s {blips(250ms, 10)}"
    )
    expect result == CommandResult { stdout }
  })
}

test "the report of a guest that just fits, but isn't sure to" with scenarios {
  stdout = """
    Guest: 36 pages of 4 KiB, a control tick every 10ms
    Background job: historian, 20,000 writes a second
    Link: 92 Mbit/s, 0.1ms each way

    round  ended at  throttle  pages sent  pages left  working set  pause forecast  next
        1    0.020s        0%          54          28           27         9.942ms  copy again
        2    0.030s        0%          27          28           27         9.942ms  not shrinking: try again
        3    0.040s        0%          27          27           27         9.942ms  pause

    Moved at 40ms, in a pause of 9.942ms for the last 27 pages.
    At handover the spare's memory and registers equaled the original's.
    The furnace got 204 commands: 104 from the original, then 100 from the spare.
    They match a run with no migration. The glass is at 1448.0 C.
    The background job made 40,601 of its usual 40,800 writes.

    """
  with_tool(() => {
    result = run_command("--workload historian --memory 144K --bandwidth 92 --max-throttle 0")
    expect result == CommandResult { stdout }
  })
}

test "such a guest moves however long it has run" with scenarios {
  set_time_limit(120s)
  options = each("--memory 144K --bandwidth 92", "--memory 256K --bandwidth 170 --rate 38400")
  with_tool(() => {
    // Neither ring has more than 60 pages, so this starts at every place that a tick can.
    for ticks in 0..=100 {
      before = 10ms * ticks
      result = run_command("--workload historian --max-throttle 0 --before {before} {options}")
      expect result.exit_code == 0
    }
  })
}
