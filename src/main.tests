// These tests run the real main on a simulated machine.
import server/scenarios { CommandResult, run_command }

fn with_tool(scene: fn()) { scenarios.run(main, autostart: false, scene) }

fn run_small(options: Str) -> CommandResult {
  run_command("--memory 1M --tick 1ms --before 5ms --after 5ms {options}")
}

test "a whole report, of a guest that has to be throttled" with scenarios {
  stdout = """
    Guest: 256 pages of 4 KiB, a control tick every 1ms
    Background job: camera, 60,000 writes a second
    Link: 1,000 Mbit/s, 0.1ms each way

    round  ended at  throttle  pages sent  pages left  working set  pause forecast  next
        1    0.011s        0%         264          65           62         2.337ms  copy again
        2    0.014s        0%          72          62           62         2.337ms  not shrinking: throttle
        3    0.017s       84%          72          16           12         0.695ms  copy again, to shorten the pause
        4    0.018s       84%          16          12           12         0.695ms  pause

    Moved at 18ms, in a pause of 0.695ms for the last 12 pages.
    At handover the spare's memory and registers equaled the original's.
    The furnace got 28 commands: 23 from the original, then 5 from the spare.
    They match a run with no migration. The glass is at 1448.0 C.
    The background job made 1,436 of its usual 1,680 writes.

    """
  with_tool(() => {
    expect run_small("--workload camera") == CommandResult { stdout }
  })
}

test "each reason to stay is given, with exit code 1" with scenarios {
  (options, reason) = each(
    ("--latency 1ms", "the control loop's own pages need a pause of 2.167ms, and a tick is 1ms"),
    (
      "--workload camera --max-throttle 10",
      "at a throttle of 10%, the 56 pages left can't cross within a tick of 1ms",
    ),
    (
      "--cut-link-at 3ms",
      "the link failed in round 1, and the pages sent at 3ms weren't acknowledged",
    ),
    (
      "--workload idle --cut-link-at 11.1ms",
      "the link failed in the pause at 11ms, which was called off after 0.367ms",
    ),
  )

  with_tool(() => {
    result = run_small(options)
    expect result.exit_code == 1 and result.stderr == ""
    expect result.stdout.contains("\n\nNot moved: {reason}.\nThe original carries on")
    expect result.stdout.contains("then 0 from the spare.")
  })
}

test "a link that fails after the last acknowledgment doesn't matter" with scenarios {
  with_tool(() => {
    expect run_small("--workload idle --cut-link-at 11.3ms") == run_small("--workload idle")
  })
}

test "the rate and the bandwidth can be chosen" with scenarios {
  with_tool(() => {
    result = run_small("--workload camera --rate 2000 --bandwidth 10000 --seed 9")
    expect result.stdout.contains("Moved at 2ms, in a pause of 0.314ms for the last 4 pages.")
  })
}

test "an option that's out of range is refused, with exit code 2" with scenarios {
  (option, value) = each(
    ("--memory", "60K"),
    ("--memory", "65K"),
    ("--memory", "2T"),
    ("--memory", "lots"),
    ("--tick", "999us"),
    ("--tick", "2s"),
    ("--bandwidth", "0"),
    ("--latency", "2s"),
    ("--max-throttle", "101"),
    ("--rate", "-1"),
    ("--workload", "mining"),
    ("--before", "-1s"),
    ("--cut-link-at", "-1s"),
    ("--outage", "1s+0s"),
    ("--outage", "-1s+2s"),
    ("--outage", "1s"),
    ("--wait-for-link", "-1s"),
    ("--wait-for-link", "3600.000001s"),
  )

  with_tool(() => {
    result = run_command("{option}={value}")
    expect result.exit_code == 2 and result.stdout == "" and result.stderr.contains(option)
  })
}

test "an idle job is said to make no writes, whatever the rate" with scenarios {
  with_tool(() => {
    expect run_small("--workload idle --rate 500") == run_small("--workload idle")
  })
}

fn number_after(text: Str, words: Str) -> Int {
  rest = text.cut_text(words).1 else panic("the report has these words")
  rest.cut(' ').0.replace(",", "").to_int() else panic("a number follows them")
}

test "the rate that a report begins with accounts for the usual writes that it ends with" (
  rate: u16,
) with scenarios {
  workload = each(Workload.all)
  with_tool(() => {
    stdout = run_small("--workload {workload} --rate {rate}").stdout
    stated_rate = number_after(stdout, "Background job: {workload}, ")
    milliseconds = number_after(stdout, "The furnace got ")
    expect number_after(stdout, "of its usual ") == stated_rate * milliseconds / 1000
  })
}

test "an outage that touches no message goes unnoticed" with scenarios {
  with_tool(() => {
    result = run_command("--memory 64K --outage 1ms+9ms")
    expect result.exit_code == 0 and result == run_command("--memory 64K")
  })
}

test "with no wait, an outage ends the migration as a cut does" with scenarios {
  with_tool(() => {
    result = run_small("--outage 1s+1s --outage 3ms+1us")
    expect result.exit_code == 1 and result == run_small("--cut-link-at 3ms")
  })
}

test "each silence that ended has a line, and a wait that ran out gives its last try"
    with scenarios {
  lines = """

    The link was silent from 1ms to 3ms.
    The link was silent from 4ms to 5ms.
    Not moved: the link failed in round 1, and the pages sent at 7ms weren't acknowledged.
    The link was still silent at 9ms, the last try.
    The original carries on at full speed.
    The furnace got 19 commands: 19 from the original, then 0 from the spare.
    """
  with_tool(() => {
    result = run_small("--outage 4ms+1ms --outage 1ms+2ms --cut-link-at 7ms --wait-for-link 2.5ms")
    expect result.exit_code == 1 and result.stdout.contains("each way\n{lines}")
  })
}
