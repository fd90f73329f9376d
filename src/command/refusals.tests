// How the command words a refusal, and whether it blames the tick or --max-pause.
import server/scenarios
import /src/main { expect_report, run_small, with_tool }

with scenarios

test "each reason to stay is given, with exit code 1" {
  (options, reason) = each(
    ("--latency 1ms", "the control loop's own pages need a pause of 2.167ms, and a tick is 1ms"),
    (
      "--workload camera --max-throttle 10",
      "at a throttle of 10%, the 56 pages left can't cross within a tick of 1ms",
    ),
    (
      "--max-pause 1us",
      "the control loop's own pages need a pause of 0.367ms, and the most allowed is 0.001ms",
    ),
    (
      "--workload camera --max-throttle 10 --max-pause 500us",
      "at a throttle of 10%, the 56 pages left can't cross within a pause of 0.5ms",
    ),
    (
      "--cut-link-at 3ms",
      "the link failed in round 1, and the pages sent at 3ms weren't acknowledged",
    ),
    (
      "--workload idle --cut-link-at 11.1ms",
      "the link failed in the pause at 11ms, which was called off after 0.367ms",
    ),
  )

  with_tool(() => {
    result = run_small(options)
    expect result.exit_code == 1 and result.stderr == ""
    expect result.stdout.contains("\n\nNot moved: {reason}.\nThe original carries on")
    expect result.stdout.contains("then 0 from the spare.")
  })
}

test "a refusal blames the limit only if it's shorter than the tick" (near_tick: i8, micros: u16) {
  // Under 367us, not even the control loop's own pages would fit, whatever the guest.
  limit = each(1000 + Int(near_tick), 367 + Int(micros)) * 1us
  (options, by_limit, by_tick) = each(
    ("--latency 1ms", "the most allowed is {limit}", "a tick is 1ms"),
    ("--workload camera --max-throttle 10", "a pause of {limit}", "a tick of 1ms"),
  )

  with_tool(() => {
    result = run_small("{options} --max-pause {limit}")
    blamed = if limit < 1ms { by_limit } else { by_tick }
    expect result.exit_code == 1 and result.stdout.contains(" {blamed}.\n")
  })
}

test "a refusal names the tick, whether or not a longer limit allows the pause" {
  // Both need more than a tick: the control loop's own pages 2.167ms, and the camera's 2.140ms.
  (options, ending) = each(
    ("--latency 1ms --max-pause 2166us", "and a tick is 1ms.\n"),
    ("--latency 1ms --max-pause 2167us", "and a tick is 1ms.\n"),
    ("--workload camera --max-throttle 10 --max-pause 2139us", "within a tick of 1ms.\n"),
    ("--workload camera --max-throttle 10 --max-pause 2140us", "within a tick of 1ms.\n"),
  )

  with_tool(() => {
    result = run_small(options)
    expect result.exit_code == 1 and result.stdout.contains(ending)
  })
}

// Whole reports that blame the limit.

test "the limit is blamed if the control loop's own pages can't meet it" {
  expect_report("--workload idle --max-pause 366us", exit_code: 1, """
    Guest: 65,536 pages of 4 KiB, a control tick every 10ms
    Background job: idle, 0 writes a second
    Link: 1,000 Mbit/s, 0.1ms each way
    Pause: at most 0.366ms

    Not moved: the control loop's own pages need a pause of 0.367ms, and the most allowed is 0.366ms.
    The original carries on at full speed.
    The furnace got 200 commands: 200 from the original, then 0 from the spare.
    They match a run with no migration. The glass is at 1448.0 C.
    The background job made 0 of its usual 0 writes.

    """)
}

test "the limit is blamed if the guest is too busy for it" {
  expect_report("--workload camera --max-throttle 90 --max-pause 1ms", exit_code: 1, """
    Guest: 65,536 pages of 4 KiB, a control tick every 10ms
    Background job: camera, 60,000 writes a second
    Link: 1,000 Mbit/s, 0.1ms each way
    Pause: at most 1ms

    round  ended at  throttle  pages sent  pages left  working set  pause forecast  next
        1    2.200s        0%      65,560      16,363          602        20.066ms  copy again
        2    2.750s        0%      16,390      11,996          602        20.066ms  copy again
        3    3.300s        0%      16,390      12,225          602        20.066ms  not shrinking: throttle
        4    3.820s       90%      15,285          62           62         2.337ms  copy again
        5    3.830s       90%          62          62           62         2.337ms  not shrinking: try again
        6    3.840s       90%          62          62           62         2.337ms  not shrinking: try again
        7    3.850s       90%          62          62           62         2.337ms  not shrinking: give up

    Not moved: at a throttle of 90%, the 62 pages left can't cross within a pause of 1ms.
    The original carries on at full speed.
    The furnace got 585 commands: 585 from the original, then 0 from the spare.
    They match a run with no migration. The glass is at 1448.9 C.
    The background job made 321,300 of its usual 351,000 writes.

    """)
}

// Whole reports that blame the tick, though there is a limit.

test "a limit that's longer than the tick has no part in a refusal" {
  expect_report("--bandwidth 5 --max-pause 12ms", exit_code: 1, """
    Guest: 65,536 pages of 4 KiB, a control tick every 10ms
    Background job: database, 15,000 writes a second
    Link: 5 Mbit/s, 0.1ms each way
    Pause: at most 12ms

    Not moved: the control loop's own pages need a pause of 13.536ms, and a tick is 10ms.
    The original carries on at full speed.
    The furnace got 200 commands: 200 from the original, then 0 from the spare.
    They match a run with no migration. The glass is at 1448.0 C.
    The background job made 30,000 of its usual 30,000 writes.

    """)
}

test "a flood that gains under 1% a round is refused, and a limit of one tick isn't blamed" {
  expect_report("--workload flood --max-pause 10ms", exit_code: 1, """
    Guest: 65,536 pages of 4 KiB, a control tick every 10ms
    Background job: flood, 5,000,000 writes a second
    Link: 1,000 Mbit/s, 0.1ms each way
    Pause: at most 10ms

    round  ended at  throttle  pages sent  pages left  working set  pause forecast  next
        1    2.200s        0%      65,560      65,298       34,982      1148.830ms  not shrinking: throttle
        2    4.400s       99%      65,560      33,910          501        16.750ms  copy again
        3    6.110s       99%      50,958      28,524          501        16.750ms  copy again
        4    7.670s       99%      46,488      27,093          501        16.750ms  copy again
        5    9.170s       99%      44,700      26,798          501        16.750ms  copy again
        6   10.680s       99%      44,998      26,667          501        16.750ms  not shrinking: try again
        7   12.180s       99%      44,700      26,695          501        16.750ms  not shrinking: try again
        8   13.670s       99%      44,402      26,670          501        16.750ms  not shrinking: give up

    Not moved: at a throttle of 99%, the 26,670 pages left can't cross within a tick of 10ms.
    The original carries on at full speed.
    The furnace got 1,567 commands: 1,567 from the original, then 0 from the spare.
    They match a run with no migration. The glass is at 1450.4 C.
    The background job made 21,573,500 of its usual 78,350,000 writes.

    """)
}
