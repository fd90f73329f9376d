// What --max-pause does to a guest that moves. Refusals are in refusals.tests.
import server/scenarios { CommandResult }
import /src/main { expect_report, run_small, with_tool }

with scenarios

test "a limit that's longer than a tick only adds its line to the report" {
  options = each("--workload camera", "--workload camera --max-throttle 10", "--latency 1ms")
  with_tool(() => {
    usual = run_small(options)
    stdout = usual.stdout.replace("each way\n", "each way\nPause: at most 1s\n")
    expect run_small("{options} --max-pause 1s") == CommandResult { ..usual, stdout }
  })
}

// Whole reports.

test "a guest is throttled to meet the limit" {
  expect_report("--max-pause 2ms", exit_code: 0, """
    Guest: 65,536 pages of 4 KiB, a control tick every 10ms
    Background job: database, 15,000 writes a second
    Link: 1,000 Mbit/s, 0.1ms each way
    Pause: at most 2ms

    round  ended at  throttle  pages sent  pages left  working set  pause forecast  next
        1    2.200s        0%      65,560       5,498          150         5.226ms  copy again
        2    2.400s        0%       5,960       1,288          150         5.226ms  copy again
        3    2.450s        0%       1,490         447          149         5.193ms  copy again
        4    2.470s        0%         591         150          151         5.259ms  copy again
        5    2.480s        0%         150         152          152         5.291ms  not shrinking: throttle
        6    2.490s       84%         152          26           26         1.155ms  pause

    Moved at 2.49s, in a pause of 1.155ms for the last 26 pages.
    At handover the spare's memory and registers equaled the original's.
    The furnace got 449 commands: 349 from the original, then 100 from the spare.
    They match a run with no migration. The glass is at 1448.6 C.
    The background job made 67,206 of its usual 67,350 writes.

    """)
}

test "a pause may be exactly as long as the limit" {
  expect_report("--max-pause 5226us", exit_code: 0, """
    Guest: 65,536 pages of 4 KiB, a control tick every 10ms
    Background job: database, 15,000 writes a second
    Link: 1,000 Mbit/s, 0.1ms each way
    Pause: at most 5.226ms

    round  ended at  throttle  pages sent  pages left  working set  pause forecast  next
        1    2.200s        0%      65,560       5,498          150         5.226ms  copy again
        2    2.400s        0%       5,960       1,288          150         5.226ms  copy again
        3    2.450s        0%       1,490         447          149         5.193ms  copy again
        4    2.470s        0%         591         150          151         5.259ms  pause

    Moved at 2.47s, in a pause of 5.226ms for the last 150 pages.
    At handover the spare's memory and registers equaled the original's.
    The furnace got 447 commands: 347 from the original, then 100 from the spare.
    They match a run with no migration. The glass is at 1448.6 C.
    The background job made 66,971 of its usual 67,050 writes.

    """)
}

test "a limit that's a microsecond short of the usual pause gets the job throttled" {
  expect_report("--max-pause 5225us", exit_code: 0, """
    Guest: 65,536 pages of 4 KiB, a control tick every 10ms
    Background job: database, 15,000 writes a second
    Link: 1,000 Mbit/s, 0.1ms each way
    Pause: at most 5.225ms

    round  ended at  throttle  pages sent  pages left  working set  pause forecast  next
        1    2.200s        0%      65,560       5,498          150         5.226ms  copy again
        2    2.400s        0%       5,960       1,288          150         5.226ms  copy again
        3    2.450s        0%       1,490         447          149         5.193ms  copy again
        4    2.470s        0%         591         150          151         5.259ms  copy again
        5    2.480s        0%         150         152          152         5.291ms  not shrinking: throttle
        6    2.490s       51%         152          74           74         2.731ms  pause

    Moved at 2.49s, in a pause of 2.731ms for the last 74 pages.
    At handover the spare's memory and registers equaled the original's.
    The furnace got 449 commands: 349 from the original, then 100 from the spare.
    They match a run with no migration. The glass is at 1448.6 C.
    The background job made 67,232 of its usual 67,350 writes.

    """)
}

test "a pause that's called off keeps to the limit, and so does the next" {
  expect_report("--max-pause 2ms --outage 2.491s+25ms --wait-for-link 1s", exit_code: 0, """
    Guest: 65,536 pages of 4 KiB, a control tick every 10ms
    Background job: database, 15,000 writes a second
    Link: 1,000 Mbit/s, 0.1ms each way
    Pause: at most 2ms

    round  ended at  throttle  pages sent  pages left  working set  pause forecast  next
        1    2.200s        0%      65,560       5,498          150         5.226ms  copy again
        2    2.400s        0%       5,960       1,288          150         5.226ms  copy again
        3    2.450s        0%       1,490         447          149         5.193ms  copy again
        4    2.470s        0%         591         150          151         5.259ms  copy again
        5    2.480s        0%         150         152          152         5.291ms  not shrinking: throttle
        6    2.490s       84%         152          26           26         1.155ms  pause
        7    2.530s       84%          94          26           26         1.155ms  pause

    The link was silent from 2.49s to 2.52s, and a pause was called off.
    Moved at 2.53s, in a pause of 1.155ms for the last 26 pages.
    At handover the spare's memory and registers equaled the original's.
    The furnace got 453 commands: 353 from the original, then 100 from the spare.
    They match a run with no migration. The glass is at 1448.6 C.
    The background job made 67,299 of its usual 67,950 writes.

    """)
}

test "a limit is met on a slow link with a long tick" {
  expect_report(
    "--workload historian --tick 100ms --bandwidth 100 --memory 16M --max-pause 20ms",
    exit_code: 0,
    """
      Guest: 4,096 pages of 4 KiB, a control tick every 100ms
      Background job: historian, 20,000 writes a second
      Link: 100 Mbit/s, 0.1ms each way
      Pause: at most 20ms

      round  ended at  throttle  pages sent  pages left  working set  pause forecast  next
          1    1.400s        0%       4,242       1,766          252        83.042ms  copy again
          2    2.800s        0%       4,242       1,026          252        83.042ms  copy again
          3    4.100s        0%       3,939         339          252        83.042ms  copy again
          4    4.300s        0%         589         252          252        83.042ms  copy again
          5    4.400s        0%         252         252          252        83.042ms  not shrinking: throttle
          6    4.500s       89%         252          30           30        10.155ms  pause

      Moved at 4.5s, in a pause of 10.155ms for the last 30 pages.
      At handover the spare's memory and registers equaled the original's.
      The furnace got 65 commands: 55 from the original, then 10 from the spare.
      They match a run with no migration. The glass is at 1449.0 C.
      The background job made 128,016 of its usual 130,000 writes.

      """,
  )
}
