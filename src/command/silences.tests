// What the command does when the link goes down.
import server/scenarios
import /src/main { expect_report, run_small, with_tool }

with scenarios

test "a link that fails after the last acknowledgment doesn't matter" {
  with_tool(() => {
    expect run_small("--workload idle --cut-link-at 11.3ms") == run_small("--workload idle")
  })
}

test "with no wait, an outage ends the migration as a cut does" {
  with_tool(() => {
    result = run_small("--outage 1s+1s --outage 3ms+1us")
    expect result.exit_code == 1 and result == run_small("--cut-link-at 3ms")
  })
}

test "each silence that ended has a line, and a wait that ran out gives its last try" {
  lines = """

    The link was silent from 1ms to 3ms.
    The link was silent from 4ms to 5ms.
    Not moved: the link failed in round 1, and the pages sent at 7ms weren't acknowledged.
    The link was still silent at 9ms, the last try.
    The original carries on at full speed.
    The furnace got 19 commands: 19 from the original, then 0 from the spare.
    """
  with_tool(() => {
    result = run_small("--outage 4ms+1ms --outage 1ms+2ms --cut-link-at 7ms --wait-for-link 2.5ms")
    expect result.exit_code == 1 and result.stdout.contains("each way\n{lines}")
  })
}

test "an outage that touches no message goes unnoticed" {
  stdout = """
    Guest: 16 pages of 4 KiB, a control tick every 10ms
    Background job: database, 15,000 writes a second
    Link: 1,000 Mbit/s, 0.1ms each way

    round  ended at  throttle  pages sent  pages left  working set  pause forecast  next
        1    0.010s        0%          16          11           11         0.662ms  pause

    Moved at 10ms, in a pause of 0.662ms for the last 11 pages.
    At handover the spare's memory and registers equaled the original's.
    The furnace got 201 commands: 101 from the original, then 100 from the spare.
    They match a run with no migration. The glass is at 1448.0 C.
    The background job made 30,140 of its usual 30,150 writes.

    """
  expect_report(each("--memory 64K", "--memory 64K --outage 1ms+9ms"), exit_code: 0, stdout)
}

// Whole reports of silences that end.

test "the first round goes on after a silence, and is excused" {
  expect_report("--outage 1s+500ms --wait-for-link 5s", exit_code: 0, """
    Guest: 65,536 pages of 4 KiB, a control tick every 10ms
    Background job: database, 15,000 writes a second
    Link: 1,000 Mbit/s, 0.1ms each way

    round  ended at  throttle  pages sent  pages left  working set  pause forecast  next
        1    2.700s        0%      65,560       5,752          150         5.226ms  interrupted: copy again
        2    2.910s        0%       6,258       1,329          150         5.226ms  copy again
        3    2.970s        0%       1,788         321          150         5.226ms  copy again
        4    2.980s        0%         298         173          151         5.259ms  copy again, to shorten the pause
        5    2.990s        0%         173         151          151         5.259ms  pause

    The link was silent from 1s to 1.5s.
    Moved at 2.99s, in a pause of 5.259ms for the last 151 pages.
    At handover the spare's memory and registers equaled the original's.
    The furnace got 499 commands: 399 from the original, then 100 from the spare.
    They match a run with no migration. The glass is at 1448.7 C.
    The background job made 74,771 of its usual 74,850 writes.

    """)
}

test "a pause that's called off is followed by more rounds and another pause" {
  expect_report("--outage 2.472s+25ms --wait-for-link 1s", exit_code: 0, """
    Guest: 65,536 pages of 4 KiB, a control tick every 10ms
    Background job: database, 15,000 writes a second
    Link: 1,000 Mbit/s, 0.1ms each way

    round  ended at  throttle  pages sent  pages left  working set  pause forecast  next
        1    2.200s        0%      65,560       5,498          150         5.226ms  copy again
        2    2.400s        0%       5,960       1,288          150         5.226ms  copy again
        3    2.450s        0%       1,490         447          149         5.193ms  copy again
        4    2.470s        0%         591         150          151         5.259ms  pause
        5    2.510s        0%         298         346          149         5.193ms  interrupted: copy again
        6    2.530s        0%         494         148          149         5.193ms  pause

    The link was silent from 2.47s to 2.5s, and a pause was called off.
    Moved at 2.53s, in a pause of 5.160ms for the last 148 pages.
    At handover the spare's memory and registers equaled the original's.
    The furnace got 453 commands: 353 from the original, then 100 from the spare.
    They match a run with no migration. The glass is at 1448.6 C.
    The background job made 67,794 of its usual 67,950 writes.

    """)
}

test "the state page is still left out after a pause that's called off" {
  expect_report(
    "--workload camera --memory 512K --bandwidth 82 --rate 2200 --max-throttle 0 --outage 81ms+1ms --wait-for-link 1s",
    exit_code: 0,
    """
      Guest: 128 pages of 4 KiB, a control tick every 10ms
      Background job: camera, 2,200 writes a second
      Link: 82 Mbit/s, 0.1ms each way

      round  ended at  throttle  pages sent  pages left  working set  pause forecast  next
          1    0.060s        0%         144          26           24         9.916ms  copy again
          2    0.070s        0%          24          26           24         9.916ms  not shrinking: try again
          3    0.080s        0%          24          24           24         9.916ms  pause
          4    0.100s        0%          23          24           24         9.916ms  pause

      The link was silent from 80ms to 90ms, and a pause was called off.
      Moved at 100ms, in a pause of 9.916ms for the last 24 pages.
      At handover the spare's memory and registers equaled the original's.
      The furnace got 210 commands: 110 from the original, then 100 from the spare.
      They match a run with no migration. The glass is at 1448.0 C.
      The background job made 4,576 of its usual 4,620 writes.

      """,
  )
}

test "a throttled job gets its speed back during a long silence" {
  expect_report("--workload camera --outage 3.5s+3s --wait-for-link 10s", exit_code: 0, """
    Guest: 65,536 pages of 4 KiB, a control tick every 10ms
    Background job: camera, 60,000 writes a second
    Link: 1,000 Mbit/s, 0.1ms each way

    round  ended at  throttle  pages sent  pages left  working set  pause forecast  next
        1    2.200s        0%      65,560      16,363          602        20.066ms  copy again
        2    2.750s        0%      16,390      11,996          602        20.066ms  copy again
        3    3.300s        0%      16,390      12,225          602        20.066ms  not shrinking: throttle
        4    6.850s       76%      16,390       7,094          146         5.094ms  interrupted: copy again
        5    7.310s       76%      13,574         146          146         5.094ms  pause

    The link was silent from 3.5s to 6.5s.
    Moved at 7.31s, in a pause of 5.094ms for the last 146 pages.
    At handover the spare's memory and registers equaled the original's.
    The furnace got 931 commands: 831 from the original, then 100 from the spare.
    They match a run with no migration. The glass is at 1449.7 C.
    The background job made 466,638 of its usual 558,600 writes.

    """)
}

// Whole reports of waits that run out.

test "with no wait, a blip ends the migration" {
  expect_report("--outage 1s+1ms", exit_code: 1, """
    Guest: 65,536 pages of 4 KiB, a control tick every 10ms
    Background job: database, 15,000 writes a second
    Link: 1,000 Mbit/s, 0.1ms each way

    Not moved: the link failed in round 1, and the pages sent at 1s weren't acknowledged.
    The original carries on at full speed.
    The furnace got 300 commands: 300 from the original, then 0 from the spare.
    They match a run with no migration. The glass is at 1448.2 C.
    The background job made 45,000 of its usual 45,000 writes.

    """)
}

test "with no wait, a cut during the pause ends the migration" {
  expect_report("--cut-link-at 2.472s", exit_code: 1, """
    Guest: 65,536 pages of 4 KiB, a control tick every 10ms
    Background job: database, 15,000 writes a second
    Link: 1,000 Mbit/s, 0.1ms each way

    round  ended at  throttle  pages sent  pages left  working set  pause forecast  next
        1    2.200s        0%      65,560       5,498          150         5.226ms  copy again
        2    2.400s        0%       5,960       1,288          150         5.226ms  copy again
        3    2.450s        0%       1,490         447          149         5.193ms  copy again
        4    2.470s        0%         591         150          151         5.259ms  pause

    Not moved: the link failed in the pause at 2.47s, which was called off after 5.226ms.
    The original carries on at full speed.
    The furnace got 447 commands: 447 from the original, then 0 from the spare.
    They match a run with no migration. The glass is at 1448.6 C.
    The background job made 66,971 of its usual 67,050 writes.

    """)
}

test "outages that overlap are one silence, and a later wait runs out" {
  expect_report(
    "--outage 2.42s+100ms --outage 500ms+30ms --outage 520ms+30ms --wait-for-link 50ms",
    exit_code: 1,
    """
      Guest: 65,536 pages of 4 KiB, a control tick every 10ms
      Background job: database, 15,000 writes a second
      Link: 1,000 Mbit/s, 0.1ms each way

      round  ended at  throttle  pages sent  pages left  working set  pause forecast  next
          1    2.250s        0%      65,560       5,510          150         5.226ms  interrupted: copy again

      The link was silent from 500ms to 550ms.
      Not moved: the link failed in round 2, and the pages sent at 2.42s weren't acknowledged.
      The link was still silent at 2.47s, the last try.
      The original carries on at full speed.
      The furnace got 447 commands: 447 from the original, then 0 from the spare.
      They match a run with no migration. The glass is at 1448.6 C.
      The background job made 67,050 of its usual 67,050 writes.

      """,
  )
}

test "a cut during the pause is waited out to the last try" {
  expect_report("--cut-link-at 2.472s --wait-for-link 2s", exit_code: 1, """
    Guest: 65,536 pages of 4 KiB, a control tick every 10ms
    Background job: database, 15,000 writes a second
    Link: 1,000 Mbit/s, 0.1ms each way

    round  ended at  throttle  pages sent  pages left  working set  pause forecast  next
        1    2.200s        0%      65,560       5,498          150         5.226ms  copy again
        2    2.400s        0%       5,960       1,288          150         5.226ms  copy again
        3    2.450s        0%       1,490         447          149         5.193ms  copy again
        4    2.470s        0%         591         150          151         5.259ms  pause

    Not moved: the link failed in the pause at 2.47s, which was called off after 5.226ms.
    The link was still silent at 4.47s, the last try.
    The original carries on at full speed.
    The furnace got 647 commands: 647 from the original, then 0 from the spare.
    They match a run with no migration. The glass is at 1448.9 C.
    The background job made 96,971 of its usual 97,050 writes.

    """)
}

test "a large flood waits an hour on a dead link, and stays" {
  set_time_limit(120s)
  expect_report(
    "--workload flood --memory 4G --cut-link-at 1s --wait-for-link 1h",
    exit_code: 1,
    """
      Guest: 1,048,576 pages of 4 KiB, a control tick every 10ms
      Background job: flood, 5,000,000 writes a second
      Link: 1,000 Mbit/s, 0.1ms each way

      Not moved: the link failed in round 1, and the pages sent at 1s weren't acknowledged.
      The link was still silent at 3601s, the last try.
      The original carries on at full speed.
      The furnace got 360,300 commands: 360,300 from the original, then 0 from the spare.
      They match a run with no migration. The glass is at 1449.7 C.
      The background job made 18,015,000,000 of its usual 18,015,000,000 writes.

      """,
  )
}
