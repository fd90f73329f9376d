// When the rounds throttle the job, pause the guest or give up, over a link that stays up.
import server/scenarios { run_command }
import /src/main { expect_report, with_tool }

with scenarios

test "a historian whose writes just fill a pause moves, however long it has run" {
  set_time_limit(120s)
  options = each("--memory 144K --bandwidth 92", "--memory 256K --bandwidth 170 --rate 38400")
  with_tool(() => {
    // Neither ring has more than 60 pages, so this starts at every place that a tick can.
    for ticks in 0..=100 {
      before = 10ms * ticks
      result = run_command("--workload historian --max-throttle 0 --before {before} {options}")
      expect result.exit_code == 0
    }
  })
}

// Whole reports of guests that move.

test "with no options, a database moves in four rounds" {
  expect_report("", exit_code: 0, """
    Guest: 65,536 pages of 4 KiB, a control tick every 10ms
    Background job: database, 15,000 writes a second
    Link: 1,000 Mbit/s, 0.1ms each way

    round  ended at  throttle  pages sent  pages left  working set  pause forecast  next
        1    2.200s        0%      65,560       5,498          150         5.226ms  copy again
        2    2.400s        0%       5,960       1,288          150         5.226ms  copy again
        3    2.450s        0%       1,490         447          149         5.193ms  copy again
        4    2.470s        0%         591         150          151         5.259ms  pause

    Moved at 2.47s, in a pause of 5.226ms for the last 150 pages.
    At handover the spare's memory and registers equaled the original's.
    The furnace got 447 commands: 347 from the original, then 100 from the spare.
    They match a run with no migration. The glass is at 1448.6 C.
    The background job made 66,971 of its usual 67,050 writes.

    """)
}

test "a guest is throttled, and one more round shortens its pause" {
  expect_report(
    "--memory 1M --tick 1ms --before 5ms --after 5ms --workload camera",
    exit_code: 0,
    """
      Guest: 256 pages of 4 KiB, a control tick every 1ms
      Background job: camera, 60,000 writes a second
      Link: 1,000 Mbit/s, 0.1ms each way

      round  ended at  throttle  pages sent  pages left  working set  pause forecast  next
          1    0.011s        0%         264          65           62         2.337ms  copy again
          2    0.014s        0%          72          62           62         2.337ms  not shrinking: throttle
          3    0.017s       84%          72          16           12         0.695ms  copy again, to shorten the pause
          4    0.018s       84%          16          12           12         0.695ms  pause

      Moved at 18ms, in a pause of 0.695ms for the last 12 pages.
      At handover the spare's memory and registers equaled the original's.
      The furnace got 28 commands: 23 from the original, then 5 from the spare.
      They match a run with no migration. The glass is at 1448.0 C.
      The background job made 1,436 of its usual 1,680 writes.

      """,
  )
}

test "a long latency gets a database throttled" {
  expect_report("--latency 4ms --seed 7", exit_code: 0, """
    Guest: 65,536 pages of 4 KiB, a control tick every 10ms
    Background job: database, 15,000 writes a second
    Link: 1,000 Mbit/s, 4ms each way

    round  ended at  throttle  pages sent  pages left  working set  pause forecast  next
        1   10.930s        0%      65,580      10,633          150        13.026ms  copy again
        2   13.020s        0%      12,540       4,873          150        13.026ms  copy again
        3   14.040s        0%       6,120       3,758          150        13.026ms  copy again
        4   14.900s        0%       5,160       3,448          151        13.059ms  not shrinking: throttle
        5   15.530s       82%       3,780         726           29         9.053ms  copy again
        6   15.690s       82%         960         166           29         9.053ms  copy again
        7   15.730s       82%         240          31           29         9.053ms  pause

    Moved at 15.73s, in a pause of 9.119ms for the last 31 pages.
    At handover the spare's memory and registers equaled the original's.
    The furnace got 1,773 commands: 1,673 from the original, then 100 from the spare.
    They match a run with no migration. The glass is at 1450.5 C.
    The background job made 255,604 of its usual 265,950 writes.

    """)
}

test "a flood moves if it may be stopped altogether" {
  expect_report("--workload flood --memory 8M --max-throttle 100", exit_code: 0, """
    Guest: 2,048 pages of 4 KiB, a control tick every 10ms
    Background job: flood, 5,000,000 writes a second
    Link: 1,000 Mbit/s, 0.1ms each way

    round  ended at  throttle  pages sent  pages left  working set  pause forecast  next
        1    0.070s        0%       2,086       2,046        2,046        67.475ms  not shrinking: throttle
        2    0.140s       93%       2,086       1,980        1,688        55.721ms  not shrinking: throttle
        3    0.210s      100%       1,980           2            2         0.367ms  pause

    Moved at 210ms, in a pause of 0.367ms for the last 2 pages.
    At handover the spare's memory and registers equaled the original's.
    The furnace got 221 commands: 121 from the original, then 100 from the spare.
    They match a run with no migration. The glass is at 1448.1 C.
    The background job made 10,372,665 of its usual 11,050,000 writes.

    """)
}

test "a historian whose writes just fill a pause moves, though it isn't sure to fit" {
  expect_report(
    "--workload historian --memory 144K --bandwidth 92 --max-throttle 0",
    exit_code: 0,
    """
      Guest: 36 pages of 4 KiB, a control tick every 10ms
      Background job: historian, 20,000 writes a second
      Link: 92 Mbit/s, 0.1ms each way

      round  ended at  throttle  pages sent  pages left  working set  pause forecast  next
          1    0.020s        0%          54          28           27         9.942ms  copy again
          2    0.030s        0%          27          28           27         9.942ms  not shrinking: try again
          3    0.040s        0%          27          27           27         9.942ms  pause

      Moved at 40ms, in a pause of 9.942ms for the last 27 pages.
      At handover the spare's memory and registers equaled the original's.
      The furnace got 204 commands: 104 from the original, then 100 from the spare.
      They match a run with no migration. The glass is at 1448.0 C.
      The background job made 40,601 of its usual 40,800 writes.

      """,
  )
}

// Whole reports of guests that are given up on.

test "a hopeless guest is given up on though each round gains a few pages" {
  expect_report(
    "--workload historian --memory 512M --bandwidth 20 --max-throttle 0",
    exit_code: 1,
    """
      Guest: 131,072 pages of 4 KiB, a control tick every 10ms
      Background job: historian, 20,000 writes a second
      Link: 20 Mbit/s, 0.1ms each way

      round  ended at  throttle  pages sent  pages left  working set  pause forecast  next
          1  262.150s        0%     131,075     130,443           27        44.649ms  not shrinking: try again
          2  524.290s        0%     131,070     130,440           27        44.649ms  not shrinking: try again
          3  786.430s        0%     131,070     130,437           27        44.649ms  not shrinking: give up

      Not moved: at a throttle of 0%, the 130,437 pages left can't cross within a tick of 10ms.
      The original carries on at full speed.
      The furnace got 78,843 commands: 78,843 from the original, then 0 from the spare.
      They match a run with no migration. The glass is at 1449.9 C.
      The background job made 15,768,600 of its usual 15,768,600 writes.

      """,
  )
}

test "a hopeless guest is throttled before it's given up on" {
  expect_report("--workload camera --bandwidth 15", exit_code: 1, """
    Guest: 65,536 pages of 4 KiB, a control tick every 10ms
    Background job: camera, 60,000 writes a second
    Link: 15 Mbit/s, 0.1ms each way

    round  ended at  throttle  pages sent  pages left  working set  pause forecast  next
        1  163.840s        0%      65,536      16,386          602      1317.992ms  copy again
        2  204.810s        0%      16,388      16,308          602      1317.992ms  not shrinking: throttle
        3  245.770s       99%      16,384       8,370            8        17.845ms  copy again
        4  286.740s       99%      16,388      12,213            8        17.845ms  not shrinking: try again
        5  327.700s       99%      16,384       8,352            8        17.845ms  not shrinking: try again
        6  368.670s       99%      16,388      12,222            8        17.845ms  not shrinking: give up

    Not moved: at a throttle of 99%, the 12,222 pages left can't cross within a tick of 10ms.
    The original carries on at full speed.
    The furnace got 37,067 commands: 37,067 from the original, then 0 from the spare.
    They match a run with no migration. The glass is at 1449.9 C.
    The background job made 12,506,916 of its usual 22,240,200 writes.

    """)
}
