// Which of the rounds that silences interrupt are excused, in whole reports.
import server/scenarios
import /src/main { expect_report }

with scenarios

// The options for this many outages of 1ms, at regular times.
fn blips(period: Duration, count: Size) -> Text {
  List.filled_by(count, at => "--outage {period * (at + 1)}+1ms").join(" ")
}

test "a guest is throttled after three excused rounds, though every round has a blip" {
  expect_report("--workload camera --wait-for-link 1s {blips(500ms, 20)}", exit_code: 0, """
    Guest: 65,536 pages of 4 KiB, a control tick every 10ms
    Background job: camera, 60,000 writes a second
    Link: 1,000 Mbit/s, 0.1ms each way

    round  ended at  throttle  pages sent  pages left  working set  pause forecast  next
        1    2.240s        0%      65,560      16,363          602        20.066ms  interrupted: copy again
        2    2.800s        0%      16,390      14,996          602        20.066ms  interrupted: copy again
        3    3.360s        0%      16,390      15,825          602        20.066ms  interrupted: copy again
        4    3.920s        0%      16,390      16,385          602        20.066ms  not shrinking: throttle
        5    4.480s       76%      16,390       7,947          146         5.094ms  copy again
        6    5.030s       76%      15,723         146          146         5.094ms  pause

    The link was silent from 500ms to 510ms.
    The link was silent from 1s to 1.01s.
    The link was silent from 1.5s to 1.51s.
    The link was silent from 2s to 2.01s.
    The link was silent from 2.5s to 2.51s.
    The link was silent from 3s to 3.01s.
    The link was silent from 3.5s to 3.51s.
    The link was silent from 4s to 4.01s.
    The link was silent from 4.5s to 4.51s.
    The link was silent from 5s to 5.01s.
    Moved at 5.03s, in a pause of 5.094ms for the last 146 pages.
    At handover the spare's memory and registers equaled the original's.
    The furnace got 703 commands: 603 from the original, then 100 from the spare.
    They match a run with no migration. The glass is at 1449.1 C.
    The background job made 370,878 of its usual 421,800 writes.

    """)
}

test "a hopeless guest is given up on after three excused rounds, though the blips go on" {
  expect_report(
    "--workload camera --bandwidth 15 --memory 1M --max-throttle 50 --wait-for-link 1s --outage 100ms+1ms --outage 700ms+1ms --outage 900ms+1ms --outage 1050ms+1ms --outage 1200ms+1ms --outage 1400ms+1ms",
    exit_code: 1,
    """
      Guest: 256 pages of 4 KiB, a control tick every 10ms
      Background job: camera, 60,000 writes a second
      Link: 15 Mbit/s, 0.1ms each way

      round  ended at  throttle  pages sent  pages left  working set  pause forecast  next
          1    0.650s        0%         256          65           65       142.607ms  interrupted: copy again
          2    0.830s        0%          68          65           65       142.607ms  interrupted: copy again
          3    1.000s        0%          64          65           65       142.607ms  interrupted: copy again
          4    1.170s        0%          64          65           65       142.607ms  not shrinking: throttle
          5    1.340s       50%          64          65           65       142.607ms  not shrinking: try again
          6    1.520s       50%          68          65           65       142.607ms  not shrinking: try again
          7    1.680s       50%          64          65           65       142.607ms  not shrinking: give up

      The link was silent from 100ms to 110ms.
      The link was silent from 700ms to 710ms.
      The link was silent from 900ms to 910ms.
      The link was silent from 1.05s to 1.06s.
      The link was silent from 1.2s to 1.21s.
      The link was silent from 1.4s to 1.41s.
      Not moved: at a throttle of 50%, the 65 pages left can't cross within a tick of 10ms.
      The original carries on at full speed.
      The furnace got 368 commands: 368 from the original, then 0 from the spare.
      They match a run with no migration. The glass is at 1448.3 C.
      The background job made 205,500 of its usual 220,800 writes.

      """,
  )
}

test "a fourth round is excused at the highest throttle, if its forecast fits" {
  expect_report(
    "--workload historian --memory 4M --bandwidth 100 --max-throttle 0 --wait-for-link 1s {blips(250ms, 10)}",
    exit_code: 0,
    """
      Guest: 1,024 pages of 4 KiB, a control tick every 10ms
      Background job: historian, 20,000 writes a second
      Link: 100 Mbit/s, 0.1ms each way

      round  ended at  throttle  pages sent  pages left  working set  pause forecast  next
          1    0.370s        0%       1,044         349           27         9.170ms  interrupted: copy again
          2    0.730s        0%       1,015         236           27         9.170ms  interrupted: copy again
          3    1.100s        0%       1,015         148           27         9.170ms  interrupted: copy again
          4    1.470s        0%       1,044          31           27         9.170ms  interrupted: copy again
          5    1.480s        0%          29          27           27         9.170ms  pause

      The link was silent from 250ms to 260ms.
      The link was silent from 500ms to 510ms.
      The link was silent from 750ms to 760ms.
      The link was silent from 1s to 1.01s.
      The link was silent from 1.25s to 1.26s.
      Moved at 1.48s, in a pause of 9.170ms for the last 27 pages.
      At handover the spare's memory and registers equaled the original's.
      The furnace got 348 commands: 248 from the original, then 100 from the spare.
      They match a run with no migration. The glass is at 1448.3 C.
      The background job made 69,416 of its usual 69,600 writes.

      """,
  )
}
