import ./outages { Outage }

const gigabit = Link { megabits: 1000, latency: 100us }

test "a round trip, worked by hand" {
  // Ten pages and a header are 328,832 bits.
  expect gigabit.round_trip(10) == 329us + 200us
  expect gigabit.pages_within(529us) == 10 and gigabit.pages_within(528us) == 9
  expect gigabit.pages_within(150us) == 0 and gigabit.pages_within(-99us) == 0
}

fn fate_if_cut_at(time: Duration) -> Fate { Link { ..gigabit, cut_at: time }.fate(1ms, 10) }

test fate_if_cut_at {
  0s     => :lost
  1429us => :lost
  1430us => :acknowledgment_lost
  1529us => :acknowledgment_lost
  1530us => :acknowledged
}

expect gigabit.fate(24h, 1000) == :acknowledged

// The message is sent at 1,000us and arrives at 1,429us, and its acknowledgment is due at 1,529us.
fn fate_if_down(start: Duration, end: Duration) -> Fate {
  Link { ..gigabit, outages: Outages.new([Outage { start, end }]) }.fate(1ms, 10)
}

test fate_if_down {
  0s, 1000us     => :acknowledged
  0s, 1001us     => :lost
  1200us, 1201us => :lost
  1429us, 1430us => :lost
  1430us, 1431us => :acknowledgment_lost
  1529us, 1s     => :acknowledgment_lost
  1530us, 1s     => :acknowledged
}
