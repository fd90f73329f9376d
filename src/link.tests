const gigabit = Link { megabits: 1000, latency: 100us }

test "a round trip, worked by hand" {
  // Ten pages and a header are 328,832 bits.
  expect gigabit.round_trip(10) == 329us + 200us
  expect gigabit.pages_within(529us) == 10 and gigabit.pages_within(528us) == 9
  expect gigabit.pages_within(150us) == 0
}

fn fate_if_cut_at(time: Duration) -> Fate { Link { ..gigabit, cut_at: time }.fate(1ms, 10) }

test fate_if_cut_at {
  0s     => :lost
  1429us => :lost
  1430us => :acknowledgment_lost
  1529us => :acknowledgment_lost
  1530us => :acknowledged
}

expect gigabit.fate(24h, 1000) == :acknowledged
