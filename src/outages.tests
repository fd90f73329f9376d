fn read_outage(text: Str) -> Outage? { Outage.read(text) }

test read_outage {
  "1s+500ms"  => Outage { start: 1s, end: 1500ms }
  "0s+1us"    => Outage { start: 0s, end: 1us }
  "1h30m+1m"  => Outage { start: 90m, end: 91m }
  "1s+0s"     => none
  "1s+0.5us"  => none
  "1s+-500ms" => none
  "-1s+2s"    => none
  "1s"        => none
  "1s+"       => none
  "+1s"       => none
  "1s+1s+1s"  => none
}

test "the link is down just when one of the outages says so, in any order and however they overlap" (
  given: List<(u8, u8)>,
  first: u8,
  length: u8,
) {
  spans = given.map(((start, extra)) => (Int(start), Int(start) + Int(extra) % 40 + 1))
  outages = Outages.new(spans.map(((start, end)) => Outage { start: start * 1us, end: end * 1us }))

  var is_down = false
  last = Int(first) + Int(length) % 8
  for moment in Int(first)..=last {
    if spans.any(((start, end)) => start <= moment < end) { is_down = true }
  }

  expect outages.touch(Int(first) * 1us, last * 1us) == is_down
}
