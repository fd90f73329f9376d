import ./furnace { Furnace }
import ./page_set { PageSet }

fn booted(tick: Tick) -> Memory {
  var memory = Memory.zeroed(page_count)
  boot(edit memory, tick)
  memory
}

test "the first command, worked by hand" {
  var memory = booted(10ms)
  reading = Reading { millidegrees: 1_445_000, level_microns: 300 }
  expect step(edit memory, reading) == Command { burner: 6000 + 2500 + 1, feeder: 4700 }
}

test "the glass stays within 3 degrees of 1450 for five minutes" {
  tick: Tick = each(10ms, 130ms, 1s)
  var memory = booted(tick), furnace = Furnace.new(1)
  for _ in 0..5m / tick {
    reading = furnace.read_sensors()
    furnace.obey(step(edit memory, reading), tick)
    expect 1447.0 < furnace.glass_celsius < 1453.0 and reading.level_microns.abs() < 1500
  }
}

test "a furnace that's left on one command drifts away" {
  var furnace = Furnace.new(1)
  for _ in 0..300 { furnace.obey(Command { burner: 7000, feeder: 5000 }, 1s) }
  expect furnace.glass_celsius > 1500.0
}

test "each tick writes the same number of pages" {
  var memory = booted(1ms), dirty = PageSet.empty(page_count)
  _ = memory.collect_written(edit dirty)
  for _ in 0..history_size + 1 {
    _ = step(edit memory, Reading { millidegrees: 1_450_000, level_microns: 0 })
    expect memory.collect_written(edit dirty) == pages_written_per_tick
  }
}

test "losing any one of the loop's pages changes a later command" {
  lost = each(0..page_count)
  reading = Reading { millidegrees: 1_449_000, level_microns: 0 }
  var memory = booted(1ms)
  for _ in 0..history_size { _ = step(edit memory, reading) }

  var damaged = copy memory
  damaged.receive(lost, [u64(1000); words_per_page])
  var differences = 0
  for _ in 0..history_size {
    if step(edit memory, reading) != step(edit damaged, reading) { differences += 1 }
  }

  expect differences > 0
}
