import ./helpers { pages_in, whole_memory }
import ./job { Workload, min_pages }

// A guest whose log is empty.
fn booted(page_count: Size, workload: Workload, rate: Rate, seed: u64 = 1) -> Guest {
  var guest = Guest.boot(Job { workload, seed, page_count }, rate, 10ms)
  guest.forget_written()
  guest
}

// The pages in its log, which is left as it is.
fn Guest.written(self) -> List<Size> {
  page_count = @registers.job.page_count
  var guest = copy self, log = DirtyLog.new(page_count), dirty = PageSet.empty(page_count)
  count = guest.collect_written(edit log, edit dirty)
  expect count == dirty.count() and guest.collect_written(edit log, edit dirty) == 0
  pages_in(dirty.groups())
}

type FewPages = Int where min_pages <= it <= 80

test "the log has just the pages that changed, and none of the control loop's" (
  page_count: FewPages,
  workload: Workload,
  rate: u8,
  seed: u64,
) {
  before = booted(page_count, workload, rate, seed)
  var guest = copy before
  guest.work(1s, 0)
  (earlier, later, written) = (whole_memory(before), whole_memory(guest), guest.written())
  for page in 0..page_count {
    has_changed = later[page] != earlier[page]
    expect written.has(page) == has_changed
    expect page >= control.page_count or not has_changed
  }
}

test "throttling takes away its share of the writes, even at under one a tick" (
  throttle: Throttle,
) {
  var guest = booted(min_pages, :flood, 100)
  for _ in 0..1000 { guest.work(1ms, throttle) }
  expect guest.registers.writes_done == 100 - throttle
}

test "the historian and the camera write in order, and wrap around" {
  var historian = booted(min_pages, :historian, 17)
  historian.work(1s, 0)
  expect historian.written() == [4, 5, 6]
  for _ in 0..10 { historian.work(1s, 0) }
  expect historian.written().size == 12

  var camera = booted(min_pages, :camera, 50)
  camera.work(1s, 0)
  expect camera.written() == [4, 5, 6]
}

test "the database has hot pages, and the flood doesn't" {
  var database = booted(4 + 320, :database, 200), flood = booted(4 + 320, :flood, 200)
  database.work(1s, 0)
  flood.work(1s, 0)
  expect database.written().count(page => 4 <= page < 24) == 20
  expect 10 <= database.written().count(page => 24 <= page < 324) <= 30
  expect flood.written().size > 130
}

test "no two pages are alike after a boot" {
  pages = whole_memory(booted(64, :idle, 0))
  expect Set.of(pages.map(page => page[100])).size == 64
}
