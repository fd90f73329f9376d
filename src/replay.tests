import sim
import ./job { Workload, min_pages }
import ./page_set { Group }
import /test/plain

// Copies any pages at any times, so that many on the spare end up stale or blank.
fn expect_plain_bytes(job: Job, steps: Size, most_writes: Size) {
  var guest = plain.boot(job.page_count, job.workload, job.seed)
  var journal = Journal.new(job.page_count)
  var spare = List.filled(job.page_count, blank)
  for step in 0..steps {
    for _ in 0..Sim.below(sim.one_of([1, 10, most_writes])) { guest.write() }
    number = Sim.below(journal.by_group.size)
    group = Group { number, bits: sim.one_of([u64.max_value(), job.salt(step)]) }
    journal.add(group, guest.writes_done)
    for page in 0..job.page_count {
      if group.has(page) { spare[page] = guest.memory.pages[page] }
    }
  }

  for _ in 0..Sim.below(3) { guest.write() }
  var expected = List<PagePair>()
  for page in control.page_count..job.page_count {
    expected.push(PagePair { original: guest.memory.pages[page], spare: spare[page] })
  }

  writes = guest.writes_done
  differing = expected.count(pair => pair.original != pair.spare)
  expect count_differing_pages(job, writes, journal) == differing
  for stage_writes in [writes, writes / 3 + 1] {
    replayed = stage_by_stage(job, writes, journal, stage_writes, keeps_pages: true)
    expect replayed.pages.flatten() == expected and replayed.differing == differing
    if job.is_scattered() and writes > 0 {
      expect region_by_region(job, writes, journal, stage_writes) == differing
    }
  }
}

test "both memories end up as the plain version's do, in one stage or several" (
  workload: Workload,
  seed: u64,
) {
  set_time_limit(120s)
  page_count = min_pages + Sim.below(sim.one_of([3, 120, 600]))
  expect_plain_bytes(Job { workload, seed, page_count }, Sim.below(12), 400)
}

test "with too many writes for one stage, a copy is exact until the next write" {
  set_time_limit(120s)
  job = Job { workload: :flood, seed: 2 }
  writes = min_stage_writes + 100
  var journal = Journal.new(job.page_count)
  journal.add(Group { number: 0, bits: 0xffff }, writes)
  expect count_differing_pages(job, writes, journal) == 0
  expect count_differing_pages(job, writes + 1, journal) == 1
}

test "both memories are held only for a scattered job whose writes outnumber their words" {
  usual = Job { workload: :flood, page_count: 65_536 }
  huge = Job { ..usual, page_count: 1 << 24 }
  expect choose_way(usual, 65_536 * 512) == :one_stage
  expect choose_way(usual, 65_536 * 512 + 1) == :stage_by_stage
  expect choose_way(huge, 1 << 31) == :one_stage
  expect choose_way(huge, (1 << 31) + 1) == :region_by_region
  expect choose_way(huge, (1 << 33) + 1) == :stage_by_stage
  expect choose_way(Job { ..usual, workload: :camera }, 1 << 40) == :one_stage
}
