import sim
import ./journal { Journal }
import ./guest { Guest }
import ./memory { Page }
import ./outages { Outage, Outages }
import ./page_set { Group, PageSet }
import ./replay

// All of a guest's memory, once its writes have been made.
pub fn whole_memory(guest: Guest) -> List<Page> {
  (job, writes) = (guest.registers.job, guest.registers.writes_done)
  replayed =
    replay.stage_by_stage(job, writes, Journal.new(job.page_count), writes, keeps_pages: true)
  guest.memory.pages + replayed.pages.flatten().map(pair => pair.original)
}

pub fn set_of(pages: [Size], page_count: Size) -> PageSet {
  var set = PageSet.empty(page_count)
  for page in pages { set.add(page) }
  set
}

pub fn pages_in(groups: [Group]) -> List<Size> {
  var pages = List<Size>()
  for group in groups {
    for page in group.number * 64..(group.number + 1) * 64 {
      if group.has(page) { pages.push(page) }
    }
  }

  pages
}

// A few outages of up to four ticks, which often begin or end right on a tick.
pub fn any_outages(tick: Duration) -> Outages {
  Outages.new(List.filled_by(1 + Sim.below(8), _ => {
    start = any_time(sim.one_of([4, 16, 60]), tick)
    Outage { start, end: max(start + any_time(sim.one_of([1, 4]), tick), start + 1us) }
  }))
}

fn any_time(ticks: Size, tick: Duration) -> Duration {
  tick * Sim.below(ticks) + sim.one_of([0s, Sim.below(tick.micros()) * 1us])
}
