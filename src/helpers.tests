import ./journal { Journal }
import ./guest { Guest }
import ./memory { Page }
import ./page_set { Group, PageSet }
import ./replay

// All of a guest's memory, once its writes have been made.
pub fn whole_memory(guest: Guest) -> List<Page> {
  (job, writes) = (guest.registers.job, guest.registers.writes_done)
  replayed = replay.run(job, writes, Journal.new(job.page_count), writes, keeps_pages: true)
  guest.memory.pages + replayed.pages.flatten().map(pair => pair.original)
}

pub fn set_of(pages: [Size], page_count: Size) -> PageSet {
  var set = PageSet.empty(page_count)
  for page in pages { set.add(page) }
  set
}

pub fn pages_in(groups: [Group]) -> List<Size> {
  var pages = List<Size>()
  for group in groups {
    for page in group.number * 64..(group.number + 1) * 64 {
      if group.has(page) { pages.push(page) }
    }
  }

  pages
}
