// What it means for the set of dirty pages to be right, which is why the last message is enough to
// make the copy exact.
//
// The idea is always that the original drives, and that the spare has every page that isn't dirty.
// The state page is left out, since it's written at every tick. How much more can be said depends
// on the moment, and each of these is stronger than the next.
import ./control
import ./page_set { PageSet }
import ./plant { Plant }

// Once a tick's writes have been collected, and before anything is sent or the guest is paused.
pub spec fn is_tracked_just_after_tick(plant: Plant, dirty: PageSet) -> Bool {
  is_tracked_between_ticks(plant, dirty)
    and plant.paused_for == 0s
    and plant.copied.is_empty()
    and dirty.has(control.state_page)
}

// From then until the next tick, even once a batch has been sent or a pause called off.
pub spec fn is_tracked_between_ticks(plant: Plant, dirty: PageSet) -> Bool {
  plant.selector == :original
    and plant.original.has_logged_nothing()
    and every page in 0..plant.page_count() {
      page == control.state_page or dirty.has(page) or plant.is_current(page)
    }
}

// While the link is down, when the spare also lacks the writes that are still to be collected from
// the original's log.
pub spec fn is_tracked_during_silence(plant: Plant, dirty: PageSet) -> Bool {
  guest = plant.original
  plant.selector == :original and every page in 0..plant.page_count() {
    page == control.state_page
      or dirty.has(page)
      or if page < control.page_count {
        plant.is_current(page) or guest.memory.written.has(page)
      } else {
        plant.journal.last_copy(page) is some(copied)
          and guest.registers.job.leaves_alone(page, copied, guest.writes_collected)
      }
  }
}
