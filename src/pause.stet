// How long the guest stands still while its last pages cross, and how many pages that allows.
import ./furnace { Tick }
import ./link { Link }

pub const switch_time = 100us  // To suspend the guest, throw the selector and resume.

pub type MaxPause = Duration where 1us <= it <= 1s, "has to be from 1us to 1s"

pub data Pause { began_at: Duration, length: Duration, pages: Size }

pub fn pause_length(link: Link, pages: Size) -> Duration { switch_time + link.round_trip(pages) }

// The most pages that fit in a pause.
pub fn pause_capacity(link: Link, tick: Tick, max_pause: MaxPause?) -> Size {
  link.pages_within(longest_pause(tick, max_pause) - switch_time)
}

// Whatever the operator accepts, a pause has to end before the next tick.
fn longest_pause(tick: Tick, max_pause: MaxPause?) -> Duration {
  tighter_limit(tick, max_pause) else (tick - 1us)
}

// The operator's limit, if it's what bounds a pause, and none if the tick is.
pub fn tighter_limit(tick: Tick, max_pause: MaxPause?) -> Duration? {
  if max_pause is some(limit) and limit < tick { limit } else { none }
}
