// The words that the claims on a migration use. They say what the rules mean without calling the
// code that keeps them, so that one slip can't change both.
import ./furnace { Tick }
import ./guest { Throttle }
import ./link { Link, Wait }
import ./outages { any_touches }
import ./outcome { Round, Silence }
import ./pause { MaxPause, Pause, switch_time }
import ./plant { Plant }

pub spec fn time_since(earlier: Plant, plant: Plant) -> Duration {
  plant.tick * (plant.received.size - earlier.received.size)
}

// The pause has to end before the next tick, and not on it. It may be exactly as long as the limit.
pub spec fn fits_in_pause(link: Link, tick: Duration, max_pause: MaxPause?, pages: Int) -> Bool {
  link.can_carry(pages, tick - switch_time - 1us)
    and if max_pause is some(limit) { link.can_carry(pages, limit - switch_time) }
}

// Whether the link is down at some moment from the last message until its acknowledgment is due.
pub spec fn is_down_for(pause: Pause, link: Link) -> Bool {
  link.is_down_in(pause.began_at, pause.began_at + (pause.length - switch_time))
}

pub spec fn is_timed_by_link(pause: Pause, link: Link) -> Bool {
  time = pause.length - switch_time
  link.can_carry(pause.pages, time) and not link.can_carry(pause.pages, time - 1us)
}

// Whether it left too many pages for a pause, or an outage got in the way of one.
pub spec fn had_no_chance(round: Round, link: Link, tick: Duration, max_pause: MaxPause?) -> Bool {
  not fits_in_pause(link, tick, max_pause, round.left)
    or any_touches(link.outages.in_order, round.ended_at, round.ended_at + tick)
}

pub spec fn count_excused(rounds: [Round]) -> Int {
  rounds.count(round => round.decision == :excuse)
}

// Whether each excused round after the third is at the highest throttle, with a forecast that fits.
pub spec fn excuses_few(
  rounds: [Round],
  link: Link,
  tick: Duration,
  max_throttle: Throttle,
  max_pause: MaxPause?,
) -> Bool {
  last = rounds.last() else return true
  earlier = rounds[..rounds.size - 1]
  excuses_few(earlier, link, tick, max_throttle, max_pause)
    and if last.decision == :excuse and count_excused(earlier) >= 3 {
      last.throttle == max_throttle and fits_in_pause(link, tick, max_pause, last.working_set)
    }
}

// Whether the link was down in the tick of every try that the wait allows.
pub spec fn is_waited_out(
  link: Link,
  tick: Tick,
  wait: Wait,
  first_try: Duration,
  last_try: Duration,
) -> Bool {
  last_try == first_try + tick * (wait / tick) and every tries in 0..=wait / tick {
    link.is_down_in(first_try + tick * tries, first_try + tick * tries + tick)
  }
}

// Whether it began with an outage, and ended within the wait and with the link up.
pub spec fn is_real(silence: Silence, link: Link, tick: Tick, wait: Wait) -> Bool {
  (began_at, ended_at) = (silence.began_at, silence.ended_at)
  any_touches(link.outages.in_order, began_at, began_at + tick)
    and began_at + tick <= ended_at <= began_at + wait
    and not link.is_down_in(ended_at, ended_at)
    and if silence.called_off is some(pause) {
      pause.began_at == began_at
        and pause.length < tick
        and is_timed_by_link(pause, link)
        and is_down_for(pause, link)
    }
}
