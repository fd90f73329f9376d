// Decides what a migration does after each round. It sees only counts of pages.
import ./guest { Throttle }

pub type Decision =
  | pause       // What's left fits in the pause.
  | shorten     // It fits, but the working set says that one more round would shorten the pause.
  | copy_again  // The rounds are shrinking.
  | throttle    // They aren't, so the background job is slowed down.
  | retry       // They aren't, and it can't be slowed any more. The next round may be luckier.
  | give_up
  | catch_up  // The link was silent, so the round is excused, whatever it left.

const max_retries = 2
const max_excused = 3

type Retries = Int where 0 <= it <= max_retries

pub type Policy {
  pub readonly pause_capacity: Size,  // The most pages that can cross during a pause.
  pub readonly max_throttle: Throttle,
  pub readonly throttle: Throttle = 0,
  pub readonly smallest_left: Size,  // Since the throttle last changed.
  retries_left: Retries = max_retries,
  retried_forecast_fits: Bool = false,  // Of the latest round that ended in `retry`.
  pub readonly excused: Size = 0,       // How many rounds have ended in `catch_up`.
  pub readonly may_shorten: Bool,
}
  claim @throttle <= @max_throttle

// A pause that's put off may not come again, so shortening it is only for a guest that's sure to
// fit.
pub fn Policy.new(
  page_count: Size,
  pause_capacity: Size,
  max_throttle: Throttle,
  may_shorten: Bool,
) -> Policy {
  Policy { pause_capacity, max_throttle, smallest_left: page_count, may_shorten }
}

// Whether there has been a round with no progress since the last that made some.
pub fn Policy.is_retrying(self) -> Bool { @retries_left < max_retries }

// A guest that stalls though its forecast fits may be writing just a whole batch in each tick, and
// then room for one page more is enough.
pub fn Policy.skips_state_page(self) -> Bool { @is_retrying() and @retried_forecast_fits }

// Gets smaller with each round that isn't the last or excused, so those can't go on forever.
pub spec fn Policy.patience(self) -> Int {
  claim result >= 0

  stage = 2 * (100 - @throttle) + Int(@may_shorten)
  (stage * (1 << 57) + @smallest_left) * (max_retries + 1) + @retries_left
}

// `left` is how many pages are dirty now, and `working_set` is how many the guest writes in a tick.
// A round is interrupted if a silence ended in it.
pub fn Policy.decide(edit self, left: Size, working_set: Size, is_interrupted: Bool) -> Decision {
  claim (result is :pause | :shorten) == (left <= @pause_capacity)
  claim (result is :catch_up)
    == (is_interrupted
      and left > @pause_capacity
      and (old @excused < 3 or (old @throttle == @max_throttle and working_set <= @pause_capacity)))
  claim @excused == old @excused + Int(result is :catch_up)
  claim if result is :copy_again | :throttle | :catch_up { not @is_retrying() }
  claim if result is :pause | :shorten {
    @is_retrying() == (old self).is_retrying()
      and @skips_state_page() == (old self).skips_state_page()
  }

  claim if result is :give_up { (old self).is_retrying() }
  claim if result is :retry | :give_up {
    @throttle == @max_throttle
      and @smallest_left == old @smallest_left
      and 100 * (@smallest_left - left)
        <= if working_set <= @pause_capacity { 0 } else { @smallest_left }
  }

  claim if result is :retry { @skips_state_page() == (working_set <= @pause_capacity) }
  claim if result is :copy_again | :throttle | :catch_up { @smallest_left == left }
  claim if result is :shorten { old @may_shorten }
  claim if @may_shorten { old @may_shorten }
  claim if result is not :pause | :give_up | :catch_up { @patience() < (old self).patience() }
  claim if result is :throttle { @throttle > old @throttle } else { @throttle == old @throttle }
  claim @pause_capacity == old @pause_capacity and @max_throttle == old @max_throttle

  // A guest whose working set can't fit is never copied on for a gain of 1% or less.
  claim if result is :copy_again and working_set > @pause_capacity {
    100 * (old @smallest_left - left) > old @smallest_left
  }

  if left <= @pause_capacity {
    if not (@may_shorten and is_well_below(working_set, left)) { return :pause }
    @may_shorten = false
    return :shorten
  }

  // Blips mustn't put off a throttle or a refusal for as long as they go on. But once the job can't
  // be slowed any more, they mustn't cost a guest whose forecast fits its move.
  can_throttle = @throttle < @max_throttle
  forecast_fits = working_set <= @pause_capacity
  if is_interrupted and (@excused < max_excused or (forecast_fits and not can_throttle)) {
    @excused += 1
    @smallest_left = left
    @retries_left = max_retries
    return :catch_up
  }

  // With no throttle in reserve, slow progress is worth going on with. If the forecast doesn't fit
  // it has to be over 1%, or a hopeless guest could gain a few pages a round for days.
  is_shrinking = if can_throttle {
    is_well_below(left, @smallest_left)
  } else if forecast_fits {
    left < @smallest_left
  } else {
    100 * left < 99 * @smallest_left
  }

  if not is_shrinking and not can_throttle {
    if @retries_left == 0 { return :give_up }
    @retries_left -= 1
    @retried_forecast_fits = forecast_fits
    return :retry
  }

  @smallest_left = left
  @retries_left = max_retries
  if is_shrinking { return :copy_again }

  @throttle = min(harder_throttle(@throttle, working_set, @pause_capacity), @max_throttle)
  :throttle
}

// Whether it's smaller by more than an eighth.
fn is_well_below(pages: Size, other: Size) -> Bool { 8 * pages < 7 * other }

// Aims for a working set that fills half of the pause, supposing that it shrinks in step with the
// job's speed. A job that rewrites the same pages shrinks less, and is throttled again later.
fn harder_throttle(throttle: Throttle, working_set: Size, pause_capacity: Size) -> Throttle {
  require throttle < 100
  claim result > throttle

  speed = 100 - throttle
  wanted = speed * pause_capacity / max(2 * working_set, 1)
  100 - min(wanted, speed * 3 / 4)
}
