// Decides what a migration does after each round. It sees only counts of pages.
import ./guest { Throttle }

pub type Decision =
  | pause       // What's left fits in the pause.
  | shorten     // It fits, but the working set says that one more round would shorten the pause.
  | excuse      // The link was silent, so the round isn't judged by what it left.
  | copy_again  // The round made progress.
  | throttle    // It didn't, so the background job is slowed down.
  | retry       // It didn't, and the job can't be slowed any more. The next round may be luckier.
  | give_up

const max_retries = 2
const max_excused = 3

pub type Policy {
  pub readonly pause_capacity: Size,  // The most pages that can cross during a pause.
  pub readonly max_throttle: Throttle,
  pub readonly throttle: Throttle = 0,

  // What a round has to beat. It's all of memory at first, and then what was left by the latest
  // round that made progress, raised the throttle or was excused. The last two can make it larger.
  pub readonly best_left: Size,
  stall: Stall? = none,
  pub readonly excused: Size = 0,  // How many rounds have been excused.
  pub readonly may_shorten: Bool,
}
  claim @throttle <= @max_throttle

// The rounds that have been retried since the best one. The forecast is that of the latest.
data Stall { retries: Retries, forecast_fits: Bool }

type Retries = Int where 1 <= it <= max_retries

// A pause that's put off may not come again, so shortening it is only for a guest that's sure to
// fit.
pub fn Policy.new(
  page_count: Size,
  pause_capacity: Size,
  max_throttle: Throttle,
  may_shorten: Bool,
) -> Policy {
  Policy { pause_capacity, max_throttle, best_left: page_count, may_shorten }
}

pub fn Policy.is_retrying(self) -> Bool { @stall is not none }

// A guest that stalls though its forecast fits may be writing just a whole batch in each tick, and
// then room for one page more is enough.
pub fn Policy.skips_state_page(self) -> Bool { @stall is some(stall) and stall.forecast_fits }

// Gets smaller with each round that isn't the last or excused, so those can't go on forever.
//
// It's a number with three digits: the stage, the best round's pages, and the retries that are
// left. Each digit outweighs all that those after it can add, since they may go up when it goes
// down.
pub spec fn Policy.patience(self) -> Int {
  claim result >= 0

  above_any_size = 1 << 57  // A Size, such as `best_left`, is at most 2^56.
  stage = 2 * (100 - @throttle) + Int(@may_shorten)
  retries_left = max_retries - (@stall?.retries else 0)
  (stage * above_any_size + @best_left) * (max_retries + 1) + retries_left
}

// `left` is how many pages are dirty now, and `working_set` is how many the guest writes in a tick.
// A round is interrupted if a silence ended in it.
pub fn Policy.decide(edit self, left: Size, working_set: Size, is_interrupted: Bool) -> Decision {
  // Pausing. It's put off at most once, and it neither begins nor ends a stall.
  claim (result is :pause | :shorten) == (left <= @pause_capacity)
  claim if result is :shorten { old @may_shorten }
  claim if @may_shorten { old @may_shorten }
  claim if result is :pause | :shorten {
    @is_retrying() == (old self).is_retrying()
      and @skips_state_page() == (old self).skips_state_page()
  }

  // Excusing. Beyond three, it's only for a forecast that fits, at the highest throttle.
  claim (result is :excuse)
    == (is_interrupted
      and left > @pause_capacity
      and (old @excused < 3 or (old @throttle == @max_throttle and working_set <= @pause_capacity)))
  claim @excused == old @excused + Int(result is :excuse)

  // Progress. A guest whose working set can't fit is never copied on for a gain of 1% or less.
  claim if result is :copy_again and working_set > @pause_capacity {
    100 * (old @best_left - left) > old @best_left
  }

  // Throttling. Nothing else changes the throttle, and the limits never change.
  claim if result is :throttle { @throttle > old @throttle } else { @throttle == old @throttle }
  claim @pause_capacity == old @pause_capacity and @max_throttle == old @max_throttle

  // Starting afresh. An excuse, progress or a throttle makes this round the best, and ends a stall.
  claim if result is :copy_again | :throttle | :excuse { @best_left == left and not @is_retrying() }

  // Retrying. It's only at the highest throttle, with no progress, and comes before giving up.
  claim if result is :retry | :give_up {
    @throttle == @max_throttle
      and @best_left == old @best_left
      and 100 * (@best_left - left) <= if working_set <= @pause_capacity { 0 } else { @best_left }
  }

  claim if result is :retry { @skips_state_page() == (working_set <= @pause_capacity) }
  claim if result is :give_up { (old self).is_retrying() }

  // Ending. The rounds can't go on forever.
  claim if result is not :pause | :give_up | :excuse { @patience() < (old self).patience() }

  if left <= @pause_capacity { return @pause_or_shorten(left, working_set) }

  forecast_fits = working_set <= @pause_capacity
  if is_interrupted and @may_excuse(forecast_fits) {
    @excused += 1
    @start_afresh(left)
    :excuse
  } else if @is_progress(left, forecast_fits) {
    @start_afresh(left)
    :copy_again
  } else if @can_throttle() {
    @throttle = min(harder_throttle(@throttle, working_set, @pause_capacity), @max_throttle)
    @start_afresh(left)
    :throttle
  } else {
    @retry_or_give_up(forecast_fits)
  }
}

fn Policy.pause_or_shorten(edit self, left: Size, working_set: Size) -> Decision {
  if not (@may_shorten and is_well_below(working_set, left)) { return :pause }
  @may_shorten = false
  :shorten
}

// Blips mustn't put off a throttle or a refusal for as long as they go on. But once the job can't
// be slowed any more, they mustn't cost a guest whose forecast fits its move.
fn Policy.may_excuse(self, forecast_fits: Bool) -> Bool {
  @excused < max_excused or (forecast_fits and not @can_throttle())
}

// With no throttle in reserve, slow progress is worth going on with. If the forecast doesn't fit it
// has to be over 1%, or a hopeless guest could gain a few pages a round for days.
fn Policy.is_progress(self, left: Size, forecast_fits: Bool) -> Bool {
  if @can_throttle() {
    is_well_below(left, @best_left)
  } else if forecast_fits {
    left < @best_left
  } else {
    100 * left < 99 * @best_left
  }
}

fn Policy.can_throttle(self) -> Bool { @throttle < @max_throttle }

// Has the later rounds judged against this one, with all their retries.
fn Policy.start_afresh(edit self, left: Size) {
  @best_left = left
  @stall = none
}

fn Policy.retry_or_give_up(edit self, forecast_fits: Bool) -> Decision {
  retries = @stall?.retries else 0
  if retries == max_retries { return :give_up }
  @stall = Stall { retries: retries + 1, forecast_fits }
  :retry
}

// Whether it's smaller by more than an eighth.
fn is_well_below(pages: Size, other: Size) -> Bool { 8 * pages < 7 * other }

// Aims for a working set that fills half of the pause, supposing that it shrinks in step with the
// job's speed. A job that rewrites the same pages shrinks less, and is throttled again later.
fn harder_throttle(throttle: Throttle, working_set: Size, pause_capacity: Size) -> Throttle {
  require throttle < 100
  claim result > throttle

  speed = 100 - throttle
  wanted = speed * pause_capacity / max(2 * working_set, 1)
  100 - min(wanted, speed * 3 / 4)
}
