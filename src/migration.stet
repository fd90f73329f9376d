// Moves a running guest to the spare by copying its memory in rounds, and then pausing it.
//
// Just after each control tick, the original sends as many dirty pages as can be acknowledged by
// the next one, while the guest runs on. The last message goes at the same point, with the guest
// paused. All times count from the start of the migration.
import ./control
import ./dirty_log { DirtyLog }
import ./guest { Throttle }
import ./link { Link }
import ./page_set { Group, PageSet, group_pages }
import ./plant { Plant, current_pages_make_an_exact_copy }
import ./policy { Decision, Policy }
import ./sweep { Sweep }

const switch_time = 100us  // To suspend the guest, throw the selector and resume.

pub data Round {
  number: Int,
  throttle: Throttle,
  ended_at: Duration,
  sent: Size,
  left: Size,
  working_set: Size,   // How many different pages the guest wrote in a tick, on average.
  forecast: Duration,  // The pause if only the working set were left.
  decision: Decision,
}

pub data Pause { began_at: Duration, length: Duration, pages: Size }

pub type Outcome =
  | handed_over(Pause)
  | tick_too_short(shortest_pause: Duration)  // Not even the control loop's own pages would fit.
  | guest_too_busy(Round)
  | link_failed_in_round(number: Int, sent_at: Duration)
  | link_failed_in_pause(Pause)

// Adds each round to `rounds` as it ends.
pub fn migrate(
  edit plant: Plant,
  link: Link,
  max_throttle: Throttle,
  edit rounds: List<Round>,
) -> Outcome {
  require plant.selector == :original, plant.paused_for == 0s
  claim terminates
  claim if result is :handed_over(_) { plant.has_exact_copy() }
  claim (plant.selector == :spare) == (result is :handed_over(_))
  claim if result is :handed_over(pause) | :link_failed_in_pause(pause) {
    pause.length == plant.paused_for and pause.length < plant.tick
  }

  // A guest is handed over only if the link lasted until the spare's last acknowledgment was back,
  // and a sound link is never blamed.
  claim if result is :handed_over(pause) and link.cut_at is some(cut_at) {
    pause.began_at + (pause.length - switch_time) < cut_at
  }

  claim if result is :link_failed_in_round(_, _) | :link_failed_in_pause(_) {
    link.cut_at is not none
  }

  capacity = link.pages_within(plant.tick - switch_time - 1us)
  if capacity < control.pages_written_per_tick {
    return :tick_too_short(pause_length(link, control.pages_written_per_tick))
  }

  page_count = plant.page_count()
  is_sure_to_fit =
    plant.original.registers.most_pages_per_tick(plant.tick, max_throttle) <= capacity
  var policy = Policy.new(page_count, capacity, max_throttle, may_shorten: is_sure_to_fit)
  var transfer = Transfer { link, log: DirtyLog.new(page_count), sweep: Sweep.over_all(page_count) }
  var number = 0
  plant.prepare_spare()

  loop {
    // This is why the last message is enough to make the copy exact.
    invariant is_up_to_date(plant, transfer.sweep.dirty)

    decreases policy.patience()

    number += 1
    throttle = policy.throttle

    // Such a guest only stalls if it writes a whole batch in each tick, so one page more will do.
    skips_state_page = is_sure_to_fit and policy.is_retrying()
    (sent, working_set) = transfer.copy_round(edit plant, throttle, skips_state_page)
      else return :link_failed_in_round(number, transfer.now)

    left = transfer.sweep.dirty.count()
    round = Round {
      number,
      throttle,
      ended_at: transfer.now,
      sent,
      left,
      working_set,
      forecast: pause_length(link, working_set),
      decision: policy.decide(left, working_set),
    }

    rounds.push(round)
    match round.decision {
      :pause => return transfer.finish(edit plant, left)
      :give_up => return :guest_too_busy(round)
      :shorten | :copy_again | :throttle | :retry => {}
    }
  }
}

fn pause_length(link: Link, pages: Size) -> Duration { switch_time + link.round_trip(pages) }

// What's true just after each tick: the original drives, and the spare has every page but these.
spec fn is_up_to_date(plant: Plant, dirty: PageSet) -> Bool {
  plant.selector == :original
    and plant.paused_for == 0s
    and plant.original.writes_collected == plant.original.registers.writes_done
    and every page in 0..plant.page_count() { dirty.has(page) or plant.is_current(page) }
}

type Transfer { link: Link, log: DirtyLog, sweep: Sweep, now: Duration = 0s }

// Returns the pages sent and the working set, or none if the link failed.
fn Transfer.copy_round(
  edit self,
  edit plant: Plant,
  throttle: Throttle,
  skips_state_page: Bool,
) -> (Size, Size)? {
  proved require is_up_to_date(plant, @sweep.dirty)
  proved require @link.round_trip(1) <= plant.tick
  claim terminates
  claim if result is not none {
    is_up_to_date(plant, @sweep.dirty)
  } else {
    @link.cut_at is not none
  }

  claim plant.selector == :original and plant.tick == old plant.tick and @link == old @link

  batch_limit = @link.pages_within(plant.tick)
  var sent = 0, written = 0, ticks = 0
  loop {
    invariant is_up_to_date(plant, @sweep.dirty) and plant.tick == old plant.tick

    decreases @sweep.dirty.words.size * group_pages - @sweep.cursor

    // The next tick writes this page again, and so puts it back.
    if skips_state_page {
      @sweep.dirty.remove_group(Group { number: 0, bits: 1 << control.state_page })
    }

    batch = @sweep.take_batch(batch_limit)
    if @link.fate(@now, batch.size) is not :acknowledged { return none }
    copy_pages(edit plant, batch.groups)

    plant.advance(throttle)
    @now += plant.tick
    sent += batch.size
    written += plant.collect_written(edit @log, edit @sweep.dirty)
    ticks += 1
    if batch.ends_round { return (sent, written.ceil_div(ticks)) }
  }
}

// Pauses the guest and sends the rest. The original waits only until the acknowledgment is due, so
// the pause is as long if the link fails as if it doesn't.
fn Transfer.finish(self, edit plant: Plant, left: Size) -> Outcome {
  proved require is_up_to_date(plant, @sweep.dirty)
  proved require left == @sweep.dirty.count()
  proved require pause_length(@link, left) < plant.tick
  claim if result is :handed_over(_) { plant.has_exact_copy() }
  claim (plant.selector == :spare) == (result is :handed_over(_))
  claim if result is :handed_over(pause) | :link_failed_in_pause(pause) {
    pause.length == plant.paused_for
  }

  claim if result is :handed_over(pause) and @link.cut_at is some(cut_at) {
    pause.began_at + (pause.length - switch_time) < cut_at
  }

  claim result is :handed_over(_)
    or (result is :link_failed_in_pause(_) and @link.cut_at is not none)

  pause = Pause { began_at: @now, length: pause_length(@link, left), pages: left }

  plant.pause(pause.length)

  fate = @link.fate(@now, left)
  if fate is not :lost {
    copy_pages(edit plant, @sweep.dirty.groups())
    plant.copy_registers()
  }

  if fate is not :acknowledged { return :link_failed_in_pause(pause) }
  proof current_pages_make_an_exact_copy(plant)
  plant.hand_over()
  :handed_over(pause)
}

fn copy_pages(edit plant: Plant, groups: [Group]) {
  proved require plant.selector == :original
  claim every page in 0..plant.page_count() {
    plant.is_current(page) == ((old plant).is_current(page) or groups.any(group => group.has(page)))
  }

  for group in groups { plant.copy_group(group) }
}
