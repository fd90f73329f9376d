// Sends the guest's pages over the link, a tick at a time.
//
// Just after each control tick, the original sends as many dirty pages as can be acknowledged by
// the next one, while the guest runs on. The last message goes at the same point, with the guest
// paused. All times count from the start of the migration.
//
// A message that goes unanswered begins a silence. The original then tries the next batch after
// each tick, until one is answered or its wait runs out.
import ./control
import ./dirty_log { DirtyLog }
import ./furnace { Tick }
import ./guest { Throttle }
import ./link { Link, Wait }
import ./migration_terms { fits_in_pause, is_down_for, is_real, is_timed_by_link, is_waited_out }
import ./outcome { Silence }
import ./page_set { Group, group_pages, pages_in_all }
import ./pause { Pause, pause_length, switch_time }
import ./plant { Plant, current_pages_make_an_exact_copy }
import ./sweep { Batch, Sweep }
import ./tracking {
  is_tracked_between_ticks, is_tracked_during_silence, is_tracked_just_after_tick,
}

const throttled_silence = 1s  // After this much of a silence, the job runs at full speed.

pub type Transfer {
  pub readonly link: Link,
  pub readonly wait: Wait,
  log: DirtyLog,
  pub readonly sweep: Sweep,
  pub readonly ticks_before: Size,  // How many the plant had run when the migration began.
}

// Begins with every page dirty.
pub fn Transfer.new(plant: Plant, link: Link, wait: Wait) -> Transfer {
  Transfer {
    link,
    wait,
    log: DirtyLog.new(plant.page_count()),
    sweep: Sweep.over_all(plant.page_count()),
    ticks_before: plant.received.size,
  }
}

pub fn Transfer.now(self, plant: Plant) -> Duration {
  plant.tick * (plant.received.size - @ticks_before)
}

// The microseconds until the last outage is over.
pub spec fn Transfer.outages_left(self, plant: Plant) -> Int {
  last = @link.outages.in_order.last() else return 0
  max(last.end.micros() - @now(plant).micros(), 0)
}

// Whether they differ only in their progress through the pages.
spec fn Transfer.is_same_as(self, earlier: Transfer) -> Bool {
  identical(@link, earlier.link)
    and @wait == earlier.wait
    and @ticks_before == earlier.ticks_before
    and @sweep.dirty.words.size == earlier.sweep.dirty.words.size
}

// One pass over the dirty pages. Its counts are of just the ticks whose batch was answered.
pub data Pass { sent: Size, working_set: Size, met_silence: Bool }

pub type RoundEnd =
  | copied(Pass)
  | silent_since(Duration)  // The wait ran out.

// Adds each silence that ends to `silences`.
pub fn Transfer.copy_round(
  edit self,
  edit plant: Plant,
  throttle: Throttle,
  skips_state_page: Bool,
  edit silences: List<Silence>,
) -> RoundEnd {
  proved require is_tracked_just_after_tick(plant, @sweep.dirty)
  proved require @link.round_trip(1) <= plant.tick and @ticks_before <= plant.received.size
  claim terminates
  claim plant.selector == :original
  claim if result is :copied(_) { is_tracked_just_after_tick(plant, @sweep.dirty) }
  claim is_same_guest(plant, old plant) and @is_same_as(old self)
  claim plant.received.size >= old plant.received.size
  claim if result is :silent_since(sent_at) {
    is_waited_out(@link, plant.tick, @wait, sent_at, @now(plant))
  }

  claim silences.size >= old silences.size and silences[..old silences.size] == old silences
  claim every silence in silences[old silences.size..] {
    is_real(silence, @link, plant.tick, @wait)
  }

  claim if result is :copied(pass) { pass.met_silence == (silences.size > old silences.size) }

  // A silence that ends has used up some of the outages.
  claim @outages_left(plant) + Int(silences.size > old silences.size)
    <= (old self).outages_left(old plant)

  claim before Plant.advance(ticking, applied) {
    (old @link).can_carry(pages_in_all(ticking.copied), ticking.tick)
      and (applied == throttle or (applied == 0 and ticking.copied.is_empty()))
  }

  // If the link keeps up with the guest, the backlog never grows, and a skipped page shrinks it.
  spec most_pages = (old plant).original.registers.most_pages_per_tick(old plant.tick, throttle)
  claim if result is :copied(pass)
      and not pass.met_silence
      and most_pages <= @link.pages_within(plant.tick) {
    @sweep.dirty.count() <= max((old @sweep.dirty).count() - Int(skips_state_page), most_pages)
  }

  // So a guest that's sure to fit has a forecast that fits, at the highest throttle.
  claim if result is :copied(pass) { pass.working_set <= most_pages }

  batch_limit = @link.pages_within(plant.tick)
  var sent = 0, written = 0, ticks = 0, met_silence = false
  loop {
    // The spare has every page that isn't dirty.
    invariant is_tracked_just_after_tick(plant, @sweep.dirty)

    invariant met_silence == (silences.size > old silences.size)
    invariant @outages_left(plant) + Int(met_silence) <= (old self).outages_left(old plant)
    invariant if not met_silence and most_pages <= batch_limit {
      @sweep.dirty.count() <= max((old @sweep.dirty).count(), most_pages)
    }

    invariant written <= ticks * most_pages
    decreases @sweep.dirty.words.size * group_pages - @sweep.cursor

    if not @is_batch_answered(plant, skips_state_page) {
      began_at = @now(plant)
      ended_at =
        @wait_for_answer(edit plant, throttle, skips_state_page) else return :silent_since(began_at)
      silences.push(Silence { began_at, ended_at })
      met_silence = true
    }

    batch = @send_batch(edit plant, batch_limit, skips_state_page)
    sent += batch.size
    written += @run_tick(edit plant, throttle)
    ticks += 1
    if batch.ends_round {
      return :copied(Pass { sent, working_set: written.ceil_div(ticks), met_silence })
    }
  }
}

// Whether the round's next batch is acknowledged, if it's sent now. One that isn't changes nothing,
// so it's never taken from the sweep.
fn Transfer.is_batch_answered(self, plant: Plant, skips_state_page: Bool) -> Bool {
  spec pages = min(@link.pages_within(plant.tick), @sweep.dirty.count() - Int(skips_state_page))
  proved require @sweep.dirty.has(control.state_page)
  claim result == not @link.is_down_in(@now(plant), @now(plant) + @link.round_trip(pages))

  (now, limit) = (@now(plant), @link.pages_within(plant.tick))

  // Counting the dirty pages is slow, and only matters if the link goes down during this tick.
  if @link.fate(now, limit) is :acknowledged { return true }
  if @link.fate(now, 0) is not :acknowledged { return false }
  @link.fate(now, min(limit, @sweep.dirty.count() - Int(skips_state_page))) is :acknowledged
}

// Runs the guest through a silence that begins now, up to the first try that's answered. Returns
// the time of that try, or none if the wait ran out.
pub fn Transfer.wait_for_answer(
  edit self,
  edit plant: Plant,
  throttle: Throttle,
  skips_state_page: Bool,
) -> Duration? {
  spec began_at = (old self).now(old plant)
  proved require is_tracked_between_ticks(plant, @sweep.dirty) and @link.round_trip(1) <= plant.tick
  proved require @link.can_carry(pages_in_all(plant.copied), plant.tick)
  proved require @ticks_before <= plant.received.size
  proved require @link.is_down_in(@now(plant), @now(plant) + plant.tick)
  claim terminates
  claim is_same_guest(plant, old plant)
    and @is_same_as(old self)
    and @sweep.cursor == old @sweep.cursor
  claim plant.received.size >= old plant.received.size
  claim plant.selector == :original
  claim if @wait < plant.tick {
    result is none and identical(plant, old plant) and identical(self, old self)
  }

  claim if result is some(ended_at) {
    is_tracked_just_after_tick(plant, @sweep.dirty)
      and ended_at == @now(plant)
      and @is_batch_answered(plant, skips_state_page)
      and is_real(Silence { began_at, ended_at }, @link, plant.tick, @wait)
      and @outages_left(plant) < (old self).outages_left(old plant)
  } else {
    is_waited_out(@link, plant.tick, @wait, began_at, @now(plant))
      and @outages_left(plant) <= (old self).outages_left(old plant)
  }

  claim before Plant.advance(ticking, applied) {
    (old @link).can_carry(pages_in_all(ticking.copied), ticking.tick)
      and (applied == throttle or (applied == 0 and ticking.copied.is_empty()))
  }

  // The job isn't held back for more than a second, rounded up to whole ticks.
  claim before Plant.advance(ticking, applied) {
    ticks_done = ticking.received.size - (old plant).received.size
    applied == if ticks_done < 1_000_000.ceil_div(ticking.tick.micros()) { throttle } else { 0 }
  }

  // No time is spent on where the guest's writes went while the link is down.
  claim before Plant.collect_written(collecting, _, _) {
    now = (old self).now(collecting)
    not (old @link).is_down_in(now, now)
  }

  for ticks in 0..@wait / plant.tick {
    invariant plant.received.size == (old plant).received.size + ticks
    invariant if ticks == 0 {
      identical(plant, old plant) and identical(self, old self)
    } else {
      is_tracked_during_silence(plant, @sweep.dirty)
    }

    invariant @now(plant) == began_at + plant.tick * ticks
    invariant every tries in 0..=ticks {
      @link.is_down_in(began_at + plant.tick * tries, began_at + plant.tick * tries + plant.tick)
    }

    plant.advance(if plant.tick * ticks < throttled_silence { throttle } else { 0 })
    proof ticks_add_up(plant.tick, (old plant).received.size - @ticks_before, ticks)

    // If not even an empty batch would be answered, it doesn't matter yet which pages are dirty.
    if @link.fate(@now(plant), 0) is not :acknowledged { continue }
    _ = plant.collect_written(edit @log, edit @sweep.dirty)
    if @is_batch_answered(plant, skips_state_page) { return @now(plant) }
  }

  none
}

fn Transfer.send_batch(edit self, edit plant: Plant, limit: Size, skips_state_page: Bool) -> Batch {
  proved require is_tracked_just_after_tick(plant, @sweep.dirty)
  proved require limit > 0 and limit == @link.pages_within(plant.tick)
  proved require @is_batch_answered(plant, skips_state_page)
  claim terminates
  claim identical(plant.original, old plant.original) and plant.tick == old plant.tick
  claim plant.selector == :original and plant.paused_for == 0s and @is_same_as(old self)

  // Pages only count as sent if the link was up until they were acknowledged.
  claim not @link.is_down_in(@now(plant), @now(plant) + @link.round_trip(result.size))

  claim is_tracked_between_ticks(plant, @sweep.dirty)
  claim pages_in_all(plant.copied) == result.size <= limit
  claim @sweep.dirty.count() == max((old @sweep.dirty).count() - Int(skips_state_page) - limit, 0)
  claim result.ends_round
    or old @sweep.cursor < @sweep.cursor <= @sweep.dirty.words.size * group_pages

  // The next tick writes this page again, and so puts it back.
  if skips_state_page {
    @sweep.dirty.remove_group(Group { number: 0, bits: 1 << control.state_page })
  }

  prove @sweep.dirty.count() == (old @sweep.dirty).count() - Int(skips_state_page)

  batch = @sweep.take_batch(limit)
  copy_pages(edit plant, batch.groups)
  batch
}

// Runs the guest up to just after the next tick, and returns how many pages it wrote.
fn Transfer.run_tick(edit self, edit plant: Plant, throttle: Throttle) -> Size {
  spec most_pages = (old plant).original.registers.most_pages_per_tick(old plant.tick, throttle)
  proved require is_tracked_between_ticks(plant, @sweep.dirty)
  claim terminates
  claim is_tracked_just_after_tick(plant, @sweep.dirty) and is_same_guest(plant, old plant)
  claim if old plant.paused_for == 0s {
    @sweep.dirty.count() <= (old @sweep.dirty).count() + most_pages and result <= most_pages
  }

  claim @is_same_as(old self) and @sweep.cursor == old @sweep.cursor
  claim plant.received.size == (old plant).received.size + 1

  plant.advance(throttle)
  plant.collect_written(edit @log, edit @sweep.dirty)
}

// Pauses the guest and sends the rest. The original waits only until the acknowledgment is due, so
// the pause is as long if the link fails as if it doesn't.
pub fn Transfer.try_handover(self, edit plant: Plant, left: Size) -> Pause {
  proved require is_tracked_just_after_tick(plant, @sweep.dirty)
  proved require left == @sweep.dirty.count()
  proved require fits_in_pause(@link, plant.tick, max_pause: none, pages: left)
  claim is_same_guest(plant, old plant) and plant.received.size == (old plant).received.size
  claim if plant.selector == :spare {
    plant.has_exact_copy()
  } else {
    is_tracked_between_ticks(plant, @sweep.dirty)
  }

  // The pause is no longer than its pages need.
  claim before Plant.pause(pausing, length) {
    pausing.paused_for == 0s and not (old @link).can_carry(left, length - switch_time - 1us)
  }

  claim result.length < plant.tick and @link.can_carry(pages_in_all(plant.copied), plant.tick)
  claim (plant.selector == :original) == is_down_for(result, @link)
  claim result.length == plant.paused_for
    and result.pages == left
    and result.began_at == @now(plant)
    and is_timed_by_link(result, @link)
    and (result.pages == pages_in_all(plant.copied)
      or (plant.selector == :original and plant.copied.is_empty()))

  pause = Pause { began_at: @now(plant), length: pause_length(@link, left), pages: left }

  plant.pause(pause.length)

  fate = @link.fate(@now(plant), left)
  if fate is not :lost {
    copy_pages(edit plant, @sweep.dirty.groups())
    plant.copy_registers()
  }

  if fate is :acknowledged {
    proof current_pages_make_an_exact_copy(plant)
    plant.hand_over()
  }

  pause
}

fn copy_pages(edit plant: Plant, groups: [Group]) {
  proved require plant.selector == :original
  claim plant.copied == old plant.copied + groups
  claim every page in 0..plant.page_count() {
    plant.is_current(page) == ((old plant).is_current(page) or groups.any(group => group.has(page)))
  }

  for group in groups { plant.copy_group(group) }
}

spec fn is_same_guest(plant: Plant, earlier: Plant) -> Bool {
  (now, then) = (plant.original.registers, earlier.original.registers)
  now.job == then.job
    and now.rate == then.rate
    and plant.tick == earlier.tick
    and identical(plant.start, earlier.start)
}

// Durations are clamped, so this isn't plain algebra.
proof fn ticks_add_up(tick: Tick, earlier: Size, later: Size) {
  claim tick * (earlier + later) == tick * earlier + tick * later
  claim tick * (earlier + later + 1) == tick * earlier + tick * (later + 1)
  claim tick * (earlier + later + 1) == tick * (earlier + later) + tick
}
