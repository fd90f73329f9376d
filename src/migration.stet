// Moves a running guest to the spare by copying its memory in rounds, and then pausing it.
//
// transfer.stet sends the pages, and policy.stet decides what follows each round. The words in the
// claims are defined in migration_terms.stet. All times count from the start of the migration.
import ./control
import ./guest { Throttle }
import ./link { Link, Wait }
import ./migration_terms {
  count_excused, excuses_few, fits_in_pause, had_no_chance, is_down_for, is_real, is_timed_by_link,
  is_waited_out, time_since,
}
import ./outcome { Outcome, Round, Silence }
import ./page_set { pages_in_all }
import ./pause { MaxPause, pause_capacity, pause_length }
import ./plant { Plant }
import ./policy { Policy }
import ./tracking { is_tracked_just_after_tick }
import ./transfer { Transfer }

// Adds each round to `rounds` as it ends, and each silence to `silences`.
pub fn migrate(
  edit plant: Plant,
  link: Link,
  max_throttle: Throttle,
  max_pause: MaxPause?,
  wait: Wait,
  edit rounds: List<Round>,
  edit silences: List<Silence>,
) -> Outcome {
  require plant.selector == :original, plant.paused_for == 0s
  claim terminates
  claim identical(plant.start, old plant.start) and plant.tick == old plant.tick

  // The spare is selected only by a handover, and then its copy is exact.
  claim if result is :handed_over(_) { plant.has_exact_copy() }
  claim (plant.selector == :spare) == (result is :handed_over(_))

  // The last pause is shorter than a tick, and lasts just as long as its pages take.
  claim if result is :handed_over(pause) | :link_failed_in_pause(pause, _) {
    pause.length < plant.tick and is_timed_by_link(pause, link)
  }

  // The guest never stands still for longer than the operator accepts, even in a pause that's
  // called off, and no longer pause is reported.
  claim before Plant.pause(pausing, length) {
    if max_pause is some(limit) { pausing.paused_for + length <= limit }
  }

  claim if result is :handed_over(pause) | :link_failed_in_pause(pause, _) {
    if max_pause is some(limit) { pause.length <= limit }
  }

  // If the migration ends in a pause, that's when and how long it's said to be. Its pages are those
  // that were copied in it, unless the link lost them.
  claim if result is :handed_over(pause) | :link_failed_in_pause(pause, _)
      and (result is :handed_over(_) or wait < plant.tick) {
    pause.began_at == time_since(old plant, plant)
      and pause.length == plant.paused_for
      and (pause.pages == pages_in_all(plant.copied)
        or (result is :link_failed_in_pause(_, _) and plant.copied.is_empty()))
  }

  // No tick has more pages than the link can carry in it, or a throttle above the limit.
  claim before Plant.advance(ticking, throttle) {
    link.can_carry(pages_in_all(ticking.copied), ticking.tick) and throttle <= max_throttle
  }

  claim every round in rounds[old rounds.size..] { round.throttle <= max_throttle }
  claim if result is :guest_too_busy(round) { round.throttle == max_throttle }

  // A guest is handed over only if the link was up from the last message until its acknowledgment
  // was back. A link is only said to have failed once the whole wait has run out.
  claim if result is :handed_over(pause) { not is_down_for(pause, link) }
  claim if result is :link_failed_in_round(_, sent_at, last_try) {
    last_try == time_since(old plant, plant)
      and is_waited_out(link, plant.tick, wait, sent_at, last_try)
  }

  claim if result is :link_failed_in_pause(pause, last_try) {
    last_try == time_since(old plant, plant)
      and is_down_for(pause, link)
      and is_waited_out(link, plant.tick, wait, pause.began_at, last_try)
  }

  // No silence is reported that didn't happen.
  claim every silence in silences[old silences.size..] { is_real(silence, link, plant.tick, wait) }

  // However often the link blips, it puts off a throttle or a hopeless guest's refusal by at most
  // three rounds.
  claim excuses_few(rounds[old rounds.size..], link, plant.tick, max_throttle, max_pause)

  // It's never given up on if it's sure to fit, or once a round has left few enough pages, unless
  // an outage came in the next tick.
  spec most_pages = (old plant).original.registers.most_pages_per_tick(old plant.tick, max_throttle)
  claim (result is :nothing_fits(_))
    == not fits_in_pause(link, plant.tick, max_pause, control.pages_written_per_tick)
  claim if result is :guest_too_busy(_) {
    not fits_in_pause(link, plant.tick, max_pause, most_pages)
      and every round in rounds[old rounds.size..] {
        had_no_chance(round, link, plant.tick, max_pause)
      }
  }

  if pause_capacity(link, plant.tick, max_pause) < control.pages_written_per_tick {
    return :nothing_fits(pause_length(link, control.pages_written_per_tick))
  }

  run_rounds(edit plant, link, max_throttle, max_pause, wait, edit rounds, edit silences)
}

// Copies round after round, until the guest has moved or has to stay. It's inline so that the
// claims of `migrate` can be proved through it, without all being repeated here.
inline fn run_rounds(
  edit plant: Plant,
  link: Link,
  max_throttle: Throttle,
  max_pause: MaxPause?,
  wait: Wait,
  edit rounds: List<Round>,
  edit silences: List<Silence>,
) -> Outcome {
  proved require plant.selector == :original and plant.paused_for == 0s
  proved require pause_capacity(link, plant.tick, max_pause) >= control.pages_written_per_tick

  // The prover is slow to find this one from `migrate`.
  claim if result is :handed_over(_) { plant.has_exact_copy() }

  capacity = pause_capacity(link, plant.tick, max_pause)
  is_sure_to_fit =
    plant.original.registers.most_pages_per_tick(plant.tick, max_throttle) <= capacity
  var policy = Policy.new(plant.page_count(), capacity, max_throttle, may_shorten: is_sure_to_fit)
  var transfer = Transfer.new(plant, link, wait)
  var number = 0, was_called_off = false
  plant.prepare_spare()

  loop {
    // This is why the last message is enough to make the copy exact.
    invariant is_tracked_just_after_tick(plant, transfer.sweep.dirty)
    invariant old silences.size <= silences.size
    invariant every silence in silences[old silences.size..] {
      is_real(silence, link, plant.tick, wait)
    }

    invariant policy.excused == count_excused(rounds[old rounds.size..])

    // This is why it only gives up on a guest that never fitted, and wasn't sure to.
    invariant if is_sure_to_fit {
      policy.throttle < max_throttle
        or was_called_off
        or transfer.sweep.dirty.count() <= max(policy.best_left, capacity)
    } else {
      not policy.may_shorten and every round in rounds[old rounds.size..] {
        had_no_chance(round, link, plant.tick, max_pause)
      }
    }

    invariant if is_sure_to_fit { policy.skips_state_page() == policy.is_retrying() }

    // An excused round may restore the policy's patience, but the outages come to an end.
    decreases (transfer.outages_left(plant), Int(was_called_off), policy.patience())

    number += 1
    (throttle, skips_state_page) = (policy.throttle, policy.skips_state_page())
    pass = match transfer.copy_round(edit plant, throttle, skips_state_page, edit silences) {
      :copied(copied) => copied
      :silent_since(sent_at) => return :link_failed_in_round(number, sent_at, transfer.now(plant))
    }

    // The silence that called a pause off ends in the next round, and so interrupts that one.
    is_interrupted = pass.met_silence or was_called_off
    (left, working_set) = (transfer.sweep.dirty.count(), pass.working_set)
    round = Round {
      number,
      throttle,
      ended_at: transfer.now(plant),
      sent: pass.sent,
      left,
      working_set,
      forecast: pause_length(link, working_set),
      decision: policy.decide(left, working_set, is_interrupted),
    }

    // This is why a guest that's sure to fit is always excused at the highest throttle.
    prove if working_set <= capacity { fits_in_pause(link, plant.tick, max_pause, working_set) }
    prove if is_sure_to_fit and throttle == max_throttle { working_set <= capacity }
    rounds.push(round)
    was_called_off = false
    match round.decision {
      :pause => {
        // This is why no pause is longer than the operator accepts.
        prove fits_in_pause(link, plant.tick, max_pause, left)
        pause = transfer.try_handover(edit plant, left)
        if plant.selector == :spare { return :handed_over(pause) }

        ended_at = transfer.wait_for_answer(edit plant, throttle, skips_state_page)
          else return :link_failed_in_pause(pause, transfer.now(plant))
        silences.push(Silence { began_at: pause.began_at, ended_at, called_off: pause })
        was_called_off = true
      }
      :give_up => return :guest_too_busy(round)
      :shorten | :copy_again | :throttle | :retry | :excuse => {}
    }
  }
}
