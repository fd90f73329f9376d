// Words what the command prints.
import unicode
import ./memory { page_bytes }
import ./outcome { Outcome, Round, Silence }
import ./pause { tighter_limit }
import ./policy { Decision }
import ./simulation { Scenario, Summary }

pub fn introduction(scenario: Scenario) -> Text {
  link = scenario.link
  pause_line = if scenario.max_pause is some(limit) { "Pause: at most {limit}\n" } else { "" }
  """
    Guest: {scenario.pages.with_noun("page")} of {page_bytes / 1024} KiB, a control tick every {scenario.tick}
    Background job: {scenario.workload}, {scenario.rate.with_noun("write")} a second
    Link: {link.megabits.with_commas()} Mbit/s, {link.latency} each way
    {pause_line}
    """
}

pub fn rounds_table(rounds: [Round]) -> Text {
  var rows: List<List<Text>> = [
    [
      "round", "ended at", "throttle", "pages sent", "pages left", "working set", "pause forecast",
      "next",
    ],
  ]

  for round in rounds {
    rows.push([
      "{round.number}",
      "{round.ended_at.float_seconds().to_fixed(3)}s",
      "{round.throttle}%",
      round.sent.with_commas(),
      round.left.with_commas(),
      round.working_set.with_commas(),
      milliseconds(round.forecast),
      next_step(round.decision),
    ])
  }

  unicode.format_table(rows, [unicode.Align.right; 7])
}

// To the operator, a round with no progress is "not shrinking".
table next_step(decision: Decision) -> Str {
  :pause      => "pause"
  :shorten    => "copy again, to shorten the pause"
  :copy_again => "copy again"
  :throttle   => "not shrinking: throttle"
  :retry      => "not shrinking: try again"
  :give_up    => "not shrinking: give up"
  :excuse     => "interrupted: copy again"
}

pub fn conclusion(summary: Summary, scenario: Scenario) -> Text {
  ticks = summary.ticks_on_original + summary.ticks_on_spare
  original = summary.ticks_on_original.with_commas()
  spare = summary.ticks_on_spare.with_commas()
  writes = summary.writes.with_commas()
  silences = summary.silences.map(silence => silence_line(silence)).join("")
  """
    {silences}{outcome_text(summary.outcome, scenario)}
    The furnace got {ticks.with_noun("command")}: {original} from the original, then {spare} from the spare.
    They match a run with no migration. The glass is at {summary.glass_celsius.to_fixed(1)} C.
    The background job made {writes} of its usual {summary.writes_without_migration.with_noun("write")}.
    """
}

fn silence_line(silence: Silence) -> Text {
  pause = if silence.called_off is none { "" } else { ", and a pause was called off" }
  "The link was silent from {silence.began_at} to {silence.ended_at}{pause}.\n"
}

fn outcome_text(outcome: Outcome, scenario: Scenario) -> Text {
  reason = match outcome {
    :handed_over(pause) => {
      return "Moved at {pause.began_at}, in a pause of {milliseconds(pause.length)} "
        + "for the last {pause.pages.with_noun("page")}.\n"
        + "At handover the spare's memory and registers equaled the original's."
    }
    :nothing_fits(shortest_pause) => {
      obstacle = match tighter_limit(scenario.tick, scenario.max_pause) {
        some(limit) => "the most allowed is {limit}"
        none => "a tick is {scenario.tick}"
      }

      "the control loop's own pages need a pause of {milliseconds(shortest_pause)}, and {obstacle}"
    }
    :guest_too_busy(round) => {
      obstacle = match tighter_limit(scenario.tick, scenario.max_pause) {
        some(limit) => "a pause of {limit}"
        none => "a tick of {scenario.tick}"
      }

      "at a throttle of {round.throttle}%, the {round.left.with_noun("page")} left "
        + "can't cross within {obstacle}"
    }
    :link_failed_in_round(number, sent_at, _) => {
      "the link failed in round {number}, and the pages sent at {sent_at} weren't acknowledged"
    }
    :link_failed_in_pause(pause, _) => {
      "the link failed in the pause at {pause.began_at}, "
        + "which was called off after {milliseconds(pause.length)}"
    }
  }

  "Not moved: {reason}.\n{last_try_line(outcome)}The original carries on at full speed."
}

// It's empty unless the original tried again after the message that the reason names.
fn last_try_line(outcome: Outcome) -> Text {
  (first_try, last_try) = match outcome {
    :link_failed_in_round(_, sent_at, last) => (sent_at, last)
    :link_failed_in_pause(pause, last) => (pause.began_at, last)
    :handed_over(_) | :nothing_fits(_) | :guest_too_busy(_) => return ""
  }

  if last_try == first_try { return "" }
  "The link was still silent at {last_try}, the last try.\n"
}

fn milliseconds(time: Duration) -> Text { "{(time.float_seconds() * 1000.0).to_fixed(3)}ms" }
