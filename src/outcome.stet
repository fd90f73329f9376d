// What a migration reports: its rounds, its silences and how it ended. All times count from its
// start.
import ./guest { Throttle }
import ./pause { Pause }
import ./policy { Decision }

pub data Round {
  number: Int,
  throttle: Throttle,
  ended_at: Duration,
  sent: Size,
  left: Size,
  working_set: Size,   // How many different pages the guest wrote in a tick, on average.
  forecast: Duration,  // The pause if only the working set were left.
  decision: Decision,
}

// From the sending of the first unanswered message to that of the first answered one.
pub data Silence {
  began_at: Duration,
  ended_at: Duration,
  called_off: Pause? = none,  // If that's what it began with.
}

pub type Outcome =
  | handed_over(Pause)
  | nothing_fits(shortest_pause: Duration)  // Not even the control loop's own pages would fit.
  | guest_too_busy(Round)
  | link_failed_in_round(number: Int, sent_at: Duration, last_try: Duration)
  | link_failed_in_pause(Pause, last_try: Duration)
