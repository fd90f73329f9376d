# Notes
README.md defines the terms, and gives the rules that aren't here.

## Rules that must always hold
These hold however the link comes and goes.
1. At handover, the spare's memory and registers equal the original's exactly.
2. The furnace gets the same commands as it would with no migration, however hard the guest is throttled.
3. Exactly one machine drives the furnace at each tick, and after handover the original never drives again.
4. Every pause begins after one tick, ends strictly before the next, and is no longer than `--max-pause`, even if it's called off.
5. If the pause can't fit, or a wait for the link runs out before handover, the original carries on.
6. Every migration ends. A guest that's sure to fit is moved unless a wait runs out, and over a sound link so is any guest once a round leaves few enough pages for a pause.
7. No silence keeps the job throttled for more than a second, rounded up to whole ticks.
8. Beyond three, no round is excused unless it's at the highest throttle and its forecast fits.

## Other rules
### Rounds
- A round ends on a tick. Each tick's batch has to be acknowledged by the next tick, so latency lowers the link's throughput.
- The *best* round, which others are judged against, is the latest that made progress, raised the throttle or was excused. Each of those starts the count of rounds with no progress afresh. Until there is one, a round is judged against all of memory.
- A harder throttle takes at least a quarter of the job's remaining speed, and more if the working set would still fill over half of a pause.
- The throttle is lifted as soon as the migration ends, whichever machine has the guest. Background work that was lost to it or to a pause isn't made up.
- A guest is *sure to fit* if the most pages that it can write in a tick, at the highest throttle, fit in a pause. That's worked out from the job's rate.
- At the highest throttle, after a round with no progress whose forecast fits, the next leaves out the control loop's state page, which the next tick rewrites anyway. That frees the one place that the guest may need to gain ground. If that round leaves few enough pages, but its pause is put off or called off, the round after it leaves the page out too.
- If the pages left fit but the working set is over an eighth smaller, one more round is run to shorten the pause. That happens only once, and only if the guest is sure to fit, since the chance may not come again.

### The handover
- A pause's 100us are for suspending and resuming, and the rest is the last message's round trip. A control step takes no virtual time.
- The furnace's selector switch is wired apart from the link. The original throws it once the spare has acknowledged the last message, so a spare that has everything, but whose acknowledgment was lost, never drives.

### Silences
- An outage lasts from START, up to but not including START plus LENGTH. Outages may come in any order and overlap, and a length of zero is a wrong option.
- A message is unanswered if the link is down at any moment from its sending until its acknowledgment is due, both included. An outage that touches no message goes unnoticed.
- An unanswered batch counts as not sent: its pages stay dirty, and the pass stays where it was. An unanswered pause is called off when its acknowledgment is due. Its pages stay dirty too, and a new round begins at the next tick.
- A silence runs from the sending of its first unanswered message to that of the first answered one, and *interrupts* the round in which it ends. Each try is the round's next batch, made up from what's dirty by then.
- The last try is the latest that's no more than `--wait-for-link` after the silence began. If it's unanswered the link has failed, and `--after` counts from its sending.
- A round's pages sent and working set count only the ticks whose batch was answered.
- The report has a line for each silence that ended. If a wait runs out, it gives the reason for that silence's first message, and then the time of the last try if that was a later one.

### Options
- An idle job makes no writes whatever `--rate` says, and its rate is reported as 0.
- Reported times, `--outage` and `--cut-link-at` count from the start of the migration. `--before` and `--after` are rounded up to whole ticks.
- If `--max-pause` is given, the report has a line for it under the link's.
- Memory is from 64K to 1T in whole pages, a tick from 1ms to 1s, and latency at most 1s. If the computer refuses the memory that a run needs, the command exits with 102.
- The same options always give the same report.
