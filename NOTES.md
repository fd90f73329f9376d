# Notes

## Open questions
None.

## Rules that must always hold
These hold however the link comes and goes.
1. At handover, the spare's memory and registers equal the original's exactly.
2. The furnace gets the same commands as it would with no migration, however hard the guest is throttled.
3. Exactly one machine drives the furnace at each tick, and after handover the original never drives again.
4. Every pause begins after one tick and is over before the next, even if it's called off.
5. If the pause can't fit, or a wait for the link runs out before handover, the original carries on.
6. Every migration ends. A guest that's sure to fit is moved unless a wait runs out, and over a sound link so is any guest once a round leaves few enough pages for a pause.
7. No silence keeps the job throttled for more than a second, rounded up to whole ticks.
8. No pause is longer than `--max-pause`, even if it's called off.
9. Beyond three, no round is excused unless it's at the highest throttle and its forecast fits.

## Other rules
### Rounds
- A round is one pass over the dirty pages. It ends on a tick, and fills its last batch from the next pass, so the first round can send more pages than memory has.
- A round is shrinking if it leaves over an eighth fewer pages than the best round at that throttle. If it doesn't, the background job loses at least a quarter of its remaining speed, and more if the working set would still fill over half of a pause.
- By default throttling takes away at most 99%, and a guest that's still too busy isn't moved. The operator can allow 100%.
- A guest is *sure to fit* if the most pages that it can write in a tick, at the highest throttle allowed, cross in a pause. That's worked out from the job's rate. A busier guest is paused as soon as a round leaves few enough pages, but it can be given up on when more tries would have worked.
- A round's forecast *fits* if its working set fits in a pause. At the highest throttle, such a round has made *progress* if it leaves fewer pages than the best, and any other only if it leaves over 1% fewer. A round with no progress leaves the best as it was, and the migration gives up after three in a row.
- After a round with no progress whose forecast fits, the next leaves out the control loop's state page, which the next tick rewrites anyway. That frees the one place that the guest may need to gain ground. If that round leaves few enough pages, but its pause is put off or called off, the round after it leaves the page out too.
- If the remainder fits but the working set is over an eighth smaller, one more round is run to shorten the pause. That happens only once, and only if the guest is sure to fit, since the chance may not come again.
- Each tick's batch has to be acknowledged by the next tick, so latency lowers the link's throughput.
- The throttle is lifted as soon as the migration ends, whichever machine has the guest. Background work that was lost to it or to a pause isn't made up.

### The pause and the handover
- Pages *fit in a pause* if their pause ends before the next tick, and takes no more than `--max-pause`, if that's given. That decides when to pause, how hard to throttle, whether the guest is sure to fit, and whether the control loop's own pages can cross. A round's batches and its forecast don't depend on the option.
- If the control loop's own two pages a tick can't cross in a pause, nothing is copied.
- A pause is 100us to suspend and resume, plus the round trip of the last message. It has to end strictly before the next tick. A control step takes no virtual time.
- A refusal for pages that don't fit names `--max-pause` if it's shorter than a tick, and otherwise the tick.
- The furnace has a selector switch, wired apart from the link, and listens only to the machine that's selected. Handover is the original throwing that switch, once the spare has acknowledged the last message. A spare that has everything, but whose acknowledgment was lost, never drives.
- If the guest is handed over, every page that's reported as sent is really copied, with the bytes that it had then, though the job's pages are done a page at a time once the rounds are over. That relies on the job never reading one page to write another. A migration that fails notes which of the job's pages were sent and when, but doesn't work out their bytes.

### Silences
- `--outage START+LENGTH` takes the link down from START, up to but not including START plus LENGTH. Outages may come in any order and overlap, and a length of zero is a wrong option. `--cut-link-at` is an outage that never ends.
- A message is unanswered if the link is down at any moment from its sending until its acknowledgment is due, both included. An outage that touches no message goes unnoticed.
- An unanswered batch counts as not sent: its pages stay dirty, and the pass stays where it was. An unanswered pause is called off when its acknowledgment is due. Its pages stay dirty too, and a new round begins at the next tick.
- A silence begins when its first unanswered message is sent. After each later tick the original tries the round's next batch, made up from what's dirty by then. The silence ends when the first answered one is sent.
- Each silence has the whole of `--wait-for-link`, which is from 0s, the default, to 1h. The last try is the latest that's no more than that after the silence began. If it's unanswered the link has failed, and `--after` counts from its sending.
- The job keeps its throttle early in a silence, but a tick's work that begins a second or more into it runs at full speed. The throttle returns when the silence ends.
- A round's pages sent and working set count only the ticks whose batch was answered.
- A round in which a silence ended is *interrupted*. If it leaves few enough pages for a pause, it's treated like any other. Otherwise it's *excused* if fewer than three rounds have been, or if it's at the highest throttle and its forecast fits. If it isn't excused, it's judged like any other.
- An excused round is followed by another at the same throttle, what it left becomes the best that later rounds are judged against, and the count of rounds with no progress starts afresh.
- The report has a line for each silence that ended. If a wait runs out, it gives the reason for that silence's first message, and then the time of the last try if that was a later one.

### Options
- An idle job makes no writes whatever `--rate` says, and its rate is reported as 0.
- Reported times, `--outage` and `--cut-link-at` count from the start of the migration. `--before` and `--after` are rounded up to whole ticks.
- `--max-pause` is from 1us to 1s. If it's given, the report has a line for it under the link's. A limit of a tick or more changes nothing else.
- Memory is from 64K to 1T in whole pages, a tick from 1ms to 1s, and latency at most 1s. If the computer refuses the memory that a run needs, the command exits with 102.
- The same options always give the same report.
