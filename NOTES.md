# Notes

## Open questions
- **What is the moment of handover?** No message over a link that can fail can settle who drives. So the furnace has a selector switch, wired apart from the link, and it listens only to the machine that's selected. Handover is the original throwing that switch, once the spare has acknowledged the last message. A spare that has everything, but whose acknowledgment was lost, never drives.
- **May throttling stop the background work altogether?** By default it doesn't: it takes away at most 99%, and a guest that's still too busy isn't moved. The operator can allow 100%.
- **When "can" a pause fit?** A guest is *sure to fit* if the most pages that it can write in a tick, at the highest throttle allowed, cross in a pause. The migration works that out from the job's rate, as if the operator had declared it. A busier guest may still be lucky, and is moved as soon as a round leaves few enough pages, but it can be given up on when more tries would have worked. `--bandwidth 10 --rate 7500` is given up on, for example, though `--rate 9000` moves. Such guests are within a few percent of the link's limit at 100 Mbit/s and up, and within about a third at 10. More tries would move more of them, and keep the hopeless ones throttled for longer.
- **Do the pages have to be copied in order of time?** The spec calls for copying memory in rounds. If the guest is handed over, every page that's reported as sent is really copied, with the bytes that it had then, but the background job's pages are done a page at a time once the rounds are over. No report can tell the difference. It relies on the job never reading one page to write another.
- **Does a migration that fails have to copy its pages?** It notes which of the job's pages were sent and when, but doesn't work out their bytes, since nothing reads them afterward. No report can tell the difference. Copying them would take two minutes for each hour that a flood had run.

## Rules that must always hold
1. At handover, the spare's memory and registers equal the original's exactly.
2. The furnace gets the same commands as it would with no migration, however hard the guest is throttled.
3. Exactly one machine drives the furnace at each tick, and after handover the original never drives again.
4. The pause begins after one tick and is over before the next, even if the link fails during it.
5. If the pause can't fit, or the link fails before handover, the original carries on.
6. Every migration ends, and one that can fit over a sound link ends in a handover. It can if the guest is sure to fit, or if any round leaves few enough pages for a pause.

## Other rules
- A round is one pass over the dirty pages. It ends on a tick, and fills its last batch from the next pass, so the first round can send more pages than memory has.
- A round is shrinking if it leaves over an eighth fewer pages than the best round at that throttle. If it doesn't, the background job loses at least a quarter of its remaining speed, and more if the working set would still fill over half of a pause.
- At the highest throttle any progress counts, and the migration gives up after three rounds in a row with none. If a guest that's sure to fit has such a round, the next leaves out the control loop's state page, which the next tick rewrites anyway. That frees the one place that it needs to gain ground.
- If the remainder fits but the working set is over an eighth smaller, one more round is run to shorten the pause. That happens only once, and only if the guest is sure to fit, since the chance may not come again.
- If the control loop's own two pages a tick can't cross in a pause, nothing is copied.
- A pause is 100us to suspend and resume, plus the round trip of the last message. It has to end strictly before the next tick. A control step takes no virtual time.
- Each tick's batch has to be acknowledged by the next tick, so latency lowers the link's throughput. One missing acknowledgment ends the migration, with no retry.
- The throttle is lifted as soon as the migration ends, whichever machine has the guest. Background work that was lost to it or to the pause isn't made up.
- An idle job makes no writes whatever `--rate` says, and its rate is reported as 0.
- Reported times, and `--cut-link-at`, count from the start of the migration. `--before` and `--after` are rounded up to whole ticks.
- Memory is from 64K to 1T in whole pages, a tick from 1ms to 1s, and latency at most 1s. If the computer refuses the memory that a run needs, the command exits with 102.
- The same options always give the same report.
