# Notes

## Open questions
- **What is the moment of handover?** No message over a link that can fail can settle who drives. So the furnace has a selector switch, wired apart from the link, and it listens only to the machine that's selected. Handover is the original throwing that switch, once the spare has acknowledged the last message. A spare that has everything, but whose acknowledgment was lost, never drives.
- **May throttling stop the background work altogether?** By default it doesn't: it takes away at most 99%, and a guest that's still too busy isn't moved. The operator can allow 100%.

## Rules that must always hold
1. At handover, the spare's memory and registers equal the original's exactly.
2. The furnace gets the same commands as it would with no migration, however hard the guest is throttled.
3. Exactly one machine drives the furnace at each tick, and after handover the original never drives again.
4. The pause begins after one tick and is over before the next, even if the link fails during it.
5. If the pause can't fit, or the link fails before handover, the original carries on.
6. Every migration ends, and one that can fit over a sound link ends in a handover.
