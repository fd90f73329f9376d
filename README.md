# furnace-migrate

This command simulates moving a glassworks' furnace controller to a spare computer while it runs, and reports how the move went. The furnace, the two computers and the link between them are all simulated, in virtual time.

The controller gives the furnace a command at every *tick*, which is every 10ms by default, and molten glass can't wait for one. Copying the controller's 256 MiB over a gigabit link takes over two seconds, so stopping it for the copy would leave the furnace without some 200 commands.

So the program copies memory while the controller runs, and then copies again the pages that were written meanwhile. Each of those passes is a *round*. Once the pages that are left can cross between two ticks, it *pauses* the controller, sends them, and throws a switch that *selects* the spare in place of the original computer. That's the *handover*. If it can't be done, the original carries on.

The software that's moved is called the *guest*. It has two parts:
- The *control loop* drives the furnace. It writes only two pages in a tick, and is never slowed.
- The *background job* stands for the computer's other work, and has the rest of memory. If it writes pages too fast for the rounds to catch up, the program *throttles* it, which means that it takes away a percentage of the job's speed.

## Building and running it
Build it with `stet release -o out/furnace-migrate`. This example moves a guest whose background job is a camera:

    $ out/furnace-migrate --workload camera
    Guest: 65,536 pages of 4 KiB, a control tick every 10ms
    Background job: camera, 60,000 writes a second
    Link: 1,000 Mbit/s, 0.1ms each way

    round  ended at  throttle  pages sent  pages left  working set  pause forecast  next
        1    2.200s        0%      65,560      16,363          602        20.066ms  copy again
        2    2.750s        0%      16,390      11,996          602        20.066ms  copy again
        3    3.300s        0%      16,390      12,225          602        20.066ms  not shrinking: throttle
        4    3.850s       76%      16,390       3,757          146         5.094ms  copy again
        5    4.090s       76%       7,069         146          146         5.094ms  pause

    Moved at 4.09s, in a pause of 5.094ms for the last 146 pages.
    At handover the spare's memory and registers equaled the original's.
    The furnace got 609 commands: 509 from the original, then 100 from the spare.
    They match a run with no migration. The glass is at 1448.9 C.
    The background job made 329,070 of its usual 365,400 writes.

It exits with 0 if the controller moved, 1 if the original carries on, and 2 for a wrong option.

## Reading the report
The first lines describe the guest and the link. Then the table has a row for each round:

| Column | What it says |
|-|-|
| ended at | This is when the round ended, counted from the start of the migration. |
| throttle | This much of the job's speed was taken away during the round. |
| pages sent | The round copied this many pages. It fills its last tick's *batch* of pages from the next pass, so the first round can send more than memory has. |
| pages left | The spare still lacked this many pages, because they had been written again. |
| working set | The guest wrote this many different pages in one tick, averaged over the round. No number of rounds can get the pages left much below that. |
| pause forecast | The pause would take this long if only the working set were left. |
| next | This is what the program decided to do next. "Not shrinking" means that the round made no progress. |

In the example, the third round left more pages than the second, so the job was throttled by 76%. That brought the forecast down from 20ms to 5ms, which fits between two ticks, and two rounds later the guest was paused and moved.

The last lines say whether the guest moved, and if it didn't, why. They also say how many commands the furnace got from each computer, that those match a run with no migration, and how many of its usual writes the job made.

## Things to try
`--help` lists the options. `--workload` chooses the background job: `idle` writes nothing, `historian` appends to a log, `database` has a few hot pages and many cold ones, `camera` rewrites frame buffers, and `flood` writes everywhere. These runs were timed on four cores:

| Options | What happens | Real time |
|-|-|-|
| none | A database's 256 MiB move in four rounds, with no throttling | 5 ms |
| `--workload flood` | Even 1% of its writes outrun the link, so it stays | 15 ms |
| `--workload flood --max-throttle 100` | The background job is stopped, and it moves | 60 ms |
| `--cut-link-at 2.472s` | The link fails during the pause, and the original resumes in time | 1 ms |
| `--outage 1s+500ms --wait-for-link 5s` | The link drops for half a second, and the first round goes on from where it was | 5 ms |
| `--bandwidth 5` | Not even the control loop's own pages fit in a pause | 1 ms |
| `--memory 4G` | It moves in six rounds, and the run needs 7 MiB | 40 ms |

## When it throttles, and when it gives up
Pages *fit in a pause* if it would be shorter than a tick, and no longer than any `--max-pause`. A round's forecast *fits* if its working set does.

A round that leaves too many pages is compared with the best round before it. It makes *progress* if it leaves over an eighth fewer pages, and otherwise the job is throttled harder, up to `--max-throttle`. That's 99% by default, and 100% lets the job be stopped altogether.

At that highest throttle, less counts as progress: any gain if the round's forecast fits, and a gain of over 1% if it doesn't. There, three rounds in a row with no progress end the migration.

## Limiting the pause
By default, a pause only has to end before the next tick. If the guest mustn't stand still for that long, `--max-pause`, from 1us to 1s, gives the longest pause to accept. The background job is throttled to get there:

    $ out/furnace-migrate --max-pause 2ms
    ...
        5    2.480s        0%         150         152          152         5.291ms  not shrinking: throttle
        6    2.490s       84%         152          26           26         1.155ms  pause

    Moved at 2.49s, in a pause of 1.155ms for the last 26 pages.

If that isn't enough, the original carries on. The option can only shorten the pause: whatever it allows, a pause still ends before the next tick. So a refusal names the limit if it's shorter than a tick, and otherwise the tick.

## When the link drops
`--outage START+LENGTH` takes the link down for a while, and may be given many times. `--cut-link-at` takes it down for good. A message that goes unanswered begins a *silence*, which by default ends the migration. With `--wait-for-link`, of up to an hour, the original tries again after each tick, and keeps all that was acknowledged. If the message was a pause's, that pause is *called off*, and the guest resumes on the original:

    $ out/furnace-migrate --outage 2.472s+25ms --wait-for-link 1s
    ...
        4    2.470s        0%         591         150          151         5.259ms  pause
        5    2.510s        0%         298         346          149         5.193ms  interrupted: copy again
        6    2.530s        0%         494         148          149         5.193ms  pause

    The link was silent from 2.47s to 2.5s, and a pause was called off.
    Moved at 2.53s, in a pause of 5.160ms for the last 148 pages.

Each silence has the whole wait. A second into one, the background job gets its full speed back until the link answers. A round that a silence interrupts is *excused* if it leaves too many pages: the job isn't throttled harder, and the migration isn't given up. After three of those, such a round is judged like any other, unless it's at the highest throttle and its forecast fits. NOTES.md has the finer rules.

## Limits
- **A large `flood` can need both memories whole.** The slower the link, the more writes there are to replay. `--workload flood --max-throttle 100 --memory 4G` takes 1.1 GiB with `--bandwidth 350`, and 8.2 GiB with `--bandwidth 300`.
- **`flood` is slow over a slow link.** `--workload flood --memory 512M --bandwidth 10` takes about 40 s to move with `--max-throttle 100`, and 10 s to say that it stays with `--max-throttle 0`.
- **An outage's backlog can get the job throttled,** if the rounds after the excused one clear it too slowly. `--workload camera --memory 64M --rate 27000` moves with no throttle, but is throttled by 46% with `--outage 780ms+500ms --wait-for-link 5s`.
- **Three tries can be too few** for a guest that only fits in some of its ticks. `--bandwidth 10 --rate 7500` stays, though the busier `--rate 9000` moves. An outage can cost such a guest its move too: `--rate 30000 --max-throttle 0` moves, but stays with `--outage 3.05s+3s --wait-for-link 5s`.

## How it runs
The rounds only need to know which pages are written, and the background job's writes can be worked out from their numbers. So a run has two parts:
1. **The migration** runs tick by tick on a log of the *dirty* pages, which are those that the spare lacks. The control loop's four pages are written and copied at once. For the job's pages, a journal notes which were sent, and after how many writes.
2. **The replay** takes each of the job's pages through its history, on all cores. It boots the page, makes each write and each copy to the spare in their order, and compares the two. Then it drops the page, so neither memory is usually held whole. This relies on the job never reading one page to write another.

The replay is only run after a handover, and takes time for every write since the guest was booted, including those made while the link was silent. The job's writes after the handover, in a migration that fails, and in the run with no migration are counted but not made, since nothing reads them. While the link is down, the migration doesn't even look up which pages they go to. It catches up when the link is back, and stops early once every page is dirty.

Most runs need a few MiB. To replay them, `database` and `flood` need two bytes or more for each write, and once their writes outnumber memory's words, they hold both memories whole. Short of that, but past two billion writes, each core also holds up to 1/64 of the guest's size. The journal takes about 0.05% of the guest's size, and more with each round. Each tick takes about 35 bytes.

## What's proved
These hold for any guest, link, tick, limit on the pause, outages and wait, barring a panic. Most are claims on `migrate` (src/migration.stet) and `Plant` (src/plant.stet), which `stet prove` checks.

**The copy**
- At handover, the spare's registers and every word of its memory equal the original's.
- The replay gives each page, on both machines, the words that making every write and copy in turn would. It misses none, and repeats or reorders none. Where a single write goes, and what it writes, are only tested.

**The furnace**
- It gets the same commands as with no migration, however hard the guest is throttled and however the migration ends. That they're good commands is only tested.
- It gets one command at each tick, from the selected machine, while the other machine stands still. Once the spare has driven it, the original never does again.

**The pause and the link**
- Every pause begins at a tick and is shorter than one, even if it's called off. Its length is 100us plus the link's time for its pages. A handover's pause copies just as many pages as it reports.
- No pause is longer than `--max-pause`, even if it's called off.
- No tick copies more pages than the link can carry in it. No throttle, applied or reported, is above `--max-throttle`.
- There's no handover unless the link was up from the last message's sending until its acknowledgment was back, and with no handover the original stays selected. Likewise, a batch is only copied if the link was up until its acknowledgment was back.
- The link is only reported as failed if the whole wait ran out, and it was down at some moment between each try and the next tick. The last try is the latest that the wait allows, and the migration ends there.
- Each silence that's reported began with a real outage, within a tick of its start, and ended within the wait, with the link up. That none is left out of the report is only tested.
- While the original waits for an answer, the job has its throttle for one second, rounded up to whole ticks, and none after that. That the throttle comes back afterward is only tested.
- While it waits, it only looks up the pages that the guest wrote at a moment when the link is up.

**How it ends**
- Every migration ends.
- Beyond three, no round is excused unless it's at the highest throttle and its forecast fits.
- A round whose forecast doesn't fit only counts as progress if it leaves over 1% fewer pages than the best.
- It's refused at the start if the control loop's own two pages don't fit in a pause, and only then.
- Unless a wait runs out, the guest moves if the most pages that it can write in a tick, at the highest throttle, fit in a pause.
- Over a link that stays up, the guest also moves if any round leaves few enough pages for a pause.

The last two are proved for the program's own counts of pages, and a count that's too high could keep a guest from moving. A tick's count is proved to be at most the control loop's two pages and one for each write. Beyond that, the counts are only tested. The one for `historian` can be a page too high, and it's only tested that such a guest still moves over a sound link, if the pages that it really writes in each tick fit.

The proofs stop at what `migrate` is given and returns, and at the two comparisons below. Passing it the options and making the report from its results are only tested, and so is that a run doesn't panic.

## What's checked on every run
If there's a handover, the command compares the two machines, word for word, as they were at that moment. However the migration ended, it then runs the furnace again with no migration, and compares every command. It panics if anything differs. Both comparisons are proved to pass, so they only guard against a fault in the compiler or the computer.

## What's only tested
`stet test --scripts` runs the tests, which cover these things that the proofs leave out:
- The report's numbers, and every byte of both memories when the migration ends, equal those of a plain version that makes each write and copy as it happens (test/plain.stet). The tests try that on generated guests of up to about 600 pages, with and without outages and a limit on the pause, and test/real_size.stet on each workload at 65,536.
- Which rounds count as interrupted. Given that, it's proved which of them are excused, and that those never raise the throttle or give up.
- That progress takes over an eighth below the highest throttle, and that giving up takes just three rounds with none.
- Whether a refusal names the limit or the tick.
- The working set, the forecast, each round's counts of pages sent and left, how hard to throttle, how many writes that leaves the job, and that the throttle is lifted afterward.
- The furnace's physics, and that the controller holds its temperature.
- The speed, though test/run.sh only notices a run that takes over 20 s, and the memory that a guest of 64 GiB takes (slow/large_guest.sh, which is run by hand).

## Where the code is
- src/main.stet reads the options, src/simulation.stet runs them, and src/report.stet words the report. The tests of whole reports are in src/command/, by subject.
- src/migration.stet has the loop of rounds and the main claims, whose words are defined in src/migration_terms.stet. It sends pages through src/transfer.stet, and asks src/policy.stet what to do after each round.
- src/plant.stet wires the furnace to the two computers, and src/replay.stet makes and compares their memories.
