# Reviews
The three bugs below have since been fixed, and the owner has settled all six questions. README.md and NOTES.md say what holds today.

## 2027-01-06, at f32ffa5
Two bugs were found: one is slow, and one refuses a guest that fits. Neither puts the furnace or the copy at risk. Times are on four cores.

### What was tried
- A separate model, written from NOTES.md and the code, agreed with the built program on all of 76,544 generated command lines, in the rounds, silences, outcome, counts and exit code. They had guests of up to 700 pages, every workload, ticks from 1ms to 1s, `--max-pause` within 1us of a page's edge and of the tick, and outages within 1us of a pause's ends.
- Wrong and odd options, `--max-pause` at each page count from 2 to 159 (a looser limit never refused a guest that a tighter one moved), and about 30,000 runs of guests near the link's limit, with and without an outage.
- Guests of up to 1T, a day of `--before`, an hour's wait, and over 2^32 writes. Nothing panicked.

### Bugs
**1. It takes minutes to report that a dead link stayed dead, if the job is `flood`.**
- Input: `--workload flood --memory 4G --cut-link-at 1s --wait-for-link 1h`
- Right answer: the same report, in seconds. The spec asks for cheap dirty tracking, and README.md says that the job's writes in a migration that fails are "counted but not made". Nothing in this report depends on where the hour's writes went. The same hour takes 0.1 s with `--after 1h` in place of the wait, or with `--workload camera`.
- What it did: ran for 114 s and 129 s in two tries, and then printed the right report. It happens at the spec's sizes too: with `--tick 1ms`, the default 256M took 54 s, and 512M took 72 s. At the default size and tick it took 19 s.

**2. A small `historian` guest is given up on, though every tick's pages fit in a pause.**
- Input: `--workload historian --memory 144K --bandwidth 92 --max-throttle 0`
- Right answer: it moves, by rule 6 of NOTES.md. With no throttle and a sound link, every tick makes 200 writes, which fill exactly 25 pages. With the control loop's two that's 27, whose pause of 9.942ms fits. The same guest does move with `--before 1.02s`, or with `--memory 256M`.
- What it did: reported a working set of 27 and a forecast of 9.942ms, and then `Not moved: at a throttle of 0%, the 28 pages left can't cross within a tick of 10ms.` It exited with 1, and does so for 104 of the 300 values of `--before` from 0s to 2.99s. `--workload historian --memory 256K --bandwidth 170 --rate 38400 --max-throttle 0` stays too.
- It's narrow: it was only seen in guests of up to 256K whose pages exactly fill a pause.

### For the owner to decide
These follow NOTES.md or README.md, but could hurt a user.
1. **Should a slightly slower link need over seven times the memory?** `--workload flood --max-throttle 100 --memory 4G` takes 1.1 GiB with `--bandwidth 350`, and 8.2 GiB with `--bandwidth 300`, where both memories are held whole. At 16G the first takes 4.3 GiB. The second was stopped by hand at 14 GiB, on its way to 32, with nothing printed.
2. **Should the rounds that clear an outage's backlog be able to throttle the job?** Only the interrupted round is excused, as the ticket for outages asked. `--workload camera --memory 64M --rate 27000` moves with no throttle. With `--outage 780ms+500ms --wait-for-link 5s` it's throttled by 46%, because the next round clears the backlog too slowly. README.md said that this never happens.
3. **Are three tries enough for a guest that isn't sure to fit?** They can be over in 30ms. `--bandwidth 10 --rate 7500` copies for 15 minutes and then stays, though its job writes nothing in one tick out of four, and the busier `--rate 9000` moves. So a blip can also cost such a guest its move, well within the wait: `--rate 30000 --max-throttle 0` moves, but stays with `--outage 3.05s+3s --wait-for-link 5s`.
4. **Should a refusal name a `--max-pause` that's longer than the tick?** `--max-pause 20ms --bandwidth 3` says that the pages "need a pause of 22.359ms, and the most allowed is 20ms". Raising the limit can't help, since the tick is 10ms.

## 2027-01-06, second review, at 519d163
One new bug was found: giving up on a guest can take thousands of rounds and many GiB. It doesn't put the furnace or the copy at risk. The code hasn't changed since the review above, so its findings are still open. Times are on four cores.

### What was tried
The first review's model had small guests, so this one looked at real sizes, above all over slow links.
- About 2,500 generated command lines, with guests of up to 600M, links from 5 Mbit/s, latencies of up to half a tick, and any seed and `--max-throttle`, ranked by time, memory and rounds. Nothing panicked. Fifteen, all `flood` at 15 Mbit/s or less, were stopped after 20 s (see question 2).
- About 10,700 runs that changed only `--max-throttle`. A higher limit never refused a guest that a lower one moved. The extra round to shorten the pause came in 1,022 of them, and never led to a longer pause or a harder throttle.
- A link that blips regularly for up to an hour, and a replay of over 2^31 writes in a guest of 64G.
- Five reports on one, three and four cores, and under valgrind, which has no AVX-512. They were identical.
- The glass's temperature after up to an hour, at ticks from 1ms to 1s. It was within a degree of its target.
- Signals during the replay, which stop it at once, and a full or closed output, which is reported.

### Bugs
**1. A guest that far outruns its link can be copied for thousands of rounds, and take many GiB, before it's given up on.**
- Input: `--workload historian --memory 512M --bandwidth 20 --max-throttle 0`
- Right answer: "Not moved", after a few rounds, in seconds and a few MiB. Round 1 already reports a working set of 27 pages and a forecast of 44.649ms, over a link that carries 5 pages a tick, with no throttle in reserve. The spec says that the original carries on if the pause can't fit, and asks for a few hundred megabytes in seconds. With `--bandwidth 15` or `25`, the same guest is refused after 6 rounds, in under 0.1 s and about 15 MiB.
- What it did: took 45 s and 6.4 GiB, and then printed 6,826 rounds, which last 20 days of virtual time. The pages left only went from 130,443 to 104,912. It then gave up, and exited with 1.
- Twice the size costs four times as much. The default 256M took 3,330 rounds, 11 s and 1.6 GiB. At 1G the run was stopped at 12 GiB, after 81 s, with nothing printed.
- It happens with the default `--max-throttle` too, and there the job suffers. `--workload camera --bandwidth 15` takes 328 rounds, and holds the job at a throttle of 99% for 3.7 hours, though its forecast of 17.845ms can't fit. At 512M or 1G it gives up after 6 rounds. At 4G, with `--bandwidth 15` or `12`, the run was stopped at 12 GiB, after about 76 s, with nothing printed.
- The rounds do follow "at the highest throttle any progress counts" in NOTES.md. It's listed as a bug because plain options can use up the computer's memory and give no answer.

### For the owner to decide
These follow NOTES.md or README.md, but could hurt a user.
1. **Should tiny blips be able to put off a move for as long as they go on?** A round is excused however short its silence was, so a guest that needs throttling gets none if each round has a blip. `--workload camera` moves at 4.09s. Add `--wait-for-link 1s $(seq -f '--outage=%.0fms+1ms' 500 500 3600000)`, a link that's up 99.8% of the time, and it runs 6,414 interrupted rounds with no throttle. It moves at 3601.6s, only once the blips have stopped. A guest that can't fit isn't refused until then either.
2. **Is "in seconds" meant to hold for `flood` over a slow link?** `--workload flood --memory 512M --bandwidth 10` takes 42 s to move with `--max-throttle 100`, and 20 s to say that it stays with `--max-throttle 0`. These have only 3 and 5 rounds, so they aren't the bug above.
