# Reviews

## 2027-01-06, at f32ffa5
Two bugs were found: one is slow, and one refuses a guest that fits. Neither puts the furnace or the copy at risk. Times are on four cores.

### What was tried
- A separate model, written from NOTES.md and the code, agreed with the built program on all of 76,544 generated command lines, in the rounds, silences, outcome, counts and exit code. They had guests of up to 700 pages, every workload, ticks from 1ms to 1s, `--max-pause` within 1us of a page's edge and of the tick, and outages within 1us of a pause's ends.
- Wrong and odd options, `--max-pause` at each page count from 2 to 159 (a looser limit never refused a guest that a tighter one moved), and about 30,000 runs of guests near the link's limit, with and without an outage.
- Guests of up to 1T, a day of `--before`, an hour's wait, and over 2^32 writes. Nothing panicked.

### Bugs
**1. It takes minutes to report that a dead link stayed dead, if the job is `flood`.**
- Input: `--workload flood --memory 4G --cut-link-at 1s --wait-for-link 1h`
- Right answer: the same report, in seconds. The spec asks for cheap dirty tracking, and README.md says that the job's writes in a migration that fails are "counted but not made". Nothing in this report depends on where the hour's writes went. The same hour takes 0.1 s with `--after 1h` in place of the wait, or with `--workload camera`.
- What it did: ran for 114 s and 129 s in two tries, and then printed the right report. It happens at the spec's sizes too: with `--tick 1ms`, the default 256M took 54 s, and 512M took 72 s. At the default size and tick it took 19 s.

**2. A small `historian` guest is given up on, though every tick's pages fit in a pause.**
- Input: `--workload historian --memory 144K --bandwidth 92 --max-throttle 0`
- Right answer: it moves, by rule 6 of NOTES.md. With no throttle and a sound link, every tick makes 200 writes, which fill exactly 25 pages. With the control loop's two that's 27, whose pause of 9.942ms fits. The same guest does move with `--before 1.02s`, or with `--memory 256M`.
- What it did: reported a working set of 27 and a forecast of 9.942ms, and then `Not moved: at a throttle of 0%, the 28 pages left can't cross within a tick of 10ms.` It exited with 1, and does so for 104 of the 300 values of `--before` from 0s to 2.99s. `--workload historian --memory 256K --bandwidth 170 --rate 38400 --max-throttle 0` stays too.
- It's narrow: it was only seen in guests of up to 256K whose pages exactly fill a pause.

### For the owner to decide
These follow NOTES.md or README.md, but could hurt a user.
1. **Should a slightly slower link need over seven times the memory?** `--workload flood --max-throttle 100 --memory 4G` takes 1.1 GiB with `--bandwidth 350`, and 8.2 GiB with `--bandwidth 300`, where both memories are held whole. At 16G the first takes 4.3 GiB. The second was stopped by hand at 14 GiB, on its way to 32, with nothing printed.
2. **Should the rounds that clear an outage's backlog be able to throttle the job?** Only the interrupted round is excused, as the ticket for outages asked. `--workload camera --memory 64M --rate 27000` moves with no throttle. With `--outage 780ms+500ms --wait-for-link 5s` it's throttled by 46%, because the next round clears the backlog too slowly. README.md said that this never happens.
3. **Are three tries enough for a guest that isn't sure to fit?** They can be over in 30ms. `--bandwidth 10 --rate 7500` copies for 15 minutes and then stays, though its job writes nothing in one tick out of four, and the busier `--rate 9000` moves. So a blip can also cost such a guest its move, well within the wait: `--rate 30000 --max-throttle 0` moves, but stays with `--outage 3.05s+3s --wait-for-link 5s`.
4. **Should a refusal name a `--max-pause` that's longer than the tick?** `--max-pause 20ms --bandwidth 3` says that the pages "need a pause of 22.359ms, and the most allowed is 20ms". Raising the limit can't help, since the tick is 10ms.
