# Reviews

## 2027-01-06, at b3dcb70
Two small bugs. Neither is in a node's rules, and neither makes a node wrong.

### What was tried
- About 25,000 random runs of the built program, with every kind of fault, with and without
  `--retry` and `--patience`, and many only microseconds long, so that events tie. A separate
  checker read each `-v` log. It checked the rhythm, the askings, each reply's fate, the refusals,
  the table's counts and time shares, the verdict and the exit code. On networks with no loss or
  delay it also worked out the votes, the offers and the messages sent.
- Odd and extreme option values, output to a full disk, and all of README.md's examples.
- 1,000 nodes with 1,000 servers (5.5 s a round), a year (12 s), 2,000 outage windows, and
  100-year lengths on the worst clocks. Nothing panicked, and nothing was unduly slow.

### Bugs
1. **A random crash that begins just as a scripted one ends counts as a second crash.**
   - Input: `tmp/main --nodes 1 --duration 1m --crash-every 1m --crash 1@20s..30.603073s`. The end
     is the time of this seed's first random crash, as its log gives it.
   - Right: one crash, with the node down from 20s to 34.002858s. NOTES.md says "Crashes that
     overlap or touch count as one, and the node stays down until all of them end."
   - Seen: the log has `booted` and then `crashed` at 0:00:30.603073, and the table has 2 crashes.
     It takes a tie to the microsecond, so it's rare unless the time is copied from a log.
2. **`--help` exits with 101 if its output can't be written.**
   - Input: `tmp/main --help > /dev/full`.
   - Right: 3, which README.md gives for output that couldn't be written. A run does exit with 3.
   - Seen: 101, and "The program couldn't write its standard output."

### For the owner to decide
These follow the rules in NOTES.md, but could mislead a user.

1. **`--patience N` puts no limit on how long a fooled node stays wrong.** After a small lie,
   honest offers still overlap the node's wrong interval. It shares them, which clears its refusals,
   so it doesn't step. It says `synced`, and grows surer while it's wrong.
   - `tmp/main --nodes 1 --duration 2m --patience 3 --lie 1-5@..30s=+40ms` stays wrong through five
     honest majorities, and disputes none. The default node is right at the first.
   - With `--duration 1h --drift 10 --drift-limit 10`, it's 150 honest majorities, and that 30s lie
     leaves the node wrong for 70.4% of the hour. Without `--patience` it's 0.9%.
   - README.md gave N as the limit, and this review corrects it. Should there be a limit?
2. **The verdict's time can be far later than the miss.** With
   `--nodes 1 --poll 1h --duration 1h --drift 5000 --late 0`, the node is wrong for 99.4% of the
   hour, and the verdict says "first seen at 0:59:52.710391".
3. **Liars who take turns within a round fool a node,** though only one lies at any instant:
   `--servers 3 --loss 0 --lie 1@..20ms=2s --lie 2@20ms..1s=2s`.
4. **A miss of a microsecond or so is poorly reported.** It only matters if margins are that small.
   - With `--seed 5 --nodes 1 --servers 1 --loss 0 --late 0 --repeat 0 --delay 0s --margin 0s
     --drift 2 --drift-limit 0 --wait 1ms --poll 8s --duration 4s`, the node is 1us out for the last
     quarter of the run. The verdict says WRONG, and the `wrong` column says 0.0%.
   - Six of the random runs exited with 1 with no WRONG line in the short log. Only `-v` had one.

## 2027-01-06, a second review, at 283ed45
No new bug. The two above are still there, since no code has changed.

### What was tried
This looked where the first review didn't.
- 10,000 one-node runs against a separate model that steps through every microsecond, with drifting
  clocks, every scripted fault, `--patience` and `--retry`, on a network with no loss or delay. The
  interval at every close matched exactly, and so did `widest`, `typical` and `Disputes:`. The
  timeline, `wrong` and the exit code matched to within README.md's 3 microseconds.
- 4,000 runs on lossy networks, from microseconds to years long, each beside variants that should
  agree with it: `-q`, `-v` and the short log; twice the duration; and each fault given twice, cut
  into touching halves, or given for one node or server at a time. `--retry` moved no poll or close,
  and `--patience` changed no message or crash.
- The rates of losses, repeats, hold-ups and random crashes, and the spread of the clocks, over
  1,000 nodes. They're what the options ask for.
- About 90 odd spellings of times, windows, lies and other options, and closed or full outputs. Less
  than a microsecond is rounded down in a window or a lie, and refused in a plain time option.
- Time and memory with 1,000 lies, 1,000 crash windows, millions of restarts, and millions of
  messages in flight. The worst were 20 s and 580 MB, and an ordinary year stays under 15 MB.

### For the owner to decide
None of these makes a node wrong while most servers are honest and its clock is within the limit.

1. **Replies that contradict each other can count as a majority.** Votes are widened for drift until
   the round closes, and only then compared. So a longer `--wait` or a higher `--drift-limit` makes
   servers agree that didn't when they replied. Neither README.md nor NOTES.md says so.
   - `tmp/main -q --nodes 1 --servers 3 --duration 1h --poll 5m --lie 2=150ms --lie 3=300ms` agrees
     in 0 of 12 rounds, and says that the time is unknown. With `--wait 5m` it has the same 33
     votes, agrees in 9, and is wrong for 60.5% of the hour.
   - Should votes have to overlap as they arrive, or should NOTES.md give this rule?
2. **A synced node's time can jump back by nearly half a second, with no liar and no warning.**
   NOTES.md allows a wider interval to replace the old one, and the default network is enough.
   - In `tmp/main -v --nodes 1 --duration 24h`, the round that closes at 23:23:41.546921 takes the
     node from ±27.716ms to ±478.130ms, and puts the time that it shows back by 458 ms. Holding over
     would have been 17 times as sharp. The short log has no line for it.
   - That day has 55 rounds that more than double the uncertainty. With `--patience 3` it has none.
3. **`wrong` can say 0.0% for a large miss in a long run,** and not just for the microsecond ones
   above. `tmp/main -q --nodes 1 --duration 7d --lie 3-5@1h..1h4m=+1h` leaves the node an hour out
   for minutes. The verdict and the timeline show it, but the table's 0.0% is also what a node that
   was never wrong gets.
4. **A fault that starts after the run ends is ignored without a word.**
   `tmp/main -q --nodes 1 --lie 1-5@15m..20m=+2s` exits with 0 and says that no node missed the true
   time, since the default run is 10 minutes. A server that isn't there is refused.
5. **An interval's early end widens more than the drift limit calls for.** It gets the slowest
   clock's allowance, though only a fast clock can move it. README.md's "widened only as far as its
   round trip and the drift limit call for" could be read to rule that out.
   - `tmp/main --nodes 1 --margin 0s --delay 0s --loss 0 --late 0 --repeat 0 --drift 0
     --drift-limit 100000 --poll 2h --duration 1h` ends at ±400.001s. Only 3,273 to 4,000 s can have
     passed, which is ±364s. At the default limit the excess is just 7 ms in a day of holdover.
