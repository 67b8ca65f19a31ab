# Reviews

## 2027-01-06, at b3dcb70
Two small bugs. Neither is in a node's rules, and neither makes a node wrong.

### What was tried
- About 25,000 random runs of the built program, with every kind of fault, with and without
  `--retry` and `--patience`, and many only microseconds long, so that events tie. A separate
  checker read each `-v` log. It checked the rhythm, the askings, each reply's fate, the refusals,
  the table's counts and time shares, the verdict and the exit code. On networks with no loss or
  delay it also worked out the votes, the offers and the messages sent.
- Odd and extreme option values, output to a full disk, and all of README.md's examples.
- 1,000 nodes with 1,000 servers (5.5 s a round), a year (12 s), 2,000 outage windows, and
  100-year lengths on the worst clocks. Nothing panicked, and nothing was unduly slow.

### Bugs
1. **A random crash that begins just as a scripted one ends counts as a second crash.**
   - Input: `tmp/main --nodes 1 --duration 1m --crash-every 1m --crash 1@20s..30.603073s`. The end
     is the time of this seed's first random crash, as its log gives it.
   - Right: one crash, with the node down from 20s to 34.002858s. NOTES.md says "Crashes that
     overlap or touch count as one, and the node stays down until all of them end."
   - Seen: the log has `booted` and then `crashed` at 0:00:30.603073, and the table has 2 crashes.
     It takes a tie to the microsecond, so it's rare unless the time is copied from a log.
2. **`--help` exits with 101 if its output can't be written.**
   - Input: `tmp/main --help > /dev/full`.
   - Right: 3, which README.md gives for output that couldn't be written. A run does exit with 3.
   - Seen: 101, and "The program couldn't write its standard output."

### For the owner to decide
These follow the rules in NOTES.md, but could mislead a user.

1. **`--patience N` puts no limit on how long a fooled node stays wrong.** After a small lie,
   honest offers still overlap the node's wrong interval. It shares them, which clears its refusals,
   so it doesn't step. It says `synced`, and grows surer while it's wrong.
   - `tmp/main --nodes 1 --duration 2m --patience 3 --lie 1-5@..30s=+40ms` stays wrong through five
     honest majorities, and disputes none. The default node is right at the first.
   - With `--duration 1h --drift 10 --drift-limit 10`, it's 150 honest majorities, and that 30s lie
     leaves the node wrong for 70.4% of the hour. Without `--patience` it's 0.9%.
   - README.md gave N as the limit, and this review corrects it. Should there be a limit?
2. **The verdict's time can be far later than the miss.** With
   `--nodes 1 --poll 1h --duration 1h --drift 5000 --late 0`, the node is wrong for 99.4% of the
   hour, and the verdict says "first seen at 0:59:52.710391".
3. **Liars who take turns within a round fool a node,** though only one lies at any instant:
   `--servers 3 --loss 0 --lie 1@..20ms=2s --lie 2@20ms..1s=2s`.
4. **A miss of a microsecond or so is poorly reported.** It only matters if margins are that small.
   - With `--seed 5 --nodes 1 --servers 1 --loss 0 --late 0 --repeat 0 --delay 0s --margin 0s
     --drift 2 --drift-limit 0 --wait 1ms --poll 8s --duration 4s`, the node is 1us out for the last
     quarter of the run. The verdict says WRONG, and the `wrong` column says 0.0%.
   - Six of the random runs exited with 1 with no WRONG line in the short log. Only `-v` had one.
