# Notes

## Open questions
- Should a node refuse a majority that contradicts the interval it already trusts? Today it accepts
  one, and its time can step backward, as at the end of `--lie 3-5@3m..5m=+2s`. Refusing would
  resist a passing lie, but a node that had once been fooled could then stay wrong.
- Is it acceptable that liars who take turns within one round count together? With
  `--servers 3 --loss 0 --lie 1@..20ms=2s --lie 2@20ms..1s=2s` a node is fooled, though only one
  server lies at any instant. The node can't tell that from two liars, so rule 6 counts by rounds.
- Should the verdict look between a node's events? Today it names the first event at which a miss
  was seen, which with a long `--poll` can be long after the timeline shows it beginning. Outside
  rule 6's conditions, it can also overlook a miss of a few microseconds that rounding causes
  between two events. Looking between them would take a search of each stretch.

## Rules that must always hold
1. A server gets one vote per round, however often its reply is repeated.
2. A stale reply gets no vote, even after the node restarts.
3. A node accepts a new time only when a majority of all its configured servers agree. Silent
   servers count against it.
4. In holdover, a node's claimed uncertainty never shrinks.
5. A node with no trusted interval says that the time is unknown.
6. A node never claims an interval that misses the true time, so long as most of its servers are
   honest and its clock stays within the drift limit. A server that lies at any time in a round
   isn't honest for that round.

## Other rules
- A node polls as soon as it boots, and then every `--poll` by its own clock, with no retries.
- A round always stays open for the whole of `--wait`. A reply at or after that is stale.
- Intervals that only touch agree on that instant. Exactly half of the servers aren't a majority.
- Rival overlaps aren't chosen between. Once a majority agrees, the node trusts the smallest span
  that covers every time which has a majority, or would have one if the silent servers backed it.
  So the span is wider after a round with losses, and rule 6 needs that. Say that the time is 2, an
  honest server says 0 to 10, a liar says 8 to 20, and the other honest reply is lost. The bare
  overlap, 8 to 10, is wrong, and the node trusts 0 to 20.
- A newly agreed interval replaces the old one, even if it's wider or the two don't overlap. So a
  node's time can step backward, and it recovers from a lying majority at the next honest one.
- A synced node's interval widens between rounds too. Holdover begins when a round fails, and has no
  time limit.
- A crash loses the trusted interval, since a node can't tell how long it was down. Only its count
  of rounds is saved.
- A node's clock has one steady error for the whole run. `--drift` may be above `--drift-limit`, to
  show what then goes wrong.
- An honest server claims a margin from half of `--margin` to all of it, and is right to within
  that. It answers a repeated request again, with a new reading.
- A fault's window includes its start and not its end. An outage beats a lie, and of overlapping
  lies the last one given wins.
- Crashes that overlap or touch count as one, and the node stays down until all of them end. A crash
  that ends as it starts restarts the node at once. Every node boots at time 0, even if a crash then
  takes it straight down.
- A node that's cut off neither sends nor receives, but requests that it had already sent go on. The
  count of lost messages is only those that `--loss` dropped.
