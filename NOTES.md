# Notes

## Open questions
None.

## Rules that must always hold
Comments in the code cite these by number.

1. A server gets one vote per round, however often its reply is repeated.
2. A stale reply gets no vote, even after the node restarts. A reply is stale if it answers an
   earlier round, or comes `--wait` or more after its poll.
3. A node accepts a new time only when more than half of all its configured servers agree. Silent
   servers count against it.
4. In holdover, a node's claimed uncertainty never shrinks.
5. A node with no trusted interval says that the time is unknown.
6. A node never claims an interval that misses the true time, so long as most of its servers are
   honest in every round and its clock stays within the drift limit. Nor does it then refuse or
   step, whatever `--patience` is. A server that lies at any time in a round isn't honest for that
   round, so liars who take turns within one count together.
7. With `--patience`, closing a round never has a node allow a time that its interval had just ruled
   out, except at a logged step. So between steps and crashes, the earliest time that it allows
   never goes back.
8. With `--patience N`, a node never steps until it has refused N offers since it last accepted one.
9. A seed gives the same polls, messages and crashes with `--patience` as without it.
10. A node asks a server at most twice in a round, and never once it has that server's vote.
11. Asking again never moves a round's close or the next poll.
12. A run never starts with a scripted fault that begins at or after its end.
13. A node's `wrong` is `0.0%` exactly when its timeline has no `!`, and the verdict is WRONG
    exactly when some node's `wrong` isn't `0.0%`. That goes for a miss that lasts no time too,
    though it adds nothing to the share.
14. Crashes that overlap or touch count as one, whether they're scripted or random, and the node
    stays down until all of them have ended.

## Other rules
These are the ones that neither SPEC.md nor README.md gives.

### Votes and intervals
- Intervals that only touch agree on that instant.
- Rival overlaps aren't chosen between. Once a majority agrees, the node trusts the smallest span
  that covers every time which has a majority, or would have one if the silent servers backed it.
  So the span is wider after a round with losses, and rule 6 needs that. Say that the time is 2, an
  honest server says 0 to 10, a liar says 8 to 20, and the other honest reply is lost. The bare
  overlap, 8 to 10, is wrong, and the node trusts 0 to 20.
- A synced node's interval widens between rounds too. Holdover has no time limit.
- An interval's two ends widen alike for drift, each by what the slowest clock in the limit needs.

### Patience
- N is a whole number from 0 up. Like any option's number, it has to fit in 64 bits.
- An offer is compared as the node would claim it when the round closes, with the microsecond or two
  that a clock's reading adds to each end.
- Each end of a shared part goes on widening as it would have in the interval that it came from, or
  in the offer if they tie.
- A step leaves the node synced, clears its refusals and counts as agreed. A round without a
  majority leaves the refusals alone.

### Asking again
- The silent servers are asked in order of number.
- If a server answers both requests in time, its later reply is `repeated`, even if it's sharper.
- A reply that arrives just as the node asks again is too late to save its server being asked.
- A fast clock can skip a microsecond. If it reaches `--retry` and `--wait` at the same instant, the
  round closes, and nobody is asked again.
- A node that's cut off still logs its asking. If every server has voted, nothing is logged, and
  there's no event for the verdict to look at. A crash drops the asking.

### Clocks, servers and faults
- A node's clock has one steady error for the whole run.
- An honest server claims a margin from half of `--margin` to all of it, and is right to within
  that. It answers a repeated request again, with a new reading.
- A fault's window includes its start and not its end. An outage beats a lie, and of overlapping
  lies the last one given wins.
- A crash loses all but the node's count of rounds, since it can't tell how long it was down.
- A crash that ends as it starts restarts the node at once. Every node boots at time 0, even if a
  crash then takes it straight down.
- A node that's cut off neither sends nor receives, but requests that it had already sent go on.

### Output
- A refusal or a step is logged with the gap between the two intervals' nearest ends, in seconds to
  six decimals. The `Disputes:` line is printed just when `--patience` is given.
- `typical` leaves out the rounds that leave the time unknown. Only the mean is rounded, and upward.
- The count of lost messages is only those that `--loss` dropped.
