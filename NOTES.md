# Notes

## Open questions
None.

## Rules that must always hold
1. A server gets one vote per round, however often its reply is repeated.
2. A stale reply gets no vote, even after the node restarts.
3. A node accepts a new time only when a majority of all its configured servers agree. Silent
   servers count against it.
4. In holdover, a node's claimed uncertainty never shrinks.
5. A node with no trusted interval says that the time is unknown.
6. A node never claims an interval that misses the true time, so long as most of its servers are
   honest in every round and its clock stays within the drift limit. Nor does it then refuse or
   step, whatever `--patience` is. A server that lies at any time in a round isn't honest for that
   round, so liars who take turns within one count together.
7. With `--patience`, closing a round never has a node allow a time that its interval had just ruled
   out, except at a logged step. So between steps and crashes, the earliest time that it allows
   never goes back.
8. With `--patience N`, a node never steps until it has refused N offers since it last accepted one.
9. `--patience` changes no poll, message or crash. A seed gives the same ones either way.
10. A node asks a server at most twice in a round, and never once it has that server's vote.
11. Asking again never moves a round's close or the next poll.
12. A run never starts with a scripted fault that begins at or after its end.
13. A node's `wrong` is `0.0%` exactly when its timeline has no `!`, and the verdict is WRONG
    exactly when some node's `wrong` isn't `0.0%`.
14. Crashes that overlap or touch count as one, whether they're scripted or random.

## Other rules
- A node polls as soon as it boots, and then every `--poll` by its own clock.
- With `--retry TIME`, which is above 0s and shorter than `--wait`, a node asks again TIME after a
  round begins, by its own clock. It asks each server that has no vote yet, in order of number.
  - A reply says which request it answers, and its round trip runs from that one. So a reply to the
    first request that comes after the second was sent still counts, but from the round's start.
    Its reading may be that old, and rule 6 needs that. Whichever reply comes first is the vote, and
    the other is `repeated`, even if it's sharper.
  - A reply that arrives just as the node asks again is too late to save its server being asked.
  - A fast clock can skip a microsecond. If it reaches TIME and `--wait` at the same instant, the
    round closes, and nobody is asked again.
  - Only `-v` logs the asking, even for a node that's cut off. If every server has voted, nothing is
    sent or logged, and there's no event for the verdict to look at. A crash drops the asking.
- A round always stays open for the whole of `--wait`. A reply at or after that is stale.
- Votes are compared when the round closes, each widened for drift since it arrived. So replies that
  didn't overlap when they arrived can still agree.
- Intervals that only touch agree on that instant. Exactly half of the servers aren't a majority.
- Rival overlaps aren't chosen between. Once a majority agrees, the node trusts the smallest span
  that covers every time which has a majority, or would have one if the silent servers backed it.
  So the span is wider after a round with losses, and rule 6 needs that. Say that the time is 2, an
  honest server says 0 to 10, a liar says 8 to 20, and the other honest reply is lost. The bare
  overlap, 8 to 10, is wrong, and the node trusts 0 to 20.
- Without `--patience`, a newly agreed interval replaces the old one, even if it's wider or the two
  don't overlap. So a node's time can go backward, and it recovers from a lying majority at the next
  honest one.
- With `--patience N`, that interval is only an *offer*. It's compared as the node would claim it
  when the round closes, with the microsecond or two that a clock's reading adds to each end.
  - A node with no interval takes the offer.
  - If the offer and the node's interval share even one instant, the node is synced, and claims just
    the shared part. Each end goes on widening as it would have in the interval that it came from,
    or in the offer if they tie.
  - Otherwise the node refuses the offer, keeps its interval and is in holdover. If it has already
    refused N since it last accepted one, it steps instead: it takes the whole offer, and is synced.
  - Each node counts its own refusals. Sharing, stepping and crashing clear the count, and a round
    without a majority leaves it alone.
  - So N doesn't limit how long a small lie lasts, since honest offers may go on sharing with it.
- N is a whole number from 0 up. Like any option's number, it has to fit in 64 bits.
- The short log has every refusal and step, with the gap between the two intervals' nearest ends, in
  seconds to six decimals. A step counts as agreed, and a refusal only as closed. The `Disputes:`
  line is printed just when `--patience` is given.
- `typical` is the mean uncertainty just after a round closes, over all the rounds that leave the
  node with an interval. Only the mean is rounded, and upward.
- `wrong` is the share of the run in which the node's interval missed, as the timeline finds it. A
  miss that lasts no time adds nothing to the share, but is drawn, and turns `0.0%` into `<0.1%`.
- The verdict and the log look only at events, so "first seen" can be long after a miss began.
- A synced node's interval widens between rounds too. Holdover begins when a round fails or its
  offer is refused, and has no time limit.
- An interval's two ends widen alike for drift, each by what the slowest clock in the limit needs.
- A crash loses the trusted interval, since a node can't tell how long it was down. Only its count
  of rounds is saved.
- A node's clock has one steady error for the whole run. `--drift` may be above `--drift-limit`, to
  show what then goes wrong.
- An honest server claims a margin from half of `--margin` to all of it, and is right to within
  that. It answers a repeated request again, with a new reading.
- A fault's window includes its start and not its end. An outage beats a lie, and of overlapping
  lies the last one given wins.
- A node stays down until all of the crashes that count as one have ended. A crash that ends as it
  starts restarts the node at once. Every node boots at time 0, even if a crash then takes it
  straight down.
- A node that's cut off neither sends nor receives, but requests that it had already sent go on. The
  count of lost messages is only those that `--loss` dropped.
