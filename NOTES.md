# Notes

## Open question
**How wide is the trusted span when some servers are silent?** SPEC.md says that a node "trusts the
span where enough intervals overlap", and leaves rival overlaps to the builder. Trusting only the
bare overlap lets a minority mislead a node. Say that the time is 2, and of three servers an honest
one says 0 to 10, a faulty one says 8 to 20, and the other honest one's reply is lost. Two of three
agree on 8 to 10, which is wrong.

So silent servers count against the new time twice. They don't help it to a majority, and they're
assumed to side with any rival. Once a majority agrees, the node trusts the smallest span that
covers every time which has a majority, or would have one if the silent servers backed it. Above,
that's 0 to 20. When every server replies, only real majorities count. The price is a wider interval
after a round with losses. If the owner wants the bare overlap, `vote.decide` is the place to
change, and rule 6 then holds only when a majority's honest replies all arrive.

## Rules that must always hold
1. A server gets one vote per round, however often its reply is repeated.
2. A stale reply gets no vote, even after the node restarts.
3. A node accepts a new time only when a majority of all its configured servers agree. Silent
   servers count against it.
4. In holdover, a node's claimed uncertainty never shrinks.
5. A node with no trusted interval says that the time is unknown.
6. A node never claims an interval that misses the true time, so long as most of its servers are
   honest and its clock stays within the drift limit.
