// The interval that a node trusts. Its two ends may come from different rounds.
import ./drift { Ticks }
import ./estimate { Estimate }
import ./interval { Interval }

// The earliest time is `early`'s, and the latest is `late`'s. Each end keeps its whole estimate, as
// starting afresh from where it had got to would round its drift up a second time.
pub data Trust { early: Estimate, late: Estimate }

pub fn Trust.of(whole: Estimate) -> Trust { Trust { early: whole, late: whole } }

// The clock's reading when the newer end was learned.
pub spec fn Trust.as_of(self) -> Int { max(@early.as_of, @late.as_of) }

// Says whether it could be `true_now` when a clock that's within the limit reads `now`.
pub spec fn Trust.allows(self, true_now: Int, now: Int, limit: Int) -> Bool {
  @early.allows(true_now, now, limit) and @late.allows(true_now, now, limit)
}

// Returns the interval for when the node's clock reads `now`.
pub fn Trust.at(self, now: Ticks, limit: drift.Limit) -> Interval {
  claim result.earliest == @early.at(now, limit).earliest
  claim result.latest == @late.at(now, limit).latest

  // Every event asks for this, and without patience the ends are always from one round.
  span = @early.at(now, limit)
  if @late == @early { span } else { Interval { ..span, latest: @late.at(now, limit).latest } }
}

// Keeps the tighter of each end, or the offer's if they tie. The two have to share an instant.
pub fn Trust.narrowed_by(self, offer: Estimate, limit: drift.Limit) -> Trust {
  spec now = offer.as_of
  claim result.early.at(now, limit).earliest
    == max(@early.at(now, limit).earliest, offer.at(now, limit).earliest)
  claim result.late.at(now, limit).latest
    == min(@late.at(now, limit).latest, offer.at(now, limit).latest)

  // Each end is still one of the two, so it goes on widening as that one would have.
  claim result.early == @early or result.early == offer
  claim result.late == @late or result.late == offer

  own = @at(offer.as_of, limit)
  offered = offer.at(offer.as_of, limit)
  Trust {
    early: if own.earliest > offered.earliest { @early } else { offer },
    late: if own.latest < offered.latest { @late } else { offer },
  }
}

// Ends that shared an instant when they were put together always make an interval.
pub proof fn ends_never_cross(ends: Trust, limit: drift.Limit, now: Ticks, later: Ticks) {
  require ends.as_of() <= now <= later
  claim if ends.early.at(now, limit).earliest <= ends.late.at(now, limit).latest {
    ends.early.at(later, limit).earliest <= ends.late.at(later, limit).latest
  }
}
