// At this limit, the allowance is 2 for up to 8 ticks, and then 3.
const limit = 100_000

fn known(earliest: Int, latest: Int, as_of: Ticks) -> Estimate {
  Estimate { span: Interval { earliest, latest }, as_of }
}

test "each end widens as the estimate that it came from does" {
  own = known(100, 200, as_of: 0)
  offer = known(150, 300, as_of: 1)
  narrowed = Trust.of(own).narrowed_by(offer, limit)
  expect narrowed.at(1, limit) == Interval { earliest: 148, latest: 203 }
  now = each(1..40)
  expect narrowed.at(now, limit)
    == Interval { earliest: offer.at(now, limit).earliest, latest: own.at(now, limit).latest }
}

test "a wider offer changes nothing, and a narrower one is taken whole" {
  own = Trust.of(known(100, 200, as_of: 0))
  expect own.narrowed_by(known(100, 202, as_of: 1), limit) == own
  expect own.narrowed_by(known(102, 200, as_of: 1), limit) == Trust.of(known(102, 200, as_of: 1))
}

test "ends that tie go to the offer" {
  own = Trust.of(known(100, 200, as_of: 0))
  offer = known(101, 201, as_of: 1)
  expect own.at(1, limit) == offer.at(1, limit) and own.at(9, limit) != offer.at(9, limit)
  expect own.narrowed_by(offer, limit) == Trust.of(offer)
}
