test "a reading is widened by the round trip, on the late side only" {
  reading = Reading { time: 9_000_000, margin: 5000 }
  expect of_reading(reading, sent: 1000, received: 41_000, limit: 200)
    == Estimate { span: Interval { earliest: 8_995_000, latest: 9_045_010 }, as_of: 41_000 }
}

test "an instant reply from an exact server is out by a tick at most" {
  expect of_reading(Reading { time: 7, margin: 0 }, sent: 3, received: 3, limit: 0).span
    == Interval { earliest: 7, latest: 8 }
}

test "coasting moves an interval on, and widens both ends for drift" {
  estimate = Estimate { span: Interval { earliest: 1000, latest: 3000 }, as_of: 500 }
  expect estimate.at(1_000_500, 200) == Interval { earliest: 1_000_798, latest: 1_003_202 }
}

test "a century of holdover on the worst clock doesn't overflow" {
  century = 100 * 365 * 86_400 * 1_000_000
  estimate = Estimate { span: Interval { earliest: 0, latest: 0 }, as_of: 0 }
  expect estimate.at(century, 500_000) == Interval { earliest: -2, latest: 2 * century + 2 }
}
