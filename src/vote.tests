fn span(earliest: Int, latest: Int) -> Interval? { Interval { earliest, latest } }

test "the span is where a majority overlaps" {
  expect decide([span(0, 10), span(4, 12), span(50, 60)]) == span(4, 10)
  expect decide([span(3, 7)]) == span(3, 7)
}

test "intervals that only touch agree on that instant" {
  expect decide([span(0, 5), span(5, 9)]) == span(5, 5)
  expect decide([span(0, 5), span(6, 9)]) is none
}

test "silent servers count against a majority" {
  expect decide([span(0, 10), span(0, 10), none, none, none]) is none
  expect decide([span(0, 10), span(0, 10), span(0, 10), none, none]) == span(0, 10)
  expect decide([none]) is none
  expect decide([]) is none
}

test "half of the servers aren't a majority" {
  expect decide([span(0, 10), span(0, 10), span(20, 30), span(20, 30)]) is none
  expect decide([span(0, 10), span(0, 10), none, none]) is none
}

test "rival overlaps are both covered" {
  expect decide([span(20, 25), span(0, 30), span(2, 5)]) == span(2, 25)
}

test "a faulty server can't use a lost reply to cut the true time out" {
  // The time is 2. The second server is faulty, and overlaps only the edge of the first.
  expect decide([span(0, 10), span(8, 20), none]) == span(0, 20)
}

test "a far-off minority doesn't widen the span" {
  expect decide([span(0, 9), span(0, 9), span(0, 9), span(900, 999), none]) == span(0, 9)
}

// With so few times, generated votes often tie and overlap.
type SmallTime = Int where -4 <= it <= 4
type SmallVotes = List<(SmallTime, SmallTime)?> where it.size <= 8

test "agrees with trying every instant" (drawn: SmallVotes) {
  votes = drawn.map(pair => if pair is some((a, b)) { span(min(a, b), max(a, b)) } else { none })
  var is_agreed = false, possible = List<Int>()
  for time in -5..=5 {
    var yes = 0, no = 0
    for vote in votes {
      if vote is some(cast) {
        if cast.earliest <= time and time <= cast.latest { yes += 1 } else { no += 1 }
      }
    }

    if yes > votes.size - yes { is_agreed = true }
    if no < votes.size - no { possible.push(time) }
  }

  expected = if is_agreed { span(possible[0], possible[possible.size - 1]) } else { none }
  expect decide(votes) == expected
}
