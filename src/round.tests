fn open_round() -> Round { Round.new(RoundId(7), servers: 3, sent: 100, deadline: 200) }

fn reply(round: Int, server: Int, time: Int = 5000, attempt: Attempt = :first) -> Reply {
  Reply { round: RoundId(round), attempt, server, reading: Reading { time, margin: 10 } }
}

test "a server's first reply is its only vote" {
  var round = open_round()
  expect round.receive(reply(7, 1), 110, 0) == :counted
  before = round
  expect round.receive(reply(7, 1, time: each(5000, 9999)), 120, 0) == :repeated
  expect round == before and round.replies() == 1
}

test "a reply to another round doesn't use up the server's vote" {
  var round = open_round()
  expect round.receive(reply(each(6, 8), 1), 110, 0) == :stale
  expect round.receive(reply(7, 1), 120, 0) == :counted
}

test "a reply is stale from the deadline on" {
  var round = open_round()
  expect round.receive(reply(7, 0), 199, 0) == :counted
  expect round.receive(reply(7, 1), 200, 0) == :stale
}

test "a server that isn't configured has no vote" {
  var round = open_round()
  expect round.receive(reply(7, each(-1, 3)), 110, 0) == :unknown_server
  expect round == open_round()
}

test "votes that arrived at different times are compared at the same instant" {
  var round = open_round()
  _ = round.receive(reply(7, 0), 110, 0)
  _ = round.receive(reply(7, 2, time: 5050), 160, 0)
  expect round.votes_at(200, 0)
    == [Interval { earliest: 5079, latest: 5112 }, none, Interval { earliest: 5079, latest: 5162 }]
}

test "a round trip runs from the request that the reply answers" {
  var round = open_round()
  round.ask_again(150)
  expect round.receive(reply(7, 0), 160, 0) == :counted
  expect round.receive(reply(7, 1, attempt: :second), 160, 0) == :counted
  expect round.votes[0]?.span == Interval { earliest: 4990, latest: 5071 }
  expect round.votes[1]?.span == Interval { earliest: 4990, latest: 5021 }
}

test "a server that answers both requests gets one vote, whichever answer comes first" {
  var round = open_round()
  round.ask_again(150)
  sooner = each(0, 1)
  expect round.receive(reply(7, 1, attempt: Attempt.all[sooner]), 160, 0) == :counted
  before = round
  expect round.receive(reply(7, 1, attempt: Attempt.all[1 - sooner]), 170, 0) == :repeated
  expect round == before
}

test "a reply to a second request that was never sent has no vote" {
  var round = open_round()
  expect round.receive(reply(7, 1, attempt: :second), 110, 0) == :stale
  expect round == open_round()
}
