test "a window names who, and optionally when" {
  expect Window.read("2") == Window { first: 2, last: 2 }
  expect Window.read("1-3@2m..5m") == Window { first: 1, last: 3, start: 2m, end: 5m }
  expect Window.read("4@1.5s..") == Window { first: 4, last: 4, start: 1.5s }
  expect Window.read("4@..1h") == Window { first: 4, last: 4, end: 1h }
  expect Window.read("1@5s..5s") == Window { first: 1, last: 1, start: 5s, end: 5s }
}

test "a malformed window is refused" {
  text = each("", "0", "-1", "3-2", "1-", "x", "1@", "1@2m", "1@5m..2m", "1@-1s..", "1@..876001h")
  expect Window.read(text) is none
}

test "a window reads back from its text" (window: Window) {
  expect Window.read("{window}") == window
}

test "a lie is a window and an offset" {
  expect Lie.read("5=-80ms") == Lie { window: Window { first: 5, last: 5 }, offset: -80ms }
  expect Lie.read(each("4-5@1m..=+2s", "4-5@1m..=2s"))
    == Lie { window: Window { first: 4, last: 5, start: 1m }, offset: 2s }
}

test "a malformed lie is refused" {
  expect Lie.read(each("5", "5=", "=2s", "5=2", "5=--2s", "5=-876001h")) is none
}

test "a lie reads back from its text" (lie: Lie) { expect Lie.read("{lie}") == lie }

test "a window includes its start and not its end" {
  window = Window { first: 2, last: 3, start: 10us, end: 20us }
  expect [9, 10, 19, 20].map(now => window.covers(1, now)) == [false, true, true, false]
  expect [0, 1, 2, 3].map(index => window.covers(index, 10)) == [false, true, true, false]
}

test "an outage beats a lie, and a later lie beats an earlier one" {
  faults = Faults {
    outages: [Window { first: 1, last: 1 }],
    lies: [
      Lie { window: Window { first: 1, last: 3 }, offset: 5us },
      Lie { window: Window { first: 3, last: 3 }, offset: -7us },
    ],
  }

  expect [0, 1, 2, 3].map(server => faults.server_offset(server, 0)) == [none, 5, -7, 0]
}
