test "a window names who, and optionally when" {
  expect Window.read("2") == Window { first: 2, last: 2 }
  expect Window.read("1-3@2m..5m") == Window { first: 1, last: 3, start: 2m, end: 5m }
  expect Window.read("4@1.5s..") == Window { first: 4, last: 4, start: 1.5s }
  expect Window.read("4@..1h") == Window { first: 4, last: 4, end: 1h }
  expect Window.read("1@5s..5s") == Window { first: 1, last: 1, start: 5s, end: 5s }
}

test "a malformed window is refused" {
  text = each("", "0", "-1", "3-2", "1-", "x", "1@", "1@2m", "1@5m..2m", "1@-1s..", "1@..876001h")
  expect Window.read(text) is none
}

test "a window reads back from its text" (window: Window) {
  expect Window.read("{window}") == window
}
