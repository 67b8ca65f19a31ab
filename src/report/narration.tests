import random
import /src/interval { Interval }
import /src/sim/events { misses }
import /src/sim/plans

// Reads a number such as 12.345 in millionths.
fn millionths(text: Str) -> Int {
  (whole, some(fraction)) = text.cut('.') else panic("{text} has no point")
  "{whole}{fraction.pad_end(6, '0')}".to_int() else panic("{text} isn't a number")
}

// Reads a time such as 1:02:03.004 in microseconds.
fn read_time(text: Str) -> Int {
  [hours, minutes, seconds] = text.trim_prefix("-").split(':').list() else panic("{text}: no time")
  size = millionths("{hours}.0") * 3600 + millionths("{minutes}.0") * 60 + millionths(seconds)
  if text.starts_with("-") { -size } else { size }
}

fn read_span(middle: Str, uncertainty: Str) -> Interval {
  number = uncertainty.trim_prefix("±")
  reach = if number.strip_suffix("ms") is some(ms) {
    millionths(ms) / 1000
  } else {
    millionths(number.trim_suffix("s"))
  }

  Interval { earliest: read_time(middle) - reach, latest: read_time(middle) + reach }
}

test "a line reads back as the true time, and an interval that covers the node's" (seed: Int) {
  var rng = random.new(seed)
  plan = plans.misled_plan(edit rng)
  for event in plans.events_of(plan) {
    text = line(event, plan)
    words = text.words().list()
    if event.after.span() is some(claimed) {
      shown = read_span(words[4], words[5])
      expect shown.earliest <= claimed.earliest and claimed.latest <= shown.latest

      // It's wider only by the last digit of its uncertainty.
      last_digit = if words[5].ends_with("ms") { 1 } else { 1000 }
      expect shown.width() - claimed.width() < 2 * last_digit
    }

    expect read_time(words[0]) == event.time
  }
}

test "a line warns just when the node missed, and the short log hides no such round" (seed: Int) {
  var rng = random.new(seed), plan = plans.misled_plan(edit rng)
  plan.config.patience = each(none, 1)
  for event in plans.events_of(plan) {
    text = line(event, plan)
    was_wrong = misses(event.before, event.time)
    is_wrong = misses(event.after, event.time)
    expect text.ends_with("  WRONG") == is_wrong
    expect text.ends_with("  WRONG until now") == (was_wrong and not is_wrong)
    if event.what is not :woke(:polled(_) | :asked_again(_, _)) | :received(_, _)
        and (was_wrong or is_wrong) {
      expect is_notable(event)
    }

    if event.is_dispute() { expect is_notable(event) }
    if event.what is :woke(:asked_again(_, _)) { expect not is_notable(event) }
  }
}

expect happening_text(:booted(-7), 5) == "booted, with a clock 7 ppm slow"
expect happening_text(:booted(7), 5) == "booted, with a clock 7 ppm fast"

test "a gap is always in seconds, with six decimals" {
  expect happening_text(:woke(:closed(:refused(3_600_000_050), 2)), 3)
    == "refused a majority 3600.000050s ahead: 2 of 3 replied"
  expect happening_text(:woke(:closed(:stepped(-1), 1)), 1)
    == "stepped to a majority 0.000001s behind: 1 of 1 replied"
}
