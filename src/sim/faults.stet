// The faults that a user can script, and how they're written on the command line.
import time

// A century keeps every sum of times well inside an Int.
pub const longest = 876_000h

pub type Length = Duration where 0s <= it <= longest, "has to be from 0s to 100 years"

// Some nodes or servers, for a stretch of the run, as in `1-3@2m..5m`. They're numbered from 1, as
// the user sees them. The stretch includes its start and not its end.
pub data Window { first: Int, last: Int, start: Length = 0s, end: Length? = none }
  where 1 <= first <= last, start <= (end else start)

Window is Shown {
  fn text(self) -> Text {
    end = if @end is some(at) { time.format_duration(at) } else { "" }
    "{@first}-{@last}@{time.format_duration(@start)}..{end}"
  }
}

pub Window is FromText {
  misfit = "has to be WHO or WHO@START..END, such as 2, 1-3@2m..5m or 4@90s.."

  fn read(text: Str) -> Window? {
    (who, stretch) = text.cut('@')
    (low, high) = who.cut('-')
    first = try low.to_int()
    last = try (high else low).to_int()
    (start_text, some(end_text)) = (stretch else "..").cut_text("..") else return none
    start = if start_text.is_empty() { 0s } else { try read_length(start_text) }
    end: Length? = if end_text.is_empty() { none } else { try read_length(end_text) }
    if not (1 <= first <= last) or start > (end else start) { return none }
    Window { first, last, start, end }
  }
}

fn read_length(text: Str) -> Length? { Length.of(try time.parse_duration(text)) }

// `index` counts from 0.
pub fn Window.covers(self, index: Int, now: Int) -> Bool {
  @first <= index + 1 <= @last
    and @start.micros() <= now
    and (@end is not some(end) or now < end.micros())
}

// Servers that add `offset` to their readings and claim their usual margin, as in `4-5@1m..=+2s`.
pub data Lie { window: Window, offset: Duration } where -longest <= offset <= longest

Lie is Shown {
  fn text(self) -> Text { "{@window}={time.format_duration(@offset)}" }
}

pub Lie is FromText {
  misfit = "has to be WINDOW=OFFSET, such as 5=-80ms or 4-5@1m..3m=+2s"

  fn read(text: Str) -> Lie? {
    (window, some(offset)) = text.cut('=') else return none
    if offset.strip_prefix("-") is some(behind) {
      return Lie { window: try Window.read(window), offset: -(try read_length(behind)) }
    }

    Lie { window: try Window.read(window), offset: try read_length(offset.trim_prefix("+")) }
  }
}

// Each node is up for `mean_uptime` on average, and then down for as long as `longest_downtime`.
pub data RandomCrashes { mean_uptime: Int, longest_downtime: Int } where mean_uptime > 0

pub data Faults {
  crashes: List<Window> = [],
  random_crashes: RandomCrashes? = none,
  cuts: List<Window> = [],     // Nodes that can neither send nor receive.
  outages: List<Window> = [],  // Servers that ignore requests.
  lies: List<Lie> = [],
}

pub spec fn Faults.all_start_before(self, end: Int) -> Bool {
  every window in @crashes { window.start.micros() < end }
    and every window in @cuts { window.start.micros() < end }
    and every window in @outages { window.start.micros() < end }
    and every lie in @lies { lie.window.start.micros() < end }
}

pub fn Faults.is_cut_off(self, node: Int, now: Int) -> Bool {
  @cuts.any(window => window.covers(node, now))
}

// Says whether a lie's window has this server, which counts from 0, at this time.
pub spec fn Faults.is_lying(self, server: Int, now: Int) -> Bool {
  any lie in @lies {
    lie.window.first - 1 <= server < lie.window.last
      and now >= lie.window.start.micros()
      and not (lie.window.end is some(end) and now >= end.micros())
  }
}

pub spec fn Faults.never_lies(self, server: Int) -> Bool {
  every lie in @lies { not (lie.window.first - 1 <= server < lie.window.last) }
}

// Returns what a server adds to its reading, or none if it's down. Of several lies, the last wins.
pub fn Faults.server_offset(self, server: Int, now: Int) -> Int? {
  claim result is none or result == 0 or @is_lying(server, now)

  if @outages.any(window => window.covers(server, now)) { return none }
  lie = @lies.last_where(lie => lie.window.covers(server, now)) else return 0
  lie.offset.micros()
}
