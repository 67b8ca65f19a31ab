// Draws a row for each node, with a column for each equal slice of the run.
import /src/interval { Interval }
import /src/sim/events { Event, Status }
import ./units

const columns = 60

// From best to worst. A column shows the worst that happened in it, so a brief fault isn't hidden.
table Mark | symbol: Str {
  synced   | "="
  holdover | "~"
  unknown  | "?"
  down     | "x"
  wrong    | "!"
}

// `span` is what the node claimed just after its last event, which was at `since`.
type Row { marks: List<Mark>, since: Int = 0, span: Interval? = none }

// The times from `start` up to `end`.
data Stretch { start: Int, end: Int }

pub type Timeline { duration: Int, rows: List<Row> } where duration > 0

pub fn Timeline.new(nodes: Size, duration: Int) -> Timeline {
  Timeline { duration, rows: List.filled(nodes, Row { marks: List.filled(columns, Mark.synced) }) }
}

pub fn Timeline.add(edit self, event: Event) {
  edit row = @rows[event.node]
  passed = Stretch { start: row.since, end: event.time }
  if passed.start < passed.end { row.paint(passed, @duration, mark_of(event.before)) }

  // An interval can be ahead of the true time or behind it, and may be both in turn.
  if row.span is some(first) and event.before.span() is some(last) {
    ahead = passed.missed_part(first.earliest - passed.start, last.earliest - passed.end)
    behind = passed.missed_part(passed.start - first.latest, passed.end - last.latest)
    if ahead is some(part) { row.paint(part, @duration, :wrong) }
    if behind is some(part) { row.paint(part, @duration, :wrong) }
  }

  row.since = event.time
  row.span = event.after.span()
}

// Returns the part in which one end of an interval missed the true time, given by how much it
// missed at the start and at the end. It moves steadily between events, apart from rounding. The
// part is never empty, so that even the briefest miss is drawn.
fn Stretch.missed_part(self, first_miss: Int, last_miss: Int) -> Stretch? {
  if first_miss <= 0 and last_miss <= 0 { return none }
  if first_miss > 0 and last_miss > 0 { return Stretch { ..self, end: max(@end, @start + 1) } }

  // This is when it missed by just one microsecond.
  edge = @start + Int(i128(@end - @start) * (first_miss - 1) / (first_miss - last_miss))
  if first_miss > 0 {
    Stretch { ..self, end: edge + 1 }
  } else {
    Stretch { ..self, start: min(edge, @end - 1) }
  }
}

fn mark_of(status: Status) -> Mark {
  match status {
    :up(:synced(_)) => :synced
    :up(:holdover(_)) => :holdover
    :up(:unknown) => :unknown
    :down => :down
  }
}

// Marks each column that overlaps the stretch.
fn Row.paint(edit self, stretch: Stretch, duration: Int, mark: Mark) {
  for column in stretch.start * columns / duration..(stretch.end * columns).ceil_div(duration) {
    if Int(mark) > Int(@marks[column]) { @marks[column] = mark }
  }
}

pub fn Timeline.text(self) -> Text {
  indent = " ".repeat(6)
  start = units.time_text(0)
  var text = "{indent}{start}{units.time_text(@duration).pad_start(columns - start.size)}\n"
  for index, row in @rows {
    number = "{index + 1}"
    text.add("{number.pad_start(4)}  {row.marks.map(mark => mark.symbol).join("")}\n")
  }

  legend = Mark.all.map(mark => "{mark.symbol} {mark.name}").join("   ")
  "{text}{indent}{legend}\n"
}
