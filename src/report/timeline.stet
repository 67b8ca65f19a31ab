// Draws a row for each node, with a column for each equal slice of the run.
import /src/sim/events { Event, Status }
import ./interlude { Interlude }
import ./stretch { Stretch }
import ./units

const columns = 60

// From best to worst. A column shows the worst that happened in it, so a brief fault isn't hidden.
table Mark | symbol: Str {
  synced   | "="
  holdover | "~"
  unknown  | "?"
  down     | "x"
  wrong    | "!"
}

type Row { marks: List<Mark> }

pub type Timeline { duration: Int, rows: List<Row> } where duration > 0

pub fn Timeline.new(nodes: Size, duration: Int) -> Timeline {
  Timeline { duration, rows: List.filled(nodes, Row { marks: List.filled(columns, Mark.synced) }) }
}

pub fn Timeline.add(edit self, event: Event, passed: Interlude) {
  edit row = @rows[event.node]
  if passed.whole.length() > 0 { row.paint(passed.whole, @duration, mark_of(event.before)) }

  // A miss is drawn even if it lasts no time.
  for missed in passed.missed {
    part = missed else continue
    row.paint(Stretch { ..part, end: max(part.end, part.start + 1) }, @duration, :wrong)
  }
}

fn mark_of(status: Status) -> Mark {
  match status {
    :up(:synced(_)) => :synced
    :up(:holdover(_)) => :holdover
    :up(:unknown) => :unknown
    :down => :down
  }
}

// Marks each column that overlaps this part of the run.
fn Row.paint(edit self, part: Stretch, duration: Int, mark: Mark) {
  for column in part.start * columns / duration..(part.end * columns).ceil_div(duration) {
    if Int(mark) > Int(@marks[column]) { @marks[column] = mark }
  }
}

pub fn Timeline.text(self) -> Text {
  indent = " ".repeat(6)
  start = units.time_text(0)
  var text = "{indent}{start}{units.time_text(@duration).pad_start(columns - start.size)}\n"
  for index, row in @rows {
    number = "{index + 1}"
    text.add("{number.pad_start(4)}  {row.marks.map(mark => mark.symbol).join("")}\n")
  }

  legend = Mark.all.map(mark => "{mark.symbol} {mark.name}").join("   ")
  "{text}{indent}{legend}\n"
}
