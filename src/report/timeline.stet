// Draws a row for each node, with a column for each equal slice of the run.
import /src/sim/events { Event, Status }
import ./units

const columns = 60

// From best to worst. A column shows the worst that happened in it, so a brief fault isn't hidden.
table Mark | symbol: Str {
  synced   | "="
  holdover | "~"
  unknown  | "?"
  down     | "x"
  wrong    | "!"
}

type Row { marks: List<Mark>, since: Int = 0, was_wrong: Bool = false }

pub type Timeline { duration: Int, rows: List<Row> } where duration > 0

pub fn Timeline.new(nodes: Size, duration: Int) -> Timeline {
  Timeline { duration, rows: List.filled(nodes, Row { marks: List.filled(columns, Mark.synced) }) }
}

pub fn Timeline.add(edit self, event: Event) {
  edit row = @rows[event.node]
  is_wrong = event.before.is_wrong_at(event.time)
  if row.since < event.time {
    row.paint(row.since, event.time, @duration, mark_of(event.before))

    // An interval's ends move steadily between events, so one that missed at both missed
    // throughout. If it only missed at one, that's all that is known.
    if row.was_wrong or is_wrong {
      start = if row.was_wrong { row.since } else { event.time - 1 }
      end = if is_wrong { event.time } else { row.since + 1 }
      row.paint(start, end, @duration, :wrong)
    }
  }

  row.since = event.time
  row.was_wrong = event.after.is_wrong_at(event.time)
}

fn mark_of(status: Status) -> Mark {
  match status {
    :up(:synced(_)) => :synced
    :up(:holdover(_)) => :holdover
    :up(:unknown) => :unknown
    :down => :down
  }
}

// Marks each column that overlaps the time from `start` up to `end`.
fn Row.paint(edit self, start: Int, end: Int, duration: Int, mark: Mark) {
  for column in start * columns / duration..(end * columns).ceil_div(duration) {
    if Int(mark) > Int(@marks[column]) { @marks[column] = mark }
  }
}

pub fn Timeline.text(self) -> Text {
  indent = " ".repeat(6)
  start = units.time_text(0)
  var text = "{indent}{start}{units.time_text(@duration).pad_start(columns - start.size)}\n"
  for index, row in @rows {
    number = "{index + 1}"
    text.add("{number.pad_start(4)}  {row.marks.map(mark => mark.symbol).join("")}\n")
  }

  legend = Mark.all.map(mark => "{mark.symbol} {mark.name}").join("   ")
  "{text}{indent}{legend}\n"
}
