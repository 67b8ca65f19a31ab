// Adds a run's events up into a table with a row for each node, and a verdict.
import unicode
import /src/node { Outcome }
import /src/sim/events { Event, Status }
import /src/sim/network { Traffic }
import ./interlude { Interlude }
import ./units

type Tally {
  synced: Int = 0,
  holdover: Int = 0,
  unknown: Int = 0,
  down: Int = 0,
  wrong: Int = 0,            // This time is also in `synced` or `holdover`.
  has_missed: Bool = false,  // A miss may last no time, so `wrong` doesn't tell.
  crashes: Int = 0,
  agreed: Int = 0,
  refused: Int = 0,
  stepped: Int = 0,
  rounds: Int = 0,
  votes: Int = 0,
  repeated: Int = 0,
  stale: Int = 0,
  widest: Int? = none,
  // The widths that closed rounds left the node with. A long holdover's add up to more than an Int.
  total_width: i128 = 0,
  widths: Int = 0,
}

pub type Summary { tallies: List<Tally>, pub readonly first_wrong: Event? = none }

pub fn Summary.new(nodes: Size) -> Summary { Summary { tallies: List.filled(nodes, Tally {}) } }

pub fn Summary.add(edit self, event: Event, passed: Interlude) {
  if @first_wrong is none and event.is_wrong() { @first_wrong = event }
  @tallies[event.node].add(event, passed)
}

fn Tally.add(edit self, event: Event, passed: Interlude) {
  elapsed = passed.whole.length()
  @wrong += passed.missed.sum(part => part?.length() else 0)
  if event.is_wrong() { @has_missed = true }
  match event.before {
    :up(:synced(_)) => @synced += elapsed
    :up(:holdover(_)) => @holdover += elapsed
    :up(:unknown) => @unknown += elapsed
    :down => @down += elapsed
  }

  // An interval is at its widest just before it's replaced or lost, which is always at an event.
  if event.before.span() is some(span) { @widest = max(span.width(), @widest else 0) }

  match event.what {
    :crashed => @crashes += 1
    :woke(:closed(outcome, _)) => @add_round(outcome, event.after)
    :received(_, :counted) => @votes += 1
    :received(_, :repeated) => @repeated += 1
    :received(_, :stale) => @stale += 1
    :received(_, :unknown_server) => panic("only configured servers are simulated")
    :booted(_) | :woke(_) | :ended => {}
  }
}

fn Tally.add_round(edit self, outcome: Outcome, after: Status) {
  @rounds += 1
  match outcome {
    :agreed => @agreed += 1
    :refused(_) => @refused += 1
    :stepped(_) => {
      @agreed += 1
      @stepped += 1
    }
    :no_majority => {}
  }

  span = after.span() else return
  @total_width += span.width()
  @widths += 1
}

const headings: List<Text> = [
  "node", "synced", "holdover", "unknown", "down", "crashes", "agreed", "votes", "repeated",
  "stale", "widest", "typical", "wrong",
]

fn Tally.row(self, number: Int) -> List<Text> {
  [
    "{number}",
    @share(@synced),
    @share(@holdover),
    @share(@unknown),
    @share(@down),
    "{@crashes}",
    "{@agreed}/{@rounds}",
    "{@votes}",
    "{@repeated}",
    "{@stale}",
    @widest.map(width => units.uncertainty_text(width)) else "-",
    @mean_width().map(width => units.uncertainty_text(width)) else "-",
    @wrong_share(),
  ]
}

// This rounds up, and so does halving it, which comes to the same as rounding just once.
fn Tally.mean_width(self) -> Int? {
  if @widths == 0 { none } else { Int((@total_width + @widths - 1) / @widths) }
}

fn Tally.share(self, time: Int) -> Text {
  total = @synced + @holdover + @unknown + @down
  "{(100.0 * F64(time) / F64(total)).to_fixed(1)}%"
}

// Only a node that never missed gets 0.0%.
fn Tally.wrong_share(self) -> Text {
  share = @share(@wrong)
  if @has_missed and share == "0.0%" { "<0.1%" } else { share }
}

// Call this once the run has ended.
pub fn Summary.text(self, traffic: Traffic, shows_disputes: Bool = false) -> Text {
  var rows: List<List<Text>> = [headings]
  for index, tally in @tallies { rows.push(tally.row(index + 1)) }
  grid = unicode.format_table(rows, List.filled(headings.size, unicode.Align.right))
  messages =
    "{traffic.sent} sent, {traffic.lost} lost, {traffic.repeated} repeated, {traffic.late} held up"
  disputes = if shows_disputes { "{@disputes()}\n" } else { "" }
  "{grid}\nMessages: {messages}.\n{disputes}{@verdict()}\n"
}

fn Summary.disputes(self) -> Text {
  refused = @tallies.sum(tally => tally.refused)
  stepped = @tallies.sum(tally => tally.stepped)
  "Disputes: {refused} refused, {stepped} stepped."
}

fn Summary.verdict(self) -> Text {
  event = @first_wrong else return "No node claimed an interval that missed the true time."
  time = units.time_text(event.time)
  "WRONG: node {event.node + 1}'s interval missed the true time, first seen at {time}."
}
