// Tells a run's story, with a line for an event.
import /src/node { Outcome }
import /src/sim/cluster { Plan }
import /src/sim/events { Event, Happening, Status }
import ./units

// Says whether an event belongs in the short log, which leaves out a synced node's routine.
pub fn is_notable(event: Event) -> Bool {
  match event.what {
    :woke(:closed(:agreed, _)) => event.before is not :up(:synced(_)) or event.is_wrong()
    :woke(:closed(_, _)) | :booted(_) | :crashed | :ended => true
    :woke(:polled(_) | :asked_again(_, _)) | :received(_, _) => false
  }
}

pub fn line(event: Event, plan: Plan) -> Text {
  warning = if event.after.is_wrong_at(event.time) {
    "  WRONG"
  } else if event.before.is_wrong_at(event.time) {
    "  WRONG until now"
  } else {
    ""
  }

  time = units.time_text(event.time)
  number = "{event.node + 1}".pad_start("{plan.nodes}".size)
  status = status_text(event.after).pad_end(34)
  "{time}  node {number}  {status}  {happening_text(event.what, plan.config.servers)}{warning}"
}

fn status_text(status: Status) -> Text {
  match status {
    :down => "down"
    :up(:unknown) => "unknown"
    :up(:synced(span)) => "synced   {units.span_text(span)}"
    :up(:holdover(span)) => "holdover {units.span_text(span)}"
  }
}

fn happening_text(what: Happening, servers: Int) -> Text {
  match what {
    :booted(error) =>
      "booted, with a clock {error.abs()} ppm {if error < 0 { "slow" } else { "fast" }}"
    :crashed => "crashed"
    :woke(:polled(id)) => "began round {Int(id)}"
    :woke(:asked_again(id, asked)) => "asked {asked} of {servers} again in round {Int(id)}"
    :woke(:closed(outcome, replies)) => "{outcome_text(outcome)}: {replies} of {servers} replied"
    :received(reply, fate) =>
      "server {reply.server + 1}'s reply to round {Int(reply.round)}: {fate.name}"
    :ended => "end of the run"
  }
}

fn outcome_text(outcome: Outcome) -> Text {
  match outcome {
    :agreed => "majority"
    :no_majority => "no majority"
    :refused(gap) => "refused a majority {gap_text(gap)}"
    :stepped(gap) => "stepped to a majority {gap_text(gap)}"
  }
}

fn gap_text(gap: Int) -> Text {
  "{units.seconds_text(gap.abs())} {if gap > 0 { "ahead" } else { "behind" }}"
}
