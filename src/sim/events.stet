// What a run reports. These carry the true time, which the nodes never see.
import /src/interval { Interval }
import /src/node { Answer, Step }
import /src/round { Reply, ReplyFate }
import ./oscillator { RateError }

pub type Status = down | up(Answer)

pub type Happening =
  | booted(RateError)
  | crashed
  | woke(Step)
  | received(Reply, ReplyFate)
  | ended  // The run is over. Each node gets one.

// A node's status only changes kind at one of its events. In between, its interval just moves on
// and widens. `node` counts from 0.
pub data Event { time: Int, node: Int, what: Happening, before: Status, after: Status }

// Returns the interval that the node claims, if any.
pub fn Status.span(self) -> Interval? {
  match self {
    :up(:synced(span)) | :up(:holdover(span)) => span
    :up(:unknown) | :down => none
  }
}

pub fn Status.is_wrong_at(self, true_time: Int) -> Bool {
  claim result
    == (self is :up(:synced(span) | :holdover(span))
      and (true_time < span.earliest or true_time > span.latest))

  @span() is some(span) and not span.has(true_time)
}

pub fn Event.is_dispute(self) -> Bool {
  // The claim that a fair run has no dispute would hold of a version that left some out.
  claim result == (@what is :woke(:closed(outcome, _)) and outcome is not :agreed | :no_majority)

  @what is :woke(step) and step.is_dispute()
}

// Says whether the node's interval missed the true time, just before this event or just after.
pub fn Event.is_wrong(self) -> Bool { @before.is_wrong_at(@time) or @after.is_wrong_at(@time) }
