// Decides the fate of each message. Requests and replies are treated alike.
import random

pub type Percent = F64 where 0.0 <= it <= 100.0, "has to be from 0 to 100"

pub data Conditions {
  loss: Percent,
  repeat: Percent,  // Of the messages that aren't lost, those that arrive twice.
  late: Percent,    // The copies that may take up to `late_delay`.
  delay: Int,       // The longest that any other copy takes.
  late_delay: Int,
}

pub data Traffic { sent: Int = 0, lost: Int = 0, repeated: Int = 0, late: Int = 0 }

pub type Network { conditions: Conditions, rng: random.Rng, pub readonly traffic: Traffic }

pub fn Network.new(conditions: Conditions, take rng: random.Rng) -> Network {
  Network { conditions, rng, traffic: Traffic {} }
}

// Returns the delay of each copy of a message that will arrive.
pub fn Network.send(edit self) -> List<Int> {
  claim every delay in result { delay >= 0 }

  @traffic.sent += 1
  if @happens(@conditions.loss) {
    @traffic.lost += 1
    return []
  }

  if not @happens(@conditions.repeat) { return [@draw_delay()] }
  @traffic.repeated += 1
  [@draw_delay(), @draw_delay()]
}

fn Network.draw_delay(edit self) -> Int {
  if not @happens(@conditions.late) { return @rng.between(0, @conditions.delay) }
  @traffic.late += 1
  @rng.between(0, @conditions.late_delay)
}

fn Network.happens(edit self, chance: Percent) -> Bool { @rng.chance(chance / 100.0) }
