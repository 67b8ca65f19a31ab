const calm = Conditions { loss: 0.0, repeat: 0.0, late: 0.0, delay: 10, late_delay: 1000 }

// Sends 10,000 messages, and returns the counts and the delay of every copy that arrived.
fn flood(conditions: Conditions) -> (Traffic, List<Int>) {
  var network = Network.new(conditions, random.new(1)), delays = List<Int>()
  for _ in 0..10_000 { delays.append(network.send()) }
  (network.traffic, delays)
}

test "a calm network delivers each message once, within the delay" {
  (traffic, delays) = flood(calm)
  expect traffic == Traffic { sent: 10_000 }
  expect delays.size == 10_000 and delays.min() == 0 and delays.max() == 10
}

test "at 100 percent, a fault hits every message" {
  expect flood(Conditions { ..calm, loss: 100.0 }).1.is_empty()
  expect flood(Conditions { ..calm, repeat: 100.0 }).1.size == 20_000
  expect flood(Conditions { ..calm, late: 100.0 }).1.max() == 1000
}

test "faults come at about their rates, and the counts add up" {
  (traffic, delays) = flood(Conditions { ..calm, loss: 20.0, repeat: 25.0, late: 10.0 })
  expect 1850 < traffic.lost < 2150 and 1850 < traffic.repeated < 2150 and 900 < traffic.late < 1100
  expect delays.size == traffic.sent - traffic.lost + traffic.repeated
}
