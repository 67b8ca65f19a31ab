import /src/interval { Interval }

fn synced(earliest: Int, latest: Int) -> Status { :up(:synced(Interval { earliest, latest })) }

// Returns the row for a node with these times, and its statuses before and after each.
fn drawn(duration: Int, steps: [(Int, Status, Status)]) -> Text {
  var timeline = Timeline.new(1, duration)
  for (time, before, after) in steps {
    timeline.add(Event { time, node: 0, what: :ended, before, after })
  }

  timeline.text().lines()[1].trim_prefix("   1  ")
}

test "a column shows the worst that happened in it" {
  right = synced(0, 600)
  expect drawn(600, [
    (0, :down, :up(:unknown)),
    (20, :up(:unknown), right),
    (45, right, :down),
    (46, :down, right),
    (600, right, right),
  ]) == "??==x" + "=".repeat(55)
}

test "a run that's shorter than the chart still fills it" {
  expect drawn(2, [(1, :down, :up(:unknown)), (2, :up(:unknown), :up(:unknown))])
    == "x".repeat(30) + "?".repeat(30)
}

test "a miss is drawn where it was seen, and between two sightings" {
  right = synced(0, 600)
  wrong = synced(700, 800)
  expect drawn(600, [
    (0, :down, right),
    (30, wrong, right),
    (50, right, wrong),
    (80, wrong, wrong),
    (600, right, right),
  ]) == "==!==!!!!" + "=".repeat(51)
}
