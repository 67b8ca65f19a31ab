// Takes nodes down and brings them back. Crashes that overlap or touch are one (rule 14 of
// NOTES.md), so a crash's end boots its node only if no other is under way or begins at that
// instant.
//
// Jobs that tie keep the order in which they were added. So at one instant they come like this:
// 1. Each node's first boot, if it's time 0.
// 2. The starts of scripted crashes.
// 3. The ends of scripted crashes.
// 4. All the rest, including the starts and ends of random crashes.
//
// A node's random crashes never touch each other. So the only start that comes after an end which
// it touches is a random one after a scripted one, and `keep_node_down` looks ahead for that.
part of cluster

// The crashes of one node.
type Crashes {
  under_way: Int = 0,
  // The agenda has this time too, but it would be slow to find among the messages in flight.
  next_random_start: Int? = none,
}

fn Crashes.keep_node_down(self, now: Int) -> Bool { @under_way > 0 or @next_random_start == now }

fn Cluster.schedule_crashes(edit self) {
  proved require @now == 0

  for window in @plan.faults.crashes {
    for index in window.first - 1..window.last { @jobs.add(window.start.micros(), :crash(index)) }
  }

  // This is a loop of its own, so that every start goes ahead of every end.
  for window in @plan.faults.crashes {
    end = window.end else continue
    for index in window.first - 1..window.last { @jobs.add(end.micros(), :end_crash(index)) }
  }

  for index in 0..@plan.nodes { @schedule_random_crash(index, up_since: 0) }
}

fn Cluster.schedule_random_crash(edit self, index: Int, up_since: Int) {
  proved require up_since >= @now

  settings = @plan.faults.random_crashes else return
  start = up_since + @crash_rng.between(1, 2 * settings.mean_uptime - 1)
  @crashes[index].next_random_start = start
  @jobs.add(start, :crash_at_random(index))
}

// Messages that are on their way stay in the network, and may reach the node's next life.
fn Cluster.crash(edit self, index: Int) -> Event? {
  claim @is_right(result)

  before = @status(index)
  @crashes[index].under_way += 1
  @machines[index].crash()
  if before is :down { none } else { @event(index, :crashed, before) }
}

fn Cluster.crash_at_random(edit self, index: Int) -> Event? {
  claim @is_right(result)

  settings = @plan.faults.random_crashes else panic("random crashes weren't asked for")
  end = @now + @crash_rng.between(0, settings.longest_downtime)
  @jobs.add(end, :end_crash(index))
  @schedule_random_crash(index, up_since: end)
  @crash(index)
}

fn Cluster.end_crash(edit self, index: Int) -> Event? {
  claim @is_right(result)

  @crashes[index].under_way -= 1
  if @crashes[index].keep_node_down(@now) { none } else { @boot(index) }
}
