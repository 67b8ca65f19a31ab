// The computer that a node runs on: its clock, its disk, and the node's memory while it's up. Here
// `now` is always the true time, and the node only sees what the clock makes of it.
import /src/disk { Disk }
import /src/node { Config, Node, Step }
import /src/round { Reply, Verdict }
import ./events { Status }
import ./oscillator { Oscillator, RateError }

pub type Machine {
  pub readonly clock: Oscillator,
  pub readonly storage: Disk,
  pub readonly running: Node? = none,  // The node's memory, which is none while it's down.
  boots_awaited: Int = 1,  // Crashes may overlap, and the node stays down until the last one ends.
}
  // Not even a crash makes the disk forget a round, or changes the clock's rate.
  claim every method {
    (old @storage).issued.is_prefix_of(@storage.issued) and @clock.error == old @clock.error
  }

pub fn Machine.new(error: RateError) -> Machine {
  claim result.clock.error == error and result.running is none

  Machine { clock: Oscillator { booted_at: 0, error }, storage: Disk.new() }
}

// Returns false if another crash still keeps the node down.
pub fn Machine.boot(edit self, config: Config, now: Int) -> Bool {
  claim if result { @status(now) == :up(:unknown) }

  @boots_awaited -= 1
  if @boots_awaited > 0 { return false }
  @clock.booted_at = now
  @running = Node.boot(config)
  true
}

pub fn Machine.crash(edit self) {
  claim @running is none

  @boots_awaited += 1
  @running = none
}

pub fn Machine.wake(edit self, now: Int) -> Step {
  edit running = @running else return :idle
  running.wake(@clock.read(now), edit @storage)
}

// Returns none if the node is down.
pub fn Machine.receive(edit self, reply: Reply, now: Int) -> Verdict? {
  edit running = @running else return none
  running.receive(reply, @clock.read(now))
}

// Returns the true time at which the node next has something to do.
pub fn Machine.alarm(self) -> Int {
  running = @running else panic("only a running node has an alarm")
  @clock.reaches(running.alarm())
}

pub fn Machine.status(self, now: Int) -> Status {
  running = @running else return :down
  :up(running.time(@clock.read(now)))
}
