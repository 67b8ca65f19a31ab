// The command line, and the plan that it describes.
import cli
import ./drift
import ./node { Config, Patience }
import ./sim/cluster { Plan }
import ./sim/faults { Faults, Length, Lie, RandomCrashes, Window }
import ./sim/network { Conditions, Percent }

type Period = Duration where 0s < it <= faults.longest, "has to be above 0s, and at most 100 years"

// Each asking can put nodes * servers messages in flight at once, and those have to fit in memory.
type Count = Int where 1 <= it <= 1000

// Simulates nodes that find the time by a majority vote of unreliable servers.
pub data Options {
  nodes: Count = 3,        // how many nodes keep time
  servers: Count = 5,      // how many servers each node polls
  duration: Period = 10m,  // how much time to simulate
  seed: Int = 1,           // the same seed and options give the same run
  poll: Period = 16s,      // how often a node starts a round
  wait: Period = 1s,       // how long a round stays open
  retry: Period?,          // ask the silent servers once more, this long into a round
  // have a node keep what it knows, and refuse N majorities that contradict it
  patience: Patience?,
  drift_limit: drift.Limit = 200,  // the drift that nodes allow for, in parts per million
  drift: drift.Limit = 100,  // the most that a clock really drifts
  margin: Length = 5ms,  // the widest error margin that a server claims
  delay: Length = 40ms,  // the longest that a message usually takes
  loss: Percent = 10.0,  // the share of messages that are lost
  repeat: Percent = 5.0,  // the share that arrive twice
  late: Percent = 2.0,  // the share that are held up
  late_delay: Length = 30s,  // the longest that those take
  crash: List<Window>,  // keep these nodes down, and then restart them, as in 2@3m..3m10s
  crash_every: Period?,  // crash each node at random, after this long up on average
  downtime: Length = 10s,  // the longest that a random crash lasts
  cut: List<Window>,  // cut these nodes off from the network, as in 1@2m..
  outage: List<Window>,  // keep these servers down, as in 1-3@2m..5m
  lie: List<Lie>,  // make these servers wrong by an offset, as in 4-5@1m..3m=+2s
  verbose: Bool,  // log every poll, reply and round
  quiet: Bool,  // leave out the log
}
  where wait <= poll, "--wait can't be longer than --poll",
    retry is not some(after) or after < wait, "--retry has to be shorter than --wait",
    not (verbose and quiet), "--verbose and --quiet can't both be given",
    crash.all(window => window.last <= nodes), "--crash names a node that isn't there",
    cut.all(window => window.last <= nodes), "--cut names a node that isn't there",
    outage.all(window => window.last <= servers), "--outage names a server that isn't there",
    lie.all(told => told.window.last <= servers), "--lie names a server that isn't there",
    crash.all(window => window.start < duration), "--crash has to start before --duration is up",
    cut.all(window => window.start < duration), "--cut has to start before --duration is up",
    outage.all(window => window.start < duration), "--outage has to start before --duration is up",
    lie.all(told => told.window.start < duration), "--lie has to start before --duration is up"

pub Options is cli.Cli {
  patience as "--patience N",
  drift_limit as "--drift-limit PPM",
  drift as "--drift PPM",
  loss as "--loss PERCENT",
  repeat as "--repeat PERCENT",
  late as "--late PERCENT",
  crash as "--crash WINDOW",
  cut as "--cut WINDOW",
  outage as "--outage WINDOW",
  lie as "--lie WINDOW=OFFSET",
  verbose as "-v --verbose",
  quiet as "-q --quiet"
}

pub fn Options.plan(self) -> Plan {
  // The rules are applied to the numbers that the user gave.
  claim result.config.wait == @wait.micros() and result.config.poll_every == @poll.micros()
  claim result.config.servers == @servers and result.config.drift_limit == @drift_limit
  claim result.config.patience == @patience and result.config.retry == @retry?.micros()
  claim result.drift == @drift and result.faults.lies == @lie

  Plan {
    seed: @seed,
    duration: @duration.micros(),
    nodes: @nodes,
    config: Config {
      servers: @servers,
      drift_limit: @drift_limit,
      poll_every: @poll.micros(),
      wait: @wait.micros(),
      patience: @patience,
      retry: @retry?.micros(),
    },
    drift: @drift,
    margin: @margin.micros(),
    conditions: Conditions {
      loss: @loss,
      repeat: @repeat,
      late: @late,
      delay: @delay.micros(),
      late_delay: @late_delay.micros(),
    },
    faults: Faults {
      crashes: @crash,
      random_crashes: @crash_every.map(mean => RandomCrashes {
        mean_uptime: mean.micros(),
        longest_downtime: @downtime.micros(),
      }),
      cuts: @cut,
      outages: @outage,
      lies: @lie,
    },
  }
}
