// clockvote [OPTIONS]
//
// Runs one simulation, and prints what the nodes made of the time.
import cli
import io
import ./options { Options }
import ./report/narration
import ./sim/cluster

fn main() -> u8 {
  chosen = cli.read<Options>("clockvote") catch e { return cli.report(e) }
  plan = chosen.plan()
  var was_wrong = false
  io.with_stdout(print => {
    _ = cluster.run(plan, event => {
      if event.is_wrong() { was_wrong = true }
      if chosen.verbose or narration.is_notable(event) {
        print("{narration.line(event, plan.config.servers)}\n")
      }
    })
  }) catch e {
    return io.report(3, "clockvote: the output is incomplete: {e}")
  }

  if was_wrong { 1 } else { 0 }
}
