// clockvote [OPTIONS]
//
// Runs one simulation, and prints what the nodes made of the time.
import cli
import io
import ./options { Options }
import ./report/interlude { Follower }
import ./report/narration
import ./report/summary { Summary }
import ./report/timeline { Timeline }
import ./sim/cluster

// No run gives an all-clear for a scripted fault that it ends too soon to meet.
claim before cluster.run(plan, _) { plan.faults.all_start_before(plan.duration) }

fn main() -> u8 {
  // Console can't say that output was lost, so a print through it would end with 101 and not 3.
  claim Console.print never called and Console.line never called

  chosen = cli.read<Options>("clockvote", prints_help: false) catch e {
    return if e.reason is :help { print_help(e.help) } else { cli.report(e) }
  }

  plan = chosen.plan()
  var follower = Follower.new(plan.nodes)
  var totals = Summary.new(plan.nodes), chart = Timeline.new(plan.nodes, plan.duration)
  io.with_stdout(print => {
    traffic = cluster.run(plan, event => {
      passed = follower.follow(event)
      totals.add(event, passed)
      chart.add(event, passed)
      if not chosen.quiet and (chosen.verbose or narration.is_notable(event)) {
        print("{narration.line(event, plan)}\n")
      }
    })

    if not chosen.quiet { print("\n") }
    print("{chart.text()}\n{totals.text(traffic, shows_disputes: chosen.patience is not none)}")
  }) catch e {
    return report_lost_output(e)
  }

  if totals.first_wrong is none { 0 } else { 1 }
}

fn print_help(lines: [LogLine]) -> u8 {
  io.with_stdout(print => for line in lines { print("{line.unquoted()}\n") }) catch e {
    return report_lost_output(e)
  }

  0
}

fn report_lost_output(e: io.Error) -> u8 {
  io.report(3, "clockvote: the output is incomplete: {e}")
}
