// These tests run the real main on a simulated machine.
import server/scenarios { CommandResult, run_command, start_command }

fn with_tool(scene: fn()) { scenarios.run(main, autostart: false, scene) }

// Nothing is left to chance here, so the output can be worked out by hand.
const exact = "--nodes 1 --drift 0 --margin 0s --delay 0s --loss 0 --repeat 0 --late 0"

test "the log has each change of state, and --verbose has the rest" with scenarios {
  with_tool(() => {
    expect run_command("{exact} --servers 1 --duration 20s") == CommandResult {
      stdout: """
        0:00:00.000000  node 1  unknown                             booted, with a clock 0 ppm fast
        0:00:01.000000  node 1  synced   0:00:01.000001 ±0.205ms    majority: 1 of 1 replied
        0:00:20.000000  node 1  synced   0:00:20.000001 ±0.805ms    end of the run

              0:00:00.000000                                0:00:20.000000
           1  ???=========================================================
              = synced   ~ holdover   ? unknown   x down   ! wrong

        node  synced  holdover  unknown  down  crashes  agreed  votes  repeated  stale    widest   typical  wrong
           1   95.0%      0.0%     5.0%  0.0%        0     2/2      2         0      0  ±3.405ms  ±0.205ms   0.0%

        Messages: 4 sent, 0 lost, 0 repeated, 0 held up.
        No node claimed an interval that missed the true time.

        """,
    }

    expect run_command("{exact} --servers 1 --duration 2s -v").stdout.lines()[1..3] == [
      "0:00:00.000000  node 1  unknown                             began round 1",
      "0:00:00.000000  node 1  unknown                             "
        + "server 1's reply to round 1: counted",
    ]
  })
}

// Returns the timeline of a minute's run, in which a column is a second and a round starts
// every 10.
fn timeline_with(faults: Str) -> Text {
  result = run_command("{exact} --duration 1m --poll 10s -q {faults}")
  result.stdout.lines()[1].trim_prefix("   1  ")
}

test "each fault option has its effect" with scenarios {
  with_tool(() => {
    holding_over = "?====================~~~~~~~~~~~~~~~~~~~~==================="
    expect timeline_with("--outage 1-3@15s..35s") == holding_over
    expect timeline_with("--cut 1@15s..35s") == holding_over
    expect timeline_with("--lie 1-2@15s..35s=1s --lie 3@15s..35s=-1s") == holding_over
    expect timeline_with("--outage 1 --lie 2=1s") == "?" + "=".repeat(59)
    expect timeline_with("--lie 1-3@15s..35s=1s") == holding_over.replace("~", "!")
    expect timeline_with("--outage 1-3@15s..35s --crash 1@25s..30s")
      == "?====================~~~~xxxxx???????????==================="
    expect timeline_with("--crash-every 1us --downtime 876000h") == "x".repeat(60)
    expect run_command("{exact} --crash 1@5s..").stdout.lines()[2]
      == "0:00:05.000000  node 1  down                                crashed"
  })
}

test "the timeline shows when a node goes wrong or comes right between polls" with scenarios {
  with_tool(() => {
    // There's one round, and then the interval widens by 1ms a second at each end.
    coasting = "--servers 1 --poll 2m --drift-limit 1000"
    expect timeline_with("{coasting} --lie 1=30.5ms") == "?" + "!".repeat(30) + "=".repeat(29)

    // This clock gains 2ms a second, so its interval catches the true time up and then passes it.
    expect timeline_with("{coasting} --drift 5000 --lie 1=-30ms")
      == "!".repeat(10) + "=".repeat(19) + "!".repeat(31)
  })
}

test "the log keeps the microseconds of an interval that's under a millisecond" with scenarios {
  with_tool(() => {
    // The round closes at 0.9995s, and the node is right to within about 0.2ms.
    log = run_command("{exact} --servers 1 --wait 999.5ms --duration 2s").stdout
    expect log.lines()[1].contains("synced   0:00:00.999501 ±0.204ms")
  })
}

test "the log's columns line up with ten nodes" with scenarios {
  with_tool(() => {
    log = run_command("--nodes 10 --duration 1ms").stdout
    expect log.contains("node  9  unknown") and log.contains("node 10  unknown")
  })
}

test "a run in which a node is wrong says so, and exits with 1" with scenarios {
  with_tool(() => {
    result = run_command("--drift 100000 {each("", "-q", "-v")}")
    expect result.exit_code == 1 and result.stdout.contains("WRONG")
  })
}

test "an option that's out of range is refused" with scenarios {
  with_tool(() => {
    for (arguments, name) in [
      ("--nodes 0", "--nodes"),
      ("--servers 1001", "--servers"),
      ("--loss 100.5", "--loss"),
      ("--repeat -1", "--repeat"),
      ("--late nan", "--late"),
      ("--poll 0s", "--poll"),
      ("--wait 17s", "--wait"),
      ("--delay -1ms", "--delay"),
      ("--duration 876001h", "--duration"),
      ("--crash 4", "--crash"),
      ("--crash 1@2m", "--crash"),
      ("--crash-every 0s", "--crash-every"),
      ("--cut 2-4", "--cut"),
      ("--outage 6", "--outage"),
      ("--lie 6=1s", "--lie"),
      ("--lie 1", "--lie"),
      ("-v -q", "--quiet"),
      ("--drift-limit 500001", "--drift-limit"),
    ] {
      result = run_command(arguments)
      expect result.exit_code == 2 and result.stdout == "" and result.stderr.contains(name)
    }
  })
}

test "a reader that goes away ends the tool with 141" with scenarios {
  with_tool(() => {
    process = start_command("")
    process.close_output()
    expect process.wait_for_exit(1m) == 141
  })
}

test "the table counts a miss that begins between polls" with scenarios {
  with_tool(() => {
    expect run_command("-q --nodes 1 --drift 5000 --poll 5m") == CommandResult {
      exit_code: 1,
      stdout: """
              0:00:00.000000                                0:10:00.000000
           1  ?!!!!!!!!!!!!!!!!!!!!!!!!!!!!!!!!!!!!!!!!!!!!!!!!!!!!!!!!!!!
              = synced   ~ holdover   ? unknown   x down   ! wrong

        node  synced  holdover  unknown  down  crashes  agreed  votes  repeated  stale     widest    typical  wrong
           1   99.8%      0.0%     0.2%  0.0%        0     3/3     13         1      0  ±84.251ms  ±24.265ms  95.6%

        Messages: 30 sent, 2 lost, 1 repeated, 0 held up.
        WRONG: node 1's interval missed the true time, first seen at 0:04:59.392533.

        """,
    }
  })
}

test "three servers that collude move every node" with scenarios {
  with_tool(() => {
    expect run_command("-q --lie 3-5@3m..5m=+2s") == CommandResult {
      exit_code: 1,
      stdout: """
              0:00:00.000000                                0:10:00.000000
           1  ?==================!!!!!!!!!!!!=============================
           2  ?==================~~~!!!!!!!!!==================~~~~=======
           3  ?===~~~============~~~!!!!!!!!!=============================
              = synced   ~ holdover   ? unknown   x down   ! wrong

        node  synced  holdover  unknown  down  crashes  agreed  votes  repeated  stale     widest    typical  wrong
           1   94.5%      5.3%     0.2%  0.0%        0   36/38    164        19      6  ±45.985ms  ±25.946ms  18.7%
           2   86.5%     13.3%     0.2%  0.0%        0   33/38    150        14      4  ±44.856ms  ±28.522ms  13.3%
           3   89.2%     10.7%     0.2%  0.0%        0   34/38    147        11     10  ±45.626ms  ±28.332ms  13.3%

        Messages: 1114 sent, 101 lost, 56 repeated, 20 held up.
        WRONG: node 1's interval missed the true time, first seen at 0:03:12.992088.

        """,
    }
  })
}
