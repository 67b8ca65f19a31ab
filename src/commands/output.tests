// The log, the timeline and the table, as the command prints them.
import server/scenarios { CommandResult, run_command }
import /src/main { exact, timeline_with, with_tool }

test "the log has each change of state, and --verbose has the rest" with scenarios {
  with_tool(() => {
    expect run_command("{exact} --servers 1 --duration 20s") == CommandResult {
      stdout: """
        0:00:00.000000  node 1  unknown                             booted, with a clock 0 ppm fast
        0:00:01.000000  node 1  synced   0:00:01.000001 ±0.205ms    majority: 1 of 1 replied
        0:00:20.000000  node 1  synced   0:00:20.000001 ±0.805ms    end of the run

              0:00:00.000000                                0:00:20.000000
           1  ???=========================================================
              = synced   ~ holdover   ? unknown   x down   ! wrong

        node  synced  holdover  unknown  down  crashes  agreed  votes  repeated  stale    widest   typical  wrong
           1   95.0%      0.0%     5.0%  0.0%        0     2/2      2         0      0  ±3.405ms  ±0.205ms   0.0%

        Messages: 4 sent, 0 lost, 0 repeated, 0 held up.
        No node claimed an interval that missed the true time.

        """,
    }

    expect run_command("{exact} --servers 1 --duration 2s -v").stdout.lines()[1..3] == [
      "0:00:00.000000  node 1  unknown                             began round 1",
      "0:00:00.000000  node 1  unknown                             "
        + "server 1's reply to round 1: counted",
    ]
  })
}

test "the log keeps the microseconds of an interval that's under a millisecond" with scenarios {
  with_tool(() => {
    // The round closes at 0.9995s, and the node is right to within about 0.2ms.
    log = run_command("{exact} --servers 1 --wait 999.5ms --duration 2s").stdout
    expect log.lines()[1].contains("synced   0:00:00.999501 ±0.204ms")
  })
}

test "the log's columns line up with ten nodes" with scenarios {
  with_tool(() => {
    log = run_command("--nodes 10 --duration 1ms").stdout
    expect log.contains("node  9  unknown") and log.contains("node 10  unknown")
  })
}

test "the timeline shows when a node goes wrong or comes right between polls" with scenarios {
  with_tool(() => {
    // There's one round, and then the interval widens by 1ms a second at each end.
    coasting = "--servers 1 --poll 2m --drift-limit 1000"
    expect timeline_with("{coasting} --lie 1=30.5ms") == "?" + "!".repeat(30) + "=".repeat(29)

    // This clock gains 2ms a second, so its interval catches the true time up and then passes it.
    expect timeline_with("{coasting} --drift 5000 --lie 1=-30ms")
      == "!".repeat(10) + "=".repeat(19) + "!".repeat(31)
  })
}

test "the table counts a miss that begins between polls" with scenarios {
  with_tool(() => {
    expect run_command("-q --nodes 1 --drift 5000 --poll 5m") == CommandResult {
      exit_code: 1,
      stdout: """
              0:00:00.000000                                0:10:00.000000
           1  ?!!!!!!!!!!!!!!!!!!!!!!!!!!!!!!!!!!!!!!!!!!!!!!!!!!!!!!!!!!!
              = synced   ~ holdover   ? unknown   x down   ! wrong

        node  synced  holdover  unknown  down  crashes  agreed  votes  repeated  stale     widest    typical  wrong
           1   99.8%      0.0%     0.2%  0.0%        0     3/3     13         1      0  ±84.251ms  ±24.265ms  95.6%

        Messages: 30 sent, 2 lost, 1 repeated, 0 held up.
        WRONG: node 1's interval missed the true time, first seen at 0:04:59.392533.

        """,
    }
  })
}

test "the table doesn't clear a node that was an hour out for minutes of a week" with scenarios {
  with_tool(() => {
    expect run_command("-q --nodes 1 --duration 7d --lie 3-5@1h..1h4m=+1h") == CommandResult {
      exit_code: 1,
      stdout: """
              0:00:00.000000                              168:00:00.000000
           1  !~~~~~~~~~~~~~~~~~~~~~~~~~~~~~~~~~~~~~~~~~~~~~~~~~~~~~~~~~~~
              = synced   ~ holdover   ? unknown   x down   ! wrong

        node  synced  holdover  unknown  down  crashes       agreed   votes  repeated  stale      widest    typical  wrong
           1   92.9%      7.1%     0.0%  0.0%        0  35130/37802  148464     13996   6505  ±481.330ms  ±28.189ms  <0.1%

        Messages: 367790 sent, 36715 lost, 16670 repeated, 6962 held up.
        WRONG: node 1's interval missed the true time, first seen at 1:00:16.851710.

        """,
    }
  })
}

test "the table tells a small share from a smaller one, and both from no miss" with scenarios {
  with_tool(() => {
    faults = "--lie 1-5@30s..40s=+2s --crash 2@38s..41s --cut 3@30s..40s"
    expect run_command("{exact} --nodes 3 -q --duration 6h {faults}") == CommandResult {
      exit_code: 1,
      stdout: """
              0:00:00.000000                                6:00:00.000000
           1  !===========================================================
           2  !===========================================================
           3  ?===========================================================
              = synced   ~ holdover   ? unknown   x down   ! wrong

        node  synced  holdover  unknown  down  crashes     agreed  votes  repeated  stale    widest   typical  wrong
           1  100.0%      0.0%     0.0%  0.0%        0  1350/1350   6750         0      0  ±3.405ms  ±0.205ms   0.1%
           2  100.0%      0.0%     0.0%  0.0%        1  1351/1351   6755         0      0  ±3.405ms  ±0.205ms  <0.1%
           3   99.9%      0.1%     0.0%  0.0%        0  1349/1350   6745         0      0  ±6.606ms  ±0.208ms   0.0%

        Messages: 40500 sent, 0 lost, 0 repeated, 0 held up.
        WRONG: node 1's interval missed the true time, first seen at 0:00:33.000000.

        """,
    }
  })
}
