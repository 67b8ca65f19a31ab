// Which replies make a majority, as the command shows it.
import server/scenarios { CommandResult, run_command }
import /src/main { cells_of, exact, with_tool }

test "two servers in four aren't a majority, and three are" with scenarios {
  with_tool(() => {
    faults = "--outage 3-4@10s..20s --lie 3-4@30s..40s=+2s --outage 4@40s.."
    expect run_command("{exact} --servers 4 --duration 1m {faults}") == CommandResult {
      stdout: """
        0:00:00.000000  node 1  unknown                             booted, with a clock 0 ppm fast
        0:00:01.000000  node 1  synced   0:00:01.000001 ±0.205ms    majority: 4 of 4 replied
        0:00:17.000000  node 1  holdover 0:00:17.000001 ±3.405ms    no majority: 2 of 4 replied
        0:00:33.000000  node 1  holdover 0:00:33.000001 ±6.606ms    no majority: 4 of 4 replied
        0:00:49.000000  node 1  synced   0:00:49.000001 ±0.205ms    majority: 3 of 4 replied
        0:01:00.000000  node 1  synced   0:01:00.000001 ±2.405ms    end of the run

              0:00:00.000000                                0:01:00.000000
           1  ?================~~~~~~~~~~~~~~~~~~~~~~~~~~~~~~~~===========
              = synced   ~ holdover   ? unknown   x down   ! wrong

        node  synced  holdover  unknown  down  crashes  agreed  votes  repeated  stale    widest   typical  wrong
           1   45.0%     53.3%     1.7%  0.0%        0     2/4     13         0      0  ±9.806ms  ±2.606ms   0.0%

        Messages: 29 sent, 0 lost, 0 repeated, 0 held up.
        No node claimed an interval that missed the true time.

        """,
    }
  })
}

test "replies that touch agree, and those a microsecond apart don't" with scenarios {
  with_tool(() => {
    faults = "--lie 2@..10s=407us --lie 2@10s..=406us"
    expect run_command("{exact} --servers 2 --duration 20s {faults}") == CommandResult {
      exit_code: 1,
      stdout: """
        0:00:00.000000  node 1  unknown                             booted, with a clock 0 ppm fast
        0:00:01.000000  node 1  unknown                             no majority: 2 of 2 replied
        0:00:17.000000  node 1  synced   0:00:17.000204 ±0.002ms    majority: 2 of 2 replied  WRONG
        0:00:20.000000  node 1  synced   0:00:20.000204 ±0.602ms    end of the run

              0:00:00.000000                                0:00:20.000000
           1  ???????????????????????????????????????????????????!!!!=====
              = synced   ~ holdover   ? unknown   x down   ! wrong

        node  synced  holdover  unknown  down  crashes  agreed  votes  repeated  stale    widest   typical  wrong
           1   15.0%      0.0%    85.0%  0.0%        0     1/2      4         0      0  ±0.602ms  ±0.002ms   5.0%

        Messages: 8 sent, 0 lost, 0 repeated, 0 held up.
        WRONG: node 1's interval missed the true time, first seen at 0:00:17.000000.

        """,
    }
  })
}

test "a long round makes servers agree that a short one doesn't" with scenarios {
  with_tool(() => {
    cluster = "-q --nodes 1 --servers 3 --duration 1h --poll 5m --lie 2=150ms --lie 3=300ms"
    headings = ["agreed", "votes", "wrong"]
    expect cells_of(run_command(cluster), headings) == ["0/12", "33", "0.0%"]
    expect cells_of(run_command("{cluster} --wait 5m"), headings) == ["9/12", "33", "60.5%"]
  })
}

test "two replies agree when they're as far apart as the README says" with scenarios {
  with_tool(() => {
    for (settings, near, far) in [
      ("", "400us", "410us"),
      ("--wait 5m", "120ms", "120.1ms"),
      ("--drift-limit 500000", "2s", "2.0001s"),
    ] {
      cluster = "{exact} -q --servers 2 --duration 6m --poll 1h {settings}"
      expect cells_of(run_command("{cluster} --lie 2={near}"), ["agreed"]) == ["1/1"]
      expect cells_of(run_command("{cluster} --lie 2={far}"), ["agreed"]) == ["0/1"]
    }
  })
}
