// What the command prints with --retry.
import server/scenarios { CommandResult, run_command }
import /src/main { cells_of, exact, with_tool }

test "a vote that's won by asking again is timed from the second request" with scenarios {
  with_tool(() => {
    cluster = "-v --servers 3 --duration 20s --retry 400ms"
    faults = "--outage 2-3@..200ms"
    expect run_command("{exact} {cluster} {faults}") == CommandResult {
      stdout: """
        0:00:00.000000  node 1  unknown                             booted, with a clock 0 ppm fast
        0:00:00.000000  node 1  unknown                             began round 1
        0:00:00.000000  node 1  unknown                             server 1's reply to round 1: counted
        0:00:00.400000  node 1  unknown                             asked 2 of 3 again in round 1
        0:00:00.400000  node 1  unknown                             server 2's reply to round 1: counted
        0:00:00.400000  node 1  unknown                             server 3's reply to round 1: counted
        0:00:01.000000  node 1  synced   0:00:01.000001 ±0.125ms    majority: 3 of 3 replied
        0:00:16.000000  node 1  synced   0:00:16.000001 ±3.125ms    began round 2
        0:00:16.000000  node 1  synced   0:00:16.000001 ±3.125ms    server 1's reply to round 2: counted
        0:00:16.000000  node 1  synced   0:00:16.000001 ±3.125ms    server 2's reply to round 2: counted
        0:00:16.000000  node 1  synced   0:00:16.000001 ±3.125ms    server 3's reply to round 2: counted
        0:00:17.000000  node 1  synced   0:00:17.000001 ±0.205ms    majority: 3 of 3 replied
        0:00:20.000000  node 1  synced   0:00:20.000001 ±0.805ms    end of the run

              0:00:00.000000                                0:00:20.000000
           1  ???=========================================================
              = synced   ~ holdover   ? unknown   x down   ! wrong

        node  synced  holdover  unknown  down  crashes  agreed  votes  repeated  stale    widest   typical  wrong
           1   95.0%      0.0%     5.0%  0.0%        0     2/2      6         0      0  ±3.325ms  ±0.165ms   0.0%

        Messages: 14 sent, 0 lost, 0 repeated, 0 held up.
        No node claimed an interval that missed the true time.

        """,
    }
  })
}

test "a server that stays silent is only asked twice" with scenarios {
  with_tool(() => {
    cluster = "-v --servers 3 --duration 20s --retry 500ms"
    faults = "--outage 2-3@10s.."
    expect run_command("{exact} {cluster} {faults}") == CommandResult {
      stdout: """
        0:00:00.000000  node 1  unknown                             booted, with a clock 0 ppm fast
        0:00:00.000000  node 1  unknown                             began round 1
        0:00:00.000000  node 1  unknown                             server 1's reply to round 1: counted
        0:00:00.000000  node 1  unknown                             server 2's reply to round 1: counted
        0:00:00.000000  node 1  unknown                             server 3's reply to round 1: counted
        0:00:01.000000  node 1  synced   0:00:01.000001 ±0.205ms    majority: 3 of 3 replied
        0:00:16.000000  node 1  synced   0:00:16.000001 ±3.205ms    began round 2
        0:00:16.000000  node 1  synced   0:00:16.000001 ±3.205ms    server 1's reply to round 2: counted
        0:00:16.500000  node 1  synced   0:00:16.500001 ±3.305ms    asked 2 of 3 again in round 2
        0:00:17.000000  node 1  holdover 0:00:17.000001 ±3.405ms    no majority: 1 of 3 replied
        0:00:20.000000  node 1  holdover 0:00:20.000001 ±4.005ms    end of the run

              0:00:00.000000                                0:00:20.000000
           1  ???================================================~~~~~~~~~
              = synced   ~ holdover   ? unknown   x down   ! wrong

        node  synced  holdover  unknown  down  crashes  agreed  votes  repeated  stale    widest   typical  wrong
           1   80.0%     15.0%     5.0%  0.0%        0     1/2      4         0      0  ±4.005ms  ±1.805ms   0.0%

        Messages: 12 sent, 0 lost, 0 repeated, 0 held up.
        No node claimed an interval that missed the true time.

        """,
    }
  })
}

test "a node that's cut off logs its asking, and sends nothing" with scenarios {
  with_tool(() => {
    cluster = "-v --servers 3 --duration 40s --retry 500ms"
    faults = "--cut 1@10s..16200ms --cut 1@30s.."
    expect run_command("{exact} {cluster} {faults}") == CommandResult {
      stdout: """
        0:00:00.000000  node 1  unknown                             booted, with a clock 0 ppm fast
        0:00:00.000000  node 1  unknown                             began round 1
        0:00:00.000000  node 1  unknown                             server 1's reply to round 1: counted
        0:00:00.000000  node 1  unknown                             server 2's reply to round 1: counted
        0:00:00.000000  node 1  unknown                             server 3's reply to round 1: counted
        0:00:01.000000  node 1  synced   0:00:01.000001 ±0.205ms    majority: 3 of 3 replied
        0:00:16.000000  node 1  synced   0:00:16.000001 ±3.205ms    began round 2
        0:00:16.500000  node 1  synced   0:00:16.500001 ±3.305ms    asked 3 of 3 again in round 2
        0:00:16.500000  node 1  synced   0:00:16.500001 ±3.305ms    server 1's reply to round 2: counted
        0:00:16.500000  node 1  synced   0:00:16.500001 ±3.305ms    server 2's reply to round 2: counted
        0:00:16.500000  node 1  synced   0:00:16.500001 ±3.305ms    server 3's reply to round 2: counted
        0:00:17.000000  node 1  synced   0:00:17.000001 ±0.105ms    majority: 3 of 3 replied
        0:00:32.000000  node 1  synced   0:00:32.000001 ±3.105ms    began round 3
        0:00:32.500000  node 1  synced   0:00:32.500001 ±3.205ms    asked 3 of 3 again in round 3
        0:00:33.000000  node 1  holdover 0:00:33.000001 ±3.305ms    no majority: 0 of 3 replied
        0:00:40.000000  node 1  holdover 0:00:40.000001 ±4.705ms    end of the run

              0:00:00.000000                                0:00:40.000000
           1  ??===============================================~~~~~~~~~~~
              = synced   ~ holdover   ? unknown   x down   ! wrong

        node  synced  holdover  unknown  down  crashes  agreed  votes  repeated  stale    widest   typical  wrong
           1   80.0%     17.5%     2.5%  0.0%        0     2/3      6         0      0  ±4.705ms  ±1.205ms   0.0%

        Messages: 12 sent, 0 lost, 0 repeated, 0 held up.
        No node claimed an interval that missed the true time.

        """,
    }
  })
}

test "a crash drops a round's second asking" with scenarios {
  with_tool(() => {
    cluster = "-v --servers 3 --duration 5s --retry 500ms"
    faults = "--outage 2-3@..600ms --crash 1@200ms..300ms"
    expect run_command("{exact} {cluster} {faults}") == CommandResult {
      stdout: """
        0:00:00.000000  node 1  unknown                             booted, with a clock 0 ppm fast
        0:00:00.000000  node 1  unknown                             began round 1
        0:00:00.000000  node 1  unknown                             server 1's reply to round 1: counted
        0:00:00.200000  node 1  down                                crashed
        0:00:00.300000  node 1  unknown                             booted, with a clock 0 ppm fast
        0:00:00.300000  node 1  unknown                             began round 2
        0:00:00.300000  node 1  unknown                             server 1's reply to round 2: counted
        0:00:00.800000  node 1  unknown                             asked 2 of 3 again in round 2
        0:00:00.800000  node 1  unknown                             server 2's reply to round 2: counted
        0:00:00.800000  node 1  unknown                             server 3's reply to round 2: counted
        0:00:01.300000  node 1  synced   0:00:01.300001 ±0.105ms    majority: 3 of 3 replied
        0:00:05.000000  node 1  synced   0:00:05.000001 ±0.845ms    end of the run

              0:00:00.000000                                0:00:05.000000
           1  ??xx????????????============================================
              = synced   ~ holdover   ? unknown   x down   ! wrong

        node  synced  holdover  unknown  down  crashes  agreed  votes  repeated  stale    widest   typical  wrong
           1   74.0%      0.0%    24.0%  2.0%        1     1/1      4         0      0  ±0.845ms  ±0.105ms   0.0%

        Messages: 12 sent, 0 lost, 0 repeated, 0 held up.
        No node claimed an interval that missed the true time.

        """,
    }
  })
}

test "a second request meets its own moment's lie, and isn't in the short log" with scenarios {
  with_tool(() => {
    cluster = "--servers 3 --duration 40s --retry 250ms --patience 1"
    faults = "--outage 2-3@10s..16100ms --lie 2-3@16200ms..20s=+2s"
    expect run_command("{exact} {cluster} {faults}") == CommandResult {
      stdout: """
        0:00:00.000000  node 1  unknown                             booted, with a clock 0 ppm fast
        0:00:01.000000  node 1  synced   0:00:01.000001 ±0.205ms    majority: 3 of 3 replied
        0:00:17.000000  node 1  holdover 0:00:17.000001 ±3.405ms    refused a majority 1.996440s ahead: 3 of 3 replied
        0:00:33.000000  node 1  synced   0:00:33.000001 ±0.205ms    majority: 3 of 3 replied
        0:00:40.000000  node 1  synced   0:00:40.000001 ±1.605ms    end of the run

              0:00:00.000000                                0:00:40.000000
           1  ??=======================~~~~~~~~~~~~~~~~~~~~~~~~~==========
              = synced   ~ holdover   ? unknown   x down   ! wrong

        node  synced  holdover  unknown  down  crashes  agreed  votes  repeated  stale    widest   typical  wrong
           1   57.5%     40.0%     2.5%  0.0%        0     2/3      9         0      0  ±6.606ms  ±1.272ms   0.0%

        Messages: 20 sent, 0 lost, 0 repeated, 0 held up.
        Disputes: 1 refused, 0 stepped.
        No node claimed an interval that missed the true time.

        """,
    }
  })
}

test "on a lossy day, asking again buys and costs what the README says" with scenarios {
  with_tool(() => {
    for (retry, holdover, sent) in [("", "55.0%", 46_638), ("--retry 500ms", "13.3%", 71_479)] {
      result = run_command("-q --nodes 1 --duration 24h --loss 30 {retry}")
      expect cells_of(result, ["holdover"]) == [holdover]
      expect result.stdout.contains("\n\nMessages: {sent} sent")
    }
  })
}
