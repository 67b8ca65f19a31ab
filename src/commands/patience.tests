// What the command prints with --patience.
import server/scenarios { CommandResult, run_command }
import /src/main { exact, with_tool }

test "three servers that collude move every node" with scenarios {
  with_tool(() => {
    expect run_command("-q --lie 3-5@3m..5m=+2s") == CommandResult {
      exit_code: 1,
      stdout: """
              0:00:00.000000                                0:10:00.000000
           1  ?==================!!!!!!!!!!!!=============================
           2  ?==================~~~!!!!!!!!!==================~~~~=======
           3  ?===~~~============~~~!!!!!!!!!=============================
              = synced   ~ holdover   ? unknown   x down   ! wrong

        node  synced  holdover  unknown  down  crashes  agreed  votes  repeated  stale     widest    typical  wrong
           1   94.5%      5.3%     0.2%  0.0%        0   36/38    164        19      6  ±45.985ms  ±25.946ms  18.7%
           2   86.5%     13.3%     0.2%  0.0%        0   33/38    150        14      4  ±44.856ms  ±28.522ms  13.3%
           3   89.2%     10.7%     0.2%  0.0%        0   34/38    147        11     10  ±45.626ms  ±28.332ms  13.3%

        Messages: 1114 sent, 101 lost, 56 repeated, 20 held up.
        WRONG: node 1's interval missed the true time, first seen at 0:03:12.992088.

        """,
    }
  })
}

test "patient nodes sit the same collusion out" with scenarios {
  with_tool(() => {
    expect run_command("-q --patience 10 --lie 3-5@3m..5m=+2s") == CommandResult {
      stdout: """
              0:00:00.000000                                0:10:00.000000
           1  ?==================~~~~~~~~~~~~=============================
           2  ?==================~~~~~~~~~~~~==================~~~~=======
           3  ?===~~~============~~~~~~~~~~~~=============================
              = synced   ~ holdover   ? unknown   x down   ! wrong

        node  synced  holdover  unknown  down  crashes  agreed  votes  repeated  stale     widest    typical  wrong
           1   81.2%     18.7%     0.2%  0.0%        0   31/38    164        19      6  ±55.262ms  ±25.711ms   0.0%
           2   75.8%     24.0%     0.2%  0.0%        0   29/38    150        14      4  ±51.138ms  ±26.651ms   0.0%
           3   78.5%     21.3%     0.2%  0.0%        0   30/38    147        11     10  ±49.563ms  ±25.651ms   0.0%

        Messages: 1114 sent, 101 lost, 56 repeated, 20 held up.
        Disputes: 13 refused, 0 stepped.
        No node claimed an interval that missed the true time.

        """,
    }
  })
}

test "a patient node keeps one end of its interval, and takes the other" with scenarios {
  with_tool(() => {
    cluster = "--patience 3 -v --servers 3 --duration 5s --poll 1s --drift-limit 5000"
    faults = "--lie 3@1s..2s=+9ms --outage 2@1s..2s --outage 2-3@2s..3s"
    expect run_command("{exact} {cluster} {faults}") == CommandResult {
      stdout: """
        0:00:00.000000  node 1  unknown                             booted, with a clock 0 ppm fast
        0:00:00.000000  node 1  unknown                             began round 1
        0:00:00.000000  node 1  unknown                             server 1's reply to round 1: counted
        0:00:00.000000  node 1  unknown                             server 2's reply to round 1: counted
        0:00:00.000000  node 1  unknown                             server 3's reply to round 1: counted
        0:00:01.000000  node 1  synced   0:00:01.000001 ±5.030ms    majority: 3 of 3 replied
        0:00:01.000000  node 1  synced   0:00:01.000001 ±5.030ms    began round 2
        0:00:01.000000  node 1  synced   0:00:01.000001 ±5.030ms    server 1's reply to round 2: counted
        0:00:01.000000  node 1  synced   0:00:01.000001 ±5.030ms    server 3's reply to round 2: counted
        0:00:02.000000  node 1  synced   0:00:02.002513 ±7.543ms    majority: 2 of 3 replied
        0:00:02.000000  node 1  synced   0:00:02.002513 ±7.543ms    began round 3
        0:00:02.000000  node 1  synced   0:00:02.002513 ±7.543ms    server 1's reply to round 3: counted
        0:00:03.000000  node 1  holdover 0:00:03.002513 ±12.568ms   no majority: 1 of 3 replied
        0:00:03.000000  node 1  holdover 0:00:03.002513 ±12.568ms   began round 4
        0:00:03.000000  node 1  holdover 0:00:03.002513 ±12.568ms   server 1's reply to round 4: counted
        0:00:03.000000  node 1  holdover 0:00:03.002513 ±12.568ms   server 2's reply to round 4: counted
        0:00:03.000000  node 1  holdover 0:00:03.002513 ±12.568ms   server 3's reply to round 4: counted
        0:00:04.000000  node 1  synced   0:00:04.000001 ±5.030ms    majority: 3 of 3 replied
        0:00:04.000000  node 1  synced   0:00:04.000001 ±5.030ms    began round 5
        0:00:04.000000  node 1  synced   0:00:04.000001 ±5.030ms    server 1's reply to round 5: counted
        0:00:04.000000  node 1  synced   0:00:04.000001 ±5.030ms    server 2's reply to round 5: counted
        0:00:04.000000  node 1  synced   0:00:04.000001 ±5.030ms    server 3's reply to round 5: counted
        0:00:05.000000  node 1  synced   0:00:05.000001 ±10.055ms   end of the run

              0:00:00.000000                                0:00:05.000000
           1  ????????????========================~~~~~~~~~~~~============
              = synced   ~ holdover   ? unknown   x down   ! wrong

        node  synced  holdover  unknown  down  crashes  agreed  votes  repeated  stale     widest   typical  wrong
           1   60.0%     20.0%    20.0%  0.0%        0     3/4     12         0      0  ±17.593ms  ±7.543ms   0.0%

        Messages: 27 sent, 0 lost, 0 repeated, 0 held up.
        Disputes: 0 refused, 0 stepped.
        No node claimed an interval that missed the true time.

        """,
    }
  })
}

test "an offer that touches is shared, and one a microsecond off is stepped to" with scenarios {
  with_tool(() => {
    cluster = "--patience 0 --servers 1 --duration 35s --poll 10s --drift-limit 0"
    faults = "--lie 1@10s..15s=+5us --lie 1@20s..25s=+6us"
    expect run_command("{exact} {cluster} {faults}") == CommandResult {
      exit_code: 1,
      stdout: """
        0:00:00.000000  node 1  unknown                             booted, with a clock 0 ppm fast
        0:00:01.000000  node 1  synced   0:00:01.000000 ±0.003ms    majority: 1 of 1 replied
        0:00:11.000000  node 1  synced   0:00:11.000003 ±0.000ms    majority: 1 of 1 replied  WRONG
        0:00:21.000000  node 1  synced   0:00:21.000006 ±0.003ms    stepped to a majority 0.000001s ahead: 1 of 1 replied  WRONG
        0:00:31.000000  node 1  synced   0:00:31.000000 ±0.003ms    stepped to a majority 0.000001s behind: 1 of 1 replied  WRONG until now
        0:00:35.000000  node 1  synced   0:00:35.000000 ±0.003ms    end of the run

              0:00:00.000000                                0:00:35.000000
           1  ??================!!!!!!!!!!!!!!!!!!!!!!!!!!!!!!!!!!!!======
              = synced   ~ holdover   ? unknown   x down   ! wrong

        node  synced  holdover  unknown  down  crashes  agreed  votes  repeated  stale    widest   typical  wrong
           1   97.1%      0.0%     2.9%  0.0%        0     4/4      4         0      0  ±0.003ms  ±0.002ms  57.1%

        Messages: 8 sent, 0 lost, 0 repeated, 0 held up.
        Disputes: 0 refused, 2 stepped.
        WRONG: node 1's interval missed the true time, first seen at 0:00:11.000000.

        """,
    }
  })
}

test "a lie that outlasts a node's patience has it refuse the truth" with scenarios {
  with_tool(() => {
    cluster = "--patience 2 --servers 3 --duration 100s --poll 10s --drift-limit 200"
    faults = "--lie 2-3@10s..55s=+2s --outage 3@20s..25s"
    expect run_command("{exact} {cluster} {faults}") == CommandResult {
      exit_code: 1,
      stdout: """
        0:00:00.000000  node 1  unknown                             booted, with a clock 0 ppm fast
        0:00:01.000000  node 1  synced   0:00:01.000001 ±0.205ms    majority: 3 of 3 replied
        0:00:11.000000  node 1  holdover 0:00:11.000001 ±2.205ms    refused a majority 1.997590s ahead: 3 of 3 replied
        0:00:21.000000  node 1  holdover 0:00:21.000001 ±4.205ms    no majority: 2 of 3 replied
        0:00:31.000000  node 1  holdover 0:00:31.000001 ±6.206ms    refused a majority 1.993589s ahead: 3 of 3 replied
        0:00:41.000000  node 1  synced   0:00:43.000001 ±0.205ms    stepped to a majority 1.991589s ahead: 3 of 3 replied  WRONG
        0:00:51.000000  node 1  synced   0:00:53.000001 ±0.205ms    majority: 3 of 3 replied  WRONG
        0:01:01.000000  node 1  holdover 0:01:03.000001 ±2.205ms    refused a majority 1.997590s behind: 3 of 3 replied  WRONG
        0:01:11.000000  node 1  holdover 0:01:13.000001 ±4.205ms    refused a majority 1.995590s behind: 3 of 3 replied  WRONG
        0:01:21.000000  node 1  synced   0:01:21.000001 ±0.205ms    stepped to a majority 1.993589s behind: 3 of 3 replied  WRONG until now
        0:01:40.000000  node 1  synced   0:01:40.000001 ±2.005ms    end of the run

              0:00:00.000000                                0:01:40.000000
           1  ?=====~~~~~~~~~~~~~~~~~~!!!!!!!!!!!!!!!!!!!!!!!!!===========
              = synced   ~ holdover   ? unknown   x down   ! wrong

        node  synced  holdover  unknown  down  crashes  agreed  votes  repeated  stale    widest   typical  wrong
           1   49.0%     50.0%     1.0%  0.0%        0    5/10     29         0      0  ±8.206ms  ±2.006ms  40.0%

        Messages: 59 sent, 0 lost, 0 repeated, 0 held up.
        Disputes: 4 refused, 2 stepped.
        WRONG: node 1's interval missed the true time, first seen at 0:00:41.000000.

        """,
    }
  })
}

test "sharing and crashing clear a node's refusals" with scenarios {
  with_tool(() => {
    cluster = "--patience 1 --servers 3 --duration 80s --poll 10s --drift-limit 200"
    faults = "--lie 1-3@10s..15s=-1s --lie 1-3@30s..55s=-1s --crash 1@34s..38s"
    expect run_command("{exact} {cluster} {faults}") == CommandResult {
      exit_code: 1,
      stdout: """
        0:00:00.000000  node 1  unknown                             booted, with a clock 0 ppm fast
        0:00:01.000000  node 1  synced   0:00:01.000001 ±0.205ms    majority: 3 of 3 replied
        0:00:11.000000  node 1  holdover 0:00:11.000001 ±2.205ms    refused a majority 0.997590s behind: 3 of 3 replied
        0:00:21.000000  node 1  synced   0:00:21.000001 ±0.205ms    majority: 3 of 3 replied
        0:00:31.000000  node 1  holdover 0:00:31.000001 ±2.205ms    refused a majority 0.997590s behind: 3 of 3 replied
        0:00:34.000000  node 1  down                                crashed
        0:00:38.000000  node 1  unknown                             booted, with a clock 0 ppm fast
        0:00:39.000000  node 1  synced   0:00:38.000001 ±0.205ms    majority: 3 of 3 replied  WRONG
        0:00:49.000000  node 1  synced   0:00:48.000001 ±0.205ms    majority: 3 of 3 replied  WRONG
        0:00:59.000000  node 1  holdover 0:00:58.000001 ±2.205ms    refused a majority 0.997590s ahead: 3 of 3 replied  WRONG
        0:01:09.000000  node 1  synced   0:01:09.000001 ±0.205ms    stepped to a majority 0.995590s ahead: 3 of 3 replied  WRONG until now
        0:01:20.000000  node 1  synced   0:01:20.000001 ±0.405ms    end of the run

              0:00:00.000000                                0:01:20.000000
           1  ?=======~~~~~~~~=======~~xxxx!!!!!!!!!!!!!!!!!!!!!!!========
              = synced   ~ holdover   ? unknown   x down   ! wrong

        node  synced  holdover  unknown  down  crashes  agreed  votes  repeated  stale    widest   typical  wrong
           1   63.8%     28.8%     2.5%  5.0%        1     6/9     27         0      0  ±4.205ms  ±0.872ms  37.5%

        Messages: 54 sent, 0 lost, 0 repeated, 0 held up.
        Disputes: 3 refused, 1 stepped.
        WRONG: node 1's interval missed the true time, first seen at 0:00:39.000000.

        """,
    }
  })
}
