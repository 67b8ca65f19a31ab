// What the command makes of crashes, cuts, outages and lies.
import server/scenarios { CommandResult, run_command }
import /src/main { exact, timeline_with, with_tool }

test "each fault option has its effect" with scenarios {
  with_tool(() => {
    holding_over = "?====================~~~~~~~~~~~~~~~~~~~~==================="
    expect timeline_with("--outage 1-3@15s..35s") == holding_over
    expect timeline_with("--cut 1@15s..35s") == holding_over
    expect timeline_with("--lie 1-2@15s..35s=1s --lie 3@15s..35s=-1s") == holding_over
    expect timeline_with("--outage 1 --lie 2=1s") == "?" + "=".repeat(59)
    expect timeline_with("--lie 1-3@15s..35s=1s") == holding_over.replace("~", "!")
    expect timeline_with("--outage 1-3@15s..35s --crash 1@25s..30s")
      == "?====================~~~~xxxxx???????????==================="
    expect timeline_with("--crash-every 1us --downtime 876000h") == "x".repeat(60)
    expect run_command("{exact} --crash 1@5s..").stdout.lines()[2]
      == "0:00:05.000000  node 1  down                                crashed"
  })
}

test "a fault with no times lasts for the whole run" with scenarios {
  with_tool(() => {
    expect run_command("{exact} --nodes 3 -q --duration 1m --cut 2 --crash 3") == CommandResult {
      stdout: """
              0:00:00.000000                                0:01:00.000000
           1  ?===========================================================
           2  ????????????????????????????????????????????????????????????
           3  xxxxxxxxxxxxxxxxxxxxxxxxxxxxxxxxxxxxxxxxxxxxxxxxxxxxxxxxxxxx
              = synced   ~ holdover   ? unknown   x down   ! wrong

        node  synced  holdover  unknown    down  crashes  agreed  votes  repeated  stale    widest   typical  wrong
           1   98.3%      0.0%     1.7%    0.0%        0     4/4     20         0      0  ±3.405ms  ±0.205ms   0.0%
           2    0.0%      0.0%   100.0%    0.0%        0     0/4      0         0      0         -         -   0.0%
           3    0.0%      0.0%     0.0%  100.0%        1     0/0      0         0      0         -         -   0.0%

        Messages: 40 sent, 0 lost, 0 repeated, 0 held up.
        No node claimed an interval that missed the true time.

        """,
    }
  })
}

test "an outage silences a liar, and the last lie that's given is told" with scenarios {
  with_tool(() => {
    faults = "--outage 1@10s..20s --lie 1=+5s --lie 1@..10s=-3s"
    expect run_command("{exact} --servers 1 --duration 40s {faults}") == CommandResult {
      exit_code: 1,
      stdout: """
        0:00:00.000000  node 1  unknown                             booted, with a clock 0 ppm fast
        0:00:01.000000  node 1  synced   -0:00:01.999999 ±0.205ms   majority: 1 of 1 replied  WRONG
        0:00:17.000000  node 1  holdover 0:00:14.000001 ±3.405ms    no majority: 0 of 1 replied  WRONG
        0:00:33.000000  node 1  synced   0:00:38.000001 ±0.205ms    majority: 1 of 1 replied  WRONG
        0:00:40.000000  node 1  synced   0:00:45.000001 ±1.605ms    end of the run  WRONG

              0:00:00.000000                                0:00:40.000000
           1  ?!!!!!!!!!!!!!!!!!!!!!!!!!!!!!!!!!!!!!!!!!!!!!!!!!!!!!!!!!!!
              = synced   ~ holdover   ? unknown   x down   ! wrong

        node  synced  holdover  unknown  down  crashes  agreed  votes  repeated  stale    widest   typical  wrong
           1   57.5%     40.0%     2.5%  0.0%        0     2/3      2         0      0  ±6.606ms  ±1.272ms  97.5%

        Messages: 5 sent, 0 lost, 0 repeated, 0 held up.
        WRONG: node 1's interval missed the true time, first seen at 0:00:01.000000.

        """,
    }
  })
}

test "a crash can start at time 0, last no time, or touch another" with scenarios {
  with_tool(() => {
    faults = "--crash 1@..2s --crash 1@5s..5s --crash 1@15s..20s --crash 1@10s..15s"
    expect run_command("{exact} -v --servers 1 --duration 30s {faults}") == CommandResult {
      stdout: """
        0:00:00.000000  node 1  unknown                             booted, with a clock 0 ppm fast
        0:00:00.000000  node 1  down                                crashed
        0:00:02.000000  node 1  unknown                             booted, with a clock 0 ppm fast
        0:00:02.000000  node 1  unknown                             began round 1
        0:00:02.000000  node 1  unknown                             server 1's reply to round 1: counted
        0:00:03.000000  node 1  synced   0:00:03.000001 ±0.205ms    majority: 1 of 1 replied
        0:00:05.000000  node 1  down                                crashed
        0:00:05.000000  node 1  unknown                             booted, with a clock 0 ppm fast
        0:00:05.000000  node 1  unknown                             began round 2
        0:00:05.000000  node 1  unknown                             server 1's reply to round 2: counted
        0:00:06.000000  node 1  synced   0:00:06.000001 ±0.205ms    majority: 1 of 1 replied
        0:00:10.000000  node 1  down                                crashed
        0:00:20.000000  node 1  unknown                             booted, with a clock 0 ppm fast
        0:00:20.000000  node 1  unknown                             began round 3
        0:00:20.000000  node 1  unknown                             server 1's reply to round 3: counted
        0:00:21.000000  node 1  synced   0:00:21.000001 ±0.205ms    majority: 1 of 1 replied
        0:00:30.000000  node 1  synced   0:00:30.000001 ±2.005ms    end of the run

              0:00:00.000000                                0:00:30.000000
           1  xxxx??====??========xxxxxxxxxxxxxxxxxxxx??==================
              = synced   ~ holdover   ? unknown   x down   ! wrong

        node  synced  holdover  unknown   down  crashes  agreed  votes  repeated  stale    widest   typical  wrong
           1   50.0%      0.0%    10.0%  40.0%        3     3/3      3         0      0  ±2.005ms  ±0.205ms   0.0%

        Messages: 6 sent, 0 lost, 0 repeated, 0 held up.
        No node claimed an interval that missed the true time.

        """,
    }
  })
}

test "a random crash that begins as a scripted one ends is the same crash" with scenarios {
  with_tool(() => {
    crashes = "--crash-every 1m --crash 1@20s..30.603073s"
    expect run_command("--nodes 1 --duration 1m {crashes}") == CommandResult {
      stdout: """
        0:00:00.000000  node 1  unknown                             booted, with a clock 41 ppm fast
        0:00:00.999960  node 1  synced   0:00:00.995910 ±20.882ms   majority: 4 of 5 replied
        0:00:20.000000  node 1  down                                crashed
        0:00:34.002858  node 1  unknown                             booted, with a clock 41 ppm fast
        0:00:35.002818  node 1  synced   0:00:35.014099 ±27.633ms   majority: 4 of 5 replied
        0:01:00.000000  node 1  synced   0:01:00.005376 ±29.337ms   end of the run

              0:00:00.000000                                0:01:00.000000
           1  ?===================xxxxxxxxxxxxxxx?========================
              = synced   ~ holdover   ? unknown   x down   ! wrong

        node  synced  holdover  unknown   down  crashes  agreed  votes  repeated  stale     widest    typical  wrong
           1   73.3%      0.0%     3.3%  23.3%        1     4/4     17         1      0  ±30.833ms  ±25.061ms   0.0%

        Messages: 39 sent, 3 lost, 1 repeated, 0 held up.
        No node claimed an interval that missed the true time.

        """,
    }
  })
}

test "after a restart, every copy of a reply to the old poll is stale" with scenarios {
  with_tool(() => {
    cluster = "-v --nodes 1 --servers 3 --duration 2s --drift 0 --loss 0 --late 0 --repeat 100"
    faults = "--outage 2-3 --crash 1@1us..1us"
    expect run_command("{cluster} {faults}") == CommandResult {
      stdout: """
        0:00:00.000000  node 1  unknown                             booted, with a clock 0 ppm fast
        0:00:00.000000  node 1  unknown                             began round 1
        0:00:00.000001  node 1  down                                crashed
        0:00:00.000001  node 1  unknown                             booted, with a clock 0 ppm fast
        0:00:00.000001  node 1  unknown                             began round 2
        0:00:00.029219  node 1  unknown                             server 1's reply to round 2: counted
        0:00:00.031264  node 1  unknown                             server 1's reply to round 2: repeated
        0:00:00.033328  node 1  unknown                             server 1's reply to round 1: stale
        0:00:00.042552  node 1  unknown                             server 1's reply to round 1: stale
        0:00:00.047187  node 1  unknown                             server 1's reply to round 2: repeated
        0:00:00.056802  node 1  unknown                             server 1's reply to round 2: repeated
        0:00:00.060408  node 1  unknown                             server 1's reply to round 1: stale
        0:00:00.069815  node 1  unknown                             server 1's reply to round 1: stale
        0:00:01.000001  node 1  unknown                             no majority: 1 of 3 replied
        0:00:02.000000  node 1  unknown                             end of the run

              0:00:00.000000                                0:00:02.000000
           1  ????????????????????????????????????????????????????????????
              = synced   ~ holdover   ? unknown   x down   ! wrong

        node  synced  holdover  unknown  down  crashes  agreed  votes  repeated  stale  widest  typical  wrong
           1    0.0%      0.0%   100.0%  0.0%        1     0/1      1         3      4       -        -   0.0%

        Messages: 10 sent, 0 lost, 10 repeated, 0 held up.
        No node claimed an interval that missed the true time.

        """,
    }
  })
}

fn expect_too_late(arguments: Str, option: Str) {
  result = run_command(arguments)
  expect result.exit_code == 2 and result.stdout == ""
  expect result.stderr.contains(option) and result.stderr.contains("--duration")
}

test "a fault that the run would never reach is refused" with scenarios {
  with_tool(() => {
    expect_too_late("-q --nodes 1 --lie 1-5@15m..20m=+2s", "--lie")
    expect_too_late("--nodes 1 --duration 1m --crash 1@1m..", "--crash")
    expect_too_late("--outage 1@10s..20s --outage 2@2m.. --duration 90s", "--outage")
    expect_too_late("--cut 1@10m..", "--cut")
  })
}

test "only its start makes a fault too late, whatever the options' order" with scenarios {
  with_tool(() => {
    (option, offset) = each(("--crash", ""), ("--cut", ""), ("--outage", ""), ("--lie", "=1s"))
    for start in [0, 9, 10, 11] {
      for end in ["{start}us", "1h", ""] {
        fault = "{option} 1@{start}us..{end}{offset}"
        others = "--duration 10us {option} 2{offset}"
        for arguments in ["{fault} {others}", "{others} {fault}"] {
          if start < 10 {
            expect run_command(arguments).exit_code == 0
          } else {
            expect_too_late(arguments, option)
          }
        }
      }
    }
  })
}

test "a fault may start in the last microsecond, and end after the run" with scenarios {
  with_tool(() => {
    expect run_command("{exact} --duration 20s --crash 1@19.999999s..1h") == CommandResult {
      stdout: """
        0:00:00.000000  node 1  unknown                             booted, with a clock 0 ppm fast
        0:00:01.000000  node 1  synced   0:00:01.000001 ±0.205ms    majority: 5 of 5 replied
        0:00:19.999999  node 1  down                                crashed
        0:00:20.000000  node 1  down                                end of the run

              0:00:00.000000                                0:00:20.000000
           1  ???========================================================x
              = synced   ~ holdover   ? unknown   x down   ! wrong

        node  synced  holdover  unknown  down  crashes  agreed  votes  repeated  stale    widest   typical  wrong
           1   95.0%      0.0%     5.0%  0.0%        1     2/2     10         0      0  ±3.405ms  ±0.205ms   0.0%

        Messages: 20 sent, 0 lost, 0 repeated, 0 held up.
        No node claimed an interval that missed the true time.

        """,
    }
  })
}
