// Which replies make a majority, as the command shows it.
import server/scenarios { run_command }
import /src/main { cells_of, exact, with_tool }

test "a long round makes servers agree that a short one doesn't" with scenarios {
  with_tool(() => {
    cluster = "-q --nodes 1 --servers 3 --duration 1h --poll 5m --lie 2=150ms --lie 3=300ms"
    headings = ["agreed", "votes", "wrong"]
    expect cells_of(run_command(cluster), headings) == ["0/12", "33", "0.0%"]
    expect cells_of(run_command("{cluster} --wait 5m"), headings) == ["9/12", "33", "60.5%"]
  })
}

test "two replies agree when they're as far apart as the README says" with scenarios {
  with_tool(() => {
    for (settings, near, far) in [
      ("", "400us", "410us"),
      ("--wait 5m", "120ms", "120.1ms"),
      ("--drift-limit 500000", "2s", "2.0001s"),
    ] {
      cluster = "{exact} -q --servers 2 --duration 6m --poll 1h {settings}"
      expect cells_of(run_command("{cluster} --lie 2={near}"), ["agreed"]) == ["1/1"]
      expect cells_of(run_command("{cluster} --lie 2={far}"), ["agreed"]) == ["0/1"]
    }
  })
}
