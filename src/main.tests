// Runs the real main on a simulated machine. The tests here are of its exit codes. Those of what it
// prints are in src/commands/, by subject, and share these helpers.
import server/scenarios { CommandResult, run_command, start_command }

pub fn with_tool(scene: fn()) { scenarios.run(main, autostart: false, scene) }

// Nothing is left to chance here, so the output can be worked out by hand.
pub const exact = "--nodes 1 --drift 0 --margin 0s --delay 0s --loss 0 --repeat 0 --late 0"

// Returns the timeline of a minute's run, in which a column is a second and a round starts
// every 10.
pub fn timeline_with(faults: Str) -> Text {
  result = run_command("{exact} --duration 1m --poll 10s -q {faults}")
  result.stdout.lines()[1].trim_prefix("   1  ")
}

// Returns what the first node's row of the table has under each heading.
pub fn cells_of(result: CommandResult, headings: [Str]) -> List<Text> {
  lines = result.stdout.lines()
  top = lines.find_where(line => line.starts_with("node")) else panic("there's no table")
  (names, cells) = (lines[top].words().list(), lines[top + 1].words().list())
  headings.map(heading => cells[names.find(heading) else panic("there's no such column")])
}

test "a run in which a node is wrong says so, and exits with 1" with scenarios {
  with_tool(() => {
    result = run_command("--drift 100000 {each("", "-q", "-v")}")
    expect result.exit_code == 1 and result.stdout.contains("WRONG")
  })
}

test "an option that's out of range is refused" with scenarios {
  with_tool(() => {
    for (arguments, name) in [
      ("--nodes 0", "--nodes"),
      ("--servers 1001", "--servers"),
      ("--loss 100.5", "--loss"),
      ("--repeat -1", "--repeat"),
      ("--late nan", "--late"),
      ("--poll 0s", "--poll"),
      ("--wait 17s", "--wait"),
      ("--delay -1ms", "--delay"),
      ("--duration 876001h", "--duration"),
      ("--crash 4", "--crash"),
      ("--crash 1@2m", "--crash"),
      ("--crash-every 0s", "--crash-every"),
      ("--cut 2-4", "--cut"),
      ("--outage 6", "--outage"),
      ("--servers 3 --outage 2-4", "--outage"),
      ("--lie 6=1s", "--lie"),
      ("--lie 1", "--lie"),
      ("--patience -1", "--patience"),
      ("--patience 1.5", "--patience"),
      ("--patience many", "--patience"),
      ("--patience", "--patience"),
      ("--retry 0s", "--retry"),
      ("--retry -1ms", "--retry"),
      ("--retry 1s", "--retry"),
      ("--retry 500ms --wait 400ms", "--retry"),
      ("--retry soon", "--retry"),
      ("--retry", "--retry"),
      ("-v -q", "--quiet"),
      ("--drift-limit 500001", "--drift-limit"),
    ] {
      result = run_command(arguments)
      expect result.exit_code == 2 and result.stdout == "" and result.stderr.contains(name)
    }
  })
}

test "a reader that goes away ends the tool with 141" with scenarios {
  with_tool(() => {
    process = start_command("")
    process.close_output()
    expect process.wait_for_exit(1m) == 141
  })
}
