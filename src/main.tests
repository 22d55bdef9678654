// These tests run the real main on a simulated machine. So do those in end_to_end/, which has a
// file for each subject and uses the helpers here.
import server/scenarios { CommandResult, run_command, start_command }
import ./audit { audit }
import ./catering { catering_event, new_york, new_york_tz }
import ./event { Event }
import ./printout { read_printout }
import ./typist { typed }

const kitchen: [u8] = embed "../examples/kitchen.txt"
pub const rules: [u8] = embed "../examples/rules.txt"
const friday: [u8] = embed "../examples/friday.txt"
pub const friday_schedule: [u8] = embed "../test/friday.out"

pub const short_friday = """
  serve 2027-01-08 18:00
  cutoff 2027-01-08 16:11
  open 2027-01-08 08:00 to 16:00
  recipe Brisket: meat, 20 portions per tray
    step Braise: oven, 3h, 160C

  """

pub fn with_tool(scene: fn()) {
  files: List<(Str, [u8])> = [
    ("kitchen", kitchen),
    ("rules", rules),
    ("friday", friday),
    ("binary", [255]),
  ]
  scenarios.run(main, autostart: false, files: files, scene)
}

pub fn run_on(event: Str) -> CommandResult {
  scenarios.write_file("event.txt", event)
  run_command("event.txt")
}

pub fn run_typed(event: Event, seed: Int) -> CommandResult {
  var command = "TZ={new_york_tz}"
  for at, text in typed(new_york(), event, seed) {
    scenarios.write_file("typed{at}", text)
    command += " typed{at}"
  }

  run_command(command)
}

test "the example's schedule, whatever the order of its files" with scenarios {
  with_tool(() => {
    expect run_command(each("kitchen rules friday", "friday rules kitchen"))
      == CommandResult { stdout: friday_schedule.utf8_lossy() }
  })
}

test "from typed files to a printout that keeps their rules, in the machine's time zone"
    with scenarios {
  set_time_limit(120s)
  with_tool(() => {
    var audited = 0
    for seed in 500..530 {
      event = catering_event(seed)
      if planner.search(event) is :stuck(_) { continue }
      done = run_typed(event, seed)
      expect done.exit_code == 0 and done.stderr == ""
      audit(event, read_printout(event, done.stdout))
      audited += 1
    }

    expect audited >= 8
  })
}

test "there's help" with scenarios {
  with_tool(() => { expect run_command("--help").stdout.contains("usage") })
}

test "a reader that goes away ends the tool with 141" with scenarios {
  with_tool(() => {
    process = start_command("kitchen rules friday")
    process.close_output()
    expect process.wait_for_exit(1m) == 141
  })
}
