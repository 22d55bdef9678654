// Dishes that have no equipment in common.
import server/scenarios { CommandResult, run_command }
import ../main { with_tool }

// The brisket only just fits, and nothing else can use its equipment.
const tight_brisket = """
  serve 2027-01-08 18:00
  cutoff none
  open 2027-01-07 06:00 to 2027-01-08 18:00
  equipment Oven: meat oven, 3 trays
  equipment Small pot: meat pot, 1 tray
  equipment Large pot: meat pot, 2 trays
  equipment Bench: neutral bench, 4 trays
  allow meat on meat
  allow neutral on neutral
  order Brisket: 80 portions
  recipe Brisket: meat, 10 portions per tray, keeps 4h15m
    step Brown: oven, 35m, 180C
    step Simmer: pot, 1h20m, within 30m
    step Finish: oven, 1h30m, 180C, within 1h30m

  """

fn salads(count: Int) -> Text {
  names = ["Coleslaw", "Beet salad", "Carrot salad", "Cucumber salad"]
  var text = ""
  for name in names[..count] {
    text += "order {name}: 10 portions\n"
    text += "recipe {name}: neutral, 10 portions per tray\nstep Toss: bench, 5m\n"
  }

  text
}

test "salads on a bench of their own don't cost the brisket its schedule" with scenarios {
  set_time_limit(120s)
  with_tool(() => {
    scenarios.write_file("menu.txt", tight_brisket + salads(each(0, 1, 4)))
    done = run_command("menu.txt")
    expect done.exit_code == 0 and done.stdout.starts_with("PREP SCHEDULE\n")
  })
}

test "only the pickles are blamed, and not a brisket that fits" with scenarios {
  set_time_limit(120s)
  with_tool(() => {
    scenarios.write_file("menu.txt", tight_brisket + salads(4))
    scenarios.write_file(
      "pickles.txt",
      """
        order Pickles: 10 portions
        recipe Pickles: neutral, 10 portions per tray
          step Cure: bench, 72h
        """,
    )
    expect run_command("menu.txt pickles.txt") == CommandResult {
      exit_code: 1,
      stdout: """
        NO SCHEDULE FOUND
        - Pickles: Cure (72h) doesn't fit in the kitchen's hours before the cutoff and serving time.

        """,
    }
  })
}
