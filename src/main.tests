// These tests run the real main on a simulated machine.
import server/scenarios { CommandResult, run_command, start_command }
import ./audit { audit }
import ./catering { catering_event, lenient_catering_event, new_york, new_york_tz }
import ./event { Event }
import ./printout { read_printout }
import ./rulings { ContactRule, Scope }
import ./typist { typed }

const kitchen: [u8] = embed "../examples/kitchen.txt"
const rules: [u8] = embed "../examples/rules.txt"
const friday: [u8] = embed "../examples/friday.txt"
const friday_schedule: [u8] = embed "../test/friday.out"

fn with_tool(scene: fn()) {
  files: List<(Str, [u8])> = [
    ("kitchen", kitchen),
    ("rules", rules),
    ("friday", friday),
    ("binary", [255]),
  ]
  scenarios.run(main, autostart: false, files: files, scene)
}

test "the example's schedule, whatever the order of its files" with scenarios {
  with_tool(() => {
    expect run_command(each("kitchen rules friday", "friday rules kitchen"))
      == CommandResult { stdout: friday_schedule.utf8_lossy() }
  })
}

fn run_typed(event: Event, seed: Int) -> CommandResult {
  var command = "TZ={new_york_tz}"
  for at, text in typed(new_york(), event, seed) {
    scenarios.write_file("typed{at}", text)
    command += " typed{at}"
  }

  run_command(command)
}

test "from typed files to a printout that keeps their rules, in the machine's time zone"
    with scenarios {
  set_time_limit(120s)
  with_tool(() => {
    var audited = 0
    for seed in 500..530 {
      event = catering_event(seed)
      if planner.search(event) is :stuck(_) { continue }
      done = run_typed(event, seed)
      expect done.exit_code == 0 and done.stderr == ""
      audit(event, read_printout(event, done.stdout))
      audited += 1
    }

    expect audited >= 8
  })
}

test "a case that the rules don't cover goes to the supervisor" with scenarios {
  with_tool(() => {
    scenarios.write_file("fewer", rules.utf8_lossy().replace("allow neutral on meat oven", ""))
    expect run_command("kitchen fewer friday") == CommandResult {
      exit_code: 3,
      stdout: """
        NO SCHEDULE UNTIL THE SUPERVISOR RULES
        The rules don't cover the cases below. The cooking fits if he allows them all.

        1. May neutral food use a meat oven?
           It concerns Challah.
           If so, add this line:   allow neutral on meat oven
           If not, add this line:  forbid neutral on meat oven

        """,
    }

    scenarios.write_file("yes", "allow neutral on meat oven")
    expect run_command("kitchen fewer friday yes").stdout == friday_schedule.utf8_lossy()
    scenarios.write_file("no", "forbid neutral on meat oven")
    expect run_command("kitchen fewer friday no") == CommandResult {
      exit_code: 1,
      stdout: "NO SCHEDULE FOUND\n- Challah: Bake (35m): the rules forbid every oven.\n",
    }
  })
}

const short_friday = """
  serve 2027-01-08 18:00
  cutoff 2027-01-08 16:11
  open 2027-01-08 08:00 to 16:00
  recipe Brisket: meat, 20 portions per tray
    step Braise: oven, 3h, 160C

  """

test "he's asked how soon dairy may follow meat, and his wait is kept" with scenarios {
  with_tool(() => {
    scenarios.write_file(
      "event.txt",
      short_friday + """
        equipment Oven: neutral oven, 4 trays
        allow any on neutral oven
        forbid meat after dairy on neutral oven
        recipe Cheesecake: dairy, 16 portions per tray
          step Bake: oven, 1h, 150C
        order Brisket: 40 portions
        order Cheesecake: 16 portions
        """,
    )
    expect run_command("event.txt") == CommandResult {
      exit_code: 3,
      stdout: """
        NO SCHEDULE UNTIL THE SUPERVISOR RULES
        The rules don't cover the cases below. The cooking fits if he allows them all, with no wait.

        1. May dairy food use a neutral oven after meat food, and how soon?
           It concerns Cheesecake.
           If at once, add this:   allow dairy after meat on neutral oven
           If after a wait, add:   allow dairy after meat on neutral oven: wait LENGTH
           If not, add this line:  forbid dairy after meat on neutral oven

        """,
    }

    scenarios.write_file("answer.txt", "allow dairy after meat on neutral oven: wait LENGTH")
    left_in = run_command("event.txt answer.txt")
    expect left_in.exit_code == 2 and left_in.stdout == ""
    expect left_in.stderr.starts_with("kosher-prep: answer.txt:1: ")

    scenarios.write_file("answer.txt", "allow dairy after meat on neutral oven: wait 4h")
    expect run_command("event.txt answer.txt") == CommandResult {
      stdout: """
        PREP SCHEDULE
          Work starts  Fri 8 Jan 2027 08:00
          Work ends    Fri 8 Jan 2027 16:00
          Cutoff       Fri 8 Jan 2027 16:11
          Serving      Fri 8 Jan 2027 18:00

        DISHES
          Brisket     meat   40 portions  2 trays  ready Fri 8 Jan 11:00  uses neutral equipment
          Cheesecake  dairy  16 portions  1 tray   ready Fri 8 Jan 16:00  uses neutral equipment

        Oven (neutral oven, holds 4 trays)
          Fri 8 Jan  08:00-11:00  Brisket: Braise   trays 1-2  160C  2/4 full
          Fri 8 Jan  15:00-16:00  Cheesecake: Bake  tray 1     150C  1/4 full  dairy 4h or more after meat

        SUPERVISOR
          no step needs him

        """,
    }
  })
}

test "a wait is only mentioned for one food after another" with scenarios {
  with_tool(() => {
    scenarios.write_file(
      "challah",
      short_friday + """
        equipment Oven: meat oven, 4 trays
        allow meat on meat
        forbid meat after neutral on meat oven
        recipe Challah: neutral, 24 portions per tray
          step Bake: oven, 35m, 180C
        order Challah: 48 portions
        """,
    )
    expect run_command("challah") == CommandResult {
      exit_code: 3,
      stdout: """
        NO SCHEDULE UNTIL THE SUPERVISOR RULES
        The rules don't cover the cases below. The cooking fits if he allows them all.

        1. May neutral food use a meat oven?
           It concerns Challah.
           If so, add this line:   allow neutral on meat oven
           If not, add this line:  forbid neutral on meat oven

        """,
    }

    scenarios.write_file("brisket", "order Brisket: 40 portions")
    expect run_command("challah brisket") == CommandResult {
      exit_code: 3,
      stdout: """
        NO SCHEDULE UNTIL THE SUPERVISOR RULES
        The rules don't cover the cases below. The cooking fits if he allows them all, with no wait.

        1. May neutral food use a meat oven?
           It concerns Challah.
           If so, add this line:   allow neutral on meat oven
           If not, add this line:  forbid neutral on meat oven

        2. May neutral food use a meat oven after meat food, and how soon?
           It concerns Challah.
           If at once, add this:   allow neutral after meat on meat oven
           If after a wait, add:   allow neutral after meat on meat oven: wait LENGTH
           If not, add this line:  forbid neutral after meat on meat oven

        """,
    }
  })
}

test "a no leaves alone a dish that the rules allow by name" with scenarios {
  with_tool(() => {
    scenarios.write_file(
      "named",
      rules.utf8_lossy()
        .replace("allow neutral on meat oven", "allow neutral on meat oven for Challah"),
    )
    scenarios.write_file(
      "kugel",
      """
        recipe Kugel: neutral, 20 portions per tray
          step Bake: oven, 30m, 180C
        """,
    )
    scenarios.write_file("more", "order Kugel: 20 portions")
    asked = run_command("kitchen named friday kugel more").stdout
    (_, some(no)) = asked.cut_text("If not, add this line:") else panic("there's a question")
    scenarios.write_file("no", no)
    expect run_command("kitchen named friday kugel no").stdout == friday_schedule.utf8_lossy()
    expect run_command("kitchen named friday kugel more no").stdout
      == "NO SCHEDULE FOUND\n- Kugel: Bake (30m): the rules forbid every oven.\n"
  })
}

test "what's in the way is listed, along with any question that has to be asked" with scenarios {
  with_tool(() => {
    scenarios.write_file("fewer", rules.utf8_lossy().replace("allow neutral on meat oven", ""))
    scenarios.write_file("more", "order Chicken soup: 300 portions")
    expect run_command("kitchen fewer friday more") == CommandResult {
      exit_code: 1,
      stdout: """
        NO SCHEDULE FOUND
        - Chicken soup: only 16 of its 19 trays could be placed, even with the kitchen to itself.
        - It would fit if the supervisor could be there at other hours too.

        The supervisor also has to rule on these cases, which the rules don't cover.

        1. May neutral food use a meat oven?
           It concerns Challah.
           If so, add this line:   allow neutral on meat oven
           If not, add this line:  forbid neutral on meat oven

        """,
    }
  })
}

// The brisket only just fits, and nothing else can use its equipment.
const tight_brisket = """
  serve 2027-01-08 18:00
  cutoff none
  open 2027-01-07 06:00 to 2027-01-08 18:00
  equipment Oven: meat oven, 3 trays
  equipment Small pot: meat pot, 1 tray
  equipment Large pot: meat pot, 2 trays
  equipment Bench: neutral bench, 4 trays
  allow meat on meat
  allow neutral on neutral
  order Brisket: 80 portions
  recipe Brisket: meat, 10 portions per tray, keeps 4h15m
    step Brown: oven, 35m, 180C
    step Simmer: pot, 1h20m, within 30m
    step Finish: oven, 1h30m, 180C, within 1h30m

  """

fn salads(count: Int) -> Text {
  names = ["Coleslaw", "Beet salad", "Carrot salad", "Cucumber salad"]
  var text = ""
  for name in names[..count] {
    text += "order {name}: 10 portions\n"
    text += "recipe {name}: neutral, 10 portions per tray\nstep Toss: bench, 5m\n"
  }

  text
}

test "salads on a bench of their own don't cost the brisket its schedule" with scenarios {
  set_time_limit(120s)
  with_tool(() => {
    scenarios.write_file("menu.txt", tight_brisket + salads(each(0, 1, 4)))
    done = run_command("menu.txt")
    expect done.exit_code == 0 and done.stdout.starts_with("PREP SCHEDULE\n")
  })
}

test "only the pickles are blamed, and not a brisket that fits" with scenarios {
  set_time_limit(120s)
  with_tool(() => {
    scenarios.write_file("menu.txt", tight_brisket + salads(4))
    scenarios.write_file(
      "pickles.txt",
      """
        order Pickles: 10 portions
        recipe Pickles: neutral, 10 portions per tray
          step Cure: bench, 72h
        """,
    )
    expect run_command("menu.txt pickles.txt") == CommandResult {
      exit_code: 1,
      stdout: """
        NO SCHEDULE FOUND
        - Pickles: Cure (72h) doesn't fit in the kitchen's hours before the cutoff and serving time.

        """,
    }
  })
}

test "input that can't be used exits with 2" with scenarios {
  with_tool(() => {
    expect run_command("x")
      == CommandResult { exit_code: 2, stderr: "kosher-prep: \"x\": no such file or folder\n" }
    expect run_command(each("", "binary", "kitchen rules")).exit_code == 2
    expect run_command("TZ=Nowhere/Land kitchen rules friday").exit_code == 2

    scenarios.write_file("more", "\norder K\u{1b}ugel: 5 portions")
    expect run_command("kitchen rules friday more") == CommandResult {
      exit_code: 2,
      stderr: "kosher-prep: more:2: there's no recipe named \"K\u{fffd}ugel\"\n",
    }
  })
}

const meat_kitchen = short_friday + "equipment Oven: meat oven, 4 trays\nallow meat on meat\n"
const forty_portions = "order Brisket: 40 portions\n"

test "a file that's named twice is refused" with scenarios {
  with_tool(() => {
    scenarios.write_file("kitchen.txt", meat_kitchen)
    scenarios.write_file("orders.txt", forty_portions)
    expect run_command("kitchen.txt orders.txt ./orders.txt") == CommandResult {
      exit_code: 2,
      stderr: "kosher-prep: ./orders.txt: this file is already given as orders.txt\n",
    }
  })
}

test "two files with the same text add up" with scenarios {
  with_tool(() => {
    scenarios.write_file("kitchen.txt", meat_kitchen)
    scenarios.write_file("hall.txt", forty_portions)
    scenarios.write_file("home.txt", forty_portions)
    expect run_command("kitchen.txt hall.txt home.txt") == CommandResult {
      stdout: """
        PREP SCHEDULE
          Work starts  Fri 8 Jan 2027 13:00
          Work ends    Fri 8 Jan 2027 16:00
          Cutoff       Fri 8 Jan 2027 16:11
          Serving      Fri 8 Jan 2027 18:00

        DISHES
          Brisket  meat  80 portions  4 trays  ready Fri 8 Jan 16:00

        Oven (meat oven, holds 4 trays)
          Fri 8 Jan  13:00-16:00  Brisket: Braise  trays 1-4  160C  4/4 full

        SUPERVISOR
          no step needs him

        """,
    }
  })
}

test "there's help" with scenarios {
  with_tool(() => { expect run_command("--help").stdout.contains("usage") })
}

test "a reader that goes away ends the tool with 141" with scenarios {
  with_tool(() => {
    process = start_command("kitchen rules friday")
    process.close_output()
    expect process.wait_for_exit(1m) == 141
  })
}

fn run_on(event: Str) -> CommandResult {
  scenarios.write_file("event.txt", event)
  run_command("event.txt")
}

test "chicken waits in the warmer past the cutoff" with scenarios {
  event = """
    serve 2027-01-08 19:00
    cutoff 2027-01-08 16:11
    open 2027-01-08 15:00 to 16:00
    equipment Oven: meat oven, 6 trays
    equipment Warmer: meat warmer, 4 trays, shared
    allow meat on meat
    recipe Chicken: meat, 20 portions per tray
    step Roast: oven, 1h, 190C, then hold in warmer at 70C
    order Chicken: 70 portions
    """

  stdout = """
    PREP SCHEDULE
      Work starts  Fri 8 Jan 2027 15:00
      Work ends    Fri 8 Jan 2027 16:00
      Cutoff       Fri 8 Jan 2027 16:11
      Serving      Fri 8 Jan 2027 19:00

    DISHES
      Chicken  meat  70 portions  4 trays  ready Fri 8 Jan 16:00  tray 4 has 10 portions

    Oven (meat oven, holds 6 trays)
      Fri 8 Jan  15:00-16:00  Chicken: Roast  trays 1-4  190C  4/6 full

    Warmer (meat warmer, holds 4 trays)
      Fri 8 Jan  16:00-19:00  Chicken: hold after Roast  trays 1-4  70C  4/4 full

    SUPERVISOR
      no step needs him

    """

  with_tool(() => { expect run_on(event) == CommandResult { stdout } })
}

test "brisket is held overnight, and again once it's sliced" with scenarios {
  event = """
    serve 2027-01-08 12:00
    cutoff 2027-01-08 16:11
    open 2027-01-07 16:00 to 20:00
    open 2027-01-08 08:00 to 08:40
    equipment Oven: meat oven, 4 trays
    equipment Bench: meat bench, 2 trays
    equipment Walk-in: meat fridge, 4 trays, shared
    allow meat on meat
    recipe Brisket: meat, 25 portions per tray
    step Braise: oven, 4h, 150C, then hold in fridge
    step Slice: bench, 20m, then hold in fridge
    order Brisket: 100 portions
    """

  stdout = """
    PREP SCHEDULE
      Work starts  Thu 7 Jan 2027 16:00
      Work ends    Fri 8 Jan 2027 08:40
      Cutoff       Fri 8 Jan 2027 16:11
      Serving      Fri 8 Jan 2027 12:00

    DISHES
      Brisket  meat  100 portions  4 trays  ready Fri 8 Jan 08:40

    Oven (meat oven, holds 4 trays)
      Thu 7 Jan  16:00-20:00  Brisket: Braise  trays 1-4  150C  4/4 full

    Bench (meat bench, holds 2 trays)
      Fri 8 Jan  08:00-08:20  Brisket: Slice  trays 1-2  2/2 full
      Fri 8 Jan  08:20-08:40  Brisket: Slice  trays 3-4  2/2 full

    Walk-in (meat fridge, holds 4 trays)
      Thu 7 Jan  20:00 to Fri 8 Jan 08:00  Brisket: hold after Braise  trays 1-2  4/4 full
      Thu 7 Jan  20:00 to Fri 8 Jan 08:20  Brisket: hold after Braise  trays 3-4  4/4 full
      Fri 8 Jan  08:20-12:00               Brisket: hold after Slice   trays 1-2  2/4 full
      Fri 8 Jan  08:40-12:00               Brisket: hold after Slice   trays 3-4  4/4 full

    SUPERVISOR
      no step needs him

    """

  with_tool(() => { expect run_on(event) == CommandResult { stdout } })
}

test "a hold is supervised for no longer than it lasts" with scenarios {
  event = """
    serve 2027-01-07 12:00
    cutoff none
    open 2027-01-07 11:20 to 12:00
    supervisor 2027-01-07 11:00 to 12:00
    equipment Bench: neutral bench
    equipment Cooler: meat fridge, 1 tray, shared
    allow neutral on neutral
    allow neutral on meat fridge
    supervise neutral on meat fridge: first 30m
    recipe Salad: neutral, 30 portions per tray
    step Toss: bench, 20m, then hold in fridge
    order Salad: 60 portions
    """

  stdout = """
    PREP SCHEDULE
      Work starts  Thu 7 Jan 2027 11:20
      Work ends    Thu 7 Jan 2027 12:00
      Cutoff       none
      Serving      Thu 7 Jan 2027 12:00

    DISHES
      Salad  neutral  60 portions  2 trays  ready Thu 7 Jan 12:00  uses meat equipment

    Bench (neutral bench, holds 1 tray)
      Thu 7 Jan  11:20-11:40  Salad: Toss  tray 1  1/1 full
      Thu 7 Jan  11:40-12:00  Salad: Toss  tray 2  1/1 full

    Cooler (meat fridge, holds 1 tray)
      Thu 7 Jan  11:40-12:00  Salad: hold after Toss  tray 1  1/1 full  SUPERVISOR 11:40-12:00

    SUPERVISOR MUST BE PRESENT
      Thu 7 Jan 11:40-12:00 (20m)
        11:40-12:00  Cooler  Salad: hold after Toss  tray 1

    """

  with_tool(() => { expect run_on(event) == CommandResult { stdout } })
}

test "soup is held in the oven that baked the challah" with scenarios {
  event = """
    serve 2027-01-08 19:00
    cutoff 2027-01-08 16:11
    open 2027-01-08 15:00 to 16:10
    supervisor 2027-01-08 15:00 to 16:05
    equipment Oven: meat oven, 4 trays, heat change 15m
    equipment Kettle: meat pot, 2 trays
    allow meat on meat
    allow neutral on meat oven
    allow meat after neutral on meat oven
    supervise any on any oven: first 5m
    recipe Challah: neutral, 24 portions per tray
    step Bake: oven, 45m, 180C
    recipe Soup: meat, 40 portions per tray
    step Simmer: pot, 1h, then hold in oven at 90C
    order Challah: 48 portions
    order Soup: 80 portions
    """

  stdout = """
    PREP SCHEDULE
      Work starts  Fri 8 Jan 2027 15:00
      Work ends    Fri 8 Jan 2027 16:00
      Cutoff       Fri 8 Jan 2027 16:11
      Serving      Fri 8 Jan 2027 19:00

    DISHES
      Challah  neutral  48 portions  2 trays  ready Fri 8 Jan 15:45  uses meat equipment
      Soup     meat     80 portions  2 trays  ready Fri 8 Jan 16:00

    Oven (meat oven, holds 4 trays)
      Fri 8 Jan  15:00-15:45  Challah: Bake            trays 1-2  180C  2/4 full  SUPERVISOR 15:00-15:05
      Fri 8 Jan  16:00-19:00  Soup: hold after Simmer  trays 1-2  90C   2/4 full  meat after neutral; SUPERVISOR 16:00-16:05

    Kettle (meat pot, holds 2 trays)
      Fri 8 Jan  15:00-16:00  Soup: Simmer  trays 1-2  2/2 full

    SUPERVISOR MUST BE PRESENT
      Fri 8 Jan 15:00-15:05 (5m)
        15:00-15:05  Oven  Challah: Bake  trays 1-2
      Fri 8 Jan 16:00-16:05 (5m)
        16:00-16:05  Oven  Soup: hold after Simmer  trays 1-2

    """

  with_tool(() => { expect run_on(event) == CommandResult { stdout } })
}

test "a warmer that isn't shared can't hold" with scenarios {
  event = """
    serve 2027-01-08 19:00
    cutoff 2027-01-08 16:11
    open 2027-01-08 08:00 to 16:00
    equipment Oven: meat oven, 6 trays
    equipment Warmer: meat warmer, 4 trays
    allow meat on meat
    recipe Chicken: meat, 20 portions per tray
    step Roast: oven, 1h, 190C, then hold in warmer at 70C
    order Chicken: 40 portions
    """

  with_tool(() => {
    done = run_on(event)
    expect done.exit_code == 2 and done.stdout == "" and done.stderr.contains("shared")
  })
}

test "a hold that the rules don't cover goes to the supervisor" with scenarios {
  event = """
    serve 2027-01-08 19:00
    cutoff 2027-01-08 16:11
    open 2027-01-08 08:00 to 16:00
    equipment Oven: neutral oven, 4 trays
    equipment Warmer: meat warmer, 4 trays, shared
    allow meat on meat
    allow neutral on neutral
    recipe Kugel: neutral, 24 portions per tray
    step Bake: oven, 1h30m, 190C, then hold in warmer at 70C
    order Kugel: 48 portions
    """

  stdout = """
    NO SCHEDULE UNTIL THE SUPERVISOR RULES
    The rules don't cover the cases below. The cooking fits if he allows them all.

    1. May neutral food use a meat warmer?
       It concerns Kugel.
       If so, add this line:   allow neutral on meat warmer
       If not, add this line:  forbid neutral on meat warmer

    """

  with_tool(() => {
    expect run_on(event) == CommandResult { exit_code: 3, stdout }
  })
}

test "a warmer that's too small limits the order" with scenarios {
  event = """
    serve 2027-01-08 19:00
    cutoff 2027-01-08 16:11
    open 2027-01-08 08:00 to 16:00
    equipment Oven: meat oven, 6 trays
    equipment Warmer: meat warmer, 4 trays, shared
    allow meat on meat
    recipe Chicken: meat, 20 portions per tray
    step Roast: oven, 1h, 190C, then hold in warmer at 70C
    order Chicken: 120 portions
    """

  stdout = """
    NO SCHEDULE FOUND
    - Chicken: only 4 of its 6 trays could be placed, even with the kitchen to itself.
    - It would fit if no food had to be held.

    """

  with_tool(() => {
    expect run_on(event) == CommandResult { exit_code: 1, stdout }
  })
}

test "a hold that the rules forbid is named" with scenarios {
  event = """
    serve 2027-01-08 19:00
    cutoff 2027-01-08 16:11
    open 2027-01-08 08:00 to 16:00
    equipment Oven: dairy oven, 4 trays
    equipment Warmer: meat warmer, 4 trays, shared
    allow dairy on dairy
    forbid dairy on meat
    recipe Blintzes: dairy, 20 portions per tray
    step Bake: oven, 30m, 180C, then hold in warmer at 70C
    order Blintzes: 40 portions
    """

  stdout = """
    NO SCHEDULE FOUND
    - Blintzes: hold after Bake: the rules forbid every warmer.
    - It would fit if no food had to be held.

    """

  with_tool(() => {
    expect run_on(event) == CommandResult { exit_code: 1, stdout }
  })
}

test "a kettle with no heat change is turned down too" with scenarios {
  event = """
    serve 2027-01-08 19:00
    cutoff 2027-01-08 16:11
    open 2027-01-08 12:00 to 15:00
    equipment Kettle: meat pot, 4 trays, shared
    allow meat on meat
    recipe Soup: meat, 40 portions per tray
    step Simmer: pot, 3h, 95C, then hold in pot at 75C
    order Soup: 80 portions
    """

  stdout = """
    PREP SCHEDULE
      Work starts  Fri 8 Jan 2027 12:00
      Work ends    Fri 8 Jan 2027 15:00
      Cutoff       Fri 8 Jan 2027 16:11
      Serving      Fri 8 Jan 2027 19:00

    DISHES
      Soup  meat  80 portions  2 trays  ready Fri 8 Jan 15:00

    Kettle (meat pot, holds 4 trays)
      Fri 8 Jan  12:00-15:00  Soup: Simmer             trays 1-2  95C  2/4 full
      Fri 8 Jan  15:00-19:00  Soup: hold after Simmer  trays 1-2  75C  2/4 full  turn down from 95C

    SUPERVISOR
      no step needs him

    """

  with_tool(() => { expect run_on(event) == CommandResult { stdout } })
}

const combi_chicken = """
  serve 2027-01-08 19:00
  cutoff 2027-01-08 16:11
  open 2027-01-08 14:30 to 15:30
  equipment Combi: meat oven, 6 trays, heat change 15m
  allow meat on meat
  recipe Chicken: meat, 20 portions per tray
  step Roast: oven, 1h, 190C, then hold in oven at 80C
  order Chicken: 80 portions
  """

test "the only oven is turned down, and the chicken stays in" with scenarios {
  stdout = """
    PREP SCHEDULE
      Work starts  Fri 8 Jan 2027 14:30
      Work ends    Fri 8 Jan 2027 15:30
      Cutoff       Fri 8 Jan 2027 16:11
      Serving      Fri 8 Jan 2027 19:00

    DISHES
      Chicken  meat  80 portions  4 trays  ready Fri 8 Jan 15:30

    Combi (meat oven, holds 6 trays)
      Fri 8 Jan  14:30-15:30  Chicken: Roast             trays 1-4  190C  4/6 full
      Fri 8 Jan  15:30-19:00  Chicken: hold after Roast  trays 1-4  80C   4/6 full  turn down from 190C

    SUPERVISOR
      no step needs him

    """

  with_tool(() => { expect run_on(combi_chicken) == CommandResult { stdout } })
}

test "a hold at the step's own temperature isn't turned down" with scenarios {
  stdout = """
    PREP SCHEDULE
      Work starts  Fri 8 Jan 2027 14:30
      Work ends    Fri 8 Jan 2027 15:30
      Cutoff       Fri 8 Jan 2027 16:11
      Serving      Fri 8 Jan 2027 19:00

    DISHES
      Chicken  meat  80 portions  4 trays  ready Fri 8 Jan 15:30

    Combi (meat oven, holds 6 trays)
      Fri 8 Jan  14:30-15:30  Chicken: Roast             trays 1-4  190C  4/6 full
      Fri 8 Jan  15:30-19:00  Chicken: hold after Roast  trays 1-4  190C  4/6 full

    SUPERVISOR
      no step needs him

    """

  with_tool(() => {
    expect run_on(combi_chicken.replace("at 80C", "at 190C")) == CommandResult { stdout }
  })
}

test "turning up, or going to the other scale, still takes the heat change" with scenarios {
  stdout = """
    NO SCHEDULE FOUND
    - Chicken: its steps don't fit one after another, in the hours and the waits that are given.
    - It would fit if no food had to be held.

    """

  with_tool(() => {
    expect run_on(combi_chicken.replace("at 80C", each("at 200C", "at 170F")))
      == CommandResult { exit_code: 1, stdout }
  })
}

test "brisket stays in overnight, and the supervisor sees the oven turned down" with scenarios {
  event = """
    serve 2027-01-08 19:00
    cutoff 2027-01-08 16:11
    open 2027-01-07 16:00 to 20:00
    open 2027-01-08 15:00 to 15:20
    supervisor 2027-01-07 16:00 to 20:05
    equipment Big oven: meat oven, 4 trays, heat change 20m
    equipment Meat bench: meat bench, 2 trays
    allow meat on meat
    supervise any on any oven: first 5m
    recipe Brisket: meat, 25 portions per tray
    step Braise: oven, 4h, 300F, then hold in oven at 170F
    step Slice: bench, 20m
    order Brisket: 45 portions
    """

  stdout = """
    PREP SCHEDULE
      Work starts  Thu 7 Jan 2027 16:00
      Work ends    Fri 8 Jan 2027 15:20
      Cutoff       Fri 8 Jan 2027 16:11
      Serving      Fri 8 Jan 2027 19:00

    DISHES
      Brisket  meat  45 portions  2 trays  ready Fri 8 Jan 15:20  tray 2 has 20 portions

    Big oven (meat oven, holds 4 trays)
      Thu 7 Jan  16:00-20:00               Brisket: Braise             trays 1-2  300F  2/4 full  SUPERVISOR 16:00-16:05
      Thu 7 Jan  20:00 to Fri 8 Jan 15:00  Brisket: hold after Braise  trays 1-2  170F  2/4 full  turn down from 300F; SUPERVISOR 20:00-20:05

    Meat bench (meat bench, holds 2 trays)
      Fri 8 Jan  15:00-15:20  Brisket: Slice  trays 1-2  2/2 full

    SUPERVISOR MUST BE PRESENT
      Thu 7 Jan 16:00-16:05 (5m)
        16:00-16:05  Big oven  Brisket: Braise  trays 1-2
      Thu 7 Jan 20:00-20:05 (5m)
        20:00-20:05  Big oven  Brisket: hold after Braise  trays 1-2

    """

  with_tool(() => { expect run_on(event) == CommandResult { stdout } })
}

test "soup joins the chicken once the heat change has gone by" with scenarios {
  event = """
    serve 2027-01-08 19:00
    cutoff 2027-01-08 16:11
    open 2027-01-08 14:00 to 15:15
    equipment Combi: meat oven, 6 trays, heat change 15m
    allow meat on meat
    recipe Chicken: meat, 20 portions per tray
    step Roast: oven, 1h, 190C, supervised first 5m, then hold in oven at 80C
    order Chicken: 80 portions
    supervisor 2027-01-08 14:00 to 14:05
    equipment Kettle: meat pot
    recipe Soup: meat, 40 portions per tray
    step Simmer: pot, 1h15m, then hold in oven at 80C
    order Soup: 40 portions
    """

  stdout = """
    PREP SCHEDULE
      Work starts  Fri 8 Jan 2027 14:00
      Work ends    Fri 8 Jan 2027 15:15
      Cutoff       Fri 8 Jan 2027 16:11
      Serving      Fri 8 Jan 2027 19:00

    DISHES
      Chicken  meat  80 portions  4 trays  ready Fri 8 Jan 15:00
      Soup     meat  40 portions  1 tray   ready Fri 8 Jan 15:15

    Combi (meat oven, holds 6 trays)
      Fri 8 Jan  14:00-15:00  Chicken: Roast             trays 1-4  190C  4/6 full  SUPERVISOR 14:00-14:05
      Fri 8 Jan  15:00-19:00  Chicken: hold after Roast  trays 1-4  80C   4/6 full  turn down from 190C
      Fri 8 Jan  15:15-19:00  Soup: hold after Simmer    tray 1     80C   5/6 full

    Kettle (meat pot, holds 1 tray)
      Fri 8 Jan  14:00-15:15  Soup: Simmer  tray 1  1/1 full

    SUPERVISOR MUST BE PRESENT
      Fri 8 Jan 14:00-14:05 (5m)
        14:00-14:05  Combi  Chicken: Roast  trays 1-4

    """

  with_tool(() => { expect run_on(event) == CommandResult { stdout } })
}

test "soup that's a minute too early to join the chicken is held elsewhere" with scenarios {
  event = """
    serve 2027-01-08 19:00
    cutoff 2027-01-08 16:11
    open 2027-01-08 14:00 to 15:14
    equipment Combi: meat oven, 6 trays, heat change 15m
    allow meat on meat
    recipe Chicken: meat, 20 portions per tray
    step Roast: oven, 1h, 190C, supervised first 5m, then hold in oven at 80C
    order Chicken: 80 portions
    supervisor 2027-01-08 14:00 to 14:05
    equipment Kettle: meat pot
    recipe Soup: meat, 40 portions per tray
    step Simmer: pot, 1h14m, then hold in oven at 80C
    order Soup: 40 portions
    equipment Small oven: neutral oven, 2 trays
    allow meat on neutral oven for Soup
    """

  stdout = """
    PREP SCHEDULE
      Work starts  Fri 8 Jan 2027 14:00
      Work ends    Fri 8 Jan 2027 15:14
      Cutoff       Fri 8 Jan 2027 16:11
      Serving      Fri 8 Jan 2027 19:00

    DISHES
      Chicken  meat  80 portions  4 trays  ready Fri 8 Jan 15:00
      Soup     meat  40 portions  1 tray   ready Fri 8 Jan 15:14  uses neutral equipment

    Combi (meat oven, holds 6 trays)
      Fri 8 Jan  14:00-15:00  Chicken: Roast             trays 1-4  190C  4/6 full  SUPERVISOR 14:00-14:05
      Fri 8 Jan  15:00-19:00  Chicken: hold after Roast  trays 1-4  80C   4/6 full  turn down from 190C

    Kettle (meat pot, holds 1 tray)
      Fri 8 Jan  14:00-15:14  Soup: Simmer  tray 1  1/1 full

    Small oven (neutral oven, holds 2 trays)
      Fri 8 Jan  15:14-19:00  Soup: hold after Simmer  tray 1  80C  1/2 full

    SUPERVISOR MUST BE PRESENT
      Fri 8 Jan 14:00-14:05 (5m)
        14:00-14:05  Combi  Chicken: Roast  trays 1-4

    """

  with_tool(() => { expect run_on(event) == CommandResult { stdout } })
}

test "the potatoes roast first, so that the kugel stays in its own oven" with scenarios {
  event = """
    serve 2027-01-08 19:00
    cutoff 2027-01-08 16:11
    open 2027-01-08 14:00 to 16:00
    equipment Pareve oven: neutral oven, 6 trays, heat change 15m
    equipment Meat oven: meat oven, 6 trays, heat change 15m
    allow neutral on neutral
    allow neutral on meat oven
    recipe Kugel: neutral, 20 portions per tray
    step Bake: oven, 45m, 180C, then hold in oven at 80C
    recipe Potatoes: neutral, 20 portions per tray
    step Roast: oven, 1h, 200C
    order Kugel: 40 portions
    order Potatoes: 40 portions
    """

  stdout = """
    PREP SCHEDULE
      Work starts  Fri 8 Jan 2027 14:00
      Work ends    Fri 8 Jan 2027 16:00
      Cutoff       Fri 8 Jan 2027 16:11
      Serving      Fri 8 Jan 2027 19:00

    DISHES
      Kugel     neutral  40 portions  2 trays  ready Fri 8 Jan 16:00
      Potatoes  neutral  40 portions  2 trays  ready Fri 8 Jan 15:00

    Pareve oven (neutral oven, holds 6 trays)
      Fri 8 Jan  14:00-15:00  Potatoes: Roast         trays 1-2  200C  2/6 full
      Fri 8 Jan  15:15-16:00  Kugel: Bake             trays 1-2  180C  2/6 full
      Fri 8 Jan  16:00-19:00  Kugel: hold after Bake  trays 1-2  80C   2/6 full  turn down from 180C

    Meat oven (meat oven, holds 6 trays)
      not used

    SUPERVISOR
      no step needs him

    """

  with_tool(() => { expect run_on(event) == CommandResult { stdout } })
}

test "the kugel keeps out of the meat fridge, though the tzimmes needs the meat pot"
    with scenarios {
  event = """
    serve 2027-01-08 19:00
    cutoff 2027-01-08 16:11
    open 2027-01-08 13:00 to 16:00
    equipment Pareve oven: neutral oven, 1 tray
    equipment Bench: neutral bench, 4 trays
    equipment Pareve fridge: neutral fridge, 1 tray, shared
    equipment Meat fridge: meat fridge, 20 trays, shared
    equipment Kettle: meat pot
    allow neutral on neutral
    allow neutral on meat fridge
    allow neutral on meat pot
    recipe Kugel: neutral, 20 portions per tray
    step Mix: bench, 1h, then hold in fridge
    step Bake: oven, 30m, 180C
    recipe Tzimmes: neutral, 40 portions per tray
    step Simmer: pot, 3h
    order Kugel: 80 portions
    order Tzimmes: 40 portions
    """

  stdout = """
    PREP SCHEDULE
      Work starts  Fri 8 Jan 2027 13:00
      Work ends    Fri 8 Jan 2027 16:00
      Cutoff       Fri 8 Jan 2027 16:11
      Serving      Fri 8 Jan 2027 19:00

    DISHES
      Kugel    neutral  80 portions  4 trays  ready Fri 8 Jan 16:00
      Tzimmes  neutral  40 portions  1 tray   ready Fri 8 Jan 16:00  uses meat equipment

    Pareve oven (neutral oven, holds 1 tray)
      Fri 8 Jan  14:00-14:30  Kugel: Bake  tray 1  180C  1/1 full
      Fri 8 Jan  14:30-15:00  Kugel: Bake  tray 2  180C  1/1 full
      Fri 8 Jan  15:00-15:30  Kugel: Bake  tray 3  180C  1/1 full
      Fri 8 Jan  15:30-16:00  Kugel: Bake  tray 4  180C  1/1 full

    Bench (neutral bench, holds 4 trays)
      Fri 8 Jan  13:00-14:00  Kugel: Mix  trays 1-2  2/4 full
      Fri 8 Jan  14:00-15:00  Kugel: Mix  trays 3-4  2/4 full

    Pareve fridge (neutral fridge, holds 1 tray)
      Fri 8 Jan  14:00-14:30  Kugel: hold after Mix  tray 2  1/1 full
      Fri 8 Jan  15:00-15:30  Kugel: hold after Mix  tray 4  1/1 full

    Meat fridge (meat fridge, holds 20 trays)
      not used

    Kettle (meat pot, holds 1 tray)
      Fri 8 Jan  13:00-16:00  Tzimmes: Simmer  tray 1  1/1 full

    SUPERVISOR
      no step needs him

    """

  with_tool(() => { expect run_on(event) == CommandResult { stdout } })
}

// Returns each dish that has allowed equipment of its own designation for every step and hold,
// paired with each station of another designation.
fn out_of_bounds(event: Event) -> List<(Size, Size)> {
  var pairs = List<(Size, Size)>()
  for dish, recipe in event.dishes {
    var kinds = Set<Text>(), holding_kinds = Set<Text>(), foreign = List<(Size, Size)>()
    for station, equipment in event.stations {
      if equipment.designation != recipe.food {
        foreign.push((dish, station))
      } else if event.rules.on_contact(event.contact(dish, station)) == :allowed {
        kinds.add(equipment.kind)
        if equipment.is_shared { holding_kinds.add(equipment.kind) }
      }
    }

    holds = recipe.steps.filter_map(step => step.hold)
    if recipe.steps.all(step => kinds.has(step.kind))
        and holds.all(hold => holding_kinds.has(hold.kind)) {
      pairs += foreign
    }
  }

  pairs
}

test "dishes keep to their own equipment if they all can, and otherwise the schedule stays as it is"
    with scenarios {
  set_time_limit(240s)
  with_tool(() => {
    var moved = 0, already = 0, unable = 0, astray = List<Int>()
    for seed in 0..60 {
      event = lenient_catering_event(seed)
      :found(first) = planner.search(event) else continue
      barred = out_of_bounds(event)
      var strict = copy event
      for (dish, station) in barred {
        scope = Scope { dish, equipment: event.stations[station].designation }
        strict.rules.contacts.push_unique(ContactRule { allows: false, scope })
      }

      printed = run_typed(event, seed).stdout
      strays = first.stays.any(stay => barred.has((stay.dish, stay.station)))
      if strays and planner.search(strict) is :found(_) {
        printout = read_printout(event, printed)
        audit(event, printout)
        if printout.entries.any(entry => barred.has((entry.dish, entry.station))) {
          astray.push(seed)
        }

        moved += 1
      } else {
        expect printed == report.report(new_york(), first)
        if strays { unable += 1 } else { already += 1 }
      }
    }

    expect astray == []
    expect moved >= 5 and already >= 20 and unable >= 5
  })
}

test "the step of a recipe that's commented out doesn't join the one above" with scenarios {
  event = """
    serve 2027-01-08 19:00
    cutoff 2027-01-08 16:11
    open 2027-01-08 06:00 to 16:00
    equipment Combi: meat oven, 6 trays
    allow meat on meat
    order Chicken: 80 portions
    recipe Chicken: meat, 20 portions per tray
      step Roast: oven, 1h, 190C

    # recipe Cheesecake: dairy, 16 portions per tray
      step Bake: oven, 1h, 150C
    """

  stderr = "kosher-prep: event.txt:11: a step has to come right below its recipe\n"
  with_tool(() => {
    expect run_on(event) == CommandResult { exit_code: 2, stderr }
  })
}

test "other comments don't end a recipe, and a step's temperature may follow a hold's own"
    with scenarios {
  event = """
    serve 2027-01-08 19:00
    cutoff 2027-01-08 16:11
    open 2027-01-08 14:40 to 16:00
    equipment Bench: meat bench, 4 trays
    equipment Combi: meat oven, 6 trays
    equipment Warmer: meat warmer, 8 trays, shared
    equipment Cabinet: meat warmer, 4 trays
    allow meat on meat
    # recipe Cheesecake: dairy, 16 portions per tray
    #   step Bake: oven, 1h, 150C
    recipe Chicken: meat, 20 portions per tray
      # recipe from the old binder
      step Season: bench, 20m

      # Note: skin side up
      step Roast: oven, 1h, then hold in warmer at 70C, 190C
    order Chicken: 40 portions
    """

  stdout = """
    PREP SCHEDULE
      Work starts  Fri 8 Jan 2027 14:40
      Work ends    Fri 8 Jan 2027 16:00
      Cutoff       Fri 8 Jan 2027 16:11
      Serving      Fri 8 Jan 2027 19:00

    DISHES
      Chicken  meat  40 portions  2 trays  ready Fri 8 Jan 16:00

    Bench (meat bench, holds 4 trays)
      Fri 8 Jan  14:40-15:00  Chicken: Season  trays 1-2  2/4 full

    Combi (meat oven, holds 6 trays)
      Fri 8 Jan  15:00-16:00  Chicken: Roast  trays 1-2  190C  2/6 full

    Warmer (meat warmer, holds 8 trays)
      Fri 8 Jan  16:00-19:00  Chicken: hold after Roast  trays 1-2  70C  2/8 full

    Cabinet (meat warmer, holds 4 trays)
      not used

    SUPERVISOR
      no step needs him

    """

  with_tool(() => { expect run_on(event) == CommandResult { stdout } })
}

test "a comma in place of a hold's at doesn't heat the bench" with scenarios {
  event = """
    serve 2027-01-08 19:00
    cutoff 2027-01-08 16:11
    open 2027-01-08 06:00 to 16:00
    equipment Bench: meat bench, 4 trays
    equipment Warmer: meat warmer, 8 trays, shared
    allow meat on meat
    recipe Brisket: meat, 20 portions per tray
      step Slice: bench, 20m, then hold in warmer, 70C
    order Brisket: 80 portions
    """

  stderr = `kosher-prep: event.txt:8: use "at" for the hold's temperature, as in `
    + `"then hold in warmer at 70C", or put the step's temperature before the hold`
    + "\n"
  with_tool(() => {
    expect run_on(event) == CommandResult { exit_code: 2, stderr }
  })
}

test "a question about a fridge comes with the one that isn't marked shared" with scenarios {
  event = """
    serve 2027-01-08 19:00
    cutoff 2027-01-08 16:11
    open 2027-01-08 06:00 to 16:00
    equipment Combi: meat oven, 6 trays
    equipment Small: meat fridge, 8 trays
    equipment Cooler: dairy fridge, 8 trays, shared
    allow meat on meat
    recipe Chicken: meat, 20 portions per tray
    step Roast: oven, 1h, 190C, then hold in fridge
    order Chicken: 80 portions
    """

  stdout = """
    NO SCHEDULE UNTIL THE SUPERVISOR RULES
    The rules don't cover the cases below. The cooking fits if he allows them all.

    1. May meat food use a dairy fridge?
       It concerns Chicken.
       If so, add this line:   allow meat on dairy fridge
       If not, add this line:  forbid meat on dairy fridge

    Small isn't marked shared, so it can't hold food.

    """

  with_tool(() => {
    expect run_on(event) == CommandResult { exit_code: 3, stdout }
  })
}

test "the rules aren't said to forbid fridges that only aren't marked shared" with scenarios {
  event = """
    serve 2027-01-08 19:00
    cutoff 2027-01-08 16:11
    open 2027-01-08 06:00 to 16:00
    equipment Combi: meat oven, 6 trays
    equipment Small: meat fridge, 8 trays
    equipment Cooler: dairy fridge, 8 trays, shared
    allow meat on meat
    recipe Chicken: meat, 20 portions per tray
    step Roast: oven, 1h, 190C, then hold in fridge
    order Chicken: 80 portions
    forbid meat on dairy
    equipment Milk fridge: dairy fridge, 4 trays
    equipment Chiller: meat fridge, 4 trays
    recipe Brisket: meat, 25 portions per tray
    step Braise: oven, 4h, 150C, then hold in fridge
    order Brisket: 50 portions
    """

  stdout = """
    NO SCHEDULE FOUND
    - Chicken: hold after Roast: the rules forbid every shared fridge.
    - Brisket: hold after Braise: the rules forbid every shared fridge.
    - It would fit if no food had to be held.

    Small isn't marked shared, so it can't hold food.
    Chiller isn't marked shared, so it can't hold food.

    """

  with_tool(() => {
    expect run_on(event) == CommandResult { exit_code: 1, stdout }
  })
}
