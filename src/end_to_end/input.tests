// How the command reads its files, and reports their mistakes.
import server/scenarios { CommandResult, run_command }
import ../main { run_on, short_friday, with_tool }

test "input that can't be used exits with 2" with scenarios {
  with_tool(() => {
    expect run_command("x")
      == CommandResult { exit_code: 2, stderr: "kosher-prep: \"x\": no such file or folder\n" }
    expect run_command(each("", "binary", "kitchen rules")).exit_code == 2
    expect run_command("TZ=Nowhere/Land kitchen rules friday").exit_code == 2

    scenarios.write_file("more", "\norder K\u{1b}ugel: 5 portions")
    expect run_command("kitchen rules friday more") == CommandResult {
      exit_code: 2,
      stderr: "kosher-prep: more:2: there's no recipe named \"K\u{fffd}ugel\"\n",
    }
  })
}

const meat_kitchen = short_friday + "equipment Oven: meat oven, 4 trays\nallow meat on meat\n"
const forty_portions = "order Brisket: 40 portions\n"

test "a file that's named twice is refused" with scenarios {
  with_tool(() => {
    scenarios.write_file("kitchen.txt", meat_kitchen)
    scenarios.write_file("orders.txt", forty_portions)
    expect run_command("kitchen.txt orders.txt ./orders.txt") == CommandResult {
      exit_code: 2,
      stderr: "kosher-prep: ./orders.txt: this file is already given as orders.txt\n",
    }
  })
}

test "two files with the same text add up" with scenarios {
  with_tool(() => {
    scenarios.write_file("kitchen.txt", meat_kitchen)
    scenarios.write_file("hall.txt", forty_portions)
    scenarios.write_file("home.txt", forty_portions)
    expect run_command("kitchen.txt hall.txt home.txt") == CommandResult {
      stdout: """
        PREP SCHEDULE
          Work starts  Fri 8 Jan 2027 13:00
          Work ends    Fri 8 Jan 2027 16:00
          Cutoff       Fri 8 Jan 2027 16:11
          Serving      Fri 8 Jan 2027 18:00

        DISHES
          Brisket  meat  80 portions  4 trays  ready Fri 8 Jan 16:00

        Oven (meat oven, holds 4 trays)
          Fri 8 Jan  13:00-16:00  Brisket: Braise  trays 1-4  160C  4/4 full

        SUPERVISOR
          no step needs him

        """,
    }
  })
}

test "the step of a recipe that's commented out doesn't join the one above" with scenarios {
  event = """
    serve 2027-01-08 19:00
    cutoff 2027-01-08 16:11
    open 2027-01-08 06:00 to 16:00
    equipment Combi: meat oven, 6 trays
    allow meat on meat
    order Chicken: 80 portions
    recipe Chicken: meat, 20 portions per tray
      step Roast: oven, 1h, 190C

    # recipe Cheesecake: dairy, 16 portions per tray
      step Bake: oven, 1h, 150C
    """

  stderr = "kosher-prep: event.txt:11: a step has to come right below its recipe\n"
  with_tool(() => {
    expect run_on(event) == CommandResult { exit_code: 2, stderr }
  })
}

test "other comments don't end a recipe, and a step's temperature may follow a hold's own"
    with scenarios {
  event = """
    serve 2027-01-08 19:00
    cutoff 2027-01-08 16:11
    open 2027-01-08 14:40 to 16:00
    equipment Bench: meat bench, 4 trays
    equipment Combi: meat oven, 6 trays
    equipment Warmer: meat warmer, 8 trays, shared
    equipment Cabinet: meat warmer, 4 trays
    allow meat on meat
    # recipe Cheesecake: dairy, 16 portions per tray
    #   step Bake: oven, 1h, 150C
    recipe Chicken: meat, 20 portions per tray
      # recipe from the old binder
      step Season: bench, 20m

      # Note: skin side up
      step Roast: oven, 1h, then hold in warmer at 70C, 190C
    order Chicken: 40 portions
    """

  stdout = """
    PREP SCHEDULE
      Work starts  Fri 8 Jan 2027 14:40
      Work ends    Fri 8 Jan 2027 16:00
      Cutoff       Fri 8 Jan 2027 16:11
      Serving      Fri 8 Jan 2027 19:00

    DISHES
      Chicken  meat  40 portions  2 trays  ready Fri 8 Jan 16:00

    Bench (meat bench, holds 4 trays)
      Fri 8 Jan  14:40-15:00  Chicken: Season  trays 1-2  2/4 full

    Combi (meat oven, holds 6 trays)
      Fri 8 Jan  15:00-16:00  Chicken: Roast  trays 1-2  190C  2/6 full

    Warmer (meat warmer, holds 8 trays)
      Fri 8 Jan  16:00-19:00  Chicken: hold after Roast  trays 1-2  70C  2/8 full

    Cabinet (meat warmer, holds 4 trays)
      not used

    SUPERVISOR
      no step needs him

    """

  with_tool(() => { expect run_on(event) == CommandResult { stdout } })
}

test "a comma in place of a hold's at doesn't heat the bench" with scenarios {
  event = """
    serve 2027-01-08 19:00
    cutoff 2027-01-08 16:11
    open 2027-01-08 06:00 to 16:00
    equipment Bench: meat bench, 4 trays
    equipment Warmer: meat warmer, 8 trays, shared
    allow meat on meat
    recipe Brisket: meat, 20 portions per tray
      step Slice: bench, 20m, then hold in warmer, 70C
    order Brisket: 80 portions
    """

  stderr = `kosher-prep: event.txt:8: use "at" for the hold's temperature, as in `
    + `"then hold in warmer at 70C", or put the step's temperature before the hold`
    + "\n"
  with_tool(() => {
    expect run_on(event) == CommandResult { exit_code: 2, stderr }
  })
}

test "comments that only look like recipe lines end nothing, and 212F doesn't share with 100C"
    with scenarios {
  event = """
    serve 2027-01-08 19:00
    cutoff 2027-01-08 16:11
    open 2027-01-08 14:15 to 16:00
    supervisor 2027-01-08 14:15 to 14:20
    equipment Oven: neutral oven, 4 trays, heat change 15m
    allow neutral on neutral
    recipe Meringues: neutral, 30 portions per tray
    ## recipe Cake: neutral, 16 portions per tray
    step Dry: oven, 1h, 100C
    recipe Apples: neutral, 20 portions per tray, keeps 3h
    # Recipe: from the binder
    step Dry: oven, 45m, 100C
    recipe Tomatoes: neutral, 20 portions per tray
    step Dry: oven, 30m, 212F, supervised first 5m
    order Meringues: 30 portions
    order Apples: 20 portions
    order Tomatoes: 20 portions
    """

  stdout = """
    PREP SCHEDULE
      Work starts  Fri 8 Jan 2027 14:15
      Work ends    Fri 8 Jan 2027 16:00
      Cutoff       Fri 8 Jan 2027 16:11
      Serving      Fri 8 Jan 2027 19:00

    DISHES
      Meringues  neutral  30 portions  1 tray  ready Fri 8 Jan 16:00
      Apples     neutral  20 portions  1 tray  ready Fri 8 Jan 16:00
      Tomatoes   neutral  20 portions  1 tray  ready Fri 8 Jan 14:45

    Oven (neutral oven, holds 4 trays)
      Fri 8 Jan  14:15-14:45  Tomatoes: Dry   tray 1  212F  1/4 full  SUPERVISOR 14:15-14:20
      Fri 8 Jan  15:00-16:00  Meringues: Dry  tray 1  100C  1/4 full
      Fri 8 Jan  15:15-16:00  Apples: Dry     tray 1  100C  2/4 full

    SUPERVISOR MUST BE PRESENT
      Fri 8 Jan 14:15-14:20 (5m)
        14:15-14:20  Oven  Tomatoes: Dry  tray 1

    """

  with_tool(() => { expect run_on(event) == CommandResult { stdout } })
}
