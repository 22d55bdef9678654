// Where food waits.
import server/scenarios { CommandResult }
import ../main { run_on, with_tool }

const chicken_in_warmer = """
  serve 2027-01-08 19:00
  cutoff 2027-01-08 16:11
  open 2027-01-08 15:00 to 16:00
  equipment Oven: meat oven, 6 trays
  equipment Warmer: meat warmer, 4 trays, shared
  allow meat on meat
  recipe Chicken: meat, 20 portions per tray
  step Roast: oven, 1h, 190C, then hold in warmer at 70C
  order Chicken: 70 portions
  """

fn chicken_all_day(portions: Int) -> Text {
  chicken_in_warmer.replace("15:00 to", "08:00 to").replace("70 portions", "{portions} portions")
}

test "chicken waits in the warmer past the cutoff" with scenarios {
  stdout = """
    PREP SCHEDULE
      Work starts  Fri 8 Jan 2027 15:00
      Work ends    Fri 8 Jan 2027 16:00
      Cutoff       Fri 8 Jan 2027 16:11
      Serving      Fri 8 Jan 2027 19:00

    DISHES
      Chicken  meat  70 portions  4 trays  ready Fri 8 Jan 16:00  tray 4 has 10 portions

    Oven (meat oven, holds 6 trays)
      Fri 8 Jan  15:00-16:00  Chicken: Roast  trays 1-4  190C  4/6 full

    Warmer (meat warmer, holds 4 trays)
      Fri 8 Jan  16:00-19:00  Chicken: hold after Roast  trays 1-4  70C  4/4 full

    SUPERVISOR
      no step needs him

    """

  with_tool(() => { expect run_on(chicken_in_warmer) == CommandResult { stdout } })
}

test "a warmer that isn't shared can't hold" with scenarios {
  event = chicken_all_day(40).replace(", shared", "")
  with_tool(() => {
    done = run_on(event)
    expect done.exit_code == 2 and done.stdout == "" and done.stderr.contains("shared")
  })
}

test "a warmer that's too small limits the order" with scenarios {
  event = chicken_all_day(120)
  stdout = """
    NO SCHEDULE FOUND
    - Chicken: only 4 of its 6 trays could be placed, even with the kitchen to itself.
    - It would fit if no food had to be held.

    """

  with_tool(() => {
    expect run_on(event) == CommandResult { exit_code: 1, stdout }
  })
}

test "brisket is held overnight, and again once it's sliced" with scenarios {
  event = """
    serve 2027-01-08 12:00
    cutoff 2027-01-08 16:11
    open 2027-01-07 16:00 to 20:00
    open 2027-01-08 08:00 to 08:40
    equipment Oven: meat oven, 4 trays
    equipment Bench: meat bench, 2 trays
    equipment Walk-in: meat fridge, 4 trays, shared
    allow meat on meat
    recipe Brisket: meat, 25 portions per tray
    step Braise: oven, 4h, 150C, then hold in fridge
    step Slice: bench, 20m, then hold in fridge
    order Brisket: 100 portions
    """

  stdout = """
    PREP SCHEDULE
      Work starts  Thu 7 Jan 2027 16:00
      Work ends    Fri 8 Jan 2027 08:40
      Cutoff       Fri 8 Jan 2027 16:11
      Serving      Fri 8 Jan 2027 12:00

    DISHES
      Brisket  meat  100 portions  4 trays  ready Fri 8 Jan 08:40

    Oven (meat oven, holds 4 trays)
      Thu 7 Jan  16:00-20:00  Brisket: Braise  trays 1-4  150C  4/4 full

    Bench (meat bench, holds 2 trays)
      Fri 8 Jan  08:00-08:20  Brisket: Slice  trays 1-2  2/2 full
      Fri 8 Jan  08:20-08:40  Brisket: Slice  trays 3-4  2/2 full

    Walk-in (meat fridge, holds 4 trays)
      Thu 7 Jan  20:00 to Fri 8 Jan 08:00  Brisket: hold after Braise  trays 1-2  4/4 full
      Thu 7 Jan  20:00 to Fri 8 Jan 08:20  Brisket: hold after Braise  trays 3-4  4/4 full
      Fri 8 Jan  08:20-12:00               Brisket: hold after Slice   trays 1-2  2/4 full
      Fri 8 Jan  08:40-12:00               Brisket: hold after Slice   trays 3-4  4/4 full

    SUPERVISOR
      no step needs him

    """

  with_tool(() => { expect run_on(event) == CommandResult { stdout } })
}

test "a hold is supervised for no longer than it lasts" with scenarios {
  event = """
    serve 2027-01-07 12:00
    cutoff none
    open 2027-01-07 11:20 to 12:00
    supervisor 2027-01-07 11:00 to 12:00
    equipment Bench: neutral bench
    equipment Cooler: meat fridge, 1 tray, shared
    allow neutral on neutral
    allow neutral on meat fridge
    supervise neutral on meat fridge: first 30m
    recipe Salad: neutral, 30 portions per tray
    step Toss: bench, 20m, then hold in fridge
    order Salad: 60 portions
    """

  stdout = """
    PREP SCHEDULE
      Work starts  Thu 7 Jan 2027 11:20
      Work ends    Thu 7 Jan 2027 12:00
      Cutoff       none
      Serving      Thu 7 Jan 2027 12:00

    DISHES
      Salad  neutral  60 portions  2 trays  ready Thu 7 Jan 12:00  uses meat equipment

    Bench (neutral bench, holds 1 tray)
      Thu 7 Jan  11:20-11:40  Salad: Toss  tray 1  1/1 full
      Thu 7 Jan  11:40-12:00  Salad: Toss  tray 2  1/1 full

    Cooler (meat fridge, holds 1 tray)
      Thu 7 Jan  11:40-12:00  Salad: hold after Toss  tray 1  1/1 full  SUPERVISOR 11:40-12:00

    SUPERVISOR MUST BE PRESENT
      Thu 7 Jan 11:40-12:00 (20m)
        11:40-12:00  Cooler  Salad: hold after Toss  tray 1

    """

  with_tool(() => { expect run_on(event) == CommandResult { stdout } })
}

test "soup is held in the oven that baked the challah" with scenarios {
  event = """
    serve 2027-01-08 19:00
    cutoff 2027-01-08 16:11
    open 2027-01-08 15:00 to 16:10
    supervisor 2027-01-08 15:00 to 16:05
    equipment Oven: meat oven, 4 trays, heat change 15m
    equipment Kettle: meat pot, 2 trays
    allow meat on meat
    allow neutral on meat oven
    allow meat after neutral on meat oven
    supervise any on any oven: first 5m
    recipe Challah: neutral, 24 portions per tray
    step Bake: oven, 45m, 180C
    recipe Soup: meat, 40 portions per tray
    step Simmer: pot, 1h, then hold in oven at 90C
    order Challah: 48 portions
    order Soup: 80 portions
    """

  stdout = """
    PREP SCHEDULE
      Work starts  Fri 8 Jan 2027 15:00
      Work ends    Fri 8 Jan 2027 16:00
      Cutoff       Fri 8 Jan 2027 16:11
      Serving      Fri 8 Jan 2027 19:00

    DISHES
      Challah  neutral  48 portions  2 trays  ready Fri 8 Jan 15:45  uses meat equipment
      Soup     meat     80 portions  2 trays  ready Fri 8 Jan 16:00

    Oven (meat oven, holds 4 trays)
      Fri 8 Jan  15:00-15:45  Challah: Bake            trays 1-2  180C  2/4 full  SUPERVISOR 15:00-15:05
      Fri 8 Jan  16:00-19:00  Soup: hold after Simmer  trays 1-2  90C   2/4 full  meat after neutral; SUPERVISOR 16:00-16:05

    Kettle (meat pot, holds 2 trays)
      Fri 8 Jan  15:00-16:00  Soup: Simmer  trays 1-2  2/2 full

    SUPERVISOR MUST BE PRESENT
      Fri 8 Jan 15:00-15:05 (5m)
        15:00-15:05  Oven  Challah: Bake  trays 1-2
      Fri 8 Jan 16:00-16:05 (5m)
        16:00-16:05  Oven  Soup: hold after Simmer  trays 1-2

    """

  with_tool(() => { expect run_on(event) == CommandResult { stdout } })
}
