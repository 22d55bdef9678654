// Equipment that's turned down with the food left in.
import server/scenarios { CommandResult }
import ../main { run_on, with_tool }

const combi_chicken = """
  serve 2027-01-08 19:00
  cutoff 2027-01-08 16:11
  open 2027-01-08 14:30 to 15:30
  equipment Combi: meat oven, 6 trays, heat change 15m
  allow meat on meat
  recipe Chicken: meat, 20 portions per tray
  step Roast: oven, 1h, 190C, then hold in oven at 80C
  order Chicken: 80 portions
  """

const combi_schedule = """
  PREP SCHEDULE
    Work starts  Fri 8 Jan 2027 14:30
    Work ends    Fri 8 Jan 2027 15:30
    Cutoff       Fri 8 Jan 2027 16:11
    Serving      Fri 8 Jan 2027 19:00

  DISHES
    Chicken  meat  80 portions  4 trays  ready Fri 8 Jan 15:30

  Combi (meat oven, holds 6 trays)
    Fri 8 Jan  14:30-15:30  Chicken: Roast             trays 1-4  190C  4/6 full
    Fri 8 Jan  15:30-19:00  Chicken: hold after Roast  trays 1-4  80C   4/6 full  turn down from 190C

  SUPERVISOR
    no step needs him

  """

test "the only oven is turned down, and the chicken stays in" with scenarios {
  with_tool(() => {
    expect run_on(combi_chicken) == CommandResult { stdout: combi_schedule }
  })
}

test "a hold at the step's own temperature isn't turned down" with scenarios {
  stdout = combi_schedule.replace("80C   4/6 full  turn down from 190C", "190C  4/6 full")
  with_tool(() => {
    expect run_on(combi_chicken.replace("at 80C", "at 190C")) == CommandResult { stdout }
  })
}

test "turning up, or going to the other scale, still takes the heat change" with scenarios {
  stdout = """
    NO SCHEDULE FOUND
    - Chicken: its steps don't fit one after another, in the hours and the waits that are given.
    - It would fit if no food had to be held.

    """

  with_tool(() => {
    expect run_on(combi_chicken.replace("at 80C", each("at 200C", "at 170F")))
      == CommandResult { exit_code: 1, stdout }
  })
}

const chicken_and_soup = """
  serve 2027-01-08 19:00
  cutoff 2027-01-08 16:11
  open 2027-01-08 14:00 to 15:15
  equipment Combi: meat oven, 6 trays, heat change 15m
  allow meat on meat
  recipe Chicken: meat, 20 portions per tray
  step Roast: oven, 1h, 190C, supervised first 5m, then hold in oven at 80C
  order Chicken: 80 portions
  supervisor 2027-01-08 14:00 to 14:05
  equipment Kettle: meat pot
  recipe Soup: meat, 40 portions per tray
  step Simmer: pot, 1h15m, then hold in oven at 80C
  order Soup: 40 portions
  """

test "soup joins the chicken once the heat change has gone by" with scenarios {
  stdout = """
    PREP SCHEDULE
      Work starts  Fri 8 Jan 2027 14:00
      Work ends    Fri 8 Jan 2027 15:15
      Cutoff       Fri 8 Jan 2027 16:11
      Serving      Fri 8 Jan 2027 19:00

    DISHES
      Chicken  meat  80 portions  4 trays  ready Fri 8 Jan 15:00
      Soup     meat  40 portions  1 tray   ready Fri 8 Jan 15:15

    Combi (meat oven, holds 6 trays)
      Fri 8 Jan  14:00-15:00  Chicken: Roast             trays 1-4  190C  4/6 full  SUPERVISOR 14:00-14:05
      Fri 8 Jan  15:00-19:00  Chicken: hold after Roast  trays 1-4  80C   4/6 full  turn down from 190C
      Fri 8 Jan  15:15-19:00  Soup: hold after Simmer    tray 1     80C   5/6 full

    Kettle (meat pot, holds 1 tray)
      Fri 8 Jan  14:00-15:15  Soup: Simmer  tray 1  1/1 full

    SUPERVISOR MUST BE PRESENT
      Fri 8 Jan 14:00-14:05 (5m)
        14:00-14:05  Combi  Chicken: Roast  trays 1-4

    """

  with_tool(() => { expect run_on(chicken_and_soup) == CommandResult { stdout } })
}

test "soup that's a minute too early to join the chicken is held elsewhere" with scenarios {
  event = chicken_and_soup.replace("to 15:15", "to 15:14").replace("1h15m", "1h14m")
    + "\nequipment Small oven: neutral oven, 2 trays"
    + "\nallow meat on neutral oven for Soup"

  stdout = """
    PREP SCHEDULE
      Work starts  Fri 8 Jan 2027 14:00
      Work ends    Fri 8 Jan 2027 15:14
      Cutoff       Fri 8 Jan 2027 16:11
      Serving      Fri 8 Jan 2027 19:00

    DISHES
      Chicken  meat  80 portions  4 trays  ready Fri 8 Jan 15:00
      Soup     meat  40 portions  1 tray   ready Fri 8 Jan 15:14  uses neutral equipment

    Combi (meat oven, holds 6 trays)
      Fri 8 Jan  14:00-15:00  Chicken: Roast             trays 1-4  190C  4/6 full  SUPERVISOR 14:00-14:05
      Fri 8 Jan  15:00-19:00  Chicken: hold after Roast  trays 1-4  80C   4/6 full  turn down from 190C

    Kettle (meat pot, holds 1 tray)
      Fri 8 Jan  14:00-15:14  Soup: Simmer  tray 1  1/1 full

    Small oven (neutral oven, holds 2 trays)
      Fri 8 Jan  15:14-19:00  Soup: hold after Simmer  tray 1  80C  1/2 full

    SUPERVISOR MUST BE PRESENT
      Fri 8 Jan 14:00-14:05 (5m)
        14:00-14:05  Combi  Chicken: Roast  trays 1-4

    """

  with_tool(() => { expect run_on(event) == CommandResult { stdout } })
}

test "brisket stays in overnight, and the supervisor sees the oven turned down" with scenarios {
  event = """
    serve 2027-01-08 19:00
    cutoff 2027-01-08 16:11
    open 2027-01-07 16:00 to 20:00
    open 2027-01-08 15:00 to 15:20
    supervisor 2027-01-07 16:00 to 20:05
    equipment Big oven: meat oven, 4 trays, heat change 20m
    equipment Meat bench: meat bench, 2 trays
    allow meat on meat
    supervise any on any oven: first 5m
    recipe Brisket: meat, 25 portions per tray
    step Braise: oven, 4h, 300F, then hold in oven at 170F
    step Slice: bench, 20m
    order Brisket: 45 portions
    """

  stdout = """
    PREP SCHEDULE
      Work starts  Thu 7 Jan 2027 16:00
      Work ends    Fri 8 Jan 2027 15:20
      Cutoff       Fri 8 Jan 2027 16:11
      Serving      Fri 8 Jan 2027 19:00

    DISHES
      Brisket  meat  45 portions  2 trays  ready Fri 8 Jan 15:20  tray 2 has 20 portions

    Big oven (meat oven, holds 4 trays)
      Thu 7 Jan  16:00-20:00               Brisket: Braise             trays 1-2  300F  2/4 full  SUPERVISOR 16:00-16:05
      Thu 7 Jan  20:00 to Fri 8 Jan 15:00  Brisket: hold after Braise  trays 1-2  170F  2/4 full  turn down from 300F; SUPERVISOR 20:00-20:05

    Meat bench (meat bench, holds 2 trays)
      Fri 8 Jan  15:00-15:20  Brisket: Slice  trays 1-2  2/2 full

    SUPERVISOR MUST BE PRESENT
      Thu 7 Jan 16:00-16:05 (5m)
        16:00-16:05  Big oven  Brisket: Braise  trays 1-2
      Thu 7 Jan 20:00-20:05 (5m)
        20:00-20:05  Big oven  Brisket: hold after Braise  trays 1-2

    """

  with_tool(() => { expect run_on(event) == CommandResult { stdout } })
}

test "a kettle with no heat change is turned down too" with scenarios {
  event = """
    serve 2027-01-08 19:00
    cutoff 2027-01-08 16:11
    open 2027-01-08 12:00 to 15:00
    equipment Kettle: meat pot, 4 trays, shared
    allow meat on meat
    recipe Soup: meat, 40 portions per tray
    step Simmer: pot, 3h, 95C, then hold in pot at 75C
    order Soup: 80 portions
    """

  stdout = """
    PREP SCHEDULE
      Work starts  Fri 8 Jan 2027 12:00
      Work ends    Fri 8 Jan 2027 15:00
      Cutoff       Fri 8 Jan 2027 16:11
      Serving      Fri 8 Jan 2027 19:00

    DISHES
      Soup  meat  80 portions  2 trays  ready Fri 8 Jan 15:00

    Kettle (meat pot, holds 4 trays)
      Fri 8 Jan  12:00-15:00  Soup: Simmer             trays 1-2  95C  2/4 full
      Fri 8 Jan  15:00-19:00  Soup: hold after Simmer  trays 1-2  75C  2/4 full  turn down from 95C

    SUPERVISOR
      no step needs him

    """

  with_tool(() => { expect run_on(event) == CommandResult { stdout } })
}
