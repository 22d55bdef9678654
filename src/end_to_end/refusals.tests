// What's said to be in the way when there's no schedule.
import server/scenarios { CommandResult, run_command }
import ../main { rules, run_on, with_tool }

test "what's in the way is listed, along with any question that has to be asked" with scenarios {
  with_tool(() => {
    scenarios.write_file("fewer", rules.utf8_lossy().replace("allow neutral on meat oven", ""))
    scenarios.write_file("more", "order Chicken soup: 300 portions")
    expect run_command("kitchen fewer friday more") == CommandResult {
      exit_code: 1,
      stdout: """
        NO SCHEDULE FOUND
        - Chicken soup: only 16 of its 19 trays could be placed, even with the kitchen to itself.
        - It would fit if the supervisor could be there at other hours too.

        The supervisor also has to rule on these cases, which the rules don't cover.

        1. May neutral food use a meat oven?
           It concerns Challah.
           If so, add this line:   allow neutral on meat oven
           If not, add this line:  forbid neutral on meat oven

        """,
    }
  })
}

test "a hold that the rules forbid is named" with scenarios {
  event = """
    serve 2027-01-08 19:00
    cutoff 2027-01-08 16:11
    open 2027-01-08 08:00 to 16:00
    equipment Oven: dairy oven, 4 trays
    equipment Warmer: meat warmer, 4 trays, shared
    allow dairy on dairy
    forbid dairy on meat
    recipe Blintzes: dairy, 20 portions per tray
    step Bake: oven, 30m, 180C, then hold in warmer at 70C
    order Blintzes: 40 portions
    """

  stdout = """
    NO SCHEDULE FOUND
    - Blintzes: hold after Bake: the rules forbid every warmer.
    - It would fit if no food had to be held.

    """

  with_tool(() => {
    expect run_on(event) == CommandResult { exit_code: 1, stdout }
  })
}

const unmarked_fridge = """
  serve 2027-01-08 19:00
  cutoff 2027-01-08 16:11
  open 2027-01-08 06:00 to 16:00
  equipment Combi: meat oven, 6 trays
  equipment Small: meat fridge, 8 trays
  equipment Cooler: dairy fridge, 8 trays, shared
  allow meat on meat
  recipe Chicken: meat, 20 portions per tray
  step Roast: oven, 1h, 190C, then hold in fridge
  order Chicken: 80 portions
  """

test "a question about a fridge comes with the one that isn't marked shared" with scenarios {
  stdout = """
    NO SCHEDULE UNTIL THE SUPERVISOR RULES
    The rules don't cover the cases below. The cooking fits if he allows them all.

    1. May meat food use a dairy fridge?
       It concerns Chicken.
       If so, add this line:   allow meat on dairy fridge
       If not, add this line:  forbid meat on dairy fridge

    Small isn't marked shared, so it can't hold food.

    """

  with_tool(() => {
    expect run_on(unmarked_fridge) == CommandResult { exit_code: 3, stdout }
  })
}

test "the rules aren't said to forbid fridges that only aren't marked shared" with scenarios {
  event = unmarked_fridge + """

    forbid meat on dairy
    equipment Milk fridge: dairy fridge, 4 trays
    equipment Chiller: meat fridge, 4 trays
    recipe Brisket: meat, 25 portions per tray
    step Braise: oven, 4h, 150C, then hold in fridge
    order Brisket: 50 portions
    """

  stdout = """
    NO SCHEDULE FOUND
    - Chicken: hold after Roast: the rules forbid every shared fridge.
    - Brisket: hold after Braise: the rules forbid every shared fridge.
    - It would fit if no food had to be held.

    Small isn't marked shared, so it can't hold food.
    Chiller isn't marked shared, so it can't hold food.

    """

  with_tool(() => {
    expect run_on(event) == CommandResult { exit_code: 1, stdout }
  })
}

test "a neutral dish that needs both sides is refused alike for a step and for a hold"
    with scenarios {
  event = """
    serve 2027-01-08 19:00
    cutoff 2027-01-08 16:11
    open 2027-01-08 06:00 to 16:00
    equipment Mixer: dairy mixer
    equipment Oven: meat oven, 4 trays
    equipment Cooler: dairy fridge, 8 trays, shared
    allow pareve on meat oven
    allow pareve on dairy
    recipe Challah: pareve, 24 portions per tray
    step Knead: mixer, 15m
    step Bake: oven, 35m, 180C
    recipe Kugel: pareve, 20 portions per tray
    step Bake: oven, 1h, 180C, then hold in fridge
    order challah: 24 portions
    order KUGEL: 20 portions
    """

  stdout = """
    NO SCHEDULE FOUND
    - Challah is neutral, and would touch both meat and dairy equipment. That's never planned, so take it to the supervisor.
    - Kugel is neutral, and would touch both meat and dairy equipment. That's never planned, so take it to the supervisor.

    """

  with_tool(() => {
    expect run_on(event) == CommandResult { exit_code: 1, stdout }
  })
}

test "a rule that forbids wins over one that allows a dish by name" with scenarios {
  event = """
    serve 2027-01-08 19:00
    cutoff 2027-01-08 16:11
    open 2027-01-08 06:00 to 16:00
    equipment Oven: meat oven, 6 trays
    equipment Kettle: meat pot, 2 trays
    allow dairy on meat oven for Cheesecake
    forbid dairy on meat
    recipe Cheesecake: dairy, 16 portions per tray
    step Bake: oven, 1h, 150C
    recipe Tzimmes: neutral, 40 portions per tray
    step Simmer: pot, 2h
    order Cheesecake: 32 portions
    order Tzimmes: 80 portions
    """

  stdout = """
    NO SCHEDULE FOUND
    - Cheesecake: Bake (1h): the rules forbid every oven.

    The supervisor also has to rule on these cases, which the rules don't cover.

    1. May neutral food use a meat pot?
       It concerns Tzimmes.
       If so, add this line:   allow neutral on meat pot
       If not, add this line:  forbid neutral on meat pot

    """

  with_tool(() => {
    expect run_on(event) == CommandResult { exit_code: 1, stdout }
  })
}
