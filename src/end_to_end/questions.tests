// What the supervisor is asked, and what his answers do.
import server/scenarios { CommandResult, run_command }
import ../main { friday_schedule, rules, run_on, short_friday, with_tool }

const challah_question = """
  NO SCHEDULE UNTIL THE SUPERVISOR RULES
  The rules don't cover the cases below. The cooking fits if he allows them all.

  1. May neutral food use a meat oven?
     It concerns Challah.
     If so, add this line:   allow neutral on meat oven
     If not, add this line:  forbid neutral on meat oven

  """

test "a case that the rules don't cover goes to the supervisor" with scenarios {
  with_tool(() => {
    scenarios.write_file("fewer", rules.utf8_lossy().replace("allow neutral on meat oven", ""))
    expect run_command("kitchen fewer friday")
      == CommandResult { exit_code: 3, stdout: challah_question }

    scenarios.write_file("yes", "allow neutral on meat oven")
    expect run_command("kitchen fewer friday yes").stdout == friday_schedule.utf8_lossy()
    scenarios.write_file("no", "forbid neutral on meat oven")
    expect run_command("kitchen fewer friday no") == CommandResult {
      exit_code: 1,
      stdout: "NO SCHEDULE FOUND\n- Challah: Bake (35m): the rules forbid every oven.\n",
    }
  })
}

test "he's asked how soon dairy may follow meat, and his wait is kept" with scenarios {
  with_tool(() => {
    scenarios.write_file(
      "event.txt",
      short_friday + """
        equipment Oven: neutral oven, 4 trays
        allow any on neutral oven
        forbid meat after dairy on neutral oven
        recipe Cheesecake: dairy, 16 portions per tray
          step Bake: oven, 1h, 150C
        order Brisket: 40 portions
        order Cheesecake: 16 portions
        """,
    )
    expect run_command("event.txt") == CommandResult {
      exit_code: 3,
      stdout: """
        NO SCHEDULE UNTIL THE SUPERVISOR RULES
        The rules don't cover the cases below. The cooking fits if he allows them all, with no wait.

        1. May dairy food use a neutral oven after meat food, and how soon?
           It concerns Cheesecake.
           If at once, add this:   allow dairy after meat on neutral oven
           If after a wait, add:   allow dairy after meat on neutral oven: wait LENGTH
           If not, add this line:  forbid dairy after meat on neutral oven

        """,
    }

    scenarios.write_file("answer.txt", "allow dairy after meat on neutral oven: wait LENGTH")
    left_in = run_command("event.txt answer.txt")
    expect left_in.exit_code == 2 and left_in.stdout == ""
    expect left_in.stderr.starts_with("kosher-prep: answer.txt:1: ")

    scenarios.write_file("answer.txt", "allow dairy after meat on neutral oven: wait 4h")
    expect run_command("event.txt answer.txt") == CommandResult {
      stdout: """
        PREP SCHEDULE
          Work starts  Fri 8 Jan 2027 08:00
          Work ends    Fri 8 Jan 2027 16:00
          Cutoff       Fri 8 Jan 2027 16:11
          Serving      Fri 8 Jan 2027 18:00

        DISHES
          Brisket     meat   40 portions  2 trays  ready Fri 8 Jan 11:00  uses neutral equipment
          Cheesecake  dairy  16 portions  1 tray   ready Fri 8 Jan 16:00  uses neutral equipment

        Oven (neutral oven, holds 4 trays)
          Fri 8 Jan  08:00-11:00  Brisket: Braise   trays 1-2  160C  2/4 full
          Fri 8 Jan  15:00-16:00  Cheesecake: Bake  tray 1     150C  1/4 full  dairy 4h or more after meat

        SUPERVISOR
          no step needs him

        """,
    }
  })
}

test "a wait is only mentioned for one food after another" with scenarios {
  with_tool(() => {
    scenarios.write_file(
      "challah",
      short_friday + """
        equipment Oven: meat oven, 4 trays
        allow meat on meat
        forbid meat after neutral on meat oven
        recipe Challah: neutral, 24 portions per tray
          step Bake: oven, 35m, 180C
        order Challah: 48 portions
        """,
    )
    expect run_command("challah") == CommandResult { exit_code: 3, stdout: challah_question }

    scenarios.write_file("brisket", "order Brisket: 40 portions")
    expect run_command("challah brisket") == CommandResult {
      exit_code: 3,
      stdout: """
        NO SCHEDULE UNTIL THE SUPERVISOR RULES
        The rules don't cover the cases below. The cooking fits if he allows them all, with no wait.

        1. May neutral food use a meat oven?
           It concerns Challah.
           If so, add this line:   allow neutral on meat oven
           If not, add this line:  forbid neutral on meat oven

        2. May neutral food use a meat oven after meat food, and how soon?
           It concerns Challah.
           If at once, add this:   allow neutral after meat on meat oven
           If after a wait, add:   allow neutral after meat on meat oven: wait LENGTH
           If not, add this line:  forbid neutral after meat on meat oven

        """,
    }
  })
}

test "a no leaves alone a dish that the rules allow by name" with scenarios {
  with_tool(() => {
    scenarios.write_file(
      "named",
      rules.utf8_lossy()
        .replace("allow neutral on meat oven", "allow neutral on meat oven for Challah"),
    )
    scenarios.write_file(
      "kugel",
      """
        recipe Kugel: neutral, 20 portions per tray
          step Bake: oven, 30m, 180C
        """,
    )
    scenarios.write_file("more", "order Kugel: 20 portions")
    asked = run_command("kitchen named friday kugel more").stdout
    (_, some(no)) = asked.cut_text("If not, add this line:") else panic("there's a question")
    scenarios.write_file("no", no)
    expect run_command("kitchen named friday kugel no").stdout == friday_schedule.utf8_lossy()
    expect run_command("kitchen named friday kugel more no").stdout
      == "NO SCHEDULE FOUND\n- Kugel: Bake (30m): the rules forbid every oven.\n"
  })
}

test "a hold that the rules don't cover goes to the supervisor" with scenarios {
  event = """
    serve 2027-01-08 19:00
    cutoff 2027-01-08 16:11
    open 2027-01-08 08:00 to 16:00
    equipment Oven: neutral oven, 4 trays
    equipment Warmer: meat warmer, 4 trays, shared
    allow meat on meat
    allow neutral on neutral
    recipe Kugel: neutral, 24 portions per tray
    step Bake: oven, 1h30m, 190C, then hold in warmer at 70C
    order Kugel: 48 portions
    """

  stdout = """
    NO SCHEDULE UNTIL THE SUPERVISOR RULES
    The rules don't cover the cases below. The cooking fits if he allows them all.

    1. May neutral food use a meat warmer?
       It concerns Kugel.
       If so, add this line:   allow neutral on meat warmer
       If not, add this line:  forbid neutral on meat warmer

    """

  with_tool(() => {
    expect run_on(event) == CommandResult { exit_code: 3, stdout }
  })
}

test "a no has a line for each dish, if another is allowed by name" with scenarios {
  event = """
    serve 2027-01-08 19:00
    cutoff 2027-01-08 16:11
    open 2027-01-08 06:00 to 16:00
    equipment Oven: meat oven, 6 trays
    allow neutral on meat oven for Challah
    recipe Challah: neutral, 24 portions per tray
    step Bake: oven, 35m, 180C
    recipe Kugel: neutral, 20 portions per tray
    step Bake: oven, 1h, 180C
    recipe Rolls: neutral, 30 portions per tray
    step Bake: oven, 20m, 200C
    order Challah: 48 portions
    order Kugel: 40 portions
    order Rolls: 60 portions
    """

  stdout = """
    NO SCHEDULE UNTIL THE SUPERVISOR RULES
    The rules don't cover the cases below. The cooking fits if he allows them all.

    1. May neutral food use a meat oven?
       It concerns Kugel, Rolls.
       If so, add this line:   allow neutral on meat oven
       If not, add this line:  forbid neutral on meat oven for Kugel
                and this one:  forbid neutral on meat oven for Rolls

    """

  with_tool(() => {
    expect run_on(event) == CommandResult { exit_code: 3, stdout }
  })
}
