// The hours of the kitchen and the supervisor, to the minute.
import server/scenarios { CommandResult }
import ../main { run_on, with_tool }

test "brisket braises overnight, with no minute to spare in its hours or its waits" with scenarios {
  event = """
    serve 2027-01-08 19:00
    cutoff 2027-01-08 16:11
    open 2027-01-07 19:30 to 20:01
    open 2027-01-08 07:59 to 08:00
    open 2027-01-08 15:30 to 17:00
    supervisor 2027-01-07 19:30 to 20:00
    equipment Oven: meat oven, 4 trays
    equipment Bench: meat bench, 2 trays
    allow meat on meat
    recipe Brisket: meat, 25 portions per tray, keeps 2h50m
    step Rub: bench, 30m, supervised
    step Braise: oven, 12h, 110C, unattended
    step Slice: bench, 20m, within 7h50m
    order Brisket: 45 portions
    """

  stdout = """
    PREP SCHEDULE
      Work starts  Thu 7 Jan 2027 19:30
      Work ends    Fri 8 Jan 2027 16:10
      Cutoff       Fri 8 Jan 2027 16:11
      Serving      Fri 8 Jan 2027 19:00

    DISHES
      Brisket  meat  45 portions  2 trays  ready Fri 8 Jan 16:10  tray 2 has 20 portions

    Oven (meat oven, holds 4 trays)
      Thu 7 Jan  20:00 to Fri 8 Jan 08:00  Brisket: Braise  trays 1-2  110C  2/4 full

    Bench (meat bench, holds 2 trays)
      Thu 7 Jan  19:30-20:00  Brisket: Rub    trays 1-2  2/2 full  SUPERVISOR 19:30-20:00
      Fri 8 Jan  15:50-16:10  Brisket: Slice  trays 1-2  2/2 full

    SUPERVISOR MUST BE PRESENT
      Thu 7 Jan 19:30-20:00 (30m)
        19:30-20:00  Bench  Brisket: Rub  trays 1-2

    """

  with_tool(() => { expect run_on(event) == CommandResult { stdout } })
}

test "a supervised step that's a minute longer than his visit is refused" with scenarios {
  event = """
    serve 2027-01-08 19:00
    cutoff 2027-01-08 16:11
    open 2027-01-08 06:00 to 16:00
    supervisor 2027-01-08 08:00 to 08:44
    equipment Grill: meat grill, 2 trays
    allow meat on meat
    recipe Liver: meat, 20 portions per tray
    step Broil: grill, 45m, supervised
    order Liver: 40 portions
    """

  stdout = """
    NO SCHEDULE FOUND
    - Liver: Broil (45m) needs the supervisor, and doesn't fit in his hours.
    - It would fit if the supervisor could be there at other hours too.

    """

  with_tool(() => {
    expect run_on(event) == CommandResult { exit_code: 1, stdout }
  })
}
