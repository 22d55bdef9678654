# Reviews

## 8 January 2027, at 1cdf833
One bug was found. No printed schedule broke a rule about meat and dairy, room, heat, hours or the supervisor.

### Bug: a neutral dish is held in meat equipment when it could stay neutral
    serve 2027-01-08 19:00
    cutoff 2027-01-08 16:11
    open 2027-01-08 06:00 to 16:00
    equipment Pareve oven: neutral oven, 6 trays, heat change 15m
    equipment Meat oven: meat oven, 6 trays, heat change 15m
    allow neutral on neutral
    allow neutral on meat oven
    recipe Kugel: neutral, 20 portions per tray
      step Bake: oven, 45m, 180C, then hold in oven at 80C
    recipe Potatoes: neutral, 20 portions per tray
      step Roast: oven, 1h, 200C
    order Kugel: 40 portions
    order Potatoes: 40 portions

**The right answer** leaves the meat oven unused: the potatoes roast 14:00-15:00, the kugel bakes 15:15-16:00, and the pareve oven is turned down. The program prints just that if `allow neutral on meat oven` is left out. NOTES.md says that "a dish keeps to equipment of its own designation when its whole order fits there", except on a tight day, and that trays "don't move to equipment of another designation for nothing". This is two hours' work in a ten-hour day.

**What it did.** It exits with 0, and the kugel is marked "uses meat equipment":

    Pareve oven (neutral oven, holds 6 trays)
      Fri 8 Jan  14:00-14:45  Kugel: Bake      trays 1-2  180C  2/6 full
      Fri 8 Jan  15:00-16:00  Potatoes: Roast  trays 1-2  200C  2/6 full

    Meat oven (meat oven, holds 6 trays)
      Fri 8 Jan  14:45-19:00  Kugel: hold after Bake  trays 1-2  80C  2/6 full

If the kugel bakes for 75m, it stays neutral.

It also happens with one dish, and nothing to turn down. With the same first three lines, this puts tray 4 in the meat fridge. Without `allow neutral on meat fridge`, all four trays get a schedule on neutral equipment, from 13:15.

    equipment Pareve oven: neutral oven, 2 trays, heat change 15m
    equipment Bench: neutral bench, 4 trays
    equipment Pareve fridge: neutral fridge, 1 tray, shared
    equipment Meat fridge: meat fridge, 20 trays, shared
    allow neutral on neutral
    allow neutral on meat fridge
    recipe Kugel: neutral, 20 portions per tray
      step Mix: bench, 1h, then hold in fridge
      step Bake: oven, 45m, 180C
    order Kugel: 80 portions

The rules allow both schedules, and the dish is marked. README.md also says that cooking only moves if the holds can't be added to it. If the owner wants that to come first, it's those two lines of NOTES.md that are wrong.

### For the owner to decide
1. **Should a refusal say when `shared` is what's missing?** Take `equipment Small: meat fridge, 8 trays`, `equipment D: dairy fridge, 8 trays, shared`, `allow meat on meat`, and a chicken that's held in a fridge. The supervisor is asked "May meat food use a dairy fridge?" After his no, it says "the rules forbid every fridge", though they allow the meat one. Neither answer mentions `shared`.
2. **Should a temperature after a hold be refused?** `step Slice: bench, 20m, then hold in warmer, 70C` has a comma in place of `at`. It's accepted, with the bench at 70C and the hold at no temperature. Only the timeline's column of temperatures shows it.
3. **Should "only N of its trays could be placed" mean that an order of N gets a schedule?** A caterer would cut the order to that. In 1 of about 2,900 drawn refusals it didn't help: a dish with four oven steps and three holds was told "only 4 of its 5 trays", and orders of 4 and of 3 were refused too. README.md says that the search can miss.

### What was tried
- About 6,500 drawn events, with holds, turning down, changeovers and supervision. None panicked. All 3,130 schedules passed an audit that uses none of the program's code. Every printed yes gave a schedule, and no dish that fits alone was blamed.
- The gaps that README.md names in the search. Of about 10,700 drawn Friday menus that are held in ovens, 2,800 were refused, and a separate random search solved none of those. All of 600 menus that only just fit in three to five warmers got a schedule. So did all of 1,738 whose holds have one place each and can be added as they stand.
- The build from before turning down. All of 1,960 events with no cooler hold printed the same, and none of 671 others lost its schedule.
- By hand: joining an oven that's turned down, turning down twice, C and F, no `heat change`, odd lengths, times and time zones, years 1 and 9999, control characters in names, a folder as input, a full disk, and the output piped back in. Orders of 300 to 1,000,000 trays of one dish took at most 7 seconds.

## 8 January 2027, a second review, at 4a8c928
One more bug was found. The code hasn't changed since the review above, so its bug still stands. This one looked at long menus, rules about what may follow what, and time.

### Bug: a menu with four days to spare is refused, depending on the order of its files
This writes 30 dishes for 500 guests, in a kitchen that's open from Sunday to Friday. As in examples/rules.txt, meat may follow neutral food in a meat oven, and nothing is said about the reverse. There are no holds, supervised steps, `within` or `keeps`.

    echo "serve 2027-01-08 18:00
    cutoff 2027-01-08 16:11
    allow meat on meat
    allow neutral on neutral
    allow neutral on meat oven
    allow meat after neutral on meat oven" > kitchen.txt
    for day in 3 4 5 6 7 8; do echo "open 2027-01-0$day 06:00 to 22:00"; done >> kitchen.txt
    for i in 1 2 3; do
      echo "equipment Oven $i: meat oven, 20 trays, heat change 10m
      equipment Meat bench $i: meat bench
      equipment Pareve bench $i: neutral bench"
    done >> kitchen.txt
    for food in meat neutral; do
      for i in $(seq 15); do
        echo "recipe $food $i: $food, 20 portions per tray
        step Prep: bench, 3m
        step Bake: oven, 30m, $((160 + i % 3 * 20))C
        step Plate: bench, 2m
        order $food $i: 500 portions"
      done > $food.txt
    done
    echo "forbid neutral after meat on meat oven" > no.txt

**The right answer** is a schedule that bakes the neutral dishes first. The program prints one for `kitchen.txt meat.txt neutral.txt`, with or without no.txt. Its work starts on Thursday at 15:02, so Sunday to Wednesday aren't used. README.md says to give the files "in any order". NOTES.md allows a question only if the search finds no schedule, and README.md warns that the search can miss, but "mostly when the hours, or a recipe's `within` and `keeps`, leave little to spare". This is 17 open hours of 90, and a smaller event than its banquet.

**What it did.** For `kitchen.txt neutral.txt meat.txt` it exits with 3, and asks the supervisor for a leniency that isn't needed:

    NO SCHEDULE UNTIL THE SUPERVISOR RULES
    ...
    1. May neutral food use a meat oven after meat food, and how soon?

With his no, which is no.txt, it exits with 1 in about a second. A caterer would cut the menu, or hire an oven:

    NO SCHEDULE FOUND
    - Each dish fits alone, but no way was found to fit them all. Room ran out most often for meat 1, meat 2, meat 3.

Three more weeks of open hours don't help. It also happens with 24 dishes for 800 guests, and 20 for 1,000, but not with 24 for 600. With 30 dishes for 1,000 it happens when meat and neutral recipes alternate in one file, too. There, adding `keeps 48h` to the meat dishes, which only takes freedom away, gets a schedule.

### For the owner to decide
1. **Should README.md's times cover finding the supervisor's questions on a tight menu?** It says up to about 20 seconds, for 40 dishes. One drawn menu of 12 dishes for 800 guests, with holds, took 59 and 61 seconds on four cores, and ended in 18 questions. Of about 170 like it, the next slowest took 31. Keeping a past year's `open` and `supervisor` lines in a file made most of the slow answers 4 to 14 times slower, up to 68 seconds for 20 dishes.
2. **Should a blank line or a comment end a recipe?** If `# recipe Cheesecake: dairy, 16 portions per tray` is commented out and its steps aren't, they join the recipe above, even across a blank line. The schedule then has "Chicken: Bake" at 150C after "Chicken: Roast", with no warning.

### What was tried
- 3,000 drawn events of up to four dishes, with holds and one-way changeovers. Each of the 2,256 that got a schedule kept one with more days, larger equipment, more of the supervisor's hours, or no `within` and `keeps`. None panicked.
- 800 menus made of up to seven separate groups that each get a schedule. All got one.
- 384 loose menus of 6 to 40 two-step dishes, in which neutral food has to come before meat, or have an oven of its own. All got a schedule. Those had four-tray benches, and the bug only showed with three steps and one-tray benches.
- For time: 160 single dishes of up to 2,000 trays, most with holds, none of which took over 12 seconds. Banquets of 40 dishes with no rules at all took up to 32.
- By hand: supervised steps and holds through the hour that the clocks repeat, Hebrew and Turkish names, `-` as a file, and an empty or unknown `TZ`.
