# Reviews

## 8 January 2027, at 1cdf833
One bug was found. No printed schedule broke a rule about meat and dairy, room, heat, hours or the supervisor.

### Bug: a neutral dish is held in meat equipment when it could stay neutral
    serve 2027-01-08 19:00
    cutoff 2027-01-08 16:11
    open 2027-01-08 06:00 to 16:00
    equipment Pareve oven: neutral oven, 6 trays, heat change 15m
    equipment Meat oven: meat oven, 6 trays, heat change 15m
    allow neutral on neutral
    allow neutral on meat oven
    recipe Kugel: neutral, 20 portions per tray
      step Bake: oven, 45m, 180C, then hold in oven at 80C
    recipe Potatoes: neutral, 20 portions per tray
      step Roast: oven, 1h, 200C
    order Kugel: 40 portions
    order Potatoes: 40 portions

**The right answer** leaves the meat oven unused: the potatoes roast 14:00-15:00, the kugel bakes 15:15-16:00, and the pareve oven is turned down. The program prints just that if `allow neutral on meat oven` is left out. NOTES.md says that "a dish keeps to equipment of its own designation when its whole order fits there", except on a tight day, and that trays "don't move to equipment of another designation for nothing". This is two hours' work in a ten-hour day.

**What it did.** It exits with 0, and the kugel is marked "uses meat equipment":

    Pareve oven (neutral oven, holds 6 trays)
      Fri 8 Jan  14:00-14:45  Kugel: Bake      trays 1-2  180C  2/6 full
      Fri 8 Jan  15:00-16:00  Potatoes: Roast  trays 1-2  200C  2/6 full

    Meat oven (meat oven, holds 6 trays)
      Fri 8 Jan  14:45-19:00  Kugel: hold after Bake  trays 1-2  80C  2/6 full

If the kugel bakes for 75m, it stays neutral.

It also happens with one dish, and nothing to turn down. With the same first three lines, this puts tray 4 in the meat fridge. Without `allow neutral on meat fridge`, all four trays get a schedule on neutral equipment, from 13:15.

    equipment Pareve oven: neutral oven, 2 trays, heat change 15m
    equipment Bench: neutral bench, 4 trays
    equipment Pareve fridge: neutral fridge, 1 tray, shared
    equipment Meat fridge: meat fridge, 20 trays, shared
    allow neutral on neutral
    allow neutral on meat fridge
    recipe Kugel: neutral, 20 portions per tray
      step Mix: bench, 1h, then hold in fridge
      step Bake: oven, 45m, 180C
    order Kugel: 80 portions

The rules allow both schedules, and the dish is marked. README.md also says that cooking only moves if the holds can't be added to it. If the owner wants that to come first, it's those two lines of NOTES.md that are wrong.

### For the owner to decide
1. **Should a refusal say when `shared` is what's missing?** Take `equipment Small: meat fridge, 8 trays`, `equipment D: dairy fridge, 8 trays, shared`, `allow meat on meat`, and a chicken that's held in a fridge. The supervisor is asked "May meat food use a dairy fridge?" After his no, it says "the rules forbid every fridge", though they allow the meat one. Neither answer mentions `shared`.
2. **Should a temperature after a hold be refused?** `step Slice: bench, 20m, then hold in warmer, 70C` has a comma in place of `at`. It's accepted, with the bench at 70C and the hold at no temperature. Only the timeline's column of temperatures shows it.
3. **Should "only N of its trays could be placed" mean that an order of N gets a schedule?** A caterer would cut the order to that. In 1 of about 2,900 drawn refusals it didn't help: a dish with four oven steps and three holds was told "only 4 of its 5 trays", and orders of 4 and of 3 were refused too. README.md says that the search can miss.

### What was tried
- About 6,500 drawn events, with holds, turning down, changeovers and supervision. None panicked. All 3,130 schedules passed an audit that uses none of the program's code. Every printed yes gave a schedule, and no dish that fits alone was blamed.
- The gaps that README.md names in the search. Of about 10,700 drawn Friday menus that are held in ovens, 2,800 were refused, and a separate random search solved none of those. All of 600 menus that only just fit in three to five warmers got a schedule. So did all of 1,738 whose holds have one place each and can be added as they stand.
- The build from before turning down. All of 1,960 events with no cooler hold printed the same, and none of 671 others lost its schedule.
- By hand: joining an oven that's turned down, turning down twice, C and F, no `heat change`, odd lengths, times and time zones, years 1 and 9999, control characters in names, a folder as input, a full disk, and the output piped back in. Orders of 300 to 1,000,000 trays of one dish took at most 7 seconds.
