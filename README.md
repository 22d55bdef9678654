# Kosher Kitchen Prep Schedule

`kosher-prep` schedules a caterer's cooking across meat, dairy and neutral equipment, and says when the kitchen's religious supervisor must be there. Here is a whole event, which is in [examples/small/event.txt](examples/small/event.txt):

    serve 2027-01-08 18:00
    cutoff 2027-01-08 16:11
    open 2027-01-08 08:00 to 16:00
    supervisor 2027-01-08 09:00 to 13:00

    equipment Oven: meat oven, 4 trays
    equipment Bench: neutral bench
    allow meat on meat
    allow neutral on neutral

    recipe Brisket: meat, 20 portions per tray
      step Braise: oven, 3h, 160C, supervised first 5m
    recipe Herb salad: neutral, 40 portions per tray
      step Wash and check: bench, 30m, supervised

    order Brisket: 40 portions
    order Herb salad: 40 portions

Build the program, and give it that file:

    stet build -o tmp/kosher-prep
    tmp/kosher-prep examples/small/event.txt

It prints the schedule:

    PREP SCHEDULE
      Work starts  Fri 8 Jan 2027 12:30
      Work ends    Fri 8 Jan 2027 15:55
      Cutoff       Fri 8 Jan 2027 16:11
      Serving      Fri 8 Jan 2027 18:00

    DISHES
      Brisket     meat     40 portions  2 trays  ready Fri 8 Jan 15:55
      Herb salad  neutral  40 portions  1 tray   ready Fri 8 Jan 13:00

    Oven (meat oven, holds 4 trays)
      Fri 8 Jan  12:55-15:55  Brisket: Braise  trays 1-2  160C  2/4 full  SUPERVISOR 12:55-13:00

    Bench (neutral bench, holds 1 tray)
      Fri 8 Jan  12:30-13:00  Herb salad: Wash and check  tray 1  1/1 full  SUPERVISOR 12:30-13:00

    SUPERVISOR MUST BE PRESENT
      Fri 8 Jan 12:30-13:00 (30m)
        12:30-13:00  Bench  Herb salad: Wash and check  tray 1
        12:55-13:00  Oven   Brisket: Braise             trays 1-2

The program works backward from serving time, ends all work before the Sabbath or holiday, and shares oven loads where temperature and designation agree. It knows no kashrut rulings of its own. It applies the rules that you enter, and what they don't cover goes to the supervisor.

For a larger event in three files, run `tmp/kosher-prep examples/*.txt`, which prints [this schedule](test/friday.out). The exit code says what kind of answer you got.

| Exit code | What's printed |
|-|-|
| 0 | The schedule. |
| 1 | No schedule was found, and what's in the way. |
| 2 | Mistakes in the input, by file and line. |
| 3 | Questions for the supervisor, each with the lines to add for a yes or a no. |
| 4 | The output couldn't be written. A pipe that's closed early, as by `head`, gives 141. |

## The input
Use one file or several, in any order. Naming the same file twice, even by another spelling or through a link, is a mistake. `# ` starts a comment. Times are on the 24-hour clock in this machine's time zone, or the one in `TZ`.

### The event
    serve 2027-01-08 18:00
    cutoff 2027-01-08 16:11
    open 2027-01-07 18:00 to 2027-01-08 01:00
    open 2027-01-08 06:00 to 16:00
    supervisor 2027-01-08 08:00 to 13:00
    order Brisket: 70 portions

`cutoff` is the start of the Sabbath or holiday, and on an ordinary day it's `cutoff none`. `open` gives the kitchen's hours, and `supervisor` his attendance. Those and `order` can be repeated.

### Equipment
    equipment Big oven: meat oven, 6 trays, heat change 15m
    equipment Meat bench: meat bench
    equipment Cooler: neutral fridge, 20 trays, shared

Each has a designation (`meat`, `dairy`, or `neutral`, also spelled `pareve`) and a kind, which is any one word. It holds one tray unless you give more. An `oven`, or anything `shared`, can hold several dishes at once. Other equipment takes one load of one dish at a time. `heat change` is how long it stands empty between two temperatures, unless it's [turned down](#turning-an-oven-down) with the food left in.

### Recipes
    recipe Brisket: meat, 20 portions per tray, keeps 6h
      step Trim and rub: bench, 20m, supervised
      step Braise: oven, 3h, 160C, within 1h, unattended

A step has a kind of equipment and a length, which is the same for one tray as for a full load. A "tray" is whatever unit your equipment's sizes are in.

A recipe's steps are the lines right below it. A comment line whose first word after the `#` is `recipe`, and which has a colon, ends the recipe above, so a step that's left below a commented-out `recipe` line is a mistake. **Other comments and blank lines don't end a recipe.** If you delete a `recipe` line, or comment it out any other way, its steps join the recipe above.

| Detail | Meaning |
|-|-|
| `keeps 6h` | The dish is finished at most this long before serving. |
| `160C`, `325F` | The temperature, which an oven step has to have. |
| `supervised`, `supervised first 5m` | The supervisor is there for the whole step, or for its start. |
| `within 1h` | The step starts at most this long after the one before ends. |
| `unattended` | It can go on while the kitchen is closed, though it starts and ends while it's open. |
| `then hold in fridge`, `then hold in warmer at 70C` | Where its trays wait afterward. |

**Without `within` and `keeps`, food may be left waiting for any length of time.**

### Holds
Waiting food only has a place if its step has a hold. This is from [examples/holds/dinner.txt](examples/holds/dinner.txt), which is a whole event:

    equipment Walk-in: meat fridge, 8 trays, shared
    equipment Warmer: meat warmer, 8 trays, shared

    recipe Brisket: meat, 25 portions per tray
      step Braise: oven, 4h, 150C, then hold in fridge
      step Slice: bench, 20m, then hold in warmer at 70C

Part of [what it prints](test/dinner.out):

    Walk-in (meat fridge, holds 8 trays)
      Thu 7 Jan  20:00 to Fri 8 Jan 15:20  Brisket: hold after Braise  trays 1-2  4/8 full
      Thu 7 Jan  20:00 to Fri 8 Jan 15:40  Brisket: hold after Braise  trays 3-4  4/8 full

    Warmer (meat warmer, holds 8 trays)
      Fri 8 Jan  15:40-19:00  Brisket: hold after Slice  trays 1-2  70C  2/8 full
      Fri 8 Jan  16:00-19:00  Chicken: hold after Roast  trays 1-4  70C  8/8 full
      Fri 8 Jan  16:00-19:00  Brisket: hold after Slice  trays 3-4  70C  8/8 full

- A step has at most one hold. Only an oven or `shared` equipment can hold, and a hold in an oven needs a temperature.
- A hold's temperature comes after `at`. If the hold has no `at`, a temperature anywhere after it is a mistake, so put the step's before it. After a hold that has its `at`, a temperature is the step's.
- If there's no schedule, and none of the equipment that's allowed for a hold is `shared`, the answer ends with a line for each such piece, as in "Small isn't marked shared, so it can't hold food."
- A tray goes in the minute that its step ends, and stays in that one piece of equipment until its next step starts, or until serving. A tray that doesn't wait isn't held. A dish's trays may be spread over several pieces of equipment.
- Holding isn't work. It goes on while the kitchen is closed and past the cutoff, and "Work ends" and "ready" don't count it. `within` and `keeps` still limit the wait.
- Every rule about equipment covers held trays, together with those that are cooking. A `supervise` rule covers a hold for no longer than it lasts, and a step's own `supervised` doesn't extend to it.
- Holds are added to the schedule that the menu gets without them. Cooking moves if that fails, or so that dishes [keep to their own equipment](#keeping-to-a-dishs-own-equipment).

### Turning an oven down
Trays can be held in the very equipment where they've just cooked, at a lower temperature in the same scale, with no wait for its `heat change`. It's turned down the minute that their step ends, and they stay in. So this works in a kitchen with one oven:

    equipment Combi: meat oven, 6 trays, heat change 15m

    recipe Chicken: meat, 20 portions per tray
      step Roast: oven, 1h, 190C, then hold in oven at 80C

The timeline says when to turn the dial:

    Combi (meat oven, holds 6 trays)
      Fri 8 Jan  14:30-15:30  Chicken: Roast             trays 1-4  190C  4/6 full
      Fri 8 Jan  15:30-19:00  Chicken: hold after Roast  trays 1-4  80C   4/6 full  turn down from 190C

- A hold's notes begin with `turn down from` if any of its trays stay in this way, even in equipment with no `heat change`.
- Trays from other equipment may join them, and a step may start at the lower temperature, once the `heat change` has gone by since it was turned down.
- Every other change of temperature takes the `heat change`. That includes turning up, going between C and F, and going to or from no temperature.
- It's still a hold, so it isn't work, and `supervise` rules cover it.

### The authority's rules
    allow meat on meat
    forbid dairy on meat
    allow neutral on meat oven
    allow meat on neutral fridge for Brisket
    allow dairy after meat on neutral fridge: wait 30m
    supervise any on any oven: first 5m

A rule names a food and the equipment's designation, and either can be `any`. A kind, or `for` and a recipe, narrows it. If rules disagree, `forbid` wins, however narrow the one that allows.

Foods of two designations never share equipment at the same time. For one to use it *after* the other, it also takes an `after` rule, in which `wait` is the least time between them. `supervise` calls for the supervisor during a whole step, or with `first`, at its start.

When he's asked whether one food may follow another, he's also asked how soon. One line allows it at once, and another ends in `wait LENGTH`, where he has to replace LENGTH. The cooking is only known to fit with no wait.

### Keeping to a dish's own equipment
Allowing neutral food in a meat oven doesn't put it there for nothing. Take the dishes that have allowed equipment of their own designation for every step and hold. If the menu also gets a schedule with all of them forbidden any other, they keep to their own, even if the cooking has to move or start earlier. Otherwise each dish that uses other equipment is marked, as in "uses meat equipment".

## What's checked, proved and tested
### Checked on every run
A schedule is printed only after a check, which is proved to accept only schedules that keep these rules. For equipment and the supervisor, held trays count together with those that are cooking.
- Food touches only equipment that a rule allows and no rule forbids.
- What's in one piece of equipment together has one designation and one temperature. Another designation follows only as an `after` rule allows, and no neutral dish touches both meat and dairy equipment.
- Equipment stands empty for its `heat change` between two temperatures, unless it's [turned down](#turning-an-oven-down). Even then, no step starts there, and no tray comes from other equipment, until that time has gone by.
- Every minute that a recipe or a rule needs the supervisor is within his attendance.
- All work ends before the cutoff, and by serving time.
- Every ordered portion goes through every step, in order, for its full time, and within the kitchen's hours and the recipe's waits. An `unattended` step only has to start and end in those hours.
- A dish takes the fewest trays that hold its order. Each is full but the last, and keeps its number from step to step.
- After a step with a hold, each tray that waits is in one piece of shared equipment of the hold's kind, for all of its wait. None goes in or comes out between the cutoff and serving.
- No equipment holds more trays than it fits, at any minute.

### Proved
These hold for every run that ends without a panic. "Gets no schedule" means that the search finds none, though one may exist.
- A case is uncovered exactly when no rule matches it, and forbidden exactly when a matching rule forbids it.
- A rule's line adds one rule that does what its verb says, or else it's refused. Merging hours that overlap loses no minute, and adds none.
- The schedule that's printed is for the event that was read, and never assumes an answer of the supervisor's.
- A dish that has its own equipment only uses another designation's if the menu gets no schedule with all such dishes kept to their own. If they already keep to it, nothing is moved.
- Every step and hold has a row, in order of time, and no row is made up. A row is marked to be turned down exactly when some of its trays stay in at a lower temperature in the same scale. The supervisor's visits are exactly the minutes that need him.
- The supervisor is only asked about cases that an ordered dish could meet and that no rule answers. Each question lists exactly those dishes.
- If the search fails, but would succeed with a yes to every such case, he's asked at least one question, and a yes to all that are asked gives a schedule. If something else is in the way too, he's still asked about the uncovered equipment for each step or hold that has no allowed equipment.
- A dish is only blamed for trays that can't be placed, or for a hold, if it gets no schedule alone. The hold that's blamed is its first for which the rules forbid all the equipment that could hold it.

### Only tested
- Reading the files is tested by typing out random events and reading them back. That covers the times, and what each rule is about.
- Putting a schedule into words is tested by reading printouts back, tray by tray, and giving them to the proved check. A script also audits a banquet with none of the program's code.
- The check works on a list of which trays are where, and when. It's only tested that the list has the right number of trays, and that the check accepts a good schedule.
- It's only tested that the supervisor gets few questions and the mildest, that he's always asked how soon one food may follow another, and that the printed lines mean his yes and his no.
- Finding a refusal's other reasons, listing them all and putting them into words are only tested. So are the exit codes, and working out which dishes have their own equipment.
- That the search finds a schedule is only tested, by comparing it with trying everything on tiny events, and by giving it larger ones that are known to have a schedule.

## The search's limits and times
The search places dishes one at a time, each as late as it can go, so it can miss a schedule that exists. It may then ask a question that a better search wouldn't need.
- It mostly misses when the hours, a recipe's `within` and `keeps`, or the room for holding leave little to spare.
- It can miss when holds have a choice of equipment, and only a few ways of sharing it out work. If it misses a menu's schedule without its holds, it gives up on the menu with them.
- It can miss when several ovens have to be turned down with no time to spare. If turning down fails, it searches again without, so no menu loses a schedule by it.
- When one food has to go before another, the order of the recipes can matter on tight days. With days to spare it can still matter if neither food can always go first, as when neutral food goes first in the ovens and meat on the only benches.
- Groups of dishes that share no allowed equipment don't cost each other a schedule, but within a group, adding even a small dish can make the search miss. A group that only gets a schedule by chance, beside some of the others, can lose it on a menu of more than four groups.
- When a refusal says that only some of a dish's trays could be placed, an order of that many can still get no schedule.

A banquet of 40 dishes for 2,000 guests is scheduled in about a second, or two with a hold after every step. A schedule in which a dish has left its own equipment takes a second search. Giving up, or finding the supervisor's questions, takes longer. On four cores it took from 2 to about 20 seconds for 40 dishes, with or without holds, and on one core it can take over half a minute. These cases are slower still:
- If equipment with a `heat change` can be turned down, giving up takes about twice as long.
- If one food has to wait for another, or may not follow it, it can take two or three times as long. That came to nearly two minutes for 40 dishes of 180 trays, with holds.
- A tight menu that raises many questions is slow. One of 12 dishes with holds took a minute to come to its 18 questions.
- Old hours slow a refusal, so take them out of your files. A past year's `open` and `supervisor` lines took the refusal of an eight-dish menu from 5 seconds to 37.
