# Kosher Kitchen Prep Schedule

`kosher-prep` schedules a caterer's cooking across meat, dairy and neutral equipment. It works backward from serving time, shares oven loads where temperature and designation agree, and prints a timeline for each station and the moments when the supervisor must be there. It knows no kashrut rulings of its own. It applies the rules that you enter, and what they don't cover goes to the supervisor.

    stet build -o tmp/kosher-prep
    tmp/kosher-prep examples/kitchen.txt examples/rules.txt examples/friday.txt

Part of [what that prints](test/friday.out):

    Meat oven (meat oven, holds 6 trays)
      Fri 8 Jan  11:40-12:15  Challah: Bake          trays 1-4  180C  4/6 full  SUPERVISOR 11:40-11:45
      Fri 8 Jan  12:30-15:30  Brisket: Braise        trays 1-2  160C  2/6 full  meat after neutral; SUPERVISOR 12:30-12:35
      Fri 8 Jan  12:45-15:45  Brisket: Braise        trays 3-4  160C  4/6 full  SUPERVISOR 12:45-12:50
      Fri 8 Jan  12:55-14:10  Chicken thighs: Roast  trays 1-2  160C  6/6 full  SUPERVISOR 12:55-13:00

| Exit code | What's printed |
|-|-|
| 0 | The schedule. |
| 1 | No schedule was found, and what's in the way. |
| 2 | Mistakes in the input, by file and line. |
| 3 | Questions for the supervisor, each with the lines to add for a yes or a no. |
| 4 | The output couldn't be written. A pipe that's closed early, as by `head`, gives 141. |

## The input
Use one file or several, in any order. Naming the same file twice, even by another spelling or through a link, is a mistake. `# ` starts a comment. Times are on the 24-hour clock in this machine's time zone, or the one in `TZ`.

### The event
    serve 2027-01-08 18:00
    cutoff 2027-01-08 16:11
    open 2027-01-07 18:00 to 2027-01-08 01:00
    open 2027-01-08 06:00 to 16:00
    supervisor 2027-01-08 08:00 to 13:00
    order Brisket: 70 portions

`cutoff` is the start of the Sabbath or holiday, and on an ordinary day it's `cutoff none`. `open` gives the kitchen's hours, and `supervisor` his attendance. Those and `order` can be repeated.

### Equipment
    equipment Big oven: meat oven, 6 trays, heat change 15m
    equipment Meat bench: meat bench
    equipment Cooler: neutral fridge, 20 trays, shared

Each has a designation (`meat`, `dairy`, or `neutral`, also spelled `pareve`) and a kind, which is any one word. It holds one tray unless you give more. An `oven`, or anything `shared`, can hold several dishes at once. Other equipment takes one load of one dish at a time. `heat change` is how long it stands empty between two temperatures, unless it's [turned down](#turning-an-oven-down) with the food left in.

### Recipes
    recipe Brisket: meat, 20 portions per tray, keeps 6h
      step Trim and rub: bench, 20m, supervised
      step Braise: oven, 3h, 160C, within 1h, unattended

A step has a kind of equipment and a length, which is the same for one tray as for a full load. A "tray" is whatever unit your equipment's sizes are in.

A recipe's steps are the lines right below it. A comment line whose first word after the `#` is `recipe`, and which has a colon, ends the recipe above, so a step that's left below a commented-out `recipe` line is a mistake. **Other comments and blank lines don't end a recipe.** If you delete a `recipe` line, or comment it out any other way, its steps join the recipe above.

| Detail | Meaning |
|-|-|
| `keeps 6h` | The dish is finished at most this long before serving. |
| `160C`, `325F` | The temperature, which an oven step has to have. |
| `supervised`, `supervised first 5m` | The supervisor is there for the whole step, or for its start. |
| `within 1h` | The step starts at most this long after the one before ends. |
| `unattended` | It can go on while the kitchen is closed, though it starts and ends while it's open. |
| `then hold in fridge`, `then hold in warmer at 70C` | Where its trays wait afterward. |

**Without `within` and `keeps`, food may be left waiting for any length of time.**

### Holds
Waiting food only has a place if its step has a hold. This is from [examples/holds/dinner.txt](examples/holds/dinner.txt), which is a whole event:

    equipment Walk-in: meat fridge, 8 trays, shared
    equipment Warmer: meat warmer, 8 trays, shared

    recipe Brisket: meat, 25 portions per tray
      step Braise: oven, 4h, 150C, then hold in fridge
      step Slice: bench, 20m, then hold in warmer at 70C

Part of [what it prints](test/dinner.out):

    Walk-in (meat fridge, holds 8 trays)
      Thu 7 Jan  20:00 to Fri 8 Jan 15:20  Brisket: hold after Braise  trays 1-2  4/8 full
      Thu 7 Jan  20:00 to Fri 8 Jan 15:40  Brisket: hold after Braise  trays 3-4  4/8 full

    Warmer (meat warmer, holds 8 trays)
      Fri 8 Jan  15:40-19:00  Brisket: hold after Slice  trays 1-2  70C  2/8 full
      Fri 8 Jan  16:00-19:00  Chicken: hold after Roast  trays 1-4  70C  8/8 full
      Fri 8 Jan  16:00-19:00  Brisket: hold after Slice  trays 3-4  70C  8/8 full

- A step has at most one hold. Only an oven or `shared` equipment can hold, and a hold in an oven needs a temperature.
- A hold's temperature comes after `at`. If the hold has no `at`, a temperature anywhere after it is a mistake, so put the step's before it. After a hold that has its `at`, a temperature is the step's.
- If there's no schedule, and none of the equipment that's allowed for a hold is `shared`, the answer ends with a line for each such piece, as in "Small isn't marked shared, so it can't hold food."
- A tray goes in the minute that its step ends, and stays in that one piece of equipment until its next step starts, or until serving. A tray that doesn't wait isn't held. A dish's trays may be spread over several pieces of equipment.
- Holding isn't work. It goes on while the kitchen is closed and past the cutoff, and "Work ends" and "ready" don't count it. `within` and `keeps` still limit the wait.
- Every rule about equipment covers held trays, together with those that are cooking. A `supervise` rule covers a hold for no longer than it lasts, and a step's own `supervised` doesn't extend to it.
- Holds are added to the schedule that the menu gets without them. Cooking moves if that fails, or so that dishes [keep to their own equipment](#keeping-to-a-dishs-own-equipment).

### Turning an oven down
Trays can be held in the very equipment where they've just cooked, at a lower temperature in the same scale, with no wait for its `heat change`. It's turned down the minute that their step ends, and they stay in. So this works in a kitchen with one oven:

    equipment Combi: meat oven, 6 trays, heat change 15m

    recipe Chicken: meat, 20 portions per tray
      step Roast: oven, 1h, 190C, then hold in oven at 80C

The timeline says when to turn the dial:

    Combi (meat oven, holds 6 trays)
      Fri 8 Jan  14:30-15:30  Chicken: Roast             trays 1-4  190C  4/6 full
      Fri 8 Jan  15:30-19:00  Chicken: hold after Roast  trays 1-4  80C   4/6 full  turn down from 190C

- A hold's notes begin with `turn down from` if any of its trays stay in this way, even in equipment with no `heat change`.
- Trays from other equipment may join them, and a step may start at the lower temperature, once the `heat change` has gone by since it was turned down.
- Every other change of temperature takes the `heat change`. That includes turning up, going between C and F, and going to or from no temperature.
- It's still a hold, so it isn't work, and `supervise` rules cover it.

### The authority's rules
    allow meat on meat
    forbid dairy on meat
    allow neutral on meat oven
    allow meat on neutral fridge for Brisket
    allow dairy after meat on neutral fridge: wait 30m
    supervise any on any oven: first 5m

A rule names a food and the equipment's designation, and either can be `any`. A kind, or `for` and a recipe, narrows it. If rules disagree, `forbid` wins.

Foods of two designations never share equipment at the same time. For one to use it *after* the other, it also takes an `after` rule, in which `wait` is the least time between them. `supervise` calls for the supervisor during a whole step, or with `first`, at its start.

When he's asked whether one food may follow another, he's also asked how soon. One line allows it at once, and another ends in `wait LENGTH`, where he has to replace LENGTH. The cooking is only known to fit with no wait.

### Keeping to a dish's own equipment
Allowing neutral food in a meat oven doesn't put it there for nothing. Take the dishes that have allowed equipment of their own designation for every step and hold. If the menu also gets a schedule with all of them forbidden any other, they keep to their own, even if the cooking has to move or start earlier. Otherwise each dish that uses other equipment is marked, as in "uses meat equipment".

## What's proved, and what's tested
**Checked on every run.** A schedule is printed only after a check, which is proved to accept only schedules in which:
- Food touches only equipment that a rule allows and no rule forbids.
- What's in one piece of equipment together has one designation and one temperature. Another designation follows only as an `after` rule allows, and no neutral dish touches both meat and dairy equipment.
- Equipment stands empty for its `heat change` between two temperatures, unless it's turned down for trays that stay where they've just cooked, at a lower temperature in the same scale. No step starts there, and no tray comes from other equipment, until the `heat change` has gone by.
- Every minute that a recipe or a rule needs the supervisor is within his attendance.
- All work ends before the cutoff, and by serving time.
- Every ordered portion goes through every step, in order, for its full time, and within the kitchen's hours and the recipe's waits. An `unattended` step only has to start and end in those hours.
- A dish takes the fewest trays that hold its order. Each is full but the last, and keeps its number from step to step.
- After a step with a hold, each tray that waits is in one piece of shared equipment of the hold's kind, for all of its wait. None goes in or comes out between the cutoff and serving.
- No equipment holds more trays than it fits, at any minute.

For equipment and the supervisor, held trays count together with those that are cooking. Those rules are proved of a list of which trays are in which equipment, and when. That the list has the right number of trays for each step and hold is only tested. So are reading the event, putting the schedule into words, and that the check accepts a good schedule.

**Proved.** Here, "gets no schedule" means that the search finds none. One may still exist.

| What's proved | Where the proof stops |
|-|-|
| A case counts as uncovered exactly when no rule matches it, and as forbidden exactly when a matching rule forbids it. | |
| A rule's line adds one rule, which allows, forbids or supervises as its verb says, or else it's refused. It changes no earlier rule. | Finding the lines, and reading what each rule is about, are only tested. |
| Merging hours that touch or overlap loses no minute, and adds none. | Converting them from the wall clock is only tested. |
| The schedule that's printed is for the event that was read, and never for one in which an answer of the supervisor's was assumed. | |
| In the schedule that's printed, a dish that has its own equipment only uses another designation's if the menu gets no schedule with all such dishes kept to their own. If they already keep to it, nothing is moved. | Working out which dishes have their own equipment is only tested. |
| Every step and hold in the schedule has a row, no row is made up, and rows are in order of start, then end. The supervisor's visits are exactly the minutes that some step or hold needs him, and all are within his attendance. | Putting the rows and visits into words, with their trays and warnings, is only tested. |
| A hold's row is marked to be turned down, from its step's temperature, exactly when some of its trays stay in at a lower temperature in the same scale. | The words of that note, and that it comes first, are only tested. |
| The supervisor is asked only about an ordered dish on a kind of equipment that its steps or holds use, and only where no rule answers. Each question lists exactly the ordered dishes that could meet its case with no rule to answer it. | That he's asked few questions, and the mildest, and none about following a food that isn't on the menu, is only tested. |
| If the search fails, but would succeed with a yes to every such case, the schedule waits for his ruling. There's then at least one question, and the search succeeds with a yes to all that are asked. A yes allows the uncovered case that was asked about, and no other. | That the printed lines mean that yes, and the exit code, are only tested. |
| If something else is in the way too, he's still asked about all the uncovered equipment for each step or hold that has no allowed equipment. | Naming what's in the way is only tested, apart from the next two rows. |
| A dish is only found to have trays that can't be placed if it gets no schedule when it's ordered alone, however long the menu. | The number of trays that could be placed isn't proved, and an order of that many can still get no schedule. The other reasons for blaming a dish, "Each dish fits alone", and listing them are only tested. |
| A hold is only blamed if its dish gets no schedule alone. It's then the dish's first hold for which the rules forbid every oven or `shared` piece of its kind. Equipment that isn't `shared` may still be allowed, but can't hold. | That such a hold does get named, whether its line says "shared", the list of equipment that isn't marked so, and "It would fit if no food had to be held", are only tested. |

The proofs are about runs that end without a panic.

**Only tested.**
- *Reading.* 600 drawn events, half of them with holds, are typed out in varied order and spelling, and have to read back the same. Drawn files of recipes, steps and comments show which recipe each step joins, and a step's temperatures and hold are tried in every order.
- *Printing.* The schedules of about 180 drawn events are read back from their text, tray by tray, and given to the proved check. Their temperatures, warnings and supervisor's times are compared with the event. They include changeovers, overnight steps, partly filled trays, `within`, `keeps`, supervised steps and both changes of the clocks. Another 200 are drawn with holds, and 200 with ovens to turn down, and those that get a schedule are read back too. A script audits a banquet, with and without holds, and with ovens turned down, using none of the program's code.
- *Answering.* For over 60 drawn events that wait for a ruling, and at least 10 more with holds, the printed lines for a yes are typed in and give a schedule, and those for a no settle the questions and take back nothing that was allowed. Every yes that lets one food follow another has to come with a line for a wait.
- *The search,* which can miss a schedule that exists, mostly when the hours, or a recipe's `within` and `keeps`, leave little to spare. It may then ask a question that a better search wouldn't need. In tests it agrees with trying everything on 500 tiny events. Of events that are known to have a schedule, it solves 400 tight ones with one load to a dish, and 800 looser ones with many trays on stations of unlike sizes.
- *The search when one food has to go before another.* If all else fails, the menu is placed one food at a time. 21 drawn menus with days to spare, of 12 to 40 dishes for 300 to 1,000 guests, each get a schedule in four orders of their recipes. The order can still matter on tight days, and when two foods each have to be left equipment of their own, because neither can always go first.
- *The search with holds.* If each hold has just one allowed piece of equipment, and the holds can be added to the schedule that the menu gets without them, the menu gets a schedule. That's tested on at least 50 drawn events, and on one whose cooking has to keep to its own equipment first. Otherwise the search can miss:
  - when cooking has to move, and the room for holding or the hours leave little to spare, since dishes are placed one at a time, each as late as it can go;
  - when holds have a choice of equipment, and only a few ways of sharing it out among designations and temperatures work;
  - when it misses the menu's schedule without holds, since it then gives up on the menu with them.
- *The search when equipment can be turned down.* It agrees with trying everything on 300 tiny events, and solves 90 that are built around one or two such ovens. It can still miss as above, mostly with several ovens and no time to spare. If it fails, it's run again without turning down, so no menu loses a schedule by it. On 300 drawn events with no cooler hold in a step's own kind of equipment, turning down changes nothing that the search does.
- *Own equipment.* On about 50 drawn events, the printout keeps dishes to their own equipment whenever forbidding them any other gives a schedule. Otherwise it's the first schedule that was found.
- *Separate groups.* If the whole menu gets no schedule, each group of dishes that shares no allowed equipment with the rest gets the search that it would get alone. Dishes that may be held in the same equipment are in one group. If the groups all succeed, so does the menu. That's tested on tight briskets, in pairs and with every choice of three side dishes. Within a group, adding even a small dish can still make the search miss. And a group that only gets a schedule by chance, beside some of the others, can lose it on a menu of more than four groups.
- *Time.* A banquet of 40 dishes for 2,000 guests takes about a second. On four cores, giving up on 40 dishes took from 2 to about 20 seconds, with up to 1,000 trays of each. On one core it can take over half a minute. With a hold after every step, the banquet took about 2 seconds, and on four cores, giving up or finding the questions for the supervisor took up to about 20. If equipment with a `heat change` can be turned down, giving up takes about twice as long as it otherwise would. If one food has to wait for another, or may not follow it, giving up or finding the questions can take two or three times as long. That came to nearly two minutes for 40 dishes of 180 trays, with holds. A schedule in which a dish has left its own equipment takes a second search.
- *Repeated files.* One file is named in every pair of eight ways, which include links, and has to be refused. Copies and separate pipes have to add up.
