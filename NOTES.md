# Notes

## Rules that must always hold
1. Food touches only equipment that my rules allow. What they don't cover is never assumed. It goes to the supervisor if the search finds no schedule without it, and otherwise that equipment just isn't used for that food.
2. Meat and dairy are kept apart. Foods of different designations are never in the same equipment together, and follow each other there only as my rules allow. A neutral dish never touches both meat and dairy equipment, even if each is allowed.
3. The supervisor is there for every minute that needs him.
4. All work ends at least a minute before the cutoff, and by serving time. That includes unattended steps, and no work resumes after the Sabbath, even if the meal is days later. Holding isn't work.
5. Every ordered portion goes through every step of its recipe, in order and for its full time. If one tray doesn't fit, no schedule is printed.
6. No oven, or other equipment, ever holds more trays than it fits, or two temperatures at once. Here and in rules 1 to 3, held trays count together with those that are cooking.
7. After a step with a hold, every tray is in exactly one allowed place for every minute that it waits, and none is moved between the cutoff and serving.
8. Every change of temperature takes the equipment's `heat change`, except for trays that stay where they've just cooked, held at a lower temperature in the same scale. A row says "turn down" exactly when some of its trays do that. Other trays join them, and a step starts there, only once the `heat change` has gone by, even if the step is for the trays that stayed in.
9. The supervisor is never asked whether one food may follow another without being asked how soon.
10. A dish that gets a schedule alone is never blamed, and nor is any of its holds. "Each dish fits alone" is only said when every dish has been placed alone.
11. Groups of dishes that have no allowed equipment in common, for their steps or their holds, never cost each other a schedule. If each gets one when it's ordered alone, the whole menu gets one, and room isn't said to run out for a dish whose group does. The groups are only searched apart if the menu can't be placed all together. The smallest groups always count. With up to four of them, so does every way of combining them, and with more, a group is only combined with three of the others.
12. If each hold has just one allowed piece of equipment, and the holds can be added to the schedule that the menu gets without them, the menu gets a schedule.
13. When one food has to go before another, and there are days to spare, the order of the recipes doesn't cost a menu its schedule, so long as the same food can go first everywhere. Otherwise the order can matter, as [README.md](README.md#the-searchs-limits-and-times) says.
14. Take the dishes that have allowed equipment of their own designation for every step and hold. If a menu gets a schedule, and would also get one with all of those dishes forbidden any other equipment, they keep to their own. If they already do, or only some of them can, the schedule stays as it is. Each dish still tries its own equipment first, but one that has to leave it can leave another in meat or dairy equipment for nothing.

## Other rules that a user would notice
### Reading
- Names and words are matched whatever their case, and without the invisible direction marks that editors put beside Hebrew. A name can't contain a colon.
- A line ends at any kind of line break, including a lone carriage return and a word processor's line separator.
- A comment's words are split at spaces, so `#recipe Cake: …` ends a recipe, while `## recipe Cake: …` and `# Recipe: from the binder` don't.
- A rule that names an unknown recipe or kind of equipment is a mistake, since a misspelled one would forbid nothing.
- A time that the clocks skip or repeat is refused. Lengths are real minutes, even across a change of the clocks.
- A count is at most 1,000,000, and a length at most 1,000,000 minutes.
- Orders for one dish add up.
- One pipe that's named twice is refused, as a file is. Only the first repeated file is reported.

### Schedules
- The same input always gives the same output.
- Cooks aren't a limit, so any number of stations can work at once. The supervisor can likewise watch several steps at once.
- Equipment is taken to be clean, and ready at its first temperature, when the schedule starts. Preheating and cleaning up aren't scheduled.
- A dish's trays share a load, and wait their turn for a smaller station after it, when that lets the dish start later.
- Trays may go into an oven, and come out, while others are cooking.
- Temperatures agree only if they have the same number and scale, so 212F and 100C don't share. A step or a hold with no temperature doesn't share with one that has one.
- Where staying in equipment that's turned down saves a `heat change`, that's tried before moving the trays. With no `heat change` to save, staying in isn't preferred.
- Equipment can be turned down the minute that the last trays at the higher temperature come out, whichever dish they belong to. Several dishes can stay in, if their steps end together and their holds agree.
- A neutral dish that has used meat or dairy equipment still goes by the rules for neutral food. Whether it's still neutral is left to the supervisor.
- An `after` rule applies to everything that the equipment held earlier in the schedule, and not just the last load. Where several rules give a wait, or a time to supervise, the longest applies.
- A timeline warns the first time that a food follows another designation, even with other loads between them, and again if a later dish needs a longer wait.

### Refusals and questions
- Every dish that doesn't fit alone is named, unless checking them all would take more than a few seconds. Then the first three are, followed by "Other dishes may not fit either."
- When questions are listed below what's in the way, a dish alone, or the menu without its holds, counts as fitting if it fits either as the rules stand or with a yes to those questions.
- A forbidden hold's line says that the rules forbid "every shared fridge", unless they forbid that dish every fridge.
- A neutral dish that can be cooked, but whose holds would take it to both meat and dairy equipment, is refused in the same words as one whose steps would.
- A question for the supervisor is about a designation and a kind of equipment, and not one dish. He can narrow his answer with `for`. A no never takes back what a rule allows: if some recipe is allowed by name, there's a line for each dish that he's asked about.
- On four cores, giving up on 40 dishes should take under half a minute, or under a minute with holds, apart from the slower cases that [README.md](README.md#the-searchs-limits-and-times) lists. The slowest of those took nearly two minutes.
