# Notes

## Open questions about the spec
- **If only some dishes can keep to their own equipment, should the cooking move for those?** Rule 18 only covers the case where they all can, so otherwise the schedule isn't changed. Each dish still tries its own equipment first, but one that has to leave it can leave another in meat or dairy equipment for nothing.
- **Do `## recipe Cake: …` and `# Recipe: from the binder` end a recipe?** No. Words are split at spaces, so the first word after the `#` is `#` in one and `Recipe:` in the other. `#recipe Cake: …` does end one.
- **Should trays stay in an oven that's turned down, when they could move to another?** The ticket only says that they may. Where that saves a `heat change`, it's tried first, so they don't move to equipment of another designation for nothing. If that fails, the search is run again without it, so no menu loses its schedule. With no `heat change` to save, staying in isn't preferred.
- **May a step start at the lower temperature as soon as the equipment is turned down?** No. Even for the trays that stayed in, it waits until the `heat change` has gone by, so that it gets its full time at its own temperature.
- **Which groups count, when a menu can be split in several ways?** The smallest groups always do. But a tight dish that gets no schedule alone can get one, by chance, beside a salad that shares nothing with it. If the menu has up to four smallest groups, every such combination is tried, so any way of splitting it counts. With more, only those with three of the others are, since each further group would double the time to give up.
- **Does a dish "fit alone" if it's waiting for a ruling?** When questions are listed below what's in the way, a dish counts as fitting if it fits either as the rules stand or with a yes to those questions.
- **Is "the closing time" the cutoff, or the end of the kitchen's day?** Both can be entered: `open` lines give the kitchen's hours, and `cutoff` gives the start of the Sabbath or holiday.
- **May work resume after the Sabbath?** The spec says that all work ends before the cutoff, so none is planned after it, even if the meal is days later.
- **Does a case that the rules don't cover stop the schedule?** Only if the search finds no schedule without it. Then the questions for the supervisor are printed in place of a schedule. Otherwise that equipment just isn't used for that food.
- **What if two rules disagree?** The one that forbids wins, however narrow the one that allows.
- **May a neutral dish touch both meat and dairy equipment, if each is allowed?** The spec doesn't say. It's never planned, since that's the safer choice.
- **Does a neutral dish stop being neutral on meat or dairy equipment?** That's left to the supervisor. The schedule marks the dish "uses meat equipment", and its later steps still go by the rules for neutral food.
- **Are cooks a limit?** The spec doesn't mention them, so any number of stations can work at once. The supervisor can likewise watch several steps at once.

## Rules that must always hold
1. Food touches only equipment that my rules allow. What they don't cover is never assumed: it goes to the supervisor.
2. Meat and dairy are kept apart. Foods of different designations are never in the same equipment together, and follow each other there only as my rules allow.
3. The supervisor is there for every minute that needs him.
4. All work ends before the cutoff, and by serving time. Holding isn't work.
5. Every ordered portion goes through every step of its recipe, in order and for its full time.
6. No oven, or other equipment, ever holds more trays than it fits, or two temperatures at once. Here and in rules 1 to 3, held trays count together with those that are cooking.
7. The supervisor is never asked whether one food may follow another without being asked how soon.
8. Groups of dishes that have no allowed equipment in common never cost each other a schedule. If each gets one when it's ordered alone, the whole menu gets one. See above for which groups count.
9. A menu that the search can place all together keeps that schedule, unless rule 18 moves it. Its groups are only searched apart when that fails.
10. A dish that gets a schedule alone is never blamed, and "Each dish fits alone" is only said when every dish has been placed alone.
11. After a step with a hold, every tray is in exactly one allowed place for every minute that it waits, and none is moved between the cutoff and serving.
12. If each hold has just one allowed piece of equipment, and the holds can be added to the schedule that the menu gets without them, the menu gets a schedule.
13. An event with no holds is answered as if holds didn't exist, and as quickly.
14. Every change of temperature takes the equipment's `heat change`, except for trays that stay where they've just cooked, held at a lower temperature in the same scale. Other trays join them only once the `heat change` has gone by since it was turned down.
15. A row says "turn down" exactly when some of its trays stay in at a lower temperature in the same scale.
16. An event in which no step has a cooler hold in its own kind of equipment is answered as if nothing could be turned down.
17. When one food has to go before another, and there are days to spare, the order of the recipes doesn't cost a menu its schedule.
18. Take the dishes that have allowed equipment of their own designation for every step and hold. If a menu gets a schedule, and would also get one with all of those dishes forbidden any other equipment, they keep to their own. A schedule in which they already do stays as it is.

## Other rules that a user would notice
- Work ends at least a minute before the cutoff, and that includes unattended steps.
- There's never a partial schedule. If one tray doesn't fit, none is printed.
- The same input always gives the same output.
- A dish's allowed equipment is what the rules allow it, of the kinds that its recipe uses. That includes what its holds can use, so dishes that may share a fridge are in one group. Room isn't said to run out for a dish whose group gets a schedule alone.
- Every dish that doesn't fit alone is named, unless checking them all would take more than a few seconds. Then the first three are, followed by "Other dishes may not fit either."
- Giving up on 40 dishes should take under half a minute, or with holds, under a minute on four cores.
- A hold is only named as forbidden if its dish gets no schedule alone, since a tray that doesn't wait needs no place. The first such hold is named. Its line says that the rules forbid "every shared fridge", unless they forbid that dish every fridge.
- When questions are listed below it, "It would fit if no food had to be held" is said if the menu without its holds fits either as the rules stand or with a yes to those questions.
- The supervisor isn't asked about a hold if there's a schedule without it. When something else is in the way too, he's asked about every hold that has no allowed equipment, as he is for a step.
- Equipment can be turned down the minute that the last trays at the higher temperature come out, whichever dish they belong to. Several dishes can stay in, if their steps end together and their holds agree.
- A neutral dish that can be cooked, but whose holds would take it to both meat and dairy equipment, is refused in the same words as one whose steps would.
- Equipment is taken to be clean, and ready at its first temperature, when the schedule starts. Preheating and cleaning up aren't scheduled, and food that waits after a step with no hold takes up no equipment.
- A dish's trays share a load, and wait their turn for a smaller station after it, when that lets the dish start later.
- Trays may go into an oven, and come out, while others are cooking.
- Temperatures agree only if they have the same number and scale, so 212F and 100C don't share. A step or a hold with no temperature doesn't share with one that has one.
- An `after` rule applies to everything that the equipment held earlier in the schedule, and not just the last load. Where several rules give a wait, or a time to supervise, the longest applies.
- A timeline warns the first time that a food follows another designation, even with other loads between them, and again if a later dish needs a longer wait.
- A question for the supervisor is about a designation and a kind of equipment, and not one dish. He can narrow his answer with `for`. A no never takes back what a rule allows: if some recipe is allowed by name, there's a line for each dish that he's asked about.
- One pipe that's named twice is refused, as a file is. Only the first repeated file is reported.
- Orders for one dish add up, and only its last tray is partly filled.
- Names and words are matched whatever their case, and without the invisible direction marks that editors put beside Hebrew. A name can't contain a colon.
- A line ends at any kind of line break, including a lone carriage return and a word processor's line separator.
- A rule that names an unknown recipe or kind of equipment is a mistake, since a misspelled one would forbid nothing.
- A time that the clocks skip or repeat is refused. Lengths are real minutes, even across a change of the clocks.
- A count is at most 1,000,000, and a length at most 1,000,000 minutes.
