# Notes

## Open questions about the spec
- **Is "the closing time" the cutoff, or the end of the kitchen's day?** Both can be entered: `open` lines give the kitchen's hours, and `cutoff` gives the start of the Sabbath or holiday.
- **May work resume after the Sabbath?** The spec says that all work ends before the cutoff, so none is planned after it, even if the meal is days later.
- **Does a case that the rules don't cover stop the schedule?** Only if the schedule needs it. Then the questions for the supervisor are printed in place of a schedule. Otherwise that equipment just isn't used for that food.
- **What if two rules disagree?** The one that forbids wins, however narrow the one that allows.
- **May a neutral dish touch both meat and dairy equipment, if each is allowed?** The spec doesn't say. It's never planned, since that's the safer choice.

## Rules that must always hold
1. Food touches only equipment that my rules allow. What they don't cover is never assumed: it goes to the supervisor.
2. Meat and dairy are kept apart. Foods of different designations are never in the same equipment together, and follow each other there only as my rules allow.
3. The supervisor is there for every minute that needs him.
4. All work ends before the cutoff, and by serving time.
5. Every ordered portion goes through every step of its recipe, in order and for its full time.
6. No oven, or other equipment, ever holds more trays than it fits, or two temperatures at once.
