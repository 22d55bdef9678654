PREP SCHEDULE
  Work starts  Thu 7 Jan 2027 16:00
  Work ends    Fri 8 Jan 2027 16:00
  Cutoff       Fri 8 Jan 2027 16:11
  Serving      Fri 8 Jan 2027 19:00

DISHES
  Brisket  meat  100 portions  4 trays  ready Fri 8 Jan 16:00
  Chicken  meat  70 portions   4 trays  ready Fri 8 Jan 16:00  tray 4 has 10 portions

Meat oven (meat oven, holds 6 trays)
  Thu 7 Jan  16:00-20:00  Brisket: Braise  trays 1-4  150C  4/6 full  SUPERVISOR 16:00-16:05
  Fri 8 Jan  15:00-16:00  Chicken: Roast   trays 1-4  190C  4/6 full  SUPERVISOR 15:00-15:05

Meat bench (meat bench, holds 2 trays)
  Fri 8 Jan  15:20-15:40  Brisket: Slice  trays 1-2  2/2 full
  Fri 8 Jan  15:40-16:00  Brisket: Slice  trays 3-4  2/2 full

Walk-in (meat fridge, holds 8 trays)
  Thu 7 Jan  20:00 to Fri 8 Jan 15:20  Brisket: hold after Braise  trays 1-2  4/8 full
  Thu 7 Jan  20:00 to Fri 8 Jan 15:40  Brisket: hold after Braise  trays 3-4  4/8 full

Warmer (meat warmer, holds 8 trays)
  Fri 8 Jan  15:40-19:00  Brisket: hold after Slice  trays 1-2  70C  2/8 full
  Fri 8 Jan  16:00-19:00  Chicken: hold after Roast  trays 1-4  70C  8/8 full
  Fri 8 Jan  16:00-19:00  Brisket: hold after Slice  trays 3-4  70C  8/8 full

SUPERVISOR MUST BE PRESENT
  Thu 7 Jan 16:00-16:05 (5m)
    16:00-16:05  Meat oven  Brisket: Braise  trays 1-4
  Fri 8 Jan 15:00-15:05 (5m)
    15:00-15:05  Meat oven  Chicken: Roast  trays 1-4
