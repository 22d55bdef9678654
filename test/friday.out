PREP SCHEDULE
  Work starts  Thu 7 Jan 2027 18:25
  Work ends    Fri 8 Jan 2027 16:00
  Cutoff       Fri 8 Jan 2027 16:11
  Serving      Fri 8 Jan 2027 18:00

DISHES
  Brisket         meat     70 portions  4 trays  ready Fri 8 Jan 16:00  tray 4 has 10 portions
  Chicken thighs  meat     60 portions  2 trays  ready Fri 8 Jan 14:10  tray 2 has 20 portions
  Chicken soup    meat     80 portions  4 trays  ready Fri 8 Jan 15:20
  Challah         neutral  90 portions  4 trays  ready Fri 8 Jan 12:15  tray 4 has 18 portions; uses meat equipment
  Herb salad      neutral  90 portions  3 trays  ready Fri 8 Jan 13:00
  Cheesecake      dairy    48 portions  3 trays  ready Fri 8 Jan 07:59

Meat oven (meat oven, holds 6 trays)
  Fri 8 Jan  11:40-12:15  Challah: Bake          trays 1-4  180C  4/6 full  SUPERVISOR 11:40-11:45
  Fri 8 Jan  12:30-15:30  Brisket: Braise        trays 1-2  160C  2/6 full  meat after neutral; SUPERVISOR 12:30-12:35
  Fri 8 Jan  12:45-15:45  Brisket: Braise        trays 3-4  160C  4/6 full  SUPERVISOR 12:45-12:50
  Fri 8 Jan  12:55-14:10  Chicken thighs: Roast  trays 1-2  160C  6/6 full  SUPERVISOR 12:55-13:00

Meat bench (meat bench, holds 2 trays)
  Fri 8 Jan  12:00-12:20  Brisket: Trim and rub   trays 1-2  2/2 full
  Fri 8 Jan  12:20-12:40  Brisket: Trim and rub   trays 3-4  2/2 full
  Fri 8 Jan  12:40-12:55  Chicken thighs: Season  trays 1-2  2/2 full
  Fri 8 Jan  15:30-15:45  Brisket: Slice          trays 1-2  2/2 full
  Fri 8 Jan  15:45-16:00  Brisket: Slice          trays 3-4  2/2 full

Stockpot (meat pot, holds 4 trays)
  Fri 8 Jan  12:50-15:20  Chicken soup: Simmer  trays 1-4  4/4 full  SUPERVISOR 12:50-13:00

Dairy oven (dairy oven, holds 4 trays)
  Thu 7 Jan  18:55-19:55  Cheesecake: Bake  trays 1-3  150C  3/4 full  SUPERVISOR 18:55-19:00

Dairy mixer (dairy mixer, holds 2 trays)
  Thu 7 Jan  18:25-18:40  Cheesecake: Beat  tray 1     1/2 full
  Thu 7 Jan  18:40-18:55  Cheesecake: Beat  trays 2-3  2/2 full

Dairy cooler (dairy fridge, holds 8 trays)
  Thu 7 Jan  19:59 to Fri 8 Jan 07:59  Cheesecake: Chill  trays 1-3  3/8 full

Bread mixer (neutral mixer, holds 4 trays)
  Fri 8 Jan  09:50-10:10  Challah: Knead  trays 1-4  4/4 full  SUPERVISOR 09:50-10:10

Vegetable bench (neutral bench, holds 4 trays)
  Fri 8 Jan  10:10-11:40  Challah: Rise and braid     trays 1-4  4/4 full
  Fri 8 Jan  12:15-13:00  Herb salad: Wash and check  trays 1-3  3/4 full  SUPERVISOR 12:15-13:00

SUPERVISOR MUST BE PRESENT
  Thu 7 Jan 18:55-19:00 (5m)
    18:55-19:00  Dairy oven  Cheesecake: Bake  trays 1-3
  Fri 8 Jan 09:50-10:10 (20m)
    09:50-10:10  Bread mixer  Challah: Knead  trays 1-4
  Fri 8 Jan 11:40-11:45 (5m)
    11:40-11:45  Meat oven  Challah: Bake  trays 1-4
  Fri 8 Jan 12:15-13:00 (45m)
    12:15-13:00  Vegetable bench  Herb salad: Wash and check  trays 1-3
    12:30-12:35  Meat oven        Brisket: Braise             trays 1-2
    12:45-12:50  Meat oven        Brisket: Braise             trays 3-4
    12:50-13:00  Stockpot         Chicken soup: Simmer        trays 1-4
    12:55-13:00  Meat oven        Chicken thighs: Roast       trays 1-2
