# A whole event in one file, in which all the food that waits has a place.
serve 2027-01-08 19:00
cutoff 2027-01-08 16:11

open 2027-01-07 14:00 to 20:00
open 2027-01-08 13:00 to 16:00
supervisor 2027-01-07 14:00 to 20:00
supervisor 2027-01-08 13:00 to 16:00

equipment Meat oven: meat oven, 6 trays, heat change 15m
equipment Meat bench: meat bench, 2 trays
equipment Walk-in: meat fridge, 8 trays, shared
equipment Warmer: meat warmer, 8 trays, shared

allow meat on meat
supervise any on any oven: first 5m

recipe Brisket: meat, 25 portions per tray
  step Braise: oven, 4h, 150C, then hold in fridge
  step Slice: bench, 20m, then hold in warmer at 70C

recipe Chicken: meat, 20 portions per tray
  step Roast: oven, 1h, 190C, then hold in warmer at 70C

order Brisket: 100 portions
order Chicken: 70 portions
