equipment Meat oven: meat oven, 6 trays, heat change 15m
equipment Meat bench: meat bench, 2 trays
equipment Stockpot: meat pot, 4 trays
equipment Dairy oven: dairy oven, 4 trays, heat change 15m
equipment Dairy mixer: dairy mixer, 2 trays
equipment Dairy cooler: dairy fridge, 8 trays, shared
equipment Bread mixer: neutral mixer, 4 trays
equipment Vegetable bench: neutral bench, 4 trays

recipe Brisket: meat, 20 portions per tray, keeps 6h
  step Trim and rub: bench, 20m
  step Braise: oven, 3h, 160C, within 1h
  step Slice: bench, 15m, within 1h

recipe Chicken thighs: meat, 40 portions per tray, keeps 4h
  step Season: bench, 15m
  step Roast: oven, 1h15m, 160C, within 30m

recipe Chicken soup: meat, 20 portions per tray
  step Simmer: pot, 2h30m, supervised first 10m

recipe Challah: neutral, 24 portions per tray
  step Knead: mixer, 20m, supervised
  step Rise and braid: bench, 1h30m, within 15m
  step Bake: oven, 35m, 180C, within 20m

recipe Herb salad: neutral, 30 portions per tray, keeps 8h
  step Wash and check: bench, 45m, supervised

recipe Cheesecake: dairy, 16 portions per tray
  step Beat: mixer, 15m
  step Bake: oven, 1h, 150C, within 30m
  step Chill: fridge, 12h, within 1h, unattended
