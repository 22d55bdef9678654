serve 2027-01-08 18:00
cutoff 2027-01-08 16:11
open 2027-01-08 08:00 to 16:00
supervisor 2027-01-08 09:00 to 13:00

equipment Oven: meat oven, 4 trays
equipment Bench: neutral bench
allow meat on meat
allow neutral on neutral

recipe Brisket: meat, 20 portions per tray
  step Braise: oven, 3h, 160C, supervised first 5m
recipe Herb salad: neutral, 40 portions per tray
  step Wash and check: bench, 30m, supervised

order Brisket: 40 portions
order Herb salad: 40 portions
