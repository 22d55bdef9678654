serve 2027-01-08 18:00
cutoff 2027-01-08 16:11

open 2027-01-07 12:00 to 20:00
open 2027-01-08 06:00 to 16:00
supervisor 2027-01-07 14:00 to 19:00
supervisor 2027-01-08 08:00 to 13:00

order Brisket: 70 portions
order Chicken thighs: 60 portions
order Chicken soup: 80 portions
order Challah: 90 portions
order Herb salad: 90 portions
order Cheesecake: 48 portions
