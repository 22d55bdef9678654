#!/usr/bin/env python3
"""Orders long menus with days to spare, in kitchens where one food has to go before another, to see
that the order of the recipes doesn't cost them their schedules."""
import os
import subprocess

WEEK = ["serve 2027-01-08 18:00", "cutoff 2027-01-08 16:11"]
WEEK += [f"open 2027-01-0{day} 06:00 to 22:00" for day in range(3, 9)]


def run(*files):
    names = [f"file{at}.txt" for at in range(len(files))]
    for name, lines in zip(names, files):
        with open(name, "w") as file:
            file.write("\n".join(lines))
    done = subprocess.run(
        [os.environ["PROGRAM"], *names],
        capture_output=True, text=True, env={**os.environ, "TZ": "UTC"}, timeout=120,
    )
    return done.returncode, done.stdout


def recipe(name, food, guests, degrees):
    return f"""recipe {name}: {food}, 20 portions per tray
        step Prep: bench, 3m
        step Bake: oven, 30m, {degrees}C
        step Plate: bench, 2m
        order {name}: {guests} portions"""


def kugels_and_roasts():
    kitchen = WEEK + ["allow meat on meat", "allow neutral on neutral"]
    kitchen += ["allow meat after neutral on meat oven"]
    kitchen += [f"equipment Oven {n}: meat oven, 20 trays, heat change 10m" for n in (1, 2, 3)]
    kitchen += [f"equipment Meat bench {n}: meat bench" for n in (1, 2, 3)]
    kitchen += [f"equipment Pareve bench {n}: neutral bench" for n in (1, 2, 3)]
    kugels, roasts = (
        [recipe(f"{name} {n}", food, 500, 160 + n % 3 * 20) for n in range(1, 16)]
        for name, food in [("Kugel", "neutral"), ("Roast", "meat")]
    )

    assert run(kitchen, kugels, roasts) == (3, f"""\
NO SCHEDULE UNTIL THE SUPERVISOR RULES
The rules don't cover the cases below. The cooking fits if he allows them all.

1. May neutral food use a meat oven?
   It concerns {", ".join(f"Kugel {n}" for n in range(1, 16))}.
   If so, add this line:   allow neutral on meat oven
   If not, add this line:  forbid neutral on meat oven
""")

    kitchen += ["allow neutral on meat oven"]
    for ruling in [], ["forbid neutral after meat on meat oven"]:
        for menu in (roasts, kugels), (kugels, roasts):
            code, printed = run(kitchen + ruling, *menu)
            assert code == 0, printed


kugels_and_roasts()
