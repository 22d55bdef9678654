#!/usr/bin/env python3
"""Orders long menus with days to spare, in kitchens where one food has to go before another, to see
that the order of the recipes doesn't cost them their schedules."""
import random

import program

WEEK = ["serve 2027-01-08 18:00", "cutoff 2027-01-08 16:11"]
WEEK += [f"open 2027-01-0{day} 06:00 to 22:00" for day in range(3, 9)]


def recipe(name, food, guests, degrees, minutes=30, keeps="", hold=""):
    return f"""recipe {name}: {food}, 20 portions per tray{keeps}
        step Prep: bench, 3m
        step Bake: oven, {minutes}m, {degrees}C{hold}
        step Plate: bench, 2m
        order {name}: {guests} portions"""


def kugels_and_roasts():
    kitchen = WEEK + ["allow meat on meat", "allow neutral on neutral"]
    kitchen += ["allow meat after neutral on meat oven"]
    kitchen += [f"equipment Oven {n}: meat oven, 20 trays, heat change 10m" for n in (1, 2, 3)]
    kitchen += [f"equipment Meat bench {n}: meat bench" for n in (1, 2, 3)]
    kitchen += [f"equipment Pareve bench {n}: neutral bench" for n in (1, 2, 3)]
    kugels, roasts = (
        [recipe(f"{name} {n}", food, 500, 160 + n % 3 * 20) for n in range(1, 16)]
        for name, food in [("Kugel", "neutral"), ("Roast", "meat")]
    )

    asked = program.run(kitchen, kugels, roasts)
    assert (asked.returncode, asked.stdout) == (3, f"""\
NO SCHEDULE UNTIL THE SUPERVISOR RULES
The rules don't cover the cases below. The cooking fits if he allows them all.

1. May neutral food use a meat oven?
   It concerns {", ".join(f"Kugel {n}" for n in range(1, 16))}.
   If so, add this line:   allow neutral on meat oven
   If not, add this line:  forbid neutral on meat oven
""")

    kitchen += ["allow neutral on meat oven"]
    for ruling in [], ["forbid neutral after meat on meat oven"]:
        for menu in (roasts, kugels), (kugels, roasts):
            done = program.run(kitchen + ruling, *menu)
            assert done.returncode == 0, done

    # A dish that shares nothing with them has the menu searched in groups.
    dairy = ["allow dairy on dairy", "equipment Range: dairy oven, 20 trays", "equipment Board: dairy bench"]
    done = program.run(kitchen + dairy, kugels, roasts, [recipe("Quiche", "dairy", 500, 180)])
    assert done.returncode == 0, done


# The foods, the ovens' designations, and what may follow what there.
KITCHENS = [
    (["meat", "neutral"], ["meat"], ["meat after neutral on any oven"]),
    (["meat", "neutral"], ["meat"], ["neutral after meat on any oven: wait 1h"]),
    (["meat", "dairy"], ["neutral"], ["dairy after meat on any oven: wait 2h"]),
    (["meat", "dairy"], ["neutral"], ["any after any on any oven: wait 24h"]),
    (["meat", "dairy", "neutral"], ["meat", "dairy"], ["any after neutral on any oven"]),
    (["meat", "dairy", "neutral"], ["neutral"], ["any after neutral on any", "meat after dairy on any"]),
    (["meat", "dairy", "neutral"], ["meat", "dairy"], ["neutral after meat on any oven"]),
]


def drawn_menu(seed):
    rng = random.Random(seed)
    foods, ovens, changeovers = KITCHENS[seed % len(KITCHENS)]
    kitchen = WEEK + [f"allow {rule}" for rule in changeovers]
    kitchen += ["allow any on neutral oven", "allow neutral on meat oven"]
    if "any after neutral on any oven" in changeovers:
        kitchen += ["allow neutral on dairy oven"]
    for food in ovens:
        kitchen += [f"equipment {food} oven {n}: {food} oven, 20 trays, heat change 10m" for n in range(3)]
    for food in foods:
        kitchen += [f"allow {food} on {food}", f"equipment {food} fridge: {food} fridge, 999 trays, shared"]
        kitchen += [f"equipment {food} bench {n}: {food} bench" for n in range(3)]

    guests, longest = rng.randrange(300, 1001, 100), rng.choice([30, 30, 45])
    keeps, hold = rng.choice(["", ", keeps 120h"]), rng.choice(["", "", ", then hold in fridge"])
    alternating = []
    for n in range(rng.randint(12, 40)):
        food = foods[n % len(foods)]
        alternating.append(recipe(
            f"{food} {n}", food, guests, rng.choice([160, 180, 200]), rng.randint(30, longest),
            rng.choice(["", keeps]), hold,
        ))

    return kitchen, {
        "by food": sorted(alternating),
        "by food, backward": sorted(alternating, reverse=True),
        "alternating": alternating,
        "shuffled": rng.sample(alternating, len(alternating)),
    }


def drawn_menus():
    refused = []
    for seed in range(21):
        kitchen, orders = drawn_menu(seed)
        for order, menu in orders.items():
            if program.run(kitchen, menu).returncode != 0:
                refused.append((seed, order))
    assert not refused, refused


drawn_menus()
kugels_and_roasts()
