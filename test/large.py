#!/usr/bin/env python3
"""Schedules a banquet for 2,000 guests, and audits what's printed, without using the program's own
check. Then orders more than the kitchen can cook, to see that the search gives up in time. Then
does both again with a hold after every step, and with ovens that can be turned down."""
import collections
import datetime
import random
import re
import time

import program

DISHES = 40
FOODS = ["meat", "dairy", "neutral"]
DAYS = range(4, 9)  # Monday to Friday, in January 2027


def minute(day, clock):
    hours, minutes = clock.split(":")
    return (int(day) * 24 + int(hours)) * 60 + int(minutes)


CUTOFF, SERVING = minute(8, "16:10"), minute(8, "18:00")
OPEN = {m for day in DAYS for m in range(minute(day, "05:00"), minute(day, "23:00"))}
ATTENDED = {m for day in DAYS for m in range(minute(day, "08:00"), minute(day, "18:00"))}
Step = collections.namedtuple("Step", "kind length heat")
HOLDS = dict(enumerate([("fridge", None)] * 3 + [("warmer", "70C")]))  # by step
OVEN_HOLDS = {**HOLDS, 1: ("oven", "80C")}
rng = random.Random(1)

stations = {
    f"{food} {kind} {n}": (food, kind, trays)
    for food in FOODS
    for kind, count, trays in [("oven", 3, 10), ("bench", 4, 1), ("fridge", 1, 200), ("warmer", 6, 120)]
    for n in range(count)
}
recipes = {
    f"Dish {n}": (
        FOODS[n % 3],
        [
            Step("bench", rng.randint(3, 12), None),
            Step("oven", rng.randrange(20, 90, 5), f"{rng.choice([160, 180, 220])}C"),
            Step("fridge", 60, None),
            Step("bench", rng.randint(2, 6), None),
        ],
    )
    for n in range(DISHES)
}


def run(portions, holds={}):
    lines = ["serve 2027-01-08 18:00", "cutoff 2027-01-08 16:10"]
    for day in DAYS:
        date = datetime.date(2027, 1, day)
        lines += [f"open {date} 05:00 to 23:00", f"supervisor {date} 08:00 to 18:00"]
    lines += [f"allow {food} on {food}" for food in FOODS] + ["supervise any on any oven: first 5m"]
    for name, (food, kind, trays) in stations.items():
        extra = {"oven": ", heat change 10m", "bench": ""}.get(kind, ", shared")
        lines.append(f"equipment {name}: {food} {kind}, {trays} trays{extra}")
    for name, (food, steps) in recipes.items():
        lines += [f"order {name}: {portions} portions", f"recipe {name}: {food}, 40 portions per tray"]
        for at, step in enumerate(steps):
            heat = f", {step.heat}" if step.heat else ""
            lines.append(f"step {at}: {step.kind}, {step.length}m{heat}")
            if at in holds:
                kind, warmth = holds[at]
                lines[-1] += f", then hold in {kind}" + (f" at {warmth}" if warmth else "")

    began = time.monotonic()
    done = program.run(lines, timeout=60 if holds else 120)
    took = time.monotonic() - began
    print(f"{portions} portions of each dish, {len(holds)} holds: exit {done.returncode} in {took:.1f} s")
    return done


def audit(printed, trays_per_dish, holds={}):
    timelines, duties = printed.split("SUPERVISOR MUST BE PRESENT\n")
    contents = collections.defaultdict(list)  # by station and minute
    visits = collections.defaultdict(list)  # by dish and tray
    waits = collections.defaultdict(list)  # the same
    baked_in = {}  # the same
    arrivals = []  # the station, minute and heat of each tray that's put into an oven
    needed = set()
    for section in timelines.split("\n\n")[2:-1]:
        title, *rows = section.split("\n")
        station = title.split(" (")[0]
        for row in rows if rows != ["  not used"] else []:
            day, start, last_day, end, dish, is_held, at, numbers = re.match(
                r"  \w+ (\d+) Jan  (\S+)(?:-| to \w+ (\d+) Jan )(\S+) +"
                r"(Dish \d+): (hold after )?(\d) +trays? (\d+(?:(?:-|, )\d+)*)", row
            ).groups()
            start, end = minute(day, start), minute(last_day or day, end)
            food, step = recipes[dish][0], recipes[dish][1][int(at)]
            kind, heat = holds[int(at)] if is_held else (step.kind, step.heat)
            assert stations[station][:2] == (food, kind), row
            if not is_held:
                assert end - start == step.length and end < CUTOFF and OPEN >= set(range(start, end)), row
            if kind == "oven":
                needed.update(range(start, min(start + 5, end)))
            stays_in = False
            for run_of_trays in numbers.split(", "):
                ends = [int(n) for n in run_of_trays.split("-")]
                for tray in range(ends[0], ends[-1] + 1):
                    (waits if is_held else visits)[dish, tray].append((start, end, int(at)))
                    for m in range(start, end):
                        contents[station, m].append(heat)
                    if kind == "oven" and is_held and baked_in.get((dish, tray)) == station:
                        stays_in = True
                    elif kind == "oven":
                        arrivals.append((station, start, heat))
                        if not is_held:
                            baked_in[dish, tray] = station
            assert re.findall(r"full +turn down from (\d+C)", row) == [step.heat] * stays_in, row

    for station, start, heat in arrivals:
        before = [contents.get((station, m), [heat]) for m in range(start - 10, start)]
        assert all(heats[0] == heat for heats in before), (station, start)
    for (station, m), heats in contents.items():
        assert len(heats) <= stations[station][2] and len(set(heats)) == 1, (station, m)
    assert set(visits) == {(dish, n + 1) for dish in recipes for n in range(trays_per_dish)}
    for tray, steps in visits.items():
        steps.sort()
        assert [at for _, _, at in steps] == [0, 1, 2, 3], tray
        assert all(a[1] <= b[0] for a, b in zip(steps, steps[1:])), tray
        needed_at = [start for start, _, _ in steps[1:]] + [SERVING]
        gaps = [(end, until, at) for (_, end, at), until in zip(steps, needed_at) if end < until]
        assert sorted(waits.pop(tray, [])) == [gap for gap in gaps if gap[2] in holds], tray
    assert not waits

    stays = re.findall(r"^  \w+ (\d+) Jan (\S+)-(\S+) ", duties, re.MULTILINE)
    called = {m for day, start, end in stays for m in range(minute(day, start), minute(day, end))}
    assert called == needed and needed <= ATTENDED


banquet = run(2000)
assert banquet.returncode == 0, banquet
audit(banquet.stdout, 50)

too_much = run(10_000)
assert too_much.returncode == 1 and too_much.stdout.startswith("NO SCHEDULE FOUND\n"), too_much
assert "Each dish fits alone" in too_much.stdout, too_much

held = run(2000, HOLDS)
assert held.returncode == 0, held
audit(held.stdout, 50, HOLDS)

# The meat warmers take 720 trays, and this is 14 dishes of 52.
too_much_to_hold = run(2080, HOLDS)
assert too_much_to_hold.returncode == 1, too_much_to_hold
assert "Each dish fits alone" in too_much_to_hold.stdout, too_much_to_hold
assert too_much_to_hold.stdout.endswith("- It would fit if no food had to be held.\n"), too_much_to_hold

too_much_to_cook = run(10_000, HOLDS)
assert too_much_to_cook.returncode == 1, too_much_to_cook
assert "Each dish fits alone" in too_much_to_cook.stdout, too_much_to_cook
assert "had to be held" not in too_much_to_cook.stdout, too_much_to_cook

turned_down = run(2000, OVEN_HOLDS)
assert turned_down.returncode == 0 and "turn down from" in turned_down.stdout, turned_down
audit(turned_down.stdout, 50, OVEN_HOLDS)

# This is searched both with and without turning down.
too_much_either_way = run(2080, OVEN_HOLDS)
assert too_much_either_way.returncode == 1, too_much_either_way
assert "Each dish fits alone" in too_much_either_way.stdout, too_much_either_way
