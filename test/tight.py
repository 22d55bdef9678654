#!/usr/bin/env python3
"""Orders 40 briskets that each take the search most of its tries, to see that the right ones
are blamed, and that it gives up within half a minute."""
import program

KITCHEN = """serve 2027-01-08 18:00
cutoff none
open 2027-01-07 06:00 to 2027-01-08 18:00
allow meat on meat
equipment Oven: meat oven, 6 trays
equipment Small pot 1: meat pot, 1 tray
equipment Large pot 1: meat pot, 2 trays
equipment Small pot 2: meat pot, 1 tray
equipment Large pot 2: meat pot, 2 trays
"""
BRISKET = """order Brisket {number}: {portions} portions
recipe Brisket {number}: meat, 10 portions per tray, keeps 4h30m
step Brown: oven, 40m, 180C
step Simmer: pot, 1h15m, within 30m
step Finish: oven, 1h25m, 180C, within 1h25m
"""
FITS, TOO_MUCH = 180, 300


def run(orders):
    menu = [BRISKET.format(number=n, portions=portions) for n, portions in enumerate(orders, 1)]
    done = program.run([KITCHEN, *menu], timeout=30)
    return done.returncode, done.stdout.splitlines()[1:]


def reasons(orders):
    code, lines = run(orders)
    assert code == 1, lines
    return [line.split(":")[0].split(",")[0] for line in lines]


assert run([FITS])[0] == 0
assert reasons([TOO_MUCH]) == ["- Brisket 1"]
assert reasons([FITS] * 40) == ["- Each dish fits alone"]
assert reasons([FITS] * 39 + [TOO_MUCH]) == ["- Brisket 40"]
assert reasons([FITS, TOO_MUCH] * 20) == [
    "- Brisket 2", "- Brisket 4", "- Brisket 6", "- Other dishes may not fit either.",
]
