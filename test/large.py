#!/usr/bin/env python3
"""Runs logs that are large in each way, and expects a whole poster from each."""
from datetime import date, timedelta

from program import run, run_on


def poster(mentions, *options):
    svg = run_on(((date(1, 1, 1) + timedelta(day), f"name {name}") for day, name in mentions), *options)
    assert svg.endswith(b"</svg>\n")
    return svg.count(b'class="face"'), svg.count(b'class="crack"'), svg.count(b'class="bath"')


# Half a million mentions, a thousand names, and the whole calendar.
assert poster((at // 100, at % 20) for at in range(500_000)) == (20, 0, 165)
assert poster((at, at) for at in range(1000)) == (1000, 986, 33)
assert poster([(0, 0)] + [(day, 1) for day in range(0, 3_652_059, 200)]) == (2, 18_261, 18_261)

# A thousand names that all have to be cut anew and numbered.
assert poster((0, f"{'x' * 200} {at // 30} {'y' * 200} {at % 30}") for at in range(1000)) == (1000, 0, 1)

# One row with half a million times before its name.
row = "2026-03-01" + ',9:30,"7 pm",' * 250_000 + "Ann"
assert run("-", "--print-log", log=row) == b"2026-03-01 Ann\n"

# One year of half a million mentions, and the calendar's last, which one silence has run into.
assert poster(((at // 100, at % 20) for at in range(500_000)), "--year", "0007") == (20, 0, 12)
assert poster([(0, 0), (1, 1), (3_652_058, 0)], "--year", "9999") == (1, 1, 1)

# A cast of 100,000 names with a colour each, of which 10 are shown and one wins every month.
with open("cast", "w") as cast:
    for at in range(100_000):
        setting = "silence 1" if at == 0 else "undyed" if at < 10 else "hidden"
        cast.write(f"name Name {at}\nalso name {at + 100_000}\ncolour #{at:06x}\n{setting}\n")
daily = [(at // 100, at % 10 + at % 3 // 2 * 100_000) for at in range(400_000)]
assert poster(daily + [(0, at) for at in range(100_000)], "--cast", "cast") == (10, 0, 132)
