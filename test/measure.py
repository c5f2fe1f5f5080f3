#!/usr/bin/env python3
"""Holds a ruler to finished posters, and compares them with a day-by-day model of the spec."""
import math
import os
import random
import re
import subprocess
import xml.etree.ElementTree as ElementTree
from collections import Counter
from datetime import date, timedelta
from itertools import combinations

SVG = "{http://www.w3.org/2000/svg}"
BARE_CLOTH = "#4a4c40"


def run(*arguments, log=""):
    command = [os.environ["PROGRAM"], *arguments]
    return subprocess.run(command, input=log.encode(), stdout=subprocess.PIPE, check=True).stdout


def groups(element, name):
    return [group for group in element.iter(SVG + "g") if group.get("class") == name]


def title(element):
    return element.find(SVG + "title").text


def length(element):
    total, pen = 0, None
    for path in element.iter(SVG + "path"):
        for command, x, y in re.findall(r"([ML])([^ ]+) ([^ML]+)", path.get("d")):
            point = (float(x), float(y))
            if command == "L":
                total += math.dist(pen, point)
            pen = point
    return total


def month(day):
    return f"{day.year:04}-{day.month:02}"


def silences(spoken, end, patience):
    """Returns each long silence as its list of days, and whether it ended."""
    found, silent = [], []
    for number in range(min(spoken).toordinal(), end.toordinal() + 1):
        day = date.fromordinal(number)
        if day in spoken:
            found.append((silent, True))
            silent = []
        else:
            silent.append(day)
    return [(days, sealed) for days, sealed in found + [(silent, False)] if len(days) >= patience]


def dated(days, sealed):
    first, last = days[0], days[-1]
    year = "" if first.year == last.year else f" {first.year}"
    start = "" if first == last else f"{first.day} {first:%b}{year} – "
    count = "1 day" if len(days) == 1 else f"{len(days):,} days"
    return f"{start}{last.day} {last:%b} {last.year} · {count}, {'sealed' if sealed else 'still open'}"


def winner(mentions, when, order):
    """The most mentions take the month, then the latest mention, and then the later face."""
    def standing(name):
        days = [day for day, who in mentions if who == name and month(day) == when]
        return len(days), max(days, default=date.min), order.index(name)

    return max(order, key=standing)


def check_baths(poster, mentions, order, colors):
    """Returns each month's dye."""
    dyes = {}
    for bath in groups(poster, "bath"):
        when, name = title(bath).split(": ", 1)
        counts = Counter(who for day, who in mentions if month(day) == when)
        assert counts[name] == max(counts.values()), (when, name, counts)
        assert name == winner(mentions, when, order), (when, name, counts)
        dyes[when] = next(bath.iter(SVG + "path")).get("fill")
        assert dyes[when] == colors[name], when
    assert list(dyes) == sorted({month(day) for day, _ in mentions})

    tides = poster.find(SVG + "g[@filter='url(#tide)']")
    assert [tide.get("fill") for tide in tides] == list(dyes.values())
    return dyes


def check_stains(crack, open_days, dyes):
    months = sorted({month(day) for day in open_days})
    expected = [dyes[each] for each in months if each in dyes]
    if months[-1] not in dyes:
        expected.append(BARE_CLOTH)
    stretches = crack.findall(SVG + "g")
    assert [stretch.get("stroke") for stretch in stretches] == expected, title(crack)
    assert all(length(stretch) > 0 for stretch in stretches), title(crack)


def check(mentions, patience):
    log = "".join(f"{day} {name}\n" for day, name in mentions)
    poster = ElementTree.fromstring(run("-", "--silence", str(patience), log=log))
    faces = {title(face): face for face in groups(poster, "face")}
    key = {entry.find(SVG + "text").text: entry for entry in groups(poster, "entry")}
    order = list(dict.fromkeys(name for _, name in sorted(mentions)))
    assert list(faces) == list(key) == order
    colors = {name: entry.find(SVG + "circle").get("fill") for name, entry in key.items()}
    assert len(set(colors.values())) == len(colors)
    dyes = check_baths(poster, mentions, order, colors)

    measured, end = [], max(day for day, _ in mentions)
    for name, face in faces.items():
        gaps = silences({day for day, who in mentions if who == name}, end, patience)
        cracks = groups(face, "crack")
        assert sorted(map(title, cracks)) == sorted(dated(*gap) for gap in gaps), name
        for days, sealed in gaps:
            [layer] = groups(face, "sealed" if sealed else "open")
            [crack] = [each for each in layer if title(each) == dated(days, sealed)]
            check_stains(crack, days[patience - 1:], dyes)
            measured.append((len(days), length(crack)))

        mood = "asleep" if not gaps else "mended" if gaps[-1][1] else "staring"
        assert groups(face, mood), name
        worst = max(reversed(gaps), key=lambda gap: len(gap[0]), default=None)
        assert key[name].findall(SVG + "text")[1].text == (dated(*worst) if worst else "never cracked")

    measured.sort()
    for (days, run_length), (more_days, longer) in zip(measured, measured[1:]):
        assert days == more_days or run_length < longer, (days, more_days)


keeper = [line.split(" ", 1) for line in run("--print-log").decode().splitlines()]
check([(date.fromisoformat(day), name) for day, name in keeper], 14)

rng = random.Random(1)
for _ in range(80):
    names = ["Ann", "Bo & <Cy>", "Zoë", "the hall", "'A\""][: rng.randint(1, 5)]
    span = rng.choice([1, 40, 200, 900])
    days = [date(2023, 12, 1) + timedelta(rng.randrange(span)) for _ in range(rng.randint(1, 70))]
    check([(day, rng.choice(names)) for day in days], rng.choice([1, 5, 14, 45]))

# Every way for three names to share a month's first and last days, most of which are ties.
places = [(date(2024, 2, day), name) for day in (1, 29) for name in ("Ann", "Bo", "Cy")]
faces_out_of_alphabet = [(date(2024, 1, 30), "Cy"), (date(2024, 1, 31), "Ann")]
for count in range(1, len(places) + 1):
    for chosen in combinations(places, count):
        check(faces_out_of_alphabet + list(chosen), 14)

# One day still tells two cracks apart when both last for a thousand years.
check([(date(1000, 1, 1), "Ann"), (date(1000, 1, 2), "Bo"), (date(2000, 1, 1), "Cy")], 14)
