#!/usr/bin/env python3
"""Holds a ruler to finished posters, and compares them with the day-by-day model in model.py."""
import math
import random
import re
import xml.etree.ElementTree as ElementTree
from bisect import bisect
from collections import Counter
from datetime import date, timedelta
from itertools import accumulate, combinations

from model import Role, apply_cast, counted, date_range, dated, iris, month, stains, story_of, winner, worst
from program import SVG, draw, groups, run, run_on, title


def options_for(patience, cast={}, only=False, year=None):
    """Saves any cast, and returns the options that ask for all of these."""
    options = ["--silence", str(patience)] + ["--only"] * only
    if year:
        options += ["--year", str(year)]
    if cast:
        save_cast(cast, "cast")
        options += ["--cast", "cast"]
    return options


def save_cast(cast, path):
    with open(path, "w", encoding="utf-8") as file:
        for name, role in cast.items():
            lines = [f"name {name}", *(f"also {other}" for other in role.also)]
            lines += [f"{word} {getattr(role, word)}" for word in ("silence", "colour") if getattr(role, word)]
            lines += [word for word in ("undyed", "hidden") if getattr(role, word)]
            print(*lines, sep="\n  ", file=file)


def lines(element):
    pen = None
    for path in element.iter(SVG + "path"):
        for command, x, y in re.findall(r"([ML])([^ ]+) ([^ML]+)", path.get("d")):
            point = (float(x), float(y))
            if command == "L":
                yield pen, point
            pen = point


def length(element):
    return sum(math.dist(*line) for line in lines(element))


def texts(element):
    return [text.text for text in element.iter(SVG + "text")]


def portraits(poster):
    return {title(face): face for face in groups(poster, "face")}


def entries(poster):
    return {entry.find(SVG + "text").text: entry for entry in groups(poster, "entry")}


def numbers(attribute):
    return [float(number) for number in re.findall(r"-?[0-9.]+", attribute)]


def check_baths(poster, story, colors):
    """Returns each month's dye."""
    mentions = [(day, name) for day, name in story.mentions if not story.faces[name].role.undyed]
    dyes = {}
    for bath in groups(poster, "bath"):
        when, name = title(bath).split(": ", 1)
        counts = Counter(who for day, who in mentions if month(day) == when)
        assert counts[name] == max(counts.values()), (when, name, counts)
        assert name == winner(mentions, when, list(story.faces)), (when, name, counts)
        dyes[when] = next(bath.iter(SVG + "path")).get("fill")
        assert dyes[when] == colors[name], when
        assert texts(bath) in ([name], [None]) or name.startswith(texts(bath)[0].removesuffix("…")), when
    assert list(dyes) == sorted({month(day) for day, _ in mentions})
    return dyes


def check_tides(poster, dyes, first):
    """Each bath marks the cloth, and only the story's first month is at the very top."""
    tides = poster.find(SVG + "g[@filter='url(#tide)']")
    assert [tide.get("fill") for tide in tides] == list(dyes.values())
    assert not dyes or (tides[0].get("y") == "0") == (month(first) in dyes)


def check_calendar(poster):
    """Each bath hangs as far from each label as its month is from the one that the label names."""
    row = poster.find(f".//{SVG}g[@class='bath']/..")
    for bath in groups(poster, "bath"):
        when = date.fromisoformat(title(bath)[:7] + "-01")
        slot = 100 * numbers(bath.find(SVG + "g").get("transform"))[0]
        middle = numbers(bath.get("transform"))[0] + slot / 2
        for label in row.findall(SVG + "text"):
            distance = float(label.get("x")) - middle
            if label.text.isdigit():
                apart = 12 * (int(label.text) - when.year) + 1 - when.month
            else:
                apart = round(distance / slot)
                assert label.text == f"{when.replace(month=(when.month + apart - 1) % 12 + 1):%b}", when
            # A label's place is rounded to 0.1, and a slot's width to 1e-4.
            assert abs(distance - apart * slot) < 0.06 + 5e-5 * abs(apart), (when, label.text)


def check_heading(poster, story, patience):
    totals = f"{counted(len(story.mentions), 'coat')} of wax · {counted(len(groups(poster, 'crack')), 'crack')}"
    assert f"{date_range(story.first, story.last)} · {totals}" in texts(poster)
    assert any(f"a silence of {counted(patience, 'day')} or more" in text for text in texts(poster) if text)


def check_key(poster, story):
    """Each face has an entry in its own place, which dates its worst fracture. Returns their colours."""
    key = entries(poster)
    assert list(key) == list(story.faces)
    assert len({entry.get("transform") for entry in key.values()}) == len(key)
    for name, face in story.faces.items():
        assert texts(key[name])[1] == (dated(*worst(face.gaps)) if face.gaps else "never cracked"), name
    return {name: entry.find(SVG + "circle").get("fill") for name, entry in key.items()}


def check_remarks(poster, story, patience, is_hiding):
    """The key has each departure from the captions' rules, and the captions allow for them."""
    key, roles = entries(poster), {name: face.role for name, face in story.faces.items()}
    for name, role in roles.items():
        remarks = ["undyed"] * role.undyed
        remarks += [f"cracks at {counted(role.silence, 'day')} of silence"] * (role.silence != patience)
        assert texts(key[name])[2:] == ([" · ".join(remarks)] if remarks else []), name
    wording = " ".join(filter(None, texts(poster)))
    assert ("busiest name on this poster" in wording) == is_hiding
    assert (" that isn’t undyed" in wording) == any(role.undyed for role in roles.values())
    assert ("unless a name has its own" in wording) == any(role.silence != patience for role in roles.values())


def check_left_out(poster, story, log):
    """A spelling that has no face is written nowhere."""
    wording = " ".join(poster.itertext())
    assert all(name not in wording for name in {name for _, name in log} - set(story.faces))


def check_colors(colors, cast):
    owners = {role.colour.lower(): name for name, role in cast.items() if role.colour}
    assert len(set(colors.values())) == len(colors)
    assert all(owners.get(color, name) == name for name, color in colors.items())
    assert all(colors.get(name, color) == color for color, name in owners.items())


def check_stains(crack, expected):
    """Returns each stain's days of silence, with the length of the crack up to its end."""
    stretches = crack.findall(SVG + "g")
    assert [stretch.get("stroke") for stretch in stretches] == [color for color, _ in expected], title(crack)
    assert all(length(stretch) > 0 for stretch in stretches), title(crack)
    return zip((days for _, days in expected), accumulate(map(length, stretches)))


def check_grows_from_rim(crack, outline):
    """A crack has one root, in its first stain, and each line starts where it had got to by then."""
    roots, reached = [], set()
    for place, stretch in enumerate(crack.findall(SVG + "g")):
        reached.update(end for _, end in lines(stretch))
        roots += {(place, start) for start, _ in lines(stretch) if start not in reached}
    assert [place for place, _ in roots] == [0], title(crack)

    [(_, (x, y))] = roots
    assert not is_inside((1.05 * x, 1.05 * y), outline), title(crack)
    assert all(is_inside(point, outline) for point in reached | {(x, y)}), title(crack)


def is_inside(point, outline):
    """Whether the point is nearer the middle than the side of the outline that lies its way."""
    after = bisect(outline, bearing(point), key=bearing)
    (ax, ay), (bx, by) = outline[after - 1], outline[after % len(outline)]
    return (bx - ax) * (point[1] - ay) > (by - ay) * (point[0] - ax)


def bearing(point):
    return math.atan2(point[1], point[0])


def check_wax(face, name, color, coats):
    """Returns the corners of the face's outline, in order of bearing."""
    head = face.find(SVG + "g")
    assert texts(face) == [name] and head.find(SVG + "path").get("stroke") == color, name
    assert len(face.findall(f".//{SVG}use[@href='#whorl']")) == min(coats, 28), name

    # The cracks are painted last, so that no wax hides a stain.
    is_crack_layer = [bool(groups(part, "crack")) for part in head]
    assert is_crack_layer == sorted(is_crack_layer), name

    path = head.find(f"{SVG}clipPath/{SVG}path").get("d")
    return sorted((numbers(curve)[:2] for curve in path.split("Q")[1:]), key=bearing)


def check_expression(drawn, face, own_color, dyes):
    [features] = groups(drawn, face.mood)
    if face.gaps:
        color = iris(stains(worst(face.gaps)[0], face.role.silence, dyes), own_color)
        assert [part.get("fill") for part in features.iter()].count(color) == 2, title(drawn)


def drawn_cracks(drawn, face):
    """Yields each of a face's gaps with its crack, which has to be in the right layer."""
    assert sorted(map(title, groups(drawn, "crack"))) == sorted(dated(*gap) for gap in face.gaps), title(drawn)
    for days, sealed in face.gaps:
        [layer] = groups(drawn, "sealed" if sealed else "open")
        [crack] = [each for each in layer if title(each) == dated(days, sealed)]
        yield days, sealed, crack


def check_faces(poster, story, patience, colors, dyes):
    faces = portraits(poster)
    assert list(faces) == list(story.faces)
    lengths, stain_ends = [], []
    for name, face in story.faces.items():
        outline = check_wax(faces[name], name, colors[name], face.coats)
        check_expression(faces[name], face, colors[name], dyes)
        for days, _, crack in drawn_cracks(faces[name], face):
            check_grows_from_rim(crack, outline)
            stain_ends += check_stains(crack, stains(days, face.role.silence, dyes))
            lengths.append((len(days), length(crack)))
    check_stain_ends(stain_ends, story.last, patience)
    check_longer_gaps_run_farther(lengths)


def check_longer_gaps_run_farther(lengths):
    ranked = sorted(lengths)
    for (days, run_length), (more_days, longer) in zip(ranked, ranked[1:]):
        assert days == more_days or run_length < longer, (days, more_days)


def check_stain_ends(ends, last_day, patience):
    """A stain ends where its crack had got to. So a second poster, on the same scale, has a face
    whose whole crack took that many days, and the two have to be equally long."""
    counts = {0} | {days for days, _ in ends}
    brittle = {f"ruler {days}": Role(silence=1) for days in counts if 0 < days < patience}
    rulers = draw([(last_day - timedelta(days), f"ruler {days}") for days in counts], *options_for(patience, brittle))
    lengths = {title(face): sum(map(length, groups(face, "crack"))) for face in groups(rulers, "face")}
    for days, measured in ends:
        # A day adds at least 1e-4 on any scale, and points are rounded to 1e-6.
        assert abs(measured - lengths[f"ruler {days}"]) < 5e-5, (days, measured)


def check_printed_story(printed, poster, story, colors, dyes):
    """The printed story has the facts that were measured on the poster, and no others."""
    told = [f"story {story.first} to {story.last}"]
    for name, drawn in portraits(poster).items():
        face = story.faces[name]
        told += [f"name {name}", f"  {face.mood}, coats {face.coats}, silence {face.role.silence}"]
        for days, sealed, crack in drawn_cracks(drawn, face):
            told += tell_crack(crack, days, sealed, face.role.silence, dyes, colors)
    told += ["bath " + title(bath).replace(": ", " ", 1) for bath in groups(poster, "bath")]
    assert printed.decode().split("\n") == [*told, ""]


def tell_crack(crack, days, sealed, patience, dyes, colors):
    """Yields a drawn crack's lines of the story. Each stain is named by the colour that it has."""
    yield f"  crack {days[0]} to {days[-1]}, days {len(days)}, {'sealed' if sealed else 'open'}"
    names = {color: name for name, color in colors.items()}
    months = [when for when in dict.fromkeys(map(month, days[patience - 1 :])) if when in dyes]
    for when, stretch in zip(months, crack.findall(SVG + "g")):
        yield f"    stain {when} {names[stretch.get('stroke')]}"


def check(log, patience, cast={}, only=False, year=None):
    story = story_of(log, patience, cast, only, year)
    options = options_for(patience, cast, only, year)
    poster, printed = draw(log, *options), run_on(log, "--print-story", *options)

    colors = check_key(poster, story)
    check_colors(colors, cast)
    dyes = check_baths(poster, story, colors)
    check_tides(poster, dyes, story.first)
    check_calendar(poster)
    check_heading(poster, story, patience)
    check_remarks(poster, story, patience, only or any(role.hidden for role in cast.values()))
    check_left_out(poster, story, log)
    check_faces(poster, story, patience, colors, dyes)
    check_printed_story(printed, poster, story, colors, dyes)


def check_years(log, patience, cast={}, only=False):
    """Each year's poster is true, and together they have just the whole log's baths."""
    whole = run_on(log, *options_for(patience, cast, only))
    baths = []
    for year in sorted({day.year for day, _ in apply_cast(log, patience, cast, only)[0]}):
        check(log, patience, cast, only, year)
        poster = run_on(log, *options_for(patience, cast, only, year))
        assert poster == whole or min(log)[0].year < max(log)[0].year, year
        baths += map(title, groups(ElementTree.fromstring(poster), "bath"))
    assert baths == list(map(title, groups(ElementTree.fromstring(whole), "bath")))


keeper = [line.split(" ", 1) for line in run("--print-log").decode().splitlines()]
check([(date.fromisoformat(day), name) for day, name in keeper], 14)

rng = random.Random(1)
for _ in range(80):
    names = ["Ann", "Bo & <Cy>", "Zoë", "the hall", "'A\""][: rng.randint(1, 5)]
    span = rng.choice([1, 40, 200, 900])
    days = [date(2023, 12, 1) + timedelta(rng.randrange(span)) for _ in range(rng.randint(1, 70))]
    log, patience = [(day, rng.choice(names)) for day in days], rng.choice([1, 5, 14, 45])
    check(log, patience)
    check_years(log, patience)

# Any mixture of settings, on names that the log spells in several ways or not at all.
for _ in range(100):
    names = ["Ann", "Bo & <Cy>", "Zoë", "the hall", "Gran", "Abuela", "Plumber"]
    span = rng.choice([1, 40, 200, 900])
    log = [(date(2023, 12, 1) + timedelta(rng.randrange(span)), rng.choice(names)) for _ in range(rng.randint(1, 50))]
    colours = ["#12867C", "#c22b2e", "#db8a0b", "#C8402a", "#000000", *[None] * 5]
    rng.shuffle(names)
    rng.shuffle(colours)
    cast = {}
    while names and (not cast or rng.random() < 0.8):
        name = rng.choice([str, str.upper, str.lower])(names.pop())
        also = [names.pop().upper()] if names and rng.random() < 0.3 else []
        cast[name] = Role(also, rng.choice([None, 1, 5, 14, 60]), rng.random() < 0.4, colours.pop(), rng.random() < 0.2)
    patience, only = rng.choice([1, 5, 14, 45]), rng.random() < 0.3
    if apply_cast(log, patience, cast, only)[0]:  # With no faces there's no poster, as the command's tests check.
        check(log, patience, cast, only)
        check_years(log, patience, cast, only)

# Every way for three names to share a month's first and last days, most of which are ties.
places = [(date(2024, 2, day), name) for day in (1, 29) for name in ("Ann", "Bo", "Cy")]
faces_out_of_alphabet = [(date(2024, 1, 30), "Cy"), (date(2024, 1, 31), "Ann")]
for count in range(1, len(places) + 1):
    for chosen in combinations(places, count):
        check(faces_out_of_alphabet + list(chosen), 14)

# Ann's crack meets only clear water, and Bo and Cy each hold 30 days of Di's.
check([(date(2026, 1, 31), "Ann"), (date(2026, 3, 1), "Ann")], 14)
check([(date(2026, 3, 31), "Di"), (date(2026, 4, 9), "Bo"), (date(2026, 5, 30), "Cy")], 14)

# Ann's silence lasts through a year in which she has no face, and ends on either side of New Year.
for back in (date(2027, 1, 1), date(2027, 1, 2)):
    check_years([(date(2025, 6, 1), "Ann"), (date(2026, 6, 1), "Bo"), (back, "Ann")], 14)

# One day still tells two cracks apart when both last for a thousand years.
check([(date(1000, 1, 1), "Ann"), (date(1000, 1, 2), "Bo"), (date(2000, 1, 1), "Cy")], 14)
