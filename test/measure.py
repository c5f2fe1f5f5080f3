#!/usr/bin/env python3
"""Holds a ruler to finished posters, and compares them with a day-by-day model of the spec."""
import math
import random
import re
import xml.etree.ElementTree as ElementTree
from bisect import bisect
from collections import Counter, namedtuple
from datetime import date, timedelta
from itertools import accumulate, combinations

from program import SVG, draw, groups, run, run_on, title

BARE_CLOTH = "#4a4c40"

# What a cast says about one name. A cast is a dict of these.
Role = namedtuple("Role", "also silence undyed colour hidden", defaults=[(), None, False, None, False])


def options_for(patience, cast={}, only=False, year=None):
    """Saves any cast, and returns the options that ask for all of these."""
    options = ["--silence", str(patience)] + ["--only"] * only
    if year:
        options += ["--year", str(year)]
    if cast:
        save_cast(cast, "cast")
        options += ["--cast", "cast"]
    return options


def save_cast(cast, path):
    with open(path, "w", encoding="utf-8") as file:
        for name, role in cast.items():
            lines = [f"name {name}", *(f"also {other}" for other in role.also)]
            lines += [f"{word} {getattr(role, word)}" for word in ("silence", "colour") if getattr(role, word)]
            lines += [word for word in ("undyed", "hidden") if getattr(role, word)]
            print(*lines, sep="\n  ", file=file)


def lines(element):
    pen = None
    for path in element.iter(SVG + "path"):
        for command, x, y in re.findall(r"([ML])([^ ]+) ([^ML]+)", path.get("d")):
            point = (float(x), float(y))
            if command == "L":
                yield pen, point
            pen = point


def length(element):
    return sum(math.dist(*line) for line in lines(element))


def texts(element):
    return [text.text for text in element.iter(SVG + "text")]


def numbers(attribute):
    return [float(number) for number in re.findall(r"-?[0-9.]+", attribute)]


def month(day):
    return f"{day.year:04}-{day.month:02}"


def silences(spoken, end, patience):
    """Returns each long silence as its list of days, and whether it ended."""
    found, silent = [], []
    for number in range(min(spoken).toordinal(), end.toordinal() + 1):
        day = date.fromordinal(number)
        if day in spoken:
            found.append((silent, True))
            silent = []
        else:
            silent.append(day)
    return [(days, sealed) for days, sealed in found + [(silent, False)] if len(days) >= patience]


def date_range(first, last):
    year = "" if first.year == last.year else f" {first.year}"
    start = "" if first == last else f"{first.day} {first:%b}{year} – "
    return f"{start}{last.day} {last:%b} {last.year}"


def counted(count, noun):
    return f"1 {noun}" if count == 1 else f"{count:,} {noun}s"


def dated(days, sealed):
    state = "sealed" if sealed else "still open"
    return f"{date_range(days[0], days[-1])} · {counted(len(days), 'day')}, {state}"


def winner(mentions, when, order):
    """The most mentions take the month, then the latest mention, and then the later face."""
    def standing(name):
        days = [day for day, who in mentions if who == name and month(day) == when]
        return len(days), max(days, default=date.min), order.index(name)

    return max(order, key=standing)


def check_baths(poster, mentions, order, colors):
    """Returns each month's dye. The mentions are those that can win a month."""
    dyes = {}
    for bath in groups(poster, "bath"):
        when, name = title(bath).split(": ", 1)
        counts = Counter(who for day, who in mentions if month(day) == when)
        assert counts[name] == max(counts.values()), (when, name, counts)
        assert name == winner(mentions, when, order), (when, name, counts)
        dyes[when] = next(bath.iter(SVG + "path")).get("fill")
        assert dyes[when] == colors[name], when
        assert texts(bath) in ([name], [None]) or name.startswith(texts(bath)[0].removesuffix("…")), when
    assert list(dyes) == sorted({month(day) for day, _ in mentions})
    return dyes


def check_tides(poster, dyes, first):
    """Each bath marks the cloth, and only the story's first month is at the very top."""
    tides = poster.find(SVG + "g[@filter='url(#tide)']")
    assert [tide.get("fill") for tide in tides] == list(dyes.values())
    assert not dyes or (tides[0].get("y") == "0") == (month(first) in dyes)


def check_calendar(poster):
    """Each bath hangs as far from each label as its month is from the one that the label names."""
    row = poster.find(f".//{SVG}g[@class='bath']/..")
    for bath in groups(poster, "bath"):
        when = date.fromisoformat(title(bath)[:7] + "-01")
        slot = 100 * numbers(bath.find(SVG + "g").get("transform"))[0]
        middle = numbers(bath.get("transform"))[0] + slot / 2
        for label in row.findall(SVG + "text"):
            distance = float(label.get("x")) - middle
            if label.text.isdigit():
                apart = 12 * (int(label.text) - when.year) + 1 - when.month
            else:
                apart = round(distance / slot)
                assert label.text == f"{when.replace(month=(when.month + apart - 1) % 12 + 1):%b}", when
            # A label's place is rounded to 0.1, and a slot's width to 1e-4.
            assert abs(distance - apart * slot) < 0.06 + 5e-5 * abs(apart), (when, label.text)


def check_heading(poster, mentions, patience, first, last):
    totals = f"{counted(len(mentions), 'coat')} of wax · {counted(len(groups(poster, 'crack')), 'crack')}"
    assert f"{date_range(first, last)} · {totals}" in texts(poster)
    assert any(f"a silence of {counted(patience, 'day')} or more" in text for text in texts(poster) if text)


def check_remarks(poster, key, roles, patience, is_hiding):
    """The key has each departure from the captions' rules, and the captions allow for them."""
    for name, role in roles.items():
        remarks = ["undyed"] * role.undyed
        remarks += [f"cracks at {counted(role.silence, 'day')} of silence"] * (role.silence != patience)
        assert texts(key[name])[2:] == ([" · ".join(remarks)] if remarks else []), name
    wording = " ".join(filter(None, texts(poster)))
    assert ("busiest name on this poster" in wording) == is_hiding
    assert (" that isn’t undyed" in wording) == any(role.undyed for role in roles.values())
    assert ("unless a name has its own" in wording) == any(role.silence != patience for role in roles.values())


def check_colors(colors, cast):
    owners = {role.colour.lower(): name for name, role in cast.items() if role.colour}
    assert len(set(colors.values())) == len(colors)
    assert all(owners.get(color, name) == name for name, color in colors.items())
    assert all(colors.get(name, color) == color for color, name in owners.items())


def stains(silent_days, patience, dyes):
    """Dips a crack day by day. Returns each stain's colour, and the days of silence at its end."""
    ends = {}
    for count, day in enumerate(silent_days, 1):
        if count >= patience and month(day) in dyes:
            ends[month(day)] = count
    found = [(dyes[when], count) for when, count in ends.items()]
    if len(silent_days) not in ends.values():
        found.append((BARE_CLOTH, len(silent_days)))
    return found


def check_stains(crack, expected):
    """Returns each stain's days of silence, with the length of the crack up to its end."""
    stretches = crack.findall(SVG + "g")
    assert [stretch.get("stroke") for stretch in stretches] == [color for color, _ in expected], title(crack)
    assert all(length(stretch) > 0 for stretch in stretches), title(crack)
    return zip((days for _, days in expected), accumulate(map(length, stretches)))


def check_grows_from_rim(crack, outline):
    """A crack has one root, in its first stain, and each line starts where it had got to by then."""
    roots, reached = [], set()
    for place, stretch in enumerate(crack.findall(SVG + "g")):
        reached.update(end for _, end in lines(stretch))
        roots += {(place, start) for start, _ in lines(stretch) if start not in reached}
    assert [place for place, _ in roots] == [0], title(crack)

    [(_, (x, y))] = roots
    assert not is_inside((1.05 * x, 1.05 * y), outline), title(crack)
    assert all(is_inside(point, outline) for point in reached | {(x, y)}), title(crack)


def is_inside(point, outline):
    """Whether the point is nearer the middle than the side of the outline that lies its way."""
    after = bisect(outline, bearing(point), key=bearing)
    (ax, ay), (bx, by) = outline[after - 1], outline[after % len(outline)]
    return (bx - ax) * (point[1] - ay) > (by - ay) * (point[0] - ax)


def bearing(point):
    return math.atan2(point[1], point[0])


def check_wax(face, name, color, coats):
    """Returns the corners of the face's outline, in order of bearing."""
    head = face.find(SVG + "g")
    assert texts(face) == [name] and head.find(SVG + "path").get("stroke") == color, name
    assert len(face.findall(f".//{SVG}use[@href='#whorl']")) == min(coats, 28), name

    # The cracks are painted last, so that no wax hides a stain.
    is_crack_layer = [bool(groups(part, "crack")) for part in head]
    assert is_crack_layer == sorted(is_crack_layer), name

    path = head.find(f"{SVG}clipPath/{SVG}path").get("d")
    return sorted((numbers(curve)[:2] for curve in path.split("Q")[1:]), key=bearing)


def check_stain_ends(ends, last_day, patience):
    """A stain ends where its crack had got to. So a second poster, on the same scale, has a face
    whose whole crack took that many days, and the two have to be equally long."""
    counts = {0} | {days for days, _ in ends}
    brittle = {f"ruler {days}": Role(silence=1) for days in counts if 0 < days < patience}
    rulers = draw([(last_day - timedelta(days), f"ruler {days}") for days in counts], *options_for(patience, brittle))
    lengths = {title(face): sum(map(length, groups(face, "crack"))) for face in groups(rulers, "face")}
    for days, measured in ends:
        # A day adds at least 1e-4 on any scale, and points are rounded to 1e-6.
        assert abs(measured - lengths[f"ruler {days}"]) < 5e-5, (days, measured)


def iris(cracked, own_color):
    """The dye that holds most days of a crack, and of several, the one that came first."""
    held, done = Counter(), 0
    for color, days in cracked:
        if color != BARE_CLOTH:
            held[color] += days - done
        done = days
    return max(held, key=held.get, default=own_color)


def check_story(story, poster, told_faces, first, last):
    """The printed story has the facts that were measured on the poster, and no others."""
    baths = ["bath " + title(bath).replace(": ", " ", 1) for bath in groups(poster, "bath")]
    assert story.decode().split("\n") == [f"story {first} to {last}", *told_faces, *baths, ""]


def tell_crack(crack, days, sealed, patience, dyes, colors):
    """Yields a drawn crack's lines of the story. Each stain is named by the colour that it has."""
    yield f"  crack {days[0]} to {days[-1]}, days {len(days)}, {'sealed' if sealed else 'open'}"
    names = {color: name for name, color in colors.items()}
    months = [when for when in dict.fromkeys(map(month, days[patience - 1 :])) if when in dyes]
    for when, stretch in zip(months, crack.findall(SVG + "g")):
        yield f"    stain {when} {names[stretch.get('stroke')]}"


def apply_cast(log, patience, cast, only):
    """Returns the mentions that show, in the cast's spellings, and the role of each name in them."""
    spellings = {other.lower(): name for name, role in cast.items() for other in (name, *role.also)}
    mentions, roles = [], {}
    for day, written in log:
        name = spellings.get(written.lower(), written)
        role = cast.get(name, Role(hidden=only))
        if not role.hidden:
            mentions.append((day, name))
            roles[name] = role._replace(silence=role.silence or patience)
    return mentions, roles


def check(log, patience, cast={}, only=False, year=None):
    options = options_for(patience, cast, only, year)
    history, roles = apply_cast(log, patience, cast, only)
    start, end = min(log)[0], max(log)[0]
    if year:
        start, end = max(start, date(year, 1, 1)), min(end, date(year, 12, 31))
    mentions = [(day, name) for day, name in history if start <= day <= end]
    roles = {name: roles[name] for _, name in mentions}
    poster = draw(log, *options)
    printed = run_on(log, "--print-story", *options)
    faces = {title(face): face for face in groups(poster, "face")}
    key = {entry.find(SVG + "text").text: entry for entry in groups(poster, "entry")}
    order = list(dict.fromkeys(name for _, name in sorted(history) if name in roles))
    assert list(faces) == list(key) == order
    colors = {name: entry.find(SVG + "circle").get("fill") for name, entry in key.items()}
    check_colors(colors, cast)
    dyes = check_baths(poster, [(day, name) for day, name in mentions if not roles[name].undyed], order, colors)
    check_tides(poster, dyes, start)
    check_calendar(poster)
    check_heading(poster, mentions, patience, start, end)
    check_remarks(poster, key, roles, patience, only or any(role.hidden for role in cast.values()))
    wording = " ".join(poster.itertext())
    assert all(name not in wording for name in {name for _, name in log} - set(roles))
    assert len({entry.get("transform") for entry in key.values()}) == len(key)

    measured, stain_ends, told = [], [], []
    for name, face in faces.items():
        silence = roles[name].silence
        gaps = silences({day for day, who in history if who == name}, end, silence)
        gaps = [(days, sealed) for days, sealed in gaps if days[-1] >= start]
        coats = sum(who == name for _, who in mentions)
        mood = "asleep" if not gaps else "mended" if gaps[-1][1] else "staring"
        told += [f"name {name}", f"  {mood}, coats {coats}, silence {silence}"]
        outline = check_wax(face, name, colors[name], coats)
        cracks = groups(face, "crack")
        assert sorted(map(title, cracks)) == sorted(dated(*gap) for gap in gaps), name
        for days, sealed in gaps:
            [layer] = groups(face, "sealed" if sealed else "open")
            [crack] = [each for each in layer if title(each) == dated(days, sealed)]
            stain_ends += check_stains(crack, stains(days, silence, dyes))
            check_grows_from_rim(crack, outline)
            measured.append((len(days), length(crack)))
            told += tell_crack(crack, days, sealed, silence, dyes, colors)

        [features] = groups(face, mood)
        worst = max(reversed(gaps), key=lambda gap: len(gap[0]), default=None)
        assert key[name].findall(SVG + "text")[1].text == (dated(*worst) if worst else "never cracked")
        if worst:
            color = iris(stains(worst[0], silence, dyes), colors[name])
            assert [part.get("fill") for part in features.iter()].count(color) == 2, name

    check_stain_ends(stain_ends, end, patience)
    check_story(printed, poster, told, start, end)

    measured.sort()
    for (days, run_length), (more_days, longer) in zip(measured, measured[1:]):
        assert days == more_days or run_length < longer, (days, more_days)


def check_years(log, patience, cast={}, only=False):
    """Each year's poster is true, and together they have just the whole log's baths."""
    whole = run_on(log, *options_for(patience, cast, only))
    baths = []
    for year in sorted({day.year for day, _ in apply_cast(log, patience, cast, only)[0]}):
        check(log, patience, cast, only, year)
        poster = run_on(log, *options_for(patience, cast, only, year))
        assert poster == whole or min(log)[0].year < max(log)[0].year, year
        baths += map(title, groups(ElementTree.fromstring(poster), "bath"))
    assert baths == list(map(title, groups(ElementTree.fromstring(whole), "bath")))


keeper = [line.split(" ", 1) for line in run("--print-log").decode().splitlines()]
check([(date.fromisoformat(day), name) for day, name in keeper], 14)

rng = random.Random(1)
for _ in range(80):
    names = ["Ann", "Bo & <Cy>", "Zoë", "the hall", "'A\""][: rng.randint(1, 5)]
    span = rng.choice([1, 40, 200, 900])
    days = [date(2023, 12, 1) + timedelta(rng.randrange(span)) for _ in range(rng.randint(1, 70))]
    log, patience = [(day, rng.choice(names)) for day in days], rng.choice([1, 5, 14, 45])
    check(log, patience)
    check_years(log, patience)

# Any mixture of settings, on names that the log spells in several ways or not at all.
for _ in range(100):
    names = ["Ann", "Bo & <Cy>", "Zoë", "the hall", "Gran", "Abuela", "Plumber"]
    span = rng.choice([1, 40, 200, 900])
    log = [(date(2023, 12, 1) + timedelta(rng.randrange(span)), rng.choice(names)) for _ in range(rng.randint(1, 50))]
    colours = ["#12867C", "#c22b2e", "#db8a0b", "#C8402a", "#000000", *[None] * 5]
    rng.shuffle(names)
    rng.shuffle(colours)
    cast = {}
    while names and (not cast or rng.random() < 0.8):
        name = rng.choice([str, str.upper, str.lower])(names.pop())
        also = [names.pop().upper()] if names and rng.random() < 0.3 else []
        cast[name] = Role(also, rng.choice([None, 1, 5, 14, 60]), rng.random() < 0.4, colours.pop(), rng.random() < 0.2)
    patience, only = rng.choice([1, 5, 14, 45]), rng.random() < 0.3
    if apply_cast(log, patience, cast, only)[0]:  # With no faces there's no poster, as main.tests checks.
        check(log, patience, cast, only)
        check_years(log, patience, cast, only)

# Every way for three names to share a month's first and last days, most of which are ties.
places = [(date(2024, 2, day), name) for day in (1, 29) for name in ("Ann", "Bo", "Cy")]
faces_out_of_alphabet = [(date(2024, 1, 30), "Cy"), (date(2024, 1, 31), "Ann")]
for count in range(1, len(places) + 1):
    for chosen in combinations(places, count):
        check(faces_out_of_alphabet + list(chosen), 14)

# Ann's crack meets only clear water, and Bo and Cy each hold 30 days of Di's.
check([(date(2026, 1, 31), "Ann"), (date(2026, 3, 1), "Ann")], 14)
check([(date(2026, 3, 31), "Di"), (date(2026, 4, 9), "Bo"), (date(2026, 5, 30), "Cy")], 14)

# Ann's silence lasts through a year in which she has no face, and ends on either side of New Year.
for back in (date(2027, 1, 1), date(2027, 1, 2)):
    check_years([(date(2025, 6, 1), "Ann"), (date(2026, 6, 1), "Bo"), (back, "Ann")], 14)

# One day still tells two cracks apart when both last for a thousand years.
check([(date(1000, 1, 1), "Ann"), (date(1000, 1, 2), "Bo"), (date(2000, 1, 1), "Cy")], 14)
