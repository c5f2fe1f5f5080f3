#!/usr/bin/env python3
"""Sets a poster's lettering in Liberation Serif. Checks that all of it has room, and that it tells
the faces apart."""
import random
import re
from collections import namedtuple
from datetime import date
from itertools import combinations

from program import SVG, draw, groups, title

HEM = 59
COLUMNS = (26, 34)  # Under a face, and in the key.

# Hundredths of the font's size, as Chromium measures the upright face. Its italic is much the same.
LETTERS = {
    18: "'", 25: " ,.·", 28: "/:;ijlt", 33: "!()-Ifr’", 39: "Js", 41: '"', 44: "?acezé",
    50: "0123456789#bdghknopquvxy–оö", 51: "д", 56: "FPS", 61: "ELTZÉ", 63: "м", 67: "BCR",
    68: "Д", 69: "ж", 72: "ADGHKNOQUVXYwОÖ", 75: "ю", 77: "шщ", 78: "&m", 83: "%", 89: "MМ",
    90: "Ж", 92: "@", 94: "W", 100: "…友達", 101: "ШЩ", 103: "Ю", 125: "🎻",
}
WIDTHS = {letter: width / 100 for width, letters in LETTERS.items() for letter in letters}

Box = namedtuple("Box", "text left right top bottom")


def boxes(element, x=0, y=0, scale=1, anchor="start"):
    """Yields the place on the poster of each line of text, and of each of the key's swatches."""
    for move, arguments in re.findall(r"(translate|scale)\((.*?)\)", element.get("transform", "")):
        numbers = [float(number) for number in arguments.split()]
        if move == "translate":
            x, y = x + scale * numbers[0], y + scale * numbers[1]
        else:
            scale *= numbers[0]

    anchor = element.get("text-anchor", anchor)
    if element.tag == SVG + "text" and element.text:
        size = scale * float(element.get("font-size"))
        width = size * sum(WIDTHS[letter] for letter in element.text)
        left = x + scale * float(element.get("x", 0)) - width * {"start": 0, "middle": 0.5, "end": 1}[anchor]
        baseline = y + scale * float(element.get("y"))
        yield Box(element.text, left, left + width, baseline - 0.7 * size, baseline)
    if element.get("class") == "entry":
        across, down, radius = (scale * float(element[0].get(name)) for name in ("cx", "cy", "r"))
        yield Box("a swatch", x + across - radius, x + across + radius, y + down - radius, y + down + radius)
    for child in element:
        yield from boxes(child, x, y, scale, anchor)


def check(names, heading, months, *options):
    """The names take turns to win each month."""
    turns = range(max(months, len(names)))
    log = [(date(2000 + at % months // 12, at % months % 12 + 1, 1), names[at % len(names)]) for at in turns]
    poster = draw(log, f"--title={heading}", *options)

    found = list(boxes(poster))
    width = float(poster.get("viewBox").split()[2])
    for box in found:
        assert HEM < box.left and box.right < width - HEM, f"{box.text} runs off the cloth"
    for one, other in combinations(found, 2):
        is_apart = one.right < other.left or other.right < one.left or one.bottom < other.top or other.bottom < one.top
        assert is_apart, f"{one.text} runs into {other.text}"

    faces, entries = groups(poster, "face"), groups(poster, "entry")
    under_faces, in_key = ([group.find(SVG + "text").text for group in place] for place in (faces, entries))
    for printed in under_faces, in_key:
        assert len(set(printed)) == len(faces), f"two faces are both {max(printed, key=printed.count)}"
    return {title(face): labels for face, *labels in zip(faces, under_faces, in_key)}


def check_cuts(names):
    """For names whose letters take one column each. Returns what's printed for each, in both places."""
    printed = check(names, "Songs", 1)
    for name, labels in printed.items():
        number, key_number = (added_number(name, label) for label in labels)
        assert number == key_number, labels
        clashes = [sum(cut(other, columns) == cut(name, columns) for other in printed) > 1 for columns in COLUMNS]
        assert any(clashes) or not number, labels
        for label, columns, clash in zip(labels, COLUMNS, clashes):
            assert len(label) <= columns, label
            assert clash or number or label == cut(name, columns), label

            # It begins as the name does, and the rest is from the name too.
            pieces = label.removesuffix(number).split("…")
            assert pieces[0] and re.fullmatch(".+".join(map(re.escape, pieces)), name), label
    return printed


def added_number(name, label):
    ending = re.search(r"( \([0-9]+\))?$", label).group()
    return "" if name.endswith(ending) and not label.endswith(ending * 2) else ending


def cut(name, columns):
    return name if len(name) <= columns else name[: columns - 1] + "…"


check(["Ann"], "EVERYTHING I STOPPED DOING WHEN WE MOVED HOUSE", 1)
check(["MONDAY MORNING MANAGEMENT MEETING", "WEDNESDAY MORNING SWIMMING CLUB"], "Calls", 12)

# Text of any length, from letters of any few widths, on posters with few or many faces and months.
rng = random.Random(1)
for _ in range(150):
    alphabet = "".join(rng.sample(list(LETTERS.values()), rng.randint(1, 3)))

    def words(longest):
        return "A" + "".join(rng.choices(alphabet, k=rng.randint(0, longest)))

    names = [words(45) for _ in range(rng.choice([1, 2, 3, 4, 11, 40]))]
    check(names, words(100), rng.choice([1, 8, 12, 17, 26, 27, 300]))

# The longest remarks in the key, and the longest captions.
for count in (2, 4, 11, 40):
    names = [f"WEDNESDAY {at} MORNING SWIMMING CLUB" for at in range(count)]
    with open("cast", "w") as cast:
        cast.write(f"name {names[0]}\n")
        cast.writelines(f"name {name}\nundyed\nsilence 3652425\n" for name in names[1:])
    check(names, "Calls", 12, "--cast", "cast", "--only", "--silence", "3652424")

# Names that differ at just one place, wherever that is, each show that place and need no number.
for filler in ("Bach, Well-Tempered Clavier, prelude and fugue no. 1, slowly, left hand alone", "W" * 70):
    for at in range(len(filler)):
        for rest in ("", filler[at:]):
            printed = check_cuts([filler[:at] + mark + rest for mark in "#%&"])
            for mark in "#%&":
                [labels] = [labels for name, labels in printed.items() if mark in name]
                assert all(mark in label and "(" not in label for label in labels), labels

# Names that differ at several places, or only in length. Then what was printed for them is added to
# the log, as other names that have to be told apart too.
for _ in range(150):
    choices = [rng.sample(["", "A", "in C", "in D", "Book 2,", "WWWWWWWWWWWW", "Well-Tempered Clavier, slowly,"], rng.choice([1, 1, 2])) for _ in range(6)]
    names = [" ".join(f"Bach {' '.join(map(rng.choice, choices))}".split()) for _ in range(rng.choice([2, 5, 25]))]
    printed = check_cuts(names)
    check_cuts(names + [rng.choice(labels) for labels in printed.values()])

check_cuts(["W" * length for length in range(20, 140)])
check(["友" * 30 + ending for ending in ("", "友", "達", "🎻", "達" + "友" * 30)], "Songs", 1)
