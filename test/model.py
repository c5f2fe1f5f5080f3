"""A day-by-day model of the spec, which says what a poster should show. It never runs the program."""
from collections import Counter, namedtuple
from datetime import date

BARE_CLOTH = "#4a4c40"

# What a cast says about one name. A cast is a dict of these.
Role = namedtuple("Role", "also silence undyed colour hidden", defaults=[(), None, False, None, False])

# The mentions are those in the story, and the faces are a dict by name, in the poster's order.
Story = namedtuple("Story", "first last mentions faces")

# Each gap is a long silence, as `silences` gives it.
Face = namedtuple("Face", "role coats gaps mood")


def story_of(log, patience, cast, only, year):
    history, roles = apply_cast(log, patience, cast, only)
    first, last = min(log)[0], max(log)[0]
    if year:
        first, last = max(first, date(year, 1, 1)), min(last, date(year, 12, 31))
    mentions = [(day, name) for day, name in history if first <= day <= last]
    coats = Counter(name for _, name in mentions)

    faces = {}
    for name in dict.fromkeys(name for _, name in sorted(history) if name in coats):
        gaps = silences({day for day, who in history if who == name}, last, roles[name].silence)
        gaps = [(days, sealed) for days, sealed in gaps if days[-1] >= first]
        mood = "asleep" if not gaps else "mended" if gaps[-1][1] else "staring"
        faces[name] = Face(roles[name], coats[name], gaps, mood)
    return Story(first, last, mentions, faces)


def apply_cast(log, patience, cast, only):
    """Returns the mentions that show, in the cast's spellings, and the role of each name in them."""
    spellings = {other.lower(): name for name, role in cast.items() for other in (name, *role.also)}
    mentions, roles = [], {}
    for day, written in log:
        name = spellings.get(written.lower(), written)
        role = cast.get(name, Role(hidden=only))
        if not role.hidden:
            mentions.append((day, name))
            roles[name] = role._replace(silence=role.silence or patience)
    return mentions, roles


def silences(spoken, end, patience):
    """Returns each long silence as its list of days, and whether it ended."""
    found, silent = [], []
    for number in range(min(spoken).toordinal(), end.toordinal() + 1):
        day = date.fromordinal(number)
        if day in spoken:
            found.append((silent, True))
            silent = []
        else:
            silent.append(day)
    return [(days, sealed) for days, sealed in found + [(silent, False)] if len(days) >= patience]


def worst(gaps):
    """The longest, and of several, the latest."""
    return max(reversed(gaps), key=lambda gap: len(gap[0]), default=None)


def month(day):
    return f"{day.year:04}-{day.month:02}"


def winner(mentions, when, order):
    """The most mentions take the month, then the latest mention, and then the later face."""
    def standing(name):
        days = [day for day, who in mentions if who == name and month(day) == when]
        return len(days), max(days, default=date.min), order.index(name)

    return max(order, key=standing)


def stains(silent_days, patience, dyes):
    """Dips a crack day by day. Returns each stain's colour, and the days of silence at its end."""
    ends = {}
    for count, day in enumerate(silent_days, 1):
        if count >= patience and month(day) in dyes:
            ends[month(day)] = count
    found = [(dyes[when], count) for when, count in ends.items()]
    if len(silent_days) not in ends.values():
        found.append((BARE_CLOTH, len(silent_days)))
    return found


def iris(cracked, own_color):
    """The dye that holds most days of a crack, and of several, the one that came first."""
    held, done = Counter(), 0
    for color, days in cracked:
        if color != BARE_CLOTH:
            held[color] += days - done
        done = days
    return max(held, key=held.get, default=own_color)


def date_range(first, last):
    year = "" if first.year == last.year else f" {first.year}"
    start = "" if first == last else f"{first.day} {first:%b}{year} – "
    return f"{start}{last.day} {last:%b} {last.year}"


def counted(count, noun):
    return f"1 {noun}" if count == 1 else f"{count:,} {noun}s"


def dated(days, sealed):
    state = "sealed" if sealed else "still open"
    return f"{date_range(days[0], days[-1])} · {counted(len(days), 'day')}, {state}"
