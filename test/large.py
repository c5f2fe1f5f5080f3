#!/usr/bin/env python3
"""Runs logs that are large in each way, and expects a whole poster from each."""
import os
import subprocess
from datetime import date, timedelta


def poster(mentions):
    log = "".join(f"{date(1, 1, 1) + timedelta(day)} name {name}\n" for day, name in mentions)
    command = [os.environ["PROGRAM"], "-"]
    svg = subprocess.run(command, input=log.encode(), stdout=subprocess.PIPE, check=True).stdout
    assert svg.endswith(b"</svg>\n")
    return svg.count(b'class="face"'), svg.count(b'class="crack"'), svg.count(b'class="bath"')


# Half a million mentions, a thousand names, and the whole calendar.
assert poster((at // 100, at % 20) for at in range(500_000)) == (20, 0, 165)
assert poster((at, at) for at in range(1000)) == (1000, 986, 33)
assert poster([(0, 0)] + [(day, 1) for day in range(0, 3_652_059, 200)]) == (2, 18_261, 18_261)
