# Where the Silence Cracked

Turns a dated log into an SVG batik poster. Each name is a face of wax, and each mention is a fresh coat. A long silence cracks the face, and the crack takes the colour of whatever filled those months instead.

## Running it

    stet build -o tmp/silence
    tmp/silence -o tmp/keeper.svg        # no log: a lighthouse keeper's final year
    tmp/silence --seed 5 --print-log     # another year of his, as a log
    printf '2026-03-04 Ann\n2026-04-01 New job\n2026-06-30 New job\n' > tmp/calls.log
    tmp/silence tmp/calls.log --silence 30 --title 'Calls' > tmp/calls.svg

Open the poster in a browser, or anything else that draws SVG filters. In a browser, point at a crack to see its dates. `--help` lists the options. To pipe a log in, name it as `-`.

A log has one mention on each line, in any order: a date such as `2026-03-04`, then a space, tab, comma or semicolon, and then the name. A time after the date is ignored, as are blank lines, `#` comments and a heading such as `date,name`. So a two-column CSV file works.

It exits with 1 for a bad line or an empty log, with 2 for a bad option or a log that can't be read, and with 3 if the poster can't be written.

## Reading the poster
- A **sleeping** face never cracked. A **heavy-lidded** one cracked and was mended. A **staring** one still lies open.
- A crack grows from the rim as the silence goes on, and each month's bath dyes the stretch that it finds bare. So its colours are a calendar, from the root to the tips.
- Open cracks are sharp. Sealed ones show softly through the later wax.
- The dots around a face are its own colour. The row of points below shows who coloured each month, and the key dates each face's longest silence.

## How sure it is
**Proved,** for the functions that make these decisions:
- Given the days on which a name was mentioned, each crack is one whole long silence with no mention inside it, and no long silence is missed.
- A face is asleep exactly when it has no crack, and staring exactly when it has an open one.
- On one scale, a longer gap is given a strictly longer reach.
- Given a month's mentions, no name has more of them than the one whose dye is chosen.
- The baths chosen for a crack are exactly those during which it lay open. While those baths stand, sealing or lengthening the crack loses none of them.
- The fracture chosen for the key is one of the face's longest.

**Only tested:** reading the log, sorting mentions into names and months, dividing a crack among its dyes, and all of the drawing, including that the drawn cracks keep the order of their reaches and stay on their faces. test/measure.py measures the cracks in finished posters, and compares them, their stains, the baths and the key with a day-by-day model. How the poster looks was judged by eye, in Chromium alone.

**Checked at run time,** where not proved: indexes, arithmetic, and that days and baths are in order.

There's no limit on a log's size. A million mentions of 50 names take about a second. The file grows with the cracks, so 10,000 abandoned names make 500 MB, which is more than a viewer is likely to open.
