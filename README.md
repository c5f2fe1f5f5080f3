# Where the Silence Cracked

Turns a dated log into an SVG batik poster. Each name is a face of wax, and each mention is a fresh coat. A long silence cracks the face, and the crack takes the colour of whatever filled those months instead.

## Running it

    stet build -o tmp/silence
    tmp/silence -o tmp/keeper.svg        # no log: a lighthouse keeper's final year
    tmp/silence --seed 5 --print-log     # another year of his, as a log
    printf '2026-03-04 Ann\n2026-04-01 New job\n2026-06-30 New job\n' > tmp/calls.log
    tmp/silence tmp/calls.log --silence 30 --title 'Calls' > tmp/calls.svg

Open the poster in a browser, or anything else that draws SVG filters. In a browser, point at a crack to see its dates. `--help` lists the options. One that takes a value can't be given twice, so there's only ever one cast. To pipe a log in, name it as `-`. With no log named, it uses the keeper's, and says so on standard error.

`--out` (`-o`) replaces a file only if that's empty or begins with `<svg`, so a slip can't destroy your log. It leaves alone any other file, or one that it can't read, even through a link. That goes for `--print-log` and `--print-story` too, so remove an old printed log or story before you save another in its place.

A log has one mention on each line, in any order: a date such as `2026-03-04`, then a space, tab, comma or semicolon, and then the name. Times before the name are ignored, as are blank lines, lines that begin with `#` and a heading such as `date,name`. So a CSV file works, even with more columns after the name.

If a comma, semicolon or tab comes just before the name, spaces apart, the name is one cell. It ends at the next of that same mark, or at its closing quote if it's a quoted cell, and the cells after it are ignored. Of several marks before a name, the last counts. With only spaces before it, a name is the whole rest of the line. Cells before the name are skipped if they're empty or hold only a time, however many there are.

| Line | Name |
|-|-|
| `2026-04-01,Ann,birthday` | Ann |
| `2026-04-02 Lee, Ann` | Lee, Ann |
| `2026-04-03;Lee, Ann;12` | Lee, Ann |
| `2026-04-04,"Lee, Ann",12` | Lee, Ann |
| `2026-04-05,Lee, Ann` | Lee |
| `2026-04-06,9:30,10:30,Ann` | Ann |

A time can have these forms, and the date stays as written whatever the zone:
- A clock time, such as `9:30`, `09:30:15.5Z` or `09:30-08:00`. A `T` may join it to the date.
- A clock time or an hour from 1 to 12, and then `am`, `pm`, `a.m.` or `p.m.` in any case, such as `7pm` or `9:30 P.M.`. Any spaces may come between, even no-break and narrow ones.
- Either of those, then a space and one zone: `Z`, `UTC`, `GMT`, or a sign and four digits, such as `+0100` or `-08:00`. Other zones can't be told from a name and stay in it, so `09:30 CET Ann` is "CET Ann".

An `am`, `pm` or zone must end its word, so `9:30 Amy` is Amy. A comma, semicolon or tab ends the time, so `9:30,PM briefing` is "PM briefing". The time may be quoted as a spreadsheet's cell, alone or with its date. If only empty cells follow the last time, it's the name. So a name that's only a time can't have a note after it, even in quotes: `2026-04-07,9:30,4:33,Cage` is Cage. Put quotes around a name that begins like part of a time, such as `"7pm club"`, to keep it whole. `--print-log` shows how a log was read.

These invisible characters are dropped wherever they are in a log: U+00AD, U+200B, U+200E, U+200F, U+202A to U+202E, U+2060, U+2066 to U+2069 and U+FEFF. All others are kept, such as the joiners that spelling and emoji need.

Spellings are one name if they differ only in case, in spacing, in having `‘` or `’` for `'`, or in the selectors U+FE0E and U+FE0F that may follow an emoji. So `O’Neil` is `O'Neil`, but `ONeil` isn't. A name is spelled as in the cast, or else as on its first day.

These can still make a second face, without warning:
- A `#` after a name doesn't begin a comment, so `Ann # birthday` isn't Ann.
- A time in another form is read as a name, or part of one, as in `9.30 Ann` and `09:30 CEST Ann`. In a column of its own, as in `2026-03-01,9.30,Ann`, it's the whole name.
- Turkish capitals aren't matched with their small letters, so `IŞIK` isn't `Işık`.
- Greek capitals without their accents aren't matched either, so `ΜΑΡΙΑ` isn't `Μαρία`.

A log needs its final line break before another is joined to it, as by `cat`. Otherwise two rows run together, which can lose a mention and invent a crack.

It exits with 1 for a bad line in the log, an empty log or no faces, with 2 for a bad option, a bad cast, a log or cast that can't be read or a file that it won't overwrite, and with 3 if the poster can't be written.

## Saying who's who
`--cast FILE` gives names their own settings, in your log or the keeper's:

    name Gran
      also Grandma
      silence 35
    name Sam
      undyed
    name New job
      colour #c8402a
    name Plumber
      hidden

A line is a lower-case word and then any value, which is the rest of the line, with no quoting. Indents, blank lines and lines that begin with `#` are ignored. Line ends, invisible characters and which spellings match are as in a log. Settings belong to the `name` above them, whose spelling the face takes.

| Setting | What it does |
|-|-|
| `also NAME` | Gives that name's mentions to this one, as if the log had always used this spelling. Only this setting may be repeated. |
| `silence DAYS` | Replaces `--silence` for this face. The key gives it if it differs. |
| `undyed` | Keeps the face and its cracks, but the name never wins a month. The key marks it. |
| `colour #rrggbb` | Gives the name this colour. No other name gets it, or a built-in colour that's close to it. |
| `hidden` | Leaves the name off the poster, whatever else is set. Its mentions still count for the first and last dates. |

Two colours are close if the straight distance between them in Oklab, where black to white is 1, is less than 0.08. So `#c8402a` rules out the built-in red `#c22b2e`, which is 0.04 away. A cast's own colours may be as close as you like. When the twelve built-in colours have run out, more are mixed, and those may be close to the cast's.

`--only` hides every name outside the cast too. A `name` that's never mentioned gets a warning, and no face. A mistyped `also` gets no warning, and so can leave a hidden person showing. A mistake, such as a spelling or a colour that's used twice, refuses the cast by its line's number. `--print-log` checks the cast, but doesn't apply it.

`--print-story` writes the poster's facts in its place, with or without a cast. It can't be used with `--print-log`.

    story 2026-01-05 to 2026-02-20
    name Priya
      staring, coats 2, silence 14
      crack 2026-01-11 to 2026-02-20, days 41, open
        stain 2026-01 Priya
        stain 2026-02 New job
    name New job
      asleep, coats 2, silence 14
    bath 2026-01 Priya
    bath 2026-02 New job

## One year
`--year 2027` shows just that calendar year, in the poster or the printed story. The year is four digits. `--print-log` checks it, but still prints the whole log.

- The story runs from 1 January to 31 December, but never starts before the log's first date or ends after its last.
- Just the names mentioned in that year get faces, in the whole log's order and spellings. Coats and baths count that year's mentions alone.
- Faces are as they stood on the story's last day, so a later mention seals nothing.
- A crack that was over before the year began is left off. One that runs into the year keeps its true dates and its whole length, but has only that year's stains.
- A cast applies as usual, and its `name` gets a warning only if the whole log never mentions it.

The keeper's year depends on `--seed`, and `--print-log` shows which it is.

## Reading the poster
- A **sleeping** face never cracked. A **heavy-lidded** one cracked and was mended. A **staring** one still lies open.
- A crack grows from the rim as the silence goes on, and each month's bath dyes the stretch that it finds bare. So its colours are a calendar, from the root to the tips.
- Open cracks are sharp. Sealed ones show softly through the later wax.
- The dots around a face are its own colour. The row of points below shows who coloured each month, and the key dates each face's longest silence.
- A long name is cut short. If two would then print alike, each keeps its beginning and a part that differs, as in "Bach, Well-Te…Prelude in C". Any that are still alike get a number, such as "(2)", which is the same under the face and in the key. The row of baths always cuts a name at its end.

## How sure it is
**Proved,** of the facts that a poster is drawn from. Reading your files and options, looking names up in the cast, and the drawing itself are only tested.

Faces:
- Gathering the log's mentions under their names loses none, invents none, and lists no name twice.
- Just the names that aren't hidden get faces. Each day that such a name was mentioned goes to a face of that name, and to no other. A face has a coat for each of its mentions.
- Without `--year`, the story has the whole log's first and last dates, whatever the cast says.
- A face has the colour that the cast gives it. Any other face gets none of the cast's colours, and no built-in one that's close to them. The measure of close is only tested.
- No two faces are given the same name to print, under them or in the key. That a cut shows a part that differs, that it fits, that its numbers agree and which other names look alike are only tested.

Cracks:
- Each crack is one whole long silence, with no mention of its name inside it. "Long" goes by the face's own `silence`, if it has one.
- Every long silence with a day in the story makes one crack, and no other silence makes any.
- Other names' settings don't change the dates of a face's cracks.
- A face is asleep exactly when it has no crack, and staring exactly when it has an open one.
- On one poster, a longer gap is given a longer crack, though the difference may be too small to see. The poster's scale has room for the longest.
- The crack chosen for the key is the face's longest, and the latest of equals.

Baths and stains:
- A month has one bath if it has a mention of a name that's neither undyed nor hidden, and otherwise has none. Of those names, the one mentioned most in it wins. A tie goes to the one mentioned latest, and then to the later face.
- A crack lies open from the day that its silence becomes long. It has a stain from each of the story's baths during which it lay open, and from no other.
- A stain ends at the crack's last day in that month, and hides no other stain. Only a tip that ends in a month with no bath is left bare.
- Mentions added after the log's last date remove no crack or stain, so long as the options, the cast and the order of the faces stay the same. A finished month's stain keeps its name and its last day, though that name's colour can change. A stain from the log's last month may spread, or pass to another name.
- That last rule leaves out two cases. A mention on or before the last date can remove a stain. With `--year`, a name that comes back from an earlier year can change the order of the faces, and that's only tested.

With `--year`:
- The story keeps just its days in that year, and the faces mentioned in it, with their order, spellings and settings. Coats and baths count that year's mentions, and cracks count all mentions up to the story's last day.
- The year's months have the same baths as without `--year`, and the same name wins each.
- A log that lies within the year keeps all of its names, mentions, settings and dates. That the SVG is then the same is only tested.

These rules share one gap, in the step that applies the cast's spellings. It's only tested that this joins all of a name's spellings into one face, and that it keeps the number of mentions on each day. A slip there could split a face and so invent a silence, or change the coats or who wins a month.

It's also proved that the program writes to no file but through `--out`, and only after its check of that path has passed. The check itself is only tested, and can't see a file that another program puts there during the save.

The proofs rely on Stet's library for the calendar. They don't say which spellings are one name, or that the program never panics.

**Only tested:**
- Reading the log's text and printing it back. Combinations of the time forms are tried in each layout of a line, as are line endings and ways of quoting cells. Generated runs of times are tried in the cells before a name, notes in those after it, and each invisible character at every place in a log. Awkward names are printed and read back.
- Which spellings are one name. Generated names are typed with each apostrophe and selector, in a log and in a cast.
- Reading the cast, refusing a spelling or colour that's used twice, finding each name's spelling and settings, `--only` and the warnings.
- The order of the faces, and that later mentions keep it. Which of the other colours each name gets, and the colour of an open eye.
- Reading the options and passing them to the proved code, the exit codes, saving, and which files `--out` may replace.
- All of the drawing. test/measure.py reads finished posters and compares them with a day-by-day model, with no cast and with generated ones, for the whole log and for each year. It checks that longer gaps are drawn longer, where each stain ends along its crack, and that cracks lie on their own faces and above the wax. It also checks who won each month, the calendar, the heading, the captions and the key, that no hidden name is written, and that the printed story agrees with the poster. test/lettering.py checks that titles and names have room, in Liberation Serif alone. It also checks that the printed names tell the faces apart, and that their numbers agree.

How the poster looks was judged by eye, in Chromium alone.

**Checked at run time,** where not proved: indexes, arithmetic, and that days and baths are in order.

There's no limit on a log's size. A million mentions of 50 names take about a second. The file grows with the cracks, so 10,000 abandoned names can make 500 MB, which is more than a viewer is likely to open.
