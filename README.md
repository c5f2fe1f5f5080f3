# Where the Silence Cracked

This program turns a log of dates and names into a poster that shows what you stopped doing, and what took its place. The names might be friends you called, rooms you cleaned or songs you practised.

The poster is an SVG picture in the style of batik. Each name is a face of wax, and each mention gives it a fresh coat. A long silence cracks the face. Each month is a bath of dye in the colour of its busiest name, and that dye creeps into any crack that lies open.

## Making a poster
Write a line for each time that you did something, with the date and then the name. Run these commands from the project's folder to build the program, write a small log and draw it:

    stet build -o tmp/silence
    cat > tmp/calls.log <<END
    2026-01-05 Priya
    2026-01-10 Priya
    2026-02-10 New job
    2026-02-20 New job
    END
    tmp/silence tmp/calls.log --title Calls -o tmp/calls.svg

Open tmp/calls.svg in a browser, or in anything else that draws SVG filters. Priya stares out, cracked, while New job sleeps.

The lines of a log may come in any order, and a CSV file from a spreadsheet works too. To pipe a log in, name it as `-`. It takes 14 days without a mention to crack a face, and `--silence DAYS` changes that. `--help` lists all the options.

If you name no log, the program invents a lighthouse keeper's final year, and says so on standard error. The seed chooses which year that is, and `--print-log` shows his log:

    tmp/silence -o tmp/keeper.svg
    tmp/silence --seed 5 --print-log

## Reading the poster
The poster tells the story from your log's first date to its last, whatever today's date is.

- A **sleeping** face has never cracked. A **heavy-lidded** face cracked, and was mended when you came back to it. A **staring** face has a crack that still lies open.
- Each crack is one long silence, and a longer silence runs farther. Open cracks are sharp, and sealed ones show softly through the later wax. In a browser, you can point at a crack to see its dates.
- A crack grows from the rim as the silence goes on, and each month dyes the stretch that it finds bare. So its colours never mix, and you can read them as a calendar from the root to the tips.
- The dots around a face show its own colour. The row of points below the faces shows who coloured each month, and the key dates each face's longest silence.
- A long name is cut short, and you can point at its face to see all of it. If two names would then print alike, each keeps its beginning and a part that differs, as in "Bach, Well-Te…Prelude in C". Any that are still alike get a number, such as "(2)", which is the same under the face and in the key.

`--print-story` writes the poster's facts as text, in place of the poster. For the four lines above, `tmp/silence tmp/calls.log --print-story` prints this:

    story 2026-01-05 to 2026-02-20
    name Priya
      staring, coats 2, silence 14
      crack 2026-01-11 to 2026-02-20, days 41, open
        stain 2026-01 Priya
        stain 2026-02 New job
    name New job
      asleep, coats 2, silence 14
    bath 2026-01 Priya
    bath 2026-02 New job

Priya was last mentioned on 10 January, so her crack has lasted 41 days and is still open. She was January's busiest name, so its root has her own colour. The rest has the colour of the new job, which won February.

## Saying who's who
A cast is a file that gives names their own settings. Name it with `--cast FILE`, for your log or the keeper's. Here is one:

    name Gran
      also Grandma
      silence 35
    name Sam
      undyed
    name New job
      colour #c8402a
    name Plumber
      hidden

Settings belong to the `name` above them, and the face takes that spelling.

| Setting | What it does |
|-|-|
| `also NAME` | It gives that name's mentions to this one, as if the log had always used this spelling. Only this setting may be repeated. |
| `silence DAYS` | It replaces `--silence` for this face. The key gives it if it differs. |
| `undyed` | The name keeps its face and its cracks, but never wins a month. The key marks it. |
| `colour #rrggbb` | The name gets this colour. No other name gets it, or a built-in colour that's close to it. |
| `hidden` | The name is left off the poster, whatever else is set. Its mentions still count for the first and last dates. |

`--only` hides every name outside the cast too. A `name` that the log never mentions gets a warning, and no face.

## Showing one year
`--year 2027` shows just that calendar year, in the poster or the printed story. The year has to be four digits.

- The story runs from 1 January to 31 December, but never starts before the log's first date or ends after its last.
- Just the names mentioned in that year get faces, in the whole log's order and spellings. Coats and baths count that year's mentions alone.
- Faces are as they stood on the story's last day, so a later mention seals nothing.
- A crack that was over before the year began is left off. One that runs into the year keeps its true dates and its whole length, but has only that year's stains.
- A cast applies as usual, and its `name` gets a warning only if the whole log never mentions it.

## What is proved
The compiler proves these rules of the facts that a poster is drawn from. Reading your files and options, looking names up in the cast, and the drawing itself are only tested.

### Faces
- Gathering the log's mentions under their names loses none, invents none, and lists no name twice.
- Just the names that aren't hidden get faces. Each day that such a name was mentioned goes to a face of that name, and to no other. A face has a coat for each of its mentions.
- Without `--year`, the story has the whole log's first and last dates, whatever the cast says.
- A face has the colour that the cast gives it. Any other face gets none of the cast's colours, and no built-in one that's close to them. The measure of close is only tested.
- No two faces are given the same name to print, under them or in the key. That a cut shows a part that differs, that it fits, that its numbers agree and which other names look alike are only tested.

### Cracks
- Each crack is one whole long silence, with no mention of its name inside it. "Long" goes by the face's own `silence`, if it has one.
- Every long silence with a day in the story makes one crack, and no other silence makes any.
- Other names' settings don't change the dates of a face's cracks.
- A face is asleep exactly when it has no crack, and staring exactly when it has an open one.
- On one poster, a longer gap is given a longer crack, though the difference may be too small to see. The poster's scale has room for the longest.
- The crack chosen for the key is the face's longest, and the latest of equals.

### Baths and stains
- A month has one bath if it has a mention of a name that's neither undyed nor hidden, and otherwise has none. Of those names, the one mentioned most in it wins. A tie goes to the one mentioned latest, and then to the later face.
- A crack lies open from the day that its silence becomes long. It has a stain from each of the story's baths during which it lay open, and from no other.
- A stain ends at the crack's last day in that month, and hides no other stain. Only a tip that ends in a month with no bath is left bare.
- Mentions added after the log's last date remove no crack or stain, so long as the options, the cast and the order of the faces stay the same. A finished month's stain keeps its name and its last day, though that name's colour can change. A stain from the log's last month may spread, or pass to another name.
- That last rule leaves out two cases. A mention on or before the last date corrects the record, and can remove a stain or a crack. With `--year`, a name that comes back from an earlier year can change the order of the faces, and that's only tested.

### With `--year`
- The story keeps just its days in that year, and the faces mentioned in it, with their order, spellings and settings. Coats and baths count that year's mentions, and cracks count all mentions up to the story's last day.
- The year's months have the same baths as without `--year`, and the same name wins each.
- A log that lies within the year keeps all of its names, mentions, settings and dates. That the SVG is then the same is only tested.

### Where the proofs stop
These rules share one gap, in the step that applies the cast's spellings. It's only tested that this joins all of a name's spellings into one face, and that it keeps the number of mentions on each day. A slip there could split a face and so invent a silence, or change the coats or who wins a month.

It's also proved that the program writes to no file but through `--out`, and only after its check of that path has passed. The check itself is only tested, and can't see a file that another program puts there during the save.

The proofs rely on Stet's library for the calendar. They don't say which spellings are one name, or that the program never panics.

## What is only tested
- Reading the log's text and printing it back are tested. The tests try combinations of the time forms in each layout of a line, as well as line endings and ways of quoting cells. They put generated runs of times before a name, notes after it, and each invisible character at every place in a log. They also print awkward names and read them back.
- Which spellings are one name is tested with generated names, which are typed with each apostrophe and selector, in a log and in a cast.
- Tests cover reading the cast, refusing a spelling or colour that's used twice, finding each name's spelling and settings, `--only` and the warnings.
- Tests cover the order of the faces and that later mentions keep it, which of the other colours each name gets, and the colour of an open eye.
- Tests cover reading the options and passing them to the proved code, the exit codes, saving, and which files `--out` may replace.
- All of the drawing is tested by test/measure.py, which reads finished posters and compares them with a day-by-day model. It does so with no cast and with generated ones, for the whole log and for each year. It checks that longer gaps are drawn longer, where each stain ends along its crack, and that cracks lie on their own faces and above the wax. It also checks who won each month, the calendar, the heading, the captions and the key, that no hidden name is written, and that the printed story agrees with the poster.
- The lettering is tested by test/lettering.py, which checks that titles and names have room, in Liberation Serif alone. It also checks that the printed names tell the faces apart, and that their numbers agree.

How the poster looks was judged by eye, in Chromium alone. Indexes, arithmetic and the order of days and baths are checked as the program runs, wherever they aren't proved.

The tests of the whole command are in src/tests/command/, and those of reading a log are in src/tests/reading/, with a file for each topic. A module's own tests lie in it or beside it, and the scripts in test/ run the built program. `stet prove` checks the proofs, and `stet test --scripts` runs all the tests.

## The details
### How a log is read
A line has a date such as `2026-03-04`, then a space, tab, comma or semicolon, and then the name. Times before the name are ignored, as are blank lines, lines that begin with `#` and a heading such as `date,name`. One bad line refuses the whole log, since skipping it could invent a silence. `--print-log` shows how a log was read.

If a comma, semicolon or tab comes just before the name, spaces apart, the name is one cell. It ends at the next of that same mark, or at its closing quote if it's a quoted cell, and the cells after it are ignored. Of several marks before a name, the last counts. With only spaces before it, a name is the whole rest of the line. Cells before the name are skipped if they're empty or hold only a time, however many there are.

| Line | Name |
|-|-|
| `2026-04-01,Ann,birthday` | Ann |
| `2026-04-02 Lee, Ann` | Lee, Ann |
| `2026-04-03;Lee, Ann;12` | Lee, Ann |
| `2026-04-04,"Lee, Ann",12` | Lee, Ann |
| `2026-04-05,Lee, Ann` | Lee |
| `2026-04-06,9:30,10:30,Ann` | Ann |

A time can have these forms, and the date stays as written whatever the zone:
- It can be a clock time, such as `9:30`, `09:30:15.5Z` or `09:30-08:00`. A `T` may join it to the date.
- It can be a clock time or an hour from 1 to 12, and then `am`, `pm`, `a.m.` or `p.m.` in any case, such as `7pm`, `07pm` or `9:30 P.M.`. Any spaces may come between, even no-break and narrow ones.
- It can be either of those, and then a space and one zone. A zone is `Z`, `UTC` or `GMT`, in capitals, or a sign and four digits, such as `+0100` or `-08:00`.

An `am`, `pm` or zone must end its word, so `9:30 Amy` is Amy. A comma, semicolon or tab ends the time, so `9:30,PM briefing` is "PM briefing". The time may be quoted as a spreadsheet's cell, alone or with its date. If only empty cells follow the last time, it's the name.

These invisible characters are dropped wherever they are in a log: U+00AD, U+200B, U+200E, U+200F, U+202A to U+202E, U+2060, U+2066 to U+2069 and U+FEFF. All others are kept, such as the joiners that spelling and emoji need.

Spellings are one name if they differ only in case, in spacing, in having `‘` or `’` for `'`, or in the selectors U+FE0E and U+FE0F that may follow an emoji. So `O’Neil` is `O'Neil`, but `ONeil` isn't. A name is spelled as in the cast, or else as on its first day.

### How a cast is read
A line is a lower-case word and then any value, which is the rest of the line, with no quoting. Indents, blank lines and lines that begin with `#` are ignored. Line ends, invisible characters and which spellings match are as in a log. A mistake, such as a spelling or a colour that's used twice, refuses the cast by its line's number.

Two colours are close if the straight distance between them in Oklab, where black to white is 1, is less than 0.08. So `#c8402a` rules out the built-in red `#c22b2e`, which is 0.04 away.

### Options, saving and exit codes
An option that takes a value can't be given twice, so there's only ever one cast. `--print-log` and `--print-story` can't be used together. `--print-log` checks the cast and the year, but prints the whole log without applying them.

The output goes to standard output, unless `--out` (`-o`) names a file. That replaces a file only if it's empty or begins with `<svg`, so a slip can't destroy your log. It leaves alone any other file, or one that it can't read, even through a link. That goes for `--print-log` and `--print-story` too, so remove an old printed log or story before you save another in its place.

The program exits with 1 if the log has a bad line, is empty or leaves no faces. It exits with 2 for a bad option, a bad cast, a log or cast that can't be read, or a file that it won't overwrite. It exits with 3 if the output can't be written.

## Limits
The program gives no warning of these, but `--print-log` will show you whether a log was misread.

**One name can get two faces, or the wrong one.**
- A `#` after a name doesn't begin a comment, so `Ann # birthday` isn't Ann. With only spaces before a name, a note after a tab joins it too.
- A time in another form is read as a name, or as part of one. So `9.30 Ann` and `09:30 CET Ann` aren't Ann, and `09:30:15,123 Ann` is "123 Ann". In a column of its own, `9.30` or a range such as `9:30am-10:30am` is the whole name.
- A name that begins like part of a time needs quotes, as in `"7pm club"`. Without them, `2026-03-01,7pm club,birthday` is "club,birthday".
- A name that's only a time can't have a note after it, even in quotes, so `2026-04-07,9:30,4:33,Cage` is Cage. An empty name gives way to its note too, so `2026-03-01,,flat` is "flat".
- Turkish capitals aren't matched with their small letters, so `IŞIK` isn't `Işık`. Nor are Greek capitals without their accents, so `ΜΑΡΙΑ` isn't `Μαρία`.

**A mention can be lost or misplaced.**
- A log needs its final line break before another is joined to it, as by `cat`. Otherwise two rows run together, which can lose a mention and invent a crack.
- Before the first mention, any line whose first word is "date" is taken for a heading, even `Date night 2026-03-01`.
- A note can't hold a line break, or bytes that aren't UTF-8. That refuses the log by the line's number, unless the note's next line reads as a mention or a comment.
- A far-off date isn't refused, so one mistyped year makes every other face stare. With `--year`, it can stretch the story to 31 December without getting a face that would show the slip.

**A hidden name can still show.**
- A mistyped `also` leaves the spelling that you meant on the poster.
- Hiding `Ann` leaves `--title "Calls to Ann"` and a face called "Ann's dog" as they are.

**Some things are hard to tell apart.**
- There are twelve built-in colours, and after those more are mixed. So from 13 names some colours are close, and a mixed one may be close to the cast's. Up to 500 names each have a colour of their own, and with more, a few can share one.
- A cast's colour is never refused for being hard to see, or close to another. A stain in `#4a4c40` looks like bare cloth.
- The row of baths always cuts a name at its end, so two names can print alike there.
- Each poster has its own scale, so the lengths of cracks can't be compared between posters.

**Saving and size have limits too.**
- `--out` can't tell a poster from another picture that begins with `<svg`, and replaces either. A run that's stopped as it saves keeps the old file whole, but can leave a temporary file beside it.
- There's no limit on a log's size, and a million mentions of 50 names take about a second. The time and the file grow with the cracks. So 10,000 abandoned names can make 500 MB, which is more than a viewer is likely to open, and 100,000 long cracks take minutes.
