# Reviews

## 2027-01-06, at 74a4d63
One bug, in reading a log. None was found in `--year`, the cast or saving.

### Tried
- 3,000 generated logs and casts, each whole and for three years, against a model written for this review. They crowd around New Year, with ties, leap years, aliases and hidden names. Every printed story and warning count matched. A quarter were drawn too, as well-formed SVG with the right number of cracks.
- 15,000 lines of quotes, marks, times, control characters and markup. Each was refused, or read back the same from `--print-log` and made well-formed SVG.
- By hand: spreadsheet layouts, logs that were doubled or cut short, a poster as a log, the years 0000 and 9999, bad years, and extreme seeds.
- `--out` through links, descriptors and odd paths, onto the log, and four runs at once. No log was lost, and no poster was torn.
- 300 cast colours against a separate Oklab. Just the close built-in colours were passed over.
- A million mentions took 0.9 s, 2,000 names 8 s, and 100,000 cracks 19 s. Two posters were looked at in Chromium.

### Bug: with columns for a start and an end, the end time becomes the name
Input, with `--print-story`:

    date,start,end,song
    2026-03-01,9:30,10:30,Clair de lune
    2026-03-11,18:00,18:45,Clair de lune
    2026-03-21,9:30,10:15,Clair de lune

**Right answer:** one face, Clair de lune, asleep with 3 coats. NOTES.md says that "a cell that holds only a time isn't the name if a note follows", and its rule 9 that a time never changes whose a mention is. The same rows give that answer when they begin like `2026-03-01T9:30,10:30,`.

**What it did:** it exited with 0 and no warning, with three faces called `10:30`, `18:45` and `10:15`, and none for the song. `10:30` stares, with a crack of 20 days that stands for no real gap.

A comment in src/logbook.tests shows that skipping just one time was meant, and NOTES.md promises a second only after a `T`. But README.md doesn't give it among its limits.

### For the owner to decide
Each of these was seen. All but the last two are gaps that README.md or NOTES.md names.

1. **A silence from last year can cover this year's face, in the wrong name's colour.** Mention Ann on 2026-06-01 and next on 2027-01-02, with New job winning June to December and Gym winning January. With `--year 2027`, Ann has a crack of 214 days, of which one is in 2027. All of it, and her eyes, are in Gym's colour. Should it be left off, cut to this year's days, or left bare where other years dyed it?
2. **A mixed colour can be all but the same as the cast's.** With 13 names, of which the cast gives one `#00acc1`, another gets `#00adca`, which is 0.01 away. The red that you couldn't tell apart was 0.04 away. With README.md's `#c8402a`, a close colour first comes at 25 names. Even with no cast, 18 names have two colours 0.045 apart, though NOTES.md expects that from about 30. Should mixed colours be passed over too?
3. **A mistyped `also` leaves a hidden person on the poster.** With `name Robert`, `also Bobb` and `hidden`, a log that has Robert and Bob shows Bob, with no warning. Should an unused `also` get one?
4. **`--out` replaces any file that begins with `<svg`.** A `logo.svg` that wasn't a poster was replaced without a word. Should it replace only this program's posters?
5. **One mistyped year spoils the current year's poster too.** With Ann on 2027-01-01 and 2027-01-05, and Bo on 2072-01-05, `--year 2027` runs to 31 December and gives Ann an open crack of 360 days. Bo has no face, so nothing points to the slip. Should a far-off date get a warning?
6. **A note can become a face.** `2026-03-01,,birthday` is "birthday". A quoted note whose second line is `2026-03-20 call back"` adds a mention of `call back"`, and moves the story's end.
7. **Names that look alike get two faces.** `O'Neil` isn't `O’Neil`, and `Mum ❤` with U+FE0F after it isn't the one without. An `also` can join them.
8. **A bad first line is dropped if its first word is "date".** `Date night 2026-03-01` is taken for a heading, where any other bad line refuses the log.

### What's called proved
- README.md said that no name gets two faces. That isn't proved of the spellings that a cast joins. In a scratch copy, `Cast.respell` was changed to rename Grandma to Gran without merging the two, and its claims and `Lineup.new`'s still proved. The committed code does merge them.
- Those claims don't count mentions either, so the months' winners share the gap that README.md gave for coats alone.
- No claim says that the command passes its options to the proved code.

## 2027-01-06, second review, at 8e969db
No new bug was found. This one looked where the first didn't: at posters in a browser, the options, the keeper and interrupted saves.

The bug above still stands. It needs no end column: `2026-03-01 00:00:00,09:30:00,Ann`, with midnight in its date's cell, gives a face called `09:30:00`.

### Tried
- Posters of 1 to 300 faces in Chromium, with Hebrew, Arabic, Greek and emoji names. On ten, of up to 241 months, pointing found every crack, face and bath, and no lettering overlapped. On five, with 1,281 stretches of crack, none was wholly painted over.
- 3,000 seeds of the keeper. Each made well-formed SVG, and his printed log gave the same bytes with his title and `--year`.
- Options that were repeated, empty or badly formed, and titles with markup, control characters and bad UTF-8. `--silence` and a cast's `silence` took the same numbers.
- About 70 more layouts of a row, and names in several alphabets and cases.
- Closed streams, partly read input, a full output, and odd file names. A replaced poster keeps its permissions. 30 runs that were stopped while saving each kept the old poster whole, and left a temporary file beside it.
- A million quoted, non-ASCII rows with a cast took 2.3 s. A cast of 50,000 names, lines of several megabytes and a 100-year log each took under a second.

### For the owner to decide
Each of these was seen, with exit code 0 and no warning. The numbers follow on from the first review's.

9. **A second `--cast` drops the first, and shows whoever that hid.** With Plumber hidden in `private`, `--cast private --cast family` gives Plumber a face. Two logs are refused. Should two casts be too?
10. **Piping a log without `-` saves the keeper's poster over yours.** `cat calls.log | silence -o calls.svg` never reads the log. README.md says to name it as `-`. Should it warn?
11. **Joining two logs can lose a mention, and invent a crack.** If the first has no final line break, `cat` makes a row such as `2026-03-10,Bo,lunch2026-03-12,Ann,tea`, and Ann's mention is taken for part of a note. With her others on 1 and 22 March, she gets a crack of 20 days. Should the command take several logs?
12. **Some timestamps give every mention its own face.** A comma ends a time, so `2026-03-01 09:30:15,123 Ann`, with the timestamp of Python's logging, is "123 Ann". That of `date -Ins` does the same. So do ranges: `2026-03-01,9:30am-10:30am,Piano` is "9:30am-10:30am", though `2026-03-01 9:30-10:30 Piano` is Piano. Should these forms be read?
13. **A note can join the name, and so split it.** `2026-03-01,7pm club,birthday` is "club,birthday", and the next row is "club,quiz". README.md asks for quotes there, but a spreadsheet doesn't add them. Likewise `2026-03-02 Ann`, a tab and `birthday` is "Ann birthday". Should the note be cut off?
14. **Greek capitals make a second face.** Capitals drop their accents, so `ΜΑΡΙΑ` isn't `Μαρία`, who then cracks across a day when she was mentioned. README.md names only Turkish. Should it name Greek too?
15. **Two long names can print alike.** `Bach, Well-Tempered Clavier, Prelude in C` and `… in D` are both "Bach, Well-Tempered Clavi…" under their faces, and alike in the key. On paper, nothing says which is which. Should a cut keep the part that differs?
