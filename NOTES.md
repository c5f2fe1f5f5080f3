# Notes

## Rules that must always hold
1. Every crack stands for a real gap: I never mentioned that name, under any of its spellings, on any day of it.
2. Every silence that's long for a face cracks it, and a well-tended face stays blank and asleep. With `--year`, that's every one that has a day in the story, counted up to the story's last day.
3. A longer gap always runs farther than a shorter one, measured along the crack, on any face of the poster, whatever their silences.
4. A month's bath has the colour of the name that I mentioned most in that month, of those that are neither undyed nor hidden.
5. A bath's dye enters the cracks that lay open during it, and no others.
6. Coming back to a name after the log's last date seals its crack, unless that's after the `--year`, and never removes a stain.
7. The key gives the true dates of each face's longest silence, of those that have a day in the story.
8. A printed log reads back as the same mentions.
9. A time in one of README.md's forms never changes a mention's day or whose it is, and nor does any number of cells that hold only a time before the name. Only an unquoted name that begins like part of a time can be misread, or one that's only a time and has a note.
10. `--out` never replaces a file that holds anything but an SVG picture, which it knows by the opening `<svg`.
11. Cells after a name's cell, and the invisible characters that README.md lists, never change a mention's day or whose it is. The exception is a note after a name that's only a time.
12. One name's settings never change the dates of another face's cracks.
13. The printed story and the poster always agree.
14. A hidden name has no face, month or coats, and appears nowhere in the SVG. Its mentions still count for the story's first and last dates.
15. No other name gets a colour that the cast gives to one, or a built-in colour that's close to it.
16. The poster's wording is true under any cast. Its key gives each silence that differs from `--silence`, and marks the undyed names.
17. Without a cast, nothing about casts shows on the poster or changes it.
18. A month is won by the same name, with `--year` or without it.
19. A log that lies within one year gives the same poster, with that `--year` or without it.
20. Curly apostrophes and the selectors U+FE0E and U+FE0F never give one name two faces, or let a hidden name show.
21. No two faces have the same printed name, under them or in the key.

## Other rules
- With `--year`, a silence that runs in from an earlier year cracks the face if any day of it is in the story, with its true dates and its whole length. Only the story's own baths stain it, and the first of them dyes all that opened before.
- Only the twelve built-in colours are passed over when they're close to the cast's. Once those have run out, a name can get a colour that's close to one in the cast, though never the same.
- A long silence is 14 days without a mention, and `--silence` changes that for every name that has no `silence` in the cast.
- The story ends on the log's last date, or with the `--year` if that's sooner, and not today. A far-off date isn't refused, so one mistyped year makes every other face stare.
- With `--year`, a face keeps the place and spelling that the whole log gives it. Its colour and the poster's scale go by that year's baths and cracks, so they can differ from year to year. The key's "never cracked" speaks of that year alone.
- A silence that's still short on 31 December doesn't crack that year's face, however long it lasts. A name with no mention in a year has no face there, even if its crack lay open throughout.
- `--year` doesn't move the keeper's log, whose year is the seed's. Any other year has no faces.
- A mention on or before the log's last date corrects the record, and can remove a stain or a crack.
- A name needn't keep its colour as the log grows. Of the names that the cast gives no colour, those that dominated most months get the clearest. A cast's colour is kept from them, with the built-in ones that are close to it, even if its own name has no face.
- A cast's colour is never refused for being hard to see, or close to another. A stain in `#4a4c40` looks like bare cloth.
- With `--only` or any `hidden`, a caption says "its busiest name on this poster". It doesn't say who is left out, or how many.
- Hiding `Ann` leaves `--title "Calls to Ann"` and a face called "Ann's dog" as they are.
- A second bath dyes only the stretch of a crack that has opened since, so colours sit side by side and never mix or hide each other.
- A silence is the days strictly between two mentions, or from the day after the last mention to the story's last day. The time before a name's first mention isn't one.
- A crack opens on its 14th silent day, or the day that its face's `silence` or else `--silence` gives, and lies open through its last. A bath that ended before it opened leaves no stain.
- A tie for a month goes to the name that was mentioned latest in it. On the same day, it goes to the face that comes later on the poster.
- The log's last month is judged by its mentions so far. Adding more in that month can change its colour, and so its stains' colour.
- A month with no mentions, or only those of undyed and hidden names, is clear water. What it leaves bare takes the next dye, or stays grey if the crack is sealed first.
- On a poster of up to 500 names, each has a colour of its own, though from 13 names some are close, by README.md's measure. With more, a few can share one.
- A name can dye its own crack, if it dominated a month in which that lay open.
- A poster has one scale, set by its longest crack, or by 12 times `--silence` if that's more. So lengths can't be compared between posters.
- Of equally long silences, the key gives the latest.
- An open eye has the colour of the dye that holds most days of the face's worst fracture, or the face's own colour if that has no stain. Of dyes that hold equally many, it has the earliest.
- A face's shape goes by the seed and the spelling that it shows, apart from case. So a cast that curls a name's apostrophe remodels its face.
- Quotes count only where they make a whole cell, with any quote inside it doubled. Any others stay in the name, as in `"Help" and "Yesterday"`, and a date with an unpaired one is refused. Empty cells before the name are skipped, and a whole row may be quoted as one cell.
- After a mark, a name is a quoted cell only if that same mark or the line's end follows its closing quote, spaces apart. So `2026-03-01,"Tea"; toast,burnt` is `"Tea"; toast`.
- A name's cell inside a quoted row ends with the row's quotes, so `"2026-03-01;Ann",12` is Ann.
- A time that a `T` joins to its date is never the name, so `2026-03-01T09:30 PM` is refused. A no-break space ends a time, as any space does.
- A zone counts only in capitals, and a bare hour may have a leading zero, as in `07pm`.
- The first time after the date needn't have a cell to itself, and one that a `T` joins to the date doesn't count as that first. So `2026-03-01T9:30,7pm club` is "club", but `2026-03-01,9:30,7pm club` is "7pm club".
- A later time is passed over only if a mark comes before it, and that same mark ends it. So `2026-03-01 9:30 10:30 Ann` is "10:30 Ann", and `2026-03-01;9:30;4:33, Cage` is "4:33, Cage".
- Faces are in the order of their first mentions under any spelling, and on one day in the order of the spellings that they show. A long name is cut short in print, and given in full when you point at its face. A name or title with wide letters is set smaller, to fit its place.
- A name is cut anew only in the place where it would print alike. The part that it shows is where it first differs, other than in case, from the name that's most like it.
- Numbers run through the whole poster in the faces' order, passing over any that would give a name that's already printed. They can change as the log grows.
- Names print alike if they differ only in their apostrophes, or in characters that don't show, such as a joiner after a Latin letter. So even short ones can be numbered. Letters that only resemble each other, such as Latin and Cyrillic A, count as different.
- Every mention counts as a coat, even twice in a day. Only the top 28 show their thumbprints, and the rim gains a layer each time the coats double, up to 8.
- The same log, options and seed always make the same poster. The default seed is 1.
- A line ends at LF, CR LF, CR alone or any of Unicode's other line breaks, even inside quotes.
- One bad line refuses the whole log, since skipping it could invent a silence.
- A note in a log can't hold a line break, or bytes that aren't UTF-8. The log is refused by that line's number, unless the note's next line reads as a mention or a comment.
- An empty name with a note after it gives the note, so `2026-03-01,,flat` is "flat".
- A mark before a time doesn't count for a name after it, so `2026-03-01,9:30 Ann,flat` is "Ann,flat".
- The cast is read before the log, so its mistakes are reported first. It may be empty, but can't be `-`. A line of it that isn't UTF-8 is a bad line.
- Any spaces may follow a cast's word, and a run of them inside a name is one space. An `also` that matches its own `name` is a spelling that's already used.
- A cast's name with no mentions gets its warning even if it's hidden, or no face is left. An unused `also` gets none, and `--print-log` gives none at all.
- An undyed face still has a colour of its own, and its cracks take other names' dye.
- `--out` never overwrites the log, whether that's named or redirected in with `<`, and saves all of the poster or none of it.
- `--out` looks at the old file just before it saves, so a bad log is reported first. A path that can't be looked up at all, such as a loop of links, is a failure and isn't written.
- `--out /dev/stdout` and `/dev/stderr`, also spelled with `/dev/fd` or `/proc/self/fd`, add to their stream wherever it leads. Any other link to a stream is judged by the file that it leads to.
