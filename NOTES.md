# Notes

## Rules that must always hold
### Cracks
1. Every crack stands for a real gap: I never mentioned that name, under any of its spellings, on any day of it.
2. Every silence that's long for a face cracks it, and a well-tended face stays blank and asleep. With `--year`, that's every one that has a day in the story, counted up to the story's last day. So one that runs in from an earlier year cracks the face, with its true dates and its whole length.
3. A longer gap always runs farther than a shorter one, measured along the crack, on any face of the poster, whatever their silences.
4. One name's settings never change the dates of another face's cracks.

### Baths and stains
5. A month's bath has the colour of the name that I mentioned most in that month, of those that are neither undyed nor hidden. The same name wins it with `--year` or without.
6. A bath's dye enters the cracks that lay open during it, and no others.
7. Coming back to a name after the log's last date seals its crack, unless that's after the `--year`, and never removes a stain.

### The poster
8. The key gives the true dates of each face's longest silence, of those that have a day in the story.
9. The printed story and the poster always agree.
10. No two faces have the same printed name, under them or in the key.
11. The same log, options and seed always make the same poster. A log that lies within one year gives the same poster with that `--year` or without it.

### The cast
12. A hidden name has no face, month or coats, and appears nowhere in the SVG. Its mentions still count for the story's first and last dates.
13. No other name gets a colour that the cast gives to one, or a built-in colour that's close to it. A colour that's mixed after those twelve may be close to the cast's, though never the same.
14. The poster's wording is true under any cast. Its key gives each silence that differs from `--silence`, and marks the undyed names. Without a cast, nothing about casts shows on the poster or changes it.

### Reading and saving
15. A mention's day, and whose it is, are never changed by a time in one of README.md's forms, by any number of cells before the name that hold only a time, by the cells after the name's, or by the invisible characters that README.md lists. Only an unquoted name that begins like part of a time can be misread, or one that's only a time and has a note.
16. Curly apostrophes and the selectors U+FE0E and U+FE0F never give one name two faces, or let a hidden name show.
17. A printed log reads back as the same mentions.
18. `--out` never replaces a file that holds anything but an SVG picture, which it knows by the opening `<svg`. It never overwrites the log, whether that's named or redirected in with `<`, and it saves all of the output or none of it.

## Other rules
### Reading a log
- A line ends at LF, CR LF, CR alone or any of Unicode's other line breaks, even inside quotes.
- A no-break space ends a time, as any space does, but a date with one just after it is refused.
- Quotes count only where they make a whole cell, with any quote inside it doubled. Any others stay in the name, as in `"Help" and "Yesterday"`, and a date with an unpaired one is refused. After a mark, that same mark or the line's end has to follow the closing quote, spaces apart, so `2026-03-01,"Tea"; toast,burnt` is `"Tea"; toast`. A whole row may be quoted as one cell, and a name's cell inside it ends with those quotes, so `"2026-03-01;Ann",12` is Ann.
- The first time after the date needn't have a cell to itself, and a mark before it doesn't count for the name, so `2026-03-01,9:30 Ann,flat` is "Ann,flat". A later time is passed over only if a mark comes before it, and that same mark ends it. So `2026-03-01 9:30 10:30 Ann` is "10:30 Ann", and `2026-03-01;9:30;4:33, Cage` is "4:33, Cage".
- A time that a `T` joins to its date is never the name, so `2026-03-01T09:30 PM` is refused. Nor does it count as the first time, so `2026-03-01T9:30,7pm club` is "club", but `2026-03-01,9:30,7pm club` is "7pm club".

### The cast
- The cast is read before the log, so its mistakes are reported first. It may be empty, but can't be `-`. A line of it that isn't UTF-8 is a bad line.
- Any spaces may follow a cast's word, and a run of them inside a name is one space. An `also` that matches its own `name` is a spelling that's already used.
- A cast's name with no mentions gets its warning even if it's hidden, or no face is left. `--print-log` gives no such warning.
- With `--only` or any `hidden`, a caption says "its busiest name on this poster". It doesn't say who is left out, or how many.

### Cracks and dye
- A silence is the days strictly between two mentions, or from the day after the last mention to the story's last day. The time before a name's first mention isn't one.
- A poster's scale is set by its longest crack, or by 12 times `--silence` if that's more.
- A month with no bath is clear water. What it leaves bare takes the next dye, or stays grey if the crack is sealed first.
- Every face has a colour, even an undyed one, whose cracks take other names' dye. Of the names that the cast gives no colour, those that won most months get the clearest, so a name needn't keep its colour as the log grows. A cast's colour is kept from them, with the built-in ones that are close to it, even if its own name has no face.

### Faces
- Faces are in the order of their first mentions under any spelling, and on one day in the order of the spellings that they show.
- A face's shape goes by the seed and the spelling that it shows, apart from case. So a cast that curls a name's apostrophe remodels its face.
- Every mention counts as a coat, even twice in a day. Only the top 28 show their thumbprints, and the rim gains a layer each time the coats double, up to 8.
- An open eye has the colour of the dye that holds most days of the face's worst fracture, or the face's own colour if that has no stain. Of dyes that hold equally many, it has the earliest.

### Printed names
- A name or title with wide letters is set smaller, to fit its place.
- Names print alike if they differ only in their apostrophes, or in characters that don't show, such as a joiner after a Latin letter. So even short ones can be numbered. Letters that only resemble each other, such as Latin and Cyrillic A, count as different.
- A name is cut anew only in the place where it would print alike. It shows one part, which is where it first differs, other than in case, from the name that's most like it.
- Numbers run through the whole poster in the faces' order, passing over any that would give a name that's already printed. They can change as the log grows.

### One year
- The colours and the scale go by that year's baths and cracks, so they can differ from year to year. The key's "never cracked" speaks of that year alone.
- A silence that's still short on 31 December doesn't crack that year's face, however long it lasts. In a crack that runs in from an earlier year, the story's first bath dyes all that opened before.
- The keeper has no faces in any year but his seed's.

### Options and saving
- An option that takes no value, such as `--only`, may be repeated.
- `--out` looks at the old file just before it saves, so a bad log is reported first, and a poster that it replaces keeps its permissions. A path that can't be looked up at all, such as a loop of links, is a failure and isn't written. `/dev/stdout` and `/dev/stderr`, also spelled with `/dev/fd` or `/proc/self/fd`, add to their stream wherever it leads, unless that's the log. Any other link to a stream is judged by the file that it leads to.
