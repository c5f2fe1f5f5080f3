# Notes

## Open questions about the spec
- **How long is a "long silence"?** The spec doesn't say. It's 14 days without a mention, for every name alike, and `--silence` changes it.
- **When does the story end?** On the log's last date, and not today, so the same log always makes the same poster.
- **Does "farther" compare cracks on different faces?** It's taken to. The whole poster shares one scale.

## Rules that must always hold
1. Every crack stands for a real gap: I never mentioned that name on any day of it.
2. Every long silence cracks the face, and a well-tended face stays blank and asleep.
3. A longer gap always runs farther than a shorter one, on any face of the poster.
4. A month's bath has the colour of the name that I mentioned most in that month.
5. A bath's dye enters the cracks that lay open during it, and no others.
6. Coming back to a name seals its crack, and never removes a stain.
7. The key gives the true dates of each face's longest silence.
