# Reviews

## 2027-01-08, at 7a77e52
One bug, on uncommon input. Everything below was seen in the built program, on a terminal.

### Bug: a ram with two former tags can be joined to his daughter, unflagged
It happens if the line break between the tags is a vertical tab, a lone CR, U+0085 or U+2028.

    printf 'tag,former_tags,sex,born,sire,dam,paddock,status\n' > flock.csv
    printf 'R1,"Y77\vB12",ram,2021,,,Rams,active\nE1,,ewe,2023,Y77,,Flat,active\n' >> flock.csv
    tmp/main flock.csv --plan plan.csv

Press `g` and Enter, and then `m`, `s` and `w`.

- **The right answer:** R1 is E1's sire, so he's at 25.000% and flagged, and the plan holds her.
  SPEC.md says that a replaced tag finds the same animal, and NOTES.md that a line break may separate
  former tags. With LF or CR LF he is flagged. The program takes this very cell for two tags elsewhere:
  as a sire, it's refused because it "lists several tags".
- **What it did:** R1 is at 0.000% with no flag. The saved plan joins him to Flat, and E1 stays there.
  His former tags show as one, `Y77?B12`, and a search for Y77 has a new, unlisted ram first. The only
  hint is the first page's count of parents with no row.

### Gaps that could hurt, for the owner to decide
1. **The sheet for the yards can be out of date, with no warning.** With the records and joins of the
   lone-ewe ticket, save at a limit of 25 and start again at 6.25. The screen drafts R1's six daughters,
   the file leaves them with him, and `q` doesn't ask. NOTES.md has this as an open question. Corrected
   records do the same: save, make R2 the sire of H1, and start again. Only the screen moves her from
   his mob. Should the plan page say when the file differs?
2. **A ram who's already in a mob's paddock is ignored unless he's joined.** With R1 and his daughter E1
   both recorded in Flat, `s` joins the unrelated R2 to Flat. The page shows 0.000% and "No ewe leaves",
   and the sheet has no row that takes R1 out. Should the plan name such a ram?
3. **A miswritten tag leaves a ram at 0.000% with his daughter.** README.md names `R1/R2`, `R1 or R2`,
   `R1?`, `A123` for `A0123`, and `1` and `2` on two lines for `12`. So do a sire that a spreadsheet wrote
   as `123.0` or `9.82E+14`, and former tags written `Y77 B12` or `Y1/B1`. Half siblings by `123` and
   `0123` are unrelated if neither has a row. Should a ranking and the plan point out parents with no row?
4. **Two ditto marks can hide an animal.** If two rows in a hand-typed file each end with a lone `"` in a
   notes column, CSV makes the second row part of the first one's note. A ram's daughter vanished that
   way, with no message, and he wasn't flagged. Should a cell that holds a whole row be refused?
5. **`w` overwrites a plan that has changed since it was opened.** With two copies open, one moved a ram
   and saved. The other's `w` undid that, and the first then quit without asking. Should `w` ask?
6. **Records that are cut off just after a row's last comma load,** and that animal is active, since its
   status is blank. So a sold ram could be ranked.
7. **A large ranking shows no progress.** With 300,000 animals whose status is blank, half of them rams,
   one took 94 seconds. README.md warns of this.

### What else was tried, with nothing wrong
- 300 random inbred stations, with shuffled rows and former tags, at five limits, against a separate
  model in exact fractions. That compared a ranking, the places from `s` and every swap of them, the
  plan page's counts and averages, and each saved row. In those, 134 lone ewes joined another lot.
- The ticket's first case, and the same at a limit of 6, where F6 goes to River and not to R2's mob.
  Keys under the quit question, odd limits, and lines through 61 and 63 animals at a limit of 0.
- Records with a byte-order mark, CR LF or CR endings, control characters, future years, no rows, or
  the same rows twice.
- A plan that's empty, cut short, doubled, a folder, in a missing folder, behind a link, the records
  themselves, or a link to them made after the start.
- 300,000 records in 1, 40 and 400 mobs, where loading, a ranking, and `s` with `w` each took under a second.
- Electronic tags at 60 and 80 columns, and 6,400 random keys while resizing down to one cell. At 60
  columns, the plan page cuts two long mob names to the same text, but Enter shows each one whole.
