# Reviews

## 2027-01-08, at 7a77e52
One bug, on uncommon input. Everything below was seen in the built program, on a terminal.

### Bug: a ram with two former tags can be joined to his daughter, unflagged
It happens if the line break between the tags is a vertical tab, a lone CR, U+0085 or U+2028.

    printf 'tag,former_tags,sex,born,sire,dam,paddock,status\n' > flock.csv
    printf 'R1,"Y77\vB12",ram,2021,,,Rams,active\nE1,,ewe,2023,Y77,,Flat,active\n' >> flock.csv
    tmp/main flock.csv --plan plan.csv

Press `g` and Enter, and then `m`, `s` and `w`.

- **The right answer:** R1 is E1's sire, so he's at 25.000% and flagged, and the plan holds her.
  SPEC.md says that a replaced tag finds the same animal, and NOTES.md that a line break may separate
  former tags. With LF or CR LF he is flagged. The program takes this very cell for two tags elsewhere:
  as a sire, it's refused because it "lists several tags".
- **What it did:** R1 is at 0.000% with no flag. The saved plan joins him to Flat, and E1 stays there.
  His former tags show as one, `Y77?B12`, and a search for Y77 has a new, unlisted ram first. The only
  hint is the first page's count of parents with no row.

### Gaps that could hurt, for the owner to decide
1. **The sheet for the yards can be out of date, with no warning.** With the records and joins of the
   lone-ewe ticket, save at a limit of 25 and start again at 6.25. The screen drafts R1's six daughters,
   the file leaves them with him, and `q` doesn't ask. NOTES.md has this as an open question. Corrected
   records do the same: save, make R2 the sire of H1, and start again. Only the screen moves her from
   his mob. Should the plan page say when the file differs?
2. **A ram who's already in a mob's paddock is ignored unless he's joined.** With R1 and his daughter E1
   both recorded in Flat, `s` joins the unrelated R2 to Flat. The page shows 0.000% and "No ewe leaves",
   and the sheet has no row that takes R1 out. Should the plan name such a ram?
3. **A miswritten tag leaves a ram at 0.000% with his daughter.** README.md names `R1/R2`, `R1 or R2`,
   `R1?`, `A123` for `A0123`, and `1` and `2` on two lines for `12`. So do a sire that a spreadsheet wrote
   as `123.0` or `9.82E+14`, and former tags written `Y77 B12` or `Y1/B1`. Half siblings by `123` and
   `0123` are unrelated if neither has a row. Should a ranking and the plan point out parents with no row?
4. **Two ditto marks can hide an animal.** If two rows in a hand-typed file each end with a lone `"` in a
   notes column, CSV makes the second row part of the first one's note. A ram's daughter vanished that
   way, with no message, and he wasn't flagged. Should a cell that holds a whole row be refused?
5. **`w` overwrites a plan that has changed since it was opened.** With two copies open, one moved a ram
   and saved. The other's `w` undid that, and the first then quit without asking. Should `w` ask?
6. **Records that are cut off just after a row's last comma load,** and that animal is active, since its
   status is blank. So a sold ram could be ranked.
7. **A large ranking shows no progress.** With 300,000 animals whose status is blank, half of them rams,
   one took 94 seconds. README.md warns of this.

### What else was tried, with nothing wrong
- 300 random inbred stations, with shuffled rows and former tags, at five limits, against a separate
  model in exact fractions. That compared a ranking, the places from `s` and every swap of them, the
  plan page's counts and averages, and each saved row. In those, 134 lone ewes joined another lot.
- The ticket's first case, and the same at a limit of 6, where F6 goes to River and not to R2's mob.
  Keys under the quit question, odd limits, and lines through 61 and 63 animals at a limit of 0.
- Records with a byte-order mark, CR LF or CR endings, control characters, future years, no rows, or
  the same rows twice.
- A plan that's empty, cut short, doubled, a folder, in a missing folder, behind a link, the records
  themselves, or a link to them made after the start.
- 300,000 records in 1, 40 and 400 mobs, where loading, a ranking, and `s` with `w` each took under a second.
- Electronic tags at 60 and 80 columns, and 6,400 random keys while resizing down to one cell. At 60
  columns, the plan page cuts two long mob names to the same text, but Enter shows each one whole.

## 2027-01-08, at a08c9b7
A second look, at what the review above left out. It found one bug, on rare input. The bug above is still
there. Everything below was seen in the built program, on a terminal.

### Bug: a control character in a sire's tag hides his daughter
It happens with each one that was tried: NUL, STX, ETX, GS, DEL and U+009D.

    printf 'tag,former_tags,sex,born,sire,dam,paddock,status\n' > flock.csv
    printf 'R1,,ram,2021,,,Rams,active\nE1,,ewe,2023,R1\003,,Flat,active\n' >> flock.csv
    tmp/main flock.csv --plan plan.csv

Press `g` and Enter, and then `m`, `s` and `w`.

- **The right answer:** R1 is at 25.000% and flagged, and the plan holds E1. NOTES.md says that tags ignore
  invisible characters, and these print as nothing. With a zero-width space in its place, that's the answer.
- **What it did:** R1 is at 0.000% with no flag, and the saved plan runs him with E1. The only hint is on the
  first page, where her sire is a parent with no row, shown as `R1?`.

### More gaps that could hurt, for the owner to decide
1. **An unavailable ewe is left in the paddock with her sire.** Put E1, who's active, and R1's daughter E2,
   who's unavailable, in Flat. `s` joins R1 to Flat, the page says "No ewe leaves", and the sheet has no row
   for E2. Rule 10 says that no ewe runs with such a ram, but the plan has only the active ones. Should the
   sheet say to take her out?
2. **The plan never warns of unknown parents.** A ram with none recorded is at 0.000% with every ewe who
   doesn't descend from him. `s` chose one over an unrelated ram with all six known, by the file's order. A
   ranking shows his gaps, but the plan page, the mob's list and the sheet don't. Should they?
3. **`s` can choose this year's lamb.** It joined a ram born in 2027, whose status was blank, and left a
   grown ram free. A ewe born in 2027 counted in the mob too. NOTES.md says "whatever his age", but the plan
   shows no ages. Should there be a youngest age?
4. **A ewe can be drafted to nowhere.** Active ewes with no paddock are a mob, so `s` gives them a ram, and
   others are drafted there. The sheet then has `R2,join,Rams,` and `E1,draft,Flat,`. Paddocks written as `?`,
   `-` and `N/A` are three more mobs. Should a mob with no known paddock take drafts?
5. **A paddock that's spelled two ways is two mobs.** With R1's daughter in `Riverflat` and the rest in
   `River Flat`, R1 is joined to the rest and she isn't drafted. Both names are on the plan page, with
   `NO RAM` for hers. Should names that differ only in spaces be one paddock, as tags are one tag?
6. **Other words for an unknown parent make animals related.** A ram and a ewe whose sires are both `U/K`,
   `TBC`, `Unknown sire` or `#REF!` are half siblings at 12.500%. With `U/K`, the plan held her from the only
   ram. The pairing's page does name it as the ancestor. Should the list of words be longer?
7. **A row that's added to the sheet by hand is lost.** `E1,hold,Flat,` loads with no message, she runs with
   the ram, and the next `w` drops the row. README.md says that only joins are read. Should opening warn?

### What else was tried, with nothing wrong
- 60 random inbred pedigrees, against a separate list of Wright's paths in exact fractions. That compared 252
  shared ancestors' shares and closest lines, and 240 searches, trees, and lists of offspring and siblings.
- 120 stations with quotes, line breaks, escapes, accents and emoji in their tags and paddocks. Each plan was
  saved, opened and saved again unchanged, half of them after being rewritten with a byte-order mark and CR LF.
- Options in any order, records from a pipe, records deleted or replaced while open, and a save that had no room.
- Stray quotes, Latin-1, UTF-16, and leading zeros on a former tag, which are all refused.
- Keys sent in one burst, pasting, Tab, clicks under a dialog, Ctrl-Z at the quit question, and SIGTERM in a
  long ranking, which ends it in 5 seconds and puts the terminal back.
- Electronic tags on the family, ram and pairing pages, down to 40 columns and 12 rows. At 60 columns, the tree
  cuts the great-grandparents' tags to `98…`, but `s` and `d` reach them.
- Six shapes of station, of 200,000 to 300,000 records. The slowest load took 9 seconds, ranking 5 and pairing 6.
  On 300,000 records, a search with accents in every name took under a second, and `s` at limits down to 0.5
  about one.
