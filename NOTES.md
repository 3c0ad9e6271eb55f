# Notes

## Rules that must always hold
1. A ram who is over my limit with even one ewe is flagged, however good his average, and no other
   ram is.
2. A lamb's inbreeding counts every recorded line of descent, and the ancestors' own inbreeding. The
   one exception is a line through more than 61 animals, which counts as nothing.
3. Every available ram is ranked once, and no other animal is. Of two rams, the one with the lower
   true average comes first, even when both show the same figure.
4. The shared ancestors of a pairing account for all of its inbreeding.
5. A replaced tag finds the same animal, in a search and as a parent, and no tag means two animals.
   Neither the kind of a line break nor a stray control character changes which animal a tag means.
6. An unknown parent is a gap. It never makes two animals related.
7. Records that can't be true, such as an animal that is its own ancestor, are refused with the
   line to mend.
8. The average that I'm shown is the true average of that ram's pairings with the group, rounded up
   to three decimals and no further, whatever the group's size.
9. A parent that lists several tags, or that is a row's tag with leading zeros lost or gained, never
   loads as a new, unrelated animal.
10. No ewe runs with a ram who is over my limit with her, and none is held while a mob with rams suits
    her.
11. Every active ewe is in exactly one mob or held, and no ram is in two mobs.
12. A saved plan opens with the same rams in the same mobs, and my records never change.
13. Sending lone ewes with the others changes where a ewe goes only if she would have gone alone. The
    same ewes stay, and the same ewes are held.
14. The plan page, the mobs' lists and the plan that `w` saves agree on where every ewe goes.
15. If the sheet that I last opened or saved isn't the plan on the screen, the plan page says so and `q`
    asks first.
16. Once a newly saved sheet is followed, by the records a mob's paddock has no ram but those joined to it,
    and no unavailable ewe is with a joined ram. A blank is no paddock, so an animal with a blank paddock is
    never removed, even if a ram is joined to "No paddock".

## Other rules that a user would notice
These are the ones that neither SPEC.md nor README.md gives.

### The records
- Tags ignore case, every kind of space and invisible characters, and every kind of dash is the same.
  Paddocks are compared in that way too, except that a space between two words counts, whatever its kind
  or length.
- A control character, other than a tab or a line break, is ignored wherever a zero-width space is: in
  tags, paddocks, headings, words for unknown and blank rows, but not in a sex, a status, a year or an
  action. A name that has one is shown with a `?` in its place, and is saved as it was written.
- A parent is unknown if it's blank, is only zeros, or is one of: unknown, unk, not known, not
  recorded, none, nil, null, na, nk, syndicate. That ignores case, spaces, punctuation and symbols,
  so `?`, `#N/A` and `N/K` are unknown too. None of those can be a tag, but `Syndicate 2` is one.
- A line break at either end of a sire or dam is ignored, as a space is, and doesn't make it a list.
- The lambs of an unlisted parent are related through it.
- A wether may be a sire, a birth year may be in the future, and `sex` may also be f, female, m or male.
- One row that can't be read or can't be true gets the whole file refused, with exit code 1. A lamb that's
  older than a grandparent, or an ancestor further back, is only reported once there are no other problems.
  An unclosed quote is reported without the problems of the rows before it.

### Browsing and ranking
- A search matches any part of a tag or a paddock, and the start of a year. After an exact tag, the
  animals are in the file's order.
- Two animals that share one parent are half siblings even if the other parent is unknown.
- A ram is available if he's active, whatever his age. A flagged ram keeps his place in the ranking.
- A ranking shows no progress and can't be canceled, so no key is answered until it's done.
- Percentages have three decimals and are rounded up, so the shares shown for a pairing can add up
  to a little more than its figure. A limit has at most three decimals.
- Beyond 30 generations of ancestors, figures are rounded far below what's shown. An ancestor whose only
  lines are too long for rule 2 can be listed with 0.000%, and flags no ram even at a limit of 0.
- A shared ancestor is listed only if two separate lines first meet there. Half siblings list their
  sire, and not his parents. His own inbreeding is part of his share.
- A pairing's lines of descent are cut short if they'd leave no room to list three ancestors.
- If the tags are too long for the screen, a list of animals drops its Was, Dam and Sire columns, in
  that order. The animal's own page still has them.
- From 60 columns up, with tags up to 20 cells wide, a ranking shows each ram's tag, both figures, any
  `OVER LIMIT`, his mark in the plan and the number of flagged rams, all whole. If any ram's row has no
  room, even one that's scrolled out of sight, it drops the Gaps column, and then the flag's count of
  ewes. The words before the number of flagged rams are shortened if they must be.

### The mating plan
- Mob order is by name, with the mob that has no paddock last. A mob's name is spelled as on the first row
  that has its paddock, whichever animal that's for.
- `j` takes a ram from any other mob that he's in. A ranking's figures, order and flags ignore the plan. A
  ranking for a search or one ewe has no `j` and no marks, even if it has just one mob's ewes.
- Ewes are drafted in the records' order, across all mobs. A mob's ewes per ram then count all who stay and
  those drafted so far, and ties go by mob order.
- Each place that `s` fills goes to the mob with the fewest rams per ewe before drafting, then the larger
  mob, then by mob order. The same start gives the same suggestion.
- Every page follows each change of rams or limit, even one that Esc goes back to.
- A held ewe isn't drafted, so she's in no lot and isn't counted under Out.
- A mob's average is the true one of all its rams with all its ewes after drafting, rounded up as in a
  ranking. Ewes per ram is shown to the nearest tenth.
- A mob's list is in the records' order. If two rams are equally bad for a ewe, the earlier one is shown as
  her worst. It says "No ewe leaves" if no ewe is drafted, held or removed, even if a ram is removed.

### The sheet
- It has `join` rows by the mob joined, and then `draft` and `hold` rows together, by the mob left, and then
  `remove` rows, by mob. Within a mob they're in the records' order. Tags are current, and lines end in LF.
- Its tags and paddocks are matched as in the records, and a join with a blank `to` is to the mob with no
  paddock. Its header and actions ignore case and spaces around them, and blank rows are skipped.
- It's refused, with exit code 1, for another header or action, a joined tag that isn't an active ram's, a
  ram joined twice, even to one mob, a join to no mob, or a row that isn't four cells of CSV. A file with
  nothing in it has no header, so it's refused too.
- A row that's repeated, or that differs only in a cell's case, spaces or line breaks, makes it out of
  date. A header that's accepted never does.
- A failed save says why, leaves the old file whole, and doesn't count as saved. The plan page says how the
  last save went only while the places and the limit are those that it tried to save.
- `q` gives the first of its reasons for asking: the rams' places, then the limit, then the sheet. With no
  plan file, it asks if any ram is placed. Ctrl-C never asks.
