# Notes

## Rules that must always hold
1. A ram who is over my limit with even one ewe is flagged, however good his average, and no other
   ram is.
2. A lamb's inbreeding counts every recorded line of descent, and the ancestors' own inbreeding. The
   one exception is a line through more than 61 animals, which counts as nothing.
3. Every available ram is ranked once, and no other animal is. Of two rams, the one with the lower
   true average comes first, even when both show the same figure.
4. The shared ancestors of a pairing account for all of its inbreeding.
5. A replaced tag finds the same animal, in a search and as a parent, and no tag means two animals.
6. An unknown parent is a gap. It never makes two animals related.
7. Records that can't be true, such as an animal that is its own ancestor, are refused with the
   line to mend.
8. The average that I'm shown is the true average of that ram's pairings with the group, rounded up
   to three decimals and no further, whatever the group's size.
9. A parent that lists several tags, or that is a row's tag with leading zeros lost or gained, never
   loads as a new, unrelated animal.
10. No ewe runs with a ram who is over my limit with her, and none is held while a mob with rams suits
    her.
11. Every active ewe is in exactly one mob or held, and no ram is in two mobs.
12. A saved plan opens with the same rams in the same mobs, and my records never change.
13. Sending lone ewes with the others changes where a ewe goes only if she would have gone alone. The
    same ewes stay, and the same ewes are held.
14. The plan page, the mobs' lists and the plan that `w` saves agree on where every ewe goes.
15. If the sheet that I last opened or saved isn't the plan on the screen, the plan page says so and `q`
    asks first.
16. Once a newly saved sheet is followed, by the records a mob's paddock has no ram but those joined to it,
    and no unavailable ewe is with a joined ram. A blank is no paddock, so an animal that has one is never
    removed, even if a ram is joined to "No paddock".
17. Neither the kind of a line break nor a stray control character changes which animal a tag means.

## Other rules that a user would notice
- A group is the active ewes of one paddock, the active ewes that a search found, or one ewe.
- The records are the CSV file that README.md describes. A ram is available if he's active, whatever
  his age.
- The limit starts at 6.25%, and a pairing exactly at the limit isn't over it.
- A flagged ram keeps his place in the ranking. Rams with the same true average go by the worst
  pairing, then the file's order.
- A ranking shows no progress and can't be canceled, so no key is answered until it's done.
- Percentages have three decimals and are rounded up, so the shares shown for a pairing can add up
  to a little more than its figure. A limit has at most three decimals, and isn't saved.
- Beyond 30 generations of ancestors, figures are rounded far below what's shown. A line through
  more than 61 animals is too faint to count, so its ancestor can be listed with 0.000%, and it
  flags no ram even at a limit of 0.
- A shared ancestor is listed only if two separate lines first meet there. Half siblings list their
  sire, and not his parents. His own inbreeding is part of his share.
- A pairing's lines of descent are cut short if they'd leave no room to list three ancestors.
- Tags ignore case, every kind of space, such as a tab or a no-break space, and invisible characters.
  Every kind of dash is the same. Former tags may be separated by `;`, `,`, `|` or any kind of line break.
- A control character, other than a tab or a line break, is ignored wherever a zero-width space is: in
  tags, paddocks, headings, words for unknown and blank rows, but not in a sex, a status, a year or an
  action. A name that has one is shown with a `?` in its place, and is saved as it was written.
- A parent is unknown if it's blank, is only zeros, or is one of: unknown, unk, not known, not
  recorded, none, nil, null, na, nk, syndicate. That ignores case, spaces, punctuation and symbols,
  so `?`, `#N/A` and `N/K` are unknown too. None of those can be a tag, but `Syndicate 2` is one.
- A parent with no row of its own is still an animal, so its lambs are related. It has the status
  `unlisted`, is never ranked, and comes last in the list, where a mistyped tag can be spotted.
- Any kind of line break inside a sire or dam makes it a list, but one at either end of the cell is
  ignored, as a space is.
- Two animals that share one parent are half siblings even if the other parent is unknown.
- The whole file is refused, with exit code 1, for a row that can't be read, a tag on two animals, a
  female sire or a male dam, a lamb born in an earlier year than any of its ancestors, or a loop of
  ancestors. A wether may be a sire. `sex` may also be f, female, m or male.
- A birth year may be in the future.
- A search matches any part of a tag or a paddock, and the start of a year. An exact tag comes
  first, and the rest are in the file's order.
- Paddock names are compared as tags are, except that a space between two words counts, whatever its
  kind or length. Active ewes with no paddock make a group called "No paddock".
- A lamb that's older than a grandparent, or an ancestor further back, is only reported once the
  file has no other problems.
- If the tags are too long for the screen, a list of animals drops its Was, Dam and Sire columns, in
  that order. The animal's own page still has them.
- From 60 columns up, with tags up to 20 cells wide, a ranking shows each ram's tag, both figures, any
  `OVER LIMIT`, his mark in the plan and the number of flagged rams, all whole. If any ram's row has no
  room, even one that's scrolled out of sight, it drops the Gaps column, and then the flag's count of
  ewes. The words before the number of flagged rams are shortened if they must be.
- Starting a new search takes little memory, whatever the flock's size.

### The mating plan
- The mobs are the `g` page's groups, in its order. A mob suits a ewe if none of its rams is over the
  limit with her.
- `j` in a mob's ranking joins any ram to it, even one who's flagged or in another mob, or frees him if
  he's there. A ranking's figures, order and flags ignore the plan. A ranking for a search or one ewe
  has no `j` and no marks, even if it has just one mob's ewes.
- A ewe stays if her own mob suits her. The others are taken in the records' order, across all mobs.
  Each goes to the mob with the fewest ewes per ram, of those that have rams and suit her, counting all
  who stay and those drafted so far. Ties go by mob order. If there's none, she's held.
- A lot is the ewes drafted from one mob to one other, so held ewes aren't one. The lots are counted once,
  after that drafting. A ewe who is alone in hers then goes instead with a lot of two or more from her
  own mob, to a mob that suits her: the largest, and then by mob order. If there's none, she goes alone.
- A ewe who leaves her mob is counted under Out or under Held, and never both.
- Every page follows each change of rams or limit, even one that Esc goes back to.
- A mob's average is the true one of all its rams with all its ewes after drafting, rounded up as in a
  ranking. Ewes per ram is shown to the nearest tenth.
- A mob's list has its rams, and the ewes that leave it, in the records' order. If two rams are equally
  bad for a ewe, the earlier one in the records is shown as her worst. It says "No ewe leaves" if no ewe is
  drafted, held or removed, even if a ram is removed.
- `s` moves no placed ram. Each new place goes to the mob with the fewest rams per ewe before drafting,
  then the larger mob, then by mob order, until each has a ram per 50 ewes or the rams run out. No swap
  of two rams that were free, even with one who's still free, would let more ewes stay. The same start
  gives the same suggestion.
- A saved plan has `join` rows by the mob joined, and then `draft` and `hold` rows together, by the mob
  left, and then `remove` rows, by mob. Within a mob they're in the records' order. Tags are current, and
  lines end in LF.
- The "No paddock" mob is blank in a plan, so a join with a blank `to` is to that mob, if there is one.
- A plan's tags and paddocks are matched as in the records. Its header and actions ignore case and
  spaces around them, and blank rows are skipped.
- A plan is refused, with exit code 1 and each line, for another header or action, a joined tag that
  isn't an active ram's, a ram joined twice, even to one mob, a join to no mob, or a row that isn't four
  cells of CSV. A file with nothing in it has no header, so it's refused too.
- A failed save says why, leaves the old file whole, and doesn't count as saved.
- `q` asks first if the rams' places differ from those last loaded or saved, or, with no plan file, if
  any ram is placed. Ctrl-C doesn't ask.
- If any ram is placed, `q` also asks if the limit differs from that of the last successful save, or from
  the starting limit if there has been none. If only the limit differs, the question says so.
- A row that's repeated, or that differs only in a cell's case, spaces or line breaks, makes a sheet out of
  date. A header that's accepted never does. A change that someone makes to the file while the program is
  open isn't noticed.
