# Flock Pedigree Browser

This program helps the manager of a sheep station decide which rams can run with which ewes. It runs in a
terminal, where you can walk the family trees in your breeding records, rank the rams for a group of ewes,
and plan the season's mating. It only reads the records, and never changes them.

Rams are ranked by their lambs' **inbreeding**, which is the chance that a lamb inherits the same ancestral
gene from both sides. A **pairing** is one ram with one ewe. A ram is flagged if any one of his pairings is
over your **limit**, however good his average is. The limit starts at 6.25%, which is the figure for first
cousins, and a pairing that's exactly at the limit isn't over it.

The mating plan uses these words:
- A **mob** is the active ewes of one paddock. Those with a blank paddock make a mob called "No paddock".
- To **join** a ram to a mob is to put him with it for mating. He's then placed, and until then he's free.
- To **draft** a ewe is to move her to another mob, away from a ram who is over the limit with her.
- To **hold** a ewe is to keep her from every ram, because there's no mob to draft her to.
- The **sheet** is the saved plan, a CSV file that tells the people in the yards which animals to move.

## An example
Build the program, and start it on the sample records. The sheet, plan.csv, shouldn't exist yet.

    stet build
    tmp/main examples/station.csv --plan plan.csv

The first page lists all 209 animals. Press `g` to see the three mobs, and Enter to rank the rams for the
first. Only W25-024 is within the limit with all six of its ewes.

    Rams for Home Paddock (6 ewes)
    Ranked by their lambs' average inbreeding. Flagged: 6 of 7
    Ewes with an unknown parent or grandparent: 1
    #   Ram     Average   Worst Flag                   Gaps
    1   W25-024  1.042%  6.250%                        5 of 6 unknown
    2   K24-011  5.144% 15.040% OVER LIMIT with 1 ewe  1 of 6 unknown
    3   B23-017  5.209% 15.235% OVER LIMIT with 2 ewes
    4   W25-008  5.632% 10.059% OVER LIMIT with 3 ewes
    5   K24-005  7.813% 27.051% OVER LIMIT with 2 ewes
    6   B23-021 12.712% 20.704% OVER LIMIT with 5 ewes
    7   N104    23.731% 41.407% OVER LIMIT with 6 ewes

Press End to select N104, and Enter to list his pairings. Press Enter again to open the worst one, and see
the shared ancestors that are responsible. He is this ewe's own sire.

    N104 with W25-019
    Lamb's inbreeding: 41.407%, OVER LIMIT
    Shared ancestor Sex Born     Adds  Own inbreeding
    N104            ram 2022  37.500%          0.000%
    G19-026         ewe 2019   3.125%          0.000%
    W17-029         ram 2017   0.782%          0.000%

Press `m` for the mating plan, and `s` to have it suggest places for the rams. It joins one to each mob,
and drafts four ewes to River Flat.

    Mating plan, after drafting
    Rams placed: 3 of 7
    Mob                                     Rams Ewes Per ram In Out Held Average
    Home Paddock                               1    5     5.0  0   1    0  3.165%
    River Flat                                 1   13    13.0  4   0    0  2.164%
    Top Block                                  1    6     6.0  0   3    0  2.564%

Press `w`, and the page says "Saved the plan in plan.csv". Then press `q` to quit. The sheet has these rows:

    tag,action,from,to
    K24-011,join,Ram Paddock,Home Paddock
    W25-024,join,Ram Paddock,River Flat
    W25-008,join,Ram Paddock,Top Block
    W25-013,draft,Home Paddock,River Flat
    B23-018,draft,Top Block,River Flat
    B23-013,draft,Top Block,River Flat
    N102,draft,Top Block,River Flat

## Browsing and ranking
You can leave out `--plan` if you don't need to save a sheet, and add `--limit 12.5` to start with another
limit. The group that rams are ranked for can be a mob, the active ewes that a search found, or one ewe.

| Where | Keys |
|-|-|
| Anywhere | arrows move, Enter opens, Esc goes back, `f` find, `g` groups, `m` mating plan, `l` limit, `q` quit |
| Find | `t` tag, `y` birth year, `p` paddock, `r` ranks the rams for the ewes found |
| An animal | `s` sire, `d` dam, `o` offspring, `h` half siblings, `b` full siblings, `r` ranks the rams for a ewe |
| A ranking, or a ram's pairings | `a` opens the selected animal's family |
| A mob's ranking | `j` joins the selected ram to the mob, or frees him |
| The mating plan | Enter lists a mob's rams, the animals to remove and the ewes that leave it, `s` suggests places, `w` saves |

An unknown parent is shown as `?` and counts as unrelated, so a figure can be too low. The Gaps
column says how many of an animal's six parents and grandparents are unknown. A ranking leaves it out
if the screen is too narrow.

## The mating plan
The mobs are the groups on the `g` page. In a mob's ranking, `j` joins a ram to it, even if he's
flagged. `*` marks this mob's rams and `+` other mobs', and the line below names the selected ram's mob.

A ewe stays in her mob unless one of its rams is over the limit with her. Then she's drafted to the
mob with the fewest ewes per ram, of those that have rams and none over the limit with her. If there's
none, she's held, and runs with no ram. A mob that shows `NO RAM` keeps its ewes.

The ewes drafted from one mob to one other are a lot. A ewe who would be alone in hers goes instead
with the largest lot of two or more from her own mob, even if that leaves the mobs less even. She never
joins one that goes to a ram who is over the limit with her. If there's no lot to join, she goes alone.

An active or unavailable ram who is joined to no mob, and is recorded in a mob's paddock, is to be
**removed**, whatever his figures, and even if that mob has no ram. So is an unavailable ewe in the paddock
of a mob with a joined ram. An animal with a blank paddock never is. The plan page counts the animals to
remove, and each mob's list names its own. They count in none of a mob's columns, and change no ranking,
draft or suggestion.

`m` shows each mob after drafting. In and Out count the ewes drafted to it and from it, and Held those
who leave it for no mob. `s` places free rams until each mob has one per 50 ewes, and moves no placed
ram. No one swap of two rams that were free would let more ewes stay, but several together might.

With `--plan FILE`, `w` saves the sheet, which has four kinds of row:

    tag,action,from,to
    R1,join,Rams,Flat
    E1,draft,Flat,Hill
    E6,hold,Top,
    R3,remove,Flat,

The next start reads only the `tag` and `to` of the `join` rows, and works out the rest afresh. A missing
file is an empty plan, and a bad one is refused with each line to mend.

**The file doesn't have the limit.** Its drafts are those of the limit at the last `w`, so press `w`
again after changing it. `q` asks first if the rams' places aren't saved. If any ram is placed, it also
asks if the limit isn't that of the last save, or the starting limit if you haven't saved since you started.

Opening a plan doesn't rewrite its file. The sheet is **out of date** whenever the file, as last opened or
saved, hasn't exactly the rows that `w` would save now, in any order. That can happen if it was saved at
another limit, the records have changed, or it was edited by hand. The plan page then says so, and `q` asks
first. Quoting, line endings, a byte-order mark and blank rows don't count, and a file that doesn't exist
yet isn't out of date.

**Check a plan before you use it,** because the program doesn't warn of these things:
- A suggestion ignores ages and gaps. `s` can choose this year's lamb, or a ram who only looks unrelated
  because his parents are unknown. An active ewe lamb counts in her mob too.
- "No paddock" can be given rams and drafted ewes as any other mob can. Their rows on the sheet have a blank
  `to`, so they don't say where to take the animals.
- If someone else changes the file while you have it open, that isn't noticed, and `w` overwrites their
  changes. It also drops any row that was added by hand, other than a join.

## The records
A CSV file in UTF-8, with these eight columns in any order. Other columns are ignored.

    tag,former_tags,sex,born,sire,dam,paddock,status
    R1,,ram,2021,S1,,Ram Paddock,active
    E1,Y77;B12,ewe,2022,S1,D1,River Flat,active

- `sex` is ewe, ram or wether, and `born` is a year, or blank.
- `former_tags` are separated by `;`, `,`, `|` or any kind of line break.
- `sire` and `dam` are current or former tags, and are blank if unknown.
- `status` is active, unavailable, sold, culled or dead. Blank means active. Only active rams are
  ranked, and only active ewes are in a group.

A parent with no row becomes an `unlisted` animal. The file is refused instead, with each such lamb's
line, if that parent:
- has `;`, `,`, `|` or a line break in it, as `R1;R2` does, and isn't a word for unknown. Give one
  tag or leave it blank.
- is only digits, spaces aside, and differs only in its leading zeros from a current or former tag in
  a row, as `123` does from `0123`. Correct the tag or give that parent its own row. If both have
  rows, they're two animals.

**Those rules miss other mistakes, and that can leave a ram unflagged.** `R1/R2`, `R1 or R2` and `R1?`
can't be told from a tag such as `21/045`, so each is one unlisted animal, unrelated to R1. So is a
mistyped tag, or `A123` for `A0123`. If neither `123` nor `0123` has a row, they're two animals.

Look for such parents on the first page, which counts the parents with no row and lists them last.
Press End to reach them, and Enter and then `o` to see one's lambs.

One such mistake isn't in that list. A tag's spaces and line breaks are ignored, so `1` and `2` on two
lines of a cell mean the animal `12`, if it has a row. That lamb is shown among 12's offspring.

**These mistakes are accepted too:**
- A parent that a spreadsheet has rewritten as `123.0` or `9.82E+14` is an unlisted animal. Former tags that
  are written `Y77 B12` or `Y1/B1` are taken for one tag. Either can leave a ram unflagged.
- A paddock that's spelled two ways, such as `River Flat` and `Riverflat`, makes two mobs. `?`, `-` and `N/A`
  are each taken for a paddock.
- Words such as `U/K`, `TBC`, `Unknown sire` and `#REF!` count as tags, so two animals with one of them for a
  sire look like half siblings. NOTES.md lists the words that do mean unknown.
- A ditto mark, `"`, starts a quoted cell. If two rows each end with one, the second row and any between
  them become part of that cell, and their animals are lost with no message.
- Records that are cut off at the end of a row, or just after its last comma, still load. In the second
  case that animal's status is blank, so even a sold ram is active.

## What's proved
These rules are about the answers that the program works out from the records as it read them. Reading
the file, showing the answers and saving them are only tested, and so is that it never hangs or crashes.
A parent that's missing or miswritten can still hide a relationship.

"Within 30 generations" means that no animal concerned has a longer line of recorded ancestors than
that. "At any depth" means however long those lines are.

**The figures.** src/textbook.stet has the textbook's definition of inbreeding.
- Within 30 generations, a lamb's inbreeding is exactly the textbook's, which counts every line of
  descent and the ancestors' own inbreeding. It's above 0 if the pair share any ancestor. An animal's
  own inbreeding is exact too, if its parents are within 30 generations.
- At any depth, a pair with no recorded ancestor in common have a figure of 0, whatever their gaps.
- Within 30 generations, the shared ancestors' shares add up to exactly the lamb's inbreeding, before
  they're rounded for the screen. How it's split between them is only tested.
- At any depth, an animal that's listed for a pairing is an ancestor of both, or is one of the pair
  and an ancestor of the other. It's listed once, with the largest share first.

**The ranking.** These hold at any depth, but beyond 30 generations the figures that they start from are
only tested.
- A ram is flagged exactly when one of his lambs is over the limit. The flag counts the ewes that
  he's over it with, and Worst is his highest figure. His list of pairings has the same figures.
- A ram's average is the true average of his pairings, rounded up to three decimals and no further,
  for a group of any size.
- Every active ram is ranked once, and no other animal is. The lower true average comes first, even
  when two rams show the same one. Exact ties go by the worst pairing, and then by the rows' line
  numbers.
- A figure, as it's rounded for the screen, is above the limit exactly when the unrounded one is.

**The groups.**
- The group for a search has each active ewe that was found, once, and no other animal.
- Each active ewe is in exactly one of the paddocks' groups, with the other active ewes of her
  paddock and no others.
- A search for just a paddock's whole name finds every animal in it. It can find others too.

**The mating plan.** Its drafts count only the active ewes, and the rams that are joined to a mob. That it's
worked out again after each change of rams or limit is only tested. A file that was saved earlier keeps its
old rows until the next `w`.
- Within 30 generations, no active ewe runs with a joined ram whose lamb with her would be over the limit, by
  the textbook's figure. She leaves her mob only if one of its rams is over it, and is held only if
  every mob with rams has such a ram.
- At any depth, every active ewe is in exactly one mob or held, and none is drafted to a mob with no
  ram. A mob has just the rams that were joined to it, and no ram is in two.
- At any depth, sending lone ewes with the others moves only a ewe who would have gone alone, and adds
  no trip. The same ewes stay, and the same are held.
- A lone ewe joins the largest lot of two or more from her mob that goes where no ram is over the limit
  with her, if there is one. Lots are counted before any lone ewe moves, and ties go by mob order.
  Finding which mobs have such a ram is proved only within 30 generations.
- The animals to remove from a mob's paddock are exactly its active or unavailable rams who are joined to no
  mob, and, if the mob has a joined ram, its unavailable ewes. None has a blank paddock. Their order and
  their rows on the sheet are only tested.
- Joining or freeing a ram moves no other ram. A suggestion moves no placed ram. Only active rams are
  placed by a suggestion, or by a plan that's opened.

**The records.** These are about a file that's accepted.
- Each row is one animal, and its sire and dam are the animals that have, or once had, the tags in
  that row. An unknown parent stays a gap. Any other animal is `unlisted`, and has no parents.
- A parent with no row is never a list such as `R1;R2`, or a row's number with other leading zeros,
  such as `123` for `0123`. Recognizing those is only tested, and a list such as `R1/R2` isn't caught.
- No tag, old or new, belongs to two animals. A search for just that tag has its animal first, and no
  search has an animal twice. Splitting a cell into its former tags is only tested.
- No sire is a ewe, every dam is, and no lamb was born in an earlier year than any of its ancestors.
- Unknown parents never make siblings. Two animals are full siblings exactly when they have the same
  known sire and dam.

## What's checked as it runs
- No animal is its own ancestor, since each one's parents are checked to come before it as it's added
  to the pedigree. Finding a loop earlier, so as to refuse the file with its line, is only tested.
- The program can write only the file that `--plan` names, and each save first checks that it isn't
  the records.
- Indexes and the ranges of numbers, where they aren't proved.

## What's only tested
- **Beyond 30 generations,** the figures and the shares are rounded. In the pedigrees that were
  tried, such as 150 generations of brother and sister, the figures match the textbook's table in big
  integers to twelve places, and the shares add up to them as closely.
- **That the textbook's definition is the chance of the same gene from both sides.** The figures are
  compared with a count of every way that genes can be handed down.
- **Each ancestor's share and lines,** which are compared with a list of all Wright's paths.
- **That good records are accepted,** and that bad ones are refused with the right lines. Small files
  are compared with a plain reading of the rules.
- **Reading the file,** with its line numbers and its words for an unknown parent, and which spellings
  count as the same tag or the same paddock. Each control character, but for tabs and line breaks, is compared
  with a zero-width space at every place in a sample of records and a plan.
- **Which mob a ewe is first drafted to,** of those that suit her, and that lone ewes are then sent with
  the others just once. The whole is compared with drafting by hand. The plan's counts, averages and
  worst rams are compared with each pairing. Beyond 30 generations, drafting uses the rounded figures.
- **That the plan page, the mobs' lists and the saved plan agree** on where every ewe goes.
- **That once a newly saved sheet is followed,** a mob's paddock has just the rams joined to it, and a joined
  ram is with only active ewes who suit him. The animals of generated stations are moved by the file alone.
- **That the plan page and `q` warn of a sheet just when `w` would change its rows,** after generated
  corrections to the records, edits to the sheet, and keys.
- **That a suggestion fills the right places, and that no swap would let more ewes stay.** Every swap
  is tried on generated stations.
- **That a saved plan opens with the same rams in the same mobs,** that a bad one is refused with the
  right lines, and that a full disk or a power cut leaves a whole file.
- Searching by year or by part of a tag or a paddock, and the names and order of the groups.
- All the screens and keys. That includes printing the figures, and each page using the group, the
  ram, the plan and the limit that were chosen, when `q` asks first, and what a narrow ranking leaves out.
- That a new search takes little memory. On 300,000 records, 300 of them add less than 50 MB.

## Speed
On 300,000 records over 30 years, with 2,000 sires, loading takes under 2 seconds and 300 MB, and
ranking 280 rams or opening a pairing about a quarter of a second. These take longer:
- With 29,000 sires, loading took 6 seconds.
- With 5,000 active rams, a ranking took 3 seconds, and so did each change of the limit. With all
  300,000 animals active, it took over 2 minutes.
- With 80 years of records, opening a pairing took 5 to 8 seconds.

With 133 active rams and 16 mobs of 500 among those records, `s` takes about a second, and drafting
again after a change about half that. With 5,000 active rams, `s` took 6 seconds. With all 300,000
animals active, 2,100 of them rams, `s` took 43 seconds and drafting 11.
