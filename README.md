# Flock Pedigree Browser

Walks a sheep station's family trees, and ranks the available rams by the inbreeding that their
lambs would have with a group of ewes. It only reads the records, and never changes them.

    stet build
    tmp/main examples/station.csv
    tmp/main examples/station.csv --limit 12.5

Press `g`, and then Enter to rank the rams for a paddock, Enter to see one ram with each ewe, and
Enter to see the shared ancestors of a pairing. A ram is flagged if his lamb with any one ewe would
be over the limit, which starts at 6.25%.

| Where | Keys |
|-|-|
| Anywhere | arrows move, Enter opens, Esc goes back, `f` find, `g` groups, `l` limit, `q` quit |
| Find | `t` tag, `y` birth year, `p` paddock, `r` ranks the rams for the ewes found |
| An animal | `s` sire, `d` dam, `o` offspring, `h` half siblings, `b` full siblings, `r` ranks the rams for a ewe |
| A ranking, or a ram's pairings | `a` opens the selected animal's family |

An unknown parent is shown as `?` and counts as unrelated, so a figure can be too low. The Gaps
column says how many of an animal's six parents and grandparents are unknown.

## The records
A CSV file in UTF-8, with these eight columns in any order. Other columns are ignored.

    tag,former_tags,sex,born,sire,dam,paddock,status
    R1,,ram,2021,S1,,Ram Paddock,active
    E1,Y77;B12,ewe,2022,S1,D1,River Flat,active

- `sex` is ewe, ram or wether, and `born` is a year, or blank.
- `sire` and `dam` are current or former tags, and are blank if unknown.
- `status` is active, unavailable, sold, culled or dead. Blank means active. Only active rams are
  ranked, and only active ewes are in a group.

## What's proved
- Given each lamb's inbreeding, a ram is flagged exactly when one of his lambs is over the limit, and
  his worst is that of his lambs. His list of pairings has the same figures.
- Given those figures, a ram's average is their true average, rounded up to three decimals and no
  further, for a group of any size. Printing it on the screen is only tested.
- Every active ram is ranked once, and no other animal is. Given the same figures, the lower true
  average comes first, even when two rams show the same one. The order of exact ties is only tested.
- A figure, as it's rounded for the screen, is above the limit exactly when the unrounded one is.
- A group has all the active ewes among the animals that it's made from, and none of the rest of them.
- In the table of tags, a tag is never lost or passed to a second animal.
- In a loaded pedigree, no animal is its own ancestor, and unknown parents never make siblings.

## What's only tested
- **The inbreeding figures.** They're compared with a count of every way that genes can be handed
  down, and with the textbook's table in big integers. They match exactly for 30 generations, and to
  twelve places in the deeper pedigrees that were tried.
- **The shared ancestors.** Their shares and lines are compared with a list of all Wright's paths.
- Reading the file, linking parents by their tags, refusing bad records, searching, sorting ewes into
  paddocks, and all the screens and keys.

Indexes and the ranges of numbers are checked at run time where they aren't proved.

On 300,000 records over 30 years, loading takes under 2 seconds and 200 MB, and a ranking or a
pairing about a quarter of a second. With 80 years of records, opening a pairing took 5 seconds.
