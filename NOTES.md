# Notes

## Open questions about the spec
- **What is a group of ewes?** The spec doesn't say. Here it's the active ewes of one paddock, the
  active ewes that a search has found, or a single ewe.
- **What do the records look like, and which rams are available?** Here they're one CSV file with a
  status for each animal, and a ram is available if he's active. Age isn't looked at, so a lamb
  that's too young to mate has to be marked `unavailable`.
- **What is the limit until the manager sets one?** Here it's 6.25%, the figure for first cousins.
  A pairing that's exactly at the limit isn't over it.

## Rules that must always hold
1. A ram who is over my limit with even one ewe is flagged, however good his average, and no other
   ram is.
2. A lamb's inbreeding counts every recorded line of descent, and the ancestors' own inbreeding.
3. Every available ram is ranked once, with the lowest average first, and no other animal is.
4. The shared ancestors of a pairing account for all of its inbreeding.
5. A replaced tag finds the same animal, in a search and as a parent, and no tag means two animals.
6. An unknown parent is a gap. It never makes two animals related.
7. Records that can't be true, such as an animal that is its own ancestor, are refused with the
   line to mend.
