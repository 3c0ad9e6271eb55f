// A parent with no row is usually another stud's animal. This spots one that may be a slip for an
// animal that has a row, since loading it as a stranger would hide that animal's lambs.
import ./records { Animal, Row, all_tags, has_worn }
import ./tags

// Returns the rows' tags that are only digits, old and new, by the number that each one is.
pub fn numbered_tags(rows: [Row]) -> Map<Text, Text> {
  claim every row in rows {
    every tag in all_tags(row.animal) {
      if tags.as_number(tag) is some(number) { result.has(number) }
    }
  }

  var numbered = Map<Text, Text>()
  for row in rows {
    for tag in [row.animal.tag] + row.animal.former_tags {
      if tags.as_number(tag) is some(number) { numbered[number] = tag }
    }
  }

  numbered
}

// Says why a parent that has no row can't be taken for a new animal, and how to mend it.
pub fn doubt_about(tag: Str, numbered: Map<Text, Text>) -> Text? {
  if tags.lists_several(tag) {
    return "\"{tag}\" lists several tags: give one tag or leave it blank"
  }

  similar = try numbered.get(try tags.as_number(tag))
  "{tag} differs from {similar} only in its leading zeros: "
    + "correct the tag or give that parent its own row"
}

// Either this is the tag of a row, or it's one tag, and not a row's number with other zeros.
pub spec fn hides_no_parent(rows: [Row], written: Text?) -> Bool {
  tag = written else return true
  (any row in rows { has_worn(row.animal, tag) })
    or (not tags.lists_several(tag) and every row in rows { not has_number(row.animal, tag) })
}

spec fn has_number(animal: Animal, tag: Str) -> Bool {
  tags.as_number(tag) is some(number)
    and any worn in all_tags(animal) { tags.as_number(worn) == some(number) }
}
