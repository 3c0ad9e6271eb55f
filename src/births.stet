// Checks the birth years along whole lines of descent, in which some years may be unknown.
import ./pedigree { Pedigree }
import ./records { Animal }
import ./textbook { descends }

// No animal was born in an earlier year than any of its ancestors.
pub spec fn are_in_order(animals: [Animal], family: Pedigree) -> Bool {
  every id, animal in animals {
    if animal.born is some(year) { is_born_by(animals, family, id, year) }
  }
}

// Neither this animal nor any ancestor of it is recorded as born after this year.
spec fn is_born_by(animals: [Animal], family: Pedigree, id: Int, year: Int) -> Bool {
  every ancestor, each in animals {
    if descends(family, id, ancestor) and each.born is some(born) { born <= year }
  }
}
