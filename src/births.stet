// Checks the birth years along whole lines of descent, in which some years may be unknown.
import ./pedigree { Id, Pedigree }
import ./records { Animal, Problem, Year }
import ./textbook { descends }

data Birth { animal: Id, year: Year }

// Returns a problem for each animal that was born before the nearest ancestor with a known year, on
// any of its lines.
pub fn problems(animals: [Animal], family: Pedigree) -> List<Problem> {
  proved require animals.size == family.parents.size

  claim result.is_empty() == are_in_order(animals, family)

  // Each animal's own birth, or if that's unknown, the latest that's known among its ancestors.
  var latest = List<Birth?>(), found = List<Problem>()
  for id, animal in animals {
    invariant latest.size == id
    invariant every done, known in latest {
      if known is some(birth) {
        descends(family, done, birth.animal) and animals[birth.animal].born == some(birth.year)
      }
    }

    invariant if found.is_empty() {
      every done, known in latest {
        is_born_by(animals, family, done, known?.year else 0)
          and (animals[done].born is none or animals[done].born == known?.year)
      }
    } else {
      not are_in_order(animals, family)
    }

    parents = family.parents[id]
    by_sire: Birth? = if parents.sire is some(sire) { latest[sire] } else { none }
    by_dam: Birth? = if parents.dam is some(dam) { latest[dam] } else { none }
    above = if (by_dam?.year else 0) > (by_sire?.year else 0) { by_dam } else { by_sire }
    year = animal.born else {
      latest.push(above)
      continue
    }

    if above is some(birth) and birth.year > year {
      ancestor = animals[birth.animal].tag
      message = "{animal.tag} was born in {year}, before its ancestor {ancestor} in {birth.year}"
      found.push(Problem { line: animal.line, message })
    }

    latest.push(Birth { animal: id, year })
  }

  found.sorted_by(each => each.line)
}

// No animal was born in an earlier year than any of its ancestors.
pub spec fn are_in_order(animals: [Animal], family: Pedigree) -> Bool {
  every id, animal in animals {
    if animal.born is some(year) { is_born_by(animals, family, id, year) }
  }
}

// Neither this animal nor any ancestor of it is recorded as born after this year.
spec fn is_born_by(animals: [Animal], family: Pedigree, id: Int, year: Int) -> Bool {
  every ancestor, each in animals {
    if descends(family, id, ancestor) and each.born is some(born) { born <= year }
  }
}
