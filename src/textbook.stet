// What the figures mean, in the plainest terms. Only claims use this, so it can be slow. It shares
// no code with src/kinship.stet or src/ancestors.stet, so that one slip can't change both.
import ./pedigree { Pedigree }

// Stands for an unknown parent.
pub const gap = -1

pub spec fn sire(family: Pedigree, id: Int) -> Int {
  claim result == gap or 0 <= result < id < family.parents.size

  if family.parents.get(id) is some(parents) and parents.sire is some(known) { known } else { gap }
}

pub spec fn dam(family: Pedigree, id: Int) -> Int {
  claim result == gap or 0 <= result < id < family.parents.size

  if family.parents.get(id) is some(parents) and parents.dam is some(known) { known } else { gap }
}

// A line of recorded parents leads from the animal to the ancestor, or they're the same animal. No
// line goes through a gap.
pub spec fn descends(family: Pedigree, animal: Int, ancestor: Int) -> Bool {
  decreases animal + 1
  claim if result { 0 <= ancestor <= animal }

  if animal <= gap { return false }
  animal == ancestor
    or descends(family, sire(family, animal), ancestor)
    or descends(family, dam(family, animal), ancestor)
}

pub spec fn are_related(family: Pedigree, a: Int, b: Int) -> Bool {
  any ancestor in 0..family.parents.size {
    descends(family, a, ancestor) and descends(family, b, ancestor)
  }
}

// An ancestor's known parents are ancestors too.
pub proof fn line_goes_on(family: Pedigree, animal: Int, ancestor: Int, parent: Int) {
  require descends(family, animal, ancestor), parent != gap
  require parent == sire(family, ancestor) or parent == dam(family, ancestor)
  decreases animal + 1
  claim descends(family, animal, parent)

  if animal != ancestor {
    if descends(family, sire(family, animal), ancestor) {
      line_goes_on(family, sire(family, animal), ancestor, parent)
    } else {
      line_goes_on(family, dam(family, animal), ancestor, parent)
    }
  }
}
