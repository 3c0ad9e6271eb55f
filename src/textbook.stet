// What the figures mean, in the plainest terms. Only claims use this, so it can be slow. It shares
// no code with src/kinship.stet or src/ancestors.stet, so that one slip can't change both.
import ./chance { certain }
import ./halving { halves }
import ./pedigree { Pedigree }

// Stands for an unknown parent.
pub const gap = -1

// A Chance has enough places for two animals with this many generations of ancestors each.
pub const exact_generations = 30

pub spec fn sire(family: Pedigree, id: Int) -> Int {
  claim result == gap or 0 <= result < id < family.parents.size

  if family.parents.get(id) is some(parents) and parents.sire is some(known) { known } else { gap }
}

pub spec fn dam(family: Pedigree, id: Int) -> Int {
  claim result == gap or 0 <= result < id < family.parents.size

  if family.parents.get(id) is some(parents) and parents.dam is some(known) { known } else { gap }
}

// A line of recorded parents leads from the animal to the ancestor, or they're the same animal. No
// line goes through a gap.
pub spec fn descends(family: Pedigree, animal: Int, ancestor: Int) -> Bool {
  decreases animal + 1
  claim if result { 0 <= ancestor <= animal }

  if animal <= gap { return false }
  animal == ancestor
    or descends(family, sire(family, animal), ancestor)
    or descends(family, dam(family, animal), ancestor)
}

pub spec fn are_related(family: Pedigree, a: Int, b: Int) -> Bool {
  any ancestor in 0..family.parents.size {
    descends(family, a, ancestor) and descends(family, b, ancestor)
  }
}

// The chance that a gene picked from each of two animals is a copy of the same ancestral gene. It's
// the inbreeding that their lamb would have. `is_never_rounded` says where the halving is exact.
pub spec fn kinship(family: Pedigree, a: Int, b: Int) -> Int {
  decreases a + b + 2
  claim 0 <= result <= certain

  if a <= gap or b <= gap { return 0 }

  // Half the time the same gene is picked twice, and otherwise one came from each parent.
  if a == b {
    return (certain + kinship(family, sire(family, a), dam(family, a))) / 2
  }

  // The later animal isn't the other's ancestor, and its gene is as likely to be from either
  // parent.
  (later, earlier) = (max(a, b), min(a, b))
  (kinship(family, sire(family, later), earlier) + kinship(family, dam(family, later), earlier)) / 2
}

// The length of an animal's longest line of known ancestors.
pub spec fn generations(family: Pedigree, id: Int) -> Int {
  decreases id + 1
  claim if id <= gap { result == -1 } else { result >= 0 }

  if id <= gap { return -1 }
  1 + max(generations(family, sire(family, id)), generations(family, dam(family, id)))
}

pub spec fn is_shallow(family: Pedigree, id: Int) -> Bool {
  generations(family, id) <= exact_generations
}

// An ancestor's known parents are ancestors too.
pub proof fn line_goes_on(family: Pedigree, animal: Int, ancestor: Int) {
  decreases animal + 1
  claim if descends(family, animal, ancestor) {
    every parent in [sire(family, ancestor), dam(family, ancestor)] {
      parent == gap or descends(family, animal, parent)
    }
  }

  if animal > gap {
    line_goes_on(family, sire(family, animal), ancestor)
    line_goes_on(family, dam(family, animal), ancestor)
  }
}

// Each generation takes one of a Chance's places.
pub proof fn places_left(family: Pedigree, a: Int, b: Int) {
  require is_shallow(family, a), is_shallow(family, b)
  decreases a + b + 2

  spec places = 60 - generations(family, a) - generations(family, b)
  claim halves(kinship(family, a, b), places)
  claim if a == b {
    (certain + kinship(family, sire(family, a), dam(family, a))) % 2 == 0
  }

  if a <= gap or b <= gap { return }
  (later, earlier) = (max(a, b), min(a, b))
  (father, mother) = (sire(family, later), dam(family, later))
  if a == b {
    places_left(family, father, mother)
    halving.certain_halves()
    halving.mean_halves(certain, kinship(family, father, mother), places)
  } else {
    places_left(family, father, earlier)
    places_left(family, mother, earlier)
    halving.mean_halves(kinship(family, father, earlier), kinship(family, mother, earlier), places)
  }
}

// For two animals of up to 30 generations, `kinship` follows the textbook's rules with no rounding.
pub proof fn is_never_rounded(family: Pedigree, a: Int, b: Int) {
  require 0 <= b <= a, is_shallow(family, a), is_shallow(family, b)
  claim 2 * kinship(family, a, b)
    == if a == b {
      certain + kinship(family, sire(family, a), dam(family, a))
    } else {
      kinship(family, sire(family, a), b) + kinship(family, dam(family, a), b)
    }

  places_left(family, a, b)
  places_left(family, sire(family, a), b)
  places_left(family, dam(family, a), b)
}

// However distant a shared ancestor is within those generations, it gives a lamb some inbreeding.
pub proof fn every_line_counts(family: Pedigree, a: Int, b: Int, ancestor: Int) {
  require is_shallow(family, a), is_shallow(family, b)
  require descends(family, a, ancestor), descends(family, b, ancestor)
  decreases a + b
  claim kinship(family, a, b) > 0

  if a == b { return }
  (later, earlier) = (max(a, b), min(a, b))
  is_never_rounded(family, later, earlier)
  parent = if descends(family, sire(family, later), ancestor) {
    sire(family, later)
  } else {
    dam(family, later)
  }

  every_line_counts(family, parent, earlier, ancestor)
}
