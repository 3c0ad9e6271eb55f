// Why the shares of src/ancestors.stet add up. This is only for proofs.
//
// Two genes that are in a pair of animals are the same with the chance of that pair's kinship. So
// each pair that's waiting to be traced is worth its own chance times that. Tracing one back a step
// doesn't change the worth of them all, and a share takes out just what its pair was worth.
import ./chance { Chance, certain }
import ./halving { halves }
import ./pedigree { Id, Pedigree }
import ./textbook { dam, gap, generations, is_shallow, kinship, sire }

// This is in units of a Chance times a Chance, so it needs no division.
pub spec fn worth(family: Pedigree, a: Int, b: Int, there: Int) -> Int {
  there * kinship(family, a, b)
}

pub spec fn partners_worth(family: Pedigree, later: Int, partners: [MapEntry<Id, Chance>]) -> Int {
  partners.sum(each => worth(family, later, each.key, each.value))
}

// The worth of the pairs whose later animal comes before `edge`.
pub spec fn pairs_worth(family: Pedigree, pairs: [Map<Id, Chance>], edge: Int) -> Int {
  decreases edge

  if edge <= 0 or edge > pairs.size { return 0 }
  pairs_worth(family, pairs, edge - 1)
    + partners_worth(family, edge - 1, pairs[edge - 1].entry_list())
}

// This chance has enough places left to be traced as far as these animals' records go.
pub spec fn has_places(family: Pedigree, a: Int, b: Int, there: Int) -> Bool {
  is_shallow(family, a)
    and is_shallow(family, b)
    and halves(there, 1 + generations(family, a) + generations(family, b))
}

pub spec fn all_have_places(family: Pedigree, pairs: [Map<Id, Chance>]) -> Bool {
  every later, partners in pairs {
    every earlier, there in partners { has_places(family, later, earlier, there) }
  }
}

pub proof fn none_are_worth_nothing(family: Pedigree, pairs: [Map<Id, Chance>], edge: Int) {
  require every partners in pairs { partners.is_empty() }
  decreases edge
  claim pairs_worth(family, pairs, edge) == 0

  if edge > 0 { none_are_worth_nothing(family, pairs, edge - 1) }
}

// Changing one animal's partners changes the total by their worth.
pub proof fn one_changes(
  family: Pedigree,
  was: [Map<Id, Chance>],
  now: [Map<Id, Chance>],
  later: Int,
  edge: Int,
) {
  require was.size == now.size, 0 <= later < now.size, edge <= now.size
  require every other in 0..now.size { other == later or identical(was[other], now[other]) }
  decreases edge

  spec change = partners_worth(family, later, now[later].entry_list())
    - partners_worth(family, later, was[later].entry_list())
  claim pairs_worth(family, now, edge)
    == pairs_worth(family, was, edge) + if later < edge { change } else { 0 }

  if edge > 0 { one_changes(family, was, now, later, edge - 1) }
}

pub proof fn step_back(family: Pedigree, later: Int, earlier: Int, there: Int) {
  require 0 <= earlier < later, has_places(family, later, earlier, there)

  spec father = sire(family, later)
  spec mother = dam(family, later)
  claim worth(family, later, earlier, there)
    == worth(family, father, earlier, there / 2) + worth(family, mother, earlier, there / 2)
  claim has_places(family, father, earlier, there / 2)
    and has_places(family, mother, earlier, there / 2)

  textbook.is_never_rounded(family, later, earlier)
}

pub proof fn meet(family: Pedigree, id: Int, there: Int) {
  require id >= 0, has_places(family, id, id, there)
  claim worth(family, id, id, there) % certain == 0

  textbook.places_left(family, id, id)
  halving.product_is_exact(
    there,
    1 + 2 * generations(family, id),
    kinship(family, id, id),
    60 - 2 * generations(family, id),
  )
}
