// Pedigrees for other tests to use.
import ./pedigree { Id, Parents, Pedigree }

// Stands for an unknown parent in `of`.
pub const gap = -1

// Builds a pedigree from each animal's sire and dam.
pub fn of(parents: [(Int, Int)]) -> Pedigree {
  var family = Pedigree.new()
  for (sire, dam) in parents { family.add(Parents { sire: Id.of(sire), dam: Id.of(dam) }) }
  family
}

// Turns any numbers into a pedigree of up to `max_size` animals. Even ones are male and odd ones
// are female. A parent is one of the last few of its sex or else unknown, so the lines cross often.
pub fn drawn(choices: [(u8, u8)], max_size: Size) -> Pedigree {
  var family = Pedigree.new()
  for id, (sire, dam) in choices.first_items(max_size) {
    males = family.ids().filter(each => each % 2 == 0).reversed()
    females = family.ids().filter(each => each % 2 == 1).reversed()
    family.add(Parents {
      sire: males.first_items(4).get((id + sire) % 5),
      dam: females.first_items(4).get((id + dam) % 5),
    })
  }

  family
}

// Two founders, and then a brother and a sister in each generation, who are mated together.
pub fn sibling_matings(generations: Size) -> Pedigree {
  of(List.filled_by(2 * generations + 2, id => (id / 2 * 2 - 2, id / 2 * 2 - 1)))
}
