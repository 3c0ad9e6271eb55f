import big
import ./pedigree { Parents }
import ./pedigrees { gap }

fn lamb_of(parents: [(Int, Int)], ram: Id, ewe: Id) -> Text {
  chance.text(Kinship(pedigrees.of(parents)).lamb_inbreeding(ram, [ewe])[0])
}

const founders: List<(Int, Int)> = List.filled(4, (gap, gap))

test "the textbook matings" {
  expect lamb_of(founders, 0, 1) == "0.000%"
  expect lamb_of(founders + [(0, 1)], 0, 4) == "25.000%"  // sire and daughter
  expect lamb_of(founders + [(0, 1)], 4, 1) == "25.000%"  // son and dam
  expect lamb_of(founders + [(0, 1), (0, 1)], 4, 5) == "25.000%"  // full siblings
  expect lamb_of(founders + [(0, 1), (0, 3)], 4, 5) == "12.500%"  // half siblings
  expect lamb_of(founders + [(0, 1), (0, 1), (4, 3), (2, 5)], 6, 7) == "6.250%"  // first cousins
}

test "an inbred ancestor counts for more" {
  // 5 comes from a sire and his daughter, and 6 and 7 are half siblings by him.
  expect lamb_of(founders + [(0, 1), (0, 4), (5, 3), (5, gap)], 6, 7) == "15.625%"
}

test "unknown parents aren't related to each other" {
  expect lamb_of(founders + [(gap, 1), (gap, 3)], 4, 5) == "0.000%"
  expect lamb_of(founders + [(0, gap), (0, gap)], 4, 5) == "12.500%"
}

// This follows the spec's words, and tries every way that genes could have been handed down. Each
// unknown parent gives a gene that no other does. It returns how often a gene from each of two
// animals is the same, for every pair, and the number of tries.
fn count_same_genes(family: Pedigree) -> (List<List<Int>>, Int) {
  size = family.parents.size
  ways = 1 << family.parents.sum(parents => parents.known().size)
  var same = List.filled(size, List.filled(size, 0)), genes = List.filled(size, [0, 0])
  for way in 0..ways {
    var coins = way
    for id, parents in family.parents {
      for side, parent in [parents.sire, parents.dam] {
        genes[id][side] = 2 * id + side
        known = parent else continue
        genes[id][side] = genes[known][coins % 2]
        coins /= 2
      }
    }

    for a in 0..size {
      for b in 0..size {
        same[a][b] += genes[a].sum(gene => genes[b].count(each => each == gene))
      }
    }
  }

  (same, 4 * ways)
}

test "it's the chance of the same gene from both sides" (choices: [(u8, u8); 8]) {
  family = pedigrees.drawn(choices, 8)
  kinship = Kinship(family)
  (same, tries) = count_same_genes(family)
  for ram in family.ids() {
    expected = same[ram].map(count => certain / tries * count)
    expect kinship.lamb_inbreeding(ram, family.ids()) == expected
  }
}

// The textbook's table of every pair, in units of 2^-bits.
fn exact_table(family: Pedigree, bits: Size) -> List<List<big.Nat>> {
  size = family.parents.size
  var pairs = List.filled(size, List.filled(size, big.Nat.zero()))
  for id, parents in family.parents {
    for older in 0..id {
      var sum = big.Nat.zero()
      for parent in parents.known() { sum = sum.add(pairs[parent][older]) }
      pairs[id][older] = sum.shr(1)
      pairs[older][id] = sum.shr(1)
    }

    var sum = big.Nat.from_u64(1).shl(bits)
    if parents.known() is [sire, dam] { sum = sum.add(pairs[sire][dam]) }
    pairs[id][id] = sum.shr(1)
  }

  pairs
}

// Returns the furthest that any pairing, or any animal's own inbreeding, is from the exact table.
fn largest_error(family: Pedigree) -> Int {
  extra_bits = 2 * family.parents.size
  exact = exact_table(family, 61 + extra_bits).map(row => row.map(each => {
    Int(each.shr(extra_bits).to_u64() else panic("a chance fits"))
  }))

  kinship = Kinship(family)
  var largest = 0
  for ram, parents in family.parents {
    own = if parents.known() is [sire, dam] { exact[sire][dam] } else { 0 }
    largest = max(largest, (kinship.inbreeding[ram] - own).abs())
    for ewe, found in kinship.lamb_inbreeding(ram, family.ids()) {
      largest = max(largest, (found - exact[ram][ewe]).abs())
    }
  }

  largest
}

test "30 generations are exact" (choices: [(u8, u8); 31]) {
  expect largest_error(pedigrees.drawn(choices, 31)) == 0
}

test "30 generations of brother and sister are exact" {
  expect largest_error(pedigrees.sibling_matings(30)) == 0
}

test "deeper pedigrees are right to twelve places" {
  tangled = List.filled_by(300, id => (u8(id * id % 251), u8(id * 7 % 253)))
  expect largest_error(pedigrees.drawn(tangled, 300)) < certain / 1_000_000_000_000
  expect largest_error(pedigrees.sibling_matings(150)) < certain / 1_000_000_000_000
}

test "any deeper pedigree is right to twelve places" (choices: [(u8, u8); 120]) {
  expect largest_error(pedigrees.drawn(choices, 120)) < certain / 1_000_000_000_000
}

test "one shared ancestor 30 generations back on both sides still shows" {
  // Two separate lines come down from 0, one of odd animals and one of even.
  lines = List.filled_by(60, at => (max(at - 1, 0), gap))
  expect lamb_of([(gap, gap)] + lines, 59, 60) == "0.001%"
}

test "a line that's inbred for a thousand generations reaches 100% and no more" {
  expect chance.text(Kinship(pedigrees.sibling_matings(1000)).inbreeding[2001]) == "100.000%"
}

// Breeds 600 generations from the last three, with the choices repeating.
fn closed_flock(choices: [(u8, u8)]) -> Pedigree {
  var family = pedigrees.sibling_matings(4)
  for id in family.parents.size..1200 {
    (sire, dam) = choices[id % choices.size]
    previous = id / 2 * 2 - 2
    family.add(Parents { sire: previous - 2 * (sire % 3), dam: previous + 1 - 2 * (dam % 3) })
  }

  family
}

test "any closed flock ends up all but wholly inbred" (choices: [(u8, u8); 24]) {
  expect chance.text(Kinship(closed_flock(choices)).inbreeding[1199]) == "100.000%"
}

test "rounding doesn't take a chance past 100%" {
  var choices: [(u8, u8); 24] = [(0, 0); 24]
  for at in [3, 6, 11, 23] { choices[at] = (1, 0) }
  (choices[10], choices[13], choices[18]) = ((0, 1), (0, 2), (0, 2))
  expect chance.text(Kinship(closed_flock(choices)).inbreeding[1199]) == "100.000%"
}
