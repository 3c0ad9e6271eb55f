import ./pedigrees { gap }

const founders: List<(Int, Int)> = List.filled(4, (gap, gap))

fn shares_of(parents: [(Int, Int)], ram: Id, ewe: Id) -> List<Text> {
  shares(Kinship(pedigrees.of(parents)), ram, ewe)
    .map(share => { "{share.ancestor}: {chance.text(share.inbreeding)}" })
}

test "unrelated animals share nobody" { expect shares_of(founders, 0, 1) == [] }

test "half siblings owe it all to their sire, and none to his parents" {
  expect shares_of(founders + [(0, 1), (4, 3), (4, gap)], 5, 6) == ["4: 12.500%"]
}

test "a ram can be the shared ancestor himself" {
  expect shares_of(founders + [(0, 1)], 0, 4) == ["0: 25.000%"]
}

test "an ancestor's lines go around a closer ancestor" {
  // 7 and 8 are by 4, who is by 0. 0 is also behind 8's dam, by a longer line.
  parents = founders + [(0, 1), (0, 3), (2, 5), (4, gap), (4, 6)]
  expect shares_of(parents, 7, 8) == ["4: 12.500%", "0: 1.563%"]
  expect closest_lines(pedigrees.of(parents), 7, 8, 0)
    == Lines { from_ram: [7, 4, 0], from_ewe: [8, 6, 5, 0] }
}

fn all_lines(family: Pedigree, start: Id) -> List<List<Id>> {
  var lines: List<List<Id>> = [[start]]
  for parent in family.parents[start].known() {
    for line in all_lines(family, parent) { lines.push([start] + line) }
  }

  lines
}

// Wright's paths: every two lines that end at the same animal, and have no other in common.
fn all_paths(family: Pedigree, ram: Id, ewe: Id) -> List<Lines> {
  var paths = List<Lines>()
  for from_ram in all_lines(family, ram) {
    for from_ewe in all_lines(family, ewe) {
      if from_ram.last() == from_ewe.last() and from_ram.count(id => from_ewe.has(id)) == 1 {
        paths.push(Lines { from_ram, from_ewe })
      }
    }
  }

  paths
}

fn Lines.top(self) -> Id { @from_ram[@from_ram.size - 1] }
fn Lines.length(self) -> Int { @from_ram.size + @from_ewe.size - 1 }

// Wright's formula: a path through n animals adds (1/2)^n × (1 + the ancestor's inbreeding).
fn wright(family: Pedigree, path: Lines) -> Int {
  [sire, dam] = family.parents[path.top()].known() else return certain >> path.length()
  (certain + all_paths(family, sire, dam).sum(each => wright(family, each))) >> path.length()
}

test "shares and lines agree with a list of every path" (choices: [(u8, u8); 12]) {
  family = pedigrees.drawn(choices, 12)
  (ram, ewe) = (each(6, 10), each(7, 11))
  paths = all_paths(family, ram, ewe)
  found = shares(Kinship(family), ram, ewe)
  expect found.map(share => share.ancestor).sorted()
    == Set.of(paths.map(path => path.top())).keys().sorted()
  expect found.map(share => -share.inbreeding).is_sorted()
  for share in found {
    own_paths = paths.filter(path => path.top() == share.ancestor)
    expect share.inbreeding == own_paths.sum(path => wright(family, path))
    closest = closest_lines(family, ram, ewe, share.ancestor)
    expect own_paths.has(closest) and own_paths.all(path => path.length() >= closest.length())
  }
}

test "the shares add up to the lamb's inbreeding" (choices: [(u8, u8); 32]) {
  kinship = Kinship(pedigrees.drawn(choices, 32))
  expect [shares(kinship, 30, 31).sum(share => share.inbreeding)]
    == kinship.lamb_inbreeding(30, [31])
}

test "30 generations of brother and sister add up too" {
  kinship = Kinship(pedigrees.sibling_matings(30))
  expect [shares(kinship, 60, 61).sum(share => share.inbreeding)]
    == kinship.lamb_inbreeding(60, [61])
}
