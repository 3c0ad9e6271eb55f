import ./pedigrees { gap }

const founders: List<(Int, Int)> = List.filled(4, (gap, gap))

fn shares_of(parents: [(Int, Int)], ram: Id, ewe: Id) -> List<Text> {
  shares(Kinship(pedigrees.of(parents)), ram, ewe)
    .map(share => { "{share.ancestor}: {chance.text(share.inbreeding)}" })
}

test "unrelated animals share nobody" { expect shares_of(founders, 0, 1) == [] }

test "half siblings owe it all to their sire, and none to his parents" {
  expect shares_of(founders + [(0, 1), (4, 3), (4, gap)], 5, 6) == ["4: 12.500%"]
}

test "a ram can be the shared ancestor himself" {
  expect shares_of(founders + [(0, 1)], 0, 4) == ["0: 25.000%"]
}

test "an ancestor's lines go around a closer ancestor" {
  // 7 and 8 are by 4, who is by 0. 0 is also behind 8's dam, by a longer line.
  parents = founders + [(0, 1), (0, 3), (2, 5), (4, gap), (4, 6)]
  expect shares_of(parents, 7, 8) == ["4: 12.500%", "0: 1.563%"]
  expect closest_lines(pedigrees.of(parents), 7, 8, 0)
    == Lines { from_ram: [7, 4, 0], from_ewe: [8, 6, 5, 0] }
}

fn all_lines(family: Pedigree, start: Id) -> List<List<Id>> {
  var lines: List<List<Id>> = [[start]]
  for parent in family.parents[start].known() {
    for line in all_lines(family, parent) { lines.push([start] + line) }
  }

  lines
}

// Wright's paths: every two lines that end at the same animal, and have no other in common.
fn all_paths(family: Pedigree, ram: Id, ewe: Id) -> List<Lines> {
  var paths = List<Lines>()
  for from_ram in all_lines(family, ram) {
    for from_ewe in all_lines(family, ewe) {
      if from_ram.last() == from_ewe.last() and from_ram.count(id => from_ewe.has(id)) == 1 {
        paths.push(Lines { from_ram, from_ewe })
      }
    }
  }

  paths
}

fn Lines.top(self) -> Id { @from_ram[@from_ram.size - 1] }
fn Lines.length(self) -> Int { @from_ram.size + @from_ewe.size - 1 }

// Wright's formula: a path through n animals adds (1/2)^n × (1 + the ancestor's inbreeding).
fn wright(family: Pedigree, path: Lines) -> Int {
  [sire, dam] = family.parents[path.top()].known() else return certain >> path.length()
  (certain + all_paths(family, sire, dam).sum(each => wright(family, each))) >> path.length()
}

test "shares and lines agree with a list of every path" (choices: [(u8, u8); 12]) {
  family = pedigrees.drawn(choices, 12)
  (ram, ewe) = (each(6, 10), each(7, 11))
  paths = all_paths(family, ram, ewe)
  found = shares(Kinship(family), ram, ewe)
  expect found.map(share => share.ancestor).sorted()
    == Set.of(paths.map(path => path.top())).keys().sorted()
  expect found.map(share => -share.inbreeding).is_sorted()
  for share in found {
    own_paths = paths.filter(path => path.top() == share.ancestor)
    expect share.inbreeding == own_paths.sum(path => wright(family, path))
    closest = closest_lines(family, ram, ewe, share.ancestor)
    expect own_paths.has(closest) and own_paths.all(path => path.length() >= closest.length())
  }
}

test "the shares add up to the lamb's inbreeding" (choices: [(u8, u8); 32]) {
  kinship = Kinship(pedigrees.drawn(choices, 32))
  expect [shares(kinship, 30, 31).sum(share => share.inbreeding)]
    == kinship.lamb_inbreeding(30, [31])
}

test "30 generations of brother and sister add up too" {
  kinship = Kinship(pedigrees.sibling_matings(30))
  expect [shares(kinship, 60, 61).sum(share => share.inbreeding)]
    == kinship.lamb_inbreeding(60, [61])
}

// The proof stops at 30 generations. Beyond those, chances are rounded and some shares come to 0.
fn check_deep(family: Pedigree) {
  (kinship, ram, ewe) = (Kinship(family), family.parents.size - 2, family.parents.size - 1)
  found = shares(kinship, ram, ewe)
  missing = kinship.lamb_inbreeding(ram, [ewe])[0] - found.sum(share => share.inbreeding)
  expect missing.abs() < certain / 1_000_000_000_000
  for share in found.first_items(3) + found.last_items(3) {
    lines = closest_lines(family, ram, ewe, share.ancestor)
    expect is_line(family, lines.from_ram, ram, share.ancestor)
    expect is_line(family, lines.from_ewe, ewe, share.ancestor)
    expect lines.from_ram.filter(id => lines.from_ewe.has(id)) == [share.ancestor]
  }
}

fn is_line(family: Pedigree, line: [Id], start: Id, end: Id) -> Bool {
  line.first() == start
    and line.last() == end
    and every at in 1..line.size { family.parents[line[at - 1]].known().has(line[at]) }
}

test "deeper shares add up to twelve places, and have their lines" (choices: [(u8, u8); 200]) {
  check_deep(pedigrees.drawn(choices, 200))
}

test "so do those of 150 generations of brother and sister" {
  check_deep(pedigrees.sibling_matings(150))
}

test "an ancestor is listed even if his share is too small to count" {
  // 0 is the ewe's sire, and is 70 generations above the ram.
  line = List.filled_by(71, id => (id - 1, gap))
  expect shares_of(line + [(0, gap)], 70, 71) == ["0: 0.000%"]
}
