import ./flocks

// Every ewe is by Old, and Ann is also Brother's half sister through her dam.
fn station() -> Flock {
  flocks.of([
    "Old,,ram,,Top,,,dead",
    "Uncle,,ram,,Top,,,",
    "Brother,,ram,,,Mum,,",
    "Stranger,,ram,,,,,",
    "Other,,ram,,,,,active",
    "Lame,,ram,,,,,unavailable",
    "Gone,,ram,,,,,sold",
    "Pet,,wether,,,,,",
    "Ann,,ewe,,Old,Mum,,",
    "Bea,,ewe,,Old,,,",
    "Cat,,ewe,,Old,,,",
    "Dot,,ewe,,Old,,,",
  ])
}

fn ewes() -> List<Id> {
  ["Dot", "Cat", "Bea", "Ann"].map(tag => flocks.id(station(), tag))
}

fn ranked(limit: Percent) -> List<Text> {
  rank(station(), ewes(), limit).map(each => {
    tag = station().animals[each.ram].tag
    "{tag} {each.average}% {chance.text(each.worst)} {each.ewes_over_limit}"
  })
}

test "one ewe over the limit flags a ram, though his average beats an unflagged ram's" {
  expect ranked(6.25) == [
    "Stranger 0.000% 0.000% 0",
    "Other 0.000% 0.000% 0",
    "Brother 3.125% 12.500% 1",
    "Uncle 6.250% 6.250% 0",
  ]
}

test "the flags follow the limit" {
  (limit, expected): (Percent, [Bool; 4]) = each(
    (0, [false, false, true, true]),
    (6.249, [false, false, true, true]),
    (12.499, [false, false, true, false]),
    (12.5, [false, false, false, false]),
  )
  expect rank(station(), ewes(), limit).map(ram => ram.is_flagged()) == expected
}

test "a ram's pairings have the worst first" {
  found = pairings(station(), flocks.id(station(), "Brother"), ewes())
  expect flocks.tags(station(), found.map(each => each.ewe)) == ["Ann", "Dot", "Cat", "Bea"]
  expect found.map(each => each.inbreeding) == [certain / 8, 0, 0, 0]
}

test "a large group's total doesn't overflow" {
  found = summarize(0, List.filled(10_000, certain), 6.25)
  expect found.total == i128(certain) * 10_000 and found.average == 100
}

test "there may be no rams" { expect rank(flocks.of(["Ann,,ewe,,,,,"]), [0], 6.25) == [] }

test "rams that tie go by the file's order, and not by the pedigree's" {
  // Having lambs puts Late ahead of the others in the pedigree.
  herd = flocks.of([
    "Early,,ram,,,,,",
    "Ann,,ewe,,,,,",
    "Late,,ram,,,,,",
    "Lamb,,wether,,Late,,,",
    "Last,,ram,,,,,",
  ])
  rams = rank(herd, [flocks.id(herd, "Ann")], 6.25).map(each => each.ram)
  expect flocks.tags(herd, rams) == ["Early", "Late", "Last"] and not rams.is_sorted()
}
