import ./pedigrees { gap }

// 0 and 1 are sires, and 2 and 3 are dams.
fn family() -> Pedigree {
  founders = List.filled(4, (gap, gap))
  pedigrees.of(founders + [(0, 2), (0, 2), (0, 3), (1, 2), (0, gap), (0, gap), (4, 7)])
}

test "offspring are found through either parent" {
  expect family().offspring(0) == [4, 5, 6, 8, 9]
  expect family().offspring(2) == [4, 5, 7]
  expect family().offspring(10) == []
}

test "half siblings share one parent, and full siblings both" {
  expect family().siblings(4, 5) == :full
  expect family().siblings(4, 6) == :same_sire
  expect family().siblings(4, 7) == :same_dam
  expect family().siblings(6, 7) is none
  expect family().siblings(4, 4) is none
}

test "two unknown parents aren't the same parent" {
  expect family().siblings(0, 1) is none
  expect family().siblings(8, 9) == :same_sire
}

test "an unknown parent hides two grandparents too" {
  expect [0, 8, 4, 10].map(id => family().gaps(id)) == [6, 5, 4, 0]
}
