test "a chance is shown as a percentage, rounded up" {
  expect [0, 1, certain / 64, certain / 16, certain].map(each => text(each))
    == ["0.000%", "0.001%", "1.563%", "6.250%", "100.000%"]
}

test "a chance that's exactly at the limit isn't over it" {
  expect not is_over(certain / 16, 6.25) and is_over(certain / 16 + 1, 6.25)
  expect not is_over(0, 0) and is_over(1, 0)
  expect not is_over(certain, 100)
}

test "independent chances multiply" {
  expect both(certain / 2, certain / 4) == certain / 8
  expect both(certain, certain) == certain
}

test "a percentage is from 0 to 100, with up to three places" {
  expect read_percent(each("6.25", " 6.250 % ")) == some(6.25)
  expect read_percent("0") == some(0) and read_percent("100") == some(100)
  expect read_percent(each("", "%", "six", "-1", "100.001", "1.5625", "6,25")) is none
}
