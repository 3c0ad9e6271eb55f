import unicode
import ./flocks
import ./refusals { problems_in }
import ./screens { rams_shown }
import ./spellings { Change, respelled }

test "a parent with a separator may be a gap, or an animal that has a row" {
  station = flocks.of([
    "A|B,,ram,2020,,,Rams,active",
    "E1,,ewe,2023,21/045,?;?,Flat,active",
    "E2,,ewe,2023,A|B,,Flat,active",
  ])
  expect screens.after("", station)[3..] == [
    "A|B ram 2020 Rams active ? ?",
    "E1 ewe 2023 Flat active 21/045 ?",
    "E2 ewe 2023 Flat active A|B ?",
    "21/045 ram ? unlisted ? ?",
  ]
  expect rams_shown(station) == ["1 A|B 12.500% 25.000% OVER LIMIT with 1 ewe 6 of 6 unknown"]
}

test "tags that differ in their leading zeros are two animals if both have rows" {
  station = flocks.of([
    "123,,ram,2020,,,Rams,active", "0123,,ram,2020,,,Rams,active", "E1,,ewe,2023,123,,Flat,active",
  ])
  expect rams_shown(station) == [
    "1 0123 0.000% 0.000% 6 of 6 unknown",
    "2 123 25.000% 25.000% OVER LIMIT with 1 ewe 6 of 6 unknown",
  ]
}

const list_marks: List<Text> = [
  ";",
  ",",
  "|",
  " ; ",
  ", ",
  "\n",
  "\r\n",
  "\r",
  "\u{b}",
  "\u{c}",
  "\u{85}",
  "\u{2028}",
  "\u{2029}",
]

// These can't be told from part of a tag.
const other_marks: List<Text> = ["/", " or ", "?", " ", "-", "+", "&", "\t"]

type TagCount = Int where 2 <= it <= 4

test "a list of parents is refused on each lamb's line, unless it's the tag of a row" (
  mark: u8,
  count: TagCount,
  has_row: Bool,
  changes: [Change; 2],
) {
  is_list = each(true, false)
  marks = if is_list { list_marks[..] } else { other_marks[..] }
  tag = List.filled_by(count, at => "P{at}").join(marks[mark % marks.size])
  (sex, before, after) = each(("ram", "", ","), ("ewe", ",", ""))

  // The first lamb's parent differs from a list of lines only in its spaces. It has no row either.
  rows = [
    "A,,ewe,,{before}{List.filled_by(count, at => "P{at}").join(" ")}{after},,",
    "B,,ewe,,{before}\"{tag}\"{after},,",
    "C,,ewe,,{before}\"{respelled(tag[..2], changes)}{tag[2..]}\"{after},,",
    "\"{if has_row { tag[..] } else { "P0" }}\",,{sex},,,,,",
  ]

  station = flocks.of(rows) catch e {
    expect is_list and not has_row
    expect e.problems.map(each => each.line) == [3, 4 + tag.count("\n")]
    expect e.problems[0].message.contains("\"{tag}\"")
    return
  }

  expect has_row or not is_list
  parent = flocks.id(station, tag)
  expect ["B", "C"].all(lamb => station.parents(flocks.id(station, lamb)).known() == [parent])
  expect (station.animals[parent].status is :unlisted) == not has_row
}

// Only the first three are numbers, and they differ from each other in more than leading zeros.
const stems: List<Text> = ["12", "120", "102", "12A", "1-2"]

type Stem = Int where 0 <= it < 5
type Zeros = Int where 0 <= it <= 2
data Padded { zeros: Zeros, stem: Stem }

fn Padded.text(self) -> Text { "0".repeat(@zeros) + stems[@stem] }

data Lamb { parent: Padded, changes: [Change; 3], is_spaced: Bool }

type Worn = List<(Padded, Bool)> where it.size <= 4
type Lambs = List<Lamb> where 1 <= it.size <= 4

test "a parent with no row is refused just when it's a row's number with other zeros" (
  drawn: Worn,
  lambs: Lambs,
) {
  (sex, before, after) = each(("ram", "", ","), ("ewe", ",", ""))
  cells = lambs.map(lamb => {
    tag = lamb.parent.text()
    respelled(if lamb.is_spaced { "{tag[..1]} {tag[1..]}" } else { tag }, lamb.changes)
  })

  var rows = List.filled_by(lambs.size, at => "L{at},,ewe,,{before}\"{cells[at]}\"{after},,")

  // The parents' rows come after their lambs', and each tag is a current or a former one.
  var worn = List<Padded>()
  for at, (tag, is_former) in drawn {
    if worn.has(tag) { continue }
    worn.push(tag)
    rows.push(
      if is_former { "P{at},X{at};{tag.text()},{sex},,,,," } else { "{tag.text()},,{sex},,,,," }
    )
  }

  // A space that's drawn may be a line break, which makes the cell a list.
  is_list = cells.map(cell => list_marks.any(mark => unicode.trim(cell).contains(mark)))
  at_fault = List.filled_by(lambs.size, at => at).filter(at => {
    parent = lambs[at].parent
    not worn.has(parent)
      and (is_list[at] or (parent.stem < 3 and worn.any(each => each.stem == parent.stem)))
  })

  station = flocks.of(rows) catch e {
    expect e.problems.map(each => each.line - 2) == at_fault
    for problem in e.problems.filter(each => not is_list[each.line - 2]) {
      stem = lambs[problem.line - 2].parent.stem
      expect worn.any(each => each.stem == stem and problem.message.contains("from {each.text()} "))
    }

    return
  }

  expect at_fault == []
  rowless = Set.of(lambs.map(lamb => lamb.parent).filter(parent => not worn.has(parent)))
  expect station.unlisted_count == rowless.size
}

// Every space, line break and control character is in this range.
test "a character separates former tags just when it makes a sire a list" {
  for code in 0..=0x3000 {
    char = Char.of(u32(code)) else panic("it's below the surrogates")
    cell = "\"{"Y77{char}B12".replace("\"", "\"\"")}\""
    is_list = not problems_in(() => flocks.of(["E,,ewe,,{cell},,,"])).is_empty()
    station = flocks.of(["R,{cell},ram,,,,,"])
    expect (code, ["Y77", "B12"].map(tag => station.with_tag(tag) is not none))
      == (code, [is_list, is_list])
  }
}
