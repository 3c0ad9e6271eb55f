import ./flocks
import ./spellings { Change, respelled }

fn station() -> Flock {
  flocks.of([
    "Y120,,ewe,2024,Stud,,River Flat,",
    "Y121,,ewe,2023,,,river flat,",
    "B7,Y12,ewe,2019,,,Hill,",
    "R1,,ram,2024,,,Ram Paddock,",
    "Y9,,ewe,,,,,",
    "Y8,,ewe,2024,,,Hill,sold",
  ])
}

fn found(query: Query) -> List<Text> { flocks.tags(station(), find(station(), query)) }

test "a blank search finds everyone, in the file's order" {
  expect found(Query { tag: " " }) == ["Y120", "Y121", "B7", "R1", "Y9", "Y8", "Stud"]
}

test "a replaced tag finds its animal, ahead of longer tags" {
  expect found(Query { tag: each("Y12", "y 12") }) == ["B7", "Y120", "Y121"]
  expect found(Query { tag: "12" }) == ["Y120", "Y121", "B7"]
}

test "animals are found by birth year and by paddock" {
  expect found(Query { year: "2024" }) == ["Y120", "R1", "Y8"]
  expect found(Query { year: "201" }) == ["B7"]
  expect found(Query { paddock: "FLAT" }) == ["Y120", "Y121"]
}

test "every part has to match" {
  expect found(Query { tag: "Y", year: "2024", paddock: "river" }) == ["Y120"]
  expect found(Query { tag: "Y12", year: "2023" }) == ["Y121"]
  expect found(Query { year: "last" }) == []
}

test "however a search is written, it finds the same animals" (
  written: [Change; 10],
  typed: [Change; 10],
) {
  herd = flocks.of([
    "Y-1,,ewe,2024,,,River Flat,",
    "B-2,Y-2,ewe,2024,,,\"{respelled("River Flat", written)}\",",
    "Y-3,,ewe,2024,,,River Bend,",
    "Y-4,,ewe,2023,,,River Flat,",
    "B-5,,ewe,2024,,,River Flat,",
  ])
  query = Query {
    tag: respelled("Y-", typed),
    year: respelled("2024", typed),
    paddock: respelled("River Flat", typed),
  }

  expect flocks.tags(herd, find(herd, query)) == ["Y-1", "B-2"]
}
