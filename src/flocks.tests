// Flocks for other tests to use.
import ./flock { Flock }
import ./pedigree { Id }

pub const header = "tag,former_tags,sex,born,sire,dam,paddock,status\n"

// These are in the header's order.
pub type Column = tag | former_tags | sex | born | sire | dam | paddock | status

// The tag of a row, one of its columns, and what that cell is changed to.
pub type Correction = (Text, Column, Text)

pub fn corrected(rows: [Text], corrections: [Correction]) -> List<Text> {
  var cells = rows.map(row => row.split(',').map(cell => copy cell))
  for (tag, column, value) in corrections {
    edit row = cells.first_where(each => each[0] == tag) else panic("there's no {tag}")
    row[Int(column)] = value
  }

  cells.map(row => row.join(","))
}

pub fn text_of(rows: [Text]) -> Text { header + rows.join("\n") }

pub fn of(rows: [Text]) -> Flock { Flock.read(text_of(rows)) }

pub fn id(herd: Flock, tag: Str) -> Id { herd.with_tag(tag) else panic("there's no {tag}") }

pub fn tags(herd: Flock, ids: [Id]) -> List<Text> { ids.map(each => herd.animals[each].tag) }

// The station that the tests of the screen use. R1 is E1's half brother through D1, and R2 is a
// half uncle of all three River Flat ewes. L1 is inbred.
pub const station_rows: List<Text> = [
  "S1,Old1,ram,2018,Top,,,dead",
  "D1,,ewe,2018,,,,sold",
  "R1,,ram,2021,,D1,Ram Paddock,",
  "R2,,ram,2019,Top,,Ram Paddock,",
  "R3,,ram,2022,,,Ram Paddock,",
  "E1,Y77,ewe,2022,S1,D1,River Flat,",
  "E2,,ewe,2022,Old1,,River Flat,",
  "E3,,ewe,2023,S1,,River Flat,",
  "W1,,wether,2022,S1,D1,Hill,",
  "L1,,ewe,2024,R1,E1,Hill,",
]

pub fn station() -> Flock { of(station_rows) }

// The station that the tests of the sheet use. Its mobs are Flat and Hill, and R1 is E1's sire.
pub const two_mobs_rows: List<Text> = [
  "R1,,ram,2021,,,Rams,active",
  "R2,,ram,2021,,,Rams,active",
  "R3,,ram,2021,,,Rams,active",
  "E1,,ewe,2023,R1,,Flat,active",
  "E2,,ewe,2023,,,Flat,active",
  "H1,,ewe,2023,,,Hill,active",
]

// The same, with no ram to spare.
pub const two_rams_rows = two_mobs_rows.filter(row => not row.starts_with("R3,"))

// The station that the tests of the mating plan use. Its mobs are Flat, Hill and Top.
pub const three_mobs_rows: List<Text> = [
  "R1,Y9,ram,2020,,,Rams,active",
  "R2,,ram,2020,,,Rams,active",
  "R3,,ram,2020,,,Rams,active",
  "R4,,ram,2019,,,,sold",
  "E1,,ewe,2023,R1,,Flat,active",
  "E2,,ewe,2023,R1,,Flat,active",
  "E3,,ewe,2023,R2,,Flat,active",
  "E4,,ewe,2023,R2,,Hill,active",
  "E5,,ewe,2023,R3,,Hill,active",
  "E6,,ewe,2025,R3,E1,Top,active",
  "E7,,ewe,2025,,,Top,active",
]

pub fn three_mobs() -> Flock { of(three_mobs_rows) }

// The station that the tests of lone ewes use. Its mobs are Flat, Hill, River and Top. R1 is the
// sire of every Flat ewe, and R2's lamb with F6 would be 6.25% inbred.
pub const four_mobs_rows: List<Text> = [
  "R1,,ram,2021,,,Rams,active",
  "R2,,ram,2021,S1,,Rams,active",
  "R3,,ram,2021,,,Rams,active",
  "R4,,ram,2021,,,Rams,active",
  "D1,,ewe,2021,S1,,,sold",
  "F1,,ewe,2024,R1,,Flat,active",
  "F2,,ewe,2024,R1,,Flat,active",
  "F3,,ewe,2024,R1,,Flat,active",
  "F4,,ewe,2024,R1,,Flat,active",
  "F5,,ewe,2024,R1,,Flat,active",
  "F6,,ewe,2024,R1,D1,Flat,active",
  "H1,,ewe,2024,,,Hill,active",
  "H2,,ewe,2024,,,Hill,unavailable",
  "V1,,ewe,2024,,,River,active",
  "V2,,ewe,2024,,,River,active",
  "T1,,ewe,2024,,,Top,active",
  "T2,,ewe,2024,,,Top,active",
  "T3,,ewe,2024,,,Top,active",
]
