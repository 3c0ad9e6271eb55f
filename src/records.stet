// Reads the rows of a records file. src/linking.stet checks that they agree with each other.
import csv
import unicode
import ./spelling
import ./tags

pub type Sex = ewe | ram | wether

// Only an active animal can be mated. `unlisted` is for a parent that has no row of its own.
pub type Status = active | unavailable | sold | culled | dead | unlisted

pub type Year = Int where 1000 <= it <= 9999

pub data Animal {
  tag: Text,
  former_tags: List<Text> = [],
  sex: Sex,
  born: Year? = none,
  paddock: Text = "",
  status: Status,
  // The line of the file that has its row, or else that first names it.
  line: Size,
}

pub data Row { animal: Animal, sire: Text?, dam: Text? }

pub data Problem { line: Size, message: Text }

// The failure for records that can't be used. It has all the problems that were found.
pub data Invalid { problems: List<Problem> }

// These are all required, since a misspelled heading would otherwise hide relatives unnoticed.
const columns: List<Text> = [
  "tag", "former_tags", "sex", "born", "sire", "dam", "paddock", "status",
]

// What people write for "not known". Taken for a tag, one of these would be a shared ancestor. They
// have no spaces or punctuation, since `known` ignores those.
const placeholders: List<Text> = [
  "unknown", "unk", "notknown", "notrecorded", "none", "nil", "null", "na", "nk", "syndicate",
]

pub fn Animal.is_active(self, sex: Sex) -> Bool { @sex == sex and @status is :active }

pub fn Animal.former_tags_text(self) -> Text { @former_tags.join(", ") }

pub spec fn all_tags(animal: Animal) -> [Text] { [animal.tag] + animal.former_tags }

// This is the animal's tag, or one that was replaced.
pub spec fn has_worn(animal: Animal, tag: Str) -> Bool {
  any worn in all_tags(animal) { tags.key(worn) == tags.key(tag) }
}

pub fn read(text: Str) -> List<Row> {
  read_rows(text) catch csv.ParseError(e) {
    fail Invalid { problems: [Problem { line: e.line, message: "{e.kind.message()}" }] }
  }
}

fn read_rows(text: Str) -> List<Row> {
  // A `named_reader` would refuse a repeated heading, even over columns that are ignored.
  var reader = csv.reader(text, ',')
  headings = read_headings(edit reader)
  var rows = List<Row>(), problems = List<Problem>()
  while reader.next() {
    if reader.row.all(each => spelling.is_blank(each)) { continue }
    row = read_row(Cells { headings, row: reader.row }, reader.line) catch problem {
      problems.push(problem)
      continue
    }

    rows.push(row)
  }

  if not problems.is_empty() { fail Invalid { problems } }
  rows
}

fn read_headings(edit reader: csv.Reader) -> List<Text> {
  headings: List<Text> = if reader.next() {
    reader.row.map(name => spelling.key(name).replace(" ", "_"))
  } else {
    []
  }

  var problems = List<Problem>()
  for name in columns {
    count = headings.count(heading => heading == name)
    if count == 1 { continue }
    message = "there's {if count == 0 { "no" } else { "more than one" }} column called {name}"
    problems.push(Problem { line: reader.line, message })
  }

  if not problems.is_empty() { fail Invalid { problems } }
  headings
}

type Cells { headings: [Text], row: [Text] }

fn Cells.under(self, heading: Str) -> Text {
  unicode.trim(
    @row[@headings.find_where(each => each == heading) else panic("the columns were checked")]
  )
}

fn read_row(cells: Cells, line: Size) -> Row {
  if cells.row.size != cells.headings.size {
    fail Problem { line, message: "a row has a different number of cells than the header" }
  }

  (sex, status) = (cells.under("sex"), cells.under("status"))
  animal = Animal {
    tag: known(cells.under("tag")) else fail Problem { line, message: "the animal has no tag" },
    former_tags: read_tags(cells.under("former_tags")),
    sex: sex_named(sex.lower_ascii())
      else fail Problem { line, message: "the sex \"{sex}\" isn't ewe, ram or wether" },
    born: read_year(cells.under("born"), line),
    paddock: cells.under("paddock"),
    status: status_named(status.lower_ascii()) else fail Problem {
      line,
      message: "the status \"{status}\" isn't active, unavailable, sold, culled or dead",
    },
    line,
  }

  Row { animal, sire: known(cells.under("sire")), dam: known(cells.under("dam")) }
}

fn read_tags(cell: Str) -> List<Text> {
  unicode.split_where(cell, char => tags.is_separator(char)).filter_map(tag => known(tag))
}

fn known(text: Str) -> Text? {
  word =
    unicode.split_where(tags.key(text), char => unicode.is_punctuation_or_symbol(char)).join("")
  if word.chars.all(char => char == '0') or placeholders.has(word) {
    none
  } else {
    unicode.trim(text)
  }
}

fn read_year(text: Str, line: Size) -> Year? {
  if known(text) is none { return none }
  if text.to_int() is some(number) and Year.of(number) is some(year) { return year }
  fail Problem { line, message: "the birth year \"{text}\" isn't a year such as 2024" }
}

table sex_named(word: Str) -> Sex? {
  "ewe" or "f" or "female" => :ewe
  "ram" or "m" or "male"   => :ram
  "wether"                 => :wether
  else                     => none
}

table status_named(word: Str) -> Status? {
  "active" or "" => :active
  "unavailable"  => :unavailable
  "sold"         => :sold
  "culled"       => :culled
  "dead"         => :dead
  else           => none
}
