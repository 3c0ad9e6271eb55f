// The first page, which lists the animals that match a search.
import extra/term_ui as ui
import /src/app { Link }
import /src/flock { Flock }
import /src/groups
import /src/pedigree { Id }
import /src/search { Query }
import ./widgets { Detail, TagWidths }

// The state is copied at each key, so here and on the other pages, long lists are Frozen.
pub type FindPage { query: Query = Query {}, found: Frozen<List<Id>>, selected: Size = 0 }
  claim @found.value.all_distinct(id => id)

const details: List<Detail> = [:tag, :former, :sex, :born, :paddock, :status, :sire, :dam]

// Every page is kept for Esc to go back to, so a new search mustn't copy the flock's list.
pub fn FindPage.new(station: Flock) -> FindPage { FindPage { found: station.listed } }

pub fn FindPage.show(edit self, station: Flock, tag_widths: TagWidths) -> Link? {
  var query = @query
  ui.row(gap: 2, () => {
    field("Tag", 't', edit query.tag, :fill)
    field("Year", 'y', edit query.year, :fixed(5))
    field("Paddock", 'p', edit query.paddock, :fill)
  })

  if query != Query {} and ui.has_focus("animals") and ui.is_pressed(:escape, help: "clear") {
    query = Query {}
  }

  if query != @query {
    self = FindPage { found: Frozen.of(search.find(station, query)), query }
  }

  ui.label(@summary(station), style: widgets.muted)
  ui.autofocus("animals")
  @selected = widgets.animal_table(station, tag_widths, details, @found.value, @selected)
  if @found.get(@selected) is some(id) and ui.is_pressed(:enter, help: "open") {
    return :animal(id)
  }

  has_ewes = @found.any(id => station.animals[id].is_active(:ewe))
  if has_ewes and ui.is_pressed(:char('r'), help: "rank rams for these") {
    return :ranking(try groups.of(station, @query.description(), @found.value))
  }

  none
}

fn field(name: Str, key: Char, edit value: Text, width: ui.Length) {
  ui.label("{name}:")
  is_entered = ui.text_input(name, edit value, placeholder: "any", width: width)
  if ui.has_focus(name) {
    if is_entered or ui.is_pressed(:escape, help: "to the list") or ui.is_pressed(:down) {
      ui.focus("animals")
    }
  } else if ui.has_focus("animals") and ui.is_pressed(:char(key), help: name.lower_ascii()) {
    ui.focus(name)
  }
}

fn FindPage.summary(self, station: Flock) -> Text {
  counts = "{@found.size.with_commas()} of {station.animals.size.with_noun("animal", "animals")}"
  if station.unlisted_count == 0 { return counts }

  // A mistyped parent looks just like one from another stud, so the manager is told to look.
  "{counts}. Parents with no row, listed last: {station.unlisted_count}"
}
