// One animal, with its ancestors, its offspring and its siblings.
import extra/term_ui as ui
import /src/app { Link }
import /src/chance
import /src/flock { Flock }
import /src/groups
import /src/pedigree { Id }
import ./tree
import ./widgets { Detail, TagWidths }

table Relation  | title: Str      | key: Char {
  offspring     | "Offspring"     | 'o'
  half_siblings | "Half siblings" | 'h'
  full_siblings | "Full siblings" | 'b'
}

pub type AnimalPage {
  id: Id,
  // A list for each Relation.
  relatives: Frozen<List<List<Id>>>,
  tab: Size = 0,
  selected: Size = 0,
}

const details: List<Detail> = [:tag, :sex, :born, :paddock, :status, :sire, :dam]

pub fn AnimalPage.new(station: Flock, id: Id) -> AnimalPage {
  AnimalPage { id, relatives: Frozen.of(Relation.all.map(relation => relation.find(station, id))) }
}

fn Relation.find(self, station: Flock, id: Id) -> List<Id> {
  family = station.kinship.pedigree
  found = match self {
    :offspring => family.offspring(id)
    :half_siblings =>
      family.ids().filter(other => family.siblings(id, other) is some(:same_sire | :same_dam))
    :full_siblings => family.ids().filter(other => family.siblings(id, other) is some(:full))
  }

  found.sorted_by(other => station.animals[other].line)
}

pub fn AnimalPage.show(edit self, station: Flock, tag_widths: TagWidths) -> Link? {
  heading(station, @id)
  for row in tree.draw(station, @id) { ui.styled_text(row, wraps: false) }
  ui.separator()

  parents = station.parents(@id)
  var link: Link? = none
  if parents.sire is some(sire) and ui.is_pressed(:char('s'), help: "sire") { link = :animal(sire) }
  if parents.dam is some(dam) and ui.is_pressed(:char('d'), help: "dam") { link = :animal(dam) }
  if groups.of(station, station.animals[@id].tag, [@id]) is some(group) {
    if ui.is_pressed(:char('r'), help: "rank rams for her") { link = :ranking(group) }
  }

  @show_tabs()

  relatives = @relatives[@tab]
  ui.component("{@tab}", () => {
    @selected = widgets.animal_table(station, tag_widths, details, relatives, @selected)
  })

  if relatives.get(@selected) is some(id) and ui.is_pressed(:enter, help: "open") {
    link = :animal(id)
  }

  link
}

fn AnimalPage.show_tabs(edit self) {
  var tab = @tab
  titles = Relation.all.map(each => "{each.key}: {each.title} ({@relatives[Int(each)].size})")
  ui.tabs("relations", titles.map(title => title[..]), edit tab, takes_focus: false)
  for relation in Relation.all {
    if ui.is_pressed(:char(relation.key)) { tab = Int(relation) }
  }

  if tab != @tab { (@tab, @selected) = (tab, 0) }
}

fn heading(station: Flock, id: Id) {
  animal = station.animals[id]
  was = if animal.former_tags.is_empty() { "" } else { " (was {animal.former_tags_text()})" }
  ui.text(animal.tag + was, style: widgets.heading)

  var facts: List<Text> = [animal.sex.name]
  facts.push(animal.born.map(year => "born {year}") else "birth year unknown")
  if not animal.paddock.is_empty() { facts.push(animal.paddock) }
  facts.push(if animal.status is :unlisted { "only named as a parent" } else { animal.status.name })
  facts.push("inbreeding {chance.text(station.kinship.inbreeding[id])}")
  ui.label(facts.join(" · "))
}
