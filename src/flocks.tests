// Flocks for other tests to use.
import ./flock { Flock }
import ./pedigree { Id }

pub const header = "tag,former_tags,sex,born,sire,dam,paddock,status\n"

pub fn of(rows: [Str]) -> Flock { Flock.read(header + rows.join("\n")) }

pub fn id(station: Flock, tag: Str) -> Id { station.with_tag(tag) else panic("there's no {tag}") }

pub fn tags(station: Flock, ids: [Id]) -> List<Text> { ids.map(each => station.animals[each].tag) }
