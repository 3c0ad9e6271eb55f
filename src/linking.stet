// Makes a Flock from its rows, by finding the parents that each one names. It's a part of that
// module since it sets a Flock's private fields.
part of flock

// Records while they're being linked. Animals are numbered by their rows, and not yet by Id.
type Linker {
  animals: List<Animal> = [],
  parents: List<Parents> = [],
  tags: Tags = Tags.new(),
  problems: List<Problem> = [],
}
  claim @parents.size == @animals.size
  claim every tag: Text {
    if @tags.owner(tag) is some(number) {
      number < @animals.size and has_worn(@animals[number], tag)
    }
  }
  claim if @problems.is_empty() {
    every number, animal in @animals {
      every tag in all_tags(animal) { @tags.owner(tag) == some(number) }
    }
  }

// Fails with `Invalid` if the rows disagree with each other.
fn link(rows: [Row]) -> Flock {
  claim if succeeds { result.is_made_of(rows) }
  claim if succeeds {
    every row in rows {
      hides_no_parent(rows, row.sire) and hides_no_parent(rows, row.dam)
    }
  }

  var linker = Linker {}
  for number, row in rows {
    invariant linker.animals.size == number

    linker.add(row.animal)
  }

  // This comes after all the tags are known, since a parent's row may follow its lamb's.
  numbered = numbered_tags(rows)
  for number, row in rows {
    invariant every at, each in rows { linker.animals[at] == each.animal }
    invariant if linker.problems.is_empty() {
      every done in 0..number {
        are_named(linker.animals, linker.parents[done], rows[done])
          and are_possible(linker.animals, rows[done].animal, linker.parents[done])
      }
    }

    invariant if linker.problems.is_empty() {
      every done in 0..number {
        hides_no_parent(rows, rows[done].sire) and hides_no_parent(rows, rows[done].dam)
      }
    }

    invariant every at in rows.size..linker.animals.size {
      linker.animals[at].status is :unlisted and linker.parents[at] == Parents {}
    }

    linker.parents[number] = Parents {
      sire: linker.find_parent(row.animal, :sire, row.sire, numbered),
      dam: linker.find_parent(row.animal, :dam, row.dam, numbered),
    }
  }

  order = parents_first(linker.parents) catch graph.Cycle(cycle) {
    linker.report_cycle(cycle)
    []
  }

  if not linker.problems.is_empty() {
    fail Invalid { problems: linker.problems.sorted_by(each => each.line) }
  }

  linker.into_flock(order, rows.size)
}

fn Linker.add(edit self, animal: Animal) {
  claim @problems.size >= old @problems.size
  claim @animals == old @animals + [animal] and @parents == old @parents + [Parents {}]

  spec before = self
  for at, tag in [animal.tag] + animal.former_tags {
    invariant every other: Text {
      if before.tags.owner(other) is some(number) {
        @tags.owner(other) == some(number)
      } else {
        if @tags.owner(other) is some(number) {
          number == @animals.size and has_worn(animal, other)
        }
      }
    }

    invariant if @problems.is_empty() {
      every done in 0..at { @tags.owner(all_tags(animal)[done]) == some(@animals.size) }
    }

    @tags.add(tag, @animals.size) catch taken {
      message = "the tag {tag} also belongs to the animal on line {@animals[taken.owner].line}"
      @problems.push(Problem { line: animal.line, message })
    }
  }

  @animals.push(animal)
  @parents.push(Parents {})
}

// A parent with no row, such as another stud's ram, is added, since its lambs are still related.
// One that may stand for other animals is refused, since it would hide their lambs.
fn Linker.find_parent(
  edit self,
  lamb: Animal,
  role: Role,
  written: Text?,
  numbered: Map<Text, Text>,
) -> Size? {
  claim if result is not none { is_named(@animals, result, written) }
  claim if @problems.is_empty() {
    (old @problems).is_empty() and is_named(@animals, result, written)
  }

  claim if @problems.is_empty() and result is some(number) {
    can_have(@animals[number], role, lamb)
  }

  claim if written is some(tag)
      and result is some(number)
      and @animals[number].status is :unlisted {
    not tags.lists_several(tag)
      and not (tags.as_number(tag) is some(digits) and numbered.has(digits))
  }

  claim (old @animals).is_prefix_of(@animals) and (old @parents).is_prefix_of(@parents)
  claim every at in old @animals.size..@animals.size {
    @animals[at].status is :unlisted and @parents[at] == Parents {}
  }

  tag = try written

  // An unlisted owner doesn't excuse a tag, since "R1 R2" is the same tag as those on two lines.
  owner = @tags.owner(tag)
  has_row = owner is some(number) and @animals[number].status is not :unlisted
  if not has_row and doubt_about(tag, numbered) is some(doubt) {
    @report(lamb, "the {role.name} {doubt}")
    return none
  }

  number = owner else {
    @add(Animal {
      tag,
      sex: if role is :sire { :ram } else { :ewe },
      status: :unlisted,
      line: lamb.line,
    })

    return @animals.size - 1
  }

  parent = @animals[number]
  if (parent.sex is :ewe) != (role is :dam) {
    @report(lamb, "the {role.name} {tag} is a {parent.sex.name} on line {parent.line}")
  }

  if parent.born is some(year) and lamb.born is some(lamb_year) and year > lamb_year {
    @report(lamb, "{lamb.tag} was born in {lamb_year}, before its {role.name} {tag} in {year}")
  }

  number
}

// Gives each animal its place in `order` as its Id.
fn Linker.into_flock(take self, order: [Size], row_count: Size) -> Flock {
  proved require @problems.is_empty() and is_ordering(order, @animals.size)
  proved require every number, parents in @parents {
    are_possible(@animals, @animals[number], parents)
  }

  claim result.listed.size == @animals.size and result.unlisted_count == @animals.size - row_count
  claim every number, id in result.listed {
    result.animals[id] == @animals[number]
      and is_renumbered(result.kinship.pedigree.parents[id], @parents[number], result.listed)
  }

  // All the Ids come first, so that `family.add` would notice a parent that's after its lamb.
  var ids = List<Id>.filled(order.size, 0)
  for id, number in order {
    invariant every earlier in 0..id { ids[order[earlier]] == earlier }

    ids[number] = id
  }

  prove every number, id in ids { id < order.size and order[id] == number }

  var family = Pedigree.new()
  for id, number in order {
    invariant family.parents.size == id
    invariant every done in 0..id {
      is_renumbered(family.parents[done], @parents[order[done]], ids)
    }

    parents = @parents[number]
    family.add(Parents {
      sire: parents.sire.map(sire => ids[sire]),
      dam: parents.dam.map(dam => ids[dam]),
    })
  }

  Flock {
    animals: order.map(number => @animals[number]),
    kinship: Kinship(family),
    unlisted_count: ids.size - row_count,
    listed: Frozen.of(ids),
    tags: @tags,
  }
}

spec fn is_renumbered(by_id: Parents, by_number: Parents, ids: [Id]) -> Bool {
  is_id_of(by_id.sire, by_number.sire, ids) and is_id_of(by_id.dam, by_number.dam, ids)
}

spec fn is_id_of(id: Id?, number: Size?, ids: [Id]) -> Bool {
  if number is some(at) { at < ids.size and id == some(ids[at]) } else { id is none }
}

fn Linker.report_cycle(edit self, cycle: graph.Cycle) {
  claim not @problems.is_empty()

  first = @animals[cycle.nodes[0]]
  line = cycle.nodes.map(number => @animals[number].tag) + [first.tag]
  @report(first, "{first.tag} is its own ancestor: {line.join(", lamb of ")}")
}

fn Linker.report(edit self, animal: Animal, take message: Text) {
  @problems.push(Problem { line: animal.line, message })
}
