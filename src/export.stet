// Writes the combined tree as GEDCOM. A joined record has the lines of both of its originals, and
// each name and event cites the file or files that it came from. What the family has settled comes
// before those, and cites the answers file.
import ./gedcom { Node, Record, pointer }
import ./households { Household }
import ./kinds { Kind }
import ./labels
import ./pairing { Pairing }
import ./settled { Settled, parents_of }
import ./sourced
import ./stated { adopts, own_child_mark }
import ./trees { Child, Event, Role, Side, Trees }

// `new_ids` says what each of the files' people and families is called in the combined tree.
// `swapped` has the families whose partners are in the opposite places there.
data Export {
  trees: read Trees,
  pairing: read Pairing,
  households: [Household],
  settled: read Settled,
  new_ids: Map<(Side, Text), Text>,
  swapped: Set<(Side, Text)>,
}

pub fn write(
  trees: Trees,
  pairing: Pairing,
  households: [Household],
  settled: Settled = Settled {},
) -> Text {
  var new_ids = Map<(Side, Text), Text>(), swapped = Set<(Side, Text)>()
  for at, person in trees.people {
    new_ids[(person.side, person.id)] = person_id(pairing.identity(at))
  }

  for at, household in households {
    for record in household.records {
      family = trees.families[record]
      new_ids[(family.side, family.id)] = family_id(at)
      if family.partners.any(
        each => household.role_of(pairing.identity(each.person)) != each.role
      ) {
        swapped.add((family.side, family.id))
      }
    }
  }

  export = Export { trees, pairing, households, settled, new_ids, swapped }
  var links = List.filled(trees.people.size, List<Node>()), families = List<Record>()
  for at, household in households {
    families.push(export.family(family_id(at), household))
    for partner in household.partners {
      links[partner.person].push(
        pointer("FAMS", family_id(at), export.link_details(household, partner.person))
      )
    }

    for child in household.children {
      details = pedigree(household, child) + export.link_details(household, child.person)
      links[child.person].push(pointer("FAMC", family_id(at), details))
    }

    // If an answer took a child out of this family, the notes on that link go on their own record.
    for child in household.records.flat_map(record => trees.families[record].children) {
      person = pairing.identity(child.person)
      if household.has_child(person) { continue }
      for detail in export.link_details(household, person) { links[person].push_unique(detail) }
    }
  }

  var records: List<Record> = [header()]
  for at in 0..trees.people.size {
    if pairing.identity(at) == at { records.push(export.person(at, links[at])) }
  }

  records.append(families)
  for (side, record) in trees.other_records {
    id = if record.id.is_empty() { "" } else { export.new_id(side, record.id) }
    records.push(Record { id, node: export.renamed(side, record.node) })
  }

  for side in Side.all {
    records.push(new_record(source_id(side), "SOUR", [line("TITL", trees.file_name(side))]))
  }

  if not settled.values.is_empty() {
    records.push(new_record(answers_id, "SOUR", [line("TITL", settled.file_name)]))
  }

  records.push(new_record("U1", "SUBM", [line("NAME", "The family")]))
  gedcom.write(records)
}

const answers_id = "S3"

fn person_id(at: Size) -> Text { "I{at + 1}" }
fn family_id(at: Size) -> Text { "F{at + 1}" }

fn Export.household_called(self, id: Str) -> read Household? {
  @households.get((try (try id.strip_prefix("F")).to_int()) - 1)
}

fn source_id(side: Side) -> Text { "S{Int(side) + 1}" }

// Other records, such as notes and sources, get a letter that keeps the two files' ids apart.
fn Export.new_id(self, side: Side, id: Str) -> Text {
  @new_ids.get((side, "{id}")) else if side is :first { "A{id}" } else { "B{id}" }
}

fn Export.renamed(self, side: Side, node: Node) -> Node {
  is_swapped = node.target() is some(family) and @swapped.has((side, "{family}"))
  Node {
    tag: node.tag,
    value: if node.target() is some(id) and id != "VOID" {
      "@{@new_id(side, id)}@"
    } else {
      node.value
    },
    children: node.children.map(child => {
      var part = @renamed(side, child)
      if is_swapped and part.tag == "ADOP" { part.value = other_place(part.value) }
      part
    }),
  }
}

// Turns HUSB into WIFE and WIFE into HUSB, and leaves any other word alone.
fn other_place(word: Str) -> Text {
  role = Role.all.first_where(each => each.tag == word.trim().upper_ascii()) else return word
  role.opposite().tag
}

fn line(tag: Str, value: Str) -> Node { Node { tag, value } }

fn new_record(id: Str, tag: Str, take children: List<Node>) -> Record {
  Record { id, node: Node { tag, children } }
}

fn header() -> Record {
  format = Node { tag: "GEDC", children: [line("VERS", "5.5.1"), line("FORM", "LINEAGE-LINKED")] }
  new_record("", "HEAD", [
    line("SOUR", "COUSINS"),
    pointer("SUBM", "U1"),
    format,
    line("CHAR", "UTF-8"),
  ])
}

// One of the records that a combined one is made from.
data Original { side: Side, id: Str, facts: [Node] }

fn Export.facts(self, originals: [Original]) -> List<Node> {
  var by_side = [List<Node>(), List<Node>()]
  for original in originals {
    for fact in original.facts {
      if gedcom.is_bookkeeping(fact) { continue }
      var kept = @renamed(original.side, fact)

      // A family's event may give the husband's age and the wife's.
      if @swapped.has((original.side, "{original.id}")) {
        for edit part in kept.children { part.tag = other_place(part.tag) }
      }

      by_side[Int(original.side)].push(kept)
    }
  }

  var facts = List<Node>()
  for each in sourced.merge(by_side[0], by_side[1]) {
    var fact = copy each.value
    if fact.tag == "NAME" or fact.children.any(part => part.tag is "DATE" | "PLAC") {
      for side in each.sides() { fact.children.push(pointer("SOUR", source_id(side))) }
    }

    facts.push(fact)
  }

  facts + originals.map(original => pointer("SOUR", source_id(original.side), [
    line("PAGE", original.id),
  ]))
}

// Other programs prefer the first of several names or events, so the settled one goes there.
fn put_first(edit facts: List<Node>, take fact: Node) {
  fact.children.push(pointer("SOUR", answers_id))
  facts.insert(facts.find_where(each => each.tag == fact.tag) else facts.size, fact)
}

fn put_date_first(edit facts: List<Node>, event: Event, settled: Text?) {
  date = settled else return
  put_first(edit facts, Node { tag: event.tag, children: [line("DATE", date)] })
}

fn Export.person(self, at: Size, links: [Node]) -> Record {
  records = @pairing.records(at)
  var facts = @facts(records.map(each => {
    person = @trees.people[each]
    Original { side: person.side, id: person.id, facts: person.facts }
  }))

  if @settled.name(at) is some(name) { put_first(edit facts, line("NAME", name)) }
  for event in [Event.birth, Event.death] {
    put_date_first(edit facts, event, @settled.life_date(at, event))
  }

  // GEDCOM allows one SEX line.
  if facts.count(fact => fact.tag == "SEX") > 1 {
    var stated = records.map(each => @trees.people[each].sex).filter(sex => sex is not :unknown)
    stated.dedup()
    letter = match stated {
      [:female] => "F"
      [:male] => "M"
      else => "U"
    }

    notes = facts.filter(fact => fact.tag == "SEX").flat_map(fact => fact.children)
    facts.retain(fact => fact.tag != "SEX")
    facts.push(Node { tag: "SEX", value: letter, children: notes })

    if stated is [first, second] {
      facts.push(
        line(
          "NOTE",
          "Sex: {first.name} in {@trees.file_name(:first)}, {second.name} in {@trees.file_name(:second)}",
        )
      )
    }
  }

  link_notes = @link_notes(at)
  for edit fact in facts {
    if fact.tag == "ADOP" and not link_notes.is_empty() { @unlink_if_overruled(at, edit fact) }
  }

  new_record(person_id(at), "INDI", facts + link_notes + links)
}

// An adoption that points to a family is read as a link, which could undo the family's answer, or
// change one of the child's other links.
fn Export.unlink_if_overruled(self, child: Size, edit adoption: Node) {
  adoption.children = adoption.children.flat_map(part => {
    if part.tag == "FAMC" and @is_overruled(child, part) {
      part.children.flat_map(each => if each.tag == "ADOP" { each.children } else { [each] })
    } else {
      [part]
    }
  })
}

fn Export.is_overruled(self, child: Size, link: Node) -> Bool {
  household = @household_called(link.target() else "") else return false
  entry = household.children.first_where(each => each.person == child) else return true
  household.partners.any(
    each => adopts(link, each.role) and entry.kind_to(each.role) is not :adopted
  )
}

// Returns a note for each of the child's settled links, which says what each file had.
fn Export.link_notes(self, child: Size) -> List<Node> {
  var notes = List<Node>()
  for parent in parents_of(@trees, @pairing, child) {
    word = @settled.values.get(:link(child, parent)) else continue
    accounts = Side.all.map(side => {
      stated = @pairing.records(child)
        .filter(record => @trees.people[record].side == side)
        .flat_map(record => @trees.people[record].parents)
        .first_where(each => @pairing.identity(each.person) == parent)?.kind

      "{stated?.noun else "no link"} in {@trees.file_name(side)}"
    })

    link = "Link to {labels.name_of(@trees.people[parent])}"
    notes.push(
      line("NOTE", "{link}: {accounts.join(", ")}, settled as {word} in {@settled.file_name}")
    )
  }

  notes
}

fn Export.family(self, id: Str, household: Household) -> Record {
  var lines =
    household.partners.map(partner => pointer(partner.role.tag, person_id(partner.person)))
  for child in household.children {
    kinds = kind_lines(household, child, @adoptions(child.person, id))
    lines.push(pointer("CHIL", person_id(child.person), kinds))
  }

  var facts = @facts(household.records.map(each => {
    family = @trees.families[each]
    Original { side: family.side, id: family.id, facts: family.facts }
  }))

  for event in [Event.marriage, Event.divorce] {
    put_date_first(edit facts, event, @settled.family_date(household, event))
  }

  new_record(id, "FAM", lines + facts)
}

// Returns the links from the child's ADOP events to the family that has this new id.
fn Export.adoptions(self, child: Size, family: Str) -> List<Node> {
  @pairing.records(child).flat_map(record => {
    person = @trees.people[record]
    person.facts
      .flat_map(fact => if fact.tag == "ADOP" { fact.children } else { [] })
      .filter(link => {
        link.tag == "FAMC" and link.target() is some(id) and @new_id(person.side, id) == family
      })
  })
}

// Says what the child is to each parent, unless a PEDI line would be read back as the same.
fn kind_lines(household: Household, child: Child, adoptions: [Node]) -> List<Node> {
  if common_kind(household, child) is some(kind)
      and adoptions.all(link => kind is :adopted and Role.all.all(role => adopts(link, role))) {
    return []
  }

  var lines = List<Node>()
  for partner in household.partners {
    kind = child.kind_to(partner.role)
    if kind is not :unstated { lines.push(line(partner.role.kind_tag, kind.name)) }
  }

  // Without this, a birth mother from the other file would make her own child her stepchild.
  kinds = household.partners.map(partner => child.kind_to(partner.role))
  if kinds.has(:unstated) and (kinds.has(:adopted) or not adoptions.is_empty()) {
    lines.push(own_child_mark)
  }

  lines
}

// Returns what the child is to the parents, if it's the same for both.
fn common_kind(household: Household, child: Child) -> Kind? {
  kinds = household.partners.map(partner => child.kind_to(partner.role))
  kind = kinds.first() else return child.kind_to_unknown_parents
  if kinds.all(each => each == kind) { kind } else { none }
}

fn pedigree(household: Household, child: Child) -> List<Node> {
  if common_kind(household, child) is some(kind) and kind is not :unstated {
    [line(if kind is :disproven { "STAT" } else { "PEDI" }, kind.name)]
  } else {
    []
  }
}

// Returns the notes and citations that either file has on this person's link to the family.
fn Export.link_details(self, household: Household, person: Size) -> List<Node> {
  var details = List<Node>()
  for record in household.records {
    family = @trees.families[record]
    found = family.partners.flat_map(each => if @pairing.identity(each.person) == person {
      each.details
    } else {
      []
    })
      + family.children.flat_map(each => if @pairing.identity(each.person) == person {
        each.details
      } else {
        []
      })

    for detail in found { details.push_unique(@renamed(family.side, detail)) }
  }

  details
}
