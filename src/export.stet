// Writes the combined tree as GEDCOM. A joined record has the lines of both of its originals, and
// each name and event cites the file or files that it came from. What the family has settled comes
// before those, and cites the answers file.
import ./gedcom { Node, Record, pointer }
import ./households { Household }
import ./kinds { Kind }
import ./labels
import ./pairing { Pairing }
import ./renaming { Renaming, family_id, person_id }
import ./reunion { Reunion }
import ./settled { Settled, parents_of }
import ./sourced
import ./stated { adopts, own_child_mark }
import ./trees { Child, Event, Role, Side, Trees }

data Export {
  trees: read Trees,
  pairing: read Pairing,
  households: [Household],
  settled: read Settled,
  renaming: Renaming,
}

pub fn write(reunion: Reunion) -> Text {
  export = Export {
    trees: reunion.trees,
    pairing: reunion.pairing,
    households: reunion.households,
    settled: reunion.settled,
    renaming: Renaming.of(reunion),
  }

  var records: List<Record> = [header()]
  records.append(export.people())
  records.append(export.families())
  records.append(export.other_records())
  records.append(export.sources())
  records.push(new_record("U1", "SUBM", [line("NAME", "The family")]))
  gedcom.write(records)
}

fn Export.people(self) -> List<Record> {
  links = @links_to_families()
  var records = List<Record>()
  for at in 0..@trees.people.size {
    if @pairing.identity(at) == at { records.push(@person(at, links[at])) }
  }

  records
}

fn Export.families(self) -> List<Record> {
  List.filled_by(@households.size, at => @family(family_id(at), @households[at]))
}

fn Export.other_records(self) -> List<Record> {
  @trees.other_records.map(((side, record)) => Record {
    id: if record.id.is_empty() { "" } else { @renaming.new_id(side, record.id) },
    node: @renaming.renamed(side, record.node),
  })
}

// Returns a source for each file that the combined tree cites.
fn Export.sources(self) -> List<Record> {
  var records = Side.all.map(side => source(source_id(side), @trees.file_name(side)))
  if not @settled.values.is_empty() { records.push(source(answers_id, @settled.file_name)) }
  records
}

fn source(id: Str, title: Str) -> Record { new_record(id, "SOUR", [line("TITL", title)]) }

const answers_id = "S3"

fn source_id(side: Side) -> Text { "S{Int(side) + 1}" }

fn line(tag: Str, value: Str) -> Node { Node { tag, value } }

fn new_record(id: Str, tag: Str, take children: List<Node>) -> Record {
  Record { id, node: Node { tag, children } }
}

fn header() -> Record {
  format = Node { tag: "GEDC", children: [line("VERS", "5.5.1"), line("FORM", "LINEAGE-LINKED")] }
  new_record("", "HEAD", [
    line("SOUR", "COUSINS"),
    pointer("SUBM", "U1"),
    format,
    line("CHAR", "UTF-8"),
  ])
}

// One of the records that a combined one is made from.
data Original { side: Side, id: Str, facts: [Node] }

fn Export.facts(self, originals: [Original]) -> List<Node> {
  var by_side = [List<Node>(), List<Node>()]
  for original in originals {
    for fact in original.facts {
      if gedcom.is_bookkeeping(fact) { continue }
      kept = @renaming.renamed_fact(original.side, original.id, fact)
      by_side[Int(original.side)].push(kept)
    }
  }

  var facts = List<Node>()
  for each in sourced.merge(by_side[0], by_side[1]) {
    var fact = copy each.value
    if fact.tag == "NAME" or fact.children.any(part => part.tag is "DATE" | "PLAC") {
      for side in each.sides() { fact.children.push(pointer("SOUR", source_id(side))) }
    }

    facts.push(fact)
  }

  facts + originals.map(original => pointer("SOUR", source_id(original.side), [
    line("PAGE", original.id),
  ]))
}

// Other programs prefer the first of several names or events, so the settled one goes there.
fn put_first(edit facts: List<Node>, take fact: Node) {
  fact.children.push(pointer("SOUR", answers_id))
  facts.insert(facts.find_where(each => each.tag == fact.tag) else facts.size, fact)
}

fn put_date_first(edit facts: List<Node>, event: Event, settled: Text?) {
  date = settled else return
  put_first(edit facts, Node { tag: event.tag, children: [line("DATE", date)] })
}

fn Export.person(self, at: Size, links: [Node]) -> Record {
  records = @pairing.records(at)
  var facts = @facts(records.map(each => {
    person = @trees.people[each]
    Original { side: person.side, id: person.id, facts: person.facts }
  }))

  @put_answers_first(at, edit facts)
  @keep_one_sex(records, edit facts)

  // There's a note for each settled link, and only an answer can overrule an adoption.
  link_notes = @link_notes(at)
  if not link_notes.is_empty() { @unlink_overruled_adoptions(at, edit facts) }
  new_record(person_id(at), "INDI", facts + link_notes + links)
}

fn Export.put_answers_first(self, person: Size, edit facts: List<Node>) {
  if @settled.name(person) is some(name) { put_first(edit facts, line("NAME", name)) }
  for event in [Event.birth, Event.death] {
    put_date_first(edit facts, event, @settled.life_date(person, event))
  }
}

// GEDCOM allows one SEX line. If the records disagree, it says U, and a note says what each had.
fn Export.keep_one_sex(self, records: [Size], edit facts: List<Node>) {
  if facts.count(fact => fact.tag == "SEX") <= 1 { return }

  var sexes = records.map(each => @trees.people[each].sex).filter(sex => sex is not :unknown)
  sexes.dedup()
  letter = match sexes {
    [:female] => "F"
    [:male] => "M"
    else => "U"
  }

  notes = facts.filter(fact => fact.tag == "SEX").flat_map(fact => fact.children)
  facts.retain(fact => fact.tag != "SEX")
  facts.push(Node { tag: "SEX", value: letter, children: notes })

  if sexes.size == 2 {
    accounts = Side.all.map(side => "{sexes[Int(side)].name} in {@trees.file_name(side)}")
    facts.push(line("NOTE", "Sex: {accounts.join(", ")}"))
  }
}

// An adoption that points to a family is read as a link, which could undo the family's answer, or
// change one of the child's other links.
fn Export.unlink_overruled_adoptions(self, child: Size, edit facts: List<Node>) {
  for edit fact in facts {
    if fact.tag != "ADOP" { continue }
    fact.children = fact.children.flat_map(part => {
      if part.tag == "FAMC" and @is_overruled(child, part) {
        part.children.flat_map(each => if each.tag == "ADOP" { each.children } else { [each] })
      } else {
        [part]
      }
    })
  }
}

fn Export.is_overruled(self, child: Size, link: Node) -> Bool {
  household = @households[@renaming.household_of(link) else return false]
  entry = household.children.first_where(each => each.person == child) else return true
  household.partners.any(
    each => adopts(link, each.role) and entry.kind_to(each.role) is not :adopted
  )
}

// Returns a note for each of the child's settled links, which says what each file had.
fn Export.link_notes(self, child: Size) -> List<Node> {
  var notes = List<Node>()
  for parent in parents_of(@trees, @pairing, child) {
    word = @settled.values.get(:link(child, parent)) else continue
    accounts = Side.all.map(side => {
      stated = @pairing.records(child)
        .filter(record => @trees.people[record].side == side)
        .flat_map(record => @trees.people[record].parents)
        .first_where(each => @pairing.identity(each.person) == parent)?.kind

      "{stated?.noun else "no link"} in {@trees.file_name(side)}"
    })

    link = "Link to {labels.name_of(@trees.people[parent])}"
    notes.push(
      line("NOTE", "{link}: {accounts.join(", ")}, settled as {word} in {@settled.file_name}")
    )
  }

  notes
}

fn Export.family(self, id: Str, household: Household) -> Record {
  var lines =
    household.partners.map(partner => pointer(partner.role.tag, person_id(partner.person)))
  for child in household.children {
    kinds = kind_lines(household, child, @adoptions(child.person, id))
    lines.push(pointer("CHIL", person_id(child.person), kinds))
  }

  var facts = @facts(household.records.map(each => {
    family = @trees.families[each]
    Original { side: family.side, id: family.id, facts: family.facts }
  }))

  for event in [Event.marriage, Event.divorce] {
    put_date_first(edit facts, event, @settled.family_date(household, event))
  }

  new_record(id, "FAM", lines + facts)
}

// Returns the links from the child's ADOP events to the family that has this new id.
fn Export.adoptions(self, child: Size, family: Str) -> List<Node> {
  @pairing.records(child).flat_map(record => {
    person = @trees.people[record]
    person.facts
      .flat_map(fact => if fact.tag == "ADOP" { fact.children } else { [] })
      .filter(link => {
        link.tag == "FAMC"
          and link.target() is some(id)
          and @renaming.new_id(person.side, id) == family
      })
  })
}

// Says what the child is to each parent, unless a PEDI line would be read back as the same.
fn kind_lines(household: Household, child: Child, adoptions: [Node]) -> List<Node> {
  if common_kind(household, child) is some(kind)
      and adoptions.all(link => kind is :adopted and Role.all.all(role => adopts(link, role))) {
    return []
  }

  var lines = List<Node>()
  for partner in household.partners {
    kind = child.kind_to(partner.role)
    if kind is not :unstated { lines.push(line(partner.role.kind_tag, kind.name)) }
  }

  // Without this, a birth mother from the other file would make her own child her stepchild.
  kinds = household.partners.map(partner => child.kind_to(partner.role))
  if kinds.has(:unstated) and (kinds.has(:adopted) or not adoptions.is_empty()) {
    lines.push(own_child_mark)
  }

  lines
}

// Returns what the child is to the parents, if it's the same for both.
fn common_kind(household: Household, child: Child) -> Kind? {
  kinds = household.partners.map(partner => child.kind_to(partner.role))
  kind = kinds.first() else return child.kind_to_unknown_parents
  if kinds.all(each => each == kind) { kind } else { none }
}

// Returns the FAMS and FAMC lines of each person's record.
fn Export.links_to_families(self) -> List<List<Node>> {
  var links = List.filled(@trees.people.size, List<Node>())
  for at, household in @households {
    id = family_id(at)
    for partner in household.partners {
      links[partner.person].push(pointer("FAMS", id, @link_details(household, partner.person)))
    }

    for child in household.children {
      details = pedigree(household, child) + @link_details(household, child.person)
      links[child.person].push(pointer("FAMC", id, details))
    }

    // If an answer took a child out of this family, the notes on that link go on their own record.
    for child in household.records.flat_map(record => @trees.families[record].children) {
      person = @pairing.identity(child.person)
      if household.has_child(person) { continue }
      for detail in @link_details(household, person) { links[person].push_unique(detail) }
    }
  }

  links
}

fn pedigree(household: Household, child: Child) -> List<Node> {
  if common_kind(household, child) is some(kind) and kind is not :unstated {
    [line(if kind is :disproven { "STAT" } else { "PEDI" }, kind.name)]
  } else {
    []
  }
}

// Returns the notes and citations that either file has on this person's link to the family.
fn Export.link_details(self, household: Household, person: Size) -> List<Node> {
  var details = List<Node>()
  for record in household.records {
    family = @trees.families[record]
    found = family.partners.flat_map(each => if @pairing.identity(each.person) == person {
      each.details
    } else {
      []
    })
      + family.children.flat_map(each => if @pairing.identity(each.person) == person {
        each.details
      } else {
        []
      })

    for detail in found { details.push_unique(@renaming.renamed(family.side, detail)) }
  }

  details
}
