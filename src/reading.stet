// Reads the two files' GEDCOM records as people and families, and follows the links between them.
import ./adoptions
import ./dates
import ./gedcom { Node, Record }
import ./kinds { closer }
import ./names { Names }
import ./stated { StatedFamily }
import ./trees { BrokenLink, Family, Marriage, Parent, Person, Role, Sex, Side, Trees, spans_of }

pub fn read_trees(take file_names: [Text; 2], first: [Record], second: [Record]) -> Trees {
  claim result.people.size == people_in(first) + people_in(second)
  claim result.first_file_size() == people_in(first) and result.is_in_file_order()

  var reader = Reader {}
  reader.add_file(:first, first)
  reader.add_file(:second, second)
  for edit family in reader.families { family.separate_roles() }
  families = adoptions.decide(take reader.families, reader.people)
  var trees = Trees {
    file_names,
    people: take reader.people,
    families,
    other_records: take reader.other_records,
    broken_links: take reader.broken_links,
  }

  for at, family in trees.families { note_relatives(edit trees.people, at, family) }
  trees
}

pub spec fn people_in(records: [Record]) -> Int {
  records.count(record => record.node.tag == "INDI")
}

// What has been read so far.
data Reader {
  people: List<Person> = [],
  families: List<StatedFamily> = [],
  other_records: List<(Side, Record)> = [],
  broken_links: List<BrokenLink> = [],
}

// The positions of one file's records, by their ids.
data Positions { people: Map<Text, Size> = Map(), families: Map<Text, Size> = Map() }

fn Reader.add_file(edit self, side: Side, records: [Record]) {
  claim @people.size == old @people.size + people_in(records)
  claim every at, person in @people {
    person.side == if at < old @people.size { (old @people)[at].side } else { side }
  }

  var positions = Positions {}
  var people = List<(Size, read Record)>()
  var families = List<(Size, read Record)>()
  for record in records {
    match record.node.tag {
      "INDI" => {
        positions.people[record.id] = @people.size
        people.push((@people.size, record))
        @people.push(read_person(side, record))
      }
      "FAM" => {
        positions.families[record.id] = @families.size
        families.push((@families.size, record))
        facts = record.node.children.filter(line => not is_link(line, ["HUSB", "WIFE", "CHIL"]))
        @families.push(StatedFamily { side, id: record.id, facts })
      }
      else => @other_records.push((side, record))
    }
  }

  // A link should be written at both of its ends, but either one is enough.
  for (family, record) in families {
    for line in record.node.children {
      if not is_link(line, ["HUSB", "WIFE", "CHIL"]) { continue }
      person = @follow(side, record, line, positions.people) else continue
      match line.tag {
        "CHIL" => @families[family].add_child(person, line)
        else => @families[family].add_partner(
          person,
          if line.tag == "WIFE" { :wife } else { :husband },
          line,
        )
      }
    }
  }

  for (person, record) in people { @add_own_links(person, record, positions) }
}

fn Reader.add_own_links(edit self, person: Size, record: Record, positions: Positions) {
  side = @people[person].side
  for line in record.node.children {
    if is_link(line, ["FAMC", "FAMS"]) {
      at = @follow(side, record, line, positions.families) else continue
      role: Role = if @people[person].sex is :female { :wife } else { :husband }
      edit family = @families[at]
      if line.tag == "FAMC" {
        family.add_child(person, line)
      } else {
        family.add_partner(person, role, line)
      }
    } else if line.tag == "ADOP" {
      link = line.children.first_where(part => is_link(part, ["FAMC"])) else continue
      at = @follow(side, record, link, positions.families) else continue
      @families[at].add_adoption(person, link)
    }
  }
}

fn is_link(line: Node, tags: [Str]) -> Bool { tags.has(line.tag) and line.target() is not none }

// Returns the position that a link leads to, or notes that the link is broken.
fn Reader.follow(
  edit self,
  side: Side,
  record: Record,
  link: Node,
  positions: Map<Text, Size>,
) -> Size? {
  target = try link.target()
  if positions.get(target) is some(at) { return at }

  // @VOID@ is how GEDCOM 7 says that someone is unknown.
  if target != "VOID" {
    @broken_links.push(BrokenLink { side, from: record.id, to: target })
  }

  none
}

fn read_person(side: Side, record: Record) -> Person {
  facts = record.node.children.filter(line => not is_link(line, ["FAMC", "FAMS"]))
  sex: Sex = match (record.node.value_of("SEX") else "").upper_ascii() {
    "F" | "FEMALE" => :female
    "M" | "MALE" => :male
    else => :unknown
  }

  Person {
    side,
    id: record.id,
    names: Names.of(facts),
    sex,
    births: spans_of(facts, "BIRT"),
    deaths: spans_of(facts, "DEAT"),
    has_childhood_death: facts.any(fact => {
      fact.tag == "DEAT" and dates.is_childhood_age(fact.value_of("AGE") else "")
    }),
    facts,
  }
}

spec fn has_same_sides(people: [Person], before: [Person]) -> Bool {
  people.size == before.size and every at, person in people { person.side == before[at].side }
}

fn note_relatives(edit people: [Person], at: Size, family: Family) {
  claim has_same_sides(people, old people)

  for child in family.children { people[child.person].childhood_families.push(at) }
  for partner in family.partners {
    for other in family.partners {
      if other.person != partner.person {
        people[partner.person].partners.push_unique(other.person)
        people[partner.person].marriages.push(Marriage {
          partner: other.person,
          weddings: spans_of(family.facts, "MARR"),
          divorces: spans_of(family.facts, "DIV"),
          has_children: not family.children.is_empty(),
        })
      }
    }

    for child in family.children {
      kind = child.kind_to(partner.role)
      edit parents = people[child.person].parents
      if edit parents.first_where(each => each.person == partner.person) is some(known) {
        known.kind = closer(known.kind, kind)
      } else {
        parents.push(Parent { person: partner.person, kind })
        people[partner.person].children.push(child.person)
      }
    }
  }
}
