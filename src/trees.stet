// The people and families of both files, as each file has them. A person or a family is known by
// its position here, so the same Size never means different things in the two files.
import ./dates { Span }
import ./gedcom { Node, Record }
import ./kinds { Kind, better_informed, closer, closest, farthest }
import ./names { Names }

pub type Side = first | second
pub type Sex = female | male | unknown

// GEDCOM's two places in a couple, which say nothing about anyone's sex.
pub table Role | tag: Str | kind_tag: Str {
  husband      | "HUSB"   | "_FREL"
  wife         | "WIFE"   | "_MREL"
}

pub fn Role.opposite(self) -> Role {
  if self is :husband { :wife } else { :husband }
}

pub type Relation = parent | partner | child | sibling

pub table Event | tag: Str | abbreviation: Str | verb: Str {
  birth         | "BIRT"   | "b."              | "born"
  death         | "DEAT"   | "d."              | "died"
  marriage      | "MARR"   | "m."              | "married"
  divorce       | "DIV"    | "div."            | "divorced"
}

pub data Parent { person: Size, kind: Kind }

// What one family's record says about a couple, whether or not they had a wedding.
pub data Marriage { partner: Size, weddings: List<Span>, divorces: List<Span>, has_children: Bool }

pub data Person {
  side: Side,
  id: Text,
  facts: List<Node>,  // All of the record's lines, apart from its links to families.
  names: Names,
  sex: Sex,
  births: List<Span>,
  deaths: List<Span>,
  has_childhood_death: Bool,  // By its age, whether or not it has a date.
  parents: List<Parent> = [],
  partners: List<Size> = [],
  marriages: List<Marriage> = [],
  children: List<Size> = [],
  childhood_families: List<Size> = [],
}

// `details` are the notes and citations on a link between a person and a family.
pub data Partner { person: Size, role: Role, details: List<Node> = [] }

// The combined tree puts this on a link where one of a couple adopted the other's own child.
pub const own_child_mark = Node { tag: "_OWN", value: "Y" }

pub data Child {
  person: Size,
  couple_kind: Kind = :unstated,
  kinds: [Kind; 2] = [:unstated, :unstated],  // By role.
  is_marked_own: Bool = false,
  details: List<Node> = [],
}

// What a file says about one parent overrides what it says about the couple.
pub fn Child.kind_to(self, role: Role) -> Kind {
  if @kinds[Int(role)] is :unstated { @couple_kind } else { @kinds[Int(role)] }
}

// Returns true if all that puts the child with this one of a couple is the other's adoption.
fn Child.is_only_adopted_by_other(self, role: Role) -> Bool {
  @kinds[Int(role)] is :unstated
    and @kinds[Int(role.opposite())] is :adopted
    and @couple_kind is :unstated | :adopted
    and not @is_marked_own
}

pub data Family {
  side: Side,
  id: Text,
  facts: List<Node>,  // All of the record's lines, apart from its links to people.
  partners: List<Partner> = [],
  children: List<Child> = [],
  has_adoption: Bool = false,  // An ADOP event in a child's record points here.
}

// A link between a person and a family, one of which isn't in the file.
pub data BrokenLink { side: Side, from: Text, to: Text }

pub data Trees {
  file_names: [Text; 2],
  people: List<Person> = [],
  families: List<Family> = [],
  other_records: List<(Side, Record)> = [],
  broken_links: List<BrokenLink> = [],
}

pub fn Trees.file_name(self, side: Side) -> Str { @file_names[Int(side)] }

pub fn Trees.of(take file_names: [Text; 2], first: [Record], second: [Record]) -> Trees {
  claim result.people.size == people_in(first) + people_in(second)
  claim result.first_file_size() == people_in(first) and result.is_in_file_order()

  var trees = Trees { file_names }
  trees.add_file(:first, first)
  trees.add_file(:second, second)
  for edit family in trees.families { family.separate_roles() }
  read_adoptions_by_one(edit trees.families, trees.people)
  for at, family in trees.families { note_relatives(edit trees.people, at, family) }
  trees
}

pub spec fn people_in(records: [Record]) -> Int {
  records.count(record => record.node.tag == "INDI")
}

pub spec fn Trees.first_file_size(self) -> Int { @people.count(person => person.side is :first) }

// A Pairing relies on this, since it tells the files apart by position.
pub spec fn Trees.is_in_file_order(self) -> Bool {
  every at, person in @people { (person.side is :first) == (at < @first_file_size()) }
}

spec fn has_same_sides(people: [Person], before: [Person]) -> Bool {
  people.size == before.size and every at, person in people { person.side == before[at].side }
}

// Siblings include half-siblings, and children of a family whose parents aren't known.
pub fn Trees.relatives(self, at: Size, relation: Relation) -> List<Size> {
  claim every other in result { @is_relative(other, relation, at) }

  person = @people[at]
  match relation {
    :parent => person.parents.map(parent => parent.person)
    :partner => person.partners
    :child => person.children
    :sibling => {
      var found = Set<Size>()
      for family in person.childhood_families {
        for child in @families[family].children { found.add(child.person) }
      }

      for parent in person.parents { found.extend(@people[parent.person].children) }
      found.keys().filter(sibling => sibling != at)
    }
  }
}

// True if `other` is this kind of relative of the person at `at`, in their own file.
pub spec fn Trees.is_relative(self, other: Size, relation: Relation, at: Size) -> Bool {
  person = @people.get(at) else return false
  match relation {
    :parent => any parent in person.parents { parent.person == other }
    :partner => person.partners.has(other)
    :child => person.children.has(other)
    :sibling => other != at and (@share_a_family(person, other) or @share_a_parent(person, other))
  }
}

spec fn Trees.share_a_family(self, person: Person, other: Size) -> Bool {
  any family in person.childhood_families {
    family < @families.size and any child in @families[family].children { child.person == other }
  }
}

spec fn Trees.share_a_parent(self, person: Person, other: Size) -> Bool {
  any parent in person.parents {
    parent.person < @people.size and @people[parent.person].children.has(other)
  }
}

// The positions of one file's records, by their ids.
data Positions { people: Map<Text, Size> = Map(), families: Map<Text, Size> = Map() }

fn Trees.add_file(edit self, side: Side, records: [Record]) {
  claim @people.size == old @people.size + people_in(records)
  claim every at, person in @people {
    person.side == if at < old @people.size { (old @people)[at].side } else { side }
  }

  var positions = Positions {}
  var people = List<(Size, read Record)>()
  var families = List<(Size, read Record)>()
  for record in records {
    match record.node.tag {
      "INDI" => {
        positions.people[record.id] = @people.size
        people.push((@people.size, record))
        @people.push(read_person(side, record))
      }
      "FAM" => {
        positions.families[record.id] = @families.size
        families.push((@families.size, record))
        facts = record.node.children.filter(line => not is_link(line, ["HUSB", "WIFE", "CHIL"]))
        @families.push(Family { side, id: record.id, facts })
      }
      else => @other_records.push((side, record))
    }
  }

  // A link should be written at both of its ends, but either one is enough.
  for (family, record) in families {
    for line in record.node.children {
      if not is_link(line, ["HUSB", "WIFE", "CHIL"]) { continue }
      person = @follow(side, record, line, positions.people) else continue
      match line.tag {
        "CHIL" => @families[family].add_child(person, line)
        else => @families[family].add_partner(
          person,
          if line.tag == "WIFE" { :wife } else { :husband },
          line,
        )
      }
    }
  }

  for (person, record) in people { @add_own_links(person, record, positions) }
}

fn Trees.add_own_links(edit self, person: Size, record: Record, positions: Positions) {
  side = @people[person].side
  for line in record.node.children {
    if is_link(line, ["FAMC", "FAMS"]) {
      at = @follow(side, record, line, positions.families) else continue
      role: Role = if @people[person].sex is :female { :wife } else { :husband }
      edit family = @families[at]
      if line.tag == "FAMC" {
        family.add_child(person, line)
      } else {
        family.add_partner(person, role, line)
      }
    } else if line.tag == "ADOP" {
      link = line.children.first_where(part => is_link(part, ["FAMC"])) else continue
      at = @follow(side, record, link, positions.families) else continue
      @families[at].has_adoption = true
      edit child = @families[at].child(person)
      for role in Role.all {
        if adopts(link, role) { child.note_kind(role, :adopted) }
      }
    }
  }
}

// An adoption's link to a family may say that just one of the couple adopted the child.
pub fn adopts(link: Node, role: Role) -> Bool {
  adopter = (link.value_of("ADOP") else "").upper_ascii()
  adopter == role.tag or adopter is not "HUSB" | "WIFE"
}

fn is_link(line: Node, tags: [Str]) -> Bool { tags.has(line.tag) and line.target() is not none }

// Returns the position that a link leads to, or notes that the link is broken.
fn Trees.follow(
  edit self,
  side: Side,
  record: Record,
  link: Node,
  positions: Map<Text, Size>,
) -> Size? {
  target = try link.target()
  if positions.get(target) is some(at) { return at }

  // @VOID@ is how GEDCOM 7 says that someone is unknown.
  if target != "VOID" {
    @broken_links.push(BrokenLink { side, from: record.id, to: target })
  }

  none
}

fn read_person(side: Side, record: Record) -> Person {
  facts = record.node.children.filter(line => not is_link(line, ["FAMC", "FAMS"]))
  sex: Sex = match (record.node.value_of("SEX") else "").upper_ascii() {
    "F" | "FEMALE" => :female
    "M" | "MALE" => :male
    else => :unknown
  }

  Person {
    side,
    id: record.id,
    names: Names.of(facts),
    sex,
    births: spans_of(facts, "BIRT"),
    deaths: spans_of(facts, "DEAT"),
    has_childhood_death: facts.any(fact => {
      fact.tag == "DEAT" and dates.is_childhood_age(fact.value_of("AGE") else "")
    }),
    facts,
  }
}

// Returns the dates of one kind of event, as they're written.
pub fn dates_of(facts: [Node], tag: Str) -> List<Text> {
  facts
    .filter(fact => fact.tag == tag)
    .flat_map(
      fact => fact.children.filter(part => part.tag == "DATE" and not part.value.is_blank())
    )
    .map(date => "{date.value.trim()}")
}

// Returns those of the dates whose year can be read.
pub fn spans_of(facts: [Node], tag: Str) -> List<Span> {
  dates_of(facts, tag).filter_map(date => dates.estimate(date))
}

fn Family.add_partner(edit self, person: Size, role: Role, link: Node) {
  if not @partners.any(each => each.person == person) { @partners.push(Partner { person, role }) }
  edit partner = @partners.first_where(each => each.person == person) else panic("it's listed")
  for detail in link.children { partner.details.push_unique(detail) }
}

// A file may have two husbands or two wives. The second takes the empty place, so that a child can
// be something different to each of them.
fn Family.separate_roles(edit self) {
  if @partners.size != 2 or @partners[0].role != @partners[1].role { return }
  taken = @partners[0].role
  @partners[1].role = taken.opposite()
  for edit child in @children {
    if child.kinds[Int(taken.opposite())] is :unstated {
      child.kinds[Int(taken.opposite())] = child.kinds[Int(taken)]
    }
  }
}

// What one family says that a child is to one of its partners.
data Link { parent: Size, is_mother: Bool, kind: Kind }

// A parent's place in the family only counts if their sex isn't recorded.
fn Link.of(child: Child, parent: Partner, people: [Person]) -> Link {
  sex = people[parent.person].sex
  is_mother = sex is :female or (sex is :unknown and parent.role is :wife)
  Link { parent: parent.person, is_mother, kind: child.kind_to(parent.role) }
}

// An adoption that names one of a couple isn't the other's, so the child's other families have to
// say what the child is to that other.
fn read_adoptions_by_one(edit families: [Family], people: [Person]) {
  var stated = List.filled(people.size, List<Link>())
  for family in families {
    for child in family.children {
      for parent in family.partners {
        if child.is_only_adopted_by_other(parent.role) { continue }
        stated[child.person].push(Link.of(child, parent, people))
      }
    }
  }

  for edit family in families {
    for edit child in family.children {
      role = Role.all.first_where(each => child.is_only_adopted_by_other(each)) else continue
      kinds = family.partners
        .filter(parent => parent.role == role)
        .map(parent => kind_beside_adoption(Link.of(child, parent, people), stated[child.person]))

      // Two of three partners may share the place, and then neither gains a child from the other.
      child.kinds[Int(role)] = farthest(kinds) else continue
      child.couple_kind = :unstated
    }
  }
}

// The child is her own, unless another family says otherwise of her, or has another birth mother.
// It's the same for a father.
fn kind_beside_adoption(link: Link, stated: [Link]) -> Kind {
  if closest_kind(stated, link.parent) is some(kind) {
    return if kind.is_descent { :unstated } else { kind }
  }

  has_another = stated.any(other => {
    other.is_mother == link.is_mother and closest_kind(stated, other.parent) is :birth | :unstated
  })

  if has_another { :step } else { :unstated }
}

fn closest_kind(links: [Link], parent: Size) -> Kind? {
  closest(links.filter(link => link.parent == parent).map(link => link.kind))
}

// Returns the family's entry for this child, which is added if it's new.
fn Family.child(edit self, person: Size) -> edit Child {
  if not @children.any(each => each.person == person) { @children.push(Child { person }) }
  @children.first_where(each => each.person == person) else panic("it's listed")
}

fn Family.add_child(edit self, person: Size, link: Node) {
  edit child = @child(person)
  for detail in link.children {
    if detail == own_child_mark {
      child.is_marked_own = true
      continue
    }

    kind = read_kind(detail.value)
    if detail.tag is not "PEDI" | "_FREL" | "_MREL"
        and not (detail.tag == "STAT" and kind is :disproven) {
      child.details.push_unique(detail)
      continue
    }

    if Role.all.first_where(each => each.kind_tag == detail.tag) is some(role) {
      child.note_kind(role, kind)
    } else if kind is :disproven or child.couple_kind is :disproven {
      child.couple_kind = :disproven
    } else {
      child.couple_kind = better_informed(child.couple_kind, kind)
    }

    // The line itself is written afresh, so its notes and citations move up to the link.
    for note in detail.children {
      if note.tag != "PHRASE" { child.details.push_unique(note) }
    }

    if kind is :other {
      words = detail.value_of("PHRASE") else detail.value
      child.details.push_unique(Node { tag: "NOTE", value: "Relationship: {words}" })
    }
  }
}

fn Child.note_kind(edit self, role: Role, kind: Kind) {
  @kinds[Int(role)] = better_informed(@kinds[Int(role)], kind)
}

fn read_kind(word: Str) -> Kind {
  match word.trim().lower_ascii() {
    "birth" | "natural" | "biological" => :birth
    "adopted" | "adoptive" => :adopted
    "step" | "stepchild" => :step
    "foster" | "guardian" => :foster
    "disproven" => :disproven
    "" | "unknown" | "private" | "sealing" => :unstated
    else => :other
  }
}

fn note_relatives(edit people: [Person], at: Size, family: Family) {
  claim has_same_sides(people, old people)

  for child in family.children { people[child.person].childhood_families.push(at) }
  for partner in family.partners {
    for other in family.partners {
      if other.person != partner.person {
        people[partner.person].partners.push_unique(other.person)
        people[partner.person].marriages.push(Marriage {
          partner: other.person,
          weddings: spans_of(family.facts, "MARR"),
          divorces: spans_of(family.facts, "DIV"),
          has_children: not family.children.is_empty(),
        })
      }
    }

    for child in family.children {
      kind = child.kind_to(partner.role)
      edit parents = people[child.person].parents
      if edit parents.first_where(each => each.person == partner.person) is some(known) {
        known.kind = closer(known.kind, kind)
      } else {
        parents.push(Parent { person: partner.person, kind })
        people[partner.person].children.push(child.person)
      }
    }
  }
}
