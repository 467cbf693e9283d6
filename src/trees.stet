// The people and families of both files, as each file has them. A person or a family is known by
// its position here, so the same Size never means different things in the two files.
import ./dates { Span }
import ./gedcom { Node, Record }
import ./kinds { Kind }
import ./names { Names }

pub type Side = first | second
pub type Sex = female | male | unknown

// GEDCOM's two places in a couple, which say nothing about anyone's sex.
pub table Role | tag: Str | kind_tag: Str {
  husband      | "HUSB"   | "_FREL"
  wife         | "WIFE"   | "_MREL"
}

pub fn Role.opposite(self) -> Role {
  if self is :husband { :wife } else { :husband }
}

pub type Relation = parent | partner | child | sibling

pub table Event | tag: Str | abbreviation: Str | verb: Str {
  birth         | "BIRT"   | "b."              | "born"
  death         | "DEAT"   | "d."              | "died"
  marriage      | "MARR"   | "m."              | "married"
  divorce       | "DIV"    | "div."            | "divorced"
}

pub data Parent { person: Size, kind: Kind }

// What one family's record says about a couple, whether or not they had a wedding.
pub data Marriage { partner: Size, weddings: List<Span>, divorces: List<Span>, has_children: Bool }

pub data Person {
  side: Side,
  id: Text,
  facts: List<Node>,  // All of the record's lines, apart from its links to families.
  names: Names,
  sex: Sex,
  births: List<Span>,
  deaths: List<Span>,
  has_childhood_death: Bool,  // By its age, whether or not it has a date.
  parents: List<Parent> = [],
  partners: List<Size> = [],
  marriages: List<Marriage> = [],
  children: List<Size> = [],
  childhood_families: List<Size> = [],
}

// `details` are the notes and citations on a link between a person and a family.
pub data Partner { person: Size, role: Role, details: List<Node> = [] }

// What a child is to a family's partners, once all that the file says has been weighed.
pub data Child {
  person: Size,
  kinds: [Kind; 2],                           // By role.
  kind_to_unknown_parents: Kind = :unstated,  // It only counts in a family that has no partners.
  details: List<Node> = [],
}

pub fn Child.kind_to(self, role: Role) -> Kind { @kinds[Int(role)] }

pub data Family {
  side: Side,
  id: Text,
  facts: List<Node>,  // All of the record's lines, apart from its links to people.
  partners: List<Partner> = [],
  children: List<Child> = [],
  has_adoption: Bool = false,  // An ADOP event in a child's record points here.
}

// A link between a person and a family, one of which isn't in the file.
pub data BrokenLink { side: Side, from: Text, to: Text }

pub data Trees {
  file_names: [Text; 2],
  people: List<Person> = [],
  families: List<Family> = [],
  other_records: List<(Side, Record)> = [],
  broken_links: List<BrokenLink> = [],
}

pub fn Trees.file_name(self, side: Side) -> Str { @file_names[Int(side)] }

pub spec fn Trees.first_file_size(self) -> Int { @people.count(person => person.side is :first) }

// A Pairing relies on this, since it tells the files apart by position.
pub spec fn Trees.is_in_file_order(self) -> Bool {
  every at, person in @people { (person.side is :first) == (at < @first_file_size()) }
}

// Siblings include half-siblings, and children of a family whose parents aren't known.
pub fn Trees.relatives(self, at: Size, relation: Relation) -> List<Size> {
  claim every other in result { @is_relative(other, relation, at) }

  person = @people[at]
  match relation {
    :parent => person.parents.map(parent => parent.person)
    :partner => person.partners
    :child => person.children
    :sibling => {
      var found = Set<Size>()
      for family in person.childhood_families {
        for child in @families[family].children { found.add(child.person) }
      }

      for parent in person.parents { found.extend(@people[parent.person].children) }
      found.keys().filter(sibling => sibling != at)
    }
  }
}

// True if `other` is this kind of relative of the person at `at`, in their own file.
pub spec fn Trees.is_relative(self, other: Size, relation: Relation, at: Size) -> Bool {
  person = @people.get(at) else return false
  match relation {
    :parent => any parent in person.parents { parent.person == other }
    :partner => person.partners.has(other)
    :child => person.children.has(other)
    :sibling => other != at and (@share_a_family(person, other) or @share_a_parent(person, other))
  }
}

spec fn Trees.share_a_family(self, person: Person, other: Size) -> Bool {
  any family in person.childhood_families {
    family < @families.size and any child in @families[family].children { child.person == other }
  }
}

spec fn Trees.share_a_parent(self, person: Person, other: Size) -> Bool {
  any parent in person.parents {
    parent.person < @people.size and @people[parent.person].children.has(other)
  }
}

// Returns the dates of one kind of event, as they're written.
pub fn dates_of(facts: [Node], tag: Str) -> List<Text> {
  facts
    .filter(fact => fact.tag == tag)
    .flat_map(
      fact => fact.children.filter(part => part.tag == "DATE" and not part.value.is_blank())
    )
    .map(date => "{date.value.trim()}")
}

// Returns those of the dates whose year can be read.
pub fn spans_of(facts: [Node], tag: Str) -> List<Span> {
  dates_of(facts, tag).filter_map(date => dates.estimate(date))
}
