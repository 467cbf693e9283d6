// Works out what the family's answers settle about the people and families of the combined tree.
import graph
import ./answers { Answers, LinkAnswer, Topic, link_answer }
import ./households { Household }
import ./kinds { Kind }
import ./labels { describe }
import ./matching
import ./pairing { Pairing }
import ./refused { Refused }
import ./trees { Event, Parent, Trees }

// One thing that can be settled. A person is given by `Pairing.identity`, and a family by the first
// of its records, so that there's only one way to say each.
pub type Subject =
  | name(Size)
  | life_date(Size, Event)
  | family_date(Size, Event)
  | link(child: Size, parent: Size)

// Each value is as the answers file has it.
pub data Settled { file_name: Text = "", values: Map<Subject, Text> = Map() }

pub fn Settled.name(self, person: Size) -> Text? { @values.get(:name(person)) }

pub fn Settled.life_date(self, person: Size, event: Event) -> Text? {
  @values.get(:life_date(person, event))
}

pub fn Settled.family_date(self, household: Household, event: Event) -> Text? {
  @values.get(:family_date(try household.records.first(), event))
}

pub fn Settled.link(self, child: Size, parent: Size) -> LinkAnswer? {
  link_answer(try @values.get(:link(child, parent)))
}

// Returns what a link is, as settled or else as the files state it, or none if it's removed.
pub fn Settled.kind(self, child: Size, parent: Size, stated: Kind) -> Kind? {
  if @link(child, parent) is some(answer) { answer.kind() } else { stated }
}

pub fn Settled.has_links(self) -> Bool { @values.any((subject, _) => subject is :link(_, _)) }

// Returns true if a record's link to one of its parents is by birth or adoption, as it's settled.
fn Settled.is_descent(self, pairing: Pairing, record: Size, parent: Parent) -> Bool {
  @kind(pairing.identity(record), pairing.identity(parent.person), parent.kind) is some(kind)
    and kind.is_descent
}

data Decision { line: Int, subject: Subject, value: Text }

// The subject is the person, link or couple whose records a line names.
spec fn is_about(matches: [Size], families: [Household], topic: Topic, subject: Subject) -> Bool {
  match topic {
    :name(at) => subject == :name(person_of(matches, at))
    :life_date(at, event) => subject == :life_date(person_of(matches, at), event)
    :link(child, parent) => subject == :link(person_of(matches, child), person_of(matches, parent))
    :couple_date(a, b, event) => any family in families {
      is_couple_of(family, person_of(matches, a), person_of(matches, b))
        and family.records.size > 0
        and subject == :family_date(family.records[0], event)
    }
  }
}

spec fn person_of(matches: [Size], record: Size) -> Size {
  min(record, matches.get(record) else record)
}

spec fn is_couple_of(family: Household, a: Size, b: Size) -> Bool {
  a != b and family.has_partner(a) and family.has_partner(b)
}

// Fails with every line that has nothing to settle, or that disagrees with another.
pub fn Settled.of(
  trees: Trees,
  pairing: Pairing,
  families: [Household],
  given: Answers,
) -> Settled {
  // No line is ignored or overruled, wherever it stands in the file.
  claim if succeeds {
    every line in given.statements {
      any subject, value in result.values {
        is_about(pairing.matches, families, line.says.topic, subject) and value == line.says.value
      }
    }
  }

  // Nothing else is settled.
  claim if succeeds {
    every subject, value in result.values {
      any line in given.statements {
        is_about(pairing.matches, families, line.says.topic, subject) and value == line.says.value
      }
    }
  }

  by_partner = households.by_partner(families, trees.people.size)
  var decisions = List<Decision>(), mistakes = List<Text>()
  for done, line in given.statements {
    invariant if mistakes.is_empty() {
      decisions.size == done and every at, each in decisions {
        is_about(pairing.matches, families, given.statements[at].says.topic, each.subject)
          and each.value == given.statements[at].says.value
      }
    }

    subject = subject_of(trees, pairing, families, by_partner, line.says.topic) catch refused {
      mistakes.push(given.blame([line.number], refused.lines[0]))
      continue
    }

    decisions.push(Decision { line: line.number, subject, value: line.says.value })
  }

  (values, disputed) = agree(decisions)
  rivals = decisions.filter(each => disputed.has(each.subject)).group_by(each => each.subject)
  for _, group in rivals {
    reason = "they settle one thing differently, as {group.map(each => each.value).join(" and ")}"
    mistakes.push(given.blame(group.map(each => each.line), reason))
  }

  if not (mistakes.is_empty() and disputed.is_empty()) { fail Refused { lines: mistakes } }
  Settled { file_name: given.file_name, values }
}

// Returns a value for each subject, and the subjects that were given more than one.
fn agree(decisions: [Decision]) -> (Map<Subject, Text>, Set<Subject>) {
  claim every each in decisions {
    result.1.has(each.subject) or result.0.get(each.subject) == each.value
  }

  claim every subject, value in result.0 {
    any each in decisions { each.subject == subject and each.value == value }
  }

  var values = Map<Subject, Text>(), disputed = Set<Subject>()
  for decision in decisions {
    if values.get(decision.subject) is some(earlier) {
      if earlier != decision.value { disputed.add(decision.subject) }
    } else {
      values[decision.subject] = decision.value
    }
  }

  (values, disputed)
}

fn subject_of(
  trees: Trees,
  pairing: Pairing,
  families: [Household],
  by_partner: [List<Size>],
  topic: Topic,
) -> Subject {
  match topic {
    :name(at) => :name(pairing.identity(at))
    :life_date(at, event) => :life_date(pairing.identity(at), event)
    :link(child, parent) => {
      if not parents_of(trees, pairing, child).has(pairing.identity(parent)) {
        link = "{describe(trees, child)} as a child of {describe(trees, parent)}"
        fail Refused { lines: ["neither file has {link}"] }
      }

      :link(pairing.identity(child), pairing.identity(parent))
    }
    :couple_date(a, b, event) => {
      found = households.of_couple(by_partner, pairing.identity(a), pairing.identity(b))
      if found is [only] { return :family_date(families[only].records[0], event) }
      couple = "{describe(trees, a)} and {describe(trees, b)}"
      fail Refused {
        lines: ["{couple} are partners in {found.size} families, and not in just one"],
      }
    }
  }
}

// Returns everyone whom either file gives this person as a parent of any kind.
pub fn parents_of(trees: Trees, pairing: Pairing, child: Size) -> List<Size> {
  var parents = List<Size>()
  for record in pairing.records(child) {
    for parent in trees.people[record].parents {
      parents.push_unique(pairing.identity(parent.person))
    }
  }

  parents
}

// Each record has the parents whom the family gives it by birth or adoption, and those whom its
// file does where the family says nothing.
pub spec fn Settled.has_links_in(self, descent: Pairing, trees: Trees) -> Bool {
  descent.matches.size == trees.people.size and every child, person in trees.people {
    descent.parents[child] == @settled_forebears(descent.matches, child, person.parents)
  }
}

spec fn Settled.settled_forebears(self, matches: [Size], child: Size, parents: [Parent]) -> [Size] {
  parents.filter(parent => @is_forebear(matches, child, parent)).map(parent => parent.person)
}

spec fn Settled.is_forebear(self, matches: [Size], child: Size, parent: Parent) -> Bool {
  match @values.get(:link(person_of(matches, child), person_of(matches, parent.person))) {
    some("birth" | "adopted") => true
    some("step" | "foster" | "none") => false
    else => parent.kind is :birth | :adopted | :unstated
  }
}

// Returns a Pairing with the same matches, and the links by birth and adoption as they're settled.
// Returns none if those make someone their own ancestor. It starts afresh, since one answer may
// break a loop that another would close.
pub fn Settled.descent(self, trees: Trees, pairing: Pairing) -> Pairing? {
  proved require matching.has_links_of(pairing, trees)
  claim if result is some(descent) {
    descent.matches == pairing.matches and @has_links_in(descent, trees)
  }

  if not @has_links() { return pairing }
  var descent = pairing.without_parents()
  for child, person in trees.people {
    invariant descent.matches == pairing.matches
    invariant @has_links_before(descent, trees, child)
    invariant descent.parents.size == child or descent.parents[child].is_empty()

    for done, parent in person.parents {
      invariant descent.matches == pairing.matches
      invariant @has_links_before(descent, trees, child)
      invariant descent.parents[child]
        == @settled_forebears(pairing.matches, child, person.parents[..done])

      if @is_descent(pairing, child, parent) and not descent.add_parent(child, parent.person) {
        return none
      }
    }
  }

  descent
}

// The records before this one have their links, and those after it have none.
spec fn Settled.has_links_before(self, descent: Pairing, trees: Trees, child: Int) -> Bool {
  descent.matches.size == trees.people.size and every at, person in trees.people {
    (at >= child or descent.parents[at] == @settled_forebears(descent.matches, at, person.parents))
      and (at <= child or descent.parents[at].is_empty())
  }
}

// Returns the numbers of the lines that settle a link by which someone is their own ancestor.
pub fn Settled.lines_on_loops(self, trees: Trees, pairing: Pairing, given: Answers) -> List<Int> {
  given.statements.filter_map(line => {
    :link(child, parent) = line.says.topic else return none
    if not (link_answer(line.says.value) is some(:kept(kind)) and kind.is_descent) { return none }
    above = graph.reachable([pairing.identity(parent)], at => @forebears(trees, pairing, at))
    if above.has(pairing.identity(child)) { line.number } else { none }
  })
}

fn Settled.forebears(self, trees: Trees, pairing: Pairing, at: Size) -> List<Size> {
  pairing.records(at).flat_map(record => {
    trees.people[record].parents
      .filter(parent => @is_descent(pairing, record, parent))
      .map(parent => pairing.identity(parent.person))
  })
}
