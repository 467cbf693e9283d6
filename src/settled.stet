// Works out what the family's answers settle about the people and families of the combined tree.
import ./answers { Answers, Line, Topic }
import ./events { Event }
import ./households { Household }
import ./labels { describe }
import ./pairing { Pairing }
import ./reunion { Refused }
import ./trees { Trees }

// One thing that can be settled. A person is given by `Pairing.identity`, and a family by the first
// of its records, so that there's only one way to say each.
pub type Subject = name(Size) | life_date(Size, Event) | family_date(Size, Event)

// Each value is as the answers file has it.
pub data Settled { file_name: Text = "", values: Map<Subject, Text> = Map() }

pub fn Settled.name(self, person: Size) -> Text? { @values.get(:name(person)) }

pub fn Settled.life_date(self, person: Size, event: Event) -> Text? {
  @values.get(:life_date(person, event))
}

pub fn Settled.family_date(self, household: Household, event: Event) -> Text? {
  @values.get(:family_date(try household.records.first(), event))
}

data Decision { line: Int, subject: Subject, value: Text }

// Fails with every line that has nothing to settle, or that disagrees with another.
pub fn Settled.of(
  trees: Trees,
  pairing: Pairing,
  families: [Household],
  given: Answers,
) -> Settled {
  by_partner = households.by_partner(families, trees.people.size)
  var decisions = List<Decision>(), mistakes = List<Text>()
  for line in given.statements {
    subject = subject_of(trees, pairing, families, by_partner, line.says.topic) catch refused {
      mistakes.push(given.blame([line.number], refused.lines[0]))
      continue
    }

    decisions.push(Decision { line: line.number, subject, value: line.says.value })
  }

  (values, disputed) = agree(decisions)
  rivals = decisions.filter(each => disputed.has(each.subject)).group_by(each => each.subject)
  for _, group in rivals {
    reason = "they settle one thing differently, as {group.map(each => each.value).join(" and ")}"
    mistakes.push(given.blame(group.map(each => each.line), reason))
  }

  if not (mistakes.is_empty() and disputed.is_empty()) { fail Refused { lines: mistakes } }
  Settled { file_name: given.file_name, values }
}

// Returns a value for each subject, and the subjects that were given more than one.
fn agree(decisions: [Decision]) -> (Map<Subject, Text>, Set<Subject>) {
  var values = Map<Subject, Text>(), disputed = Set<Subject>()
  for decision in decisions {
    if values.get(decision.subject) is some(earlier) {
      if earlier != decision.value { disputed.add(decision.subject) }
    } else {
      values[decision.subject] = decision.value
    }
  }

  (values, disputed)
}

fn subject_of(
  trees: Trees,
  pairing: Pairing,
  families: [Household],
  by_partner: [List<Size>],
  topic: Topic,
) -> Subject {
  match topic {
    :name(at) => :name(pairing.identity(at))
    :life_date(at, event) => :life_date(pairing.identity(at), event)
    :couple_date(a, b, event) => {
      found = households.of_couple(by_partner, pairing.identity(a), pairing.identity(b))
      if found is [only] { return :family_date(families[only].records[0], event) }
      couple = "{describe(trees, a)} and {describe(trees, b)}"
      fail Refused {
        lines: ["{couple} are partners in {found.size} families, and not in just one"],
      }
    }
  }
}
