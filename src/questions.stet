// Turns every doubt and contradiction into a question for the family.
import shlex
import ./answers
import ./dates
import ./events { Accounts }
import ./evidence { Pair, sexes_differ, suffixes_clash }
import ./households { Household }
import ./kinds { kinds_clash }
import ./labels { describe }
import ./lookalikes
import ./reunion { Reunion }
import ./rivals
import ./settled { parents_of }
import ./trees { Event, Relation }
import ./verdict { Doubt }

// The first line asks, and any others explain. `answers` are the lines that would settle it in the
// answers file, with DATE or KIND left to fill in.
pub data Question { lines: List<Text>, answers: List<Text> = [], may_change_count: Bool = false }

pub fn ask(reunion: Reunion) -> List<Question> {
  doubts = reunion.undecided.map(each => (each.pair, each.doubt))
    + lookalikes.across_files(reunion).map(pair => (pair, Doubt.place))

  asked = Set.of(doubts.map(each => each.0))
  in_one_line = rivals.in_one_line(reunion, asked)
  var questions = doubts.map(((pair, doubt)) => same_person(reunion, pair, doubt, in_one_line))
  for (a, b) in lookalikes.within_files(reunion) { questions.push(entered_twice(reunion, a, b)) }
  for at in 0..reunion.trees.people.size {
    if reunion.pairing.identity(at) != at { continue }
    questions.append(rival_parents(reunion, at, asked))
    questions.append(links_to_parents(reunion, at))
    questions.append(own_facts(reunion, at))
  }

  questions + couples_dates(reunion) + broken_links(reunion)
}

fn involves_descendant(reunion: Reunion, people: [Size]) -> Bool {
  people.any(at => reunion.generations[at] is not none)
}

// Matching spreads from an answer, so one about two in-laws can still change the count.
fn leads_to_descendant(reunion: Reunion, start: Pair) -> Bool {
  if involves_descendant(reunion, [start.0, start.1]) { return true }
  var seen = Set.of([start]), waiting: List<Pair> = [start]
  while waiting.pop() is some(through) {
    for (a, b) in unjoined_relatives(reunion, through) {
      if seen.has((a, b)) or reunion.apart.has((a, b)) { continue }
      seen.add((a, b))
      found = reunion.evidence(a, b)
      if verdict.judge(found) is :different { continue }
      if involves_descendant(reunion, [a, b]) { return true }
      if verdict.may_become_same(found) and not suffixes_clash(reunion.trees, (a, b)) {
        waiting.push((a, b))
      }
    }
  }

  false
}

// Returns each two records that aren't joined, and are the same kind of relative of this pair.
fn unjoined_relatives(reunion: Reunion, pair: Pair) -> List<Pair> {
  Relation.all
    .flat_map(relation => {
      others = reunion.trees.relatives(pair.1, relation)
      reunion.trees.relatives(pair.0, relation).flat_map(a => others.map(b => (a, b)))
    })
    .filter(((a, b)) => not reunion.pairing.is_joined(a) and not reunion.pairing.is_joined(b))
}

// A name and its ids, for a question in which the dates would be in the way.
fn short(reunion: Reunion, at: Size) -> Text {
  places = reunion.pairing.records(at).map(record => labels.place(reunion.trees, record))
  "{labels.name_of(reunion.trees.people[reunion.pairing.identity(at)])} ({places.join(", ")})"
}

fn reference(reunion: Reunion, at: Size) -> Text? {
  answers.reference_to(reunion.trees, reunion.pairing.records(at))
}

fn link_answers(reunion: Reunion, child: Size, parents: [Size]) -> List<Text> {
  parents.filter(parent => not reunion.is_answered(child, parent)).filter_map(parent => {
    "child {try reference(reunion, child)} of {try reference(reunion, parent)} KIND"
  })
}

// The family pastes this into a shell, and the ids come from a file.
fn operand(reunion: Reunion, pair: Pair) -> Text {
  ids = "{reunion.trees.people[pair.0].id}={reunion.trees.people[pair.1].id}"
  if ids.bytes.all(b => b.is_letter() or b.is_digit() or b == '=') { ids } else { shlex.quote(ids) }
}

fn same_person(reunion: Reunion, pair: Pair, doubt: Doubt, in_one_line: Set<Pair>) -> Question {
  ids = operand(reunion, pair)
  answer = if doubt is :ancestor or in_one_line.has(pair) {
    "If not, add --different {ids}. If so, correct the link."
  } else {
    "If so, add --same {ids}. If not, add --different {ids}."
  }

  Question {
    lines: [
      "Are these the same person?",
      introduce(reunion, pair.0),
      introduce(reunion, pair.1),
      "{doubt.reason}",
      answer,
    ],
    may_change_count: leads_to_descendant(reunion, pair),
  }
}

fn introduce(reunion: Reunion, at: Size) -> Text {
  "- {describe(reunion.trees, at)}{labels.closest_relatives(reunion.trees, at)}"
}

fn entered_twice(reunion: Reunion, a: Size, b: Size) -> Question {
  Question {
    lines: [
      "Is one person entered twice?",
      introduce(reunion, a),
      introduce(reunion, b),
      "Both are counted. If they're one person, correct the file that has them both.",
    ],
    may_change_count: true,
  }
}

fn rival_parents(reunion: Reunion, child: Size, asked: Set<Pair>) -> List<Question> {
  var questions = List<Question>()
  for pair in rivals.across_files(reunion, child, asked) {
    var question = which_parent(reunion, child, pair, leads_to_descendant(reunion, pair))
    if rivals.may_be_one_person(reunion, pair) {
      question.lines.push("If they're one person, add --same {operand(reunion, pair)}.")
    }

    questions.push(question)
  }

  for (a, b) in rivals.within_files(reunion, child) {
    questions.push(which_parent(reunion, child, (a, b), involves_descendant(reunion, [a, b])))
  }

  questions
}

fn which_parent(
  reunion: Reunion,
  child: Size,
  parents: (Size, Size),
  may_change_count: Bool,
) -> Question {
  Question {
    lines: [
      "Which of these is a birth parent of {short(reunion, child)}?",
      "- {describe(reunion.trees, parents.0)}",
      "- {describe(reunion.trees, parents.1)}",
      "Both are kept. One may be an adoptive parent or a step-parent.",
    ],
    answers: link_answers(reunion, child, [parents.0, parents.1]),
    may_change_count,
  }
}

fn links_to_parents(reunion: Reunion, at: Size) -> List<Question> {
  var questions = List<Question>()
  parents = parents_of(reunion.trees, reunion.pairing, at)
    .filter(parent => reunion.link_answer(at, parent) is not :removed)

  for parent in parents {
    if reunion.is_answered(at, parent) { continue }
    kind = reunion.kind(at, parent) else panic("only an answer removes a link")
    if reunion.stated_kinds(at, parent) is [first, second] and kinds_clash(first, second) {
      questions.push(Question {
        lines: [
          "How is {short(reunion, at)} related to {short(reunion, parent)}?",
          "- {first.noun} in {reunion.trees.file_name(:first)}",
          "- {second.noun} in {reunion.trees.file_name(:second)}",
          "For now, the combined tree says {kind.noun}.",
        ],
        answers: link_answers(reunion, at, [parent]),
        may_change_count: first.is_descent != second.is_descent
          and involves_descendant(reunion, [parent]),
      })
    }

    if kind.is_by_birth and dates.is_within_childhood(reunion.births(parent), reunion.births(at)) {
      questions.push(Question {
        lines: [
          "Is {short(reunion, at)} really a child of {short(reunion, parent)}?",
          "By their dates of birth, the parent would have been under twelve.",
        ],
        answers: link_answers(reunion, at, [parent]),
        may_change_count: involves_descendant(reunion, [parent]),
      })
    }
  }

  // Some programs can only call someone the stepchild of a whole couple.
  if parents.size >= 2
      and parents.all(parent => reunion.kind(at, parent) is :step)
      and not parents.all(parent => reunion.is_answered(at, parent))
      and involves_descendant(reunion, parents) {
    lines: List<Text> = ["Whose child is {short(reunion, at)}, who's only recorded as a stepchild?"]
    questions.push(Question {
      lines: lines + parents.map(parent => "- {short(reunion, parent)}"),
      answers: link_answers(reunion, at, parents),
      may_change_count: true,
    })
  }

  questions
}

fn own_facts(reunion: Reunion, at: Size) -> List<Question> {
  var questions = [Event.birth, Event.death].filter_map(event => {
    accounts = events.of_person(reunion, at, event)
    which_date(reunion, event, short(reunion, at), accounts, () => reference(reunion, at))
  })

  first = reunion.trees.people[at]
  second = reunion.trees.people[reunion.pairing.matches[at]]
  if sexes_differ(first, second) {
    questions.push(Question {
      lines: [
        "Which sex should the tree give for {short(reunion, at)}?",
        "- {first.sex.name} in {reunion.trees.file_name(:first)}",
        "- {second.sex.name} in {reunion.trees.file_name(:second)}",
      ],
    })
  }

  questions
}

fn couples_dates(reunion: Reunion) -> List<Question> {
  households_of = households.by_partner(reunion.households, reunion.trees.people.size)
  reunion.households.flat_map(household => {
    names = household.partners.map(partner => short(reunion, partner.person))
    couple = if names.is_empty() {
      "family {reunion.trees.families[household.records[0]].id}"
    } else {
      names.join(" and ")
    }

    [Event.marriage, Event.divorce].filter_map(event => {
      accounts = events.of_household(reunion, household, event)
      which_date(reunion, event, couple, accounts, () => {
        couple_reference(reunion, households_of, household)
      })
    })
  })
}

// Returns none unless two of the partners are in this household together, and in no other.
fn couple_reference(reunion: Reunion, households_of: [List<Size>], household: Household) -> Text? {
  partners = household.partners.map(partner => partner.person)
  for at, a in partners {
    for b in partners[at + 1..] {
      if households.of_couple(households_of, a, b).size == 1
          and reference(reunion, a) is some(first)
          and reference(reunion, b) is some(second) {
        return "{first} {second}"
      }
    }
  }

  none
}

fn which_date(
  reunion: Reunion,
  event: Event,
  who: Str,
  accounts: Accounts,
  in_answer: fn() -> Text?,
) -> Question? {
  if not accounts.conflict() { return none }
  var lines: List<Text> = ["What's the date of {event.name} for {who}?"]
  for date in accounts.dates {
    lines.push("- {date.value} in {events.sources(reunion.trees, date)}")
  }

  Question {
    lines,
    answers: if in_answer() is some(people) { ["{event.verb} {people} DATE"] } else { [] },
  }
}

fn broken_links(reunion: Reunion) -> List<Question> {
  reunion.trees.broken_links.map(link => Question {
    lines: [
      "Who is missing from {reunion.trees.file_name(link.side)}?",
      "Record {link.from} refers to {link.to}, which that file doesn't have, so the link is left out.",
    ],
    may_change_count: true,
  })
}
