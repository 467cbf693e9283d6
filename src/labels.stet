// Names people in messages.
import ./gedcom { Node }
import ./names { suffixes_in }
import ./trees { Person, Relation, Trees, dates_of }

// Returns each of a person's names, without GEDCOM's slashes.
pub fn names_of(person: Person) -> List<Text> {
  person.facts
    .filter(fact => fact.tag == "NAME")
    .map(fact => {
      parts = [fact.value_of("GIVN") else "", fact.value_of("SURN") else ""]
      written = if fact.value.is_blank() { parts.join(" ") } else { fact.value }
      name = without_slashes(written)
      if name.is_empty() { name } else { ([name] + suffixes_to_add(fact, written)).join(" ") }
    })
    .filter(name => not name.is_empty())
}

pub fn without_slashes(name: Str) -> Text { name.replace("/", " ").words().list().join(" ") }

// Returns the suffixes on a name's NSFX line that the name itself lacks, as they're written there.
fn suffixes_to_add(fact: Node, name: Str) -> List<Text> {
  var added = List<Text>()
  for part in fact.children {
    if part.tag != "NSFX" { continue }
    missing = suffixes_in(part.value).filter(suffix => not suffixes_in(name).has(suffix))
    listed = part.value.replace(",", " ")
    for word in listed.words() {
      if suffixes_in(word).any(suffix => missing.has(suffix)) { added.push_unique(word) }
    }
  }

  added
}

pub fn name_of(person: Person) -> Text { names_of(person).first() else "(no name)" }

// Tells one record from its namesakes, as in `Tom Hale, b. 1950 (I4 in ann.ged)`.
pub fn describe(trees: Trees, at: Size) -> Text {
  person = trees.people[at]
  births = dates_of(person.facts, "BIRT").map(date => ", b. {date}").join("")
  deaths = dates_of(person.facts, "DEAT").map(date => ", d. {date}").join("")
  "{name_of(person)}{births}{deaths} ({place(trees, at)})"
}

pub fn place(trees: Trees, at: Size) -> Text {
  "{trees.people[at].id} in {trees.file_name(trees.people[at].side)}"
}

// Returns a phrase such as `, child of Rose Hale`, to put after a description.
pub fn closest_relatives(trees: Trees, at: Size) -> Text {
  for (relation, noun) in [(Relation.parent, "child"), (:partner, "partner"), (:child, "parent")] {
    names = trees.relatives(at, relation).map(relative => name_of(trees.people[relative]))
    if not names.is_empty() { return ", {noun} of {names.join(" and ")}" }
  }

  ""
}
