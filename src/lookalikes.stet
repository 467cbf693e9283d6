// Finds descendants who may have been counted twice because their records aren't in the same place
// in the family. These are only ever asked about, and never joined.
import ./dates
import ./evidence { Pair }
import ./names
import ./reunion { Reunion }
import ./trees { Relation }

// Returns the pairs, one from each file, that the family hasn't been asked about some other way.
pub fn across_files(reunion: Reunion) -> List<Pair> {
  var second_file = Map<Text, List<Size>>(), first_file = List<Size>()
  for at, person in reunion.trees.people {
    if reunion.pairing.is_joined(at) { continue }
    match person.side {
      :first => first_file.push(at)
      :second => for key in person.names.keys() { second_file.get_or_insert(key, []).push(at) }
    }
  }

  var pairs = List<Pair>()
  for a in first_file {
    for key in reunion.trees.people[a].names.keys() {
      for b in second_file.get(key) else continue {
        if look_alike(reunion, a, b) { pairs.push((a, b)) }
      }
    }
  }

  // An answer about the head of a branch settles the whole branch, so only the head is asked about.
  var in_doubt = Set.of(reunion.undecided.map(each => each.pair)), heads = List<Pair>()
  for pair in pairs.sorted_by(each => depth(reunion, each)) {
    if not in_doubt.has(pair) and not follows_from(reunion, pair, in_doubt) { heads.push(pair) }
    in_doubt.add(pair)
  }

  heads
}

fn look_alike(reunion: Reunion, a: Size, b: Size) -> Bool {
  if reunion.generations[a] is none and reunion.generations[b] is none { return false }
  first = reunion.trees.people[a]
  second = reunion.trees.people[b]
  birth = dates.best_agreement(first.births, second.births)
  is_same_age = if first.births.is_empty() or second.births.is_empty() {
    reunion.generations[a] == reunion.generations[b]
      or names.share_suffix(first.names, second.names)
      or evidence.have_partners_with_one_name(reunion.trees, first, second)
  } else {
    birth is not :far
  }

  if not is_same_age or reunion.apart.has((a, b)) { return false }
  found = reunion.evidence(a, b)
  found.given_name.is_positive()
    and not found.sexes_differ
    and (birth is :same_day or not (found.died_too_early or found.surnames_differ))
}

fn depth(reunion: Reunion, pair: Pair) -> Size {
  reunion.generations[pair.0] else reunion.generations[pair.1] else panic("one is a descendant")
}

fn follows_from(reunion: Reunion, pair: Pair, in_doubt: Set<Pair>) -> Bool {
  [Relation.parent, Relation.partner].any(relation => {
    others = reunion.trees.relatives(pair.1, relation)
    reunion.trees.relatives(pair.0, relation).any(a => others.any(b => in_doubt.has((a, b))))
  })
}

// Returns two records that are both counted and have the same name and birthday, where one file has
// both people. If either is joined, the two records may be from different files.
pub fn within_files(reunion: Reunion) -> List<(Size, Size)> {
  var by_birthday = Map<Int, List<Size>>(), found = List<(Size, Size)>(), seen = Set<(Size, Size)>()
  for at, person in reunion.trees.people {
    if reunion.generations[at] is none { continue }
    birthday = person.births.first_where(span => span.earliest == span.latest) else continue
    edit others = by_birthday.get_or_insert(birthday.earliest, [])
    for earlier in others {
      other = reunion.trees.people[earlier]
      (a, b) = (reunion.pairing.identity(earlier), reunion.pairing.identity(at))
      people = (min(a, b), max(a, b))
      share_a_file = other.side == person.side
        or reunion.pairing.is_joined(earlier)
        or reunion.pairing.is_joined(at)

      if a != b
          and share_a_file
          and not reunion.apart.has((earlier, at))
          and names.compare_given(other.names, person.names).is_positive()
          and not evidence.sexes_differ(other, person)
          and not seen.has(people) {
        seen.add(people)
        found.push((earlier, at))
      }
    }

    others.push(at)
  }

  found
}
