// Finds two birth parents of one child who can't both be right: two mothers, two fathers, or a
// parent and that parent's descendant.
import ./evidence { Pair, sexes_differ }
import ./reunion { Reunion }
import ./trees { Parent, Side }

// Returns the child's rival parents of whom each file has just one. `asked` has the pairs that the
// family is already asked about as one person, since that answer may settle this too.
pub fn across_files(reunion: Reunion, child: Size, asked: Set<Pair>) -> List<Pair> {
  one_from_each_file(reunion, child).map(((a, b)) => (a.person, b.person)).filter(((a, b)) => {
    is_birth_parent(reunion, child, a)
      and is_birth_parent(reunion, child, b)
      and are_in_dispute(reunion, child, a, b)
      and (not asked.has((a, b)) or reunion.descent.are_in_one_line(a, b))
  })
}

// Returns true if the family could settle two rivals from different files by joining them.
pub fn may_be_one_person(reunion: Reunion, pair: Pair) -> Bool {
  (a, b) = pair
  if reunion.pairing.is_joined(a) or reunion.pairing.is_joined(b) { return false }
  if reunion.apart.has(pair) { return false }

  // Nobody may become their own ancestor, by the links as they're settled or as the files have
  // them.
  not reunion.descent.are_in_one_line(a, b) and not reunion.pairing.are_in_one_line(a, b)
}

// Returns those of the pairs who are someone's birth parents, one in each file, and of whom one
// descends from the other. They can't be one person. That goes by the files' own links, as matching
// does, whatever the family has settled.
pub fn in_one_line(reunion: Reunion, pairs: Set<Pair>) -> Set<Pair> {
  var found = Set<Pair>()
  for child in 0..reunion.pairing.first_file_size {
    for (a, b) in one_from_each_file(reunion, child) {
      if not (a.kind.is_by_birth and b.kind.is_by_birth) { continue }
      pair = (a.person, b.person)
      if pairs.has(pair) and reunion.pairing.are_in_one_line(pair.0, pair.1) { found.add(pair) }
    }
  }

  found
}

// Pairs each parent whom only the first file gives the child with each whom only the second does.
fn one_from_each_file(reunion: Reunion, child: Size) -> List<(Parent, Parent)> {
  [first, second] = reunion.pairing.records(child) else return []
  others = parents_only_in(reunion, second)
  parents_only_in(reunion, first).flat_map(a => others.map(b => (a, b)))
}

fn parents_only_in(reunion: Reunion, record: Size) -> List<Parent> {
  reunion.trees.people[record].parents.filter(
    parent => reunion.stated_kinds(record, parent.person).size == 1
  )
}

// One file's records of two of a child's birth parents. That file may list one of them as a
// step-parent, and leave it to the other file to say birth.
data Listing { records: (Size, Size), side: Side, has_both_by_birth: Bool }

// Returns the child's rival parents of whom one file has both, each two just once. They're named by
// a file that has both by birth if there is one, and then by the first file before the second.
pub fn within_files(reunion: Reunion, child: Size) -> List<(Size, Size)> {
  records = reunion.pairing.records(child)
  if records.all(record => reunion.trees.people[record].childhood_families.size < 2) { return [] }

  records
    .flat_map(record => listings(reunion, record))
    .sorted_by(listing => (not listing.has_both_by_birth, Int(listing.side)))
    .group_by(listing => people_of(reunion, listing.records))
    .map((_, of_same_two) => of_same_two[0].records)
}

fn people_of(reunion: Reunion, records: (Size, Size)) -> (Size, Size) {
  (a, b) = (reunion.pairing.identity(records.0), reunion.pairing.identity(records.1))
  (min(a, b), max(a, b))
}

// Returns each two rivals among the parents of one of the child's records, in that file's order.
fn listings(reunion: Reunion, record: Size) -> List<Listing> {
  child = reunion.trees.people[record]
  parents = child.parents
    .filter(parent => is_birth_parent(reunion, record, parent.person))
    .sorted_by(parent => parent.person)

  var found = List<Listing>()
  for at, a in parents {
    for b in parents[at + 1..] {
      if are_a_couple(reunion, record, [a.person, b.person]) { continue }
      if not are_in_dispute(reunion, record, a.person, b.person) { continue }

      // An answer about a birth parent says birth, and it holds for both files.
      has_both_by_birth =
        [a, b].all(each => each.kind.is_by_birth or reunion.is_answered(record, each.person))

      found.push(Listing { records: (a.person, b.person), side: child.side, has_both_by_birth })
    }
  }

  found
}

// Returns true if either file has both parents in one of the child's families.
fn are_a_couple(reunion: Reunion, child: Size, parents: [Size]) -> Bool {
  reunion.pairing.records(child).any(record => {
    reunion.trees.people[record].childhood_families.any(family => {
      partners = reunion.trees.families[family].partners.map(each => each.person)
      parents.all(parent => reunion.pairing.records(parent).any(each => partners.has(each)))
    })
  })
}

fn is_birth_parent(reunion: Reunion, child: Size, parent: Size) -> Bool {
  reunion.kind(child, parent) is some(kind) and kind.is_by_birth
}

// Returns true if two birth parents can't both be right, and a link of theirs has no answer yet.
fn are_in_dispute(reunion: Reunion, child: Size, a: Size, b: Size) -> Bool {
  if reunion.is_answered(child, a) and reunion.is_answered(child, b) { return false }
  not are_mother_and_father(reunion, a, b) or reunion.descent.are_in_one_line(a, b)
}

fn are_mother_and_father(reunion: Reunion, a: Size, b: Size) -> Bool {
  people = reunion.trees.people
  sexes_differ(people[record_with_sex(reunion, a)], people[record_with_sex(reunion, b)])
}

// A record with no sex has the other file's, as it will in the combined tree.
fn record_with_sex(reunion: Reunion, record: Size) -> Size {
  if reunion.trees.people[record].sex is :unknown {
    reunion.pairing.matches[record]
  } else {
    record
  }
}
