// Gathers what the two files say for and against two records being one person.
import ./dates
import ./kinds { Kind, kinds_clash }
import ./names
import ./pairing { Pairing }
import ./trees { Marriage, Person, Relation, Trees }
import ./verdict { Evidence }

// A record of the first file, and one of the second.
pub type Pair = (Size, Size)

// What's known so far. `apart` has the pairs that the family says are two people.
pub data Knowledge { trees: read Trees, pairing: read Pairing, apart: read Set<Pair> }

pub fn Knowledge.evidence(self, a: Size, b: Size) -> Evidence {
  first = @trees.people[a]
  second = @trees.people[b]
  parents = @counterparts(a, b, :parent)
  children = @counterparts(a, b, :child)
  siblings = if parents.is_empty() { @joined_siblings(a, b) } else { [] }
  shares_a_parent = not parents.is_empty() or siblings.any(pair => @is_full_sibling(a, b, pair))
  partners = @counterparts(a, b, :partner)
  shares_a_partner = not partners.is_empty()

  differs_as_child = parents.any(((x, y)) => kinds_clash(kind_of(first, x), kind_of(second, y)))
  differs_as_parent = children.count(((x, y)) => {
    (p, q) = (kind_of(@trees.people[x], a), kind_of(@trees.people[y], b))
    is_couples_own = shares_a_partner and [x, y].any(at => is_adopted_by_couple(@trees.people[at]))

    // A file that doesn't mention an adoption may mean the birth mother, and the other the adoptive
    // one. That's ruled out if both files have her with a partner who adopted the child too.
    if is_couples_own { kinds_clash(p, q) } else { assuming_birth(p) != assuming_birth(q) }
  })

  Evidence {
    given_name: names.compare_given(first.names, second.names),
    birth: dates.best_agreement(first.births, second.births),
    death: dates.best_agreement(first.deaths, second.deaths),
    shares_a_parent,
    shares_both_parents: parents.size >= 2,
    shares_a_half_sibling: not shares_a_parent and not siblings.is_empty(),
    shares_a_partner,
    shares_a_child: children.size > differs_as_parent,
    sexes_differ: sexes_differ(first, second),
    died_too_early: died_too_early(@trees, first, second) or died_too_early(@trees, second, first),
    name_may_have_passed: name_may_have_passed(first, second)
      or name_may_have_passed(second, first),
    surnames_differ: surnames_differ(@trees, first, second),
    marriages_differ: marriages_differ(@trees, first, second, partners),
    parents_differ: @parents_differ(first, second, parents),
    is_disputed_child: differs_as_child,
    roles_differ: differs_as_child or (differs_as_parent > 0 and not shares_a_parent),
  }
}

// Returns the relatives of a and b who are joined, or who look as if they will be.
fn Knowledge.counterparts(self, a: Size, b: Size, relation: Relation) -> List<Pair> {
  var found = List<Pair>()
  others = @trees.relatives(b, relation)
  for x in @trees.relatives(a, relation) {
    for y in others {
      if @pairing.matches[x] == y or @look_alike(x, y, relation) { found.push((x, y)) }
    }
  }

  found
}

fn Knowledge.look_alike(self, a: Size, b: Size, relation: Relation) -> Bool {
  if @pairing.is_joined(a) or @pairing.is_joined(b) or @apart.has((a, b)) { return false }
  first = @trees.people[a]
  second = @trees.people[b]
  birth = dates.best_agreement(first.births, second.births)

  // Brothers often give their children the same names, so a child needs a date too.
  dates_fit = if relation is :child { birth.is_positive() } else { birth is not :far }
  dates_fit and not sexes_differ(first, second) and have_one_name(@trees, a, b)
}

fn have_one_name(trees: Trees, a: Size, b: Size) -> Bool {
  names.compare_given(trees.people[a].names, trees.people[b].names).is_positive()
    and not suffixes_clash(trees, (a, b))
    and not surnames_differ(trees, trees.people[a], trees.people[b])
}

pub fn have_partners_with_one_name(trees: Trees, first: Person, second: Person) -> Bool {
  first.partners.any(a => second.partners.any(b => have_one_name(trees, a, b)))
}

fn Knowledge.joined_siblings(self, a: Size, b: Size) -> List<Pair> {
  others = Set.of(@trees.relatives(b, :sibling))
  @trees.relatives(a, :sibling)
    .map(sibling => (sibling, @pairing.matches[sibling]))
    .filter(pair => others.has(pair.1))
}

// Returns true if each file gives the sibling the same parents as its own record. With just one
// known parent in each, a and b could still be the sibling's mother's child and father's child.
fn Knowledge.is_full_sibling(self, a: Size, b: Size, sibling: Pair) -> Bool {
  has_same_parents(@trees.people[a], @trees.people[sibling.0])
    and has_same_parents(@trees.people[b], @trees.people[sibling.1])
    and not [a, b].all(at => forebears(@trees.people[at]).count(each => @is_known(each)) == 1)
}

fn has_same_parents(a: Person, b: Person) -> Bool { forebears(a).sorted() == forebears(b).sorted() }

fn forebears(child: Person) -> List<Size> {
  child.parents.filter(parent => parent.kind.is_descent).map(parent => parent.person)
}

// Someone who has no name could be anyone, until they're joined.
fn Knowledge.is_known(self, at: Size) -> Bool {
  @pairing.is_joined(at) or @trees.people[at].names.has_given_name()
}

// Each has a birth parent whom the other lacks, and those two aren't a mother and a father.
fn Knowledge.parents_differ(self, first: Person, second: Person, shared_parents: [Pair]) -> Bool {
  others = @unshared_birth_parents(second, shared_parents.map(pair => pair.1))
  @unshared_birth_parents(first, shared_parents.map(pair => pair.0))
    .any(x => others.any(y => not sexes_differ(@trees.people[x], @trees.people[y])))
}

fn Knowledge.unshared_birth_parents(self, child: Person, shared_parents: [Size]) -> List<Size> {
  child.parents
    .filter(parent => parent.kind.is_by_birth and not shared_parents.has(parent.person))
    .map(parent => parent.person)
    .filter(at => @is_known(at))
}

fn kind_of(child: Person, parent: Size) -> Kind {
  (child.parents.first_where(each => each.person == parent) else panic("that's a parent")).kind
}

fn is_adopted_by_couple(child: Person) -> Bool {
  child.parents.count(parent => parent.kind is :adopted) >= 2
}

fn assuming_birth(kind: Kind) -> Kind {
  if kind is :unstated { :birth } else { kind }
}

pub fn sexes_differ(a: Person, b: Person) -> Bool {
  (a.sex, b.sex) is (:female, :male) | (:male, :female)
}

pub fn suffixes_clash(trees: Trees, pair: Pair) -> Bool {
  names.suffixes_clash(trees.people[pair.0].names, trees.people[pair.1].names)
}

fn surnames_differ(trees: Trees, a: Person, b: Person) -> Bool {
  if a.names.surnames.is_empty() or b.names.surnames.is_empty() { return false }

  // One man's wives may all have his surname, so that doesn't make up for two maiden names.
  (ours, theirs) = own_surnames(trees, a, b)
  if not ours.is_empty() and not theirs.is_empty() { return not names.share_surname(ours, theirs) }

  not could_have_surname_of(trees, a, b) and not could_have_surname_of(trees, b, a)
}

// Returns each record's surnames, without those that may have come from a partner in either file.
fn own_surnames(trees: Trees, a: Person, b: Person) -> (List<Text>, List<Text>) {
  married = [a, b]
    .flat_map(person => if person.sex is :male { [] } else { person.partners })
    .flat_map(at => trees.people[at].names.surnames)

  (
    a.names.surnames.filter(name => not names.share_surname([name], married)),
    b.names.surnames.filter(name => not names.share_surname([name], married)),
  )
}

// Returns true if the two have a partner in common, but may be from two of that partner's
// marriages.
fn marriages_differ(trees: Trees, first: Person, second: Person, partners: [Pair]) -> Bool {
  if partners.is_empty() { return false }
  if names.asides_clash(first.names, second.names) { return true }
  (ours, theirs) = own_surnames(trees, first, second)
  has_one_surname = names.share_surname(ours, theirs)
  not partners.any(((x, y)) => {
    first.marriages.any(a => second.marriages.any(b => {
      // Each cousin may know different children, but it takes a surname to show that.
      a.partner == x
        and b.partner == y
        and not dates_differ(a, b)
        and (has_one_surname or not (a.has_children and b.has_children))
    }))
  })
}

fn dates_differ(a: Marriage, b: Marriage) -> Bool {
  dates.best_agreement(a.weddings, b.weddings) is :far
    or dates.is_surely_before(a.divorces, b.weddings)
    or dates.is_surely_before(b.divorces, a.weddings)
}

// A woman may be listed under a partner's surname. That isn't assumed of a man, or a widow's second
// husband would seem to have her first husband's name.
fn could_have_surname_of(trees: Trees, person: Person, other: Person) -> Bool {
  surnames = other.names.surnames
  names.share_surname(person.names.surnames, surnames)
    or (person.sex is not :male
      and person.partners.any(at => names.share_surname(trees.people[at].names.surnames, surnames)))
}

// Parents often gave a dead child's name to a later one, and a widower may marry another Mary.
fn died_too_early(trees: Trees, person: Person, other: Person) -> Bool {
  if dates.is_surely_before(person.deaths, other.births)
      or other.marriages.any(each => dates.is_surely_before(person.deaths, each.weddings))
      or other.children.any(at => dates.is_long_before(person.deaths, trees.people[at].births)) {
    return true
  }

  if not (person.has_childhood_death or dates.is_within_childhood(person.births, person.deaths)) {
    return false
  }

  if not (other.partners.is_empty() and other.children.is_empty()) { return true }
  not dates.best_agreement(person.births, other.births).is_positive()
    and not dates.best_agreement(person.deaths, other.deaths).is_positive()
}

// Returns true if the person may have died as a child, and the other may have been born afterward.
// Births that roughly agree don't rule that out, since "about 1951" fits the next child too.
fn name_may_have_passed(person: Person, other: Person) -> Bool {
  births = if person.births.is_empty() { other.births } else { person.births }
  had_a_family = not (person.partners.is_empty() and person.children.is_empty())
  may_have_died_young = if had_a_family {
    dates.is_within_childhood(births, person.deaths)
  } else if births.is_empty() {
    not person.deaths.is_empty()
  } else {
    dates.may_be_within_childhood(births, person.deaths)
  }

  (may_have_died_young or person.has_childhood_death)
    and not dates.is_surely_before(other.births, person.deaths)
    and dates.best_agreement(person.births, other.births) is not :same_day
    and not dates.best_agreement(person.deaths, other.deaths).is_positive()
}
