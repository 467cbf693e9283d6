// Works out which of the two files' families are the same one. Joining families never gives a child
// a parent that neither file gave them.
import ./dates
import ./gedcom
import ./kinds { Kind }
import ./pairing { Pairing }
import ./trees { Child, Family, Partner, Role, Trees, spans_of }

// A family of the combined tree. Its people are given by `Pairing.identity`, and without details.
// One that an answer has split off from another has one partner, and no records.
pub data Household { records: List<Size>, partners: List<Partner>, children: List<Child> }

pub fn Household.members(self) -> List<Size> {
  @partners.map(partner => partner.person) + @children.map(child => child.person)
}

pub fn Household.has_partner(self, person: Size) -> Bool {
  @partners.any(partner => partner.person == person)
}

pub fn Household.role_of(self, person: Size) -> Role? {
  @partners.first_where(partner => partner.person == person)?.role
}

pub fn Household.has_child(self, person: Size) -> Bool {
  @children.any(child => child.person == person)
}

// Returns the positions of the households in which each person is a partner.
pub fn by_partner(households: [Household], people: Size) -> List<List<Size>> {
  claim every person, found in result {
    every at in found { at < households.size and households[at].has_partner(person) }
  }

  var found = List.filled(people, List<Size>())
  for at, household in households {
    for partner in household.partners { found[partner.person].push(at) }
  }

  found
}

pub fn of_couple(households_of: [List<Size>], a: Size, b: Size) -> List<Size> {
  households_of[a].filter(at => a != b and households_of[b].has(at))
}

// How well two families fit, from the best.
type Fit = same_couple_and_child | same_couple_and_wedding | same_couple | part_of_the_other

pub fn combine(trees: Trees, pairing: Pairing) -> List<Household> {
  var households = List<Household>(), rest = List<Household>()
  var by_member = Map<Size, List<Size>>()
  for at, family in trees.families {
    household = Household.of(pairing, at, family)
    if family.side is :second {
      rest.push(household)
      continue
    }

    for member in household.members() { by_member.get_or_insert(member, []).push(households.size) }
    households.push(household)
  }

  for wanted in Fit.all {
    for other in replace(edit rest, []) {
      nearby = other.members().flat_map(member => by_member.get(member) else List<Size>())
      found = nearby.first_where(at => {
        households[at].records.size == 1 and fit(trees, households[at], other) == wanted
      })

      if found is some(at) {
        households[at] = joined(households[at], other)
      } else {
        rest.push(other)
      }
    }
  }

  households + rest
}

fn Household.of(pairing: Pairing, at: Size, family: Family) -> Household {
  Household {
    records: [at],
    partners: family.partners.map(each => Partner {
      person: pairing.identity(each.person),
      role: each.role,
    }),
    children: family.children.map(child => Child {
      person: pairing.identity(child.person),
      kinds: child.kinds,
      kind_to_unknown_parents: child.kind_to_unknown_parents,
    }),
  }
}

fn fit(trees: Trees, a: Household, b: Household) -> Fit? {
  // Three partners share two places, so they can't be moved without changing what's said of them.
  if max(a.partners.size, b.partners.size) > 2
      and not (a.partners.size == b.partners.size
        and a.partners.all(each => b.partners.has(each))) {
    return none
  }

  if has_partners_of(a, b) and has_partners_of(b, a) {
    if a.children.any(child => b.has_child(child.person)) { return :same_couple_and_child }

    // With one parent unknown, these could be the children of two marriages.
    if a.partners.size < 2 { return none }
    weddings = [a, b].map(each => spans_of(trees.families[each.records[0]].facts, "MARR"))
    is_one_wedding = dates.best_agreement(weddings[0], weddings[1]) is not :unknown | :far
    return if is_one_wedding { :same_couple_and_wedding } else { :same_couple }
  }

  if adds_nothing_to(trees, a, b) or adds_nothing_to(trees, b, a) {
    :part_of_the_other
  } else {
    none
  }
}

fn has_partners_of(whole: Household, part: Household) -> Bool {
  part.partners.all(partner => whole.has_partner(partner.person))
}

// This is how it looks when one file has a mother's children, and the other knows their father too.
// But an adoption by her mustn't come to include him.
fn adds_nothing_to(trees: Trees, part: Household, whole: Household) -> Bool {
  family = trees.families[part.records[0]]
  has_partners_of(whole, part)
    and not part.children.is_empty()
    and part.children.all(child => whole.has_child(child.person))
    and not family.has_adoption
    and family.facts.all(fact => gedcom.is_bookkeeping(fact))
}

fn joined(first: Household, second: Household) -> Household {
  (fuller, other) = if second.partners.size > first.partners.size {
    (second, first)
  } else {
    (first, second)
  }

  var children = copy fuller.children
  for child in other.children {
    // The files may have put the couple in opposite roles.
    var kinds: [Kind?; 2] = [none, none]
    for partner in fuller.partners {
      theirs = other.partners.first_where(each => each.person == partner.person) else continue
      kinds[Int(partner.role)] = child.kind_to(theirs.role)
    }

    if edit children.first_where(each => each.person == child.person) is some(known) {
      for at, kind in kinds {
        if kind is some(said) { known.kinds[at] = known.kinds[at].reconciled_with(said) }
      }
    } else {
      children.push(Child { ..child, kinds: [kinds[0] else :unstated, kinds[1] else :unstated] })
    }
  }

  Household { records: first.records + second.records, partners: fuller.partners, children }
}
