// Rearranges the households to follow the links that the family has settled.
import ./households { Household }
import ./kinds { Kind, closer }
import ./settled { Settled }
import ./trees { Child, Partner }

// A link that had to leave its household, which is given by its position.
data Moved { from: Size, parent: Partner, child: Size, kind: Kind }

// Gives each link the kind that the family has settled, in every household that has it. If a
// household can't say that, the child leaves it, and keeps each other parent in a new one.
pub fn as_settled(take households: List<Household>, settled: Settled) -> List<Household> {
  if not settled.has_links() { return households }
  var moved = List<Moved>()
  for from, edit household in households {
    for child in replace(edit household.children, []) {
      if settled_child(child, household.partners, settled) is some(staying) {
        household.children.push(staying)
        continue
      }

      for parent in household.partners {
        kind = settled_kind(child, parent, settled) else continue
        moved.push(Moved { from, parent, child: child.person, kind })
      }
    }
  }

  added = households_for(moved, households)
  households + added
}

fn settled_kind(child: Child, parent: Partner, settled: Settled) -> Kind? {
  settled.kind(child.person, parent.person, child.kind_to(parent.role))
}

// Returns none if a partner is no parent of theirs, or if two partners who share a place differ.
fn settled_child(child: Child, partners: [Partner], settled: Settled) -> Child? {
  var changed = copy child
  for each in partners {
    changed.kinds[Int(each.role)] = try settled_kind(child, each, settled)
  }

  fits = partners.all(each => settled_kind(child, each, settled) == changed.kind_to(each.role))
  if fits { changed } else { none }
}

// Siblings who move stay together. A link is left out if another household already says as much.
fn households_for(moved: [Moved], existing: [Household]) -> List<Household> {
  var said = Map<(Size, Size), List<Kind>>()
  for household in existing {
    for parent in household.partners {
      for child in household.children {
        said.get_or_insert((child.person, parent.person), []).push(child.kind_to(parent.role))
      }
    }
  }

  var added = Map<(Size, Size), Household>()
  for link in moved {
    edit kinds = said.get_or_insert((link.child, link.parent.person), [])
    if kinds.any(kind => closer(kind, link.kind) == kind) { continue }
    kinds.push(link.kind)
    alone = Household { records: [], partners: [link.parent], children: [] }
    edit household = added.get_or_insert((link.from, link.parent.person), alone)
    household.children.push(Child { person: link.child, kinds: [link.kind, link.kind] })
  }

  added.values()
}
