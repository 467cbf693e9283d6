// Decides what each child is to each of a family's partners. That's what the file states, except
// where just one of a couple adopted the child. That adoption isn't the other's, so the child's
// other families have to say what the child is to that other.
import ./kinds { Kind, closest, farthest }
import ./stated { StatedChild, StatedFamily }
import ./trees { Child, Family, Partner, Person, Role }

// What one family says that a child is to one of its partners.
data Link { parent: Size, is_mother: Bool, kind: Kind }

// A parent's place in the family only counts if their sex isn't recorded.
fn Link.of(child: StatedChild, parent: Partner, people: [Person]) -> Link {
  sex = people[parent.person].sex
  is_mother = sex is :female or (sex is :unknown and parent.role is :wife)
  Link { parent: parent.person, is_mother, kind: child.stated_kind(parent.role) }
}

pub fn decide(take families: List<StatedFamily>, people: [Person]) -> List<Family> {
  links = stated_links(families, people)
  var decided = List<Family>()
  for family in take families {
    children = family.children.map(child => Child {
      person: child.person,
      kinds: [
        decide_kind(child, :husband, family.partners, people, links[child.person]),
        decide_kind(child, :wife, family.partners, people, links[child.person]),
      ],
      kind_to_unknown_parents: child.couple_kind,
      details: child.details,
    })

    StatedFamily { side, id, facts, partners, has_adoption, .. } = take family
    decided.push(Family { side, id, facts, partners, children, has_adoption })
  }

  decided
}

// Returns each person's links to their parents, apart from those that are left to be decided.
fn stated_links(families: [StatedFamily], people: [Person]) -> List<List<Link>> {
  var links = List.filled(people.size, List<Link>())
  for family in families {
    for child in family.children {
      for parent in family.partners {
        if is_only_adopted_by_other(child, parent.role) { continue }
        links[child.person].push(Link.of(child, parent, people))
      }
    }
  }

  links
}

// Returns true if all that puts the child with this one of a couple is the other's adoption.
fn is_only_adopted_by_other(child: StatedChild, role: Role) -> Bool {
  child.role_kinds[Int(role)] is :unstated
    and child.role_kinds[Int(role.opposite())] is :adopted
    and child.couple_kind is :unstated | :adopted
    and not child.is_marked_own
}

fn decide_kind(
  child: StatedChild,
  role: Role,
  partners: [Partner],
  people: [Person],
  links: [Link],
) -> Kind {
  if not is_only_adopted_by_other(child, role) { return child.stated_kind(role) }
  found = partners
    .filter(parent => parent.role == role)
    .map(parent => kind_beside_adoption(Link.of(child, parent, people), links))

  // Two of three partners may share the place, and then neither gains a child from the other.
  farthest(found) else child.stated_kind(role)
}

// The child is her own, unless another family says otherwise of her, or has another birth mother.
// It's the same for a father.
fn kind_beside_adoption(link: Link, links: [Link]) -> Kind {
  if kind_in(links, link.parent) is some(kind) {
    return if kind.is_descent { :unstated } else { kind }
  }

  has_another = links.any(other => {
    other.is_mother == link.is_mother and kind_in(links, other.parent)?.is_by_birth == true
  })

  if has_another { :step } else { :unstated }
}

fn kind_in(links: [Link], parent: Size) -> Kind? {
  closest(links.filter(link => link.parent == parent).map(link => link.kind))
}
