// Collects what a file's lines say about one family's partners and children. What that makes each
// child to each partner is left to adoptions.stet, since it can depend on other families.
import ./gedcom { Node }
import ./kinds { Kind, better_informed }
import ./trees { Partner, Role, Side }

// The combined tree puts this on a link where one of a couple adopted the other's own child.
pub const own_child_mark = Node { tag: "_OWN", value: "Y" }

pub data StatedChild {
  person: Size,
  couple_kind: Kind = :unstated,                   // From PEDI and STAT.
  role_kinds: [Kind; 2] = [:unstated, :unstated],  // From _FREL, _MREL and ADOP.
  is_marked_own: Bool = false,
  details: List<Node> = [],
}

// What a file says about one parent overrides what it says about the couple.
pub fn StatedChild.stated_kind(self, role: Role) -> Kind {
  if @role_kinds[Int(role)] is :unstated { @couple_kind } else { @role_kinds[Int(role)] }
}

// It becomes a Family, which has the same fields.
pub data StatedFamily {
  side: Side,
  id: Text,
  facts: List<Node>,
  partners: List<Partner> = [],
  children: List<StatedChild> = [],
  has_adoption: Bool = false,
}

pub fn StatedFamily.add_partner(edit self, person: Size, role: Role, link: Node) {
  if not @partners.any(each => each.person == person) { @partners.push(Partner { person, role }) }
  edit partner = @partners.first_where(each => each.person == person) else panic("it's listed")
  for detail in link.children { partner.details.push_unique(detail) }
}

// A file may have two husbands or two wives. The second takes the empty place, so that a child can
// be something different to each of them.
pub fn StatedFamily.separate_roles(edit self) {
  if @partners.size != 2 or @partners[0].role != @partners[1].role { return }
  taken = @partners[0].role
  @partners[1].role = taken.opposite()
  for edit child in @children {
    if child.role_kinds[Int(taken.opposite())] is :unstated {
      child.role_kinds[Int(taken.opposite())] = child.role_kinds[Int(taken)]
    }
  }
}

// Returns the family's entry for this child, which is added if it's new.
fn StatedFamily.child(edit self, person: Size) -> edit StatedChild {
  if not @children.any(each => each.person == person) { @children.push(StatedChild { person }) }
  @children.first_where(each => each.person == person) else panic("it's listed")
}

pub fn StatedFamily.add_child(edit self, person: Size, link: Node) {
  edit child = @child(person)
  for detail in link.children {
    if detail == own_child_mark {
      child.is_marked_own = true
      continue
    }

    kind = read_kind(detail.value)
    if detail.tag is not "PEDI" | "_FREL" | "_MREL"
        and not (detail.tag == "STAT" and kind is :disproven) {
      child.details.push_unique(detail)
      continue
    }

    if Role.all.first_where(each => each.kind_tag == detail.tag) is some(role) {
      child.note_kind(role, kind)
    } else if kind is :disproven or child.couple_kind is :disproven {
      child.couple_kind = :disproven
    } else {
      child.couple_kind = better_informed(child.couple_kind, kind)
    }

    // The line itself is written afresh, so its notes and citations move up to the link.
    for note in detail.children {
      if note.tag != "PHRASE" { child.details.push_unique(note) }
    }

    if kind is :other {
      words = detail.value_of("PHRASE") else detail.value
      child.details.push_unique(Node { tag: "NOTE", value: "Relationship: {words}" })
    }
  }
}

// `link` is the FAMC line of an ADOP event in the child's record.
pub fn StatedFamily.add_adoption(edit self, person: Size, link: Node) {
  @has_adoption = true
  edit child = @child(person)
  for role in Role.all {
    if adopts(link, role) { child.note_kind(role, :adopted) }
  }
}

// An adoption's link to a family may say that just one of the couple adopted the child.
pub fn adopts(link: Node, role: Role) -> Bool {
  adopter = (link.value_of("ADOP") else "").upper_ascii()
  adopter == role.tag or adopter is not "HUSB" | "WIFE"
}

fn StatedChild.note_kind(edit self, role: Role, kind: Kind) {
  @role_kinds[Int(role)] = better_informed(@role_kinds[Int(role)], kind)
}

fn read_kind(word: Str) -> Kind {
  match word.trim().lower_ascii() {
    "birth" | "natural" | "biological" => :birth
    "adopted" | "adoptive" => :adopted
    "step" | "stepchild" => :step
    "foster" | "guardian" => :foster
    "disproven" => :disproven
    "" | "unknown" | "private" | "sealing" => :unstated
    else => :other
  }
}
