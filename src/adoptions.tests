// The guest's partner adopts Sam. The files say so in many ways, and may give him other parents.
import ./reunion { Reunion }
import ./sketch { LinkWord, answered, detail, gedcom_of, read_back, trees_from_gedcom }
import ./trees { Trees }

type Adoption = event | line | event_for_each | event_for_both

// One of Sam's other families, which has one parent. A rival is of the guest's sex.
type Parent = rival | rivals_partner | guest

data Account {
  guest_role: Role,
  adoption: Adoption,
  of_couple: LinkWord?,
  of_guest: LinkWord?,
  other_families: [(Parent, LinkWord?)?; 2],
}

// Without a sex, someone's place in a family says if they're a mother or a father.
type Sexes = guest_is_female | guest_is_male | unrecorded

// Sam is first in the file, and the guest is second.
fn Account.file(self, sexes: Sexes) -> Text {
  (ours, theirs) = (@guest_role, @guest_role.opposite())
  var sam = "0 @s@ INDI\n1 FAMC @f@\n{detail("PEDI", @of_couple)}"
  var families = "0 @f@ FAM\n1 {ours.tag} @r@\n1 {theirs.tag} @p@\n1 CHIL @s@\n"
  families.add(detail(ours.kind_tag, @of_guest))
  event = "1 ADOP\n2 FAMC @f@\n3 ADOP"
  match @adoption {
    :event => sam.add("{event} {theirs.tag}\n")
    :line => families.add(detail(theirs.kind_tag, :adopted))
    :event_for_each => sam.add("{event} {theirs.tag}\n{event} {ours.tag}\n")
    :event_for_both => sam.add("{event} BOTH\n")
  }

  for at, other in @other_families {
    (parent, word) = other else continue
    (id, role) = match parent {
      :rival => ("e", ours)
      :rivals_partner => ("c", theirs)
      :guest => ("r", ours)
    }

    families.add("0 @g{at}@ FAM\n1 {role.tag} @{id}@\n1 CHIL @s@\n{detail(role.kind_tag, word)}")
  }

  (sex, opposite) = match sexes {
    :guest_is_female => ("F", "M")
    :guest_is_male => ("M", "F")
    :unrecorded => ("U", "U")
  }

  adults = [("r", sex), ("p", opposite), ("e", sex), ("c", opposite)].map(
    ((id, letter)) => "0 @{id}@ INDI\n1 SEX {letter}\n"
  )

  "0 HEAD\n{sam}{adults.join("")}{families}0 TRLR\n"
}

fn kind_of(word: LinkWord?) -> Kind {
  Kind.from_name(word?.name else "unstated") else panic("it's one")
}

// Returns the closest link that Sam's other families give him to this parent.
fn Account.other_link(self, parent: Parent) -> Kind? {
  @other_families
    .filter_map(other => if other is some((who, word)) and who == parent {
      kind_of(word)
    } else {
      none
    })
    .min_by(kind => Int(kind))
}

// What Sam is to the guest, by the rule in README.md and NOTES.md.
fn Account.expected(self) -> Kind {
  stated: Kind? = if @adoption is :event_for_each | :event_for_both {
    if @of_guest is :birth { :birth } else { :adopted }
  } else if @of_guest is not none {
    kind_of(@of_guest)
  } else if @of_couple is :birth | :step | :foster {
    kind_of(@of_couple)
  } else {
    none
  }

  [stated, @other_link(:guest)].filter_map(kind => kind).min_by(kind => Int(kind))
    else if @other_link(:rival) is :birth | :unstated { :step } else { :unstated }
}

// Generated accounts seldom leave the guest's link unsaid, which is when the rule applies.
fn Account.variants(self) -> List<Account> {
  unsaid = Account { ..self, of_guest: none }
  [self, unsaid, Account { ..unsaid, of_couple: none }, Account { ..unsaid, of_couple: :adopted }]
}

fn read(file: Str) -> Trees { trees_from_gedcom(file, gedcom_of("")) }

fn link_to(trees: Trees, parent: Size) -> Kind? {
  trees.people[0].parents.first_where(each => each.person == parent)?.kind
}

test "an adoption that names one of a couple is never the other's" (
  account: Account,
  sexes: Sexes,
) {
  for variant in account.variants() {
    trees = read(variant.file(sexes))
    expect link_to(trees, 1) == variant.expected()
    expect link_to(trees, 2) == :adopted
  }
}

fn joined(first: Str, second: Str, answers: Str) -> Reunion {
  same = ["s", "p", "e", "c"].map(id => "same {id}={id}\n").join("")
  answered(trees_from_gedcom(first, second.replace("@r@", "@R@")), same + answers)
}

fn check_read_back(
  a: Account,
  b: Account,
  sexes: Sexes,
  of_guest: LinkWord?,
  of_partner: LinkWord?,
) {
  lines = [("r", of_guest), ("p", of_partner)].filter_map(
    ((id, word)) => "child 1:s of 1:{id} {(try word).name}\n"
  )

  reunion = joined(a.file(sexes), b.file(sexes), lines.join(""))
  if of_guest is not none { expect reunion.kind(0, 1) == kind_of(of_guest) }

  back = read_back(reunion)
  for parent in 1..=4 {
    is_linked = not reunion.stated_kinds(0, parent).is_empty()
    expect link_to(back, parent) == if is_linked { reunion.kind(0, parent) } else { none }
  }
}

test "the combined tree reads back with the same links, whatever is said of the adoption" (
  a: Account,
  b: Account,
  sexes: Sexes,
  of_guest: LinkWord?,
  of_partner: LinkWord?,
) {
  for first in a.variants() {
    for second in b.variants() {
      check_read_back(first, second, sexes, none, none)
      check_read_back(first, second, sexes, of_guest, of_partner)
    }
  }
}
