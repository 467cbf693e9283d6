// Gives the two files' records their ids in the combined tree, and rewrites the files' lines to use
// those ids and the places that each couple has there.
import ./gedcom { Node }
import ./reunion { Reunion }
import ./trees { Role, Side }

pub type Renaming {
  new_ids: Map<(Side, Text), Text> = Map(),  // Of each file's people and families.
  households: Map<Text, Size> = Map(),       // The position of each household, by its new id.
  swapped: Set<(Side, Text)> = Set(),        // The families whose partners change places.
}

pub fn person_id(at: Size) -> Text { "I{at + 1}" }
pub fn family_id(at: Size) -> Text { "F{at + 1}" }

pub fn Renaming.of(reunion: Reunion) -> Renaming {
  pairing = reunion.pairing
  var renaming = Renaming {}
  for at, person in reunion.trees.people {
    renaming.new_ids[(person.side, person.id)] = person_id(pairing.identity(at))
  }

  for at, household in reunion.households {
    renaming.households[family_id(at)] = at
    for record in household.records {
      family = reunion.trees.families[record]
      renaming.new_ids[(family.side, family.id)] = family_id(at)
      keeps_places =
        family.partners.all(each => household.role_of(pairing.identity(each.person)) == each.role)

      if not keeps_places { renaming.swapped.add((family.side, family.id)) }
    }
  }

  renaming
}

// Returns the position of the household that a line of the combined tree points to.
pub fn Renaming.household_of(self, link: Node) -> Size? { @households.get(try link.target()) }

// Other records, such as notes and sources, get a letter that keeps the two files' ids apart.
pub fn Renaming.new_id(self, side: Side, id: Str) -> Text {
  @new_ids.get((side, "{id}")) else if side is :first { "A{id}" } else { "B{id}" }
}

pub fn Renaming.renamed(self, side: Side, node: Node) -> Node {
  is_swapped = node.target() is some(family) and @swapped.has((side, "{family}"))
  Node {
    tag: node.tag,
    value: if node.target() is some(id) and id != "VOID" {
      "@{@new_id(side, id)}@"
    } else {
      node.value
    },
    children: node.children.map(child => {
      var part = @renamed(side, child)
      if is_swapped and part.tag == "ADOP" { part.value = other_place(part.value) }
      part
    }),
  }
}

// Renames one of a record's own lines. A family's event may give the husband's age and the wife's.
pub fn Renaming.renamed_fact(self, side: Side, record_id: Str, fact: Node) -> Node {
  var kept = @renamed(side, fact)
  if @swapped.has((side, "{record_id}")) {
    for edit part in kept.children { part.tag = other_place(part.tag) }
  }

  kept
}

// Turns HUSB into WIFE and WIFE into HUSB, and leaves any other word alone.
fn other_place(word: Str) -> Text {
  role = Role.all.first_where(each => each.tag == word.trim().upper_ascii()) else return word
  role.opposite().tag
}
