// Joins generated trees that are full of namesakes and contradictions, and checks the rules in
// NOTES.md against the combined file and the chart, with slow and obvious code.
import ./chart
import ./export
import ./gedcom { Node, Record }
import ./sketch { gedcom_of, trees_of }

const size = 6

type Someone = Int where 0 <= it < size
type Given = rose | rosie | john

table Born | text: Str {
  undated  | ""
  day      | "1 MAY 1950"
  about    | "ABT 1951"
  later    | "1952"
}

data Member { given: Given, born: Born }
data Link { child: Someone, father: Someone?, mother: Someone?, kind: Kind }
data Tree { members: [Member; size], links: List<Link> }

// The second file is mostly a copy of the first, or few records would be joined.
data World { first: Tree, changes: List<(Someone, Member)>, extra_links: List<Link>, kept: u8 }

fn World.second(self) -> Tree {
  var tree = Tree { members: @first.members, links: @first.links.last_items(@kept) + @extra_links }
  for (at, member) in @changes.first_items(2) { tree.members[at] = member }
  tree
}

// Each file lists parents before children, so it has no loop. But `turn` rotates who is who, so the
// two files together may have one.
fn Tree.sketch(self, prefix: Str, turn: Someone) -> Text {
  var lines = List<Text>()
  for at, member in @members {
    lines.push("{prefix}{at} U {member.given.name}; {member.born.text}")
  }

  for link in @links {
    couple = [link.father, link.mother].map(parent => {
      if parent is some(at) and at < link.child { "{prefix}{(at + turn) % size}" } else { "?" }
    })

    lines.push("{couple.join("+")} > {prefix}{(link.child + turn) % size}:{link.kind.name}")
  }

  lines.join("\n")
}

fn lines_of(record: Record, tag: Str) -> List<Node> {
  record.node.children.filter(line => line.tag == tag)
}

fn targets(record: Record, tag: Str) -> List<Text> {
  lines_of(record, tag).map(line => line.value.replace("@", ""))
}

fn people_in(records: [Record]) -> List<Record> {
  records.filter(record => record.node.tag == "INDI")
}

fn origins(person: Record) -> List<Text> {
  lines_of(person, "SOUR").map(line => line.children[0].value)
}

// Returns (parent, child) for each link by birth or adoption.
fn descent_in(records: [Record]) -> Set<(Text, Text)> {
  var links = Set<(Text, Text)>()
  for family in records {
    for line in lines_of(family, "CHIL") {
      child =
        records.first_where(record => "@{record.id}@" == line.value) else panic("no such child")
      pedigree = lines_of(child, "FAMC").first_where(link => link.value == "@{family.id}@")
      for (role, tag) in [("HUSB", "_FREL"), ("WIFE", "_MREL")] {
        kind = line.value_of(tag) else pedigree?.value_of("PEDI") else "birth"
        if kind is not "birth" | "adopted" { continue }
        for parent in targets(family, role) { links.add((parent, child.id)) }
      }
    }
  }

  links
}

fn children_of(links: Set<(Text, Text)>, parents: Set<Text>) -> Set<Text> {
  Set.of(links.keys().filter(link => parents.has(link.0)).map(link => link.1))
}

// Returns each way in which one file relates two people, as (relation, from, to).
fn relations_in(records: [Record]) -> Set<(Text, Text, Text)> {
  var found = Set<(Text, Text, Text)>()
  for family in records {
    couple = targets(family, "HUSB") + targets(family, "WIFE")
    for a in couple {
      for b in couple { found.add(("partner", a, b)) }
    }

    for child in targets(family, "CHIL") {
      for parent in couple {
        found.extend([("child", parent, child), ("parent", child, parent)])
      }

      for other in records {
        shares_parent = (targets(other, "HUSB") + targets(other, "WIFE")).any(id => couple.has(id))
        if not shares_parent { continue }
        for sibling in targets(other, "CHIL") { found.add(("sibling", child, sibling)) }
      }
    }
  }

  found
}

data Run { first: List<Record>, second: List<Record>, combined: List<Record>, reunion: Reunion }

// The guest is a0 and b0.
fn run(first: Str, second: Str, guest: NamedPair = ("a0", "b0")) -> Run {
  reunion = Reunion.of(trees_of(first, second), Request { guest })
  Run {
    first: gedcom.read(gedcom_of(first)),
    second: gedcom.read(gedcom_of(second)),
    combined: gedcom.read(export.write(reunion.trees, reunion.pairing, reunion.households)),
    reunion,
  }
}

fn Run.new_id(self, original: Str) -> Text {
  holders = people_in(@combined).filter(person => origins(person).has(original))
  expect holders.size == 1
  holders[0].id
}

fn Run.joined(self) -> List<(Text, Text)> {
  people_in(@combined).filter_map(person => if origins(person) is [a, b] { (a, b) } else { none })
}

fn Run.check_nobody_is_their_own_ancestor(self) {
  links = descent_in(@combined)
  for person in people_in(@combined) {
    var below = Set.of([person.id])
    for _ in 0..2 * size {
      below = children_of(links, below)
      expect not below.has(person.id)
    }
  }
}

fn Run.check_one_record_from_each_file(self) {
  for person in people_in(@combined) {
    expect origins(person).map(id => "{id[..1]}").join("") is "a" | "b" | "ab"
  }
}

fn Run.check_matches_spread_from_the_guest(self) {
  first = relations_in(@first)
  second = relations_in(@second)
  var reached: List<(Text, Text)> = [("a0", "b0")]
  for _ in 0..size {
    for (a, b) in @joined() {
      is_relative = reached.any(((x, y)) => {
        ["parent", "child", "partner", "sibling"].any(
          how => first.has(("{how}", x, a)) and second.has(("{how}", y, b))
        )
      })

      if is_relative { reached.push_unique((a, b)) }
    }
  }

  expect Set.of(reached) == Set.of(@joined())
}

fn Run.check_dates_and_links_are_kept(self) {
  var links = Set<(Text, Text)>()
  for (source, records) in [("@S1@", @first), ("@S2@", @second)] {
    for (parent, child) in descent_in(records) { links.add((@new_id(parent), @new_id(child))) }
    for person in people_in(records) {
      merged =
        @combined.first_where(record => record.id == @new_id(person.id)) else panic("it's there")
      cited =
        lines_of(merged, "BIRT").filter(birth => birth.children.any(part => part.value == source))
      expect cited.map(birth => birth.children[0])
        == lines_of(person, "BIRT").map(birth => birth.children[0])
    }
  }

  expect descent_in(@combined) == links
}

fn Run.check_each_descendant_is_counted_once(self) {
  links = descent_in(@combined)
  drawn = chart.draw(@reunion).map(line => line.replace("│ ", ""))
  var generation = Set.of([@new_id("a0")]), seen = Set<Text>()
  for number in 1..=2 * size {
    seen.add_all(generation)
    generation = children_of(links, generation).difference(seen)
    expect generations.count(@reunion.pairing, @reunion.generations, number) == generation.size
    expect drawn.count(line => line.starts_with("{number} ")) == generation.size
  }
}

test "the combined tree keeps every rule" (world: World, turn: Someone?) {
  result = run(world.first.sketch("a", 0), world.second().sketch("b", turn else 0))
  result.check_nobody_is_their_own_ancestor()
  result.check_one_record_from_each_file()
  result.check_matches_spread_from_the_guest()
  result.check_dates_and_links_are_kept()
  result.check_each_descendant_is_counted_once()
}

test "who is joined doesn't depend on which file comes first" (world: World) {
  first = world.first.sketch("a", 0)
  second = world.second().sketch("b", 0)
  swapped = run(second, first, ("b0", "a0")).joined().map(((b, a)) => (a, b))
  expect Set.of(run(first, second).joined()) == Set.of(swapped)
}
