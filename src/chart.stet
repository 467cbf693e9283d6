// Draws the guest of honor's descendants as an outline, and counts each generation and branch.
import printf
import unicode
import ./events { Accounts }
import ./generations { descendants, people_in_generation }
import ./households { Household, by_partner }
import ./labels
import ./reunion { Reunion }
import ./trees { Event }

pub fn counts(reunion: Reunion) -> List<Text> {
  unicode.format_table(count_rows(reunion), [:right, :left, :right]).lines().map(line => "{line}")
}

// Returns the table's cells: a row for each generation, and then one for the total.
fn count_rows(reunion: Reunion) -> List<List<Text>> {
  claim result.size >= 1 and every row in result { row.size == 3 }
  claim every at, row in result[..result.size - 1] {
    row[0] == signed_decimal(at + 1)
      and row[2]
        == decimal_with_commas(people_in_generation(reunion.descent, reunion.guest, at + 1))
  }

  // No generation is left without a row.
  claim every generation: Size {
    generation < result.size
      or people_in_generation(reunion.descent, reunion.guest, generation) == 0
  }

  claim result.last() is some(row)
    and row[1] == "All descendants"
    and row[2] == decimal_with_commas(descendants(reunion.descent, reunion.guest))

  sizes = generations.sizes(reunion.descent, reunion.guest, reunion.generations)
  var rows = List<List<Text>>()
  for at, size in sizes {
    rows.push(["{at + 1}", generation_name(at + 1), size.with_commas()])
  }

  rows.push(["", "All descendants", sizes.sum().with_commas()])
  rows
}

fn generation_name(generation: Size) -> Text {
  match generation {
    1 => "Children"
    2 => "Grandchildren"
    3 => "Great-grandchildren"
    4 => "Great-great-grandchildren"
    else => "{generation - 2}x great-grandchildren"
  }
}

// A line of the chart. If it's where someone is counted, their own family is drawn below it.
data Row { depth: Size, text: Text, counted: Size? = none }

// Each descendant has one line that begins with their generation's number.
pub fn draw(reunion: Reunion) -> List<Text> {
  outline(reunion).map(row => "│ ".repeat(row.depth) + row.text)
}

// Only the guest and her descendants are counted, each at the depth of their generation.
spec fn is_in_place(reunion: Reunion, row: Row) -> Bool {
  if row.counted is some(person) {
    reunion.generations.get(person) is some(some(n)) and n == row.depth
  } else {
    true
  }
}

fn outline(reunion: Reunion) -> List<Row> {
  claim every row in result { is_in_place(reunion, row) }

  households_of = by_partner(reunion.households, reunion.trees.people.size)
  var rows = List<Row>(), placed = Set<Size>()
  var waiting: List<Row> = [
    Row { depth: 0, text: caption(reunion, reunion.guest), counted: reunion.guest },
  ]
  while waiting.pop() is some(row) {
    invariant every each in rows { is_in_place(reunion, each) }
    invariant every each in waiting { is_in_place(reunion, each) }

    if row.counted is some(person) {
      waiting.append(family_rows(reunion, person, households_of[person], edit placed).reversed())
    }

    rows.push(row)
  }

  rows
}

// Returns a row for each of a descendant's partners and children.
fn family_rows(
  reunion: Reunion,
  person: Size,
  households: [Size],
  edit placed: Set<Size>,
) -> List<Row> {
  claim every row in result { is_in_place(reunion, row) }

  depth = reunion.generations[person] else panic("only descendants are counted")

  // A child who's in two of these families is drawn with the partner who is most their parent.
  var homes = Map<Size, (Int, Size)>()
  for at in households {
    for child in reunion.households[at].children {
      closeness = reunion.households[at].partners.count(each => child.kind_to(each.role).is_descent)
      if not (homes.get(child.person) is some(best) and best.0 >= closeness) {
        homes[child.person] = (closeness, at)
      }
    }
  }

  // Children with no other parent come first, so that they aren't drawn under someone else's name.
  var rows = List<Row>()
  for at in households.sorted_by(each => reunion.households[each].partners.size > 1) {
    household = reunion.households[at]
    for partner in household.partners {
      if partner.person != person {
        rows.push(Row {
          depth,
          text: "+ {caption(reunion, partner.person)}{couple_dates(reunion, household)}",
        })
      }
    }

    children = household.children.map(child => child.person).filter(child => homes[child].1 == at)
    for child in children.sorted_by(each => birth_order(reunion, each)) {
      kind = reunion.kind(child, person) else panic("no household has a link that's removed")
      text = caption(reunion, child)
      if kind.is_descent and reunion.generations[child] == depth + 1 and not placed.has(child) {
        placed.add(child)
        remark = if kind is :adopted { " (adopted)" } else { "" }
        rows.push(Row { depth: depth + 1, text: "{depth + 1} {text}{remark}", counted: child })
      } else {
        count = if reunion.generations[child] is none { "not counted" } else { "counted elsewhere" }
        rows.push(Row { depth: depth + 1, text: "- {text} ({kind.noun}, {count})" })
      }
    }
  }

  rows
}

// Those with no date come last.
fn birth_order(reunion: Reunion, at: Size) -> Int {
  births = reunion.births(at)
  births.min_by(span => span.latest - span.earliest).map(span => Int(span.latest))
    else Int.max_value()
}

fn caption(reunion: Reunion, at: Size) -> Text {
  name(reunion, at)
    + [Event.birth, Event.death]
      .map(event => dated(reunion, event, events.of_person(reunion, at, event)))
      .join("")
}

fn name(reunion: Reunion, at: Size) -> Text {
  if reunion.settled.name(reunion.pairing.identity(at)) is some(settled) {
    return labels.without_slashes(settled)
  }

  var names = List<Text>()
  for record in reunion.pairing.records(at) {
    names.push_unique(labels.name_of(reunion.trees.people[record]))
  }

  names.join(" / ")
}

fn couple_dates(reunion: Reunion, household: Household) -> Text {
  [Event.marriage, Event.divorce]
    .map(event => dated(reunion, event, events.of_household(reunion, household, event)))
    .join("")
}

fn dated(reunion: Reunion, event: Event, accounts: Accounts) -> Text {
  if accounts.summary(reunion.trees) is some(date) { ", {event.abbreviation} {date}" } else { "" }
}

// One of the guest's children, and how many people are counted with them, themselves included.
data Branch { head: Size, size: Int }

pub fn branches(reunion: Reunion) -> List<Text> {
  found = tally_branches(outline(reunion))

  // The table would drop a name's direction marks, which the printed chart shows as U+FFFD.
  var cells: List<List<Text>> = found.map(branch => {
    [printf.replace_control_chars(name(reunion, branch.head)), branch.size.with_commas()]
  })

  cells.push(["All branches", found.sum(branch => branch.size).with_commas()])
  unicode.format_table(cells, [:left, :right]).lines().map(line => "{line}")
}

// Someone who descends from two of her children is only in the branch where the chart counts them.
fn tally_branches(rows: [Row]) -> List<Branch> {
  claim result.map(branch => branch.head) == heads(rows)

  // Nobody whom the chart counts is left out, or is in two branches.
  claim result.sum(branch => branch.size)
    == rows.count(row => row.counted is not none and row.depth > 0)

  var found = List<Branch>()
  for row in rows {
    person = row.counted else continue
    if row.depth == 1 { found.push(Branch { head: person, size: 1 }) }
    if row.depth > 1 { found[found.size - 1].size += 1 }
  }

  found
}

spec fn heads(rows: [Row]) -> [Size] {
  rows.filter(row => row.depth == 1).filter_map(row => row.counted)
}
