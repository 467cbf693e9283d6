// Joins generated trees that are full of namesakes and contradictions, and checks the rules in
// NOTES.md against the combined file and the printed report, with slow and obvious code.
import ./export
import ./gedcom { Node, Record }
import ./report
import ./sketch { gedcom_of, trees_of }

const size = 6

type Someone = Int where 0 <= it < size
type Given = rose | rosie | john

table Surname | text: Str {
  missing     | ""
  hale        | "/Hale/"
  marsh       | "/Marsh/"
}

table Suffix | text: Str | number: Int {
  senior     | "Sr."     | 1
  junior     | "Jr."     | 2
  second     | "II"      | 2
}

table Sex | letter: Str {
  unknown | "U"
  female  | "F"
  male    | "M"
}

table When | text: Str    | earliest: Int | latest: Int {
  undated  | ""           | 0             | 9999
  day      | "1 MAY 1950" | 1950          | 1950
  about    | "ABT 1951"   | 1949          | 1953
  later    | "1952"       | 1952          | 1952
  far      | "1990"       | 1990          | 1990
}

data Member { given: Given, surname: Surname, suffix: Suffix?, sex: Sex, born: When, died: When? }

data Link {
  child: Someone,
  sibling: Someone?,
  father: Someone?,
  mother: Someone?,
  kind: Kind,
  married: When,
}

data Tree { members: [Member; size], links: List<Link> }

// Small changes leave two records alike enough to be joined, or to be in doubt.
type Change = member(Member) | given(Given) | born(When) | died(When)

// The second file is mostly a copy of the first, or few records would be joined.
data World {
  first: Tree,
  changes: List<(Someone, Change)>,
  extra_links: List<Link>,
  kept: u8,
  remarried: When?,
  suffix: Suffix?,  // It replaces each of the first file's suffixes.
}

fn World.second(self) -> Tree {
  var tree = Tree { members: @first.members, links: @first.links.last_items(@kept) + @extra_links }
  for (at, change) in @changes.first_items(4) {
    match change {
      :member(member) => tree.members[at] = member
      :given(given) => tree.members[at].given = given
      :born(born) => tree.members[at].born = born
      :died(died) => tree.members[at].died = died
    }
  }

  for edit member in tree.members {
    if member.suffix is not none { member.suffix = @suffix else member.suffix }
  }

  for edit link in tree.links { link.married = @remarried else link.married }
  tree
}

// Each file lists parents before children, so it has no loop. But `turn` rotates who is who, so the
// two files together may have one.
fn Tree.sketch(self, prefix: Str, turn: Someone) -> Text {
  var lines = List<Text>()
  for at, member in @members {
    name = "{member.given.name} {member.surname.text} {member.suffix?.text else ""}"
    died = member.died else :undated
    lines.push("{prefix}{at} {member.sex.letter} {name}; {member.born.text}; {died.text}")
  }

  for link in @links {
    children = [link.child, link.sibling else link.child]
    couple = [link.father, link.mother].map(parent => {
      if parent is some(at) and children.all(child => at < child) {
        "{prefix}{(at + turn) % size}"
      } else {
        "?"
      }
    })

    entries = children.map(child => "{prefix}{(child + turn) % size}:{link.kind.name}")
    lines.push("{couple.join("+")} > {entries.join(" ")}; {link.married.text}")
  }

  lines.join("\n")
}

// An answer is about someone and their copy, unless it names another.
data Answer { is_same: Bool, first: Someone, second: Someone? }

// The guest is a0 and b0.
fn request_of(answers: [Answer]) -> Request {
  var request = Request { guest: ("a0", "b0") }
  for answer in answers.first_items(3) {
    pair = ("a{answer.first}", "b{answer.second else answer.first}")
    if answer.is_same { request.same.push(pair) } else { request.different.push(pair) }
  }

  request
}

fn Request.known(self) -> List<NamedPair> { [@guest] + @same }

fn lines_of(record: Record, tag: Str) -> List<Node> {
  record.node.children.filter(line => line.tag == tag)
}

fn targets(record: Record, tag: Str) -> List<Text> {
  lines_of(record, tag).map(line => line.value.replace("@", ""))
}

fn people_in(records: [Record]) -> List<Record> {
  records.filter(record => record.node.tag == "INDI")
}

fn origins(person: Record) -> List<Text> {
  lines_of(person, "SOUR").map(line => line.children[0].value)
}

// Returns (parent, child) for each link by birth or adoption.
fn descent_in(records: [Record]) -> Set<(Text, Text)> {
  var links = Set<(Text, Text)>()
  for family in records {
    for line in lines_of(family, "CHIL") {
      child =
        records.first_where(record => "@{record.id}@" == line.value) else panic("no such child")
      pedigree = lines_of(child, "FAMC").first_where(link => link.value == "@{family.id}@")
      for (role, tag) in [("HUSB", "_FREL"), ("WIFE", "_MREL")] {
        kind = line.value_of(tag) else pedigree?.value_of("PEDI") else "birth"
        if kind is not "birth" | "adopted" or pedigree?.value_of("STAT") == "disproven" { continue }
        for parent in targets(family, role) { links.add((parent, child.id)) }
      }
    }
  }

  links
}

fn children_of(links: Set<(Text, Text)>, parents: Set<Text>) -> Set<Text> {
  Set.of(links.keys().filter(link => parents.has(link.0)).map(link => link.1))
}

// Returns each way in which one file relates two people, as (relation, from, to).
fn relations_in(records: [Record]) -> Set<(Text, Text, Text)> {
  var found = Set<(Text, Text, Text)>()
  for family in records {
    couple = targets(family, "HUSB") + targets(family, "WIFE")
    for a in couple {
      for b in couple { found.add(("partner", a, b)) }
    }

    for child in targets(family, "CHIL") {
      for parent in couple {
        found.extend([("child", parent, child), ("parent", child, parent)])
      }

      for other in records {
        shares_parent = (targets(other, "HUSB") + targets(other, "WIFE")).any(id => couple.has(id))
        if not shares_parent and other.id != family.id { continue }
        for sibling in targets(other, "CHIL") { found.add(("sibling", child, sibling)) }
      }
    }
  }

  found
}

fn has_loop(links: Set<(Text, Text)>) -> Bool {
  Set.of(links.map(link => link.0)).any(person => {
    var below = Set.of([person])
    for _ in 0..2 * size {
      below = children_of(links, below)
      if below.has(person) { return true }
    }

    false
  })
}

// Returns true if the answers contradict each other, or would break a rule.
fn is_impossible(request: Request, first: Str, second: Str) -> Bool {
  known = request.known()
  if known.any(pair => request.different.has(pair)) { return true }
  if known.any(x => known.any(y => (x.0 == y.0) != (x.1 == y.1))) { return true }
  renamed = Map.of(known, ((a, b)) => (b, a))
  var links = descent_in(gedcom.read(gedcom_of(first)))
  for (parent, child) in descent_in(gedcom.read(gedcom_of(second))) {
    links.add((renamed.get(parent) else parent, renamed.get(child) else child))
  }

  has_loop(links)
}

data Run {
  request: Request,
  first: List<Record>,
  second: List<Record>,
  combined: List<Record>,
  printed: Text,
}

fn run(first: Str, second: Str, request: Request) -> Run {
  reunion = Reunion.of(trees_of(first, second), request)
  Run {
    request,
    first: gedcom.read(gedcom_of(first)),
    second: gedcom.read(gedcom_of(second)),
    combined: gedcom.read(export.write(reunion)),
    printed: report.write(reunion, shows_branches: true),
  }
}

fn Run.original(self, id: Str) -> read Record {
  (if id.starts_with("a") { @first } else { @second }).first_where(record => record.id == id)
    else panic("each file has every member")
}

fn Run.new_id(self, original: Str) -> Text {
  holders = people_in(@combined).filter(person => origins(person).has(original))
  expect holders.size == 1
  holders[0].id
}

fn Run.joined(self) -> List<(Text, Text)> {
  people_in(@combined).filter_map(person => if origins(person) is [a, b] { (a, b) } else { none })
}

fn Run.check_nobody_is_their_own_ancestor(self) { expect not has_loop(descent_in(@combined)) }

fn Run.check_one_record_from_each_file(self) {
  for person in people_in(@combined) {
    expect origins(person).map(id => "{id[..1]}").join("") is "a" | "b" | "ab"
  }
}

fn Run.check_answers_are_followed(self) {
  joined = @joined()
  expect @request.known().all(pair => joined.has(pair))
  expect not @request.different.any(pair => joined.has(pair))
  for (a, b) in joined {
    if not @request.known().has((a, b)) { expect not @sexes_differ(a, b) }
  }
}

fn Run.sexes_differ(self, a: Str, b: Str) -> Bool {
  [a, b].map(id => "{@original(id).node.value_of("SEX") else ""}").join("") is "FM" | "MF"
}

fn Run.check_only_the_family_joins_father_and_son(self) {
  for (a, b) in @joined() {
    numbers = [a, b].filter_map(id => {
      name = try @original(id).node.value_of("NAME")
      Suffix.all.first_where(each => name.ends_with(each.text))?.number
    })

    if numbers is [first, second] and first != second { expect @request.known().has((a, b)) }
  }
}

fn Run.check_matches_spread_from_known_ones(self) {
  first = relations_in(@first)
  second = relations_in(@second)
  joined = @joined()
  var reached = @request.known()
  for _ in 0..size {
    for (a, b) in joined {
      is_relative = reached.any(((x, y)) => {
        ["parent", "child", "partner", "sibling"].any(
          how => first.has(("{how}", x, a)) and second.has(("{how}", y, b))
        )
      })

      if is_relative { reached.push_unique((a, b)) }
    }
  }

  expect Set.of(reached) == Set.of(joined)
}

// Returns the dates of an event, or just those that cite a file.
fn dates_in(record: Record, tag: Str, source: Str? = none) -> List<Text> {
  lines_of(record, tag)
    .filter(event => source is none or event.children.any(part => part.value == source))
    .map(event => event.children[0].value)
}

fn Run.check_dates_and_links_are_kept(self) {
  @check_dates_are_kept()
  links = [@first, @second]
    .flat_map(records => descent_in(records).keys())
    .map(((parent, child)) => (@new_id(parent), @new_id(child)))

  expect descent_in(@combined) == Set.of(links)
}

fn Run.check_dates_are_kept(self) {
  for (source, records) in [("@S1@", @first), ("@S2@", @second)] {
    for record in records {
      holders = @combined.filter(each => {
        lines_of(each, "SOUR")
          .any(line => line.value == source and line.value_of("PAGE") == record.id)
      })

      expect holders.size == 1
      for tag in ["BIRT", "DEAT", "MARR"] {
        expect dates_in(holders[0], tag, source) == dates_in(record, tag)
      }
    }
  }
}

// Returns the lines under one of the report's headings.
fn Run.section(self, title: Str) -> List<Str> {
  rest = @printed.cut_text("{title}\n-").1 else panic("the report has that heading")
  copy rest.cut_text("\n\n").0.lines()[1..]
}

fn Run.check_each_descendant_is_counted_once(self) {
  links = descent_in(@combined)
  drawn = @section("Chart").map(line => line.replace("│ ", ""))
  var generation = Set.of([@new_id("a0")]), seen = Set<Text>(), expected = List<Text>()
  for number in 1..=2 * size {
    seen.add_all(generation)
    generation = children_of(links, generation).difference(seen)
    expect drawn.count(line => line.starts_with("{number} ")) == generation.size
    if not generation.is_empty() { expected.push("{number} {generation.size}") }
  }

  rows = @section("Generations").filter(line => not line.contains("could change"))
  expect rows.map(row => "{row.words().first() else ""} {row.words().list().last() else ""}")
    == expected + ["All {seen.size - 1}"]

  @check_branches(seen.size - 1)
}

// The rows are the chart's first generation, and between them they have each descendant once.
fn Run.check_branches(self, descendants: Int) {
  children = @section("Chart").filter_map(line => {
    "{(try line.strip_prefix("│ 1 ")).cut(',').0.trim_suffix(" (adopted)")}"
  })

  lines = @section("Branches")
  rows = lines[..children.size + 1]
  expect rows.map(row => "{row.cut_text("  ").0}") == children + ["All branches"]

  sizes = rows.map(row => row.cut_last(' ').1?.to_int() else panic("a row ends with its number"))
  expect sizes[..children.size].sum() == descendants and sizes.last() == descendants
  expect lines[rows.size..] == @section("Generations").filter(line => line.contains("could change"))
}

// Returns the report's questions, without their numbers or indentation.
fn Run.questions(self) -> List<Text> {
  @printed.split_text("\n\n").filter_map(paragraph => {
    lines = paragraph.lines()
    start = try lines.find_where(line => line.ends_with("?"))
    (try lines[start..].map(line => line.trim()).join("\n").cut_text(". ").1) + ""
  })
}

// Returns how many years lie between two dates, which is 0 if they can both be right.
fn years_apart(first: [Text], second: [Text]) -> Int {
  [a, b] = [first, second].map(dates => {
    When.all.first_where(each => each.text == (dates.first() else "")) else panic("it's a When")
  }) else panic("there are two")

  max(0, max(a.earliest - b.latest, b.earliest - a.latest))
}

fn Run.check_conflicting_dates_are_asked_about(self) {
  asked = @questions().filter(question => question.starts_with("What's the date"))
  var conflicts = 0
  for record in @combined {
    for (tag, event) in [("BIRT", "birth"), ("DEAT", "death"), ("MARR", "marriage")] {
      (first, second) = (dates_in(record, tag, "@S1@"), dates_in(record, tag, "@S2@"))
      if years_apart(first, second) == 0 { continue }
      conflicts += 1
      who = if origins(record) is [a, b] and tag != "MARR" {
        "({a} in a.ged, {b} in b.ged)"
      } else {
        ""
      }

      expect asked.any(question => {
        question.starts_with("What's the date of {event} for ")
          and question.ends_with("{who}?\n- {first[0]} in a.ged\n- {second[0]} in b.ged")
      })
    }
  }

  expect asked.size == conflicts
}

// Returns true if NOTES.md says to ask about two records that have the same place in the family.
fn Run.is_doubtful(self, a: Str, b: Str, relation: Str) -> Bool {
  (first, second) = (@original(a), @original(b))
  is_john = [first, second].map(each => (each.node.value_of("NAME") else "").starts_with("john"))
  births = years_apart(dates_in(first, "BIRT"), dates_in(second, "BIRT"))
  is_john[0] == is_john[1] or (relation == "child" and not @sexes_differ(a, b) and births <= 2)
}

fn Run.check_doubtful_pairs_are_asked_about(self) {
  joined = @joined()
  second = relations_in(@second)
  for (relation, x, a) in relations_in(@first) {
    for (_, y, b) in second.keys().filter(each => each.0 == relation) {
      is_settled = joined.any(pair => pair.0 == a or pair.1 == b) or @request.different.has((a, b))
      if joined.has((x, y)) and not is_settled and @is_doubtful(a, b, relation) {
        expect @printed.count("add --different {a}={b}.") == 1
      }
    }
  }
}

// Returns someone and their descendants, by their ids in the combined tree.
fn Run.line_from(self, id: Str) -> Set<Text> {
  links = descent_in(@combined)
  var found = Set.of([@new_id(id)])
  for _ in 0..2 * size { found.add_all(children_of(links, found)) }
  found
}

// If some file has two people on the chart, and they have one name and birthday, that's asked
// about.
fn Run.check_doubles_are_asked_about(self) {
  counted = @line_from("a0")
  ids = (people_in(@first) + people_in(@second))
    .filter(person => dates_in(person, "BIRT").has(When.day.text))
    .map(person => person.id)
    .filter(id => counted.has(@new_id(id)))

  joined = @joined().flat_map(((a, b)) => [a, b])
  var doubles = Set<(Text, Text)>()
  for at, a in ids {
    for b in ids[at + 1..] {
      (x, y) = (@new_id(a), @new_id(b))
      is_john = [a, b].map(id => (@original(id).node.value_of("NAME") else "").starts_with("john"))
      if x != y
          and (a[0] == b[0] or joined.has(a) or joined.has(b))
          and is_john[0] == is_john[1]
          and not @sexes_differ(a, b)
          and not @request.different.has((a, b)) {
        doubles.add(if x < y { (x, y) } else { (y, x) })
      }
    }
  }

  expect @printed.count("Is one person entered twice?") == doubles.size
}

// Returns the parents whom a record's own file lists, or just those whom it gives by birth.
fn Run.parents_of(self, id: Str, is_by_birth: Bool) -> List<Text> {
  (@first + @second)
    .filter(family => {
      lines_of(family, "CHIL").any(line => {
        line.value == "@{id}@" and (not is_by_birth or line.value_of("_FREL") == "birth")
      })
    })
    .flat_map(family => targets(family, "HUSB") + targets(family, "WIFE"))
}

fn Run.birth_parents_not_in(self, other: Str, id: Str) -> List<Text> {
  theirs = @parents_of(other, false).map(parent => @new_id(parent))
  @parents_of(id, true).filter(parent => not theirs.has(@new_id(parent)))
}

// If one file gives someone a birth parent, and the other that parent's descendant instead, the
// family is asked. Two records that can't be one person aren't offered as one.
fn Run.check_skipped_generations_are_asked_about(self) {
  for (a, b) in @joined() {
    for x in @birth_parents_not_in(b, a) {
      for y in @birth_parents_not_in(a, b) {
        is_one_line = @line_from(x).has(@new_id(y)) or @line_from(y).has(@new_id(x))
        is_asked = @questions().any(question => {
          question.starts_with("Which of these is a birth parent")
            and question.contains("({a} in a.ged, {b} in b.ged)?")
            and question.contains("({x} in a.ged)")
            and question.contains("({y} in b.ged)")
        })

        if is_one_line { expect is_asked and not @printed.contains("--same {x}={y}") }
        if not is_one_line and @sexes_differ(x, y) { expect not is_asked }
      }
    }
  }
}

// The family isn't asked what it has answered, or offered an answer for someone who's joined.
fn Run.check_settled_pairs_are_not_asked_about(self) {
  for (a, b) in @request.different { expect not @printed.contains(" {a}={b}.") }
  for (a, b) in @joined() {
    expect not @printed.contains(" {a}=") and not @printed.contains("={b}.")
  }
}

test "the combined tree and the report keep every rule" (
  world: World,
  turn: Someone?,
  answers: List<Answer>,
) {
  set_time_limit(120s)
  first = world.first.sketch("a", 0)
  second = world.second().sketch("b", turn else 0)
  var request = request_of(answers)
  if is_impossible(request, first, second) {
    expect Reunion.of(trees_of(first, second), request) fails Refused { .. }
    request = request_of([])
  }

  result = run(first, second, request)
  result.check_nobody_is_their_own_ancestor()
  result.check_one_record_from_each_file()
  result.check_answers_are_followed()
  result.check_only_the_family_joins_father_and_son()
  result.check_matches_spread_from_known_ones()
  result.check_dates_and_links_are_kept()
  result.check_each_descendant_is_counted_once()
  result.check_conflicting_dates_are_asked_about()
  result.check_doubtful_pairs_are_asked_about()
  result.check_doubles_are_asked_about()
  result.check_skipped_generations_are_asked_about()
  result.check_settled_pairs_are_not_asked_about()
}

// Everyone after the guest is the birth child of someone earlier.
fn one_family(members: [Member; size], parents: [Someone; size]) -> Tree {
  var links = List<Link>()
  for child in 1..size {
    father = parents[child] % child
    links.push(Link { child, sibling: none, father, mother: none, kind: :birth, married: :undated })
  }

  Tree { members, links }
}

// The trees above seldom have the long lines that this takes.
test "cousins who put the same people in different generations are asked about it" (
  members: [Member; size],
  first: [Someone; size],
  second: [Someone; size],
  known: List<Someone>,
) {
  set_time_limit(120s)
  result = run(
    one_family(members, first).sketch("a", 0),
    one_family(members, second).sketch("b", 0),
    Request { guest: ("a0", "b0"), same: known.map(at => ("a{at}", "b{at}")) },
  )

  result.check_skipped_generations_are_asked_about()
  result.check_dates_and_links_are_kept()
  result.check_each_descendant_is_counted_once()
  result.check_doubtful_pairs_are_asked_about()
}

test "who is joined doesn't depend on which file comes first" (world: World) {
  set_time_limit(120s)
  first = world.first.sketch("a", 0)
  second = world.second().sketch("b", 0)
  swapped = run(second, first, Request { guest: ("b0", "a0") }).joined().map(((b, a)) => (a, b))
  expect Set.of(run(first, second, request_of([])).joined()) == Set.of(swapped)
}

test "two matches that can't both be right aren't settled by which file comes first" {
  links = "?+#0 > #2:adopted #3:adopted\n?+#2 > #3:adopted"
  first =
    "a0 U rose\na2 U rosie /Hale/; ABT 1951\na3 M rosie /Hale/; 1990\n{links.replace("#", "a")}"
  second =
    "b0 U rose\nb2 U rosie /Hale/; 1990\nb3 M rosie /Hale/; ABT 1951\n{links.replace("#", "b")}"
  expect run(first, second, Request { guest: ("a0", "b0") }).joined() == [("a0", "b0")]
  expect run(second, first, Request { guest: ("b0", "a0") }).joined() == [("b0", "a0")]
}

table Ruling | word: Str | is_descent: Bool {
  birth      | "birth"   | true
  adopted    | "adopted" | true
  step       | "step"    | false
  foster     | "foster"  | false
  unrelated  | "none"    | false
}

// A link is chosen from among the files' own, so that most lines can be used.
type Settling =
  | link(choice: u8, Ruling)
  | born(is_first: Bool, Someone, When)
  | name(is_first: Bool, Someone, Given)

// A line of an answers file, with what it settles by the combined tree's ids. `about` is a tag for
// a name or a birth, and the parent for a link.
data Settlement { line: Text, person: Text, about: Text, value: Text }

fn in_answer(id: Str) -> Text {
  if id.starts_with("a") { "1:{id}" } else { "2:{id}" }
}

// Returns (parent, child) for each link of any kind.
fn links_in(records: [Record]) -> List<(Text, Text)> {
  relations_in(records).keys().filter(each => each.0 == "child").map(each => (each.1, each.2))
}

fn Run.settlement(self, settling: Settling) -> Settlement? {
  (verb, tag, id, value): (Str, Str, Text, Text) = match settling {
    :born(is_first, at, when) => {
      if when is :undated { return none }
      ("born", "BIRT", "{if is_first { "a" } else { "b" }}{at}", when.text)
    }
    :name(is_first, at, given) =>
      ("name", "NAME", "{if is_first { "a" } else { "b" }}{at}", "{given.name} /Park/")
    :link(choice, ruling) => {
      links = links_in(@first) + links_in(@second)
      if links.is_empty() { return none }
      (parent, child) = links[choice % links.size]
      line = "child {in_answer(child)} of {in_answer(parent)} {ruling.word}"
      return Settlement { line, person: @new_id(child), about: @new_id(parent), value: ruling.word }
    }
  }

  Settlement { line: "{verb} {in_answer(id)} {value}", person: @new_id(id), about: tag, value }
}

fn with_answers(lines: [Text]) -> Request {
  file = AnswerFile { name: "ans", bytes: lines.join("\n").into_bytes() }
  Request { guest: ("a0", "b0"), answers: file }
}

// Returns the links of birth and adoption that there would be after these answers.
fn Run.descent_after(self, settled: [Settlement]) -> Set<(Text, Text)> {
  var links = descent_in(@combined)
  for each in settled {
    ruling = Ruling.all.first_where(ruling => ruling.word == each.value) else continue
    links.retain(link => link != (each.about, each.person))
    if ruling.is_descent { links.add((each.about, each.person)) }
  }

  links
}

fn Run.check_names_and_births_are_settled(self, settled: [Settlement]) {
  descendants = @line_from("a0")
  for each in settled {
    if each.about is not "NAME" | "BIRT" { continue }
    person = @combined.first_where(record => record.id == each.person) else panic("they're there")
    fact = lines_of(person, each.about)[0]
    expect (fact.value_of("DATE") else fact.value) == each.value and fact.value_of("SOUR") == "@S3@"
    shown = if each.about == "NAME" { each.value.replace("/", "") } else { "b. {each.value}" }
    if descendants.has(each.person) {
      expect @section("Chart").any(line => line.contains(shown) and not line.contains("{shown} ["))
    }
  }
}

fn Run.offered_answers(self) -> List<Text> {
  @printed.lines().filter_map(line => {
    (try line.trim().strip_prefix("Answer: ")).replace("DATE", "1950").replace("KIND", "step")
  })
}

fn check_answers_file(first: Str, second: Str, settlings: [Settling]) {
  before = run(first, second, request_of([]))
  wanted = settlings.first_items(6).filter_map(each => before.settlement(each))
  var settled = List<Settlement>()
  for each in wanted {
    is_disputed = settled.any(other => {
      (other.person, other.about) == (each.person, each.about) and other.value != each.value
    })

    if is_disputed or has_loop(before.descent_after(settled + [each])) {
      request = with_answers(settled.map(other => other.line) + [each.line])
      expect Reunion.of(trees_of(first, second), request) fails Refused { lines }
        and lines[0].contains("line {settled.size + 1}:")
    } else {
      settled.push(each)
    }
  }

  var lines = settled.map(each => each.line)
  var result = run(first, second, with_answers(lines))
  expect result.joined() == before.joined()
  expect descent_in(result.combined) == before.descent_after(settled)
  removed = settled.filter(each => each.value == "none").map(each => (each.about, each.person))
  expect Set.of(links_in(result.combined))
    == Set.of(links_in(before.combined)).difference(Set.of(removed))

  result.check_each_descendant_is_counted_once()
  result.check_dates_are_kept()
  result.check_names_and_births_are_settled(settled)
  backward = run(first, second, with_answers(lines.reversed()))
  expect backward.combined == result.combined and backward.printed == result.printed

  // Each line that's offered can be used, and is never offered again. So the questions run out.
  while result.offered_answers() is [_, ..] {
    expect not result.offered_answers().any(line => lines.has(line))
    lines.append(result.offered_answers())
    result = run(first, second, with_answers(lines))
  }

  expect not result.questions().any(question => {
    ["What's the date of birth", "What's the date of death", "Which of", "How is", "Whose"].any(
      start => question.starts_with(start)
    ) or question.contains("really a child")
  })
}

test "every line of an answers file is obeyed everywhere, or stops the run" (
  world: World,
  turn: Someone?,
  settlings: List<Settling>,
) {
  set_time_limit(120s)
  check_answers_file(world.first.sketch("a", 0), world.second().sketch("b", turn else 0), settlings)
}

// Step links go both ways here, so that answers can close a loop or turn a line upside down.
test "settled links move whole branches, and never close a loop" (
  members: [Member; size],
  parents: [Someone; size],
  upward: [Someone; size],
  links: List<(u8, Ruling)>,
) {
  set_time_limit(120s)
  family = one_family(members, parents)
  steps = List.filled_by(size, at => "b{upward[at]}+? > b{at}:step").join("\n")
  check_answers_file(
    family.sketch("a", 0),
    "{family.sketch("b", 0)}\n{steps}",
    links.map(((choice, ruling)) => Settling.link(choice, ruling)),
  )
}
