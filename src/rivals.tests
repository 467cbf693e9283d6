// Each file puts Tom in up to three families. The family has to be asked about each two of his
// birth parents who can't both be right, whichever files give them.
import ./questions { Question }
import ./reunion { Request, Reunion }
import ./sketch { answered, read_back, trees_of }

// The first file lists them in this order, and the second in reverse.
table Adult | id: Str | sex: Str | is_roses_child: Bool {
  rose      | "r"     | "F"      | false
  peggy     | "p"     | "F"      | true
  harold    | "h"     | "M"      | true
  walt      | "w"     | "M"      | false
  lee       | "l"     | "U"      | false
}

type Word = unstated | birth | adopted | step

data Family { partners: [(Adult, Word)?; 2] }

fn Family.links(self) -> List<(Adult, Word)> {
  var links = @partners.filter_map(each => each)
  links.dedup_by(link => link.0)

  // Beside an adoption, a link that says nothing may be a step link. adoptions.tests has those.
  if links.any(link => link.1 is :adopted) {
    for edit link in links {
      if link.1 is :unstated { link.1 = :birth }
    }
  }

  links
}

// `knows_sexes` is false for a file that leaves them to the other.
data Account { families: [Family?; 3], knows_sexes: Bool }

fn Account.known_families(self) -> List<Family> { @families.filter_map(each => each) }

fn Account.sketch(self, adults: [Adult]) -> Text {
  var lines =
    adults.map(each => "{each.id} {if @knows_sexes { each.sex } else { "U" }} {each.name}")
  lines.push("t M Tom\n?+r > p h")
  for family in @known_families() {
    ids = family.links().map(link => "{link.0.id}") + ["?", "?"]
    words = family.links().map(link => if link.1 is :unstated { "" } else { link.1.name })
    lines.push("{ids[0]}+{ids[1]} > t:{words.join("/")}")
  }

  lines.join("\n")
}

fn Account.words_for(self, adult: Adult) -> List<Word> {
  @known_families()
    .flat_map(family => family.links())
    .filter(link => link.0 == adult)
    .map(link => link.1)
}

// A link of no stated kind is a birth, unless there's an adoption too.
fn is_by_birth(words: [Word]) -> Bool {
  words.has(:birth) or (words.has(:unstated) and not words.has(:adopted))
}

fn are_rivals(a: Account, b: Account, x: Adult, y: Adult) -> Bool {
  are_a_couple = (a.known_families() + b.known_families()).any(family => {
    [x, y].all(adult => family.links().any(link => link.0 == adult))
  })

  are_man_and_woman = (a.knows_sexes or b.knows_sexes) and x.sex + y.sex is "FM" | "MF"
  [x, y].all(adult => is_by_birth(a.words_for(adult) + b.words_for(adult)))
    and not are_a_couple
    and (not are_man_and_woman or (x is :rose and y.is_roses_child))
}

// Returns the two records that a question should name, in order.
fn records_to_name(a: Account, b: Account, x: Adult, y: Adult) -> List<Text> {
  (ours, theirs) = (
    [x, y].map(each => "- {each.name} ({each.id} in a.ged)"),
    [y, x].map(each => "- {each.name.upper_ascii()} ({each.id.upper_ascii()} in b.ged)"),
  )

  if [x, y].all(adult => is_by_birth(a.words_for(adult))) { return ours }
  if [x, y].all(adult => is_by_birth(b.words_for(adult))) { return theirs }
  if [x, y].all(adult => a.words_for(adult).size > 0) { return ours }
  if [x, y].all(adult => b.words_for(adult).size > 0) { return theirs }
  if a.words_for(x).is_empty() { [ours[1], theirs[1]] } else { [ours[0], theirs[0]] }
}

fn asked_about(reunion: Reunion, x: Adult, y: Adult) -> List<Question> {
  questions.ask(reunion).filter(question => {
    question.lines[0].starts_with("Which of these is a birth parent of Tom")
      and [x, y].all(
        adult => question.lines.any(line => line.lower_ascii().starts_with("- {adult.name} "))
      )
  })
}

// Runs again on the combined tree, where the guest is the first person.
fn second_run(reunion: Reunion) -> Reunion {
  Reunion.of(read_back(reunion, "R F Rose"), Request { guest: ("I1", "R") })
}

test "two birth parents who can't both be right are asked about once, and again when read back" (
  a: Account,
  b: Account,
) {
  trees = trees_of(a.sketch(Adult.all), b.sketch(Adult.all.reversed()).upper_ascii())
  reunion = answered(trees, "same t=T\nsame p=P\nsame h=H\nsame w=W\nsame l=L")
  back = second_run(reunion)
  for at, x in Adult.all {
    for y in Adult.all[at + 1..] {
      expected = if are_rivals(a, b, x, y) { 1 } else { 0 }
      expect asked_about(reunion, x, y).size == expected
      expect asked_about(back, x, y).size == expected
      for question in asked_about(reunion, x, y) {
        expect question.lines[1..3] == records_to_name(a, b, x, y)
      }

      for question in asked_about(reunion, x, y) + asked_about(back, x, y) {
        expect question.may_change_count == (x is :rose or x.is_roses_child)
        expect question.answers.size == 2
          and not question.lines.any(line => line.contains("--same"))
      }
    }
  }
}

test "one file's two mothers are asked about until both links are answered, or one isn't a birth" {
  trees = trees_of("r F rose\np F peggy\nt M Tom\n?+r > t\n?+p > t", "R F Rose")
  (given, open) = each(
    ("", 2),
    ("child 1:t of 1:r birth", 1),
    ("child 1:t of 1:r birth\nchild 1:t of 1:p birth", 0),
    ("child 1:t of 1:p adopted", 0),
    ("child 1:t of 1:r none", 0),
  )

  asked = asked_about(answered(trees, given), :rose, :peggy)
  expect asked.map(question => question.answers.size) == if open > 0 { [open] } else { [] }
}

test "a child whom her husband adopted is asked about, if only the other file has a birth mother" {
  first = "r F rose\nw M walt\nt M Tom\nw+r > t:adopted/"
  reunion = answered(trees_of(first, "R F rose\nP F peggy\nT M Tom\n?+P > T"), "same t=T")
  expect asked_about(reunion, :rose, :peggy).size == 1
  expect asked_about(second_run(reunion), :rose, :peggy).size == 1
}
