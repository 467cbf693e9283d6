import ./questions
import ./reunion { Request }
import ./sketch { position, trees_of }
import ./verdict { Doubt }

// Both files have Rose's daughters Ann and Bea.
fn found(first: Str, second: Str, different: List<(Text, Text)> = []) -> Text {
  family = "r F Rose\na F Ann\nb F Bea\n?+r > a b\n"
  trees = trees_of(family + first, family.upper_ascii() + second)
  reunion = Reunion.of(trees, Request { guest: ("r", "R"), different })
  (across_files(reunion) + within_files(reunion))
    .map(((a, b)) => "{reunion.trees.people[a].id}?{reunion.trees.people[b].id}")
    .join(" ")
}

test "a child whom the files put under different sisters is found, until the family answers" {
  first = "l F Lucy; 1980\n?+a > l"
  expect found(first, "L F Lucille; {each("ABT 1980", "1981", "")}\n?+B > L") == "l?L"
  expect found(first, "L F Lucy; 1990\n?+B > L") == ""
  expect found(first, "L F Lucy; 1980\n?+B > L", different: [("l", "L")]) == ""
}

test "a baby whose death is in only one file is found" {
  expect found("l F Lucy; 1980; 1980\n?+a > l", "L F Lucy; 1980\n?+B > L") == "l?L"
}

test "only the head of a branch is asked about" {
  first = "k F Kim; 2005\nl F Lucy; 1980\n?+a > l\n?+l > k"
  second = "K F Kim; 2005\nL F Lucy; 1980\n?+B > L\n?+L > K"
  expect found(first, second) == "l?L"
  expect found(first, second, different: [("l", "L")]) == "k?K"
}

test "a descendant whom the other file hasn't linked to anyone is found" {
  expect found("l F Lucy; 1980\n?+a > l", "L F Lucy; 1980") == "l?L"
  expect found("l F Lucy; 1980", "L F Lucy; 1980") == ""
}

test "someone who's entered twice in one file is found" {
  expect found("l F Lucy; 1 MAY 1980\nm F Lucy; 1 MAY 1980\n?+a > l\n?+b > m", "") == "l?m"
  expect found("l F Lucy; 1 MAY 1980\nm F May; 1 MAY 1980\n?+a > l m", "") == ""
}

test "someone who's entered twice is found, though the files have one birthday each" {
  second = "L F Lucy\nM F Lucy; 1 MAY 1980\n?+A > L\n?+B > M"
  expect found("l F Lucy; 1 MAY 1980\n?+a > l", second) == "l?M"
}

test "a slip in a date of death doesn't hide someone who has the same birthday" {
  second = "L F Lucy; 1 MAY 1980\nJ M Joe\n?+B > L\nJ+L; 2010"
  expect found("l F Lucy; 1 MAY 1980; 2002\n?+a > l", second) == "l?L"
}

// Looks for Ann's son, whom the second file has as Rose's.
fn a_generation_apart(first: Str, second: Str) -> Text {
  found("t {first}\n?+a > t", "T {second}\n?+R > T")
}

test "a shared suffix stands in for a shared age, unless the births are years apart" {
  (born, is_near) = each(("", true), ("1950", true), ("1952", true), ("1954", false))
  for (suffix, is_shared) in [("Jr.", true), ("II", true), ("III", false), ("", false)] {
    is_found = is_near and (is_shared or born != "")
    expect a_generation_apart("M Tom Jr.; 1950", "M Thomas {suffix}; {born}")
      == if is_found { "t?T" } else { "" }
  }
}

test "a shared suffix doesn't make up for a different name or sex, or an early death" {
  tom = "M Tom /Hale/ Jr."
  expect a_generation_apart(tom, tom) == "t?T"
  other = each("M Joe /Hale/ Jr.", "M Tom /Park/ Jr.", "F Tom /Hale/ Jr.", "{tom}; 1950; 1951")
  expect a_generation_apart(tom, other) == ""
}

test "look-alikes are found though their suffixes clash" {
  expect found("t M Tom Sr.\n?+a > t", "T M Tom Jr.\n?+B > T") == "t?T"
  expect found("t M Tom Sr.; 1 MAY 1980\nu M Tom Jr.; 1 MAY 1980\n?+a > t u", "") == "t?u"
}

// The years in which each date may lie. One that can't be read is as good as missing.
table Born | text: Str         | earliest: Int? | latest: Int? {
  missing  | ""                | none           | none
  phrase   | "(after the war)" | none           | none
  day      | "3 MAR 1970"      | 1970           | 1970
  next_day | "4 MAR 1970"      | 1970           | 1970
  year     | "1971"            | 1971           | 1971
  about    | "ABT 1973"        | 1971           | 1975
  before   | "BEF 1971"        | 0              | 1971
  later    | "1980"            | 1980           | 1980
}

// Those with one number have one name.
table Wife | sketch: Str          | name: Int? {
  nobody   | ""                   | none
  nameless | "Unknown"            | none
  sue      | "Sue /Reed/; 1972"   | 1
  susan    | "Susan /Reed/; 1982" | 1
  other    | "Sue /Jones/; 1972"  | 2
  lin      | "Lin /Reed/; 1972"   | 3
}

// Tom is the child of Rose, of her son or of her grandson, or else of nobody.
type Depth = Int where 0 <= it <= 3

data Tom { depth: Depth, born: Born, wife: Wife }

fn Tom.sketch(self) -> Text {
  var lines: List<Text> = ["p1 F Rose\np2 M Harold\np3 M Walt\n?+p1 > p2\np2+? > p3"]
  lines.push("t M Tom /Hale/; {@born.text}")
  if @depth > 0 { lines.push("p{@depth}+? > t") }
  if @wife is not :nobody { lines.push("w F {@wife.sketch}\nt+w") }
  lines.join("\n")
}

fn may_be_one_man(a: Tom, b: Tom) -> Bool {
  match (a.born.earliest, a.born.latest, b.born.earliest, b.born.latest) {
    (some(from), some(to), some(other_from), some(other_to)) =>
      max(from - other_to, other_from - to) <= 2
    else => a.wife.name is not none and a.wife.name == b.wife.name
  }
}

test "a man in two generations is asked about just if he may be one man, and is never joined" (
  a: Tom,
  b: Tom,
) {
  if a.depth == b.depth { return }
  trees = trees_of(a.sketch(), b.sketch().upper_ascii())
  reunion = Reunion.of(trees, Request { guest: ("p1", "P1") })
  expect not reunion.pairing.is_joined(position(trees, "t"))

  asked = questions.ask(reunion).filter(each => each.lines.any(line => line.contains("--same t=T")))
  expect asked.size == if may_be_one_man(a, b) { 1 } else { 0 }
  expect asked.all(each => each.may_change_count and each.lines.has(Doubt.place.reason))
}
