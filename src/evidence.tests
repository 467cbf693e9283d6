import ./sketch { gedcom_of, position, trees_from_gedcom, trees_of }
import ./verdict { Verdict }

// Judges x and X, in two files that each have these lines and a mother, Rose, who's joined.
fn verdict_on(first: Str, second: Str) -> Verdict {
  verdict_in(trees_of("r F Rose /Hale/\n{first}", "R F Rose /Hale/\n{second}"))
}

fn verdict_in(trees: Trees) -> Verdict {
  var pairing = Pairing.new(position(trees, "R"), trees.people.size)
  expect pairing.join(position(trees, "r"), position(trees, "R")) is none
  apart = Set<Pair>()
  verdict.judge(
    Knowledge { trees, pairing, apart }.evidence(position(trees, "x"), position(trees, "X"))
  )
}

fn as_children(first: Str, second: Str) -> Verdict {
  verdict_on("?+r > x\nx {first}", "?+R > X\nX {second}")
}

fn as_husbands(first: Str, second: Str) -> Verdict {
  verdict_on("x+r\nx M {first}", "X+R\nX M {second}")
}

test "the same name and birthday aren't enough without a relative in common" {
  expect verdict_on("x M Tom /Hale/; 1 MAY 1950", "X M Tom /Hale/; 1 MAY 1950") == :unsure(:place)
}

test "a mother's children are matched by name or nickname, despite a small slip in a date" {
  expect as_children("F Margaret /Hale/; 1950", each("F Peggy", "F Peg /Hale/; 1951")) == :same
  expect as_children("F Margaret /Hale/; 1950", "F Susan /Hale/; 1953") == :different
  expect as_children("F Margaret /Hale/; 1950", "F Margaret; 1960") == :unsure(:birth)
  expect as_children("F Margaret; 1950; 1990", "F Margaret; 1950; 2020") == :unsure(:death)
  expect as_children("F Frances; 1950", "M Frankie; 1950") == :unsure(:sex)
}

test "a married name needs the husband or a date to explain it" {
  expect as_children("F Ann /Hale/", "F Ann /Park/") == :unsure(:surname)
  expect as_children("F Ann /Hale/; 1950", "F Ann /Park/; ABT 1951") == :same
  expect as_children("F Ann /Hale/\nh M Joe /Park/\nh+x", "F Ann /Park/") == :same
}

test "a private nickname needs the birthday and a partner or child, or it could be a twin" {
  harold = "M Harold /Hale/; 1 MAY 1950"
  bud = "M Bud /Hale/; 1 MAY 1950"
  expect as_children(harold, bud) == :unsure(:given_name)
  expect as_children("{harold}\nw F Lin /Wu/\nx+w", "{bud}\nW F Lin /Wu/\nX+W") == :same
  expect as_children(harold, "F Sue /Hale/; 1 MAY 1950") == :different
}

test "a child whom only a name tells from the other file's is asked about" {
  expect as_children("M Harold; ABT 1950", each("M Bud", "M Bud; 1953")) == :unsure(:given_name)
}

test "a baby who died isn't the later child who got the name" {
  later = each("M John; 1953", "M John", "M John; ABT 1951\nW F Lin\nX+W")
  expect as_children("M John; 1950; 1951", later) == :unsure(:early_death)
  expect as_children("M John; 1950; 1951", "M John; 1950") == :same
}

test "a baby who died isn't joined with a child whose rough date of birth may be later" {
  baby = "M John; {each("1950; 1950", "25 APR 1950; ABT 1950", "; 1950")}"
  expect as_children(baby, each("M John; ABT 1951", "M John; 1950", "M John"))
    == :unsure(:early_death)

  expect as_children(baby, "M John; ABT 1951; 1950") == :same
  expect as_children("M John; 25 APR 1950; 1950", "M John; 25 APR 1950") == :same
  expect as_children("M John; ; 2005", "M John; 1950") == :same
}

test "two husbands with one given name aren't taken for one man" {
  expect as_husbands("John /Hale/; ABT 1920", "John /Marsh/; ABT 1921") == :unsure(:surname)
}

test "half-brothers with one name aren't taken for one boy" {
  expect verdict_on("w M Walter\nx M John\nw+r > x", "F M Fred\nX M John\nF+R > X")
    == :unsure(:parents)
}

test "an adopted child is matched, though one file has the birth parents too or omits the adoption" {
  with_birth_mother = "x F Lucy /Hale/\nm F May /Wu/\n?+m > x\n?+r > x:adopted"
  expect verdict_on(with_birth_mother, "X F Lucy /Hale/\n?+R > X") == :same
}

test "a birth mother isn't taken for an adoptive mother with her name" {
  expect verdict_on("x F Mary\n?+x > r", "X F Mary\n?+X > R:adopted") is :unsure(_)
  expect verdict_on("x F Mary\n?+x > r", "X F Mary\n?+X > R") == :same
}

test "a daughter is matched, though only one file says that her own child is adopted" {
  expect as_children("F Meg\nl F Lucy; 1978\n?+x > l:adopted", "F Meg\nL F Lucy; 1978\n?+X > L")
    == :same
}

test "a husband is matched, though only one file says that the couple adopted their child" {
  second = "X M Joe\nL F Lucy; 1978\nX+R > L"
  expect verdict_on("x M Joe\nl F Lucy; 1978\nx+r > l:adopted", second) == :same

  // Here he adopted her child, so the other file may mean an earlier husband.
  expect verdict_on("x M Joe\nl F Lucy; 1978\nx+r > l:adopted/birth", second) == :unsure(:role)
}

test "a son isn't taken for a stepson with his name" {
  expect verdict_on("x M John\n?+r > x", "X M John\n?+R > X:step") == :unsure(:role)
}

test "two sisters aren't taken for one because of a word that isn't a given name" {
  (first, second) = each(
    ("Ann (Hale) /Park/; 1950", "Bea (Hale) /Jones/; ABT 1951"),
    ("Ann (twin) /Hale/; 1 MAY 1950", "Bea (twin) /Hale/; 1 MAY 1950"),
    ("Daughter of Rose /Hale/; 1950", "Daughter of Rose /Hale/; 1952"),
    ("И. /Hale/; 1950", "И. /Hale/; 1952"),
  )

  expect as_children("F {first}", "F {second}") == :unsure(:given_name)
}

// Judges x and X, the wives of Rose's son Tom Hale.
fn as_wives(first: Str, second: Str) -> Verdict {
  verdict_on("t M Tom /Hale/\n?+r > t\n{first}", "T M Tom /Hale/\n?+R > T\n{second}")
}

test "a man's two wives aren't taken for one woman because they have one given name" {
  mary = "F Mary /Hale/"
  (first, second) = each(
    ("x {mary}\nt+x; 1970", "X {mary}\nT+X; 1995"),
    ("x {mary}; ; 1975\nt+x", "X {mary}\nT+X; 1976"),
    ("x F Mary /Smith Hale/\nt+x", "X F Mary /Jones Hale/\nT+X"),
    ("x F Mary (Smith) /Hale/\nt+x", "X F Mary (Jones) /Hale/\nT+X"),
    ("x F Mary /Child/\nt+x", "X F Mary /Le/\nT+X"),

    // This is the family that test/reunion.py invents from the seed 3140.
    (
      "x F Lucille /Hale/; 11 APR 1771\nn M Ned; ABT 1791\nt+x > n",
      "X F Lucille /Greenworth/; ABT 1768\nS F Sue; 21 JUL 1802\nT+X > S",
    ),
  )

  expect as_wives(first, second) is :unsure(_)
}

test "a man's two wives aren't taken for one woman because their surnames share a particle" {
  (first, second) = each(
    ("dos Santos", "dos Reis"),
    ("van den Berg", "van den Bosch"),
    ("St. John", "St. Clair"),
    ("Al-Masri", "Al-Hassan"),
  )

  expect as_wives("x F Maria /{first}/; 1951\nt+x", "X F Maria /{second}/\nT+X")
    == :unsure(:surname)
}

test "a baby who died isn't joined with a later child because a date is vague or in numbers" {
  (baby, later) = each(
    ("BEF 1951; 1951", "ABT 1952"),
    ("1950; BET 1950 AND 1965", "1952"),
    ("3/4/1950; 5/4/1950", "1965"),
  )

  expect as_children("M John; {baby}", "M John; {later}") == :unsure(:early_death)
}

test "births that are years apart count against a pair, even if they're written in numbers" {
  expect as_children("M John; 3/4/1950", "M John; 5/6/1965") == :unsure(:birth)
}

// Returns true ways to write a day in that year.
fn ways_to_write(year: Int) -> List<Text> {
  [
    "3 APR {year}",
    "{year}",
    "ABT {year - 1}",
    "ABT {year + 1}",
    "BEF {year + 1}",
    "BEF {year + 40}",
    "AFT {year - 1}",
    "BET {year - 1} AND {year + 20}",
    "3/4/{year}",
    "3.4.{year}",
    "{year}/04/03",
    "3 AVRIL {year}",
  ]
}

test "a baby who died is never joined with the next child, however the dates are written" {
  born = each(ways_to_write(1950) + [""])
  for died in ways_to_write(1951) {
    for later in ways_to_write(1952) + [""] {
      expect as_children("M John; {born}; {died}", "M John; {later}") is :unsure(_)
    }
  }
}

test "a man who had a family is joined, however the dates are written" {
  born = each(ways_to_write(1950) + [""])
  for died in ways_to_write(2010) {
    expect as_children("M John; {born}; {died}\nw F Lin\nx+w", "M John; 1950") == :same
  }
}

// Judges a John whose death has an age and no date, against the second file's John.
fn with_age_at_death(age: Str, second: Str) -> Verdict {
  first =
    gedcom_of("r F Rose\n?+r > x\nx M John; 1950").replace("0 TRLR", "1 DEAT\n2 AGE {age}\n0 TRLR")

  verdict_in(trees_from_gedcom(first, gedcom_of("R F Rose\n?+R > X\nX M John; {second}")))
}

test "a baby whose death has no date isn't joined with a man who married" {
  expect with_age_at_death("INFANT", "1952\nW F Lin\nX+W") == :unsure(:early_death)
}

test "an age at death stops a match just if it's under twelve, however it's written" {
  (age, is_child) = each(
    ["STILLBORN", "Infant", "CHILD", "<1y", "< 8y", "0", "3d", "2w", "18m", "11y 11m"].map(
      age => (age, true)
    ) + ["12y", "74", "74y 3m", "> 8y", "<80y", "", "unknown"].map(age => (age, false))
  )

  found = with_age_at_death(age, each("1950", "ABT 1951", "1952", "", "1950\nW F Lin\nX+W"))
  expect found == if is_child { :unsure(:early_death) } else { :same }
}

test "a stepson isn't taken for a son of about his age, when each file has just one of them" {
  stepson = "x M Jim /Ashham/; ABT 1812\n?+r > x:step"
  expect verdict_on(stepson, "X M Jim /Hale/; ABT 1816\n?+R > X") == :unsure(:role)
}

test "if the files disagree on whose child someone is, a name and a rough age don't make a match" {
  (ours, theirs) =
    each(("", ":step"), (":birth", ":foster"), (":adopted", ":step"), (":birth", ":adopted"))
  for born in ways_to_write(1950) {
    for other in ways_to_write(1950) {
      first = "x M Jim; {born}\n?+r > x{ours}"
      second = "X M Jim; {other}\n?+R > X{theirs}"
      is_one_day = born == "3 APR 1950" and other == born
      expect (verdict_on(first, second) is :same) == is_one_day
    }
  }

  // A wife in common settles it too.
  wife = "F Lin /Wu/"
  expect verdict_on(
    "x M Jim; 1950\n?+r > x{ours}\nw {wife}\nx+w",
    "X M Jim; 1950\n?+R > X{theirs}\nW {wife}\nX+W",
  ) == :same
}
