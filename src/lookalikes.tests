import ./reunion { Request }
import ./sketch { trees_of }

// Both files have Rose's daughters Ann and Bea.
fn found(first: Str, second: Str, different: List<(Text, Text)> = []) -> Text {
  family = "r F Rose\na F Ann\nb F Bea\n?+r > a b\n"
  trees = trees_of(family + first, family.upper_ascii() + second)
  reunion = Reunion.of(trees, Request { guest: ("r", "R"), different })
  (across_files(reunion) + within_files(reunion))
    .map(((a, b)) => "{reunion.trees.people[a].id}?{reunion.trees.people[b].id}")
    .join(" ")
}

test "a child whom the files put under different sisters is found, until the family answers" {
  first = "l F Lucy; 1980\n?+a > l"
  expect found(first, "L F Lucille; {each("ABT 1980", "1981", "")}\n?+B > L") == "l?L"
  expect found(first, "L F Lucy; 1990\n?+B > L") == ""
  expect found(first, "L F Lucy; 1980\n?+B > L", different: [("l", "L")]) == ""
}

test "a baby whose death is in only one file is found too" {
  expect found("l F Lucy; 1980; 1980\n?+a > l", "L F Lucy; 1980\n?+B > L") == "l?L"
}

test "only the head of a branch is asked about" {
  first = "k F Kim; 2005\nl F Lucy; 1980\n?+a > l\n?+l > k"
  second = "K F Kim; 2005\nL F Lucy; 1980\n?+B > L\n?+L > K"
  expect found(first, second) == "l?L"
  expect found(first, second, different: [("l", "L")]) == "k?K"
}

test "a descendant whom the other file hasn't linked to anyone is found" {
  expect found("l F Lucy; 1980\n?+a > l", "L F Lucy; 1980") == "l?L"
  expect found("l F Lucy; 1980", "L F Lucy; 1980") == ""
}

test "someone who's entered twice in one file is found" {
  expect found("l F Lucy; 1 MAY 1980\nm F Lucy; 1 MAY 1980\n?+a > l\n?+b > m", "") == "l?m"
  expect found("l F Lucy; 1 MAY 1980\nm F May; 1 MAY 1980\n?+a > l m", "") == ""
}

test "someone who's entered twice is found, though the files have one birthday each" {
  second = "L F Lucy\nM F Lucy; 1 MAY 1980\n?+A > L\n?+B > M"
  expect found("l F Lucy; 1 MAY 1980\n?+a > l", second) == "l?M"
}

test "a slip in a date of death doesn't hide someone who has the same birthday" {
  second = "L F Lucy; 1 MAY 1980\nJ M Joe\n?+B > L\nJ+L; 2010"
  expect found("l F Lucy; 1 MAY 1980; 2002\n?+a > l", second) == "l?L"
}

// Looks for Ann's son, whom the second file has as Rose's.
fn a_generation_apart(first: Str, second: Str) -> Text {
  found("t {first}\n?+a > t", "T {second}\n?+R > T")
}

test "a shared suffix stands in for a shared age, unless the births are years apart" {
  (born, is_near) = each(("", true), ("1950", true), ("1952", true), ("1954", false))
  for (suffix, is_shared) in [("Jr.", true), ("II", true), ("III", false), ("", false)] {
    is_found = born == "1950" or (is_shared and is_near)
    expect a_generation_apart("M Tom Jr.; 1950", "M Thomas {suffix}; {born}")
      == if is_found { "t?T" } else { "" }
  }
}

test "a shared suffix doesn't make up for anything else" {
  tom = "M Tom /Hale/ Jr."
  expect a_generation_apart(tom, tom) == "t?T"
  other = each("M Joe /Hale/ Jr.", "M Tom /Park/ Jr.", "F Tom /Hale/ Jr.", "{tom}; 1950; 1951")
  expect a_generation_apart(tom, other) == ""
}

test "look-alikes are found though their suffixes clash" {
  expect found("t M Tom Sr.\n?+a > t", "T M Tom Jr.\n?+B > T") == "t?T"
  expect found("t M Tom Sr.; 1 MAY 1980\nu M Tom Jr.; 1 MAY 1980\n?+a > t u", "") == "t?u"
}
