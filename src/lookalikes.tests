import ./reunion { Request }
import ./sketch { trees_of }

// Both files have Rose's daughters Ann and Bea.
fn found(first: Str, second: Str, different: List<(Text, Text)> = []) -> Text {
  family = "r F Rose\na F Ann\nb F Bea\n?+r > a b\n"
  trees = trees_of(family + first, family.upper_ascii() + second)
  reunion = Reunion.of(trees, Request { guest: ("r", "R"), different })
  (across_files(reunion) + within_files(reunion))
    .map(((a, b)) => "{reunion.trees.people[a].id}?{reunion.trees.people[b].id}")
    .join(" ")
}

test "a child whom the files put under different sisters is found, until the family answers" {
  first = "l F Lucy; 1980\n?+a > l"
  expect found(first, "L F Lucille; {each("ABT 1980", "1981", "")}\n?+B > L") == "l?L"
  expect found(first, "L F Lucy; 1990\n?+B > L") == ""
  expect found(first, "L F Lucy; 1980\n?+B > L", different: [("l", "L")]) == ""
}

test "a baby whose death is in only one file is found too" {
  expect found("l F Lucy; 1980; 1980\n?+a > l", "L F Lucy; 1980\n?+B > L") == "l?L"
}

test "only the head of a branch is asked about" {
  first = "k F Kim; 2005\nl F Lucy; 1980\n?+a > l\n?+l > k"
  second = "K F Kim; 2005\nL F Lucy; 1980\n?+B > L\n?+L > K"
  expect found(first, second) == "l?L"
  expect found(first, second, different: [("l", "L")]) == "k?K"
}

test "a descendant whom the other file hasn't linked to anyone is found" {
  expect found("l F Lucy; 1980\n?+a > l", "L F Lucy; 1980") == "l?L"
  expect found("l F Lucy; 1980", "L F Lucy; 1980") == ""
}

test "someone who's entered twice in one file is found" {
  expect found("l F Lucy; 1 MAY 1980\nm F Lucy; 1 MAY 1980\n?+a > l\n?+b > m", "") == "l?m"
  expect found("l F Lucy; 1 MAY 1980\nm F May; 1 MAY 1980\n?+a > l m", "") == ""
}

test "someone who's entered twice is found, though the files have one birthday each" {
  second = "L F Lucy\nM F Lucy; 1 MAY 1980\n?+A > L\n?+B > M"
  expect found("l F Lucy; 1 MAY 1980\n?+a > l", second) == "l?M"
}

test "a slip in a date of death doesn't hide someone who has the same birthday" {
  second = "L F Lucy; 1 MAY 1980\nJ M Joe\n?+B > L\nJ+L; 2010"
  expect found("l F Lucy; 1 MAY 1980; 2002\n?+a > l", second) == "l?L"
}
