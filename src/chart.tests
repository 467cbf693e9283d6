import ./reunion { Request }
import ./sketch { answered, gedcom_of, trees_from_gedcom, trees_of }

fn drawn(first: Str, second: Str = "") -> Text {
  trees = trees_of("r F Rose\n{first}", "R F Rose\n{second}")
  reunion = Reunion.of(trees, Request { guest: ("r", "R") })
  (draw(reunion) + counts(reunion)).join("\n")
}

test "children from both files are drawn in order of birth, under each marriage" {
  first = "w M Walter\nt M Thomas; ABT 1952\nf M Fred\nj F Jo\nw+r > t; 1948\nf+r > j"
  second = "W M Walt\nT M Tom; 2 MAY 1952\nM F Meg; 1950\nK F Kim\nW+R > T M; 1949\n?+M > K"
  expect drawn(first, second) == """
    Rose
    + Walter / Walt, m. 1948 [a.ged] or 1949 [b.ged]
    │ 1 Meg, b. 1950
    │ │ 2 Kim
    │ 1 Thomas / Tom, b. 2 MAY 1952
    + Fred
    │ 1 Jo
    1  Children         3
    2  Grandchildren    1
       All descendants  4
    """
}

test "an adopted child is counted, and a stepchild and their children aren't" {
  first = "f M Fred\nl F Lucy\ns M Sam\nk F Kim\nf+r > l:adopted s:birth/step\ns+? > k"
  expect drawn(first) == """
    Rose
    + Fred
    │ 1 Lucy (adopted)
    │ - Sam (stepchild, not counted)
    1  Children         1
       All descendants  1
    """
}

test "someone who descends by two lines is counted on the shorter" {
  expect drawn("a F Ann\nb M Bob\nc F Cleo\n?+r > a b:adopted\n?+a > b\nb+? > c") == """
    Rose
    │ 1 Ann
    │ │ - Bob (child, counted elsewhere)
    │ 1 Bob (adopted)
    │ │ 2 Cleo
    1  Children         2
    2  Grandchildren    1
       All descendants  3
    """
}

test "a child who's in two of a parent's families is drawn once, with both birth parents" {
  expect drawn("f M Fred\nw M Walt\nt M Tom\nf+r > t:step/birth\nw+r > t")
    .starts_with("Rose\n+ Fred\n+ Walt\n│ 1 Tom\n1")
}

expect drawn("") == "Rose\n  All descendants  0"

test "a long line has a row for every generation" {
  people = "a F Ann\nb F Bea\nc F Cleo\nd F Dot\ne F Eve\n"
  expect drawn(people + "?+r > a\n?+a > b\n?+b > c\n?+c > d\n?+d > e").ends_with("""
    1  Children                   1
    2  Grandchildren              1
    3  Great-grandchildren        1
    4  Great-great-grandchildren  1
    5  3x great-grandchildren     1
       All descendants            5
    """)
}

test "a child whose link is marked as disproven isn't counted" {
  ann = "0 @a@ INDI\n1 NAME Ann\n1 FAMC @F1@\n2 STAT disproven\n0 TRLR"
  first = gedcom_of("r F Rose\n?+r > a").replace("0 TRLR", ann)
  trees = trees_from_gedcom(first, gedcom_of("R F Rose"))
  reunion = Reunion.of(trees, Request { guest: ("r", "R") })
  expect draw(reunion) == ["Rose", "│ - Ann (disproven child, not counted)"]
}

fn branches_of(first: Str, second: Str = "", answers: Str = "") -> Text {
  branches(answered(trees_of("r F Rose\n{first}", "R F Rose\n{second}"), answers)).join("\n")
}

test "branches are in the chart's order, which is by marriage before it's by birth" {
  first = "w M Walt\nf M Fred\na F Ann; 1950\nb M Bob; 1960\nk F Kim\nw+r > b\nf+r > a\n?+a > k"
  expect branches_of(first) == """
    Bob           1
    Ann           2
    All branches  3
    """
}

const cousins = "a F Ann; 1950\nb M Bob; 1952\nc F Cleo\nd M Dan\n?+r > a b\n?+a > c\nb+? > d\n"

test "the child of two cousins is counted once, in the branch that's first on the chart" {
  first = cousins + "e F Eve\ng M Gus\nd+c > e\n?+e > g"
  expect branches_of(first) == """
    Ann           4
    Bob           2
    All branches  6
    """

  expect branches_of(first, answers: "born 1:b 1948") == """
    Bob           4
    Ann           2
    All branches  6
    """
}

test "someone who descends from two of her children is in the branch of the shorter line" {
  expect branches_of(cousins + "e F Eve\n?+c > e\nb+? > e:adopted") == """
    Ann           2
    Bob           3
    All branches  5
    """
}

test "a grandchild whom the guest adopted heads a branch, and isn't in the birth parent's" {
  expect branches_of("a F Ann\nb M Bob\nc F Cleo\n?+r > a b:adopted\n?+a > b\nb+? > c") == """
    Ann           1
    Bob           2
    All branches  3
    """
}

test "a descendant adds nothing to a branch in which they're a stepchild or a foster child" {
  expect branches_of(cousins + "?+a > d:{each("step", "foster")}") == """
    Ann           2
    Bob           2
    All branches  4
    """
}
