// Settles what children are to their parents, and looks at the chart, the counts, the questions and
// the combined tree.
import ./chart
import ./export
import ./questions
import ./reunion { Reunion }
import ./sketch { answered, blamed, gedcom_of, read_back, refusal_of, trees_from_gedcom, trees_of }
import ./trees { Trees }

// Both files have Rose and Tom, whom the family says are the same.
fn joined(first: Str, second: Str, answers: Str) -> Reunion {
  people = "r F Rose; 1927\nt M Tom; 1950\n"
  answered(trees_of(people + first, "R F Rose\nT M Tom\n" + second), "same t=T\n{answers}")
}

fn drawn(reunion: Reunion) -> Text { (chart.draw(reunion) + chart.counts(reunion)).join("\n") }

// Returns the first word of each question.
fn asked(first: Str, second: Str, answers: Str) -> Text {
  questions.ask(joined(first, second, answers)).map(each => each.lines[0].cut(' ').0).join(" ")
}

// Returns Tom's links, as they're read back from the combined tree.
fn links_read_back(reunion: Reunion) -> Text {
  back = read_back(reunion)
  back.people[1].parents
    .map(parent => "{back.people[parent.person].facts[0].value}:{parent.kind.name}")
    .sorted()
    .join(" ")
}

test "the chart and the counts follow a settled link, for the child's descendants too" {
  first = "f M Fred\nk F Kim\nf+r > t:birth/{each("birth", "step", "")}\nt+? > k"
  expect drawn(joined(first, "?+R > T", "child 2:T of 1:r foster")) == """
    Rose, b. 1927
    + Fred
    │ - Tom, b. 1950 (foster child, not counted)
      All descendants  0
    """

  expect drawn(joined(first, "?+R > T:step", "child 1:t of 2:R adopted")) == """
    Rose, b. 1927
    + Fred
    │ 1 Tom, b. 1950 (adopted)
    │ │ 2 Kim
    1  Children         1
    2  Grandchildren    1
       All descendants  2
    """
}

test "a link reads back as it was settled in every family, and the other links stay" {
  kind = each("birth", "adopted", "step", "foster")
  first = "f M Fred\nf+r > t:adopted/{each("birth", "adopted", "step", "disproven", "")}"
  reunion = joined(first, "W M Walt\nW+R > T:step/birth", "child 1:t of 1:r {kind}")
  expect links_read_back(reunion) == "Fred:adopted Rose:{kind} Walt:step"
}

test "a note on the child says what each file had" {
  answers = "child 1:t of 1:f birth\nchild 1:t of 1:r step"
  expect export.write(joined("f M Fred\nf+r > t:step/", "?+R > T:foster", answers)).contains("""
    2 PAGE T
    1 NOTE Link to Fred: stepchild in a.ged, no link in b.ged, settled as birth in ans
    1 NOTE Link to Rose: child in a.ged, foster child in b.ged, settled as step in ans
    """)
}

// Fred and Rose are Tom's parents in the first file, where his record ends with these lines.
fn with_lines(lines: Str) -> Trees {
  first = gedcom_of("r F Rose\nt M Tom\nf M Fred\nf+r > t").replace("0 @f@", "{lines}\n0 @f@")
  trees_from_gedcom(first, gedcom_of("R F Rose"))
}

test "an adoption event doesn't undo an answer, and keeps its date and its notes" {
  trees =
    with_lines("1 ADOP\n2 DATE 1952\n2 FAMC @F3@\n3 ADOP {each("BOTH", "HUSB")}\n3 NOTE Court")
  kind = each("birth", "step")
  reunion = answered(trees, "child 1:t of 1:r {kind}")
  expect links_read_back(reunion) == "Fred:adopted Rose:{kind}"
  expect export.write(reunion).contains("1 ADOP\n2 DATE 1952\n")
    and export.write(reunion).contains("Court")
  expect export.write(answered(trees, "child 1:t of 1:f adopted")).contains("1952\n2 FAMC @F1@\n")
}

test "settling a father doesn't turn a birth mother into an adoptive one" {
  first = gedcom_of("r F Rose\nt M Tom\nf M Fred\nf+r > t:/birth")
    .replace("0 @f@", "1 ADOP\n2 FAMC @F3@\n3 ADOP WIFE\n0 @f@")

  trees = trees_from_gedcom(first, gedcom_of("R F Rose"))
  expect links_read_back(answered(trees, "")) == "Fred:unstated Rose:birth"
  expect links_read_back(answered(trees, "child 1:t of 1:f birth")) == "Fred:birth Rose:birth"
}

test "moving a child out of one of a birth mother's families doesn't make her an adoptive one" {
  first = gedcom_of("r F Rose\nt M Tom\nf M Fred\nf+r > t:birth\n?+r > t:birth")
    .replace("0 @f@", "1 ADOP\n2 FAMC @F4@\n0 @f@")

  trees = trees_from_gedcom(first, gedcom_of("R F Rose"))
  expect links_read_back(answered(trees, "child 1:t of 1:f none")) == "Rose:birth"
}

test "a link has to be in one of the files, and can only be settled one way" {
  trees = trees_of("r F Rose\nt M Tom\nk F Kim\n?+r > t\nt+? > k", "R F Rose\nT M Tom\n?+R > T")
  expect refusal_of(trees, "child 1:k of 2:R birth")
    == "ans: line 1: neither file has Kim (k in a.ged) as a child of Rose (R in b.ged)"

  expect blamed(trees, "child 1:r of 1:t step\nchild 1:t of 1:t step") == [1, 2]
  expect blamed(trees, "child 1:t of 1:r step\nchild 2:T of 2:R step") == []
  expect blamed(trees, "child 1:t of 1:r step\nchild 2:T of 2:R foster") == [1, 2]
}

test "links are refused just if, all together, they make someone their own ancestor" {
  trees =
    trees_of("r F Rose\nt M Tom\nk F Kim\n?+r > t k\nt+? > k:step\n?+k > r:step t", "R F Rose")
  expect blamed(trees, "child 1:t of 1:r birth\nchild 1:k of 1:t adopted") == [2]
  expect blamed(trees, "child 1:r of 1:k birth\nchild 1:t of 1:k step\nchild 1:k of 1:r birth")
    == [1, 3]

  lines: List<Str> = ["child 1:r of 1:k adopted", "child 1:k of 1:r foster"]
  expect blamed(trees, each(lines, lines.reversed()).join("\n")) == []
  expect blamed(trees_of("r F Rose\n?+r > r:step", "R F Rose"), "child 1:r of 2:R birth") == [1]
}

test "taking a link away doesn't clear the way for a match, or mend a file's own loop" {
  trees = trees_of("r F Rose\nt M Tom\n?+r > t", "R F Rose\nT M Tom\nT+? > R")
  expect blamed(trees, "child 2:R of 2:T none\nsame t=T") == [2]

  looped = trees_of("r F Rose\nt M Tom\n?+r > t\nt+? > r", "R F Rose")
  expect refusal_of(looped, "child 1:r of 1:t none").ends_with("that file needs correcting first")
}

test "a question about one link goes once that's answered, however it is" {
  kind = each("birth", "adopted", "step")
  expect asked("?+r > t", "?+R > T:step", "") == "How"
  expect asked("?+r > t", "?+R > T:step", "child 1:t of 1:r {kind}") == ""
  expect asked("?+r > t", "", "born 1:t 1930") == "Is"
  expect asked("?+r > t", "", "born 1:t 1930\nchild 1:t of 1:r {kind}") == ""
}

test "a question about two links goes once both are answered, or its cause is gone" {
  (first, second, same_again, other, question) = each(
    ("f M Fred\nf+r > t:step", "", "child 1:t of 1:r step", "child 1:t of 1:f step", "Whose"),
    ("?+r > t", "S F Sue\n?+S > T", "child 1:t of 1:r birth", "child 1:t of 2:S birth", "Which"),
  )

  expect asked(first, second, each("", same_again, other)) == question
  expect asked(first, second, "{same_again}\n{other}") == ""
  expect asked(first, second, "child 1:t of 1:r {each("adopted", "foster")}") == ""
}

test "an answer can raise a question about the child's other links" {
  expect asked("?+r > t:adopted", "S F Sue\n?+S > T", "child 1:t of 1:r birth") == "Which"
  expect asked("f M Fred\nf+r > t:step/birth", "", "child 1:t of 1:r step") == "Whose"
}

test "a parent and that parent's descendant are rivals just if the settled links say so" {
  expect asked("a M Al\n?+r > a\na+? > t", "?+R > T", "child 1:a of 1:r step") == ""
  expect asked("a M Al\n?+r > a:step\na+? > t", "?+R > T", "child 1:a of 1:r adopted") == "Which"
}

test "two parents aren't offered as one person, if the files' own links would refuse that" {
  first = "a F Ann\nm F Meg\n?+a > t\n?+m > a"
  second = "M F Meg\nS F Sue\n?+S > T M"
  reunion = joined(first, second, "same m=M\ndifferent a=M\nchild 1:a of 1:m step")
  found = questions.ask(reunion).filter(question => question.lines[0].starts_with("Which"))
  expect found.size == 1 and not found[0].lines.any(line => line.contains("--same"))
}

test "someone whom an answer makes a descendant is asked about, if they may be counted twice" {
  first = "k F Kim; 1970\n?+r > t:step\nt+? > k"
  expect asked(first, "K F Kim; 1970", "") == ""
  expect asked(first, "K F Kim; 1970", "child 1:t of 1:r birth") == "Are"
}

test "none takes a child off the chart under that parent alone" {
  first = "f M Fred\na F Ann; 1948\nb F Bea\nk F Kim\nf+r > t a:birth/adopted b\nt+? > k"
  without_rose = joined(first, "?+R > T", "child 2:T of 1:r none")
  expect not drawn(without_rose).contains("Tom") and not drawn(without_rose).contains("Kim")
  expect links_read_back(without_rose) == "Fred:unstated"

  without_fred = joined(first, "", "child 1:t of 1:f none\nchild 1:a of 1:f none")
  expect links_read_back(without_fred) == "Rose:unstated"
  expect drawn(without_fred) == """
    Rose, b. 1927
    │ 1 Ann, b. 1948 (adopted)
    │ 1 Tom, b. 1950
    │ │ 2 Kim
    + Fred
    │ 1 Bea
    1  Children         3
    2  Grandchildren    1
       All descendants  4
    """

  expect links_read_back(joined(first, "?+R > T", "child 1:t of 1:f none\nchild 1:t of 1:r none"))
    == ""
}

test "a child who loses a rival father gets a new family only if it adds something" {
  (kind, expected, families) = each(("", "Rose:unstated", 2), ("adopted", "Rose:adopted", 3))
  answers = "different f=W\nchild 1:t of 1:f none"
  reunion = joined("f M Fred\nf+r > t:/{kind}", "W M Walt\nW+R > T", answers)
  expect links_read_back(reunion) == "{expected} Walt:unstated"
  expect export.write(reunion).count(" FAM\n") == families
  expect chart.draw(reunion)[1..3] == ["+ Fred", "+ Walt"]
  expect questions.ask(reunion).is_empty()
}

test "a link that's taken away raises no question, and its notes are kept" {
  expect asked("f M Fred\nf+r > t:step", "", "child 1:t of 1:f none") == ""
  expect asked("?+r > t", "?+R > T:step", "born 1:t 1930\nchild 1:t of 1:r none") == ""

  trees = with_lines("1 FAMC @F3@\n2 NOTE A letter\n1 ADOP\n2 DATE 1952\n2 FAMC @F3@\n3 ADOP HUSB")
  reunion = answered(trees, "child 1:t of 1:r none")
  expect links_read_back(reunion) == "Fred:adopted"
  expect export.write(reunion).contains("1 NOTE A letter\n")
    and export.write(reunion).contains("DATE 1952")
  expect export.write(reunion).contains("child in a.ged, no link in b.ged, settled as none in ans")
}

test "a link to one of three partners is settled without changing the other two" {
  (first, kind) = ("f M Fred\ns F Sue\nf+r+s > t", each("birth", "step"))
  expect links_read_back(joined(first, "", "child 1:t of 1:s {kind}"))
    == "Fred:unstated Rose:unstated Sue:{kind}"

  expect links_read_back(joined(first, "", "child 1:t of 1:s none"))
    == "Fred:unstated Rose:unstated"
}
