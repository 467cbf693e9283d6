import ./report
import ./reunion { Request, Reunion }
import ./sketch { answered, blamed, refusal_of, trees_of }

// Harold may be Bud, and Clara may be Birdie.
fn family() -> Trees {
  trees_of(
    "r F Rose\nh M Harold /Hale/ Sr.\nc F Clara\nk M Harold /Hale/ Jr.\n?+r > h c\nh+? > k",
    "R F Rose\nB M Bud /Hale/\nC F Birdie\nK M Kit\n?+R > B C\nB+? > K",
  )
}

fn printed(same: List<(Text, Text)>, different: List<(Text, Text)>, answers: Str = "") -> Text {
  file = AnswerFile { name: "ans", bytes: copy answers.bytes }
  report.write(Reunion.of(family(), Request { guest: ("r", "R"), same, different, answers: file }))
}

test "same and different act as the options do, however they're written" {
  same = each(
    "same h=B",
    "--same h=B",
    "--same=h=B",
    " same\t@h@ = B ",
    "same 'h=B'",
    "--same \"Harold Hale Sr.=Bud\"",
    "same Harold Hale Sr.=Bud Hale",
  )

  expected = printed([("h", "B")], [("c", "C")])
  expect printed([], [], "{same}\n{each("different", "--different")} c=C") == expected
  expect printed([], [("c", "C")], same) == expected
  expect printed([("h", "B")], [], "different c=C\n{same}") == expected
  expect expected != printed([], [("c", "C")]) and expected != printed([("h", "B")], [])
}

test "blank lines and comments are skipped but counted, whatever ends the lines" {
  lines = ["\u{feff}# From Ann", "", " \t", "  # same c=C", "same h=B"]
  text = lines.join(each("\n", "\r\n", "\r"))
  expect printed([], [], text) == printed([("h", "B")], [])
  expect blamed(family(), text + "x") == [5]
}

test "a line that isn't understood is refused" {
  line = each("same", "same h", "same h=B=C", "same=h=B", "sameh=B", "-same h=B", "same 1:h=2:B")
  expect blamed(family(), "same c=C\n{line}") == [2]
  expect read(family(), AnswerFile { name: "ans", bytes: [10, 0xe9] }) fails Refused {
    lines: ["ans: line 2: it isn't UTF-8"],
  }
}

test "a name, a date or a link needs people who are in the files, and a value that can be read" {
  line = each(
    "name 1:h",
    "name 1:h / /",
    "name h Hal",
    "name 3:h Hal",
    "name 2:h Hal",
    "name 1: Hal",
    "name 1:Clara Claire",
    "born 1:h",
    "born 1:h DATE",
    "born 1:h 3/4/1950",
    "born 1:h 30 FEB 1950",
    "died 1:h (after the flood)",
    "died 1:h 1:c 1950",
    "married 1:h 1950",
    "divorced 1:h 1:x 1950",
    "buried 1:h 1950",
    "child 1:h of 1:r",
    "child 1:h of 1:r KIND",
    "child 1:h of 1:r unstated",
    "child 1:h of 1:r step child",
    "child 1:h to 1:r step",
    "child 1:h of 1:x step",
  )

  expect blamed(family(), "born 2:@B@ ABT 1950\n{line}\nname 1:h Hal") == [2]
}

test "every line that names nobody, or several people, is reported" {
  expect refusal_of(family(), "same Harold=B\nsame c=C\ndifferent Harold III=B") == """
    ans: line 1: "Harold" could be 2 people in a.ged, so give one of their ids:
      Harold Hale Sr. (h in a.ged)
      Harold Hale Jr. (k in a.ged)
    ans: line 3: nobody in a.ged has the id or name "Harold III"
    """
}

test "pairs that would be refused as options are refused with the lines that are involved" {
  expect refusal_of(family(), "different h=B\nsame c=C\nsame h=B")
    == "ans: line 1 and line 3: Harold Hale Sr. (h in a.ged) and Bud Hale (B in b.ged) are given as both the same and different"

  expect blamed(family(), "same c=C\ndifferent r=R") == [2]
  expect blamed(family(), "same c=C\nsame h=R") == [2]
  expect blamed(family(), "same h=B\nsame c=C\nsame k=B\nsame h=B") == [1, 3, 4]
  expect blamed(family(), "same k=B\nsame c=C\nsame h=K") == [1, 3]
}

test "the order of the lines doesn't change the order of the questions" {
  trees = trees_of(
    "r F Rose\na F Ann\nb F Bea\nh M Harold\nc F Clara\n?+a > h\n?+b > c",
    "R F Rose\nA F Ann\nB F Bea\nH M Bud\nC F Birdie\n?+A > H\n?+B > C",
  )

  expect report.write(answered(trees, "same a=A\nsame b=B"))
    == report.write(answered(trees, "same b=B\nsame a=A"))
}
