import ./chart
import ./reunion { Request }
import ./sketch { answered, gedcom_of, trees_from_gedcom, trees_of }
import ./trees { Relation }

// A question that may change the count begins with a star.
fn asked(first: Str, second: Str, same: List<(Text, Text)> = []) -> Text {
  trees = trees_of("r F Rose; 1927\n{first}", "R F Rose\n{second}")
  ask(Reunion.of(trees, Request { guest: ("r", "R"), same }))
    .map(
      question => (if question.may_change_count { "* " } else { "" }) + question.lines.join("\n")
    )
    .join("\n")
}

test "trees that agree raise no questions" {
  first = "w M Walter\nt M Thomas; ABT 1951\nl F Lucy\nw+r > t l:adopted; 1948"
  expect asked(first, "W M Walt\nT M Tom; 1 MAY 1950\nL F Lucy\nW+R > T L; JUN 1948") == ""
}

test "a doubtful match is asked about, with the way to answer" {
  first = "h M Harold; 1 MAY 1950\n?+r > h"
  second = "B M Bud; 1 MAY 1950\n?+R > B"
  expect asked(first, second) == """
    * Are these the same person?
    - Harold, b. 1 MAY 1950 (h in a.ged), child of Rose
    - Bud, b. 1 MAY 1950 (B in b.ged), child of Rose
    They have the same place in the family, but their given names don't agree.
    If so, add --same h=B. If not, add --different h=B.
    """

  expect asked(first, second, same: [("h", "B")]) == ""
  expect asked("$(h) M Harold; 1 MAY 1950\n?+r > $(h)", second).contains("--same '$(h)=B'")
}

test "conflicting dates are asked about, with their sources" {
  expect asked("w M Walt; 1920; 1961\nw+r; 1948", "W M Walt; 1921; (after the flood)\nW+R; 1949")
    == """
      What's the date of birth for Walt (w in a.ged, W in b.ged)?
      - 1920 in a.ged
      - 1921 in b.ged
      What's the date of death for Walt (w in a.ged, W in b.ged)?
      - 1961 in a.ged
      - (after the flood) in b.ged
      What's the date of marriage for Walt (w in a.ged, W in b.ged) and Rose (r in a.ged, R in b.ged)?
      - 1948 in a.ged
      - 1949 in b.ged
      """
}

test "two birth fathers are a question, but a birth father and an adoptive one aren't" {
  first = "w M Walt\nt M Tom; 1 MAY 1950\nw+r > t"
  expect asked(first, "F M Fred\nT M Tom; 1 MAY 1950\nF+R > T:adopted/birth") == ""
  expect asked(first, "F M Fred\nT M Tom; 1 MAY 1950\nF+? > T\n?+R > T") == """
    Which of these is a birth parent of Tom (t in a.ged, T in b.ged)?
    - Walt (w in a.ged)
    - Fred (F in b.ged)
    Both are kept. One may be an adoptive parent or a step-parent.
    If they're one person, add --same w=F.
    """
}

test "a child in one file who's a stepchild in the other is asked about" {
  (first, second) = ("t M Tom; 1950\n?+r > t", "T M Tom; 1950\n?+R > T:step")
  expect asked(first, second).starts_with("* Are these the same person?")
  expect asked(first, second, same: [("t", "T")]) == """
    * How is Tom (t in a.ged, T in b.ged) related to Rose (r in a.ged, R in b.ged)?
    - child in a.ged
    - stepchild in b.ged
    For now, the combined tree says child.
    """
}

test "doubtful or broken links, different sexes and people who may be doubled are asked about" {
  expect asked("", "T M Tom; 1930\n?+R > T")
    .starts_with("* Is Tom (T in b.ged) really a child of Rose")
  expect asked("f M Fred\nt M Tom\nf+r > t:step", "")
    .starts_with("* Whose child is Tom (t in a.ged)")
  expect asked("?+r > gone", "")
    .starts_with("* Who is missing from a.ged?\nRecord F1 refers to gone")
  expect asked("p M Pat", "P F Pat", same: [("p", "P")])
    .starts_with("Which sex should the tree give")
  expect asked("t M Tom; 1 MAY 1950\nu M Tom; 1 MAY 1950\n?+r > t u", "")
    .starts_with("* Is one person entered twice?")
  expect asked("t M Tom; 1950\n?+r > t", "T M Tom; 1950").contains("different places in the family")
}

test "a question about a husband is urgent, if the answer would bring in a grandchild" {
  first = "h M Harold\nc F Cleo; 1950\ng F Gwen\nh+r\nh+? > c\n?+c > g"
  expect asked(first, "B M Bud\nC F Cleo; 1950\nB+R > C").starts_with("* Are these the same")
}

test "a question about an in-law isn't urgent, if a suffix stops the matching short of a descendant" {
  first = "h M Harold; 1920\nf M Al Sr.\nc F Cleo\nh+r\nf+? > h\nf+c"
  second = "B M Bud; 1920\nF M Al Sr.\nC F Cleo\nB+R\nF+? > B\nF+C\n?+R > C:adopted"
  husbands = "Are these the same person?\n- Harold"
  expect asked(first, second).starts_with("* {husbands}")
  expect asked(first, second.replace("Sr.", "Jr.")).starts_with(husbands)
}

// Links two people in a sketch, so that the second is this relative of the first.
fn link(from: Str, relation: Relation, to: Str) -> Text {
  match relation {
    :parent => "{to}+? > {from}"
    :partner => "{from}+{to}"
    :child => "{from}+? > {to}"
    :sibling => "?+? > {from} {to}"
  }
}

// Rose's husband is the first of a chain of in-laws, which ends with p0, p1, p2 or p3.
fn in_laws(husband: Str, chain: [Relation]) -> Text {
  var lines: List<Text> = ["p0 M {husband}; 1920", "p0+r"]
  for at, relation in chain {
    lines.push("p{at + 1} U {["Quinn", "Avery", "Morgan"][at]}; 1920")
    lines.push(link("p{at}", relation, "p{at + 1}"))
  }

  lines.join("\n")
}

test "a question about an in-law is urgent just when its answer changes the count" (
  relations: List<Relation>,
  is_adopted_by_rose: Bool,
) {
  chain = relations.first_items(3)
  last = "p{chain.size}"

  // Only the first file has the last one's child, and only the second can have the adoption.
  adoption = if is_adopted_by_rose and chain.size > 0 { "\n?+r > {last}:adopted" } else { "" }
  trees = trees_of(
    "r F Rose\n{in_laws("Harold", chain)}\ng F Gwen\n?+{last} > g",
    "r F Rose\n{in_laws("Bud", chain)}{adoption}",
  )

  before = Reunion.of(trees, Request { guest: ("r", "r") })
  after = Reunion.of(trees, Request { guest: ("r", "r"), same: [("p0", "p0")] })
  question = ask(before).first_where(each => each.lines.any(line => line.contains("p0=p0")))
  expect question?.may_change_count == (chart.counts(before) != chart.counts(after))
}

// A line that goes down from `top` to `low` in this many steps, by way of m1, m2 and so on.
fn line_of_descent(steps: Int, kind: Str) -> List<Text> {
  var links = List<Text>()
  for step in 1..=steps {
    parent = if step == 1 { "top" } else { "m{step - 1}" }
    links.push(if step == steps { "{parent}+? > low:{kind}" } else { "{parent}+? > m{step}" })
  }

  links
}

// One file gives Kim the parent `top`, and the other `low`. The line between those two is in the
// first of them as far as `split`, and in the second from there on.
fn asked_about_kim(parents: Str, line: [Text], split: Int, kind: Str, is_swapped: Bool) -> Text {
  people = "r F Rose\nk F Kim\nm1 U Avery\nm2 U Morgan\nm3 U Quinn\n{parents}\n"
  upper = people + (line[..split] + ["top+? > k:{kind}"]).join("\n")
  lower = people + (line[split..] + ["low+? > k"]).join("\n")
  trees = if is_swapped { trees_of(lower, upper) } else { trees_of(upper, lower) }
  meeting = if split == 0 { "top" } else if split == line.size { "low" } else { "m{split}" }
  same: List<(Text, Text)> = [("k", "k"), (meeting, meeting)]
  ask(Reunion.of(trees, Request { guest: ("r", "r"), same }))
    .flat_map(question => question.lines)
    .join("\n")
}

test "a birth parent and that parent's descendant are asked about, and never offered as one" {
  name = each("Pat", "Lee")
  parents = "top {each("M", "F", "U")} Pat\nlow {each("M", "F")} {name}"
  for steps in 1..=4 {
    for split in 0..=steps {
      for is_swapped in [false, true] {
        for kind in ["birth", "adopted"] {
          found = asked_about_kim(parents, line_of_descent(steps, kind), split, "", is_swapped)
          expect found.count("Which of these is a birth parent of Kim") == 1
          expect not found.contains("--same top=low") and not found.contains("--same low=top")
        }
      }
    }
  }
}

test "a father and a mother aren't rivals if one is adoptive, or isn't the other's ancestor" {
  (link, to_kim) = each(("birth", "adopted"), ("birth", "foster"), ("step", ""), ("foster", ""))
  steps = each(1..=4)
  for split in 0..=steps {
    for is_swapped in [false, true] {
      line = line_of_descent(steps, link)
      found = asked_about_kim("top F Pat\nlow M Lee", line, split, to_kim, is_swapped)
      expect not found.contains("Which of these")
    }
  }
}

// Returns the lines that would answer each question, with a bar between two questions. A person
// whose id is x has none, and is in a family by their own record.
fn offered(first: Str, second: Str, given: Str = "") -> Text {
  files = ["r F Rose; 1927\n{first}", "R F Rose\n{second}"].map(sketch => {
    gedcom_of(sketch).replace("0 @x@ INDI", "0 INDI\n1 FAMC @F1@")
  })

  ask(answered(trees_from_gedcom(files[0], files[1]), given))
    .map(question => question.answers.join(", "))
    .join(" | ")
}

test "a date question has the line that would answer it" {
  expect offered("w M Walt; 1920; 1961\nw+r; 1948", "W M Walt; 1921; 1962\nR+W; 1949")
    == "born 1:w DATE | died 1:w DATE | married 1:w 1:r DATE"
}

test "a question about links has a line for each that's unanswered, in the question's order" {
  (first, second) =
    ("f M Fred\nt M Tom; 1 MAY 1950\nf+r > t", "W M Walt\nT M Tom; 1 MAY 1950\nW+R > T")
  expect offered(first, second, "different f=W") == "child 1:t of 1:f KIND, child 1:t of 2:W KIND"
  expect offered(first, second, "different f=W\nchild 2:T of 1:f birth") == "child 1:t of 2:W KIND"
  expect offered("", "T M Tom; 1930\n?+R > T") == "child 2:T of 1:r KIND"
  expect offered("", "W M Walt\nT M Tom\nW+R > T:step")
    == "child 2:T of 2:W KIND, child 2:T of 1:r KIND"
}

test "a question that no line could answer gets none" {
  (first, second, given) = each(
    ("t M Tom\n?+r > t; 1948", "T M Tom\n?+R > T; 1949", ""),
    ("w M Walt\nw+r; 1948\nw+r; 1970", "W M Walt\nW+R; 1949", ""),
    ("?+r\nx M Tom; 1930", "", ""),
    ("p M Pat", "P F Pat", "same p=P"),
    ("h M Harold\n?+r > h", "B M Bud\n?+R > B", ""),
    ("?+r > gone", "", ""),
  )

  // A second question, which does have a line, shows that there's a first.
  found = offered("{first}\nz F Zoe; 1900", "{second}\nZ F Zoe; 1901", "{given}\nsame z=Z")
  expect found is " | born 1:z DATE" | "born 1:z DATE | "
}

test "a line has the second file's id for someone whom the first gives none" {
  expect offered("?+r\nx M Tom; 1950", "T M Tom; 1951\n?+R > T") == "born 2:T DATE"
}
