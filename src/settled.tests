import ./chart
import ./export
import ./questions
import ./sketch { answered, blamed, refusal_of, trees_of }

// The files disagree on Meg's birth and on Rose's first wedding. Rose married Fred twice.
fn family() -> Trees {
  trees_of(
    "r F Rose; 1927\nw M Walter\nm F Margaret /Hale/; 1949\nt M Tom; 1951\nf M Fred\n"
      + "w+r > m t; 1948\nf+r; 1960\nf+r; 1970",
    "R F Rose\nW M Walt\nM F Peggy /Hale/; 1950\nW+R > M; 1947",
  )
}

fn drawn(answers: Str) -> List<Text> { chart.draw(answered(family(), answers)) }

fn asked(answers: Str) -> List<Text> {
  questions.ask(answered(family(), answers)).map(question => question.lines[0])
}

test "the chart shows a settled name or date alone, through either record" {
  who = each("1:m", "2:M")
  couple = each("1:w 1:r", "2:R 1:w")
  answers = "name {who} Meg  /Park/\nborn {who} june 1950\ndied {who} 2020-01-31\n"
    + "married {couple} 1946\ndivorced {couple} ABT 1955"

  expect drawn(answers)[1..3]
    == ["+ Walter / Walt, m. 1946, div. ABT 1955", "│ 1 Meg Park, b. june 1950, d. 2020-01-31"]

  expect asked(answers).is_empty()
}

test "only the settled date's question goes, and the others keep the files' names" {
  expect asked("married 1:w 1:r 1948\ndied 1:m 2020\nname 1:m Meg")
    == ["What's the date of birth for Margaret Hale (m in a.ged, M in b.ged)?"]
}

test "a settled birth orders the siblings" {
  expect drawn("")[3].contains("Tom")
  expect drawn(each("born 2:M 1952", "born 1:t 1948"))[2].contains("Tom")
}

test "a settled birth raises the under-twelve question, or lays it to rest" {
  question = "Is Tom (t in a.ged) really a child of Rose (r in a.ged, R in b.ged)?"
  expect asked(each("born 1:t 1930", "born 2:R 1945")).has(question)
  young = trees_of("r F Rose; 1927\nt M Tom; 1930\n?+r > t", "R F Rose; 1927")
  expect questions.ask(answered(young, each("born 1:t 1950", "born 2:R 1900"))).is_empty()
}

test "a settled name or birth doesn't change who is joined" {
  trees = trees_of("r F Rose\nt M Tom; 1950\n?+r > t", "R F Rose\nT M Al; 1951\n?+R > T")
  expect not answered(trees, "name 2:T Tom\nborn 2:T 1950").pairing.is_joined(1)
  expect answered(family(), "name 1:m Zoe\nborn 1:m 1990").pairing.is_joined(2)
}

test "the combined tree lists what's settled first, and then the cousins' accounts" {
  out = export.write(answered(family(), "born 2:M 1950\nname 1:m Meg /Park/\nmarried 1:r 1:w 1946"))
  expect out.contains("""
    0 @I3@ INDI
    1 NAME Meg /Park/
    2 SOUR @S3@
    1 NAME Margaret /Hale/
    2 SOUR @S1@
    1 SEX F
    1 BIRT
    2 DATE 1950
    2 SOUR @S3@
    1 BIRT
    2 DATE 1949
    2 SOUR @S1@
    1 NAME Peggy /Hale/
    2 SOUR @S2@
    1 BIRT
    2 DATE 1950
    2 SOUR @S2@
    """)

  expect out.contains("1 MARR\n2 DATE 1946\n2 SOUR @S3@\n1 MARR\n2 DATE 1948\n2 SOUR @S1@\n1 MARR")
  expect out.contains("0 @S3@ SOUR\n1 TITL ans\n")
  expect not export.write(answered(family(), "same m=M")).contains("S3")
}

test "a wedding needs two people who are partners in exactly one family" {
  verb = each("married", "divorced")
  expect blamed(family(), "{verb} {each("1:r 1:t", "1:r 2:R", "1:w 1:w", "2:R 1:f")} 1960") == [1]
  expect refusal_of(family(), "{verb} 1:f 2:R 1960")
    == "ans: line 1: Fred (f in a.ged) and Rose (R in b.ged) are partners in 2 families, and not in just one"
}

test "two lines may repeat an answer, but not settle it differently" {
  (first, second, other) = each(
    ("name 1:m Meg /Park/", "name 2:M Meg  /Park/", "name 2:M Meg Park"),
    ("born 1:m 1950", "born 2:M 1950", "born 2:M JUN 1950"),
    ("died 1:t MAY 2000", "died 1:t MAY 2000", "died 1:t May 2000"),
    ("married 1:w 1:r 1948", "married 2:R 2:W 1948", "married 2:R 1:w 1947"),
  )

  expect drawn("{first}\n{second}") == drawn(first)
  expect blamed(family(), "{first}\nborn 1:r 1926\n{other}\n{second}") == [1, 3, 4]
}
