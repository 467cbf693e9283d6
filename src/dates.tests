fn span(text: Str) -> Span { parse(text) else panic("the test's date is valid") }
fn compare(a: Str, b: Str) -> Agreement { agreement(span(a), span(b)) }

test "a day can be written in several ways" {
  text = each(
    "14 MAR 1927",
    "14 March 1927",
    "Mar. 14, 1927",
    "1927-03-14",
    "@#DGREGORIAN@ 14 MAR 1927",
    "INT 14 MAR 1927 (the Monday after the flood)",
  )

  expect parse(text) == Span { earliest: -15_634, latest: -15_634 }
}

test "a month or a year covers all of its days" {
  expect span("FEB 1952") == span("BET 1 FEB 1952 AND 29 FEB 1952")
  expect span("1952") == span("FROM 1 JAN 1952 TO 31 DEC 1952")
}

test "a date that can't be read isn't guessed" {
  text = each("", "ABT", "(in the war)", "30 FEB 1950", "3/4/1950", "4 MAR 50", "BET 1960 AND 1950")
  expect parse(text) is none
  expect parse("@#DJULIAN@ 1 JAN 1700") is none
}

test "a year is only taken from a date that has a day and a month beside it" {
  expect estimate(each("3/4/1950", "1950.04.03", "3 AVRIL 1950", "30 FEB 1950")) == span("1950")
  expect estimate(each("4/3/50", "AVANT MAI 1950", "1950-1951-1952", "(not in 1950)")) is none
}

test "approximate dates reach two years each way" {
  about = each("ABT 1950", "c. 1950", "~1950", "EST 1950")
  expect compare(about, each("1 JAN 1948", "31 DEC 1952")) == :overlap
  expect compare(about, each("1947", "1953")) == :near
}

expect compare("1 MAY 1950", "1 May 1950") == :same_day
expect compare("1950", "1950") == :overlap
expect compare("1 MAY 1950", "2 MAY 1950") == :near
expect compare("1925", "1952") == :far
expect compare("BEF 1990", "1950") == :unknown
expect compare("AFT 1990", "1950") == :far
expect compare("ABT 9999", "ABT 0000") == :far
expect best_agreement([], [span("1950")]) == :unknown
expect best_agreement([span("1925"), span("1950")], [span("1950")]) == :overlap
expect is_surely_before([span("1950")], [span("1951")])
expect not is_surely_before([span("1950")], [span("ABT 1951")])
expect not is_surely_before([], [span("1951")])

test "agreement doesn't depend on which file is first" (a: Span, b: Span) {
  expect agreement(a, b) == agreement(b, a)
}

expect is_within_childhood([span("1950")], [span("1961")])
expect not is_within_childhood([span("1950")], [span("1962")])
