// Whole reports and refusals, for runs that have an answers file.
import server/scenarios { CommandResult }
import ../main { expect_run, refusal }

const hales = (
  """
    A0 F Rose /Whitlock/; 14 MAR 1927
    A1 M Walter /Hale/; 1924; 1957
    A2 F Margaret /Hale/; 2 JUN 1949
    A3 M Harold /Hale/; 9 NOV 1952
    A1+A0 > A2 A3; JUN 1948
    """,
  """
    B0 F Rosie /Hale/; 1927
    B1 M Walt /Hale/; 1924
    B2 F Peggy /Hale/; 1950
    B3 M Bud /Hale/; ABT 1953
    B1+B0 > B2 B3; 1947
    """,
)

const skipped_generation = (
  """
    A0 F Rose /Hale/; 1927
    A1 M Tom /Hale/ Sr.; 1950
    A2 M Tom /Hale/ Jr.; 1975
    ?+A0 > A1
    A1+? > A2
    """,
  """
    B0 F Rose /Hale/; 1927
    B2 M Tom /Hale/ Jr.; 1975
    B3 F Eve /Hale/; 2000
    ?+B0 > B2
    B2+? > B3
    """,
)

const marshes = (
  """
    A0 F Rose /Marsh/; 1927
    A1 M Fred /Marsh/; 1920
    A2 M Sam /Marsh/; 1946
    A3 F Kim /Marsh/; 1970
    A4 M Wally /Marsh/; 1962
    A5 F Lucy /Marsh/; 1935
    A1+A0 > A2 A4 A5
    A2+? > A3
    """,
  """
    B0 F Rose /Marsh/; 1927
    B1 M Fred /Marsh/; 1920
    B2 M Sam /Marsh/; 1946|1 FAMC @F3@|2 PEDI step
    B1+B0 > B2
    """,
)

test "with no answers yet, each date question says how to answer it" with scenarios {
  answers = """
    # Nothing yet


    """

  stdout = """
    Chart
    -----
    Rose Whitlock / Rosie Hale, b. 14 MAR 1927
    + Walter Hale / Walt Hale, b. 1924, d. 1957, m. JUN 1948 [a.ged] or 1947 [b.ged]
    │ 1 Margaret Hale / Peggy Hale, b. 2 JUN 1949 [a.ged] or 1950 [b.ged]
    │ 1 Harold Hale, b. 9 NOV 1952
    │ 1 Bud Hale, b. ABT 1953

    Generations
    -----------
    1  Children         3
       All descendants  3
    1 question below could change these numbers.

    Files
    -----
    a.ged has 4 people, and b.ged has 4 people.
    With 3 found in both, the combined tree has 5 people.

    Questions that could change the count
    -------------------------------------
    1. Are these the same person?
       - Harold Hale, b. 9 NOV 1952 (A3 in a.ged), child of Walter Hale and Rose Whitlock
       - Bud Hale, b. ABT 1953 (B3 in b.ged), child of Walt Hale and Rosie Hale
       They have the same place in the family, but their given names don't agree.
       If so, add --same A3=B3. If not, add --different A3=B3.

    Other questions
    ---------------
    2. What's the date of birth for Margaret Hale (A2 in a.ged, B2 in b.ged)?
       - 2 JUN 1949 in a.ged
       - 1950 in b.ged
       Answer: born 1:A2 DATE

    3. What's the date of marriage for Walter Hale (A1 in a.ged, B1 in b.ged) and Rose Whitlock (A0 in a.ged, B0 in b.ged)?
       - JUN 1948 in a.ged
       - 1947 in b.ged
       Answer: married 1:A1 1:A0 DATE

    """

  expect_run(hales, CommandResult { stdout }, answers: answers)
}

test "names, dates and a match are settled until no question is left" with scenarios {
  answers = """
    # From the birth certificate
    born 2:B2 2 JUN 1950
    born 1:A2 2 JUN 1950
    married 1:A0 2:B1 JUN 1948
    divorced 1:A1 1:A0 1955
    died 2:B1 4 MAY 1957

    name 1:A0 Rose /Hale/
    name 1:A1 Walter /Hale/
    name 1:A2 Peggy Hale
    name 2:B3 Harold "Bud" /Hale/
    --same A3=B3

    """

  stdout = """
    Chart
    -----
    Rose Hale, b. 14 MAR 1927
    + Walter Hale, b. 1924, d. 4 MAY 1957, m. JUN 1948, div. 1955
    │ 1 Peggy Hale, b. 2 JUN 1950
    │ 1 Harold "Bud" Hale, b. 9 NOV 1952

    Generations
    -----------
    1  Children         2
       All descendants  2

    Files
    -----
    a.ged has 4 people, and b.ged has 4 people.
    With 4 found in both, the combined tree has 4 people.

    Questions
    ---------
    None.

    """

  expect_run(hales, CommandResult { stdout }, answers: answers)
}

test "a question about two parents stays until both links are answered" with scenarios {
  answers = """
    same Tom Hale Jr.=B2
    child 2:B2 of 1:A1 birth

    """

  stdout = """
    Chart
    -----
    Rose Hale, b. 1927
    │ 1 Tom Hale Sr., b. 1950
    │ │ - Tom Hale Jr., b. 1975 (birth child, counted elsewhere)
    │ 1 Tom Hale Jr., b. 1975
    │ │ 2 Eve Hale, b. 2000

    Generations
    -----------
    1  Children         2
    2  Grandchildren    1
       All descendants  3
    1 question below could change these numbers.

    Files
    -----
    a.ged has 3 people, and b.ged has 3 people.
    With 2 found in both, the combined tree has 4 people.

    Questions that could change the count
    -------------------------------------
    1. Which of these is a birth parent of Tom Hale Jr. (A2 in a.ged, B2 in b.ged)?
       - Tom Hale Sr., b. 1950 (A1 in a.ged)
       - Rose Hale, b. 1927 (B0 in b.ged)
       Both are kept. One may be an adoptive parent or a step-parent.
       Answer: child 1:A2 of 1:A0 KIND

    """

  expect_run(skipped_generation, CommandResult { stdout }, answers: answers)
}

test "a link that's taken away moves a branch to its true generation" with scenarios {
  answers = """
    child 1:A2 of 1:A0 none

    """

  stdout = """
    Chart
    -----
    Rose Hale, b. 1927
    │ 1 Tom Hale Sr., b. 1950
    │ │ 2 Tom Hale Jr., b. 1975
    │ │ │ 3 Eve Hale, b. 2000

    Generations
    -----------
    1  Children             1
    2  Grandchildren        1
    3  Great-grandchildren  1
       All descendants      3

    Files
    -----
    a.ged has 3 people, and b.ged has 3 people.
    With 2 found in both, the combined tree has 4 people.

    Questions
    ---------
    None.

    """

  expect_run(
    skipped_generation,
    CommandResult { stdout },
    options: "--same A2=B2",
    answers: answers,
  )
}

test "a stepchild's branch isn't counted, and a settled birth moves a sister" with scenarios {
  answers = """
    child 1:A2 of 2:B0 step
    born 1:A5 1965
    child 1:A4 of 1:A0 adopted
    same A1=B1
    same A2=B2

    """

  stdout = """
    Chart
    -----
    Rose Marsh, b. 1927
    + Fred Marsh, b. 1920
    │ - Sam Marsh, b. 1946 (stepchild, not counted)
    │ 1 Wally Marsh, b. 1962 (adopted)
    │ 1 Lucy Marsh, b. 1965

    Generations
    -----------
    1  Children         2
       All descendants  2

    Files
    -----
    a.ged has 6 people, and b.ged has 3 people.
    With 3 found in both, the combined tree has 6 people.

    Other questions
    ---------------
    1. How is Sam Marsh (A2 in a.ged, B2 in b.ged) related to Fred Marsh (A1 in a.ged, B1 in b.ged)?
       - child in a.ged
       - stepchild in b.ged
       For now, the combined tree says child.
       Answer: child 1:A2 of 1:A1 KIND

    """

  expect_run(marshes, CommandResult { stdout }, answers: answers)
}

test "an adoption that would make the guest her own ancestor is refused" with scenarios {
  first = "A0 F Rose /Hale/; 1927\nA1 M Tom /Hale/\n?+A0 > A1"
  second = "B0 F Rose /Hale/; 1927|1 FAMC @F2@|2 PEDI step\nB1 M Tom /Hale/\nB1+? > B0"
  expected = refusal(1, "answers.txt: line 2: someone would be their own ancestor")
  expect_run((first, second), expected, answers: "same A1=B1\nchild 1:A0 of 1:A1 adopted\n")
}

test "two births for one person's two records are refused" with scenarios {
  reason = "line 1 and line 3: they settle one thing differently, as 2 JUN 1949 and 1950"
  answers = "born 1:A2 2 JUN 1949\n# Ben's aunt says\nborn 2:B2 1950\n"
  expect_run(hales, refusal(1, "answers.txt: {reason}"), answers: answers)
}

test "a file's disproven link is drawn, but one that's settled as none isn't" with scenarios {
  first = """
    A0 F Rose /Hale/; 1927
    A1 M Tom /Hale/|1 FAMC @F4@|2 STAT disproven; 1950
    A2 F Sue /Hale/; 1952
    A3 F Eva /Hale/; 1954
    ?+A0 > A1 A2 A3
    """

  second = "B0 F Rose /Hale/; 1927"

  stdout = """
    Chart
    -----
    Rose Hale, b. 1927
    │ - Tom Hale, b. 1950 (disproven child, not counted)
    │ 1 Eva Hale, b. 1954

    Generations
    -----------
    1  Children         1
       All descendants  1

    Files
    -----
    a.ged has 4 people, and b.ged has 1 person.
    With 1 found in both, the combined tree has 4 people.

    Questions
    ---------
    None.

    """

  expect_run((first, second), CommandResult { stdout }, answers: "child 1:A2 of 1:A0 none\n")
}

test "an option and a line that would join two brothers are refused" with scenarios {
  first = """
    A0 F Rose /Hale/; 1927
    A1 M Tom /Hale/; 1950
    A2 M Joe /Hale/; 1952
    ?+A0 > A1 A2
    """

  second = """
    B0 F Rose /Hale/; 1927
    B1 M Tom /Hale/; 1950
    ?+B0 > B1
    """

  both = "Joe Hale, b. 1952 (A2 in a.ged) and Tom Hale, b. 1950 (B1 in b.ged)"
  reason = "{both} can't be one person: that would join two people from the same file"
  expected = refusal(1, "answers.txt: line 1: {reason}")
  expect_run((first, second), expected, options: "--same A1=B1", answers: "same A2=B1\n")
}
