// Whole reports on people whose parents are in doubt.
import server/scenarios { CommandResult }
import ../main { expect_run }

const senior_and_junior = """
  A0 F Rose /Hale/; 14 MAR 1927
  A1 M Tom /Hale/ Sr.
  A2 M Tom /Hale/ Jr.
  ?+A0 > A1
  A1+? > A2
  """
const junior_alone = "B0 F Rose /Hale/; 1927\nB2 M Tom /Hale/ Jr.\n?+B0 > B2"

test "a cousin who skipped a generation is asked about Senior and about Junior" with scenarios {
  stdout = """
    Chart
    -----
    Rose Hale, b. 14 MAR 1927
    │ 1 Tom Hale Sr.
    │ │ 2 Tom Hale Jr.
    │ 1 Tom Hale Jr.

    Generations
    -----------
    1  Children         2
    2  Grandchildren    1
       All descendants  3
    2 questions below could change these numbers.

    Files
    -----
    a.ged has 3 people, and b.ged has 2 people.
    With 1 found in both, the combined tree has 4 people.

    Questions that could change the count
    -------------------------------------
    1. Are these the same person?
       - Tom Hale Sr. (A1 in a.ged), child of Rose Hale
       - Tom Hale Jr. (B2 in b.ged), child of Rose Hale
       Their names have different suffixes, as a father's and a son's do.
       If so, add --same A1=B2. If not, add --different A1=B2.

    2. Are these the same person?
       - Tom Hale Jr. (A2 in a.ged), child of Tom Hale Sr.
       - Tom Hale Jr. (B2 in b.ged), child of Rose Hale
       They look alike, but the files put them in different places in the family.
       If so, add --same A2=B2. If not, add --different A2=B2.

    """

  expect_run((senior_and_junior, junior_alone), CommandResult { stdout })
}

test "a man who's the son of both his father and his grandmother is asked about" with scenarios {
  stdout = """
    Chart
    -----
    Rose Hale, b. 14 MAR 1927
    │ 1 Tom Hale Sr.
    │ │ - Tom Hale Jr. (child, counted elsewhere)
    │ 1 Tom Hale Jr.

    Generations
    -----------
    1  Children         2
       All descendants  2
    1 question below could change these numbers.

    Files
    -----
    a.ged has 3 people, and b.ged has 2 people.
    With 2 found in both, the combined tree has 3 people.

    Questions that could change the count
    -------------------------------------
    1. Which of these is a birth parent of Tom Hale Jr. (A2 in a.ged, B2 in b.ged)?
       - Tom Hale Sr. (A1 in a.ged)
       - Rose Hale, b. 1927 (B0 in b.ged)
       Both are kept. One may be an adoptive parent or a step-parent.

    """

  expect_run((senior_and_junior, junior_alone), CommandResult { stdout }, options: "--same A2=B2")
}

test "a woman whom one file has two generations too high is asked about" with scenarios {
  first = """
    A0 F Rose /Hale/; 14 MAR 1927
    A1 F Sue /Hale/; 1946
    A2 M Al /Fox/; 1964
    A3 F Eve /Fox/; 1982
    ?+A0 > A1
    ?+A1 > A2
    A2+? > A3
    """

  second = "B0 F Rose /Hale/; 1927\nB3 F Eve /Fox/; 1982\n?+B0 > B3"

  stdout = """
    Chart
    -----
    Rose Hale, b. 14 MAR 1927
    │ 1 Sue Hale, b. 1946
    │ │ 2 Al Fox, b. 1964
    │ │ │ - Eve Fox, b. 1982 (child, counted elsewhere)
    │ 1 Eve Fox, b. 1982

    Generations
    -----------
    1  Children         2
    2  Grandchildren    1
       All descendants  3
    1 question below could change these numbers.

    Files
    -----
    a.ged has 4 people, and b.ged has 2 people.
    With 2 found in both, the combined tree has 4 people.

    Questions that could change the count
    -------------------------------------
    1. Which of these is a birth parent of Eve Fox (A3 in a.ged, B3 in b.ged)?
       - Al Fox, b. 1964 (A2 in a.ged)
       - Rose Hale, b. 1927 (B0 in b.ged)
       Both are kept. One may be an adoptive parent or a step-parent.

    """

  expect_run((first, second), CommandResult { stdout }, options: "--same A3=B3")
}

test "a man whom his grandmother adopted raises no question" with scenarios {
  second = "B0 F Rose /Hale/; 1927\nB2 M Tom /Hale/ Jr.|1 FAMC @F2@|2 PEDI adopted\n?+B0 > B2"
  stdout = """
    Chart
    -----
    Rose Hale, b. 14 MAR 1927
    │ 1 Tom Hale Sr.
    │ │ - Tom Hale Jr. (child, counted elsewhere)
    │ 1 Tom Hale Jr. (adopted)

    Generations
    -----------
    1  Children         2
       All descendants  2

    Files
    -----
    a.ged has 3 people, and b.ged has 2 people.
    With 2 found in both, the combined tree has 3 people.

    Questions
    ---------
    None.

    """

  expect_run((senior_and_junior, second), CommandResult { stdout }, options: "--same A2=B2")
}

test "two birth mothers are asked about when one file has both" with scenarios {
  first = """
    A0 F Rose /Hale/; 1927
    A1 F Peggy /Hale/; 1949
    A2 M Tom /Hale/; 3 MAR 1968
    ?+A0 > A1 A2
    ?+A1 > A2
    """

  second = """
    B0 F Rose /Hale/; 1927
    B1 F Peggy /Hale/; 1949
    B2 M Tom /Hale/; 3 MAR 1968
    ?+B0 > B1
    ?+B1 > B2
    """

  stdout = """
    Chart
    -----
    Rose Hale, b. 1927
    │ 1 Peggy Hale, b. 1949
    │ │ - Tom Hale, b. 3 MAR 1968 (child, counted elsewhere)
    │ 1 Tom Hale, b. 3 MAR 1968

    Generations
    -----------
    1  Children         2
       All descendants  2
    1 question below could change these numbers.

    Files
    -----
    a.ged has 3 people, and b.ged has 3 people.
    With 3 found in both, the combined tree has 3 people.

    Questions that could change the count
    -------------------------------------
    1. Which of these is a birth parent of Tom Hale (A2 in a.ged, B2 in b.ged)?
       - Rose Hale, b. 1927 (A0 in a.ged)
       - Peggy Hale, b. 1949 (A1 in a.ged)
       Both are kept. One may be an adoptive parent or a step-parent.
       Answer: child 1:A2 of 1:A0 KIND
       Answer: child 1:A2 of 1:A1 KIND

    """

  expect_run((first, second), CommandResult { stdout }, answers: "# Nothing yet\n")
}

test "two birth fathers who may be one man are offered as one" with scenarios {
  first = """
    A0 F Rose /Hale/; 1927
    A1 M Walter /Hale/; 1924
    A2 M Tom /Hale/; 1 MAY 1950
    A1+A0 > A2
    """

  second = """
    B0 F Rose /Hale/; 1927
    B1 M Fred /Marsh/; 1920
    B2 M Tom /Hale/; 1 MAY 1950
    B1+? > B2
    ?+B0 > B2
    """

  stdout = """
    Chart
    -----
    Rose Hale, b. 1927
    + Walter Hale, b. 1924
    │ 1 Tom Hale, b. 1 MAY 1950

    Generations
    -----------
    1  Children         1
       All descendants  1

    Files
    -----
    a.ged has 3 people, and b.ged has 3 people.
    With 2 found in both, the combined tree has 4 people.

    Other questions
    ---------------
    1. Which of these is a birth parent of Tom Hale (A2 in a.ged, B2 in b.ged)?
       - Walter Hale, b. 1924 (A1 in a.ged)
       - Fred Marsh, b. 1920 (B1 in b.ged)
       Both are kept. One may be an adoptive parent or a step-parent.
       If they're one person, add --same A1=B1.

    """

  expect_run((first, second), CommandResult { stdout })
}

test "the doubts within one file are all asked about, in order" with scenarios {
  first = """
    A0 F Rose /Hale/; 1927
    A1+A0 > A2 A3 A4 A5 A9
    A1 M Fred /Marsh/; 1920
    A2 F Lucy /Marsh/; 1935
    A3 M Sam /Marsh/|1 FAMC @F1@|2 PEDI step; 1946
    A4 M Tom /Marsh/; 1 MAY 1962
    A5 M Thomas /Marsh/; 1 MAY 1962
    """

  second = "B0 F Rose /Hale/; 1927"

  stdout = """
    Chart
    -----
    Rose Hale, b. 1927
    + Fred Marsh, b. 1920
    │ 1 Lucy Marsh, b. 1935
    │ - Sam Marsh, b. 1946 (stepchild, not counted)
    │ 1 Tom Marsh, b. 1 MAY 1962
    │ 1 Thomas Marsh, b. 1 MAY 1962

    Generations
    -----------
    1  Children         3
       All descendants  3
    4 questions below could change these numbers.

    Files
    -----
    a.ged has 6 people, and b.ged has 1 person.
    With 1 found in both, the combined tree has 6 people.

    Questions that could change the count
    -------------------------------------
    1. Is one person entered twice?
       - Tom Marsh, b. 1 MAY 1962 (A4 in a.ged), child of Fred Marsh and Rose Hale
       - Thomas Marsh, b. 1 MAY 1962 (A5 in a.ged), child of Fred Marsh and Rose Hale
       Both are counted. If they're one person, correct the file that has them both.

    2. Is Lucy Marsh (A2 in a.ged) really a child of Rose Hale (A0 in a.ged, B0 in b.ged)?
       By their dates of birth, the parent would have been under twelve.

    3. Whose child is Sam Marsh (A3 in a.ged), who's only recorded as a stepchild?
       - Fred Marsh (A1 in a.ged)
       - Rose Hale (A0 in a.ged, B0 in b.ged)

    4. Who is missing from a.ged?
       Record F1 refers to A9, which that file doesn't have, so the link is left out.

    """

  expect_run((first, second), CommandResult { stdout })
}
