// Whole reports with --branches. Each is also compared with a run that doesn't have it.
import server/scenarios { CommandResult }
import ../main { expect_run }

test "a branch has a child's descendants from both files" with scenarios {
  first = """
    A0 F Rose /Hale/; 14 MAR 1927
    A1 M Walter /Hale/; 1924
    A2 F Margaret /Hale/; 2 JUN 1949
    A3 M Harold /Hale/; 1952
    A4 M Joseph /Park/; 1947
    A5 F Susan /Park/; 1974
    A6 F Ann /Park/; 1999
    A1+A0 > A3 A2
    A4+A2 > A5
    ?+A5 > A6
    """

  second = """
    B0 F Rose /Hale/; 1927
    B1 M Walter /Hale/; 1924
    B2 F Peggy /Park/; 1949
    B4 M Joe /Park/; 1947
    B7 M David /Park/; 1978
    B1+B0 > B2
    B4+B2 > B7
    """

  stdout = """
    Chart
    -----
    Rose Hale, b. 14 MAR 1927
    + Walter Hale, b. 1924
    │ 1 Margaret Hale / Peggy Park, b. 2 JUN 1949
    │ + Joseph Park / Joe Park, b. 1947
    │ │ 2 Susan Park, b. 1974
    │ │ │ 3 Ann Park, b. 1999
    │ │ 2 David Park, b. 1978
    │ 1 Harold Hale, b. 1952

    Generations
    -----------
    1  Children             2
    2  Grandchildren        2
    3  Great-grandchildren  1
       All descendants      5

    Branches
    --------
    Margaret Hale / Peggy Park  4
    Harold Hale                 1
    All branches                5

    Files
    -----
    a.ged has 7 people, and b.ged has 5 people.
    With 4 found in both, the combined tree has 8 people.

    Questions
    ---------
    None.

    """

  expect_run((first, second), CommandResult { stdout }, options: "--branches")
}

const two_marriages = (
  """
    A0 F Rose /Hale/; 14 MAR 1927
    A1 M Walter /Hale/; 1924; 1957
    A2 M Tom /Hale/; 1950
    A3 M Fred /Marsh/; 1920
    A4 M Sam /Marsh/; 1946
    A5 F Eve /Marsh/; 1948
    A6 F Kit /Marsh/; 1970
    A7 F Lucy /Hale/; 1975
    A8 M Noah /Reed/; 1980
    A1+A0 > A2; 1948
    A3+A0 > A4:step A5:adopted; 1960
    A3+? > A4 A5
    A4+? > A6
    A2+? > A7:adopted A8:foster
    """,
  "B0 F Rose /Hale/; 1927",
)

test "branches count adopted children, but no stepchild or foster child" with scenarios {
  stdout = """
    Chart
    -----
    Rose Hale, b. 14 MAR 1927
    + Walter Hale, b. 1924, d. 1957, m. 1948
    │ 1 Tom Hale, b. 1950
    │ │ 2 Lucy Hale, b. 1975 (adopted)
    │ │ - Noah Reed, b. 1980 (foster child, not counted)
    + Fred Marsh, b. 1920, m. 1960
    │ - Sam Marsh, b. 1946 (stepchild, not counted)
    │ 1 Eve Marsh, b. 1948 (adopted)

    Generations
    -----------
    1  Children         2
    2  Grandchildren    1
       All descendants  3

    Branches
    --------
    Tom Hale      2
    Eve Marsh     1
    All branches  3

    Files
    -----
    a.ged has 9 people, and b.ged has 1 person.
    With 1 found in both, the combined tree has 9 people.

    Questions
    ---------
    None.

    """

  expect_run(two_marriages, CommandResult { stdout }, options: "--branches")
}

test "branches follow the links that the family has settled" with scenarios {
  answers = """
    child 1:A4 of 2:B0 adopted
    child 1:A5 of 1:A0 none
    child 1:A7 of 1:A2 step

    """

  stdout = """
    Chart
    -----
    Rose Hale, b. 14 MAR 1927
    + Walter Hale, b. 1924, d. 1957, m. 1948
    │ 1 Tom Hale, b. 1950
    │ │ - Lucy Hale, b. 1975 (stepchild, not counted)
    │ │ - Noah Reed, b. 1980 (foster child, not counted)
    + Fred Marsh, b. 1920, m. 1960
    │ 1 Sam Marsh, b. 1946 (adopted)
    │ │ 2 Kit Marsh, b. 1970

    Generations
    -----------
    1  Children         2
    2  Grandchildren    1
       All descendants  3

    Branches
    --------
    Tom Hale      1
    Sam Marsh     2
    All branches  3

    Files
    -----
    a.ged has 9 people, and b.ged has 1 person.
    With 1 found in both, the combined tree has 9 people.

    Questions
    ---------
    None.

    """

  expect_run(two_marriages, CommandResult { stdout }, options: "--branches", answers: answers)
}

const harold_and_bud = (
  """
    A0 F Rose /Hale/; 14 MAR 1927
    A1 M Harold /Hale/; 9 NOV 1952
    A2 F Amy /Hale/; 1975
    ?+A0 > A1
    A1+? > A2
    """,
  """
    B0 F Rose /Hale/; 1927
    B1 M Bud /Hale/; ABT 1953
    B2 M Carl /Hale/; 1980
    B3 M Dan /Hale/; 1984
    ?+B0 > B1
    B1+? > B2 B3
    """,
)

test "a question that could change the count is mentioned under both tables" with scenarios {
  stdout = """
    Chart
    -----
    Rose Hale, b. 14 MAR 1927
    │ 1 Harold Hale, b. 9 NOV 1952
    │ │ 2 Amy Hale, b. 1975
    │ 1 Bud Hale, b. ABT 1953
    │ │ 2 Carl Hale, b. 1980
    │ │ 2 Dan Hale, b. 1984

    Generations
    -----------
    1  Children         2
    2  Grandchildren    3
       All descendants  5
    1 question below could change these numbers.

    Branches
    --------
    Harold Hale   2
    Bud Hale      3
    All branches  5
    1 question below could change these numbers.

    Files
    -----
    a.ged has 3 people, and b.ged has 4 people.
    With 1 found in both, the combined tree has 6 people.

    Questions that could change the count
    -------------------------------------
    1. Are these the same person?
       - Harold Hale, b. 9 NOV 1952 (A1 in a.ged), child of Rose Hale
       - Bud Hale, b. ABT 1953 (B1 in b.ged), child of Rose Hale
       They have the same place in the family, but their given names don't agree.
       If so, add --same A1=B1. If not, add --different A1=B1.

    """

  expect_run(harold_and_bud, CommandResult { stdout }, options: "--branches")
}

test "an answer joins two branches, under the name that's settled" with scenarios {
  answers = """
    same A1=B1
    name 2:B1 Harold "Bud" /Hale/

    """

  stdout = """
    Chart
    -----
    Rose Hale, b. 14 MAR 1927
    │ 1 Harold "Bud" Hale, b. 9 NOV 1952
    │ │ 2 Amy Hale, b. 1975
    │ │ 2 Carl Hale, b. 1980
    │ │ 2 Dan Hale, b. 1984

    Generations
    -----------
    1  Children         1
    2  Grandchildren    3
       All descendants  4

    Branches
    --------
    Harold "Bud" Hale  4
    All branches       4

    Files
    -----
    a.ged has 3 people, and b.ged has 4 people.
    With 2 found in both, the combined tree has 5 people.

    Questions
    ---------
    None.

    """

  expect_run(harold_and_bud, CommandResult { stdout }, options: "--branches", answers: answers)
}

test "a guest with no children has only the row for all branches" with scenarios {
  first = """
    A0 F Rose /Hale/; 14 MAR 1927
    A1 M Walter /Hale/; 1924
    A1+A0
    """

  stdout = """
    Chart
    -----
    Rose Hale, b. 14 MAR 1927
    + Walter Hale, b. 1924

    Generations
    -----------
      All descendants  0

    Branches
    --------
    All branches  0

    Files
    -----
    a.ged has 2 people, and b.ged has 1 person.
    With 1 found in both, the combined tree has 2 people.

    Questions
    ---------
    None.

    """

  expect_run((first, "B0 F Rose /Hale/; 1927"), CommandResult { stdout }, options: "--branches")
}

test "branches line up, with an accent and numbers of two widths" with scenarios {
  first = """
    A0 F Rose /Hale/; 14 MAR 1927
    A1 M Al /Hale/; 1960
    ?+A0 > A1
    """

  second = """
    B0 F Rose /Hale/; 1927
    B1 F Inés /Hale/; 1948
    B2 F Ana /Ruiz/; 1968
    B3 F Bea /Ruiz/; 1970
    B4 F Cora /Ruiz/; 1972
    B5 F Dora /Ruiz/; 1974
    B6 F Eva /Ruiz/; 1976
    B7 F Flora /Ruiz/; 1978
    B8 F Gina /Ruiz/; 1980
    B9 F Hilda /Ruiz/; 1982
    B10 F Irma /Ruiz/; 1984
    B11 F Julia /Ruiz/; 1986
    ?+B0 > B1
    ?+B1 > B2 B3 B4 B5 B6 B7 B8 B9 B10 B11
    """

  stdout = """
    Chart
    -----
    Rose Hale, b. 14 MAR 1927
    │ 1 Al Hale, b. 1960
    │ 1 Inés Hale, b. 1948
    │ │ 2 Ana Ruiz, b. 1968
    │ │ 2 Bea Ruiz, b. 1970
    │ │ 2 Cora Ruiz, b. 1972
    │ │ 2 Dora Ruiz, b. 1974
    │ │ 2 Eva Ruiz, b. 1976
    │ │ 2 Flora Ruiz, b. 1978
    │ │ 2 Gina Ruiz, b. 1980
    │ │ 2 Hilda Ruiz, b. 1982
    │ │ 2 Irma Ruiz, b. 1984
    │ │ 2 Julia Ruiz, b. 1986

    Generations
    -----------
    1  Children          2
    2  Grandchildren    10
       All descendants  12

    Branches
    --------
    Al Hale        1
    Inés Hale     11
    All branches  12

    Files
    -----
    a.ged has 2 people, and b.ged has 12 people.
    With 1 found in both, the combined tree has 13 people.

    Questions
    ---------
    None.

    """

  expect_run((first, second), CommandResult { stdout }, options: "--branches")
}
