// Whole reports on namesakes whom the files put in different places in the family.
import server/scenarios { CommandResult }
import ../main { expect_run }

test "a son and a grandson who were born a day apart are asked about" with scenarios {
  first = """
    A0 F Rose /Hale/; 1927
    A1 M Harold /Hale/; 1949
    A2 M Tom /Hale/; 3 MAR 1970
    A3 F Sue /Reed/; 5 MAY 1972
    A4 F Zoe /Hale/
    A2+A3 > A4; 6 JUN 1995
    ?+A0 > A1 A2
    """

  second = """
    B0 F Rose /Hale/; 1927
    B1 M Harold /Hale/; 1949
    B2 M Tom /Hale/; 4 MAR 1970
    B3 F Sue /Reed/; 5 MAY 1972
    B4 F Zoe /Hale/
    B2+B3 > B4; 6 JUN 1995
    ?+B0 > B1
    B1+? > B2
    """

  stdout = """
    Chart
    -----
    Rose Hale, b. 1927
    │ 1 Harold Hale, b. 1949
    │ │ 2 Tom Hale, b. 4 MAR 1970
    │ │ + Sue Reed, b. 5 MAY 1972, m. 6 JUN 1995
    │ │ │ 3 Zoe Hale
    │ 1 Tom Hale, b. 3 MAR 1970
    │ + Sue Reed, b. 5 MAY 1972, m. 6 JUN 1995
    │ │ 2 Zoe Hale

    Generations
    -----------
    1  Children             2
    2  Grandchildren        2
    3  Great-grandchildren  1
       All descendants      5
    1 question below could change these numbers.

    Files
    -----
    a.ged has 5 people, and b.ged has 5 people.
    With 2 found in both, the combined tree has 8 people.

    Questions that could change the count
    -------------------------------------
    1. Are these the same person?
       - Tom Hale, b. 3 MAR 1970 (A2 in a.ged), child of Rose Hale
       - Tom Hale, b. 4 MAR 1970 (B2 in b.ged), child of Harold Hale
       They look alike, but the files put them in different places in the family.
       If so, add --same A2=B2. If not, add --different A2=B2.

    """

  expect_run((first, second), CommandResult { stdout })
}

test "a son and an undated grandson whose wives have one name are asked about" with scenarios {
  first = """
    A0 F Rose /Hale/; 1927
    A1 M Harold /Hale/; 1949
    A2 M Tom /Hale/; 1970
    A3 F Sue /Reed/; 5 MAY 1972
    A4 F Zoe /Hale/
    A2+A3 > A4; 6 JUN 1995
    ?+A0 > A1 A2
    """

  second = """
    B0 F Rose /Hale/; 1927
    B1 M Harold /Hale/; 1949
    B2 M Tom /Hale/
    B3 F Sue /Reed/; 5 MAY 1972
    B4 F Zoe /Hale/
    B2+B3 > B4; 6 JUN 1995
    ?+B0 > B1
    B1+? > B2
    """

  stdout = """
    Chart
    -----
    Rose Hale, b. 1927
    │ 1 Harold Hale, b. 1949
    │ │ 2 Tom Hale
    │ │ + Sue Reed, b. 5 MAY 1972, m. 6 JUN 1995
    │ │ │ 3 Zoe Hale
    │ 1 Tom Hale, b. 1970
    │ + Sue Reed, b. 5 MAY 1972, m. 6 JUN 1995
    │ │ 2 Zoe Hale

    Generations
    -----------
    1  Children             2
    2  Grandchildren        2
    3  Great-grandchildren  1
       All descendants      5
    1 question below could change these numbers.

    Files
    -----
    a.ged has 5 people, and b.ged has 5 people.
    With 2 found in both, the combined tree has 8 people.

    Questions that could change the count
    -------------------------------------
    1. Are these the same person?
       - Tom Hale, b. 1970 (A2 in a.ged), child of Rose Hale
       - Tom Hale (B2 in b.ged), child of Harold Hale
       They look alike, but the files put them in different places in the family.
       If so, add --same A2=B2. If not, add --different A2=B2.

    """

  expect_run((first, second), CommandResult { stdout })
}

test "two stepbrothers aren't joined through their half-brother" with scenarios {
  first = """
    A0 F Rose /Hale/; 1927
    A1 M Fred /Marsh/; 1920
    A2 M Wally /Marsh/; 1962
    A3 M John /Hale/; 3 MAR 1950
    A1+A0 > A2
    ?+A0 > A3
    """

  second = """
    B0 F Rose /Hale/; 1927
    B1 M Fred /Marsh/; 1920
    B2 M Wally /Marsh/; 1962
    B3 M John /Marsh/; ABT 1948
    B4 F Zoe /Marsh/; 1975
    B1+B0 > B2
    B1+? > B3
    B3+? > B4
    """

  stdout = """
    Chart
    -----
    Rose Hale, b. 1927
    │ 1 John Hale, b. 3 MAR 1950
    + Fred Marsh, b. 1920
    │ 1 Wally Marsh, b. 1962

    Generations
    -----------
    1  Children         2
       All descendants  2
    1 question below could change these numbers.

    Files
    -----
    a.ged has 4 people, and b.ged has 5 people.
    With 3 found in both, the combined tree has 6 people.

    Questions that could change the count
    -------------------------------------
    1. Are these the same person?
       - John Hale, b. 3 MAR 1950 (A3 in a.ged), child of Rose Hale
       - John Marsh, b. ABT 1948 (B3 in b.ged), child of Fred Marsh
       Their surnames differ.
       If so, add --same A3=B3. If not, add --different A3=B3.

    """

  expect_run((first, second), CommandResult { stdout })
}
