// Whole reports on records whose names decide if they're one person.
import server/scenarios { CommandResult }
import ../main { expect_run }

test "brothers are told apart by a suffix on the NSFX line" with scenarios {
  first = "A0 F Rose /Hale/; 14 MAR 1927\nA1 M George /Hale II/; 1950\n?+A0 > A1"
  second = "B0 F Rose /Hale/; 1927\nB1 M George /Hale/|2 NSFX III; 1952\n?+B0 > B1"
  stdout = """
    Chart
    -----
    Rose Hale, b. 14 MAR 1927
    │ 1 George Hale II, b. 1950
    │ 1 George Hale III, b. 1952

    Generations
    -----------
    1  Children         2
       All descendants  2
    1 question below could change these numbers.

    Files
    -----
    a.ged has 2 people, and b.ged has 2 people.
    With 1 found in both, the combined tree has 3 people.

    Questions that could change the count
    -------------------------------------
    1. Are these the same person?
       - George Hale II, b. 1950 (A1 in a.ged), child of Rose Hale
       - George Hale III, b. 1952 (B1 in b.ged), child of Rose Hale
       Their names have different suffixes, as a father's and a son's do.
       If so, add --same A1=B1. If not, add --different A1=B1.

    """

  expect_run((first, second), CommandResult { stdout })
}

test "Junior and Senior with one birthday are joined only by the family" with scenarios {
  first = "A0 F Rose /Hale/; 14 MAR 1927\nA1 M Tom JR /Hale/; 1 MAY 1950\n?+A0 > A1"
  second = "B0 F Rose /Hale/; 1927\nB1 M Thomas /Hale/ Sr.; 1 MAY 1950\n?+B0 > B1"
  (options, stdout) = each(
    (
      "",
      """
        Chart
        -----
        Rose Hale, b. 14 MAR 1927
        │ 1 Tom JR Hale, b. 1 MAY 1950
        │ 1 Thomas Hale Sr., b. 1 MAY 1950

        Generations
        -----------
        1  Children         2
           All descendants  2
        1 question below could change these numbers.

        Files
        -----
        a.ged has 2 people, and b.ged has 2 people.
        With 1 found in both, the combined tree has 3 people.

        Questions that could change the count
        -------------------------------------
        1. Are these the same person?
           - Tom JR Hale, b. 1 MAY 1950 (A1 in a.ged), child of Rose Hale
           - Thomas Hale Sr., b. 1 MAY 1950 (B1 in b.ged), child of Rose Hale
           Their names have different suffixes, as a father's and a son's do.
           If so, add --same A1=B1. If not, add --different A1=B1.

        """,
    ),
    (
      "--same A1=B1",
      """
        Chart
        -----
        Rose Hale, b. 14 MAR 1927
        │ 1 Tom JR Hale / Thomas Hale Sr., b. 1 MAY 1950

        Generations
        -----------
        1  Children         1
           All descendants  1

        Files
        -----
        a.ged has 2 people, and b.ged has 2 people.
        With 2 found in both, the combined tree has 2 people.

        Questions
        ---------
        None.

        """,
    ),
  )

  expect_run((first, second), CommandResult { stdout }, options)
}

test "three Toms are joined where their suffixes agree, or one has none" with scenarios {
  first = """
    A0 F Rose /Hale/; 14 MAR 1927
    A1 M Tom /Hale/ Sr.
    A2 M Tom /Hale/ Jr.
    A3 M Tom /Hale/ III
    ?+A0 > A1
    A1+? > A2
    A2+? > A3
    """

  second = """
    B0 F Rose /Hale/; 1927
    B1 M Tom /Hale/
    B2 M Tom /Hale/ II
    B3 M Tom /Hale/ III
    ?+B0 > B1
    B1+? > B2
    B2+? > B3
    """

  stdout = """
    Chart
    -----
    Rose Hale, b. 14 MAR 1927
    │ 1 Tom Hale Sr. / Tom Hale
    │ │ 2 Tom Hale Jr. / Tom Hale II
    │ │ │ 3 Tom Hale III

    Generations
    -----------
    1  Children             1
    2  Grandchildren        1
    3  Great-grandchildren  1
       All descendants      3

    Files
    -----
    a.ged has 4 people, and b.ged has 4 people.
    With 4 found in both, the combined tree has 4 people.

    Questions
    ---------
    None.

    """

  expect_run((first, second), CommandResult { stdout })
}

test "two sisters whose middle names share a particle are both counted" with scenarios {
  first = """
    A0 F Rose /Hale/; 1927
    A9 M Walter /Hale/; 1924
    A1 F María del Carmen /Hale/; 3 MAR 1950
    A2 M Joe /Park/
    A3 M Tom /Park/; 1975
    A9+A0 > A1
    A2+A1 > A3
    """

  second = """
    B0 F Rose /Hale/; 1927
    B9 M Walter /Hale/; 1924
    B1 F María del Pilar /Hale/; 9 NOV 1951
    B2 M Carl /Dunn/
    B3 F Eva /Dunn/; 1980
    B9+B0 > B1
    B2+B1 > B3
    """

  stdout = """
    Chart
    -----
    Rose Hale, b. 1927
    + Walter Hale, b. 1924
    │ 1 María del Carmen Hale, b. 3 MAR 1950
    │ + Joe Park
    │ │ 2 Tom Park, b. 1975
    │ 1 María del Pilar Hale, b. 9 NOV 1951
    │ + Carl Dunn
    │ │ 2 Eva Dunn, b. 1980

    Generations
    -----------
    1  Children         2
    2  Grandchildren    2
       All descendants  4
    1 question below could change these numbers.

    Files
    -----
    a.ged has 5 people, and b.ged has 5 people.
    With 2 found in both, the combined tree has 8 people.

    Questions that could change the count
    -------------------------------------
    1. Are these the same person?
       - María del Carmen Hale, b. 3 MAR 1950 (A1 in a.ged), child of Walter Hale and Rose Hale
       - María del Pilar Hale, b. 9 NOV 1951 (B1 in b.ged), child of Walter Hale and Rose Hale
       They have the same place in the family, but their given names don't agree.
       If so, add --same A1=B1. If not, add --different A1=B1.

    """

  expect_run((first, second), CommandResult { stdout })
}

test "sisters stay apart, though their names lack slashes or have a NICK line" with scenarios {
  first = """
    A0 F Rose /Hale/; 1927
    A1 F Mary Ann Hale; 3 MAR 1950
    A2 F Sarah Louise /Hale/|2 NICK Sally; 1958
    A3 F Inés del Rocío /Hale/; 1966
    ?+A0 > A1 A2 A3
    """

  second = """
    B0 F Rose /Hale/; 1927
    B1 F Mary Jane Hale; 9 NOV 1951
    B2 F Sarah Kate /Hale/; 1959
    B3 F Inés Rocío /Hale/; 1966
    ?+B0 > B1 B2 B3
    """

  stdout = """
    Chart
    -----
    Rose Hale, b. 1927
    │ 1 Mary Ann Hale, b. 3 MAR 1950
    │ 1 Mary Jane Hale, b. 9 NOV 1951
    │ 1 Sarah Louise Hale, b. 1958
    │ 1 Sarah Kate Hale, b. 1959
    │ 1 Inés del Rocío Hale / Inés Rocío Hale, b. 1966

    Generations
    -----------
    1  Children         5
       All descendants  5
    2 questions below could change these numbers.

    Files
    -----
    a.ged has 4 people, and b.ged has 4 people.
    With 2 found in both, the combined tree has 6 people.

    Questions that could change the count
    -------------------------------------
    1. Are these the same person?
       - Mary Ann Hale, b. 3 MAR 1950 (A1 in a.ged), child of Rose Hale
       - Mary Jane Hale, b. 9 NOV 1951 (B1 in b.ged), child of Rose Hale
       They have the same place in the family, but their given names don't agree.
       If so, add --same A1=B1. If not, add --different A1=B1.

    2. Are these the same person?
       - Sarah Louise Hale, b. 1958 (A2 in a.ged), child of Rose Hale
       - Sarah Kate Hale, b. 1959 (B2 in b.ged), child of Rose Hale
       They have the same place in the family, but their given names don't agree.
       If so, add --same A2=B2. If not, add --different A2=B2.

    """

  expect_run((first, second), CommandResult { stdout })
}

test "a particle may be added to the guest's name, and doesn't join two wives" with scenarios {
  first = """
    A0 F Rose /Hale/; 1927
    A1 M Harold /Hale/; 1949
    A2 F Maria /dos Santos/; 1951
    ?+A0 > A1
    A1+A2
    """

  second = """
    B0 F Rose /Hale/; 1927
    B1 M Harold /Hale/; 1949
    B2 F Maria /dos Reis/
    ?+B0 > B1
    B1+B2
    """

  stdout = """
    Chart
    -----
    Rose Hale, b. 1927
    │ 1 Harold Hale, b. 1949
    │ + Maria dos Santos, b. 1951
    │ + Maria dos Reis

    Generations
    -----------
    1  Children         1
       All descendants  1

    Files
    -----
    a.ged has 3 people, and b.ged has 3 people.
    With 2 found in both, the combined tree has 4 people.

    Other questions
    ---------------
    1. Are these the same person?
       - Maria dos Santos, b. 1951 (A2 in a.ged), partner of Harold Hale
       - Maria dos Reis (B2 in b.ged), partner of Harold Hale
       Their surnames differ.
       If so, add --same A2=B2. If not, add --different A2=B2.

    """

  expect_run((first, second), CommandResult { stdout }, guest: "Rose van Hale=Rose Hale")
}

test "a nickname in quotes or parentheses matches, unless middle names clash" with scenarios {
  first = """
    A0 F Rose /Hale/; 1927
    A1 M Harold (Bud) /Hale/; 1949
    A2 F Clara Ann "Birdie" /Hale/; 1955
    A3 F Mary Ann "Molly" /Hale/; 1960
    ?+A0 > A1 A2 A3
    """

  second = """
    B0 F Rose /Hale/; 1927
    B1 M Bud /Hale/; 1949
    B2 F Birdie /Hale/; 1955
    B3 F Molly Jane /Hale/; 1961
    ?+B0 > B1 B2 B3
    """

  stdout = """
    Chart
    -----
    Rose Hale, b. 1927
    │ 1 Harold (Bud) Hale / Bud Hale, b. 1949
    │ 1 Clara Ann "Birdie" Hale / Birdie Hale, b. 1955
    │ 1 Mary Ann "Molly" Hale, b. 1960
    │ 1 Molly Jane Hale, b. 1961

    Generations
    -----------
    1  Children         4
       All descendants  4
    1 question below could change these numbers.

    Files
    -----
    a.ged has 4 people, and b.ged has 4 people.
    With 3 found in both, the combined tree has 5 people.

    Questions that could change the count
    -------------------------------------
    1. Are these the same person?
       - Mary Ann "Molly" Hale, b. 1960 (A3 in a.ged), child of Rose Hale
       - Molly Jane Hale, b. 1961 (B3 in b.ged), child of Rose Hale
       They have the same place in the family, but their given names don't agree.
       If so, add --same A3=B3. If not, add --different A3=B3.

    """

  expect_run((first, second), CommandResult { stdout })
}
