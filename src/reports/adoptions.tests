// Whole reports on a child whom just one of a couple adopted.
import server/scenarios { CommandResult }
import ../main { expect_run }

// Lines for a child's record, where F1 is Fred and Rose's family.
const adopted_by_fred = "|1 ADOP|2 FAMC @F1@|3 ADOP HUSB"
const adopted_by_rose = "|1 ADOP|2 FAMC @F1@|3 ADOP WIFE"
const listed_as_adopted = "|1 FAMC @F1@|2 PEDI adopted"

test "a child whom only her husband adopted is her stepchild" with scenarios {
  dunn = "|1 FAMC @F8@|2 PEDI birth"
  first = """
    A0 F Rose /Hale/; 1927
    A1+A0
    A1 M Fred /Marsh/; 1920
    A2 M Sam /Dunn/{dunn}{adopted_by_fred}; 1950
    A3 M Carl /Dunn/
    A4 F Edna /Dunn/
    A5 F Eva /Dunn/{listed_as_adopted}{dunn}{adopted_by_fred}; 1952
    A6 M Kit /Dunn/{listed_as_adopted}{dunn}{adopted_by_fred}{adopted_by_rose}; 1954
    A3+A4
    """

  second = "B0 F Rose /Hale/; 1927"

  stdout = """
    Chart
    -----
    Rose Hale, b. 1927
    + Fred Marsh, b. 1920
    │ - Sam Dunn, b. 1950 (stepchild, not counted)
    │ - Eva Dunn, b. 1952 (stepchild, not counted)
    │ 1 Kit Dunn, b. 1954 (adopted)

    Generations
    -----------
    1  Children         1
       All descendants  1

    Files
    -----
    a.ged has 7 people, and b.ged has 1 person.
    With 1 found in both, the combined tree has 7 people.

    Questions
    ---------
    None.

    """

  expect_run((first, second), CommandResult { stdout })
}

test "her own son isn't called adopted, though his stepfather adopted him" with scenarios {
  first = """
    A0 F Rose /Hale/; 1927
    A9 M Walter /Hale/; 1924
    A1 M Fred /Marsh/; 1920
    A2 M Sam /Hale/|1 FAMC @F5@|2 PEDI adopted|1 ADOP|2 FAMC @F5@|3 ADOP HUSB; 1950
    A9+A0 > A2; 1948
    A1+A0 > A2; 1960
    """

  stdout = """
    Chart
    -----
    Rose Hale, b. 1927
    + Walter Hale, b. 1924, m. 1948
    │ 1 Sam Hale, b. 1950
    + Fred Marsh, b. 1920, m. 1960

    Generations
    -----------
    1  Children         1
       All descendants  1

    Files
    -----
    a.ged has 4 people, and b.ged has 4 people.
    With 4 found in both, the combined tree has 4 people.

    Questions
    ---------
    None.

    """

  expect_run((first, first.replace("A0", "B0")), CommandResult { stdout })
}

test "a child he adopted is hers, with no other birth mother or with _OWN" with scenarios {
  first = """
    A0 F Rose /Hale/; 1927
    A1+A0
    A1 M Fred /Marsh/; 1920
    A2 M Sam /Marsh/{adopted_by_fred}; 1950
    A3 F Eva /Marsh/|1 FAMC @F1@|2 _FREL adopted; 1952
    A4 M Kit /Marsh/|1 FAMC @F1@|2 _FREL adopted|2 _OWN Y; 1954
    A5 F Edna /Dunn/
    ?+A5 > A3 A4
    """

  second = "B0 F Rose /Hale/; 1927"

  stdout = """
    Chart
    -----
    Rose Hale, b. 1927
    + Fred Marsh, b. 1920
    │ 1 Sam Marsh, b. 1950
    │ - Eva Marsh, b. 1952 (stepchild, not counted)
    │ 1 Kit Marsh, b. 1954

    Generations
    -----------
    1  Children         2
       All descendants  2
    1 question below could change these numbers.

    Files
    -----
    a.ged has 6 people, and b.ged has 1 person.
    With 1 found in both, the combined tree has 6 people.

    Questions that could change the count
    -------------------------------------
    1. Which of these is a birth parent of Kit Marsh (A4 in a.ged)?
       - Rose Hale, b. 1927 (A0 in a.ged)
       - Edna Dunn (A5 in a.ged)
       Both are kept. One may be an adoptive parent or a step-parent.

    """

  expect_run((first, second), CommandResult { stdout })
}
