// These tests run the real main on a simulated machine.
import server/scenarios { CommandResult, check_all_or_nothing, read_file, run_command, write_file }
import ./sketch { gedcom_of }

fn first_file() -> Text {
  gedcom_of(
    "r F Rose /Hale/; 1927\nt M Thomas /Hale/; 1950\ng F Rose /Hale/; 1980\n?+r > t\nt+? > g"
  )
}

fn with_tool(scene: fn()) {
  scenarios.run(main, autostart: false, () => {
    write_file("a.ged", first_file())
    write_file("b.ged", gedcom_of("R F Rosie /Marsh/; 1927\nT M Tom /Hale/; 1951\n?+R > T"))
    scene()
  })
}

fn refusal(exit_code: u8, message: Str) -> CommandResult {
  CommandResult { exit_code, stderr: "cousins: {message}\n" }
}

test "the guest can be given by id or by name" with scenarios {
  guest = each("r=R", "@r@=@R@", "r=rosie")
  with_tool(() => {
    expect run_command("a.ged b.ged --guest {guest} -o out.ged").exit_code == 0
    expect read_file("out.ged") is some(out) and out.count(" INDI\n") == 3
  })
}

test "a name that fits several people, or nobody, is refused" with scenarios {
  with_tool(() => {
    expect run_command("a.ged b.ged --guest Rose=R -o out.ged") == refusal(1, """
      "Rose" could be 2 people in a.ged, so give one of their ids:
        Rose Hale, b. 1927 (r in a.ged)
        Rose Hale, b. 1980 (g in a.ged)
      """)

    expect run_command("a.ged b.ged --guest r=r -o out.ged")
      == refusal(1, "nobody in b.ged has the id or name \"r\"")

    expect run_command("a.ged b.ged --guest r -o out.ged").exit_code == 2
    expect read_file("out.ged") is none
  })
}

test "an option that names Junior isn't taken to mean Senior" with scenarios {
  option = each("--guest", "--guest r=R --same", "--guest r=R --different")
  with_tool(() => {
    write_file("a.ged", gedcom_of("r F Rose\nt M Tom /Hale/ Sr."))
    expect run_command("a.ged b.ged {option} 'Tom Hale Jr.=T' -o out.ged")
      == refusal(1, "nobody in a.ged has the id or name \"Tom Hale Jr.\"")
  })
}

test "answers that can't all be true are refused" with scenarios {
  with_tool(() => {
    both = "Rose Hale, b. 1980 (g in a.ged) and Rosie Marsh, b. 1927 (R in b.ged)"
    expect run_command("a.ged b.ged --guest r=R --same g=R -o out.ged")
      == refusal(1, "{both} can't be one person: that would join two people from the same file")

    expect run_command("a.ged b.ged --guest g=R --different g=R -o out.ged")
      == refusal(1, "{both} are given as both the same and different")

    expect run_command("a.ged b.ged --guest r=T --same g=R -o out.ged")
      == refusal(1, "{both} can't be one person: someone would be their own ancestor")

    expect read_file("out.ged") is none
  })
}

test "a file that's missing or damaged is named" with scenarios {
  with_tool(() => {
    write_file("bad.ged", "0 HEAD\n2 NOTE\n")
    write_file("loop.ged", gedcom_of("R F Rose\nT M Tom\n?+R > T\nT+? > R"))
    expect run_command("a.ged x.ged --guest r=R -o out.ged")
      == refusal(2, "x.ged: no such file or folder")
    expect run_command("a.ged bad.ged --guest r=R -o out.ged")
      == refusal(1, "bad.ged: line 2: the level is more than one deeper than the line above")

    expect run_command("a.ged loop.ged --guest r=R -o out.ged") == refusal(
      1,
      "Tom (T in loop.ged) is recorded as both a child and an ancestor of Rose (R in loop.ged), so that file needs correcting first",
    )

    expect run_command("a.ged b.ged --guest r=R -o nowhere/out.ged").exit_code == 3
  })
}

test "a tree is never overwritten, or joined with itself" with scenarios {
  with_tool(() => {
    expect run_command("a.ged b.ged --guest r=R -o {each("./a.ged", "b.ged")}")
      == refusal(2, "--out would overwrite one of the two trees")

    expect run_command("a.ged ./a.ged --guest r=r -o out.ged")
      == refusal(2, "FIRST and SECOND are the same file")

    expect read_file("a.ged") == first_file()
  })
}

test "the answers file is never overwritten, and has to be there" with scenarios {
  with_tool(() => {
    write_file("answers.txt", "same t=T\n")
    command = "a.ged b.ged --guest r=R --answers"
    expect run_command("{command} answers.txt -o {each("answers.txt", "./answers.txt")}")
      == refusal(2, "--out would overwrite the answers file")

    expect run_command("{command} x.txt -o {each("out.ged", "x.txt")}")
      == refusal(2, "x.txt: no such file or folder")

    expect run_command("{command} answers.txt --answers{each(" ", "=")}x.txt -o answers.txt")
      == refusal(2, "--answers can only be given once")

    expect read_file("answers.txt") == "same t=T\n"
    expect read_file("out.ged") is none and read_file("x.txt") is none
  })
}

test "a line that can't be used stops the run, with nothing written" with scenarios {
  with_tool(() => {
    write_file("answers.txt", "same t=T\n\nsame t=X\n")
    expect run_command("a.ged b.ged --guest r=R --answers ./answers.txt -o out.ged")
      == refusal(1, "answers.txt: line 3: nobody in b.ged has the id or name \"X\"")

    expect read_file("out.ged") is none
  })
}

test "whatever fails, the combined tree is the old one or the new one" with scenarios {
  with_tool(() => {
    write_file("out.ged", "an earlier run's tree")
    check_all_or_nothing("a.ged b.ged --guest r=R -o out.ged")
  })
}

expect source_names("mail/ann.ged", "ben.ged") == ["ann.ged", "ben.ged"]
expect source_names("ann/tree.ged", "ben/tree.ged") == ["ann/tree.ged", "ben/tree.ged"]
expect answers_name("mail/answers.txt", ["ann", "ben"]) == "answers.txt"
expect answers_name("answers/ann", ["ann", "ben"]) == "answers/ann"

test "a name can't send codes to the terminal" with scenarios {
  with_tool(() => {
    write_file("b.ged", gedcom_of("R F Rosie\u{1b}[2J"))
    expect run_command("a.ged b.ged --guest r=R -o out.ged").stdout.contains("Rosie\u{fffd}[2J")
  })
}

test "a branch has its name as the chart shows it, even with codes in it" with scenarios {
  code = each("\u{1b}", "\u{200f}", "\u{202e}")
  with_tool(() => {
    write_file("b.ged", gedcom_of("R F Rosie\nE F Eve{code} /Marsh/; 1960\n?+R > E"))
    printed = run_command("a.ged b.ged --guest r=R -o out.ged --branches").stdout
    expect printed.contains("│ 1 Eve\u{fffd} Marsh, b.")
    expect printed.contains("\nEve\u{fffd} Marsh    1\n")
  })
}

test "--branches takes no value" with scenarios {
  with_tool(() => {
    expect run_command("--branches a.ged b.ged --guest r=R -o out.ged").exit_code == 0
    expect run_command(
      "a.ged b.ged --guest r=R -o out.ged --branches{each("=true", "=2", " 2")}"
    ).exit_code == 2
  })
}

const ann: [u8] = embed "../examples/ann.ged"
const ben: [u8] = embed "../examples/ben.ged"
const example_report: Str = embed "../examples/report.txt"
const example_answers: Str = embed "../examples/answers.txt"
const answered_report: Str = embed "../examples/answered.txt"

test "the README's example, before and after the family answers" with scenarios {
  with_tool(() => {
    write_file("ann.ged", ann)
    write_file("ben.ged", ben)
    command = "ann.ged ben.ged --guest 'Rose Whitlock=Rosie Marsh' --out combined.ged"
    expect run_command(command) == CommandResult { stdout: example_report }

    answered = run_command("{command} --same I4=P4").stdout
    expect answered.contains("All descendants      8\n\n")
    expect not answered.contains("could change")

    write_file("answers.txt", example_answers)
    expect run_command("{command} --answers answers.txt")
      == CommandResult { stdout: answered_report }

    expect answered_report.ends_with("Questions\n---------\nNone.\n")

    branches = """
      Branches
      --------
      Peggy Park         4
      Harold "Bud" Hale  1
      Samuel Marsh       1
      Wally Marsh        3
      All branches       9
      """

    expect run_command("{command} --answers answers.txt --branches")
      == CommandResult { stdout: answered_report.replace("Files\n", "{branches}\n\nFiles\n") }
  })
}

// Runs the command on two sketches whose guests are A0 and B0. `options` go on the command line,
// and `answers` is the text of an answers file.
fn expect_run(
  sketches: (Str, Str),
  expected: CommandResult,
  options: Str = "",
  answers: Str? = none,
) {
  scenarios.run(main, autostart: false, () => {
    write_file("a.ged", gedcom_of(sketches.0))
    write_file("b.ged", gedcom_of(sketches.1))
    var command = "a.ged b.ged --guest A0=B0 {options}"
    if answers is some(text) {
      write_file("answers.txt", text)
      command += " --answers answers.txt"
    }

    expect run_command("{command} --out out.ged") == expected
    expect (read_file("out.ged") is none) == (expected.exit_code != 0)
    if answers is some(text) { expect read_file("answers.txt") == text }
    if options.contains("--branches") { expect_only_branches_added(command, expected.stdout) }
  })
}

// Runs the command again without --branches, which has to leave out just that section.
fn expect_only_branches_added(command: Str, stdout: Str) {
  others = stdout.split_text("\n\n").filter(section => not section.starts_with("Branches\n"))
  plain = command.replace("--branches", "")
  expect run_command("{plain} --out plain.ged") == CommandResult { stdout: others.join("\n\n") }
  expect read_file("plain.ged") == read_file("out.ged")
}

const senior_and_junior = """
  A0 F Rose /Hale/; 14 MAR 1927
  A1 M Tom /Hale/ Sr.
  A2 M Tom /Hale/ Jr.
  ?+A0 > A1
  A1+? > A2
  """
const junior_alone = "B0 F Rose /Hale/; 1927\nB2 M Tom /Hale/ Jr.\n?+B0 > B2"

test "a cousin who skipped a generation is asked about Senior and about Junior" with scenarios {
  stdout = """
    Chart
    -----
    Rose Hale, b. 14 MAR 1927
    │ 1 Tom Hale Sr.
    │ │ 2 Tom Hale Jr.
    │ 1 Tom Hale Jr.

    Generations
    -----------
    1  Children         2
    2  Grandchildren    1
       All descendants  3
    2 questions below could change these numbers.

    Files
    -----
    a.ged has 3 people, and b.ged has 2 people.
    With 1 found in both, the combined tree has 4 people.

    Questions that could change the count
    -------------------------------------
    1. Are these the same person?
       - Tom Hale Sr. (A1 in a.ged), child of Rose Hale
       - Tom Hale Jr. (B2 in b.ged), child of Rose Hale
       Their names have different suffixes, as a father's and a son's do.
       If so, add --same A1=B2. If not, add --different A1=B2.

    2. Are these the same person?
       - Tom Hale Jr. (A2 in a.ged), child of Tom Hale Sr.
       - Tom Hale Jr. (B2 in b.ged), child of Rose Hale
       They look alike, but the files put them in different places in the family.
       If so, add --same A2=B2. If not, add --different A2=B2.

    """

  expect_run((senior_and_junior, junior_alone), CommandResult { stdout })
}

test "brothers are told apart by a suffix on the NSFX line" with scenarios {
  first = "A0 F Rose /Hale/; 14 MAR 1927\nA1 M George /Hale II/; 1950\n?+A0 > A1"
  second = "B0 F Rose /Hale/; 1927\nB1 M George /Hale/|2 NSFX III; 1952\n?+B0 > B1"
  stdout = """
    Chart
    -----
    Rose Hale, b. 14 MAR 1927
    │ 1 George Hale II, b. 1950
    │ 1 George Hale III, b. 1952

    Generations
    -----------
    1  Children         2
       All descendants  2
    1 question below could change these numbers.

    Files
    -----
    a.ged has 2 people, and b.ged has 2 people.
    With 1 found in both, the combined tree has 3 people.

    Questions that could change the count
    -------------------------------------
    1. Are these the same person?
       - George Hale II, b. 1950 (A1 in a.ged), child of Rose Hale
       - George Hale III, b. 1952 (B1 in b.ged), child of Rose Hale
       Their names have different suffixes, as a father's and a son's do.
       If so, add --same A1=B1. If not, add --different A1=B1.

    """

  expect_run((first, second), CommandResult { stdout })
}

test "Junior and Senior with one birthday are joined only by the family" with scenarios {
  first = "A0 F Rose /Hale/; 14 MAR 1927\nA1 M Tom JR /Hale/; 1 MAY 1950\n?+A0 > A1"
  second = "B0 F Rose /Hale/; 1927\nB1 M Thomas /Hale/ Sr.; 1 MAY 1950\n?+B0 > B1"
  (options, stdout) = each(
    (
      "",
      """
        Chart
        -----
        Rose Hale, b. 14 MAR 1927
        │ 1 Tom JR Hale, b. 1 MAY 1950
        │ 1 Thomas Hale Sr., b. 1 MAY 1950

        Generations
        -----------
        1  Children         2
           All descendants  2
        1 question below could change these numbers.

        Files
        -----
        a.ged has 2 people, and b.ged has 2 people.
        With 1 found in both, the combined tree has 3 people.

        Questions that could change the count
        -------------------------------------
        1. Are these the same person?
           - Tom JR Hale, b. 1 MAY 1950 (A1 in a.ged), child of Rose Hale
           - Thomas Hale Sr., b. 1 MAY 1950 (B1 in b.ged), child of Rose Hale
           Their names have different suffixes, as a father's and a son's do.
           If so, add --same A1=B1. If not, add --different A1=B1.

        """,
    ),
    (
      "--same A1=B1",
      """
        Chart
        -----
        Rose Hale, b. 14 MAR 1927
        │ 1 Tom JR Hale / Thomas Hale Sr., b. 1 MAY 1950

        Generations
        -----------
        1  Children         1
           All descendants  1

        Files
        -----
        a.ged has 2 people, and b.ged has 2 people.
        With 2 found in both, the combined tree has 2 people.

        Questions
        ---------
        None.

        """,
    ),
  )

  expect_run((first, second), CommandResult { stdout }, options)
}

test "three Toms are joined where their suffixes agree, or one has none" with scenarios {
  first = "{senior_and_junior}\nA3 M Tom /Hale/ III\nA2+? > A3"
  second = """
    B0 F Rose /Hale/; 1927
    B1 M Tom /Hale/
    B2 M Tom /Hale/ II
    B3 M Tom /Hale/ III
    ?+B0 > B1
    B1+? > B2
    B2+? > B3
    """

  stdout = """
    Chart
    -----
    Rose Hale, b. 14 MAR 1927
    │ 1 Tom Hale Sr. / Tom Hale
    │ │ 2 Tom Hale Jr. / Tom Hale II
    │ │ │ 3 Tom Hale III

    Generations
    -----------
    1  Children             1
    2  Grandchildren        1
    3  Great-grandchildren  1
       All descendants      3

    Files
    -----
    a.ged has 4 people, and b.ged has 4 people.
    With 4 found in both, the combined tree has 4 people.

    Questions
    ---------
    None.

    """

  expect_run((first, second), CommandResult { stdout })
}

test "the combined tree keeps a name and its NSFX line as they are" with scenarios {
  name = "1 NAME Al /Hale/\n2 NSFX III\n"
  with_tool(() => {
    write_file("b.ged", gedcom_of("R F Rose\nA M Al").replace("1 NAME Al\n", name))
    expect run_command("a.ged b.ged --guest r=R -o out.ged").exit_code == 0
    expect read_file("out.ged") is some(out) and out.contains(name)
  })
}

test "a man who's the son of both his father and his grandmother is asked about" with scenarios {
  stdout = """
    Chart
    -----
    Rose Hale, b. 14 MAR 1927
    │ 1 Tom Hale Sr.
    │ │ - Tom Hale Jr. (child, counted elsewhere)
    │ 1 Tom Hale Jr.

    Generations
    -----------
    1  Children         2
       All descendants  2
    1 question below could change these numbers.

    Files
    -----
    a.ged has 3 people, and b.ged has 2 people.
    With 2 found in both, the combined tree has 3 people.

    Questions that could change the count
    -------------------------------------
    1. Which of these is a birth parent of Tom Hale Jr. (A2 in a.ged, B2 in b.ged)?
       - Tom Hale Sr. (A1 in a.ged)
       - Rose Hale, b. 1927 (B0 in b.ged)
       Both are kept. One may be an adoptive parent or a step-parent.

    """

  expect_run((senior_and_junior, junior_alone), CommandResult { stdout }, options: "--same A2=B2")
}

test "so is a woman whom one file has two generations too high" with scenarios {
  first = """
    A0 F Rose /Hale/; 14 MAR 1927
    A1 F Sue /Hale/; 1946
    A2 M Al /Fox/; 1964
    A3 F Eve /Fox/; 1982
    ?+A0 > A1
    ?+A1 > A2
    A2+? > A3
    """

  second = "B0 F Rose /Hale/; 1927\nB3 F Eve /Fox/; 1982\n?+B0 > B3"

  stdout = """
    Chart
    -----
    Rose Hale, b. 14 MAR 1927
    │ 1 Sue Hale, b. 1946
    │ │ 2 Al Fox, b. 1964
    │ │ │ - Eve Fox, b. 1982 (child, counted elsewhere)
    │ 1 Eve Fox, b. 1982

    Generations
    -----------
    1  Children         2
    2  Grandchildren    1
       All descendants  3
    1 question below could change these numbers.

    Files
    -----
    a.ged has 4 people, and b.ged has 2 people.
    With 2 found in both, the combined tree has 4 people.

    Questions that could change the count
    -------------------------------------
    1. Which of these is a birth parent of Eve Fox (A3 in a.ged, B3 in b.ged)?
       - Al Fox, b. 1964 (A2 in a.ged)
       - Rose Hale, b. 1927 (B0 in b.ged)
       Both are kept. One may be an adoptive parent or a step-parent.

    """

  expect_run((first, second), CommandResult { stdout }, options: "--same A3=B3")
}

test "a man whom his grandmother adopted raises no question" with scenarios {
  second = "B0 F Rose /Hale/; 1927\nB2 M Tom /Hale/ Jr.|1 FAMC @F2@|2 PEDI adopted\n?+B0 > B2"
  stdout = """
    Chart
    -----
    Rose Hale, b. 14 MAR 1927
    │ 1 Tom Hale Sr.
    │ │ - Tom Hale Jr. (child, counted elsewhere)
    │ 1 Tom Hale Jr. (adopted)

    Generations
    -----------
    1  Children         2
       All descendants  2

    Files
    -----
    a.ged has 3 people, and b.ged has 2 people.
    With 2 found in both, the combined tree has 3 people.

    Questions
    ---------
    None.

    """

  expect_run((senior_and_junior, second), CommandResult { stdout }, options: "--same A2=B2")
}

const hales = (
  """
    A0 F Rose /Whitlock/; 14 MAR 1927
    A1 M Walter /Hale/; 1924; 1957
    A2 F Margaret /Hale/; 2 JUN 1949
    A3 M Harold /Hale/; 9 NOV 1952
    A1+A0 > A2 A3; JUN 1948
    """,
  """
    B0 F Rosie /Hale/; 1927
    B1 M Walt /Hale/; 1924
    B2 F Peggy /Hale/; 1950
    B3 M Bud /Hale/; ABT 1953
    B1+B0 > B2 B3; 1947
    """,
)

const skipped_generation = (
  """
    A0 F Rose /Hale/; 1927
    A1 M Tom /Hale/ Sr.; 1950
    A2 M Tom /Hale/ Jr.; 1975
    ?+A0 > A1
    A1+? > A2
    """,
  """
    B0 F Rose /Hale/; 1927
    B2 M Tom /Hale/ Jr.; 1975
    B3 F Eve /Hale/; 2000
    ?+B0 > B2
    B2+? > B3
    """,
)

const marshes = (
  """
    A0 F Rose /Marsh/; 1927
    A1 M Fred /Marsh/; 1920
    A2 M Sam /Marsh/; 1946
    A3 F Kim /Marsh/; 1970
    A4 M Wally /Marsh/; 1962
    A5 F Lucy /Marsh/; 1935
    A1+A0 > A2 A4 A5
    A2+? > A3
    """,
  """
    B0 F Rose /Marsh/; 1927
    B1 M Fred /Marsh/; 1920
    B2 M Sam /Marsh/; 1946|1 FAMC @F3@|2 PEDI step
    B1+B0 > B2
    """,
)

test "with no answers yet, each date question says how to answer it" with scenarios {
  answers = """
    # Nothing yet


    """

  stdout = """
    Chart
    -----
    Rose Whitlock / Rosie Hale, b. 14 MAR 1927
    + Walter Hale / Walt Hale, b. 1924, d. 1957, m. JUN 1948 [a.ged] or 1947 [b.ged]
    │ 1 Margaret Hale / Peggy Hale, b. 2 JUN 1949 [a.ged] or 1950 [b.ged]
    │ 1 Harold Hale, b. 9 NOV 1952
    │ 1 Bud Hale, b. ABT 1953

    Generations
    -----------
    1  Children         3
       All descendants  3
    1 question below could change these numbers.

    Files
    -----
    a.ged has 4 people, and b.ged has 4 people.
    With 3 found in both, the combined tree has 5 people.

    Questions that could change the count
    -------------------------------------
    1. Are these the same person?
       - Harold Hale, b. 9 NOV 1952 (A3 in a.ged), child of Walter Hale and Rose Whitlock
       - Bud Hale, b. ABT 1953 (B3 in b.ged), child of Walt Hale and Rosie Hale
       They have the same place in the family, but their given names don't agree.
       If so, add --same A3=B3. If not, add --different A3=B3.

    Other questions
    ---------------
    2. What's the date of birth for Margaret Hale (A2 in a.ged, B2 in b.ged)?
       - 2 JUN 1949 in a.ged
       - 1950 in b.ged
       Answer: born 1:A2 DATE

    3. What's the date of marriage for Walter Hale (A1 in a.ged, B1 in b.ged) and Rose Whitlock (A0 in a.ged, B0 in b.ged)?
       - JUN 1948 in a.ged
       - 1947 in b.ged
       Answer: married 1:A1 1:A0 DATE

    """

  expect_run(hales, CommandResult { stdout }, answers: answers)
}

test "names, dates and a match are settled until no question is left" with scenarios {
  answers = """
    # From the birth certificate
    born 2:B2 2 JUN 1950
    born 1:A2 2 JUN 1950
    married 1:A0 2:B1 JUN 1948
    divorced 1:A1 1:A0 1955
    died 2:B1 4 MAY 1957

    name 1:A0 Rose /Hale/
    name 1:A1 Walter /Hale/
    name 1:A2 Peggy Hale
    name 2:B3 Harold "Bud" /Hale/
    --same A3=B3

    """

  stdout = """
    Chart
    -----
    Rose Hale, b. 14 MAR 1927
    + Walter Hale, b. 1924, d. 4 MAY 1957, m. JUN 1948, div. 1955
    │ 1 Peggy Hale, b. 2 JUN 1950
    │ 1 Harold "Bud" Hale, b. 9 NOV 1952

    Generations
    -----------
    1  Children         2
       All descendants  2

    Files
    -----
    a.ged has 4 people, and b.ged has 4 people.
    With 4 found in both, the combined tree has 4 people.

    Questions
    ---------
    None.

    """

  expect_run(hales, CommandResult { stdout }, answers: answers)
}

test "a question about two parents stays until both links are answered" with scenarios {
  answers = """
    same Tom Hale Jr.=B2
    child 2:B2 of 1:A1 birth

    """

  stdout = """
    Chart
    -----
    Rose Hale, b. 1927
    │ 1 Tom Hale Sr., b. 1950
    │ │ - Tom Hale Jr., b. 1975 (birth child, counted elsewhere)
    │ 1 Tom Hale Jr., b. 1975
    │ │ 2 Eve Hale, b. 2000

    Generations
    -----------
    1  Children         2
    2  Grandchildren    1
       All descendants  3
    1 question below could change these numbers.

    Files
    -----
    a.ged has 3 people, and b.ged has 3 people.
    With 2 found in both, the combined tree has 4 people.

    Questions that could change the count
    -------------------------------------
    1. Which of these is a birth parent of Tom Hale Jr. (A2 in a.ged, B2 in b.ged)?
       - Tom Hale Sr., b. 1950 (A1 in a.ged)
       - Rose Hale, b. 1927 (B0 in b.ged)
       Both are kept. One may be an adoptive parent or a step-parent.
       Answer: child 1:A2 of 1:A0 KIND

    """

  expect_run(skipped_generation, CommandResult { stdout }, answers: answers)
}

test "a link that's taken away moves a branch to its true generation" with scenarios {
  answers = """
    child 1:A2 of 1:A0 none

    """

  stdout = """
    Chart
    -----
    Rose Hale, b. 1927
    │ 1 Tom Hale Sr., b. 1950
    │ │ 2 Tom Hale Jr., b. 1975
    │ │ │ 3 Eve Hale, b. 2000

    Generations
    -----------
    1  Children             1
    2  Grandchildren        1
    3  Great-grandchildren  1
       All descendants      3

    Files
    -----
    a.ged has 3 people, and b.ged has 3 people.
    With 2 found in both, the combined tree has 4 people.

    Questions
    ---------
    None.

    """

  expect_run(
    skipped_generation,
    CommandResult { stdout },
    options: "--same A2=B2",
    answers: answers,
  )
}

test "a stepchild's branch isn't counted, and a settled birth moves a sister" with scenarios {
  answers = """
    child 1:A2 of 2:B0 step
    born 1:A5 1965
    child 1:A4 of 1:A0 adopted
    same A1=B1
    same A2=B2

    """

  stdout = """
    Chart
    -----
    Rose Marsh, b. 1927
    + Fred Marsh, b. 1920
    │ - Sam Marsh, b. 1946 (stepchild, not counted)
    │ 1 Wally Marsh, b. 1962 (adopted)
    │ 1 Lucy Marsh, b. 1965

    Generations
    -----------
    1  Children         2
       All descendants  2

    Files
    -----
    a.ged has 6 people, and b.ged has 3 people.
    With 3 found in both, the combined tree has 6 people.

    Other questions
    ---------------
    1. How is Sam Marsh (A2 in a.ged, B2 in b.ged) related to Fred Marsh (A1 in a.ged, B1 in b.ged)?
       - child in a.ged
       - stepchild in b.ged
       For now, the combined tree says child.
       Answer: child 1:A2 of 1:A1 KIND

    """

  expect_run(marshes, CommandResult { stdout }, answers: answers)
}

test "an adoption that would make the guest her own ancestor is refused" with scenarios {
  first = "A0 F Rose /Hale/; 1927\nA1 M Tom /Hale/\n?+A0 > A1"
  second = "B0 F Rose /Hale/; 1927|1 FAMC @F2@|2 PEDI step\nB1 M Tom /Hale/\nB1+? > B0"
  expected = refusal(1, "answers.txt: line 2: someone would be their own ancestor")
  expect_run((first, second), expected, answers: "same A1=B1\nchild 1:A0 of 1:A1 adopted\n")
}

test "two births for one person's two records are refused" with scenarios {
  reason = "line 1 and line 3: they settle one thing differently, as 2 JUN 1949 and 1950"
  answers = "born 1:A2 2 JUN 1949\n# Ben's aunt says\nborn 2:B2 1950\n"
  expect_run(hales, refusal(1, "answers.txt: {reason}"), answers: answers)
}

test "a branch has a child's descendants from both files" with scenarios {
  first = """
    A0 F Rose /Hale/; 14 MAR 1927
    A1 M Walter /Hale/; 1924
    A2 F Margaret /Hale/; 2 JUN 1949
    A3 M Harold /Hale/; 1952
    A4 M Joseph /Park/; 1947
    A5 F Susan /Park/; 1974
    A6 F Ann /Park/; 1999
    A1+A0 > A3 A2
    A4+A2 > A5
    ?+A5 > A6
    """

  second = """
    B0 F Rose /Hale/; 1927
    B1 M Walter /Hale/; 1924
    B2 F Peggy /Park/; 1949
    B4 M Joe /Park/; 1947
    B7 M David /Park/; 1978
    B1+B0 > B2
    B4+B2 > B7
    """

  stdout = """
    Chart
    -----
    Rose Hale, b. 14 MAR 1927
    + Walter Hale, b. 1924
    │ 1 Margaret Hale / Peggy Park, b. 2 JUN 1949
    │ + Joseph Park / Joe Park, b. 1947
    │ │ 2 Susan Park, b. 1974
    │ │ │ 3 Ann Park, b. 1999
    │ │ 2 David Park, b. 1978
    │ 1 Harold Hale, b. 1952

    Generations
    -----------
    1  Children             2
    2  Grandchildren        2
    3  Great-grandchildren  1
       All descendants      5

    Branches
    --------
    Margaret Hale / Peggy Park  4
    Harold Hale                 1
    All branches                5

    Files
    -----
    a.ged has 7 people, and b.ged has 5 people.
    With 4 found in both, the combined tree has 8 people.

    Questions
    ---------
    None.

    """

  expect_run((first, second), CommandResult { stdout }, options: "--branches")
}

const two_marriages = (
  """
    A0 F Rose /Hale/; 14 MAR 1927
    A1 M Walter /Hale/; 1924; 1957
    A2 M Tom /Hale/; 1950
    A3 M Fred /Marsh/; 1920
    A4 M Sam /Marsh/; 1946
    A5 F Eve /Marsh/; 1948
    A6 F Kit /Marsh/; 1970
    A7 F Lucy /Hale/; 1975
    A8 M Noah /Reed/; 1980
    A1+A0 > A2; 1948
    A3+A0 > A4:step A5:adopted; 1960
    A3+? > A4 A5
    A4+? > A6
    A2+? > A7:adopted A8:foster
    """,
  "B0 F Rose /Hale/; 1927",
)

test "branches count adopted children, but no stepchild or foster child" with scenarios {
  stdout = """
    Chart
    -----
    Rose Hale, b. 14 MAR 1927
    + Walter Hale, b. 1924, d. 1957, m. 1948
    │ 1 Tom Hale, b. 1950
    │ │ 2 Lucy Hale, b. 1975 (adopted)
    │ │ - Noah Reed, b. 1980 (foster child, not counted)
    + Fred Marsh, b. 1920, m. 1960
    │ - Sam Marsh, b. 1946 (stepchild, not counted)
    │ 1 Eve Marsh, b. 1948 (adopted)

    Generations
    -----------
    1  Children         2
    2  Grandchildren    1
       All descendants  3

    Branches
    --------
    Tom Hale      2
    Eve Marsh     1
    All branches  3

    Files
    -----
    a.ged has 9 people, and b.ged has 1 person.
    With 1 found in both, the combined tree has 9 people.

    Questions
    ---------
    None.

    """

  expect_run(two_marriages, CommandResult { stdout }, options: "--branches")
}

test "branches follow the links that the family has settled" with scenarios {
  answers = """
    child 1:A4 of 2:B0 adopted
    child 1:A5 of 1:A0 none
    child 1:A7 of 1:A2 step

    """

  stdout = """
    Chart
    -----
    Rose Hale, b. 14 MAR 1927
    + Walter Hale, b. 1924, d. 1957, m. 1948
    │ 1 Tom Hale, b. 1950
    │ │ - Lucy Hale, b. 1975 (stepchild, not counted)
    │ │ - Noah Reed, b. 1980 (foster child, not counted)
    + Fred Marsh, b. 1920, m. 1960
    │ 1 Sam Marsh, b. 1946 (adopted)
    │ │ 2 Kit Marsh, b. 1970

    Generations
    -----------
    1  Children         2
    2  Grandchildren    1
       All descendants  3

    Branches
    --------
    Tom Hale      1
    Sam Marsh     2
    All branches  3

    Files
    -----
    a.ged has 9 people, and b.ged has 1 person.
    With 1 found in both, the combined tree has 9 people.

    Questions
    ---------
    None.

    """

  expect_run(two_marriages, CommandResult { stdout }, options: "--branches", answers: answers)
}

const harold_and_bud = (
  """
    A0 F Rose /Hale/; 14 MAR 1927
    A1 M Harold /Hale/; 9 NOV 1952
    A2 F Amy /Hale/; 1975
    ?+A0 > A1
    A1+? > A2
    """,
  """
    B0 F Rose /Hale/; 1927
    B1 M Bud /Hale/; ABT 1953
    B2 M Carl /Hale/; 1980
    B3 M Dan /Hale/; 1984
    ?+B0 > B1
    B1+? > B2 B3
    """,
)

test "a question that could change the count is mentioned under both tables" with scenarios {
  stdout = """
    Chart
    -----
    Rose Hale, b. 14 MAR 1927
    │ 1 Harold Hale, b. 9 NOV 1952
    │ │ 2 Amy Hale, b. 1975
    │ 1 Bud Hale, b. ABT 1953
    │ │ 2 Carl Hale, b. 1980
    │ │ 2 Dan Hale, b. 1984

    Generations
    -----------
    1  Children         2
    2  Grandchildren    3
       All descendants  5
    1 question below could change these numbers.

    Branches
    --------
    Harold Hale   2
    Bud Hale      3
    All branches  5
    1 question below could change these numbers.

    Files
    -----
    a.ged has 3 people, and b.ged has 4 people.
    With 1 found in both, the combined tree has 6 people.

    Questions that could change the count
    -------------------------------------
    1. Are these the same person?
       - Harold Hale, b. 9 NOV 1952 (A1 in a.ged), child of Rose Hale
       - Bud Hale, b. ABT 1953 (B1 in b.ged), child of Rose Hale
       They have the same place in the family, but their given names don't agree.
       If so, add --same A1=B1. If not, add --different A1=B1.

    """

  expect_run(harold_and_bud, CommandResult { stdout }, options: "--branches")
}

test "an answer joins two branches, under the name that's settled" with scenarios {
  answers = """
    same A1=B1
    name 2:B1 Harold "Bud" /Hale/

    """

  stdout = """
    Chart
    -----
    Rose Hale, b. 14 MAR 1927
    │ 1 Harold "Bud" Hale, b. 9 NOV 1952
    │ │ 2 Amy Hale, b. 1975
    │ │ 2 Carl Hale, b. 1980
    │ │ 2 Dan Hale, b. 1984

    Generations
    -----------
    1  Children         1
    2  Grandchildren    3
       All descendants  4

    Branches
    --------
    Harold "Bud" Hale  4
    All branches       4

    Files
    -----
    a.ged has 3 people, and b.ged has 4 people.
    With 2 found in both, the combined tree has 5 people.

    Questions
    ---------
    None.

    """

  expect_run(harold_and_bud, CommandResult { stdout }, options: "--branches", answers: answers)
}

test "a guest with no children has only the row for all branches" with scenarios {
  first = """
    A0 F Rose /Hale/; 14 MAR 1927
    A1 M Walter /Hale/; 1924
    A1+A0
    """

  stdout = """
    Chart
    -----
    Rose Hale, b. 14 MAR 1927
    + Walter Hale, b. 1924

    Generations
    -----------
      All descendants  0

    Branches
    --------
    All branches  0

    Files
    -----
    a.ged has 2 people, and b.ged has 1 person.
    With 1 found in both, the combined tree has 2 people.

    Questions
    ---------
    None.

    """

  expect_run((first, "B0 F Rose /Hale/; 1927"), CommandResult { stdout }, options: "--branches")
}

test "branches line up, with an accent and numbers of two widths" with scenarios {
  first = """
    A0 F Rose /Hale/; 14 MAR 1927
    A1 M Al /Hale/; 1960
    ?+A0 > A1
    """

  second = """
    B0 F Rose /Hale/; 1927
    B1 F Inés /Hale/; 1948
    B2 F Ana /Ruiz/; 1968
    B3 F Bea /Ruiz/; 1970
    B4 F Cora /Ruiz/; 1972
    B5 F Dora /Ruiz/; 1974
    B6 F Eva /Ruiz/; 1976
    B7 F Flora /Ruiz/; 1978
    B8 F Gina /Ruiz/; 1980
    B9 F Hilda /Ruiz/; 1982
    B10 F Irma /Ruiz/; 1984
    B11 F Julia /Ruiz/; 1986
    ?+B0 > B1
    ?+B1 > B2 B3 B4 B5 B6 B7 B8 B9 B10 B11
    """

  stdout = """
    Chart
    -----
    Rose Hale, b. 14 MAR 1927
    │ 1 Al Hale, b. 1960
    │ 1 Inés Hale, b. 1948
    │ │ 2 Ana Ruiz, b. 1968
    │ │ 2 Bea Ruiz, b. 1970
    │ │ 2 Cora Ruiz, b. 1972
    │ │ 2 Dora Ruiz, b. 1974
    │ │ 2 Eva Ruiz, b. 1976
    │ │ 2 Flora Ruiz, b. 1978
    │ │ 2 Gina Ruiz, b. 1980
    │ │ 2 Hilda Ruiz, b. 1982
    │ │ 2 Irma Ruiz, b. 1984
    │ │ 2 Julia Ruiz, b. 1986

    Generations
    -----------
    1  Children          2
    2  Grandchildren    10
       All descendants  12

    Branches
    --------
    Al Hale        1
    Inés Hale     11
    All branches  12

    Files
    -----
    a.ged has 2 people, and b.ged has 12 people.
    With 1 found in both, the combined tree has 13 people.

    Questions
    ---------
    None.

    """

  expect_run((first, second), CommandResult { stdout }, options: "--branches")
}

test "a son and a grandson who were born a day apart are asked about" with scenarios {
  first = """
    A0 F Rose /Hale/; 1927
    A1 M Harold /Hale/; 1949
    A2 M Tom /Hale/; 3 MAR 1970
    A3 F Sue /Reed/; 5 MAY 1972
    A4 F Zoe /Hale/
    A2+A3 > A4; 6 JUN 1995
    ?+A0 > A1 A2
    """

  second = """
    B0 F Rose /Hale/; 1927
    B1 M Harold /Hale/; 1949
    B2 M Tom /Hale/; 4 MAR 1970
    B3 F Sue /Reed/; 5 MAY 1972
    B4 F Zoe /Hale/
    B2+B3 > B4; 6 JUN 1995
    ?+B0 > B1
    B1+? > B2
    """

  stdout = """
    Chart
    -----
    Rose Hale, b. 1927
    │ 1 Harold Hale, b. 1949
    │ │ 2 Tom Hale, b. 4 MAR 1970
    │ │ + Sue Reed, b. 5 MAY 1972, m. 6 JUN 1995
    │ │ │ 3 Zoe Hale
    │ 1 Tom Hale, b. 3 MAR 1970
    │ + Sue Reed, b. 5 MAY 1972, m. 6 JUN 1995
    │ │ 2 Zoe Hale

    Generations
    -----------
    1  Children             2
    2  Grandchildren        2
    3  Great-grandchildren  1
       All descendants      5
    1 question below could change these numbers.

    Files
    -----
    a.ged has 5 people, and b.ged has 5 people.
    With 2 found in both, the combined tree has 8 people.

    Questions that could change the count
    -------------------------------------
    1. Are these the same person?
       - Tom Hale, b. 3 MAR 1970 (A2 in a.ged), child of Rose Hale
       - Tom Hale, b. 4 MAR 1970 (B2 in b.ged), child of Harold Hale
       They look alike, but the files put them in different places in the family.
       If so, add --same A2=B2. If not, add --different A2=B2.

    """

  expect_run((first, second), CommandResult { stdout })
}

test "so are a son and an undated grandson whose wives have one name" with scenarios {
  first = """
    A0 F Rose /Hale/; 1927
    A1 M Harold /Hale/; 1949
    A2 M Tom /Hale/; 1970
    A3 F Sue /Reed/; 5 MAY 1972
    A4 F Zoe /Hale/
    A2+A3 > A4; 6 JUN 1995
    ?+A0 > A1 A2
    """

  second = """
    B0 F Rose /Hale/; 1927
    B1 M Harold /Hale/; 1949
    B2 M Tom /Hale/
    B3 F Sue /Reed/; 5 MAY 1972
    B4 F Zoe /Hale/
    B2+B3 > B4; 6 JUN 1995
    ?+B0 > B1
    B1+? > B2
    """

  stdout = """
    Chart
    -----
    Rose Hale, b. 1927
    │ 1 Harold Hale, b. 1949
    │ │ 2 Tom Hale
    │ │ + Sue Reed, b. 5 MAY 1972, m. 6 JUN 1995
    │ │ │ 3 Zoe Hale
    │ 1 Tom Hale, b. 1970
    │ + Sue Reed, b. 5 MAY 1972, m. 6 JUN 1995
    │ │ 2 Zoe Hale

    Generations
    -----------
    1  Children             2
    2  Grandchildren        2
    3  Great-grandchildren  1
       All descendants      5
    1 question below could change these numbers.

    Files
    -----
    a.ged has 5 people, and b.ged has 5 people.
    With 2 found in both, the combined tree has 8 people.

    Questions that could change the count
    -------------------------------------
    1. Are these the same person?
       - Tom Hale, b. 1970 (A2 in a.ged), child of Rose Hale
       - Tom Hale (B2 in b.ged), child of Harold Hale
       They look alike, but the files put them in different places in the family.
       If so, add --same A2=B2. If not, add --different A2=B2.

    """

  expect_run((first, second), CommandResult { stdout })
}

test "two stepbrothers aren't joined through their half-brother" with scenarios {
  first = """
    A0 F Rose /Hale/; 1927
    A1 M Fred /Marsh/; 1920
    A2 M Wally /Marsh/; 1962
    A3 M John /Hale/; 3 MAR 1950
    A1+A0 > A2
    ?+A0 > A3
    """

  second = """
    B0 F Rose /Hale/; 1927
    B1 M Fred /Marsh/; 1920
    B2 M Wally /Marsh/; 1962
    B3 M John /Marsh/; ABT 1948
    B4 F Zoe /Marsh/; 1975
    B1+B0 > B2
    B1+? > B3
    B3+? > B4
    """

  stdout = """
    Chart
    -----
    Rose Hale, b. 1927
    │ 1 John Hale, b. 3 MAR 1950
    + Fred Marsh, b. 1920
    │ 1 Wally Marsh, b. 1962

    Generations
    -----------
    1  Children         2
       All descendants  2
    1 question below could change these numbers.

    Files
    -----
    a.ged has 4 people, and b.ged has 5 people.
    With 3 found in both, the combined tree has 6 people.

    Questions that could change the count
    -------------------------------------
    1. Are these the same person?
       - John Hale, b. 3 MAR 1950 (A3 in a.ged), child of Rose Hale
       - John Marsh, b. ABT 1948 (B3 in b.ged), child of Fred Marsh
       Their surnames differ.
       If so, add --same A3=B3. If not, add --different A3=B3.

    """

  expect_run((first, second), CommandResult { stdout })
}

test "two sisters whose middle names share a particle are both counted" with scenarios {
  first = """
    A0 F Rose /Hale/; 1927
    A9 M Walter /Hale/; 1924
    A1 F María del Carmen /Hale/; 3 MAR 1950
    A2 M Joe /Park/
    A3 M Tom /Park/; 1975
    A9+A0 > A1
    A2+A1 > A3
    """

  second = """
    B0 F Rose /Hale/; 1927
    B9 M Walter /Hale/; 1924
    B1 F María del Pilar /Hale/; 9 NOV 1951
    B2 M Carl /Dunn/
    B3 F Eva /Dunn/; 1980
    B9+B0 > B1
    B2+B1 > B3
    """

  stdout = """
    Chart
    -----
    Rose Hale, b. 1927
    + Walter Hale, b. 1924
    │ 1 María del Carmen Hale, b. 3 MAR 1950
    │ + Joe Park
    │ │ 2 Tom Park, b. 1975
    │ 1 María del Pilar Hale, b. 9 NOV 1951
    │ + Carl Dunn
    │ │ 2 Eva Dunn, b. 1980

    Generations
    -----------
    1  Children         2
    2  Grandchildren    2
       All descendants  4
    1 question below could change these numbers.

    Files
    -----
    a.ged has 5 people, and b.ged has 5 people.
    With 2 found in both, the combined tree has 8 people.

    Questions that could change the count
    -------------------------------------
    1. Are these the same person?
       - María del Carmen Hale, b. 3 MAR 1950 (A1 in a.ged), child of Walter Hale and Rose Hale
       - María del Pilar Hale, b. 9 NOV 1951 (B1 in b.ged), child of Walter Hale and Rose Hale
       They have the same place in the family, but their given names don't agree.
       If so, add --same A1=B1. If not, add --different A1=B1.

    """

  expect_run((first, second), CommandResult { stdout })
}

test "so are sisters whose names have no slashes, or have a NICK line" with scenarios {
  first = """
    A0 F Rose /Hale/; 1927
    A1 F Mary Ann Hale; 3 MAR 1950
    A2 F Sarah Louise /Hale/|2 NICK Sally; 1958
    A3 F Inés del Rocío /Hale/; 1966
    ?+A0 > A1 A2 A3
    """

  second = """
    B0 F Rose /Hale/; 1927
    B1 F Mary Jane Hale; 9 NOV 1951
    B2 F Sarah Kate /Hale/; 1959
    B3 F Inés Rocío /Hale/; 1966
    ?+B0 > B1 B2 B3
    """

  stdout = """
    Chart
    -----
    Rose Hale, b. 1927
    │ 1 Mary Ann Hale, b. 3 MAR 1950
    │ 1 Mary Jane Hale, b. 9 NOV 1951
    │ 1 Sarah Louise Hale, b. 1958
    │ 1 Sarah Kate Hale, b. 1959
    │ 1 Inés del Rocío Hale / Inés Rocío Hale, b. 1966

    Generations
    -----------
    1  Children         5
       All descendants  5
    2 questions below could change these numbers.

    Files
    -----
    a.ged has 4 people, and b.ged has 4 people.
    With 2 found in both, the combined tree has 6 people.

    Questions that could change the count
    -------------------------------------
    1. Are these the same person?
       - Mary Ann Hale, b. 3 MAR 1950 (A1 in a.ged), child of Rose Hale
       - Mary Jane Hale, b. 9 NOV 1951 (B1 in b.ged), child of Rose Hale
       They have the same place in the family, but their given names don't agree.
       If so, add --same A1=B1. If not, add --different A1=B1.

    2. Are these the same person?
       - Sarah Louise Hale, b. 1958 (A2 in a.ged), child of Rose Hale
       - Sarah Kate Hale, b. 1959 (B2 in b.ged), child of Rose Hale
       They have the same place in the family, but their given names don't agree.
       If so, add --same A2=B2. If not, add --different A2=B2.

    """

  expect_run((first, second), CommandResult { stdout })
}

// Lines for a child's record, where F1 is Fred and Rose's family.
const adopted_by_fred = "|1 ADOP|2 FAMC @F1@|3 ADOP HUSB"
const adopted_by_rose = "|1 ADOP|2 FAMC @F1@|3 ADOP WIFE"
const listed_as_adopted = "|1 FAMC @F1@|2 PEDI adopted"

test "a child whom only her husband adopted is her stepchild" with scenarios {
  dunn = "|1 FAMC @F8@|2 PEDI birth"
  first = """
    A0 F Rose /Hale/; 1927
    A1+A0
    A1 M Fred /Marsh/; 1920
    A2 M Sam /Dunn/{dunn}{adopted_by_fred}; 1950
    A3 M Carl /Dunn/
    A4 F Edna /Dunn/
    A5 F Eva /Dunn/{listed_as_adopted}{dunn}{adopted_by_fred}; 1952
    A6 M Kit /Dunn/{listed_as_adopted}{dunn}{adopted_by_fred}{adopted_by_rose}; 1954
    A3+A4
    """

  second = "B0 F Rose /Hale/; 1927"

  stdout = """
    Chart
    -----
    Rose Hale, b. 1927
    + Fred Marsh, b. 1920
    │ - Sam Dunn, b. 1950 (stepchild, not counted)
    │ - Eva Dunn, b. 1952 (stepchild, not counted)
    │ 1 Kit Dunn, b. 1954 (adopted)

    Generations
    -----------
    1  Children         1
       All descendants  1

    Files
    -----
    a.ged has 7 people, and b.ged has 1 person.
    With 1 found in both, the combined tree has 7 people.

    Questions
    ---------
    None.

    """

  expect_run((first, second), CommandResult { stdout })
}

test "her own son isn't called adopted, though his stepfather adopted him" with scenarios {
  first = """
    A0 F Rose /Hale/; 1927
    A9 M Walter /Hale/; 1924
    A1 M Fred /Marsh/; 1920
    A2 M Sam /Hale/|1 FAMC @F5@|2 PEDI adopted|1 ADOP|2 FAMC @F5@|3 ADOP HUSB; 1950
    A9+A0 > A2; 1948
    A1+A0 > A2; 1960
    """

  stdout = """
    Chart
    -----
    Rose Hale, b. 1927
    + Walter Hale, b. 1924, m. 1948
    │ 1 Sam Hale, b. 1950
    + Fred Marsh, b. 1920, m. 1960

    Generations
    -----------
    1  Children         1
       All descendants  1

    Files
    -----
    a.ged has 4 people, and b.ged has 4 people.
    With 4 found in both, the combined tree has 4 people.

    Questions
    ---------
    None.

    """

  expect_run((first, first.replace("A0", "B0")), CommandResult { stdout })
}

test "two birth mothers are asked about when one file has both" with scenarios {
  first = """
    A0 F Rose /Hale/; 1927
    A1 F Peggy /Hale/; 1949
    A2 M Tom /Hale/; 3 MAR 1968
    ?+A0 > A1 A2
    ?+A1 > A2
    """

  second = """
    B0 F Rose /Hale/; 1927
    B1 F Peggy /Hale/; 1949
    B2 M Tom /Hale/; 3 MAR 1968
    ?+B0 > B1
    ?+B1 > B2
    """

  stdout = """
    Chart
    -----
    Rose Hale, b. 1927
    │ 1 Peggy Hale, b. 1949
    │ │ - Tom Hale, b. 3 MAR 1968 (child, counted elsewhere)
    │ 1 Tom Hale, b. 3 MAR 1968

    Generations
    -----------
    1  Children         2
       All descendants  2
    1 question below could change these numbers.

    Files
    -----
    a.ged has 3 people, and b.ged has 3 people.
    With 3 found in both, the combined tree has 3 people.

    Questions that could change the count
    -------------------------------------
    1. Which of these is a birth parent of Tom Hale (A2 in a.ged, B2 in b.ged)?
       - Rose Hale, b. 1927 (A0 in a.ged)
       - Peggy Hale, b. 1949 (A1 in a.ged)
       Both are kept. One may be an adoptive parent or a step-parent.
       Answer: child 1:A2 of 1:A0 KIND
       Answer: child 1:A2 of 1:A1 KIND

    """

  expect_run((first, second), CommandResult { stdout }, answers: "# Nothing yet\n")
}
