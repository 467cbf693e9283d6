// These tests run the real main on a simulated machine. They cover its options, files and refusals,
// and the README's example. Those in reports/ use `expect_run` to check whole reports, by topic.
import server/scenarios { CommandResult, check_all_or_nothing, read_file, run_command, write_file }
import ./sketch { gedcom_of }

fn first_file() -> Text {
  gedcom_of(
    "r F Rose /Hale/; 1927\nt M Thomas /Hale/; 1950\ng F Rose /Hale/; 1980\n?+r > t\nt+? > g"
  )
}

fn with_tool(scene: fn()) {
  scenarios.run(main, autostart: false, () => {
    write_file("a.ged", first_file())
    write_file("b.ged", gedcom_of("R F Rosie /Marsh/; 1927\nT M Tom /Hale/; 1951\n?+R > T"))
    scene()
  })
}

pub fn refusal(exit_code: u8, message: Str) -> CommandResult {
  CommandResult { exit_code, stderr: "cousins: {message}\n" }
}

// Runs the command on two sketches. `options` go on the command line, and `answers` is the text of
// an answers file.
pub fn expect_run(
  sketches: (Str, Str),
  expected: CommandResult,
  options: Str = "",
  answers: Str? = none,
  guest: Str = "A0=B0",
) {
  scenarios.run(main, autostart: false, () => {
    write_file("a.ged", gedcom_of(sketches.0))
    write_file("b.ged", gedcom_of(sketches.1))
    var command = "a.ged b.ged --guest '{guest}' {options}"
    if answers is some(text) {
      write_file("answers.txt", text)
      command += " --answers answers.txt"
    }

    expect run_command("{command} --out out.ged") == expected
    expect (read_file("out.ged") is none) == (expected.exit_code != 0)
    if answers is some(text) { expect read_file("answers.txt") == text }
    if options.contains("--branches") { expect_only_branches_added(command, expected.stdout) }
  })
}

// Runs the command again without --branches, which has to leave out just that section.
fn expect_only_branches_added(command: Str, stdout: Str) {
  others = stdout.split_text("\n\n").filter(section => not section.starts_with("Branches\n"))
  plain = command.replace("--branches", "")
  expect run_command("{plain} --out plain.ged") == CommandResult { stdout: others.join("\n\n") }
  expect read_file("plain.ged") == read_file("out.ged")
}

test "the guest can be given by id or by name" with scenarios {
  guest = each("r=R", "@r@=@R@", "r=rosie")
  with_tool(() => {
    expect run_command("a.ged b.ged --guest {guest} -o out.ged").exit_code == 0
    expect read_file("out.ged") is some(out) and out.count(" INDI\n") == 3
  })
}

test "a name that fits several people, or nobody, is refused" with scenarios {
  with_tool(() => {
    expect run_command("a.ged b.ged --guest Rose=R -o out.ged") == refusal(1, """
      "Rose" could be 2 people in a.ged, so give one of their ids:
        Rose Hale, b. 1927 (r in a.ged)
        Rose Hale, b. 1980 (g in a.ged)
      """)

    expect run_command("a.ged b.ged --guest r=r -o out.ged")
      == refusal(1, "nobody in b.ged has the id or name \"r\"")

    expect run_command("a.ged b.ged --guest r -o out.ged").exit_code == 2
    expect read_file("out.ged") is none
  })
}

test "an option that names Junior isn't taken to mean Senior" with scenarios {
  option = each("--guest", "--guest r=R --same", "--guest r=R --different")
  with_tool(() => {
    write_file("a.ged", gedcom_of("r F Rose\nt M Tom /Hale/ Sr."))
    expect run_command("a.ged b.ged {option} 'Tom Hale Jr.=T' -o out.ged")
      == refusal(1, "nobody in a.ged has the id or name \"Tom Hale Jr.\"")
  })
}

test "answers that can't all be true are refused" with scenarios {
  with_tool(() => {
    both = "Rose Hale, b. 1980 (g in a.ged) and Rosie Marsh, b. 1927 (R in b.ged)"
    expect run_command("a.ged b.ged --guest r=R --same g=R -o out.ged")
      == refusal(1, "{both} can't be one person: that would join two people from the same file")

    expect run_command("a.ged b.ged --guest g=R --different g=R -o out.ged")
      == refusal(1, "{both} are given as both the same and different")

    expect run_command("a.ged b.ged --guest r=T --same g=R -o out.ged")
      == refusal(1, "{both} can't be one person: someone would be their own ancestor")

    expect read_file("out.ged") is none
  })
}

test "a file that's missing or damaged is named" with scenarios {
  with_tool(() => {
    write_file("bad.ged", "0 HEAD\n2 NOTE\n")
    write_file("loop.ged", gedcom_of("R F Rose\nT M Tom\n?+R > T\nT+? > R"))
    expect run_command("a.ged x.ged --guest r=R -o out.ged")
      == refusal(2, "x.ged: no such file or folder")
    expect run_command("a.ged bad.ged --guest r=R -o out.ged")
      == refusal(1, "bad.ged: line 2: the level is more than one deeper than the line above")

    expect run_command("a.ged loop.ged --guest r=R -o out.ged") == refusal(
      1,
      "Tom (T in loop.ged) is recorded as both a child and an ancestor of Rose (R in loop.ged), so that file needs correcting first",
    )

    expect run_command("a.ged b.ged --guest r=R -o nowhere/out.ged").exit_code == 3
  })
}

test "a tree is never overwritten, or joined with itself" with scenarios {
  with_tool(() => {
    expect run_command("a.ged b.ged --guest r=R -o {each("./a.ged", "b.ged")}")
      == refusal(2, "--out would overwrite one of the two trees")

    expect run_command("a.ged ./a.ged --guest r=r -o out.ged")
      == refusal(2, "FIRST and SECOND are the same file")

    expect read_file("a.ged") == first_file()
  })
}

test "the answers file is never overwritten, and has to be there" with scenarios {
  with_tool(() => {
    write_file("answers.txt", "same t=T\n")
    command = "a.ged b.ged --guest r=R --answers"
    expect run_command("{command} answers.txt -o {each("answers.txt", "./answers.txt")}")
      == refusal(2, "--out would overwrite the answers file")

    expect run_command("{command} x.txt -o {each("out.ged", "x.txt")}")
      == refusal(2, "x.txt: no such file or folder")

    expect run_command("{command} answers.txt --answers{each(" ", "=")}x.txt -o answers.txt")
      == refusal(2, "--answers can only be given once")

    expect read_file("answers.txt") == "same t=T\n"
    expect read_file("out.ged") is none and read_file("x.txt") is none
  })
}

test "a line that can't be used stops the run, with nothing written" with scenarios {
  with_tool(() => {
    write_file("answers.txt", "same t=T\n\nsame t=X\n")
    expect run_command("a.ged b.ged --guest r=R --answers ./answers.txt -o out.ged")
      == refusal(1, "answers.txt: line 3: nobody in b.ged has the id or name \"X\"")

    expect read_file("out.ged") is none
  })
}

test "whatever fails, the combined tree is the old one or the new one" with scenarios {
  with_tool(() => {
    write_file("out.ged", "an earlier run's tree")
    check_all_or_nothing("a.ged b.ged --guest r=R -o out.ged")
  })
}

expect source_names("mail/ann.ged", "ben.ged") == ["ann.ged", "ben.ged"]
expect source_names("ann/tree.ged", "ben/tree.ged") == ["ann/tree.ged", "ben/tree.ged"]
expect answers_name("mail/answers.txt", ["ann", "ben"]) == "answers.txt"
expect answers_name("answers/ann", ["ann", "ben"]) == "answers/ann"

test "the combined tree keeps a name and its NSFX line as they are" with scenarios {
  name = "1 NAME Al /Hale/\n2 NSFX III\n"
  with_tool(() => {
    write_file("b.ged", gedcom_of("R F Rose\nA M Al").replace("1 NAME Al\n", name))
    expect run_command("a.ged b.ged --guest r=R -o out.ged").exit_code == 0
    expect read_file("out.ged") is some(out) and out.contains(name)
  })
}

test "a name can't send codes to the terminal" with scenarios {
  with_tool(() => {
    write_file("b.ged", gedcom_of("R F Rosie\u{1b}[2J"))
    expect run_command("a.ged b.ged --guest r=R -o out.ged").stdout.contains("Rosie\u{fffd}[2J")
  })
}

test "a branch has its name as the chart shows it, even with codes in it" with scenarios {
  code = each("\u{1b}", "\u{200f}", "\u{202e}")
  with_tool(() => {
    write_file("b.ged", gedcom_of("R F Rosie\nE F Eve{code} /Marsh/; 1960\n?+R > E"))
    printed = run_command("a.ged b.ged --guest r=R -o out.ged --branches").stdout
    expect printed.contains("│ 1 Eve\u{fffd} Marsh, b.")
    expect printed.contains("\nEve\u{fffd} Marsh    1\n")
  })
}

test "--branches takes no value" with scenarios {
  with_tool(() => {
    expect run_command("--branches a.ged b.ged --guest r=R -o out.ged").exit_code == 0
    expect run_command(
      "a.ged b.ged --guest r=R -o out.ged --branches{each("=true", "=2", " 2")}"
    ).exit_code == 2
  })
}

const ann: [u8] = embed "../examples/ann.ged"
const ben: [u8] = embed "../examples/ben.ged"
const example_report: Str = embed "../examples/report.txt"
const example_answers: Str = embed "../examples/answers.txt"
const answered_report: Str = embed "../examples/answered.txt"

test "the README's example, before and after the family answers" with scenarios {
  with_tool(() => {
    write_file("ann.ged", ann)
    write_file("ben.ged", ben)
    command = "ann.ged ben.ged --guest 'Rose Whitlock=Rosie Marsh' --out combined.ged"
    expect run_command(command) == CommandResult { stdout: example_report }

    answered = run_command("{command} --same I4=P4").stdout
    expect answered.contains("All descendants      8\n\n")
    expect not answered.contains("could change")

    write_file("answers.txt", example_answers)
    expect run_command("{command} --answers answers.txt")
      == CommandResult { stdout: answered_report }

    expect answered_report.ends_with("Questions\n---------\nNone.\n")

    branches = """
      Branches
      --------
      Peggy Park         4
      Harold "Bud" Hale  1
      Samuel Marsh       1
      Wally Marsh        3
      All branches       9
      """

    expect run_command("{command} --answers answers.txt --branches")
      == CommandResult { stdout: answered_report.replace("Files\n", "{branches}\n\nFiles\n") }
  })
}
