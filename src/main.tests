// These tests run the real main on a simulated machine.
import server/scenarios { CommandResult, check_all_or_nothing, read_file, run_command, write_file }
import ./sketch { gedcom_of }

fn first_file() -> Text {
  gedcom_of(
    "r F Rose /Hale/; 1927\nt M Thomas /Hale/; 1950\ng F Rose /Hale/; 1980\n?+r > t\nt+? > g"
  )
}

fn with_tool(scene: fn()) {
  scenarios.run(main, autostart: false, () => {
    write_file("a.ged", first_file())
    write_file("b.ged", gedcom_of("R F Rosie /Marsh/; 1927\nT M Tom /Hale/; 1951\n?+R > T"))
    scene()
  })
}

fn refusal(exit_code: u8, message: Str) -> CommandResult {
  CommandResult { exit_code, stderr: "cousins: {message}\n" }
}

test "the guest can be given by id or by name" with scenarios {
  guest = each("r=R", "@r@=@R@", "r=rosie")
  with_tool(() => {
    expect run_command("a.ged b.ged --guest {guest} -o out.ged").exit_code == 0
    expect read_file("out.ged") is some(out) and out.count(" INDI\n") == 3
  })
}

test "a name that fits several people, or nobody, is refused" with scenarios {
  with_tool(() => {
    expect run_command("a.ged b.ged --guest Rose=R -o out.ged") == refusal(1, """
      "Rose" could be 2 people in a.ged, so give one of their ids:
        Rose Hale, b. 1927 (r in a.ged)
        Rose Hale, b. 1980 (g in a.ged)
      """)

    expect run_command("a.ged b.ged --guest r=r -o out.ged")
      == refusal(1, "nobody in b.ged has the id or name \"r\"")

    expect run_command("a.ged b.ged --guest r -o out.ged").exit_code == 2
    expect read_file("out.ged") is none
  })
}

test "answers that can't all be true are refused" with scenarios {
  with_tool(() => {
    both = "Rose Hale, b. 1980 (g in a.ged) and Rosie Marsh, b. 1927 (R in b.ged)"
    expect run_command("a.ged b.ged --guest r=R --same g=R -o out.ged")
      == refusal(1, "{both} can't be one person: that would join two people from the same file")

    expect run_command("a.ged b.ged --guest g=R --different g=R -o out.ged")
      == refusal(1, "{both} are given as both the same and different")

    expect run_command("a.ged b.ged --guest r=T --same g=R -o out.ged")
      == refusal(1, "{both} can't be one person: someone would be their own ancestor")

    expect read_file("out.ged") is none
  })
}

test "a file that's missing or damaged is named" with scenarios {
  with_tool(() => {
    write_file("bad.ged", "0 HEAD\n2 NOTE\n")
    write_file("loop.ged", gedcom_of("R F Rose\nT M Tom\n?+R > T\nT+? > R"))
    expect run_command("a.ged x.ged --guest r=R -o out.ged")
      == refusal(2, "x.ged: no such file or folder")
    expect run_command("a.ged bad.ged --guest r=R -o out.ged")
      == refusal(1, "bad.ged: line 2: the level is more than one deeper than the line above")

    expect run_command("a.ged loop.ged --guest r=R -o out.ged") == refusal(
      1,
      "Tom (T in loop.ged) is recorded as both a child and an ancestor of Rose (R in loop.ged), so that file needs correcting first",
    )

    expect run_command("a.ged b.ged --guest r=R -o nowhere/out.ged").exit_code == 3
  })
}

test "a tree is never overwritten, or joined with itself" with scenarios {
  with_tool(() => {
    expect run_command("a.ged b.ged --guest r=R -o {each("./a.ged", "b.ged")}")
      == refusal(2, "--out would overwrite one of the two trees")

    expect run_command("a.ged ./a.ged --guest r=r -o out.ged")
      == refusal(2, "FIRST and SECOND are the same file")

    expect read_file("a.ged") == first_file()
  })
}

test "whatever fails, the combined tree is the old one or the new one" with scenarios {
  with_tool(() => {
    write_file("out.ged", "an earlier run's tree")
    check_all_or_nothing("a.ged b.ged --guest r=R -o out.ged")
  })
}

expect source_names("mail/ann.ged", "ben.ged") == ["ann.ged", "ben.ged"]
expect source_names("ann/tree.ged", "ben/tree.ged") == ["ann/tree.ged", "ben/tree.ged"]

test "a name can't send codes to the terminal" with scenarios {
  with_tool(() => {
    write_file("b.ged", gedcom_of("R F Rosie\u{1b}[2J"))
    expect run_command("a.ged b.ged --guest r=R -o out.ged").stdout.contains("Rosie\u{fffd}[2J")
  })
}

const ann: [u8] = embed "../examples/ann.ged"
const ben: [u8] = embed "../examples/ben.ged"
const example_report: Str = embed "../examples/report.txt"

test "the README's example, before and after the family answers" with scenarios {
  with_tool(() => {
    write_file("ann.ged", ann)
    write_file("ben.ged", ben)
    command = "ann.ged ben.ged --guest 'Rose Whitlock=Rosie Marsh' --out combined.ged"
    expect run_command(command) == CommandResult { stdout: example_report }

    answered = run_command("{command} --same I4=P4").stdout
    expect answered.contains("All descendants      8\n\n")
    expect not answered.contains("could change")
  })
}
