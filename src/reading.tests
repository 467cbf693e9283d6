import ./kinds { Kind }
import ./sketch { trees_from_gedcom, trees_of }

test "the same id in the two files is two people" {
  trees = trees_of("i F Rose\nj M Tom\n?+i > j", "j F Rose\ni M Tom\n?+j > i")
  expect trees.people.map(person => person.children) == [[1], [], [3], []]
}

// Reads a file in which a couple's record and a child's record end with these lines.
fn couple_and_child(family_lines: Str, child_lines: Str) -> Trees {
  couple = "0 @h@ INDI\n0 @w@ INDI\n1 FAMS @f@\n1 SEX F\n0 @f@ FAM\n1 HUSB @h@\n{family_lines}"
  trees_from_gedcom("0 HEAD\n{couple}\n0 @c@ INDI\n{child_lines}\n0 TRLR", "0 HEAD\n0 TRLR")
}

fn kinds(family_lines: Str, child_lines: Str) -> List<Kind> {
  couple_and_child(family_lines, child_lines).people[2].parents.map(parent => parent.kind)
}

test "either end of a link is enough, and both ends make one link" {
  expect kinds("1 CHIL @c@", each("", "1 FAMC @f@")) == [:unstated, :unstated]
  expect kinds("", "1 FAMC @f@") == [:unstated, :unstated]
}

test "each way of recording an adoption or a stepchild is read" {
  expect kinds("", "1 FAMC @f@\n2 PEDI Adopted") == [:adopted, :adopted]
  expect kinds("", "1 ADOP\n2 FAMC @f@") == [:adopted, :adopted]
  expect kinds("1 CHIL @c@", "1 ADOP\n2 FAMC @f@\n3 ADOP HUSB") == [:adopted, :unstated]
  expect kinds("1 CHIL @c@\n2 _FREL Step", "1 FAMC @f@\n2 PEDI birth") == [:step, :birth]
  expect kinds("", "1 FAMC @f@\n2 PEDI foster\n1 ADOP\n2 FAMC @f@") == [:adopted, :adopted]
  expect kinds("", "1 FAMC @f@\n2 PEDI godchild") == [:other, :other]
}

test "a mother is still a mother if her next marriage lists the child as a stepchild" {
  trees = trees_of("m F May\ns M Sam\nc M Tom\ns+m > c:step\n?+m > c")
  expect trees.people[2].parents.map(parent => parent.kind) == [:step, :unstated]
}

test "a link to nobody is noted" {
  trees = couple_and_child("1 CHIL @gone@\n1 CHIL @VOID@", "")
  expect trees.broken_links == [BrokenLink { side: :first, from: "f", to: "gone" }]
}

test "a link makes a descendant unless it's a step or foster link, or is disproven" {
  pedigree = each("", "birth", "adopted", "step", "foster")
  status = each("", "proven", "challenged", "disproven", "DISPROVEN")
  details = ["2 PEDI {pedigree}", "2 STAT {status}"]
  lines = each(details, [details[1], details[0]]).join("\n")
  found = each(kinds("1 CHIL @c@", "1 FAMC @f@\n{lines}"), kinds("1 CHIL @c@\n{lines}", ""))
  is_descent = pedigree is not "step" | "foster" and status.lower_ascii() != "disproven"
  expect found.map(kind => kind.is_descent) == [is_descent, is_descent]
}
