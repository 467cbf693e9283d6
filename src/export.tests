import ./answers { AnswerFile }
import ./reunion { Request }
import ./sketch { LinkWord, answered, detail, gedcom_of, read_back, trees_from_gedcom, trees_of }

fn combined(first: Str, second: Str) -> Text {
  write(answered(trees_from_gedcom(first, second), ""))
}

fn file(lines: Str) -> Text { "0 HEAD\n{lines}\n0 TRLR\n" }

test "conflicting dates are both kept with their sources, and one that's shared cites both" {
  first = gedcom_of("r F Rose /Hale/; 14 MAR 1927; 2030")
  second = gedcom_of("R F Rosie /Marsh/; 14 MAR 1928; 2030")
  expect combined(first, second) == """
    0 HEAD
    1 SOUR COUSINS
    1 SUBM @U1@
    1 GEDC
    2 VERS 5.5.1
    2 FORM LINEAGE-LINKED
    1 CHAR UTF-8
    0 @I1@ INDI
    1 NAME Rose /Hale/
    2 SOUR @S1@
    1 SEX F
    1 BIRT
    2 DATE 14 MAR 1927
    2 SOUR @S1@
    1 DEAT
    2 DATE 2030
    2 SOUR @S1@
    2 SOUR @S2@
    1 NAME Rosie /Marsh/
    2 SOUR @S2@
    1 BIRT
    2 DATE 14 MAR 1928
    2 SOUR @S2@
    1 SOUR @S1@
    2 PAGE r
    1 SOUR @S2@
    2 PAGE R
    0 @S1@ SOUR
    1 TITL a.ged
    0 @S2@ SOUR
    1 TITL b.ged
    0 @U1@ SUBM
    1 NAME The family
    0 TRLR

    """
}

test "both dates of a marriage are kept" {
  out = combined(
    gedcom_of("r F Rose\nw M Walt\nw+r; 1948"),
    gedcom_of("R F Rose\nW M Walt\nW+R; 1949"),
  )
  expect out.contains("1 MARR\n2 DATE 1948\n2 SOUR @S1@\n1 MARR\n2 DATE 1949\n2 SOUR @S2@\n")
}

test "each file's own sources and notes come along, even if their ids are the same" {
  out = combined(
    file("0 @r@ INDI\n1 _PET Rex\n2 SOUR @S1@\n1 CHAN\n2 DATE 2020\n0 @S1@ SOUR\n1 TITL A letter"),
    file(
      "0 @R@ INDI\n1 SOUR @S1@\n1 FAMS @f@\n2 NOTE Eloped\n0 @f@ FAM\n0 @S1@ SOUR\n1 TITL A Bible"
    ),
  )

  expect out.contains("1 _PET Rex\n2 SOUR @AS1@\n1 SOUR @BS1@\n")
  expect out.contains("0 @AS1@ SOUR\n1 TITL A letter\n0 @BS1@ SOUR\n1 TITL A Bible\n")
  expect out.contains("1 FAMS @F1@\n2 NOTE Eloped\n")
  expect not out.contains("CHAN")
}

test "adoptions and stepchildren read back as they were" {
  first = "r F Rose\nw M Walt\nl F Lucy\nt M Tom\nw+r > l:adopted t:step/birth"
  back = read_back(answered(trees_of(first, "R F Rose"), ""))
  expect back.people[2..].map(person => person.parents.map(parent => parent.kind))
    == [[:adopted, :adopted], [:step, :birth]]
}

test "a person gets one sex, and a disagreement is noted" {
  expect combined(gedcom_of("r U Rose"), gedcom_of("R F Rose")).contains("2 PAGE R\n1 SEX F\n0")
  expect combined(gedcom_of("r M Rose"), gedcom_of("R F Rose"))
    .contains("1 SEX U\n1 NOTE Sex: male in a.ged, female in b.ged\n")
}

// Joins the people who have these ids in both files. The first of them is the guest.
fn joined(ids: [Str], first: Str, second: Str, answers: Str = "") -> Reunion {
  same = ids.map(id => ("{id}", "{id}"))
  given = AnswerFile { name: "ans", bytes: copy answers.bytes }
  trees = trees_from_gedcom(file(first), file(second))
  Reunion.of(trees, Request { guest: same[0], same, answers: given })
}

test "joining two families doesn't make a stepchild a descendant" {
  (first, second) = each(
    // Only the first file has the stepfather, and only the second has the adoption.
    (
      "0 @f@ FAM\n1 HUSB @w@\n1 WIFE @r@\n1 CHIL @l@\n2 _FREL step",
      "1 ADOP\n2 FAMC @f@\n0 @f@ FAM\n1 WIFE @r@",
    ),
    // The files put the couple in opposite places.
    (
      "0 @f@ FAM\n1 HUSB @w@\n1 WIFE @r@\n1 CHIL @l@\n2 _FREL step",
      "1 ADOP\n2 FAMC @f@\n3 ADOP HUSB\n0 @f@ FAM\n1 HUSB @r@\n1 WIFE @w@\n1 CHIL @l@\n2 _MREL step",
    ),
    // The first file has two wives.
    (
      "1 FAMC @f@\n2 PEDI step\n0 @f@ FAM\n1 WIFE @w@\n1 WIFE @r@",
      "0 @f@ FAM\n1 HUSB @w@\n1 WIFE @r@\n1 CHIL @l@\n2 _FREL step",
    ),
  )

  people = "0 @w@ INDI\n0 @r@ INDI\n0 @l@ INDI\n"
  back = read_back(joined(["w", "r", "l"], people + first, people + second))
  expect back.people[2].parents.map(parent => parent.kind.is_descent) == [false, true]
}

// One file's account of a family, in any of the ways that GEDCOM allows or that programs write.
type Place = husb | wife | own_record
type Adopter = husb | wife | both

data ChildLink {
  pedi: LinkWord?,
  frel: LinkWord?,
  mrel: LinkWord?,
  adoption: Adopter?,
  is_disproven: Bool,
}

data Account { adults: [Place?; 3], children: [ChildLink?; 2] }

fn Account.records(self) -> Text {
  var people = "", family = "0 @f@ FAM\n"
  for at, adult in @adults {
    people.add("0 @p{at}@ INDI\n")
    match adult else continue {
      :own_record => people.add("1 FAMS @f@\n")
      :husb => family.add("1 HUSB @p{at}@\n")
      :wife => family.add("1 WIFE @p{at}@\n")
    }
  }

  for at, child in @children {
    people.add("0 @c{at}@ INDI\n")
    link = child else continue
    people.add("1 FAMC @f@\n{detail("PEDI", link.pedi)}")
    if link.is_disproven { people.add("2 STAT disproven\n") }
    family.add("1 CHIL @c{at}@\n{detail("_FREL", link.frel)}{detail("_MREL", link.mrel)}")
    if link.adoption is some(adopter) { people.add("1 ADOP\n2 FAMC @f@\n3 ADOP {adopter.name}\n") }
  }

  people + family
}

const everyone: [Str] = ["p0", "p1", "p2", "c0", "c1"]

fn tree_of(records: Str) -> Trees { trees_from_gedcom(file(records), gedcom_of("")) }

fn kinds_between(trees: Trees, child: Size, parent: Size) -> List<Kind> {
  trees.people[child].parents.filter(each => each.person == parent).map(each => each.kind)
}

test "the combined file has the two files' parents, and no kind of link that they don't" (
  a: Account,
  b: Account,
) {
  back = read_back(joined(everyone, a.records(), b.records()))
  files = [a, b].map(account => tree_of(account.records()))
  for child in 3..5 {
    for parent in 0..3 {
      stated = files.flat_map(trees => kinds_between(trees, child, parent))
      found = kinds_between(back, child, parent)
      expect found.is_empty() == stated.is_empty()
      expect found.all(kind => stated.has(kind))
      expect found.any(kind => kind.is_descent) == stated.any(kind => kind.is_descent)
    }
  }
}

type Word = birth | adopted | step | foster | unrelated

test "each link reads back as it was settled, however the files wrote it, and the others stay" (
  a: Account,
  b: Account,
  words: [[Word?; 3]; 2],
) {
  before = read_back(joined(everyone, a.records(), b.records()))
  var lines = ""
  var expected = Map<(Size, Size), Kind?>()
  for child in 3..5 {
    for parent in 0..3 {
      word = words[child - 3][parent] else continue
      if kinds_between(before, child, parent).is_empty() { continue }
      said = if word is :unrelated { "none" } else { word.name }
      lines.add("child 1:c{child - 3} of 2:p{parent} {said}\n")
      expected[(child, parent)] = Kind.from_name(said)
    }
  }

  reunion = joined(everyone, a.records(), b.records(), lines)
  out = write(reunion)
  back = read_back(reunion)
  expect out.count("1 NOTE Link to") == expected.size
  expect out.count("1 ADOP\n") >= max(a.records().count("1 ADOP\n"), b.records().count("1 ADOP\n"))
  for child in 3..5 {
    for parent in 0..3 {
      found = kinds_between(back, child, parent).first()
      if expected.get((child, parent)) is some(kind) {
        expect found == kind
        continue
      }

      expect found == kinds_between(before, child, parent).first()
    }
  }
}

test "the ages at a wedding stay with the right partners, if the files list them in opposite orders" {
  people = "0 @w@ INDI\n0 @r@ INDI\n0 @f@ FAM\n"
  second = "1 HUSB @r@\n1 WIFE @w@\n1 MARR\n2 HUSB\n3 AGE 21y"
  back = read_back(joined(["w", "r"], people + "1 HUSB @w@\n1 WIFE @r@", people + second))
  expect back.families[0].facts[0].children[0].tag == "WIFE"
}

test "the source for someone's sex is kept when two records are joined" {
  out = combined(file("0 @r@ INDI\n1 SEX F\n2 NOTE A letter"), file("0 @R@ INDI\n1 SEX F"))
  expect out.contains("1 SEX F\n2 NOTE A letter\n")
}

test "a note under any line of a person or a family reaches the combined file" {
  lines = """
    0 @r@ INDI
    1 NAME Rose /Hale/
    1 SEX F
    1 BIRT
    2 DATE 1927
    1 _PET Rex
    1 FAMS @f@
    0 @l@ INDI
    1 NAME Lucy /Hale/
    1 FAMC @f@
    2 PEDI adopted
    2 STAT proven
    1 ADOP
    2 FAMC @f@
    0 @f@ FAM
    1 WIFE @r@
    1 CHIL @l@
    2 _MREL adopted
    1 MARR
    """.lines()

  at = each(0..lines.size)
  level = lines[at][..1].to_int() else panic("a line begins with its level")
  noted = "{lines[..at + 1].join("\n")}\n{level + 1} NOTE A letter\n{lines[at + 1..].join("\n")}"
  (first, second) = each((noted, lines.join("\n")), (lines.join("\n"), noted))
  expect combined(file(first), file(second.replace("@r@", "@R@"))).count("NOTE A letter") == 1
}
