// Each cousin records one marriage of Tom Hale, whose wife is called Mary in both files.
import ./matching
import ./sketch { position, trees_from_gedcom }

// What's true of one marriage.
data Marriage { maiden_name: Text, born: Int, married: Int, child: Text, ended: Int }

type Style = maiden | married | both | in_parentheses | second_line

// What one cousin knows of it.
data Account { style: Style, has_birth: Bool, has_wedding: Bool, has_child: Bool, has_end: Bool }

fn event(is_known: Bool, tag: Str, date: Str) -> Text {
  if is_known { "1 {tag}\n2 DATE {date}\n" } else { "" }
}

fn Account.file(self, marriage: Marriage, is_divorce: Bool) -> Text {
  name = match @style {
    :maiden => "/{marriage.maiden_name}/"
    :married => "/Hale/"
    :both => "/{marriage.maiden_name}-Hale/"
    :in_parentheses => "({marriage.maiden_name}) /Hale/"
    :second_line => "/{marriage.maiden_name}/\n2 _MARNM Hale"
  }

  child = "0 @c@ INDI\n1 NAME {marriage.child} /Hale/\n1 FAMC @f@\n"
    + event(true, "BIRT", "{marriage.married + 1}")

  "0 HEAD\n0 @tom@ INDI\n1 NAME Tom /Hale/\n1 SEX M\n"
    + "0 @mary@ INDI\n1 NAME Mary {name}\n1 SEX F\n"
    + event(@has_birth, "BIRT", "ABT {marriage.born}")
    + event(@has_end and not is_divorce, "DEAT", "{marriage.ended}")
    + "0 @f@ FAM\n1 HUSB @tom@\n1 WIFE @mary@\n"
    + event(@has_wedding, "MARR", "{marriage.married}")
    + event(@has_end and is_divorce, "DIV", "{marriage.ended}")
    + (if @has_child { child } else { "" })
    + "0 TRLR\n"
}

fn are_wives_joined(first: Str, second: Str) -> Bool {
  trees = trees_from_gedcom(first, second)
  second_tom = trees.people.count(person => person.side is :first)
  matching.pair_up(trees, [(0, second_tom)], Set()).pairing.is_joined(position(trees, "mary"))
}

const maiden_names: List<Text> = ["Smith", "Child", "Le", "Ким"]

type MaidenName = Int where 0 <= it < 4

fn first_marriage(name: MaidenName) -> Marriage {
  Marriage { maiden_name: maiden_names[name], born: 1950, married: 1970, child: "Ned", ended: 1978 }
}

fn second_marriage() -> Marriage {
  Marriage { maiden_name: "Кис", born: 1951, married: 1980, child: "Sue", ended: 2020 }
}

// A word in parentheses can't be told from a nickname, so it only counts against another one.
fn show_maiden_names(a: Style, b: Style) -> Bool {
  a is not :married and b is not :married and (a is :in_parentheses) == (b is :in_parentheses)
}

test "two wives aren't joined if anything in the files tells them apart" (
  a: Account,
  b: Account,
  name: MaidenName,
  is_divorce: Bool,
) {
  first = a.file(first_marriage(name), is_divorce)
  second = b.file(second_marriage(), false)
  can_be_told_apart = show_maiden_names(a.style, b.style)
    or (a.has_wedding and b.has_wedding)
    or (a.has_child and b.has_child)
    or (a.has_end and b.has_wedding)
    or (a.has_end and not is_divorce and (b.has_child or b.has_end))

  if can_be_told_apart {
    expect not are_wives_joined(first, second) and not are_wives_joined(second, first)
  }
}

test "one wife is joined, whatever each cousin knows of her" (
  a: Account,
  b: Account,
  name: MaidenName,
  is_divorce: Bool,
) {
  marriage = first_marriage(name)
  expect are_wives_joined(a.file(marriage, is_divorce), b.file(marriage, is_divorce))
}
