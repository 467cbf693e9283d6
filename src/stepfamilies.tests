// Both files have Rose, Fred and their son Wally. Each also has a John, who's Wally's brother or
// half-brother.
import ./matching
import ./sketch { position, trees_of }

table Parents | couple: Str | has_rose: Bool | has_fred: Bool {
  both        | "f+r"       | true           | true
  rose        | "?+r"       | true           | false
  rose_and_ex | "w+r"       | true           | false
  fred        | "f+?"       | false          | true
  fred_and_ex | "f+e"       | false          | true
}

table Born | text: Str {
  missing  | ""
  day      | "3 MAR 1950"
  year     | "1950"
  about    | "ABT 1948"
  later    | "1960"
}

type Surname = hale | marsh

data John { parents: Parents, born: Born, surname: Surname, is_married: Bool }

// A file may leave out one of Wally's parents, and then list him in John's family.
fn John.sketch(self, is_with_wally: Bool) -> Text {
  var lines: List<Text> = ["r F Rose\nf M Fred\nw M Walt\ne F Edna\ny M Wally\nf+r"]
  lines.push("j M John /{@surname.name}/; {@born.text}")
  if is_with_wally and @parents is :both | :rose | :fred {
    lines.push("{@parents.couple} > j y")
  } else {
    lines.push("{@parents.couple} > j\nf+r > y")
  }

  if @is_married { lines.push("m F Mary\nj+m") }
  lines.join("\n")
}

fn are_joined(first: Str, second: Str) -> Bool {
  trees = trees_of(first, second.upper_ascii())
  known = ["r", "f", "y"].map(id => (position(trees, id), position(trees, id.upper_ascii())))
  outcome = matching.pair_up(trees, known, Set())
  pair = (position(trees, "j"), position(trees, "J"))
  is_joined = outcome.pairing.matches[pair.0] == pair.1
  expect is_joined or outcome.undecided.any(each => each.pair == pair)
  is_joined
}

test "a half-brother doesn't stand in for a parent, so he never outweighs a clash" (
  a: John,
  b: John,
  is_with_wally: [Bool; 2],
) {
  shares_a_parent =
    (a.parents.has_rose and b.parents.has_rose) or (a.parents.has_fred and b.parents.has_fred)

  is_one_day = a.born is :day and b.born is :day
  births_clash =
    a.born is not :missing and b.born is not :missing and (a.born is :later) != (b.born is :later)

  is_joined = are_joined(a.sketch(is_with_wally[0]), b.sketch(is_with_wally[1]))
  if not shares_a_parent and not is_one_day and (a.surname != b.surname or births_clash) {
    expect not is_joined
  }

  // With nothing against it, he's still the way from one John to the other.
  has_ex = [a, b].any(john => john.parents is :rose_and_ex | :fred_and_ex)
  if not has_ex and not births_clash and (a.surname == b.surname or is_one_day) { expect is_joined }
}

test "a full brother stands in for parents whom a file doesn't name" {
  couples: List<Str> = ["?+?", "w+e"]
  people = "r F Rose\nf M Fred\ny M Wally\nw M Unknown\ne F Unknown\n"
  first = "{people}j M John /Hale/; 1950\n{each(couples)} > j y"
  second = "{people}j M John /Marsh/; 1950\n{each(couples + ["f+r", "?+r", "?+e"])} > j y"
  expect are_joined(first, second) and are_joined(second, first)
}
