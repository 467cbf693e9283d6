// Both files give Rose a son called Tom Hale, with one birthday and one wife. Only a suffix could
// tell the two apart.
import ./lookup
import ./matching
import ./sketch { gedcom_of, position, trees_from_gedcom }

// The ways in which a file may write his name, with # for the suffix.
const styles: List<Text> = [
  "Tom /Hale/ #",
  "Tom /Hale/, #",
  "Tom /Hale #/",
  "Tom /Hale,#/",
  "Tom # /Hale/",
  "Tom, #, /Hale/",
  "Tom (#) /Hale/",
  "Tom Hale #",
  "/Hale/ Tom #",
  "Tom /Hale of Kent #/",
  "Tom /Hale/ # (son of Tom Sr.)",
  "Tom, father of Tom III /Hale/ #",
  "Tom /Hale/\n2 NSFX #",
  "Tom /Hale/\n2 NSFX MD, #",
  "\n2 GIVN Tom #\n2 SURN Hale",
  "\n2 GIVN Tom\n2 SURN Hale #",
  "Tom /Hale/\n1 NAME Thomas /Hale/ #",
]

// The spellings of each suffix, from Senior to the Fourth.
const spellings: List<List<Text>> = [
  ["Sr.", "SR", "sr"],
  ["Jr.", "JR", "jr", "II", "ii."],
  ["III", "iii", "III."],
  ["IV", "iv", "Iv."],
]

fn file(name: Str) -> Text {
  gedcom_of("r F Rose\nt M #; 1 MAY 1950\nw F Lin\n?+r > t\nt+w").replace("#", name)
}

// Says what becomes of the two Toms, which mustn't depend on which file comes first.
fn outcome_of(first: Str, second: Str) -> Text {
  outcomes = [(first, second), (second, first)].map(((a, b)) => {
    trees = trees_from_gedcom(file(a), file(b))
    outcome = matching.pair_up(trees, [(0, 3)], Set())
    if outcome.pairing.is_joined(position(trees, "t")) { return "joined" + "" }
    outcome.undecided.map(each => "{each.doubt.name}").join(" ")
  })

  expect outcomes[0] == outcomes[1]
  outcomes[0]
}

test "two suffixes keep a pair apart just if they differ, however they're written" {
  style = each(styles)
  for ours, words in spellings {
    for word in words {
      name = style.replace("#", word)
      expect outcome_of(name, "Tom /Hale/") == "joined"
      for theirs, others in spellings {
        expected = if ours == theirs { "joined" } else { "suffix" }
        expect outcome_of(name, "Tom /Hale/ {others[0]}") == expected
      }
    }
  }
}

test "a name that the family gives never fits a record with another suffix" {
  style = each(styles)
  for ours, words in spellings {
    trees = trees_from_gedcom(file(style.replace("#", words[0])), file("Tom /Hale/"))
    expect lookup.look_up(trees, :first, "Tom Hale") == [1]
    for theirs, others in spellings {
      for word in others {
        expect lookup.look_up(trees, :first, "Tom Hale {word}").has(1) == (ours == theirs)
        expect lookup.look_up(trees, :second, "Tom Hale {word}").has(4) == (others[0] != "IV")
      }
    }
  }
}

test "a record with two suffixes clashes only with one that has neither" {
  both = each("Tom /Hale/ Jr.\n1 NAME Tom /Hale/ Sr.", "Tom /Hale/ Jr.\n2 NSFX Sr.")
  expect outcome_of(both, "Tom /Hale/ {each("Sr.", "II")}") == "joined"
  expect outcome_of(both, "Tom /Hale/ III") == "suffix"
}

test "words such as V, Junior and MD aren't suffixes" {
  name = each("Tom /Hale/ V", "Tom /Hale/ Junior", "Tom J.R. /Hale/", "Tom Ivor /Hale/")
  expect outcome_of(name, "Tom /Hale/ Sr.") == "joined"
  expect outcome_of("Tom /Hale/\n2 {each("NSFX MD", "NICK JR")}", "Tom /Hale/ Sr.") == "joined"
}
