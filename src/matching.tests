import ./sketch { position, trees_of }

// Starts from r and R, and lists the pairs that are joined and then those that are undecided.
fn outcome_of(first: Str, second: Str, same: [Str] = [], different: [Str] = []) -> Text {
  trees = trees_of("r F Rose /Hale/\n{first}", "R F Rosie /Marsh/\n{second}")
  known = [pair_of(trees, "r=R")] + same.map(ids => pair_of(trees, ids))
  outcome = pair_up(trees, known, Set.of(different.map(ids => pair_of(trees, ids))))
  var words = List<Text>()
  for a, b in outcome.pairing.matches {
    if 0 < a < b { words.push("{trees.people[a].id}={trees.people[b].id}") }
  }

  for open in outcome.undecided {
    words.push("{trees.people[open.pair.0].id}?{trees.people[open.pair.1].id}:{open.doubt.name}")
  }

  words.join(" ")
}

fn pair_of(trees: Trees, ids: Str) -> Pair {
  (first, second) = ids.cut('=')
  (position(trees, first), position(trees, second else ""))
}

test "matches spread through children, partners, parents and siblings" {
  first = "t M Thomas\nw F Lin\nf M Wei\ns F Ida\n?+r > t\nt+w\nf+? > w\n?+? > r s"
  second = "S F Ida\nF M Wei\nW F Lin\nT M Tom\n?+R > T\nT+W\nF+? > W\n?+? > S R"
  expect outcome_of(first, second) == "t=T w=W f=F s=S"
}

test "a shared name alone never makes a match" {
  tom = "M Tom /Hale/; 1 MAY 1950"
  expect outcome_of("t {tom}", "T {tom}") == ""
  expect outcome_of("t {tom}\n?+r > t", "T {tom}\nT+R") == ""
}

test "cousins who are named after one person are kept apart" {
  first = "a F Ann\nb F Bea\nx F Rose\ny F Rose\n?+r > a b\n?+a > x\n?+b > y"
  second = "A F Ann\nB F Bea\nY F Rose\nX F Rose\n?+R > A B\n?+B > Y\n?+A > X"
  expect outcome_of(first, second) == "a=A b=B x=X y=Y"
}

const two_johns = "j M John; 1950\nk M John; 1955\n?+r > j k"

test "a tie is left undecided, and a date settles it" {
  expect outcome_of(two_johns, "J M John\n?+R > J") == "j?J:namesake k?J:namesake"
  expect outcome_of(two_johns, "J M John; 1955\n?+R > J") == "k=J"
  expect outcome_of(two_johns, "J M John\nK M John; 1955\n?+R > J K") == "j=J k=K"
}

test "a nickname doesn't settle which of two namesakes is meant" {
  expect outcome_of("j M John\nk M Jack\n?+r > j k", "J M John\n?+R > J")
    == "j?J:namesake k?J:namesake"
}

test "a baby and the child who got the name aren't swapped, whichever has the nickname" {
  first = "j M Jack; ; 1950\nk M John; ABT 1951\n?+r > j k"
  second = "J M John; 24 JUL 1950; ABT 1950\nK M Jack; ABT 1950\n?+R > J K"
  expect outcome_of(first, second) == "j?J:namesake j?K:early_death k?J:early_death k?K:namesake"
  expect outcome_of(first, second, same: ["j=J"]) == "j=J k=K"
}

test "a son isn't taken for a stepson of his age, when the other file has both" {
  second = "S M William; 1950\nW M William\n?+R > S:step W"
  expect outcome_of("w M William; ABT 1951\n?+r > w", second) == "w?S:role w?W:namesake"
}

test "a son isn't taken for a stepson with his name, when he may be there under a private nickname" {
  second = "S M Harold; ABT 1945\nB M Bud; 1950\n?+R > S:step B"
  expect outcome_of("h M Harold; ABT 1949\n?+r > h", second) == "h?S:role h?B:given_name"
}

test "the family's answer settles a tie, either way" {
  expect outcome_of(two_johns, "J M John\n?+R > J", same: ["k=J"]) == "k=J"
  expect outcome_of(two_johns, "J M John\n?+R > J", different: ["k=J"]) == "j=J"
}

test "matches spread from each known match" {
  first = "b M Bud\nc F Cleo\nb+? > c"
  expect outcome_of(first, "B M Harold\nC F Cleo\nB+? > C", same: ["b=B"]) == "b=B c=C"
}

test "half-brothers with one name are told apart by their fathers" {
  first = "w M Walter\nf M Fred\nj M John\nk M John\nw+r > j\nf+r > k"
  second = "W M Walt\nF M Fred\nK M John\nW+R\nF+R > K"
  expect outcome_of(first, second) == "w=W f=F k=K"
}

test "twins are told apart by their names" {
  first = "a F Ann; 1 MAY 1950\nb F Bea; 1 MAY 1950\n?+r > a b"
  expect outcome_of(first, "B F Beatrice; 1 MAY 1950\nA F Annie; 1950\n?+R > B A") == "a=A b=B"
}

// One file has Ann as the mother of Rose's husband Tom, and the other has her as his daughter.
const ann_above = "t M Tom\na F Ann\nt+r\n?+a > t\n?+? > r a"
const ann_below = "T M Tom\nA F Ann\nT+R\nT+? > A\n?+? > R A"

test "a match that would make someone their own ancestor is left undecided" {
  expect outcome_of(ann_above, ann_below, same: ["t=T"]) == "t=T a?A:ancestor"
}

test "of two matches that together would make someone their own ancestor, neither is guessed" {
  first = "a F Ann; 1950\nb F Bea; 1950\n?+r > a b\n?+a > b"
  second = "A F Ann; 1950\nB F Bea; 1950\n?+R > A B\n?+B > A"
  expect outcome_of(first, second) == "a?A:ancestor a?B:given_name b?A:given_name b?B:ancestor"
  expect outcome_of(first, second, different: ["a=A"]) == "b=B"
}

test "even the family's answers can't break the rules" {
  expect outcome_of(ann_above, ann_below, same: ["t=T", "a=A"]) fails :impossible_match(
    _, :own_ancestor,
  )
  expect outcome_of(ann_above, ann_below, same: ["t=T", "a=T"]) fails :impossible_match(
    _, :already_joined,
  )
  expect outcome_of(ann_above, ann_below, same: ["t=a"]) fails :impossible_match(_, :same_file)
}

test "a file in which someone is already their own ancestor is refused" {
  expect outcome_of("t M Tom\n?+r > t\nt+? > r", "") fails :loop_in_file(1, 0)
}

test "a father isn't joined with his son, whom the other file has put in his place" {
  first = "s M Tom /Hale/ Sr.\nj M Tom /Hale/ Jr.\n?+r > s\ns+? > j"
  expect outcome_of(first, "J M Tom /Hale/ Jr.\n?+R > J") == "s?J:suffix"
}

test "brothers who are numbered II and III aren't joined" {
  expect outcome_of("g M George /Hale II/; 1950\n?+r > g", "G M George /Hale III/; 1952\n?+R > G")
    == "g?G:suffix"
}

test "the family can say that a Junior became Senior, and matching spreads from him" {
  first = "t M Tom Jr.; 1 MAY 1950\nw F Lin\n?+r > t\nt+w"
  second = "T M Tom Sr.; 1 MAY 1950\nW F Lin\n?+R > T\nT+W"
  expect outcome_of(first, second) == "t?T:suffix"
  expect outcome_of(first, second, same: ["t=T"]) == "t=T w=W"
}

test "a suffix doesn't break a tie" {
  first = "j M John II\nk M John III\n?+r > j k"
  expect outcome_of(first, "J M John Jr.\n?+R > J") == "j?J:namesake k?J:suffix"
  expect outcome_of(first, "J M John Jr.\n?+R > J", different: ["k=J"]) == "j=J"
}

test "a suffix doesn't hide another reason to ask" {
  expect outcome_of("t M Tom Sr.; 1950\n?+r > t", "T M Tom Jr.; 1975\n?+R > T") == "t?T:birth"

  first = "a M Al Sr.; 1950\nb F Bea; 1950\n?+r > a b\na+? > b"
  second = "A M Al Jr.; 1950\nB F Bea; 1950\n?+R > A B\n?+B > A"
  expect outcome_of(first, second) == "a?A:ancestor b?B:ancestor"
}

test "two whose suffixes clash aren't a relative in common until the family says so" {
  // Births that are years apart need a husband in common, as well as a mother.
  first = "a F Ann; 1950\nh M Joe Sr.\n?+r > a\nh+a"
  second = "A F Ann; 1960\nH M Joe Jr.\n?+R > A\nH+A"
  expect outcome_of(first, second) == "a?A:birth"
  expect outcome_of(first, second, same: ["h=H"]) == "a=A h=H"
  expect outcome_of(first, second.replace("Jr.", "")) == "a=A h=H"
}
