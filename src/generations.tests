// Makes a Pairing of two files of four people each, from (child, parent) links.
fn pairing_of(links: [(Size, Size)], matches: [(Size, Size)]) -> Pairing {
  var pairing = Pairing.new(4, 8)
  for (child, parent) in links { expect pairing.add_parent(child, parent) }
  for (a, b) in matches { expect pairing.join(a, b) is none }
  pairing
}

fn counts(pairing: Pairing) -> List<Int> {
  generations = number(pairing, 0)
  List.filled_by(4, generation => count(pairing, generations, generation))
}

test "a child who's in both files is counted once, and their children from either are found" {
  pairing = pairing_of([(1, 0), (5, 4), (2, 1), (6, 5)], [(0, 4), (1, 5)])
  expect number(pairing, 0) == [0, 1, 2, none, 0, 1, 2, none]
  expect counts(pairing) == [1, 1, 2, 0]
}

test "a child of two descendants is counted once" {
  expect counts(pairing_of([(1, 0), (2, 0), (3, 1), (3, 2)], [])) == [1, 2, 1, 0]
}

test "a grandchild whom the guest adopted is counted once, as her child" {
  expect counts(pairing_of([(1, 0), (2, 1), (6, 4)], [(0, 4), (2, 6)])) == [1, 2, 0, 0]
}

test "the guest's parents and siblings aren't counted" {
  expect counts(pairing_of([(0, 1), (2, 1)], [])) == [1, 0, 0, 0]
}
