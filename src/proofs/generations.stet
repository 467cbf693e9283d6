// Shows that the numbers which `number` gives are the lengths of the shortest lines of descent, and
// that adding up the generations counts every descendant.
part of generations

spec fn numbered_between(pairing: Pairing, generations: [Size?], first: Int, last: Int) -> Int {
  range_list(0, pairing.matches.size).count(at => {
    at <= pairing.matches[at] and generations.get(at) is some(some(n)) and first <= n <= last
  })
}

proof fn numbers_are_shortest_lines(
  pairing: Pairing,
  guest: Size,
  generations: [Size?],
  steps: Int,
) {
  require is_numbering(pairing, guest, generations) and steps >= 0
  claim every at, generation in generations {
    descends_within(pairing, guest, at, steps) == (generation is some(n) and n <= steps)
  }

  if steps > 0 {
    numbers_are_shortest_lines(pairing, guest, generations, steps - 1)
  }
}

proof fn one_more_generation(pairing: Pairing, guest: Size, generations: [Size?], done: Size) {
  require is_numbering(pairing, guest, generations)

  spec next = range_list(0, generations.size)
    .count(at => generations[at] is some(n) and n == done + 1 and at <= pairing.matches[at])
  claim next == people_in_generation(pairing, guest, done + 1)
  claim numbered_between(pairing, generations, 1, done + 1)
    == numbered_between(pairing, generations, 1, done) + next

  numbers_are_shortest_lines(pairing, guest, generations, done)
  numbers_are_shortest_lines(pairing, guest, generations, done + 1)
}

// After an empty generation, there are no more.
proof fn has_no_gap(pairing: Pairing, guest: Size, generations: [Size?], empty: Int, later: Int) {
  require is_numbering(pairing, guest, generations) and 0 <= empty <= later
  require every generation in generations { not (generation is some(n) and n == empty) }
  claim every generation in generations { not (generation is some(n) and n == later) }

  if later > empty { has_no_gap(pairing, guest, generations, empty, later - 1) }
}

proof fn all_are_counted(pairing: Pairing, guest: Size, generations: [Size?], last: Size) {
  require is_numbering(pairing, guest, generations)
  require every at, generation in generations {
    not (generation is some(n) and n == last + 1 and at <= pairing.matches[at])
  }

  claim numbered_between(pairing, generations, 1, last) == descendants(pairing, guest)
  claim every later: Size {
    later <= last or people_in_generation(pairing, guest, later) == 0
  }

  prove every generation in generations { not (generation is some(n) and n > last) } by {
    if generation is some(n) and n > last { has_no_gap(pairing, guest, generations, last + 1, n) }
  }

  prove every steps: Size {
    every at, generation in generations {
      descends_within(pairing, guest, at, steps) == (generation is some(n) and n <= steps)
    }
  } by {
    numbers_are_shortest_lines(pairing, guest, generations, steps)
  }
}
