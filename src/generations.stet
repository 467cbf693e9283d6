// Finds the guest of honor's descendants, and counts each generation of them.
import ./pairing { Pairing }

part proofs/generations

// Returns each record's generation: 0 for the guest, 1 for her children, and none for anyone who
// doesn't descend from her. Someone who descends by two lines takes the shorter.
pub fn number(pairing: Pairing, guest: Size) -> List<Size?> {
  require guest < pairing.matches.size
  claim is_numbering(pairing, guest, result)

  var generations = List<Size?>.filled(pairing.matches.size, none), latest: Size = 0
  generations[guest] = 0
  generations[pairing.matches[guest]] = 0
  while generations.has(latest) {
    invariant is_sound(pairing, guest, generations)
    invariant every each in generations {
      if each is some(n) { n <= latest }
    }

    invariant every child, parents in pairing.parents {
      every parent in parents {
        generations[parent] == latest or follows(generations[child], generations[parent])
      }
    }

    generations = List.filled_by(generations.size, at => {
      if generations[at] is none and has_parent_in(pairing, generations, at, latest) {
        latest + 1
      } else {
        generations[at]
      }
    })

    latest += 1
  }

  generations
}

fn has_parent_in(pairing: Pairing, generations: [Size?], at: Size, generation: Size) -> Bool {
  pairing.parents[at].any(parent => generations[parent] == generation)
    or pairing.parents[pairing.matches[at]].any(parent => generations[parent] == generation)
}

// It's sound, and no descendant is missed or put further down than they need be.
pub spec fn is_numbering(pairing: Pairing, guest: Size, generations: [Size?]) -> Bool {
  is_sound(pairing, guest, generations) and every child, parents in pairing.parents {
    every parent in parents { follows(generations[child], generations[parent]) }
  }
}

// A person's two records agree, only the guest is in generation 0, and everyone in a later one has
// a parent in the one before.
spec fn is_sound(pairing: Pairing, guest: Size, generations: [Size?]) -> Bool {
  generations.size == pairing.matches.size and every at, generation in generations {
    generation == generations[pairing.matches[at]]
      and (generation == 0) == pairing.are_one_person(guest, at)
      and if generation is some(n) and n > 0 {
        (any parent in pairing.parents[at] { generations[parent] == n - 1 })
          or (any parent in pairing.parents[pairing.matches[at]] { generations[parent] == n - 1 })
      }
  }
}

spec fn follows(child: Size?, parent: Size?) -> Bool {
  if parent is some(above) { child is some(below) and below <= above + 1 } else { true }
}

// True if a line of at most this many children leads from the guest to this record's person.
pub spec fn descends_within(pairing: Pairing, guest: Size, at: Size, steps: Int) -> Bool {
  decreases steps

  pairing.are_one_person(guest, at)
    or (steps > 0 and any parent in 0..pairing.matches.size {
      pairing.is_parent(parent, at) and descends_within(pairing, guest, parent, steps - 1)
    })
}

// Someone who's in both files is counted by their first record.
pub spec fn people_in_generation(pairing: Pairing, guest: Size, generation: Int) -> Int {
  range_list(0, pairing.matches.size).count(at => {
    at <= pairing.matches[at]
      and descends_within(pairing, guest, at, generation)
      and not descends_within(pairing, guest, at, generation - 1)
  })
}

pub spec fn descendants(pairing: Pairing, guest: Size) -> Int {
  range_list(0, pairing.matches.size).count(at => {
    at <= pairing.matches[at] and is_descendant(pairing, guest, at)
  })
}

pub spec fn is_descendant(pairing: Pairing, guest: Size, at: Size) -> Bool {
  not pairing.are_one_person(guest, at)
    and any steps: Size { descends_within(pairing, guest, at, steps) }
}

// Returns how many children the guest has, how many grandchildren, and so on to the last
// generation.
pub fn sizes(pairing: Pairing, guest: Size, generations: [Size?]) -> List<Int> {
  proved require is_numbering(pairing, guest, generations)
  claim every at, size in result {
    size > 0 and size == people_in_generation(pairing, guest, at + 1)
  }

  claim every later: Size {
    later <= result.size or people_in_generation(pairing, guest, later) == 0
  }

  claim result.sum() == descendants(pairing, guest)

  var found = List<Int>()
  loop {
    invariant found.sum() == numbered_between(pairing, generations, 1, found.size)

    size = count(pairing, generations, found.size + 1)
    if size == 0 {
      proof all_are_counted(pairing, guest, generations, found.size)
      return found
    }

    proof one_more_generation(pairing, guest, generations, found.size)
    found.push(size)
  }
}

// Counts the people in one generation. Someone who's in both files is counted by their first
// record.
fn count(pairing: Pairing, generations: [Size?], generation: Size) -> Int {
  require generations.size == pairing.matches.size
  claim result == range_list(0, generations.size)
    .count(at => generations[at] == generation and at <= pairing.matches[at])

  var total = 0
  for at, each in generations {
    if each == generation and pairing.identity(at) == at { total += 1 }
  }

  total
}
