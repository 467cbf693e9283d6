// Finds the guest of honor's descendants, and counts each generation of them.
import ./pairing { Pairing }

// Returns each record's generation: 0 for the guest, 1 for her children, and none for anyone who
// doesn't descend from her. Someone who descends by two lines takes the shorter.
pub fn number(pairing: Pairing, guest: Size) -> List<Size?> {
  require guest < pairing.matches.size
  claim is_sound(pairing, guest, result)

  // No descendant is missed, or put further down than they need be.
  claim every child, parents in pairing.parents {
    every parent in parents { follows(result[child], result[parent]) }
  }

  var generations = List<Size?>.filled(pairing.matches.size, none), latest: Size = 0
  generations[guest] = 0
  generations[pairing.matches[guest]] = 0
  while generations.has(latest) {
    invariant is_sound(pairing, guest, generations)
    invariant every each in generations {
      if each is some(n) { n <= latest }
    }

    invariant every child, parents in pairing.parents {
      every parent in parents {
        generations[parent] == latest or follows(generations[child], generations[parent])
      }
    }

    generations = List.filled_by(generations.size, at => {
      if generations[at] is none and has_parent_in(pairing, generations, at, latest) {
        latest + 1
      } else {
        generations[at]
      }
    })

    latest += 1
  }

  generations
}

fn has_parent_in(pairing: Pairing, generations: [Size?], at: Size, generation: Size) -> Bool {
  pairing.parents[at].any(parent => generations[parent] == generation)
    or pairing.parents[pairing.matches[at]].any(parent => generations[parent] == generation)
}

// A person's two records agree, only the guest is in generation 0, and everyone in a later one has
// a parent in the one before.
spec fn is_sound(pairing: Pairing, guest: Size, generations: [Size?]) -> Bool {
  generations.size == pairing.matches.size and every at, generation in generations {
    generation == generations[pairing.matches[at]]
      and (generation == 0) == pairing.are_one_person(guest, at)
      and if generation is some(n) and n > 0 {
        (any parent in pairing.parents[at] { generations[parent] == n - 1 })
          or (any parent in pairing.parents[pairing.matches[at]] { generations[parent] == n - 1 })
      }
  }
}

spec fn follows(child: Size?, parent: Size?) -> Bool {
  if parent is some(above) { child is some(below) and below <= above + 1 } else { true }
}

// Counts the people in one generation. Someone who's in both files is counted by their first
// record.
pub fn count(pairing: Pairing, generations: [Size?], generation: Size) -> Int {
  require generations.size == pairing.matches.size
  claim result == range_list(0, generations.size)
    .count(at => generations[at] == generation and at <= pairing.matches[at])

  var total = 0
  for at, each in generations {
    if each == generation and pairing.identity(at) == at { total += 1 }
  }

  total
}
