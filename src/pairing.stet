// Keeps track of which records are the same person, and of who descends from whom. Every merge goes
// through this module, which refuses any that would break the claims on Pairing.

// Numbers the people so that parents come before their children. Only the proofs need it.
spec data Order { ranks: List<Int> }

// People are numbered from 0, and the first file's come first.
pub type Pairing {
  pub readonly first_file_size: Size,

  // The other file's record of each person, or the person's own number if there's none.
  pub readonly matches: List<Size>,

  // Each record's parents by birth or adoption.
  pub readonly parents: List<List<Size>>,
  order: ProofOnly<Order>,
}
  claim @parents.size == @matches.size and @order.ranks.size == @matches.size
  claim every at, other in @matches {
    other < @matches.size
      and @matches[other] == at
      and (other == at or (at < @first_file_size) != (other < @first_file_size))
      and @order.ranks[other] == @order.ranks[at]
  }
  claim every at, parents in @parents {
    every parent in parents {
      parent < @matches.size and @order.ranks[parent] < @order.ranks[at]
    }
  }

pub type Refusal = same_file | already_joined | own_ancestor

pub fn Pairing.new(first_file_size: Size, size: Size) -> Pairing {
  claim result.first_file_size == first_file_size and result.matches.size == size
  claim every at in 0..size { result.matches[at] == at and result.parents[at].is_empty() }

  Pairing {
    first_file_size,
    matches: List.filled_by(size, at => Size(at)),
    parents: List.filled(size, List<Size>()),
    order: proof_only(Order { ranks: range_list(0, size) }),
  }
}

// Returns the same matches, ready for other links.
pub fn Pairing.without_parents(self) -> Pairing {
  claim result.matches == @matches and result.first_file_size == @first_file_size
  claim every parents in result.parents { parents.is_empty() }

  Pairing { ..self, parents: List.filled(@matches.size, List<Size>()) }
}

pub fn Pairing.is_joined(self, at: Size) -> Bool { @matches[at] != at }

// Returns the number that stands for a person in the combined tree, given either of their records.
pub fn Pairing.identity(self, at: Size) -> Size { min(at, @matches[at]) }

// Returns the person's one or two records, with the first file's first.
pub fn Pairing.records(self, at: Size) -> List<Size> {
  if @is_joined(at) { [@identity(at), max(at, @matches[at])] } else { [at] }
}

// Returns false, and changes nothing, if the child would become their own ancestor.
pub fn Pairing.add_parent(edit self, child: Size, parent: Size) -> Bool {
  require child < @matches.size and parent < @matches.size
  claim @matches == old @matches and @first_file_size == old @first_file_size
  claim @parents[child] == (old @parents)[child] + if result { [parent] } else { [] }
  claim every at in 0..@matches.size { at == child or @parents[at] == (old @parents)[at] }

  above = with_ancestors(@parents, @matches, [parent])
  if above.has(child) { return false }
  spec drop = (@order.ranks[parent] - @order.ranks[child]).abs() + 1
  @order = proof_only(Order { ranks: lowered(@order.ranks, above, drop) })
  @parents[child].push(parent)
  true
}

// Makes two records one person, or else changes nothing and says why.
pub fn Pairing.join(edit self, a: Size, b: Size) -> Refusal? {
  require a < @matches.size and b < @matches.size
  claim @parents == old @parents and @first_file_size == old @first_file_size
  claim if result is none { @matches[a] == b and a != b } else { @matches == old @matches }

  // Nobody else is joined, and no earlier match is undone.
  claim every at, other in old @matches {
    @matches[at] == other or (other == at and (at == a or at == b))
  }

  if (a < @first_file_size) == (b < @first_file_size) { return :same_file }
  if @matches[a] == b { return none }
  if @is_joined(a) or @is_joined(b) { return :already_joined }
  above = with_ancestors(@parents, @matches, @parents[a] + @parents[b])
  if above.has(a) or above.has(b) { return :own_ancestor }

  // Both take the earlier of their ranks, and their ancestors move back to stay ahead of it.
  spec earlier = min(@order.ranks[a], @order.ranks[b])
  spec ranks = lowered(@order.ranks, above, (@order.ranks[a] - @order.ranks[b]).abs())
  @order = proof_only(
    Order {
      ranks: range_list(0, ranks.size)
        .map(at => if at == a or at == b { earlier } else { ranks[at] }),
    }
  )
  @matches[a] = b
  @matches[b] = a
  none
}

// Returns those of these pairs who'd be their own ancestors if all of them were joined. No record
// may be in two pairs, or be joined already.
pub fn Pairing.loops_among(self, pairs: [(Size, Size)]) -> List<(Size, Size)> {
  var matches = copy @matches
  for (a, b) in pairs {
    matches[a] = b
    matches[b] = a
  }

  pairs.filter(((a, b)) => with_ancestors(@parents, matches, @parents[a] + @parents[b]).has(a))
}

// Returns true if one of two people descends from the other, by either file's links.
pub fn Pairing.are_in_one_line(self, a: Size, b: Size) -> Bool {
  with_ancestors(@parents, @matches, [a]).has(b) or with_ancestors(@parents, @matches, [b]).has(a)
}

spec fn lowered(ranks: [Int], people: Set<Size>, drop: Int) -> [Int] {
  claim result.size == ranks.size
  claim every at in 0..ranks.size {
    result[at] == if people.has(at) { ranks[at] - drop } else { ranks[at] }
  }

  range_list(0, ranks.size).map(at => if people.has(at) { ranks[at] - drop } else { ranks[at] })
}

// Returns both records of each of these people, and of all their ancestors in either file.
fn with_ancestors(parents: [List<Size>], matches: [Size], people: [Size]) -> Set<Size> {
  claim every at in people { result.has(at) }
  claim every at in result { has_next_steps(parents, matches, result, at) }

  var found = Set<Size>(), waiting = List<Size>()
  discover(edit found, edit waiting, people)
  while waiting.pop() is some(at) {
    invariant every each in people { found.has(each) }
    invariant every each in found {
      waiting.has(each) or has_next_steps(parents, matches, found, each)
    }

    discover(edit found, edit waiting, parents[at])
    discover(edit found, edit waiting, [matches[at]])
  }

  found
}

fn discover(edit found: Set<Size>, edit waiting: List<Size>, people: [Size]) {
  claim every at in people { found.has(at) }
  claim every at in old found { found.has(at) }
  claim every at in old waiting { waiting.has(at) }
  claim every at in found { (old found).has(at) or waiting.has(at) }

  for at in people {
    if not found.has(at) {
      found.add(at)
      waiting.push(at)
    }
  }
}

spec fn has_next_steps(parents: [List<Size>], matches: [Size], found: Set<Size>, at: Size) -> Bool {
  at < matches.size
    and at < parents.size
    and found.has(matches[at])
    and every parent in parents[at] { found.has(parent) }
}

pub spec fn Pairing.are_one_person(self, a: Size, b: Size) -> Bool {
  a < @matches.size and (a == b or @matches[a] == b)
}

// True if either record of `child` has either record of `parent` as a parent.
pub spec fn Pairing.is_parent(self, parent: Size, child: Size) -> Bool {
  child < @matches.size
    and parent < @matches.size
    and (@parents[child].has(parent)
      or @parents[child].has(@matches[parent])
      or @parents[@matches[child]].has(parent)
      or @parents[@matches[child]].has(@matches[parent]))
}

// A line that goes from a person to a parent, to a grandparent and so on never comes back to them.
pub proof fn nobody_is_their_own_ancestor(pairing: Pairing, line: [Size]) {
  require line.size >= 2
  require every at in 1..line.size { pairing.is_parent(line[at], line[at - 1]) }
  claim not pairing.are_one_person(line[0], line[line.size - 1])

  ranks_fall(pairing, line, line.size - 1)
}

proof fn ranks_fall(pairing: Pairing, line: [Size], end: Int) {
  require 1 <= end < line.size
  require every at in 1..line.size { pairing.is_parent(line[at], line[at - 1]) }
  claim pairing.order.ranks[line[end]] < pairing.order.ranks[line[0]]

  if end > 1 { ranks_fall(pairing, line, end - 1) }
}

// Two records of one file are never the same person, not even by way of a third record.
pub proof fn no_two_from_one_file(pairing: Pairing, a: Size, b: Size, third: Size) {
  require pairing.are_one_person(a, third) and pairing.are_one_person(third, b)
  require (a < pairing.first_file_size) == (b < pairing.first_file_size)
  claim a == b
}
