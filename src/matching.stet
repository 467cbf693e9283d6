// Spreads outward from the matches that the family knows, in rounds. Each round looks at the
// relatives of those who've been joined, and joins the pairs that have no close rival.
import ./evidence { Knowledge, Pair }
import ./pairing { Pairing, Refusal }
import ./trees { Parent, Relation, Trees }
import ./verdict { Doubt, Verdict }

// Two records that may be one person, and weren't joined.
pub data Undecided { pair: Pair, doubt: Doubt }

pub data Outcome { pairing: Pairing, undecided: List<Undecided> }

pub type Error =
  | loop_in_file(child: Size, parent: Size)
  | impossible_match(pair: Pair, refusal: Refusal)

// The Pairing has a place for each record, and exactly the files' links by birth and adoption.
pub spec fn has_links_of(pairing: Pairing, trees: Trees) -> Bool {
  pairing.matches.size == trees.people.size
    and every child, person in trees.people { pairing.parents[child] == forebears(person.parents) }
}

// A child whose kind isn't stated is taken to be one of the two.
pub spec fn forebears(parents: [Parent]) -> [Size] {
  parents
    .filter(parent => parent.kind is :birth | :adopted | :unstated)
    .map(parent => parent.person)
}

// No person has two records from one file.
pub spec fn joins_across_files(pairing: Pairing, trees: Trees) -> Bool {
  pairing.matches.size == trees.people.size
    and every a, b in pairing.matches { a == b or trees.people[a].side != trees.people[b].side }
}

data Candidate { pair: Pair, verdict: Verdict, weight: Int }

// `known` are the pairs that the family says are one person, and `apart` those it says are two.
pub fn pair_up(trees: Trees, known: [Pair], apart: Set<Pair>) -> Outcome {
  proved require trees.is_in_file_order()
  claim if succeeds { has_links_of(result.pairing, trees) }
  claim if succeeds { joins_across_files(result.pairing, trees) }

  var pairing = unjoined(trees)
  for pair in known {
    if pairing.join(pair.0, pair.1) is some(refusal) { fail Error.impossible_match(pair, refusal) }
  }

  var leads = Set<Pair>(), circular = Set<Pair>(), newly_joined = copy known
  loop {
    for pair in newly_joined { add_leads(edit leads, trees, pairing, pair) }
    leads.retain(pair => is_open(pairing, pair) and not apart.has(pair))
    candidates = weigh(Knowledge { trees, pairing, apart }, leads, circular)
    winners = clear_winners(candidates)
    if winners.is_empty() {
      return Outcome { undecided: candidates.map(undecided), pairing }
    }

    // If two winners can't both be right, joining whichever came first would be a guess.
    circular.extend(pairing.loops_among(winners))
    newly_joined = winners.filter(pair => not circular.has(pair))
    for pair in newly_joined {
      if pairing.join(pair.0, pair.1) is not none {
        panic("a winner has one free record from each file, and closes no loop")
      }
    }
  }
}

// Returns a Pairing that has each file's parents and children, and no matches.
fn unjoined(trees: Trees) -> Pairing {
  claim if succeeds { has_links_of(result, trees) }
  claim if succeeds { result.first_file_size == trees.first_file_size() }
  claim if succeeds {
    every at, other in result.matches { other == at }
  }

  var pairing = Pairing.new(trees.people.count(person => person.side is :first), trees.people.size)
  for child, person in trees.people {
    invariant has_links_before(pairing, trees, child)
    invariant pairing.parents.size == child or pairing.parents[child].is_empty()

    for done, parent in person.parents {
      invariant has_links_before(pairing, trees, child)
      invariant pairing.parents[child] == forebears(person.parents[..done])

      if parent.kind.is_descent and not pairing.add_parent(child, parent.person) {
        fail Error.loop_in_file(child, parent.person)
      }
    }
  }

  pairing
}

// The records before this one have their links, those after it have none, and nobody is joined.
spec fn has_links_before(pairing: Pairing, trees: Trees, child: Int) -> Bool {
  pairing.matches.size == trees.people.size and every at, person in trees.people {
    pairing.matches[at] == at
      and (at >= child or pairing.parents[at] == forebears(person.parents))
      and (at <= child or pairing.parents[at].is_empty())
  }
}

fn is_open(pairing: Pairing, pair: Pair) -> Bool {
  not pairing.is_joined(pair.0) and not pairing.is_joined(pair.1)
}

fn add_leads(edit leads: Set<Pair>, trees: Trees, pairing: Pairing, through: Pair) {
  for relation in Relation.all {
    others = trees.relatives(through.1, relation).filter(b => not pairing.is_joined(b))
    for a in trees.relatives(through.0, relation) {
      if pairing.is_joined(a) { continue }
      for b in others { leads.add((a, b)) }
    }
  }
}

// Leaves out the pairs that are plainly two people. `circular` are those that would close a loop.
fn weigh(knowledge: Knowledge, leads: Set<Pair>, circular: Set<Pair>) -> List<Candidate> {
  leads.keys().filter_map(pair => {
    found = knowledge.evidence(pair.0, pair.1)
    judged: Verdict = if circular.has(pair) { :unsure(:ancestor) } else { verdict.judge(found) }
    if judged is :different { return none }
    Candidate { pair, verdict: judged, weight: verdict.weight(found) }
  })
}

// Returns the matches that clearly outweigh every other candidate for either of their two records.
// So a tie is never settled by the order of the files.
fn clear_winners(candidates: [Candidate]) -> List<Pair> {
  var weights = Map<Size, List<Int>>()
  for candidate in candidates {
    for at in [candidate.pair.0, candidate.pair.1] {
      weights.get_or_insert(at, []).push(candidate.weight)
    }
  }

  candidates
    .filter(candidate => {
      candidate.verdict is :same and [candidate.pair.0, candidate.pair.1].all(at => {
        weights[at].count(weight => weight > candidate.weight - verdict.winning_margin) == 1
      })
    })
    .map(candidate => candidate.pair)
}

fn undecided(candidate: Candidate) -> Undecided {
  doubt: Doubt = if candidate.verdict is :unsure(reason) { reason } else { :namesake }
  Undecided { pair: candidate.pair, doubt }
}
