// Spreads outward from the matches that the family knows, in rounds. Each round looks at the
// relatives of those who've been joined, and joins the pairs that have no close rival.
import ./evidence { Knowledge, Pair, suffixes_clash }
import ./pairing { Pairing, Refusal }
import ./trees { Parent, Relation, Trees }
import ./verdict { Doubt, Verdict }

// Two records that may be one person, and weren't joined.
pub data Undecided { pair: Pair, doubt: Doubt }

// `history` has the pairs in the order that they were joined.
pub data Outcome { pairing: Pairing, undecided: List<Undecided>, history: ProofOnly<History> }

pub spec data History { pairs: List<Pair> }

pub type Error =
  | loop_in_file(child: Size, parent: Size)
  | impossible_match(pair: Pair, refusal: Refusal)

// The Pairing has a place for each record, and exactly the files' links by birth and adoption.
pub spec fn has_links_of(pairing: Pairing, trees: Trees) -> Bool {
  pairing.matches.size == trees.people.size
    and every child, person in trees.people { pairing.parents[child] == forebears(person.parents) }
}

// A child whose kind isn't stated is taken to be one of the two.
pub spec fn forebears(parents: [Parent]) -> [Size] {
  parents
    .filter(parent => parent.kind is :birth | :adopted | :unstated)
    .map(parent => parent.person)
}

// No person has two records from one file.
pub spec fn joins_across_files(pairing: Pairing, trees: Trees) -> Bool {
  pairing.matches.size == trees.people.size
    and every a, b in pairing.matches { a == b or trees.people[a].side != trees.people[b].side }
}

// These pairs are joined, and no others are.
pub spec fn joins_exactly(pairing: Pairing, pairs: [Pair]) -> Bool {
  (every pair in pairs { pairing.matches.get(pair.0) == pair.1 and pair.0 != pair.1 })
    and every a, b in pairing.matches { a == b or pairs.has((a, b)) or pairs.has((b, a)) }
}

// Each pair was given by the family, or else follows from one that came before it.
pub spec fn spreads_from(known: [Pair], trees: Trees, pairs: [Pair]) -> Bool {
  every at, pair in pairs { known.has(pair) or follows_from(pairs[..at], trees, pair) }
}

// The two are the same kind of relative of one of the earlier pairs.
spec fn follows_from(earlier: [Pair], trees: Trees, pair: Pair) -> Bool {
  any through in earlier { is_lead(trees, through, pair) }
}

spec fn is_lead(trees: Trees, through: Pair, pair: Pair) -> Bool {
  any relation: Relation {
    trees.is_relative(pair.0, relation, through.0)
      and trees.is_relative(pair.1, relation, through.1)
  }
}

spec fn are_man_and_woman(trees: Trees, pair: Pair) -> Bool {
  trees.people.get(pair.0) is some(a)
    and trees.people.get(pair.1) is some(b)
    and a.sex != b.sex
    and a.sex is not :unknown
    and b.sex is not :unknown
}

// Each has a suffix, and none of one's is among the other's.
spec fn are_senior_and_junior(trees: Trees, pair: Pair) -> Bool {
  trees.people.get(pair.0) is some(a)
    and trees.people.get(pair.1) is some(b)
    and a.names.suffixes.size > 0
    and b.names.suffixes.size > 0
    and every suffix in a.names.suffixes { not b.names.suffixes.has(suffix) }
}

data Candidate { pair: Pair, verdict: Verdict, weight: Int }

// `known` are the pairs that the family says are one person, and `apart` those it says are two.
pub fn pair_up(trees: Trees, known: [Pair], apart: Set<Pair>) -> Outcome {
  proved require trees.is_in_file_order()
  claim if succeeds { has_links_of(result.pairing, trees) }
  claim if succeeds { joins_across_files(result.pairing, trees) }

  // A shared name alone never makes a match.
  claim if succeeds { joins_exactly(result.pairing, result.history.pairs) }
  claim if succeeds { spreads_from(known, trees, result.history.pairs) }

  // The family's answers are followed.
  claim if succeeds {
    every pair in known { result.pairing.matches[pair.0] == pair.1 }
  }

  claim if succeeds {
    every pair in result.history.pairs { known.has(pair) or not apart.has(pair) }
  }

  // Only the family can say that a brother in one file is a sister in the other.
  claim if succeeds {
    every pair in result.history.pairs { known.has(pair) or not are_man_and_woman(trees, pair) }
  }

  // Only the family can say that a Junior in one file is a Senior in the other.
  claim if succeeds {
    every pair in result.history.pairs { known.has(pair) or not are_senior_and_junior(trees, pair) }
  }

  var pairing = unjoined(trees)
  for done, pair in known {
    invariant joins_exactly(pairing, known[..done])

    if pairing.join(pair.0, pair.1) is some(refusal) { fail Error.impossible_match(pair, refusal) }
  }

  var leads = Set<Pair>(), held_back = Map<Pair, Doubt>(), newly_joined = copy known
  spec var history = known
  loop {
    invariant joins_exactly(pairing, history) and spreads_from(known, trees, history)
    invariant every pair in known { history.has(pair) }
    invariant every pair in newly_joined { history.has(pair) }
    invariant every pair in history { known.has(pair) or not apart.has(pair) }
    invariant every pair in history { known.has(pair) or not are_man_and_woman(trees, pair) }
    invariant every pair in history { known.has(pair) or not are_senior_and_junior(trees, pair) }
    invariant every pair in leads { follows_from(history, trees, pair) }

    for pair in newly_joined { add_leads(edit leads, trees, pairing, pair) }
    leads.retain(pair => is_open(pairing, pair) and not apart.has(pair))
    candidates = weigh(Knowledge { trees, pairing, apart }, leads, held_back)
    winners = clear_winners(candidates)
    if winners.is_empty() {
      return Outcome {
        undecided: candidates.map(each => undecided(trees, each)),
        pairing,
        history: proof_only(History { pairs: history }),
      }
    }

    hold_back(edit held_back, trees, pairing, winners)
    newly_joined = winners.filter(pair => not held_back.has(pair))
    join_winners(edit pairing, newly_joined, proof_only(History { pairs: history }))
    proof spreads_further(known, trees, history, newly_joined)
    prove every pair in leads { follows_from(history + newly_joined, trees, pair) }
    spec history = history + newly_joined
  }
}

// Notes the winners that can't be joined after all, and why.
fn hold_back(edit held_back: Map<Pair, Doubt>, trees: Trees, pairing: Pairing, winners: [Pair]) {
  claim every pair in winners {
    held_back.has(pair) or not are_senior_and_junior(trees, pair)
  }

  // Suffixes only count now, so that they neither break a tie nor hide another doubt.
  for pair in winners {
    if suffixes_clash(trees, pair) { held_back[pair] = :suffix }
  }

  // If two winners can't both be right, joining whichever came first would be a guess.
  for pair in pairing.loops_among(winners) { held_back[pair] = :ancestor }
}

fn join_winners(edit pairing: Pairing, winners: [Pair], history: ProofOnly<History>) {
  proved require joins_exactly(pairing, history.pairs)
  claim joins_exactly(pairing, history.pairs + winners)
  claim pairing.parents == old pairing.parents
    and pairing.first_file_size == old pairing.first_file_size

  for pair in winners {
    if pairing.join(pair.0, pair.1) is not none {
      panic("a winner has one free record from each file, and closes no loop")
    }
  }
}

proof fn spreads_further(known: [Pair], trees: Trees, pairs: [Pair], more: [Pair]) {
  require spreads_from(known, trees, pairs)
  require every pair in more { follows_from(pairs, trees, pair) }
  claim spreads_from(known, trees, pairs + more)
}

// Returns a Pairing that has each file's parents and children, and no matches.
pub fn unjoined(trees: Trees) -> Pairing {
  claim if succeeds { has_links_of(result, trees) }
  claim if succeeds { result.first_file_size == trees.first_file_size() }
  claim if succeeds {
    every at, other in result.matches { other == at }
  }

  var pairing = Pairing.new(trees.people.count(person => person.side is :first), trees.people.size)
  for child, person in trees.people {
    invariant pairing.parents.size == child or pairing.parents[child].is_empty()

    for done, parent in person.parents {
      invariant has_links_before(pairing, trees, child)
      invariant pairing.parents[child] == forebears(person.parents[..done])

      if parent.kind.is_descent and not pairing.add_parent(child, parent.person) {
        fail Error.loop_in_file(child, parent.person)
      }
    }
  }

  pairing
}

// The records before this one have their links, those after it have none, and nobody is joined.
spec fn has_links_before(pairing: Pairing, trees: Trees, child: Int) -> Bool {
  pairing.matches.size == trees.people.size and every at, person in trees.people {
    pairing.matches[at] == at
      and (at >= child or pairing.parents[at] == forebears(person.parents))
      and (at <= child or pairing.parents[at].is_empty())
  }
}

fn is_open(pairing: Pairing, pair: Pair) -> Bool {
  not pairing.is_joined(pair.0) and not pairing.is_joined(pair.1)
}

fn add_leads(edit leads: Set<Pair>, trees: Trees, pairing: Pairing, through: Pair) {
  claim every pair in leads { (old leads).has(pair) or is_lead(trees, through, pair) }

  for relation in Relation.all {
    others = trees.relatives(through.1, relation).filter(b => not pairing.is_joined(b))
    for a in trees.relatives(through.0, relation) {
      if pairing.is_joined(a) { continue }
      for b in others { leads.add((a, b)) }
    }
  }
}

// Leaves out the pairs that are plainly two people. `held_back` has earlier rounds' winners that
// couldn't be joined.
fn weigh(knowledge: Knowledge, leads: Set<Pair>, held_back: Map<Pair, Doubt>) -> List<Candidate> {
  claim every candidate in result { leads.has(candidate.pair) }
  claim every candidate in result {
    if candidate.verdict is :same { not are_man_and_woman(knowledge.trees, candidate.pair) }
  }

  leads.keys().filter_map(pair => {
    found = knowledge.evidence(pair.0, pair.1)
    judged: Verdict = if held_back.get(pair) is some(doubt) {
      :unsure(doubt)
    } else {
      verdict.judge(found)
    }

    if judged is :different { return none }
    Candidate { pair, verdict: judged, weight: verdict.weight(found) }
  })
}

// Returns the matches that clearly outweigh every other candidate for either of their two records.
// So a tie is never settled by the order of the files.
fn clear_winners(candidates: [Candidate]) -> List<Pair> {
  claim every pair in result {
    any each in candidates {
      each.pair == pair and each.verdict is :same and is_unrivaled(candidates, each)
    }
  }

  by_first = candidates.group_by(each => each.pair.0)
  by_second = candidates.group_by(each => each.pair.1)
  candidates
    .filter(each => {
      each.verdict is :same
        and stands_out(each, by_first[each.pair.0])
        and stands_out(each, by_second[each.pair.1])
    })
    .map(each => each.pair)
}

fn stands_out(candidate: Candidate, group: [Candidate]) -> Bool {
  group.all(rival => {
    rival.pair == candidate.pair or rival.weight <= candidate.weight - verdict.winning_margin
  })
}

// The margin is written out here, so that narrowing it breaks the claim.
spec fn is_unrivaled(candidates: [Candidate], winner: Candidate) -> Bool {
  every rival in candidates {
    if rival.pair != winner.pair
        and (rival.pair.0 == winner.pair.0 or rival.pair.1 == winner.pair.1) {
      rival.weight + 2 <= winner.weight
    }
  }
}

fn undecided(trees: Trees, candidate: Candidate) -> Undecided {
  doubt: Doubt = match candidate.verdict {
    :unsure(reason) => reason
    else => if suffixes_clash(trees, candidate.pair) { :suffix } else { :namesake }
  }

  Undecided { pair: candidate.pair, doubt }
}
