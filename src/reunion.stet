// Joins two trees as the family asks, and holds all that the reports are made from.
import ./answers { AnswerFile, Answers, Line, LinkAnswer }
import ./dates { Span }
import ./evidence { Knowledge, Pair }
import ./generations
import ./households { Household }
import ./kinds { Kind }
import ./labels { describe }
import ./lookup { NamedPair, find_pair }
import ./matching { Undecided }
import ./pairing { Pairing }
import ./refused { Refused }
import ./relinking
import ./settled { Settled }
import ./trees { Side, Trees }
import ./verdict { Evidence }

pub data Request {
  guest: NamedPair,
  same: List<NamedPair> = [],
  different: List<NamedPair> = [],
  answers: AnswerFile? = none,
}

pub type Reunion {
  pub readonly trees: Trees,
  pub readonly guest: Size,
  pub readonly pairing: Pairing,  // It has the files' own links, by which people were matched.
  pub readonly descent: Pairing,  // It has the same matches, and the links as they're settled.
  pub readonly apart: Set<Pair>,
  pub readonly undecided: List<Undecided>,
  pub readonly has_answers_file: Bool,
  pub readonly settled: Settled,
  pub readonly households: List<Household>,
  pub readonly generations: List<Size?>,
}
  claim matching.has_links_of(@pairing, @trees) and matching.joins_across_files(@pairing, @trees)
  claim @descent.matches == @pairing.matches and @settled.has_links_in(@descent, @trees)
  claim generations.is_numbering(@descent, @guest, @generations)

pub fn Reunion.of(take trees: Trees, request: Request) -> Reunion {
  proved require trees.is_in_file_order()

  guest = find_pair(trees, request.guest)
  var known = [guest] + request.same.map(pair => find_pair(trees, pair))
  var apart = Set.of(request.different.map(pair => find_pair(trees, pair)))
  given = if request.answers is some(file) { answers.read(trees, file) } else { Answers {} }

  // The order of the known pairs decides that of the questions, which the lines' order mustn't.
  known.append(given.same.map(line => line.says).sorted())
  apart.extend(given.different.map(line => line.says))
  if known.first_where(pair => apart.has(pair)) is some(pair) {
    reason = "{describe_both(trees, pair)} are given as both the same and different"
    fail Refused { lines: [given.blame(lines_about(given.same + given.different, [pair]), reason)] }
  }

  outcome = matching.pair_up(trees, known, apart) catch e {
    numbers = lines_about(given.same, pairs_at_fault(trees, known, e))
    fail Refused { lines: [given.blame(numbers, explain(trees, e))] }
  }

  combined = households.combine(trees, outcome.pairing)
  settled = Settled.of(trees, outcome.pairing, combined, given)
  descent = settled.descent(trees, outcome.pairing) else {
    numbers = settled.lines_on_loops(trees, outcome.pairing, given)
    fail Refused { lines: [given.blame(numbers, "someone would be their own ancestor")] }
  }

  Reunion {
    guest: guest.0,
    households: relinking.as_settled(combined, settled),
    generations: generations.number(descent, guest.0),
    pairing: outcome.pairing,
    descent,
    has_answers_file: request.answers is not none,
    settled,
    undecided: outcome.undecided,
    apart,
    trees,
  }
}

pub fn Reunion.births(self, at: Size) -> List<Span> {
  if @settled.life_date(@pairing.identity(at), :birth) is some(date) {
    return [dates.parse(date) else panic("an answer's date was read")]
  }

  @pairing.records(at).flat_map(record => @trees.people[record].births)
}

pub fn Reunion.evidence(self, a: Size, b: Size) -> Evidence {
  Knowledge { trees: @trees, pairing: @pairing, apart: @apart }.evidence(a, b)
}

// Returns what each file that links these two people says the child is to the parent.
pub fn Reunion.stated_kinds(self, child: Size, parent: Size) -> List<Kind> {
  @pairing.records(child)
    .flat_map(record => @trees.people[record].parents)
    .filter(each => @pairing.identity(each.person) == @pairing.identity(parent))
    .map(each => each.kind)
}

pub fn Reunion.link_answer(self, child: Size, parent: Size) -> LinkAnswer? {
  @settled.link(@pairing.identity(child), @pairing.identity(parent))
}

pub fn Reunion.is_answered(self, child: Size, parent: Size) -> Bool {
  @link_answer(child, parent) is not none
}

// Returns what the child is to the parent in the combined tree, or none if the link is removed.
pub fn Reunion.kind(self, child: Size, parent: Size) -> Kind? {
  if @link_answer(child, parent) is some(answer) { return answer.kind() }
  match @stated_kinds(child, parent) {
    [only] => only
    [first, second] => first.reconciled_with(second)
    else => panic("one or both files link a child to each of their parents")
  }
}

fn describe_both(trees: Trees, pair: Pair) -> Text {
  "{describe(trees, pair.0)} and {describe(trees, pair.1)}"
}

fn lines_about(lines: [Line<Pair>], pairs: [Pair]) -> List<Int> {
  lines.filter(line => pairs.has(line.says)).map(line => line.number)
}

// Returns the known pairs that can't all be joined.
fn pairs_at_fault(trees: Trees, known: [Pair], error: matching.Error) -> List<Pair> {
  :impossible_match(pair, refusal) = error else return []
  match refusal {
    :same_file | :already_joined => known.filter(other => other.0 == pair.0 or other.1 == pair.1)
    :own_ancestor => {
      last = known.find(pair) else panic("only a known pair is refused")
      apart = matching.unjoined(trees) catch _ { panic("a file's own loop is found first") }
      apart.loops_among(known[..last + 1])
    }
  }
}

fn explain(trees: Trees, error: matching.Error) -> Text {
  match error {
    :loop_in_file(child, parent) => "{describe(trees, child)} is recorded as both a child and an ancestor of {describe(trees, parent)}, so that file needs correcting first"
    :impossible_match(pair, refusal) => {
      reason = match refusal {
        :own_ancestor => "someone would be their own ancestor"
        :same_file | :already_joined => "that would join two people from the same file"
      }

      "{describe_both(trees, pair)} can't be one person: {reason}"
    }
  }
}
