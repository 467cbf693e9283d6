// Reads the family's answers file, and finds the records that each line names.
import shlex
import ./dates
import ./evidence { Pair }
import ./kinds { Kind }
import ./lookup { NamedPair, find_pair }
import ./refused { Refused }
import ./trees { Event, Side, Trees }

pub data AnswerFile { name: Text, bytes: List<u8> }

// An answer, and the number of the line that has it.
pub data Line<T> { number: Int, says: T }

// What a line is about, by the records that it names.
pub type Topic =
  | name(Size)
  | life_date(Size, Event)
  | couple_date(Size, Size, Event)
  | link(child: Size, parent: Size)

// A link that's removed is left out of the chart and the combined tree, unlike one that a file
// calls disproven.
pub type LinkAnswer = kept(Kind) | removed

pub table link_answer(word: Str) -> LinkAnswer? {
  "birth"   => :kept(:birth)
  "adopted" => :kept(:adopted)
  "step"    => :kept(:step)
  "foster"  => :kept(:foster)
  "none"    => :removed
  else      => none
}

pub fn LinkAnswer.kind(self) -> Kind? {
  match self {
    :kept(kind) => kind
    :removed => none
  }
}

// The value is the rest of the line, with one space between its words.
pub data Statement { topic: Topic, value: Text }

pub data Answers {
  file_name: Text = "",
  same: List<Line<Pair>> = [],
  different: List<Line<Pair>> = [],
  statements: List<Line<Statement>> = [],
}

// The position of each record that has an id.
type Ids = Map<(Side, Text), Size>

// Puts the lines that are involved before the reason for a refusal. There may be none, if it's only
// about options.
pub fn Answers.blame(self, numbers: [Int], reason: Str) -> Text {
  if numbers.is_empty() { return reason }
  "{@file_name}: {numbers.sorted().map(number => "line {number}").join(" and ")}: {reason}"
}

// Fails with every line that can't be used.
pub fn read(trees: Trees, file: AnswerFile) -> Answers {
  var answers = Answers { file_name: file.name }, mistakes = List<Text>()
  var ids: Ids = Map()
  for at, person in trees.people {
    if not person.id.is_empty() { ids[(person.side, person.id)] = at }
  }

  bytes = file.bytes.replace("\r\n", "\n").replace("\r", "\n")
  for index, line in bytes.split('\n').list() {
    answers.add(trees, ids, index + 1, line) catch Refused(refused) {
      mistakes.push(answers.blame([index + 1], refused.lines[0]))
      mistakes.extend(refused.lines[1..])
    }
  }

  if not mistakes.is_empty() { fail Refused { lines: mistakes } }
  answers
}

fn mistake(take reason: Text) -> Refused { Refused { lines: [reason] } }

fn Answers.add(edit self, trees: Trees, ids: Ids, number: Int, bytes: [u8]) {
  line = (bytes.utf8() else fail mistake("it isn't UTF-8")).trim_prefix("\u{feff}").trim()
  if line.is_empty() or line.starts_with("#") { return }
  if operand_of("same", line) is some(operand) {
    @same.push(Line { number, says: read_pair(trees, ids, operand) })
  } else if operand_of("different", line) is some(operand) {
    @different.push(Line { number, says: read_pair(trees, ids, operand) })
  } else {
    @statements.push(Line { number, says: read_statement(trees, ids, line.words().list()) })
  }
}

// The line may have been pasted from a question or a command, with its dashes and quotes.
fn operand_of(option: Str, line: Str) -> Text? {
  rest = try line.trim_prefix("--").strip_prefix(option)
  separator = try rest.get(0)
  if not (separator.is_space() or (separator == '=' and line.starts_with("--"))) { return none }
  operand = rest[1..].trim()
  is_quoted = operand.starts_with("'") or operand.starts_with("\"")
  if is_quoted and shlex.split(operand) is some([word]) { word } else { operand }
}

fn read_pair(trees: Trees, ids: Ids, operand: Str) -> Pair {
  [first, second] =
    operand.split('=').list() else fail mistake("it needs a person from each file, as in I1=I27")
  named: NamedPair = (first.trim(), second.trim())

  // A file may have thousands of these lines, and `find_pair` searches everyone for each.
  if ids.get((:first, named.0)) is some(a) and ids.get((:second, named.1)) is some(b) {
    return (a, b)
  }

  find_pair(trees, named)
}

fn read_statement(trees: Trees, ids: Ids, words: [Str]) -> Statement {
  event = Event.all.first_where(each => each.verb == words[0])
  match (words, event) {
    (["name", who, _, ..], _) => {
      name = words[2..].join(" ")
      if name.replace("/", "").is_blank() { fail mistake("the name is missing") }
      Statement { topic: :name(read_person(trees, ids, who)), value: name }
    }
    ([_, who, _, ..], some(personal)) if personal is :birth | :death => Statement {
      topic: :life_date(read_person(trees, ids, who), personal),
      value: read_date(words[2..]),
    }
    ([_, a, b, _, ..], some(shared)) if shared is :marriage | :divorce => Statement {
      topic: :couple_date(read_person(trees, ids, a), read_person(trees, ids, b), shared),
      value: read_date(words[3..]),
    }
    (["child", child, "of", parent, kind], _) => {
      if link_answer(kind) is none {
        fail mistake("a link is birth, adopted, step, foster or none")
      }

      topic: Topic = :link(read_person(trees, ids, child), read_person(trees, ids, parent))
      Statement { topic, value: kind }
    }
    else => fail mistake("expected one of {forms}")
  }
}

const forms = "same A=B, different A=B, name PERSON NAME, born or died PERSON DATE, "
  + "married or divorced PERSON PERSON DATE, child PERSON of PERSON KIND"

fn read_person(trees: Trees, ids: Ids, word: Str) -> Size {
  (side, written): (Side, Str) = match word.cut(':') {
    ("1", some(rest)) => (:first, rest)
    ("2", some(rest)) => (:second, rest)
    else => fail mistake("expected a person such as 1:I3 or 2:P3, and not \"{word}\"")
  }

  id = written.trim_prefix("@").trim_suffix("@")
  ids.get((side, "{id}")) else fail mistake("nobody in {trees.file_name(side)} has the id \"{id}\"")
}

// Returns how a line names the first of these records that has an id which it could hold.
pub fn reference_to(trees: Trees, records: [Size]) -> Text? {
  person = trees.people[try records.first_where(at => is_one_word(trees.people[at].id))]
  "{Int(person.side) + 1}:{person.id}"
}

fn is_one_word(id: Str) -> Bool { id.words().first() == id }

fn read_date(words: [Str]) -> Text {
  date = words.join(" ")
  if dates.parse(date) is none { fail mistake("\"{date}\" can't be read as a date") }
  date
}
