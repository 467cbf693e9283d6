// Reads the family's answers file, and finds the records that each line names.
import shlex
import ./evidence { Pair }
import ./reunion { Refused, find_pair }
import ./trees { Trees }

pub data AnswerFile { name: Text, bytes: List<u8> }

// An answer, and the number of the line that has it.
pub data Line<T> { number: Int, says: T }

pub data Answers {
  file_name: Text = "",
  same: List<Line<Pair>> = [],
  different: List<Line<Pair>> = [],
}

// Puts the lines that are involved before the reason for a refusal. There may be none, if it's only
// about options.
pub fn Answers.blame(self, numbers: [Int], reason: Str) -> Text {
  if numbers.is_empty() { return reason }
  "{@file_name}: {numbers.sorted().map(number => "line {number}").join(" and ")}: {reason}"
}

// Fails with every line that can't be used.
pub fn read(trees: Trees, file: AnswerFile) -> Answers {
  var answers = Answers { file_name: file.name }, mistakes = List<Text>()
  bytes = file.bytes.replace("\r\n", "\n").replace("\r", "\n")
  for index, line in bytes.split('\n').list() {
    answers.add(trees, index + 1, line) catch Refused(refused) {
      mistakes.push(answers.blame([index + 1], refused.lines[0]))
      mistakes.extend(refused.lines[1..])
    }
  }

  if not mistakes.is_empty() { fail Refused { lines: mistakes } }
  answers
}

fn mistake(take reason: Text) -> Refused { Refused { lines: [reason] } }

fn Answers.add(edit self, trees: Trees, number: Int, bytes: [u8]) {
  line = (bytes.utf8() else fail mistake("it isn't UTF-8")).trim_prefix("\u{feff}").trim()
  if line.is_empty() or line.starts_with("#") { return }
  if operand_of("same", line) is some(operand) {
    @same.push(Line { number, says: read_pair(trees, operand) })
  } else if operand_of("different", line) is some(operand) {
    @different.push(Line { number, says: read_pair(trees, operand) })
  } else {
    fail mistake("expected same or different")
  }
}

// The line may have been pasted from a question or a command, with its dashes and quotes.
fn operand_of(option: Str, line: Str) -> Text? {
  rest = try line.trim_prefix("--").strip_prefix(option)
  separator = try rest.get(0)
  if not (separator.is_space() or (separator == '=' and line.starts_with("--"))) { return none }
  operand = rest[1..].trim()
  is_quoted = operand.starts_with("'") or operand.starts_with("\"")
  if is_quoted and shlex.split(operand) is some([word]) { word } else { operand }
}

fn read_pair(trees: Trees, operand: Str) -> Pair {
  [first, second] =
    operand.split('=').list() else fail mistake("it needs a person from each file, as in I1=I27")
  find_pair(trees, (first.trim(), second.trim()))
}
