// Puts together what the command prints.
import printf
import ./chart
import ./questions { Question }
import ./reunion { Reunion }

pub fn write(reunion: Reunion, shows_branches: Bool = false) -> Text {
  asked = questions.ask(reunion)
  var warning = List<Text>()
  urgent = asked.count(question => question.may_change_count)
  if urgent > 0 {
    warning.push("{urgent.with_noun("question", "questions")} below could change these numbers.")
  }

  var lines = section("Chart", chart.draw(reunion))
  lines.append(section("Generations", chart.counts(reunion) + warning))
  if shows_branches {
    lines.append(section("Branches", chart.branches(reunion) + warning))
  }

  lines.append(section("Files", files(reunion)))
  lines.append(question_sections(asked, reunion.has_answers_file))

  // Names come from other people's files, and mustn't be able to control the terminal.
  lines.map(line => printf.replace_control_chars(line)).join("\n")
}

fn section(title: Str, body: [Text]) -> List<Text> {
  heading: List<Text> = [title, "-".repeat(title.size)]
  heading + body + [""]
}

fn question_sections(all: [Question], shows_answers: Bool) -> List<Text> {
  if all.is_empty() { return section("Questions", ["None."]) }
  var lines = List<Text>(), number = 0
  for (is_urgent, title) in [
    (true, "Questions that could change the count"),
    (false, "Other questions"),
  ] {
    var body = List<Text>()
    for question in all.filter(each => each.may_change_count == is_urgent) {
      number += 1
      label = "{number}. "
      if not body.is_empty() { body.push("") }
      for at, line in question.lines {
        body.push((if at == 0 { label } else { " ".repeat(label.size) }) + line)
      }

      if shows_answers {
        body.append(question.answers.map(answer => "{" ".repeat(label.size)}Answer: {answer}"))
      }
    }

    if not body.is_empty() { lines.append(section(title, body)) }
  }

  lines
}

fn files(reunion: Reunion) -> List<Text> {
  pairing = reunion.pairing
  joined = pairing.matches.count(other => pairing.is_joined(other)) / 2
  second_file_size = pairing.matches.size - pairing.first_file_size
  [
    "{reunion.trees.file_name(:first)} has {people(pairing.first_file_size)}, and {reunion.trees.file_name(:second)} has {people(second_file_size)}.",
    "With {joined.with_commas()} found in both, the combined tree has {people(pairing.matches.size - joined)}.",
  ]
}

fn people(count: Int) -> Text { count.with_noun("person", "people") }
