// Puts together what the command prints.
import printf
import ./chart
import ./reunion { Reunion }

pub fn write(reunion: Reunion) -> Text {
  var lines = section("Chart", chart.draw(reunion))
  lines.append(section("Generations", chart.counts(reunion)))
  lines.append(section("Files", files(reunion)))

  // Names come from other people's files, and mustn't be able to control the terminal.
  lines.map(line => printf.replace_control_chars(line)).join("\n")
}

fn section(title: Str, body: [Text]) -> List<Text> {
  heading: List<Text> = [title, "-".repeat(title.size)]
  heading + body + [""]
}

fn files(reunion: Reunion) -> List<Text> {
  pairing = reunion.pairing
  joined = pairing.matches.count(other => pairing.is_joined(other)) / 2
  second_file_size = pairing.matches.size - pairing.first_file_size
  [
    "{reunion.trees.file_name(:first)} has {people(pairing.first_file_size)}, and {reunion.trees.file_name(:second)} has {people(second_file_size)}.",
    "With {joined.with_commas()} found in both, the combined tree has {people(pairing.matches.size - joined)}.",
  ]
}

fn people(count: Int) -> Text { count.with_noun("person", "people") }
