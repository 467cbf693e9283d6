// A short way for tests to write family trees, join them and read the result back.
import ./answers { AnswerFile }
import ./export
import ./gedcom
import ./reading { read_trees }
import ./reunion { Request, Reunion }
import ./trees { Trees }

// Turns a sketch into GEDCOM. A person is a line such as `tom M Tom /Hale/; 1950; 2011`, with an
// id, a sex, a name and perhaps dates of birth and death. A family is a line such as
// `rose+walt > tom ann:adopted jo:birth/step; 1948`, where `?` is an unknown partner, the two words
// for jo are about the two partners, and the date is the marriage's. A family's id is F and the
// number of its line, from 0. A | starts a new line of GEDCOM, as in `Tom /Hale/|2 NICK Bud`.
pub fn gedcom_of(sketch: Str) -> Text {
  var out = "0 HEAD\n"
  for number, line in sketch.lines() {
    if line.is_blank() { continue }
    fields = line.split(';').map(field => field.trim())
    words = fields[0].words().list()
    if words[0].has('+') {
      out.add("0 @F{number}@ FAM\n")
      for at, partner in words[0].split('+').list() {
        if partner != "?" {
          out.add("1 {if at == 0 { "HUSB" } else { "WIFE" }} @{partner}@\n")
        }
      }

      for child in words[min(2, words.size)..] {
        (id, kinds) = child.cut(':')
        out.add("1 CHIL @{id}@\n")
        (first, second) = (kinds else continue).cut('/')
        out.add("2 _FREL {first}\n2 _MREL {second else first}\n")
      }

      out.add(event("MARR", fields.get(1) else ""))
    } else {
      out.add("0 @{words[0]}@ INDI\n1 NAME {words[2..].join(" ")}\n1 SEX {words[1]}\n")
      out.add(event("BIRT", fields.get(1) else "") + event("DEAT", fields.get(2) else ""))
    }
  }

  out.replace("|", "\n") + "0 TRLR\n"
}

fn event(tag: Str, date: Str) -> Text {
  if date.is_empty() { "" } else { "1 {tag}\n2 DATE {date}\n" }
}

// What a file or an answer may call a link.
pub type LinkWord = birth | adopted | step | foster

// Returns a line such as `2 PEDI step`, or nothing if there's no word.
pub fn detail(tag: Str, word: LinkWord?) -> Text {
  if word is some(kind) { "2 {tag} {kind.name}\n" } else { "" }
}

pub fn trees_from_gedcom(first: Str, second: Str) -> Trees {
  read_trees(["a.ged", "b.ged"], gedcom.read(first), gedcom.read(second))
}

pub fn trees_of(first: Str, second: Str = "") -> Trees {
  trees_from_gedcom(gedcom_of(first), gedcom_of(second))
}

// Tests write the first file's ids in lower case and the second's in capitals.
pub fn position(trees: Trees, id: Str) -> Size {
  trees.people.find_where(person => person.id == id) else panic("the sketch has that id")
}

// Joins two trees whose guest is r and R, with this answers file.
pub fn answered(trees: Trees, answers: Str) -> Reunion {
  file = AnswerFile { name: "ans", bytes: copy answers.bytes }
  Reunion.of(trees, Request { guest: ("r", "R"), answers: file })
}

// Reads the combined tree as the first file of another run, whose second file is this sketch.
pub fn read_back(reunion: Reunion, second: Str = "") -> Trees {
  trees_from_gedcom(export.write(reunion), gedcom_of(second))
}

// Returns the reason why the answers are refused, which is empty if they aren't.
pub fn refusal_of(trees: Trees, answers: Str) -> Text {
  _ = answered(trees, answers) catch refused { return refused.lines.join("\n") }
  ""
}

// Returns the numbers of the lines that a refusal names.
pub fn blamed(trees: Trees, answers: Str) -> List<Int> {
  refusal = refusal_of(trees, answers)
  refusal.split_text("line ").filter_map(rest => rest.cut(':').0.cut(' ').0.to_int()).sorted()
}
