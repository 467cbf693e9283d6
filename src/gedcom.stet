// Reads and writes the syntax of GEDCOM: numbered lines that nest into records. What the records
// mean is left to other modules, so a tag that this program doesn't know still passes through.

const max_level = 99  // GEDCOM's own limit.

// A line, and the lines that are nested under it.
pub data Node { tag: Text, value: Text = "", children: List<Node> = [] }

// A node at level 0. Its id has no @ signs, and is empty if nothing can point to the record.
pub data Record { id: Text, node: Node }

pub type Error =
  | unknown_encoding
  | no_header
  | no_trailer
  | bad_line(Int)
  | bad_level(Int)
  | repeated_id(line: Int, id: Text)
  | after_trailer(Int)

pub fn Error.message(self) -> Text {
  match self {
    :unknown_encoding => "its text can't be decoded, so export it again as UTF-8"
    :no_header => "it isn't a GEDCOM file, which begins with \"0 HEAD\""
    :no_trailer => "it doesn't end with \"0 TRLR\", so it may have been cut short"
    :bad_line(line) => "line {line}: expected a level from 0 to {max_level}, and then a tag"
    :bad_level(line) => "line {line}: the level is more than one deeper than the line above"
    :repeated_id(line, id) => "line {line}: an earlier record has the id {id} too"
    :after_trailer(line) => "line {line}: there's more after \"0 TRLR\""
  }
}

// Returns the id of the record that this line points to, if it points to one.
pub fn Node.target(self) -> Str? { id_in(@value.trim()) }

// Returns the value of the first line under this one that has the tag.
pub fn Node.value_of(self, tag: Str) -> Str? {
  (try @children.first_where(child => child.tag == tag)).value.trim()
}

// Returns true for a line about the record itself, such as when it was last edited.
pub fn is_bookkeeping(line: Node) -> Bool { line.tag is "CHAN" | "RIN" }

pub fn pointer(tag: Str, id: Str, take children: List<Node> = []) -> Node {
  Node { tag, value: "@{id}@", children }
}

fn id_in(word: Str) -> Str? {
  id = try (try word.strip_prefix("@")).strip_suffix("@")

  // @#DJULIAN@ names a calendar, and not a record.
  if id.is_empty() or id.has('@') or id.starts_with("#") { none } else { id }
}

data Line { level: Int, id: Text, node: Node }

fn parse_line(text: Str) -> Line? {
  (digits, after_level) = text.trim_start().cut(' ')
  level = try digits.to_int()
  if not 0 <= level <= max_level { return none }

  var rest = (try after_level).trim_start(), id = ""
  if level == 0 and rest.starts_with("@") {
    (word, after_id) = rest.cut(' ')
    id = try id_in(word)
    rest = (try after_id).trim_start()
  }

  (tag, value) = rest.cut(' ')
  if tag.is_empty() or not tag.bytes.all(b => b.is_letter() or b.is_digit() or b == '_') {
    return none
  }

  Line { level, id, node: Node { tag: tag.upper_ascii(), value: value else "" } }
}

// Returns the records between the header and the trailer.
pub fn read(bytes: [u8]) -> List<Record> {
  text = decode(bytes) else fail Error.unknown_encoding
  var records = List<Record>(), ids = Set<Text>()
  for index, raw in text.replace("\r\n", "\n").replace("\r", "\n").lines() {
    if raw.is_blank() { continue }
    parsed = parse_line(raw)
    if records.is_empty()
        and not (parsed is some(top) and top.level == 0 and top.node.tag == "HEAD") {
      fail Error.no_header
    }

    if is_finished(records) { fail Error.after_trailer(index + 1) }
    line = parsed else fail Error.bad_line(index + 1)
    if line.level == 0 {
      if ids.has(line.id) { fail Error.repeated_id(index + 1, line.id) }
      if not line.id.is_empty() { ids.add(line.id) }
      records.push(Record { id: line.id, node: line.node })
    } else if not records[records.size - 1].node.nest(line.node, line.level) {
      fail Error.bad_level(index + 1)
    }
  }

  if records.is_empty() { fail Error.no_header }
  if not is_finished(records) { fail Error.no_trailer }
  records.retain(record => record.node.tag != "HEAD" and record.node.tag != "TRLR")
  records
}

fn is_finished(records: [Record]) -> Bool {
  records.last() is some(last) and last.node.tag == "TRLR"
}

// Adds a node this many levels down, after all the others. Returns false if a level is skipped.
fn Node.nest(edit self, take node: Node, depth: Int) -> Bool {
  if depth == 1 {
    @children.push(node)
    return true
  }

  not @children.is_empty() and @children[@children.size - 1].nest(node, depth - 1)
}

// Writes the records, and a trailer. The first record should be the header.
pub fn write(records: [Record]) -> Text {
  var out = ""
  for record in records {
    out.add(if record.id.is_empty() { "0 " } else { "0 @{record.id}@ " })
    write_node(edit out, record.node, 0)
  }

  out + "0 TRLR\n"
}

fn write_node(edit out: Text, node: Node, level: Int) {
  out.add(if node.value.is_empty() { "{node.tag}\n" } else { "{node.tag} {node.value}\n" })
  for child in node.children {
    out.add("{level + 1} ")
    write_node(edit out, child, level + 1)
  }
}

// Reads UTF-8, UTF-16 that has a byte-order mark, or Windows-1252 that the header declares.
fn decode(bytes: [u8]) -> Text? {
  if bytes.be16(0) is some(mark) and (mark == 0xfffe or mark == 0xfeff) {
    var units = List<u16>()
    for at in 2..bytes.size by 2 {
      units.push(try if mark == 0xfeff { bytes.be16(at) } else { bytes.le16(at) })
    }

    return Text.from_utf16(units)
  }

  if bytes.utf8() is some(text) { return text.trim_prefix("\u{feff}") }
  if not bytes.contains("1 CHAR ANSI") { return none }
  var text = ""
  for byte in bytes {
    text.push_char(if 0x80 <= byte < 0xa0 { windows_1252[byte - 0x80] } else { Char(byte) })
  }

  text
}

// The characters from 0x80 to 0x9f, where Windows-1252 differs from Unicode.
const windows_1252: List<Char> =
  "€\u{81}‚ƒ„…†‡ˆ‰Š‹Œ\u{8d}Ž\u{8f}\u{90}‘’“”•–—˜™š›œ\u{9d}žŸ".char_list()
