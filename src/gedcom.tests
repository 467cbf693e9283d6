const sample = """
  0 HEAD
  0 @I1@ INDI
  1 NAME Zoë /Šimek/
  1 BIRT
  2 DATE 1950
  2 NOTE Born at
  3 CONC  home
  1 FAMS @F1@
  0 TRLR

  """

fn rewritten(bytes: [u8]) -> Text {
  write([Record { id: "", node: Node { tag: "HEAD" } }] + read(bytes))
}

test "lines nest by their levels" {
  [person] = read(sample) else panic("the sample has one record")
  expect person.id == "I1" and person.node.children.size == 3
  expect person.node.children[1].value_of("DATE") == "1950"
  expect person.node.children[2].target() == "F1"
}

test "a file is written as it was read, whatever its line endings and indents" {
  expect rewritten(sample.replace("\n", each("\n", "\r\n", "\r", "\n\n  "))) == sample
}

test "a byte-order mark is skipped" { expect rewritten("\u{feff}{sample}") == sample }

test "UTF-16 is read in both byte orders" {
  is_big_endian = each(true, false)
  var bytes = List<u8>()
  for c in "\u{feff}{sample}".chars {
    if is_big_endian { bytes.put_be16(u16(Int(c))) } else { bytes.put_le16(u16(Int(c))) }
  }

  expect rewritten(bytes) == sample
  expect read(bytes[..bytes.size - 1]) fails :unknown_encoding
}

test "Windows-1252 is read only if the header declares it" {
  name: List<u8> = [0x8a, 0xeb, 0x9f]
  body = concat(["0 @N1@ NOTE ", name, "\n0 TRLR\n"])
  expect read(concat(["0 HEAD\n1 CHAR ANSI\n", body]))[0].node.value == "ŠëŸ"
  expect read(concat(["0 HEAD\n1 CHAR ANSEL\n", body])) fails :unknown_encoding
}

test "a damaged file is refused, with the line" {
  expect read("") fails :no_header
  expect read("name,born\n") fails :no_header
  expect read("0 HEAD\n0 @I1@ INDI\n") fails :no_trailer
  expect read("0 HEAD\nhello\n0 TRLR") fails :bad_line(2)
  expect read("0 HEAD\n100 NOTE\n0 TRLR") fails :bad_line(2)
  expect read("0 HEAD\n2 DATE 1950\n0 TRLR") fails :bad_level(2)
  expect read("0 HEAD\n0 @I1@ INDI\n0 @I1@ FAM\n0 TRLR") fails :repeated_id(3, "I1")
  expect read("0 HEAD\n0 TRLR\n0 @I1@ INDI") fails :after_trailer(3)
}

expect Node { tag: "DATE", value: "@#DJULIAN@" }.target() is none
expect Node { tag: "NOTE", value: "@a@ and @b@" }.target() is none
