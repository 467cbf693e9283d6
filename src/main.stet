// cousins FIRST SECOND --guest A=B --out FILE [--same A=B]... [--different A=B]...
//   [--answers FILE] [--branches]
//
// This is the only module that touches files or the terminal.
import cli
import io
import printf
import ./answers { AnswerFile }
import ./export
import ./gedcom { Record }
import ./lookup { NamedPair }
import ./reading { read_trees }
import ./refused { Refused }
import ./report
import ./reunion { Request, Reunion }

// Joins two family trees in GEDCOM files. A=B names a person in FIRST and one in SECOND, each by
// id or by name.
data Options {
  first: cli.File,
  second: cli.File,
  guest: PairText,            // the guest of honor, whose descendants are counted
  out: cli.File,              // where to write the combined tree
  same: List<PairText>,       // two records that are known to be one person
  different: List<PairText>,  // two records that are known to be two people
  answers: cli.File?,         // the family's answers, one on each line
  branches: Bool,             // also count the branch of each of the guest's children
}

Options is cli.Cli {
  first as "FIRST",
  second as "SECOND",
  guest as "--guest A=B",
  out as "-o --out FILE",
  same as "--same A=B",
  different as "--different A=B",
  answers as "--answers FILE"
}

type PairText = Text where it.count("=") == 1, "needs a person from each file, as in I1=I27"

// The cousins' own files and the answers file are never changed: only --out is written, and only
// once it's known to be none of them.
claim before io.save_or_print(path, _) {
  any cli.read<Options>(_, _, _, _, _) returned options {
    path == options.out.path()
      and io.is_same_file(options.out.path(), options.first.path()) returned false
      and io.is_same_file(options.out.path(), options.second.path()) returned false
      and if options.answers is some(file) {
        io.is_same_file(options.out.path(), file.path()) returned false
      }
  }
}

claim never uses files except [io.read, io.is_same_file, io.save_or_print]

table Trouble | exit_code: u8 {
  bad_tree    | 1
  bad_usage   | 2
  lost_output | 3
}

data Failure { trouble: Trouble, lines: List<Text> }

fn stop(trouble: Trouble, take message: Text) -> Failure { Failure { trouble, lines: [message] } }

fn split_pair(text: PairText) -> NamedPair {
  (first, second) = text.cut('=')
  (first.trim(), (second else panic("a PairText has an equals sign")).trim())
}

fn read_bytes(file: cli.File) -> List<u8> {
  io.read(file.path()) catch e { fail stop(:bad_usage, "{e.unquoted()}") }
}

fn read_tree(file: cli.File) -> List<Record> {
  bytes = read_bytes(file)
  gedcom.read(bytes) catch e { fail stop(:bad_tree, "{file.text()}: {e.message()}") }
}

fn without_folders(path: Str) -> Str { path.cut_last('/').1 else path }

// Dates cite the files by these names, which leave out the folders unless those tell them apart.
fn source_names(first: Str, second: Str) -> [Text; 2] {
  short = [first, second].map(path => without_folders(path))
  names = if short[0] == short[1] { [first, second] } else { [short[0], short[1]] }
  [printf.replace_control_chars(names[0]), printf.replace_control_chars(names[1])]
}

fn answers_name(path: Str, tree_names: [Text]) -> Text {
  short = printf.replace_control_chars(without_folders(path))
  if tree_names.has(short) { printf.replace_control_chars(path) } else { short }
}

fn is_same_file(a: cli.File, b: cli.File) -> Bool {
  io.is_same_file(a.path(), b.path()) catch e { fail stop(:bad_usage, "{e.unquoted()}") }
}

fn run(options: Options) {
  // An option keeps only its last value, so the first file's answers would be quietly ignored.
  if Env.args().count(arg => arg == "--answers" or arg.starts_with("--answers=")) > 1 {
    fail stop(:bad_usage, "--answers can only be given once")
  }

  if is_same_file(options.first, options.second) {
    fail stop(:bad_usage, "FIRST and SECOND are the same file")
  }

  if is_same_file(options.out, options.first) or is_same_file(options.out, options.second) {
    fail stop(:bad_usage, "--out would overwrite one of the two trees")
  }

  if options.answers is some(file) and is_same_file(options.out, file) {
    fail stop(:bad_usage, "--out would overwrite the answers file")
  }

  names = source_names(options.first.text(), options.second.text())
  answers = options.answers.map(file => AnswerFile {
    name: answers_name(file.text(), names),
    bytes: read_bytes(file),
  })

  trees = read_trees(names, read_tree(options.first), read_tree(options.second))
  request = Request {
    guest: split_pair(options.guest),
    same: options.same.map(text => split_pair(text)),
    different: options.different.map(text => split_pair(text)),
    answers,
  }

  joined = Reunion.of(trees, request) catch Refused(refused) {
    fail Failure { trouble: :bad_tree, lines: refused.lines }
  }

  combined = export.write(joined)
  io.save_or_print(options.out.path(), add => add(combined)) catch e {
    fail stop(:lost_output, "can't write the combined tree: {e.unquoted()}")
  }

  io.with_stdout(add => add(report.write(joined, shows_branches: options.branches))) catch e {
    fail stop(:lost_output, "the report is incomplete: {e.unquoted()}")
  }
}

fn main() -> u8 {
  options = cli.read<Options>("cousins") catch e { return cli.report(e) }
  run(options) catch failure {
    lines = failure.lines.map(line => printf.replace_control_chars(line))
    io.print_error("cousins: {lines.join("\n")}")
    return failure.trouble.exit_code
  }

  0
}
