// Finds the records that the user names, in an option or in a `same` or `different` line.
import ./evidence { Pair }
import ./labels { describe }
import ./refused { Refused }
import ./trees { Side, Trees }

// Two people as the user names them, from the first file and the second.
pub type NamedPair = (Text, Text)

pub fn find_pair(trees: Trees, pair: NamedPair) -> Pair {
  (find_one(trees, :first, pair.0), find_one(trees, :second, pair.1))
}

fn find_one(trees: Trees, side: Side, query: Str) -> Size {
  found = look_up(trees, side, query)
  file = trees.file_name(side)
  match found {
    [at] => at
    [] => fail Refused { lines: ["nobody in {file} has the id or name \"{query}\""] }
    else => {
      reason = "\"{query}\" could be {found.size} people in {file}, so give one of their ids:"
      fail Refused { lines: [reason] + found.map(at => "  {describe(trees, at)}") }
    }
  }
}

// Returns the person who has this id, or else everyone who has this name.
pub fn look_up(trees: Trees, side: Side, query: Str) -> List<Size> {
  id = query.trim_prefix("@").trim_suffix("@")
  by_id = trees.people.find_where(person => person.side == side and person.id == id)
  if by_id is some(at) and not id.is_empty() { return [at] }

  var found = List<Size>()
  for at, person in trees.people {
    if person.side == side and person.names.answers_to(query) { found.push(at) }
  }

  found
}
