// Compares names, allowing for nicknames, married names, accents and small changes of spelling.
import text_search
import unicode
import ./gedcom { Node }

// From the strongest sign that two given names are one person's to the strongest that they aren't.
// A name is similar if it's the other's middle name, initial or beginning, or is one letter off.
pub type Likeness = same | nickname | similar | unknown | different

pub fn Likeness.is_positive(self) -> Bool { self is :same | :nickname }

// A nickname is in quotes, or on a NICK or _AKA line. An aside is a word in parentheses. It may be
// a nickname, but also a maiden name or a remark.
type Origin = formal | nickname | aside

// One word in quotes or parentheses has the middle names of the name that it's written in.
data GivenName { first: Text, middle: List<Text>, origin: Origin }

pub type Suffix = senior | junior | third | fourth

table suffix_of(word: Str) -> Suffix? {
  "sr"         => :senior
  "jr" or "ii" => :junior
  "iii"        => :third
  "iv"         => :fourth
  else         => none
}

// All the names that one record gives a person, in lower case and without accents.
pub type Names {
  given: List<GivenName> = [],
  asides: List<Text> = [],
  pub readonly surnames: List<Text> = [],
  surname_particles: List<Text> = [],
  pub readonly suffixes: List<Suffix> = [],
}

// Words that stand in for a name or go with one, and so say nothing about who someone is.
const fillers: Set<Text> = Set.of(
  """
    unknown unk unnamed nn fnu lnu living private baby infant stillborn girl daughter wife
    mr mrs ms miss dr rev aunt uncle grandma grandpa nee
    """.words()
    .map(word => "{word}")
)

// Words that describe someone where their given name should be. Some of them are real surnames.
const descriptions: Set<Text> = Set.of(
  "boy son child husband twin male female spouse first second third little big".words()
    .map(word => "{word}")
)

const relatives: Set<Text> = Set.of(
  "son daughter child grandson father mother brother sister twin husband wife widow spouse".words()
    .map(word => "{word}")
)

// Particles are small words that go before a name, and that many names share. README.md lists them.
// A query may have one of these though the record doesn't.
const optional_particles: Set<Text> =
  Set.of("da de del der di la le mac mc van von".words().map(word => "{word}"))

// A record has to have these if a query does, since one such as Al may be the name that it seeks.
const required_particles: Set<Text> = Set.of(
  """
    al ap ben bin bint dal dalla das degli dei dela della delle dello dem den des do dos du el het
    ibn las les lo los saint sainte san santa st ste ten ter vande vanden vander vom zu zum zur
    """.words()
    .map(word => "{word}")
)

const particles: Set<Text> = optional_particles.union(required_particles)

// Each line has a name and its other forms. A nickname such as Al can be on several lines.
const nickname_lines: Str = embed "nicknames.txt"
const nickname_groups: Map<Text, List<Int>> = index_nicknames()

fn index_nicknames() -> Map<Text, List<Int>> {
  var groups = Map<Text, List<Int>>()
  for group, line in nickname_lines.lines() {
    for name in line.words() { groups.get_or_insert(name, []).push(group) }
  }

  groups
}

// Reads the NAME lines among a person's facts.
pub fn Names.of(facts: [Node]) -> Names {
  var names = Names {}
  for fact in facts {
    if fact.tag != "NAME" { continue }
    names.add(fact.value)
    names.suffixes.append(suffixes_in(fact.value))
    for part in fact.children {
      if part.tag is "GIVN" | "SURN" | "NSFX" { names.suffixes.append(suffixes_in(part.value)) }
      match part.tag {
        "GIVN" => names.add(part.value)
        "NICK" | "_AKA" => for name in part.value.split(',') { names.add(name, :nickname) }
        "SURN" | "_MARNM" =>
          names.add(if part.value.has('/') { part.value } else { "/{part.value}/" })
        else => {}
      }
    }
  }

  // Maria Anna may also be listed as Maria, which doesn't make her any likelier to be Maria Rosa.
  in_full = names.given.filter(name => not name.middle.is_empty()).map(name => name.first)
  names.given.retain(name => not (name.middle.is_empty() and in_full.has(name.first)))
  names
}

// Adds a name such as `Margaret "Peggy" Ann /Hale/`.
fn Names.add(edit self, name: Str, origin: Origin = :formal) {
  (before, rest) = name.cut('/')
  (surname, after) = (rest else "").cut('/')
  for part in surname.split('-') { @add_surname(part) }

  // Some languages put the given names last.
  @add_given(GivenParts.of(if before.is_blank() { after else "" } else { before }), origin)
}

fn Names.add_surname(edit self, surname: Str) {
  words = words_in(surname)

  // Le is a particle in "Le Brun", but it's also a whole surname.
  has_name = not words.all(is_surname_particle)
  for word in words {
    if has_name and is_surname_particle(word) {
      @surname_particles.push_unique(word)
    } else {
      @surnames.push_unique(word)
    }
  }
}

// The words of given names such as `Margaret "Peggy" Ann (Meg)`, by how they're written.
data GivenParts { plain: List<Text> = [], quoted: List<List<Text>> = [], asides: List<Text> = [] }

fn GivenParts.of(given: Str) -> GivenParts {
  var parts = GivenParts {}
  for level, outer in unicode.split_where(given, c => c is '(' | ')') {
    if level % 2 == 1 {
      parts.asides.append(outer.split(',').filter_map(aside => only_word(aside)))
      continue
    }

    for at, piece in unicode.split_where(outer, c => c is '"' | '“' | '”') {
      if at % 2 == 0 {
        parts.plain.append(given_words(piece))
      } else {
        nicknames = unicode.split_where(piece, c => c == ',')
        parts.quoted.append(nicknames.map(nickname => given_words(nickname)))
      }
    }
  }

  parts
}

fn Names.add_given(edit self, parts: GivenParts, origin: Origin) {
  middle = parts.plain[min(1, parts.plain.size)..]
  if parts.plain.first() is some(first) { @given.push_unique(GivenName { first, middle, origin }) }

  for words in parts.quoted {
    first = words.first() else continue
    rest = if words.size > 1 { words[1..] } else { middle }
    @given.push_unique(GivenName { first, middle: rest, origin: :nickname })
  }

  for first in parts.asides {
    @asides.push_unique(first)
    if not descriptions.has(first) {
      @given.push_unique(GivenName { first, middle, origin: :aside })
    }
  }
}

// One letter is an initial among given names, but it's a particle in "O Neill" or "Ruiz y Gil".
fn is_surname_particle(word: Text) -> Bool { word.size == 1 or particles.has(word) }

// Several words in parentheses, such as "twin of Bea", are a remark and not a name.
fn only_word(aside: Str) -> Text? {
  if words_in(aside) is [word] { word } else { none }
}

// In "Ann, daughter of Rose", what follows "of" is someone else's name.
fn given_words(text: Str) -> List<Text> {
  words = words_in(text)
  words[..words.find("of") else words.size].filter(word => not descriptions.has(word))
}

// In "Tom Jr. (son of Tom Sr.)", the second suffix is someone else's.
pub fn suffixes_in(name: Str) -> List<Suffix> {
  unicode.split_where(name, c => c is '/' | '(' | ')').flat_map(piece => {
    words = all_words_in(piece)
    var found = List<Suffix>()
    for at, word in words {
      if word == "of" and at > 0 and relatives.has(words[at - 1]) { break }
      if suffix_of(word) is some(suffix) { found.push(suffix) }
    }

    found
  })
}

fn words_in(text: Str) -> List<Text> {
  all_words_in(text).filter(word => not fillers.has(word) and suffix_of(word) is none)
}

fn all_words_in(text: Str) -> List<Text> {
  folded = text_search.fold(text).replace("'", "").replace("’", "")
  unicode
    .split_where(folded, c => c.is_space() or unicode.is_punctuation_or_symbol(c))
    .filter(word => not word.is_empty())
    .map(word => "{word}")
}

pub fn Names.has_given_name(self) -> Bool { not @given.is_empty() }

// Returns true if the person's names include every word of the query, and no suffix rules them out.
// A record may lack the query's suffix, unless that's IV.
pub fn Names.answers_to(self, query: Str) -> Bool {
  asked = Names { suffixes: suffixes_in(query) }
  if suffixes_clash(self, asked) { return false }
  if asked.suffixes.has(:fourth) and not @suffixes.has(:fourth) { return false }
  words = words_in(query).filter(word => not optional_particles.has(word))
  not words.is_empty() and words.all(word => {
    @surnames.has(word)
      or @surname_particles.has(word)
      or @given.any(name => name.first == word or name.middle.has(word))
  })
}

// Two people whose given names are the same, or are nicknames, have a key in common.
pub fn Names.keys(self) -> List<Text> {
  var keys = List<Text>()
  for name in @given {
    groups = nickname_groups.get(name.first) else {
      keys.push_unique(name.first)
      continue
    }

    for group in groups { keys.push_unique("#{group}") }
  }

  keys
}

// Returns the likeness of the two given names that agree best, one from each record.
pub fn compare_given(first: Names, second: Names) -> Likeness {
  if first.given.is_empty() or second.given.is_empty() { return :unknown }

  var best = Likeness.different
  for a in first.given {
    for b in second.given {
      found = likeness(a, b)
      if Int(found) >= Int(best) { continue }
      if not (found.is_positive() and are_told_apart(first, a, second, b)) {
        best = found
      } else if best is :different {
        best = :similar
      }
    }
  }

  best
}

// Mary Ann and Mary Jane may be sisters. That's so even if they're both also called Molly, so the
// records' formal names count as well as the two names that agree.
fn are_told_apart(first: Names, a: GivenName, second: Names, b: GivenName) -> Bool {
  if middle_names_clash(a.middle, b.middle) { return true }
  if not (first.given.any(has_formal_middle) and second.given.any(has_formal_middle)) {
    return false
  }

  surnames = first.surnames + second.surnames
  (ours, theirs) = (first.fullest_middle_names(surnames), second.fullest_middle_names(surnames))
  not ours.is_empty()
    and not theirs.is_empty()
    and ours.all(x => theirs.all(y => middle_names_clash(x, y)))
}

fn has_formal_middle(name: GivenName) -> Bool {
  name.origin is :formal and not name.middle.is_empty()
}

// A surname that has no slashes is read as a middle name, so this leaves out those that are known.
// It also leaves out Mary Hale, if the record has Mary Ann Hale too.
fn Names.fullest_middle_names(self, surnames: [Text]) -> List<List<Text>> {
  found = @given.filter_map(name => {
    if has_formal_middle(name) { name.middle.filter(word => not surnames.has(word)) } else { none }
  })

  found.filter(short => {
    not short.is_empty()
      and not found.any(long => long.size > short.size and short.all(word => long.has(word)))
  })
}

// Mary (Smith) Hale and Mary (Jones) Hale may be one man's two wives.
pub fn asides_clash(first: Names, second: Names) -> Bool {
  not first.asides.is_empty()
    and not second.asides.is_empty()
    and not first.asides.any(a => second.asides.any(b => are_forms_of_one_name(a, b)))
}

pub fn share_suffix(first: Names, second: Names) -> Bool {
  first.suffixes.any(suffix => second.suffixes.has(suffix))
}

// A suffix in just one record says nothing.
pub fn suffixes_clash(first: Names, second: Names) -> Bool {
  not first.suffixes.is_empty()
    and not second.suffixes.is_empty()
    and not share_suffix(first, second)
}

// Compares two names, leaving it to `are_told_apart` to say if their middle names clash.
fn likeness(a: GivenName, b: GivenName) -> Likeness {
  // Sisters have the same maiden name, and twins get the same remark.
  if a.origin is :aside and b.origin is :aside { return :different }
  if are_forms_of_one_name(a.first, b.first) {
    if is_initial(a.first) { return :similar }
    return if a.first == b.first { :same } else { :nickname }
  }

  is_similar = are_close(a.first, b.first)
    or a.middle.any(name => are_forms_of_one_name(name, b.first))
    or b.middle.any(name => are_forms_of_one_name(name, a.first))

  if is_similar { :similar } else { :different }
}

// In a script that has no capitals, such as Chinese, one character is a whole name.
fn is_initial(word: Str) -> Bool {
  word.size == 1 or (word.char_count() == 1 and unicode.upper(word) != word)
}

// Maria Anna and Maria Rosa are often sisters. So are Maria del Carmen Hale and Maria del Pilar
// Hale, so neither a particle nor a later word that they share makes up for the first.
fn middle_names_clash(a: [Text], b: [Text]) -> Bool {
  if a.is_empty() or b.is_empty() { return false }

  // Maria da Luz is Maria de Luz.
  in_full = without_particles(a, b)
  if in_full.0 == in_full.1 { return false }

  var shared = 0
  while a[a.size - 1 - shared] == b[b.size - 1 - shared] {
    shared += 1
    if shared == min(a.size, b.size) { return false }
  }

  (ours, theirs) = without_particles(a[..a.size - shared], b[..b.size - shared])
  not (fits_any(ours[0], theirs) or fits_any(theirs[0], ours))
}

// Leaves them in if one list has nothing else, since Van and Della are middle names too.
fn without_particles(a: [Text], b: [Text]) -> (List<Text>, List<Text>) {
  (x, y) = (a.filter(word => not particles.has(word)), b.filter(word => not particles.has(word)))
  if x.is_empty() or y.is_empty() { (a, b) } else { (x, y) }
}

fn fits_any(name: Str, others: [Text]) -> Bool {
  others.any(other => are_forms_of_one_name(name, other) or are_close(name, other))
}

fn are_forms_of_one_name(a: Str, b: Str) -> Bool {
  a == b
    or (nickname_groups.get(a) is some(first)
      and nickname_groups.get(b) is some(second)
      and first.any(group => second.has(group)))
}

fn are_close(a: Str, b: Str) -> Bool { a.starts_with(b) or b.starts_with(a) or is_respelling(a, b) }

// Le-Hale may be a Le who married, but Al-Masri isn't Al-Hassan.
pub fn share_surname(first: [Text], second: [Text]) -> Bool {
  first.any(a => second.any(b => {
    if a != b and not is_respelling(a, b) { return false }
    not (is_surname_particle(a) or is_surname_particle(b))
      or first.all(is_surname_particle)
      or second.all(is_surname_particle)
  }))
}

// One letter is added or changed. It can't be the first, or Larry would be Harry, and the names
// can't be short, or Jean would be Joan.
fn is_respelling(a: Str, b: Str) -> Bool {
  if a.get(0) != b.get(0) or max(a.char_count(), b.char_count()) < 5 { return false }
  x = a.char_list()
  y = b.char_list()
  shorter = min(x.size, y.size)
  var start = 0, end = 0
  while start < shorter and x[start] == y[start] { start += 1 }
  while start + end < shorter and x[x.size - 1 - end] == y[y.size - 1 - end] { end += 1 }
  start > 0 and max(x.size, y.size) - start - end <= 1
}
