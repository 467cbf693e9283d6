fn named(name: Str, parts: List<Node> = []) -> Names {
  Names.of([Node { tag: "NAME", value: name, children: parts }])
}

fn compare(a: Str, b: Str) -> Likeness {
  found = compare_given(named(a), named(b))
  expect compare_given(named(b), named(a)) == found
  found
}

test "case, accents, titles and a missing middle name make no difference" {
  expect compare("Zoë Ann /Hale/", each("ZOE /Park/", "Dr. Zoe A. /Hale/", "/Hale/ Zoe")) == :same
}

test "a nickname that either file records counts as the name" {
  expect compare(each("Harold \"Bud\" /Hale/", "Harold (Bud) /Hale/"), "Bud /Hale/") == :same
  recorded = named("Harold /Hale/", [Node { tag: "NICK", value: "Junior, Bud" }])
  expect compare_given(recorded, named("Bud")) == :same
}

test "common nicknames are known, but don't link two full names" {
  expect compare(each("Margaret", "Maggie"), "Peggy") == :nickname
  expect compare("Al", each("Albert", "Alfred")) == :nickname
  expect compare("Albert", "Alfred") == :different
}

test "a middle name, an initial or a respelling is only similar" {
  expect compare("Maria Anna", each("Anna", "M.", "Marja", "Maria Rosa")) == :similar
  expect compare("J. /Hale/", "J /Hale/") == :similar
  expect compare("Larry", "Harry") == :different
  expect compare("Jean", "Joan") == :different
}

test "a placeholder isn't a name" {
  placeholder = each("/Hale/", "Unknown /Hale/", "? /Hale/", "Baby Girl /Hale/", "Living", "")
  expect compare(placeholder, placeholder) == :unknown
}

test "surnames include married names, and each part of a double name" {
  rose = named("Rose /van Dyke-O'Neil/", [Node { tag: "_MARNM", value: "Smith" }])
  expect rose.surnames == ["dyke", "oneil", "smith"]
  expect share_surname(rose.surnames, named("/Smyth/").surnames)
  expect not share_surname(rose.surnames, named("/van Horn/").surnames)
}

expect named("Rose Ann /Hale/").answers_to("rose hale")
expect not named("Rose Ann /Hale/").answers_to("Rose Marsh")
expect not named("Rose Ann /Hale/").answers_to("")

test "a query that has IV finds just the Fourth" {
  expect named(each("Tom /Hale IV/", "Tom IV /Hale/", "Tom /Hale/ IV")).answers_to("Tom Hale IV")
  expect not named(each("Tom /Hale III/", "Tom /Hale/")).answers_to("Tom Hale IV")
}

test "a suffix isn't a surname or a middle name" {
  suffix = each("Sr.", "Jr.", "II", "III", "IV")
  expect named("Tom /Hale {suffix}/").surnames == ["hale"]
  expect compare("Tom {suffix} /Hale/", "Tom Walter /Hale/") == :same
}

test "names that agree have a key in common" {
  a = named(each("Al", "Albert", "Bert", "Robert", "Quentin"))
  b = named(each("Al", "Albert", "Bert", "Robert", "Quentin"))
  expect compare_given(a, b).is_positive() == a.keys().any(key => b.keys().has(key))
}

test "a GIVN line doesn't hide a middle name that tells two sisters apart" {
  anna = named("Maria Anna", [Node { tag: "GIVN", value: each("Maria, Anna", "Maria") }])
  expect compare_given(anna, named("Maria Rosa")) == :similar
}

// The ways in which a file may write a woman's name, with all that goes around it.
type Style =
  | plain
  | titled
  | maiden_name
  | nee
  | remark
  | remark_about_sister
  | child_of
  | pet_name
  | listed_parts
  | first_part_only
  | married_name_too

fn written(style: Style, name: Str, sister: Str) -> Names {
  first = name.cut(' ').0
  match style {
    :plain => named("{name} /Hale/")
    :titled => named("Mrs. {name} /Hale/")
    :maiden_name => named("{name} (Hale) /Park/")
    :nee => named("{name} (née Hale) /Park/")
    :remark => named("{name} (eldest) /Hale/")
    :remark_about_sister => named("{name} (twin of {sister}) /Hale/")
    :child_of => named("{name} daughter of Rose /Hale/")
    :pet_name => named("{name} \"Little {name}\" /Hale/")
    :listed_parts => named("{name} /Hale/", [Node { tag: "GIVN", value: name.replace(" ", ", ") }])
    :first_part_only => named("{name} /Hale/", [Node { tag: "GIVN", value: first }])
    :married_name_too =>
      Names.of(["{name} /Hale/", "{first} /Park/"].map(value => Node { tag: "NAME", value }))
  }
}

test "however they're written, two sisters' names never agree, and one woman's always do" {
  (name, sister) = each(("Ann", "Bea"), ("Maria Anna", "Maria Rosa"), ("Ия", "Яна"), ("明", "芳"))
  ours = written(each(Style.all), name, sister)
  for style in Style.all {
    expect not compare_given(ours, written(style, sister, name)).is_positive()
    expect compare_given(ours, written(style, name, sister)).is_positive()
  }
}

test "a description or an initial never agrees, even with itself" {
  who = each("Daughter", "Infant son", "Twin", "Wife", "Second wife", "Spouse", "Female")
  for words in [who, "{who} of Rose", "({who})", "É.", "И.", "Ω"] {
    expect not compare("{words} /Hale/", "{words} /Hale/").is_positive()
  }
}

// Everything here could hide a middle name, and none of it may.
type Particle = del | de_la | da | dos | van_der | di
type Ending = slashes | no_slashes | two_surnames | married_too | last_name_in_common
type Alias = quoted | aside | nick | nick_with_surname | aka | second_name | short_second_name

data Spelling { particle: Particle?, ending: Ending, aliases: List<Alias> }

// Writes a Mary Hale, who may be known as Molly.
fn Spelling.names(self, middle: Str) -> Names {
  ending = match @ending {
    :slashes => "/Hale/"
    :no_slashes => "Hale"
    :two_surnames => "Hale Ortega"
    :married_too => "Hale Park"
    :last_name_in_common => "Rose /Hale/"
  }

  var first = "Mary", parts = List<Node>(), others = List<Node>()
  for alias in @aliases {
    match alias {
      :quoted => first.add(" \"Molly\"")
      :aside => first.add(" (Molly)")
      :nick => parts.push(Node { tag: "NICK", value: "Molly" })
      :nick_with_surname => parts.push(Node { tag: "NICK", value: "Molly Hale" })
      :aka => parts.push(Node { tag: "_AKA", value: "Polly /Park/" })
      :second_name => others.push(Node { tag: "NAME", value: "Molly /Park/" })
      :short_second_name => others.push(Node { tag: "NAME", value: "Mary Hale" })
    }
  }

  particle = (@particle?.name else "").replace("_", " ")
  name = Node { tag: "NAME", value: "{first} {particle} {middle} {ending}", children: parts }
  Names.of([name] + others)
}

test "middle names clash or agree just the same, whatever is written around them" (
  a: Spelling,
  b: Spelling,
) {
  // Laura and Delia begin as particles do.
  for (ours, theirs) in [("Carmen", "Pilar"), ("Luz", "Laura"), ("Delia", "Inés")] {
    expect compare_given(a.names(ours), b.names(theirs)) == :similar
    expect compare_given(a.names(theirs), b.names(ours)) == :similar
    expect compare_given(a.names(ours), b.names(ours)) == :same
  }
}

test "a nickname matches a record that has no middle name to clash" (spelling: Spelling) {
  also_molly = Spelling { ..spelling, aliases: spelling.aliases + [:nick] }
  expect compare_given(also_molly.names("Ann"), named("Molly /Hale/")) == :same
  just_molly = Spelling { ..spelling, aliases: [:nick] }
  expect compare_given(just_molly.names("Ann"), named("Molly Hale")) == :same
}

test "a surname that's written without slashes doesn't pass for a middle name" {
  expect compare("Mary H. {each("Hale", "/Hale/")}", "Mary Ann Hale") == :similar
  expect compare("Tom John {each("Johnson", "/Johnson/")}", "Tom Paul Johnson") == :similar
  expect compare("Mary Ann Hale", each("Mary Hale", "Mary A. Hale", "Mary Ann Park")) == :same
}

test "a particle that's all of a middle name is still one" {
  (ours, theirs) = each(("Minh Van", "Minh Duc"), ("Mary Della", "Mary Jane"))
  ending = each("/Hale/", "Hale")
  expect compare("{ours} {ending}", "{theirs} {ending}") == :similar
  expect compare("{ours} {ending}", "{ours} {ending}") == :same
  expect compare("Maria de {ending}", "Maria de Lourdes {ending}") == :same
}

fn surnames_agree(a: Str, b: Str) -> Bool {
  share_surname(named("/{a}/").surnames, named("/{b}/").surnames)
}

test "a particle neither makes two surnames one, nor one surname two" {
  particle = each([
    "da", "de la", "della", "dos", "du", "van den", "von", "ter", "St.", "San", "Al", "bin", "O",
  ])

  for gap in [" ", "-"] {
    santos = "{particle} Santos".replace(" ", gap)
    expect not surnames_agree(santos, "{particle} Reis".replace(" ", gap))
    expect surnames_agree(santos, santos) and surnames_agree(santos, "Santos")
    expect named("Maria /{santos}/").answers_to("Maria {santos}")
  }

  expect not surnames_agree("García y López", "Pérez y Ruiz")
}

test "a name that's spelled like a particle is still a name" {
  expect surnames_agree("Le", each("Le", "Le-Hale")) and not surnames_agree("Le", "Do")
  expect not named("Tom /Hale/").answers_to(each("Al Hale", "Ben Hale", "Tom Do"))
}
