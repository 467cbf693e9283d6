import ./sketch { gedcom_of, trees_from_gedcom }

fn printed(name: Str) -> Text {
  name_of(trees_from_gedcom(gedcom_of("t M #").replace("#", name), gedcom_of("")).people[0])
}

test "a suffix that's only on the NSFX line is printed after the name, as it's written" {
  suffix = each("Sr.", "JR", "ii", "III", "IV.")
  name = each("Tom /Hale/", "\n2 GIVN Tom\n2 SURN Hale")
  expect printed("{name}\n2 NSFX {each(suffix, "{suffix}, MD", "Esq., {suffix}")}")
    == "Tom Hale {suffix}"
}

test "an NSFX line adds nothing to a name but a suffix that it lacks" {
  expect printed("Tom /Hale/ Jr.\n2 NSFX {each("Jr.", "JR", "II")}") == "Tom Hale Jr."
  expect printed("Tom /Hale/\n2 NSFX {each("MD", "V", "son of Tom Sr.", "")}") == "Tom Hale"
  expect printed("Son of Al /Hale/ Jr.\n2 NSFX Jr.") == "Son of Al Hale Jr."
  expect printed("//\n2 NSFX Jr.\n1 NAME Tom /Hale/ Jr.") == "Tom Hale Jr."
}
