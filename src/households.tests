import ./matching
import ./sketch { position, trees_of }

// Both files have Rose, Walter, Tom and Ann, who are joined, and then these families.
fn combined(first: Str, second: Str) -> Text {
  people = "r F Rose\nw M Walter\nt M Tom\na F Ann\n"
  trees = trees_of(people + first, people.upper_ascii() + second)
  known = ["r", "w", "t", "a"].map(id => (position(trees, id), position(trees, id.upper_ascii())))
  combine(trees, matching.pair_up(trees, known, Set()).pairing)
    .map(household => {
      partners = household.partners.map(partner => "{trees.people[partner.person].id}").join("+")
      children = household.children.map(child => {
        kinds = household.partners.map(partner => "{child.kind_to(partner.role).name}").join("/")
        " {trees.people[child.person].id}:{kinds}".replace("unstated", "")
      })

      "{partners} >{children.join("")}"
    })
    .join(", ")
}

test "a couple's children from both files are put together" {
  expect combined("w+r > t", "W+R > A:adopted") == "w+r > t:/ a:adopted/adopted"
}

test "a father that only one file knows isn't given to the other file's children" {
  expect combined("w+r > t", "?+R > T A") == "w+r > t:/, r > t: a:"
  expect combined("?+r > t", "?+R > A") == "r > t:, r > a:"
}

test "a family that adds nothing is absorbed, unless it records a marriage of its own" {
  expect combined("w+r > t a", each("?+R > T", "?+? > T A")) == "w+r > t:/ a:/"
  expect combined("?+r > t", "W+R > T A") == "w+r > t:/ a:/"
  expect combined("w+r > t", "?+R > T; 1945") == "w+r > t:/, r > t:"
}

test "a stepchild stays with the right parent when the files list a couple in opposite orders" {
  expect combined("w+r > t:step/birth", "R+W > T:birth/step A:birth/step")
    == "w+r > t:step/birth a:step/birth"
}

test "a couple who married twice keep both families" {
  expect combined("w+r > t\nw+r > a", "W+R > A\nW+R > T") == "w+r > t:/, w+r > a:/"
}

test "a child stays a descendant if either file says so" {
  expect combined("w+r > t a", "W+R > T:step A:adopted") == "w+r > t:/ a:adopted/adopted"
}

test "a couple's second wedding isn't joined with their first, when a file has both" {
  expect weddings([1948, 1970], [1970, 1948]) == [[1948, 1948], [1970, 1970]]
}

// Each file has one couple's weddings in these years. Returns the years in each combined family.
fn weddings(first: [Int], second: [Int]) -> List<List<Int>> {
  trees = trees_of(
    "r F Rose\nw M Walter\n" + first.map(year => "w+r; {year}").join("\n"),
    "R F Rose\nW M Walter\n" + second.map(year => "W+R; {year}").join("\n"),
  )

  years = first + second
  combine(trees, matching.pair_up(trees, [(0, 2), (1, 3)], Set()).pairing)
    .map(household => household.records.map(at => years[at]))
}

test "each wedding is joined with itself, whichever a file has and in whatever order" {
  slip = each(0, 1)
  orders: List<List<Int>> = [[1948], [1970], [1948, 1970], [1970, 1948], [1990, 1948, 1970]]
  (first, second) = (each(orders), each(orders))
  found = weddings(first, second.map(year => year + slip))
  for year in first {
    if second.has(year) { expect found.has([year, year + slip]) }
  }
}
