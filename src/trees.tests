import ./sketch { position, trees_of }

fn ids(trees: Trees, id: Str, relation: Relation) -> Text {
  trees.relatives(position(trees, id), relation).map(at => "{trees.people[at].id}").join(" ")
}

test "relatives are found across a remarriage, and in a family with no parents" {
  trees = trees_of("""
    rose F Rose
    ida F Ida
    walt M Walter
    fred M Fred
    tom M Tom
    ann F Ann
    walt+rose > tom
    fred+rose > ann
    ?+? > rose ida
    """)

  expect ids(trees, "rose", :partner) == "walt fred"
  expect ids(trees, "rose", :child) == "tom ann"
  expect ids(trees, "rose", :sibling) == "ida"
  expect ids(trees, "tom", :sibling) == "ann"
  expect ids(trees, "ann", :parent) == "fred rose"
}
