test "a grandmother isn't joined with the granddaughter who's named after her" {
  // The first file has 0 as the mother of 1, and the second has 2 as the mother of 3.
  var pairing = Pairing.new(2, 4)
  expect pairing.add_parent(1, 0) and pairing.add_parent(3, 2)
  expect pairing.join(1, 2) is none
  expect pairing.join(0, 3) == :own_ancestor
  expect pairing.matches == [0, 2, 1, 3]
}

// Four people in each file are few enough that random steps often meet.
type Someone = Int where 0 <= it < 8
type Step = add_parent(Someone, Someone) | join(Someone, Someone)

// Works out every ancestor of everyone, where `labels` says which records are one person.
fn has_loop(links: [(Someone, Someone)], labels: [Int]) -> Bool {
  var is_ancestor = List.filled(8, [false; 8])
  for (child, parent) in links { is_ancestor[labels[child]][labels[parent]] = true }
  for via in 0..8 {
    for a in 0..8 {
      for b in 0..8 {
        if is_ancestor[a][via] and is_ancestor[via][b] { is_ancestor[a][b] = true }
      }
    }
  }

  List.filled_by(8, at => is_ancestor[at][at]).has(true)
}

test "a step is refused only if it would break a rule" (steps: List<Step>) {
  var pairing = Pairing.new(4, 8), links = List<(Someone, Someone)>()
  var labels = List.filled_by(8, at => Int(at))
  for step in steps {
    match step {
      :add_parent(child, parent) => {
        is_fine = not has_loop(links + [(child, parent)], labels)
        expect pairing.add_parent(child, parent) == is_fine
        if is_fine { links.push((child, parent)) }
      }
      :join(a, b) => {
        low = min(labels[a], labels[b])
        merged =
          labels.map(label => if label == labels[a] or label == labels[b] { low } else { label })
        is_fine = a != b
          and merged[..4].count(label => label == low) == 1
          and merged[4..].count(label => label == low) == 1
          and not has_loop(links, merged)

        expect (pairing.join(a, b) is none) == is_fine
        if is_fine { labels = merged }
      }
    }

    expect List.filled_by(8, at => Int(pairing.identity(at))) == labels
  }
}
