// What a child is to one parent, and which account stands when there are several.

// From the closest to the farthest. If a file gives several of these, the closest stands.
pub table Kind | is_descent: Bool | is_by_birth: Bool | noun: Str {
  birth        | true             | true              | "birth child"
  adopted      | true             | false             | "adopted child"
  unstated     | true             | true              | "child"
  step         | false            | false             | "stepchild"
  foster       | false            | false             | "foster child"
  other        | false            | false             | "child of some other kind"
  disproven    | false            | false             | "disproven child"
}

// This is the only place that ranks kinds.
fn Kind.distance(self) -> Int { Int(self) }

pub fn closer(a: Kind, b: Kind) -> Kind {
  if a.distance() <= b.distance() { a } else { b }
}

pub fn closest(kinds: [Kind]) -> Kind? { kinds.min_by(kind => kind.distance()) }
pub fn farthest(kinds: [Kind]) -> Kind? { kinds.max_by(kind => kind.distance()) }

// Chooses between two accounts of the same link. A foster child may since have been adopted.
pub fn better_informed(a: Kind, b: Kind) -> Kind {
  if a is :unstated { b } else if b is :unstated { a } else { closer(a, b) }
}

// Chooses between the two files' accounts. If either makes the child a descendant, that stands.
pub fn Kind.reconciled_with(self, other: Kind) -> Kind {
  claim result.is_descent == (@is_descent or other.is_descent)

  if @is_descent == other.is_descent { better_informed(self, other) } else { closer(self, other) }
}

// Returns true if two files can't both be right about what a child is to a parent.
pub fn kinds_clash(a: Kind, b: Kind) -> Bool {
  a.is_descent != b.is_descent or (a, b) is (:birth, :adopted) | (:adopted, :birth)
}
