// Puts together what two files say, and remembers which file said what.
import ./trees { Side }

pub data Sourced<T> { value: T, in_first: Bool, in_second: Bool }

pub fn Sourced.sides(self) -> List<Side> {
  Side.all.filter(side => if side is :first { @in_first } else { @in_second })
}

// Lists each value once. Nothing is dropped for disagreeing with something else.
pub fn merge<T: Equal + Copy + Owned>(first: [T], second: [T]) -> List<Sourced<T>> {
  claim every value in first {
    any each in result { each.value == value }
  }

  claim every value in second {
    any each in result { each.value == value }
  }

  claim every each in result {
    each.in_first == first.has(each.value)
      and each.in_second == second.has(each.value)
      and (each.in_first or each.in_second)
  }

  var values = List<T>()
  add_missing(edit values, first)
  add_missing(edit values, second)
  values.map(value => Sourced { value, in_first: first.has(value), in_second: second.has(value) })
}

fn add_missing<T: Equal + Copy + Owned>(edit values: List<T>, more: [T]) {
  claim every value in old values { values.has(value) }
  claim every value in more { values.has(value) }
  claim every value in values { (old values).has(value) or more.has(value) }

  for value in more {
    if not values.has(value) { values.push(value) }
  }
}

expect merge([1950, 1927], [1927, 1951]).map(each => (each.value, each.sides()))
  == [(1950, [:first]), (1927, [:first, :second]), (1951, [:second])]
