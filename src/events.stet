// Compares what the two files say about when something happened.
import ./dates
import ./households { Household }
import ./reunion { Reunion }
import ./sourced { Sourced }
import ./trees { Event, Trees, dates_of }

// Each date that the files give for an event, as it's written, and any that the family has settled.
pub data Accounts { dates: List<Sourced<Text>>, settled: Text? }

pub fn of_person(reunion: Reunion, at: Size, event: Event) -> Accounts {
  // Neither record's dates are lost, or put down to the wrong file.
  claim every record in [at, reunion.pairing.matches[at]] {
    person = reunion.trees.people[record]
    every date in dates_of(person.facts, event.tag) {
      any each in result.dates {
        each.value == date and if person.side is :first { each.in_first } else { each.in_second }
      }
    }
  }

  var by_side = [List<Text>(), List<Text>()]
  for record in reunion.pairing.records(at) {
    person = reunion.trees.people[record]
    by_side[Int(person.side)] = dates_of(person.facts, event.tag)
  }

  Accounts {
    dates: sourced.merge(by_side[0], by_side[1]),
    settled: reunion.settled.life_date(reunion.pairing.identity(at), event),
  }
}

pub fn of_household(reunion: Reunion, household: Household, event: Event) -> Accounts {
  var by_side = [List<Text>(), List<Text>()]
  for record in household.records {
    family = reunion.trees.families[record]
    by_side[Int(family.side)] = dates_of(family.facts, event.tag)
  }

  Accounts {
    dates: sourced.merge(by_side[0], by_side[1]),
    settled: reunion.settled.family_date(household, event),
  }
}

pub fn Accounts.conflict(self) -> Bool {
  @settled is none
    and @dates.any(a => @dates.any(b => a.value != b.value and may_conflict(a.value, b.value)))
}

// A date that can't be read isn't assumed to agree with anything.
fn may_conflict(a: Str, b: Str) -> Bool {
  dates.conflict(dates.parse(a) else return true, dates.parse(b) else return true)
}

// Returns the settled date, or the most exact one if they all agree, or else each with its source.
pub fn Accounts.summary(self, trees: Trees) -> Text? {
  if @settled is not none { return @settled }
  if @conflict() {
    return @dates.map(date => "{date.value} [{sources(trees, date)}]").join(" or ")
  }

  (try @dates.min_by(
    date => dates.parse(date.value).map(span => span.latest - span.earliest) else 0
  )).value
}

pub fn sources(trees: Trees, date: Sourced<Text>) -> Text {
  date.sides().map(side => "{trees.file_name(side)}").join(" and ")
}
