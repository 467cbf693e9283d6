// Reads the dates that people put in family trees, and says how well two of them agree.
import time { Date, DayNumber }
import unicode

// How far off a date such as "about 1950" may be, and how far apart two dates may be before they
// suggest different people. It's two years.
const margin_days = 731

// A span that's longer than this, such as "before 1990", fits too many people to tell them apart.
const vague_days = 3653

const childhood_days = 4383  // Twelve years.

const first_day = -719_528
const last_day = 2_932_896

// The days on which something may have happened.
pub data Span { earliest: DayNumber, latest: DayNumber } where earliest <= latest

// From the strongest sign that two dates are of one event to the strongest that they aren't.
pub type Agreement = same_day | overlap | unknown | near | far

pub fn Agreement.is_positive(self) -> Bool { self is :same_day | :overlap }

// Returns true if no day fits both dates.
pub fn conflict(a: Span, b: Span) -> Bool {
  claim result == (max(a.earliest, b.earliest) > min(a.latest, b.latest))

  a.latest < b.earliest or b.latest < a.earliest
}

fn agreement(a: Span, b: Span) -> Agreement {
  claim (result is :near | :far) == conflict(a, b)

  if conflict(a, b) {
    gap = max(a.earliest - b.latest, b.earliest - a.latest)
    return if gap <= margin_days { :near } else { :far }
  }

  longest = max(a.latest - a.earliest, b.latest - b.earliest)
  if longest == 0 { :same_day } else if longest <= vague_days { :overlap } else { :unknown }
}

// A file may give several dates for one event, so this takes the two that agree best.
pub fn best_agreement(first: [Span], second: [Span]) -> Agreement {
  first.flat_map(a => second.map(b => agreement(a, b))).min_by(each => Int(each)) else :unknown
}

// Returns true if both events have dates, and by all of them the first came before the second.
pub fn is_surely_before(first: [Span], second: [Span]) -> Bool {
  not first.is_empty()
    and not second.is_empty()
    and first.all(a => second.all(b => a.latest < b.earliest))
}

// Returns true if the first event surely came more than two years before the second.
pub fn is_long_before(first: [Span], second: [Span]) -> Bool {
  is_surely_before(first, second) and best_agreement(first, second) is :far
}

// Returns true if both events have dates, and by all of them the second came before the person who
// was born at the first turned twelve.
pub fn is_within_childhood(births: [Span], events: [Span]) -> Bool {
  not births.is_empty()
    and not events.is_empty()
    and births.all(birth => events.all(event => event.latest - birth.earliest < childhood_days))
}

// Returns true if by some reading of their dates, the second event came before that birthday.
pub fn may_be_within_childhood(births: [Span], events: [Span]) -> Bool {
  births.any(birth => events.any(event => event.earliest - birth.latest < childhood_days))
}

// Returns true for an age such as INFANT, 3m, <1y or 11y 2m.
pub fn is_childhood_age(age: Str) -> Bool {
  plain = age.trim_prefix("<").lower_ascii()
  word = plain.words().first() else return false
  if word is "stillborn" | "infant" | "child" { return true }
  if word.trim_suffix("y").to_int() is some(years) { return years < 12 }
  word.trim_chars(short_units).to_int() is not none
}

const short_units = ascii_set("mwd")

// Reads a date for matching people. If only its day or month is unclear, as in 3/4/1950 or
// 3 AVRIL 1950, the year still counts.
pub fn estimate(text: Str) -> Span? {
  if parse(text) is some(span) { return span }
  parts = unicode.split_where(text, c => c is ' ' | '/' | '.' | '-').filter(part => part != "")
  [first, _, last] = parts else return none
  (year, day) = if first.size == 4 { (first, last) } else { (last, first) }
  if year.size == 4 and day.size <= 2 and day.to_int() is not none { parse(year) } else { none }
}

// Returns none for a phrase, an impossible date or another calendar.
pub fn parse(text: Str) -> Span? {
  // A date may be followed by the words that it was worked out from, in parentheses.
  plain = text.cut('(').0.upper_ascii().replace(",", " ").replace(".", " ").replace("~", "ABT ")
  words = plain.words().filter(word => word != "@#DGREGORIAN@" and word != "GREGORIAN")
  rest = words[min(1, words.size)..]
  match try words.first() {
    "ABT" | "ABOUT" | "CAL" | "EST" | "C" | "CA" | "CIRCA" => {
      span = try parse_plain(rest)
      Span {
        earliest: max(span.earliest - margin_days, first_day),
        latest: min(span.latest + margin_days, last_day),
      }
    }
    "BEF" | "BEFORE" | "TO" => Span { earliest: first_day, latest: (try parse_plain(rest)).latest }
    "AFT" | "AFTER" => starting_from(rest)
    "BET" | "BETWEEN" => between(rest, "AND")
    "FROM" => if rest.has("TO") { between(rest, "TO") } else { starting_from(rest) }
    "INT" => parse_plain(rest)
    else => parse_plain(words)
  }
}

fn starting_from(words: [Str]) -> Span? {
  Span { earliest: (try parse_plain(words)).earliest, latest: last_day }
}

fn between(words: [Str], separator: Str) -> Span? {
  at = try words.find(separator)
  earliest = (try parse_plain(words[..at])).earliest
  latest = (try parse_plain(words[at + 1..])).latest
  if earliest <= latest { Span { earliest, latest } } else { none }
}

// Reads a day, a month or a year. 3/4/1950 isn't read, since countries disagree on its month.
fn parse_plain(words: [Str]) -> Span? {
  match words {
    [word] => {
      if Date.parse(word) is some(date) { return days(date, date) }
      year = try parse_year(word)
      days(try Date.of(year, 1, 1), try Date.of(year, 12, 31))
    }
    [month, year] => {
      start = try Date.of(try parse_year(year), try parse_month(month), 1)
      days(start, start.with_day(31))
    }
    [first, second, year] => {
      (day, month) = if parse_month(first) is none { (first, second) } else { (second, first) }
      date = try Date.of(try parse_year(year), try parse_month(month), try day.to_int())
      days(date, date)
    }
    else => none
  }
}

fn days(first: Date, last: Date) -> Span {
  Span { earliest: first.day_number(), latest: last.day_number() }
}

// A year such as 50 isn't read, since its century would be a guess.
fn parse_year(word: Str) -> Int? {
  if 3 <= word.size <= 4 { word.to_int() } else { none }
}

const months: List<Text> =
  "JANUARY FEBRUARY MARCH APRIL MAY JUNE JULY AUGUST SEPTEMBER OCTOBER NOVEMBER DECEMBER".words()
    .map(month => "{month}")

fn parse_month(word: Str) -> Int? {
  if word.size < 3 { return none }
  (try months.find_where(month => month.starts_with(word))) + 1
}
