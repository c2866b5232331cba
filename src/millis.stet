// Simulated time, and how to read one without rounding it.
import time

const year_ms = 365 * 24 * 3600 * 1000
const ns_per_ms = 1_000_000

pub type Millis = Int where 0 <= it <= year_ms

// The time that a word such as 1m0.5s stands for, if it's exactly a whole number of milliseconds.
pub fn parse(word: Str) -> Millis? {
  // The library knows which words are times, but it drops what's finer than a microsecond.
  rounded = try time.parse_duration(word)
  if not (0s <= rounded <= 1ms * year_ms) { return none }
  ns = try exact_ns(terms_in(word))
  if ns % ns_per_ms != 0 or (word.starts_with("-") and ns != 0) { return none }
  Millis.of(ns / ns_per_ms)
}

// A number and its unit. 1m0.5s has two.
data Term { whole: Int, fraction: Str, unit_ns: Int }

const numeral = ascii_set("0123456789.")

// The word has to be a time of about a year at most, so that no term is too large.
fn terms_in(word: Str) -> List<Term> {
  var terms = List<Term>(), rest = word.trim_chars(ascii_set("+-PT"))
  while not rest.is_empty() {
    number = rest[..rest.bytes.skip(0, numeral)]
    rest = rest[number.size..]
    unit = rest[..(rest.bytes.find_in(numeral) else rest.size)]
    rest = rest[unit.size..]
    if unit.is_empty() { break }  // Only a plain 0 has no unit.

    (whole, fraction) = number.cut('.')
    terms.push(Term {
      whole: "0{whole}".to_int() else panic("a year has few enough nanoseconds"),
      fraction: fraction else "",
      unit_ns: ns_in(unit),
    })
  }

  terms
}

// ISO 8601 writes the same units in capitals, with a T before the hours, as in P1DT2H.
fn ns_in(unit: Str) -> Int {
  thousand = time.parse_duration("1000{unit.trim_suffix("T").lower_ascii()}")
    else panic("the library has read this unit")
  thousand.micros()
}

// The sum of the terms, unless it has part of a nanosecond. A fraction can have any number of
// digits, so they're added a column at a time from the right, as on paper.
fn exact_ns(terms: [Term]) -> Int? {
  places = terms.map(term => term.fraction.size).max() else 0
  var carry = 0
  for place in reverse 0..places {
    column = carry + terms.sum(term => term.digit(place) * term.unit_ns)
    if column % 10 != 0 { return none }
    carry = column / 10
  }

  carry + terms.sum(term => term.whole * term.unit_ns)
}

// A fraction goes on with zeros.
fn Term.digit(self, place: Int) -> Int {
  if place < @fraction.size { Int(@fraction[place] - '0') } else { 0 }
}
