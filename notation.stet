// How numbers and names are spelled, for claims.

part proofs/notation

import big
import ./rational { Rational, fraction }
import ./units { can_be_in_name }

pub spec fn are_digits(bytes: [u8]) -> Bool {
  every byte in bytes { '0' <= byte <= '9' }
}

// The number that a decimal such as 12, 0.5 or .25 stands for.
pub spec fn unsigned_value(bytes: [u8]) -> Rational? {
  (whole, after_point) = bytes.cut('.')
  places = after_point else []
  if not are_digits(whole + places) or (after_point else whole).is_empty() { return none }
  with_point(whole + places, places.size)
}

// The number that some digits stand for, if the last `places` of them come after the point.
pub spec fn with_point(digits: [u8], places: Int) -> Rational {
  fraction(value_of_digits(digits, 10), big.power(10, places))
}

pub spec fn signed_value(bytes: [u8]) -> Rational? {
  match bytes.first() {
    some('-') => (try unsigned_value(bytes[1..])).negated()
    some('+') => unsigned_value(bytes[1..])
    else => unsigned_value(bytes)
  }
}

// A comma with a digit directly on each side could be meant as a decimal point.
pub spec fn has_decimal_comma_at(text: [u8], at: Int) -> Bool {
  0 < at < text.size - 1
    and text[at] == ','
    and '0' <= text[at - 1] <= '9'
    and '0' <= text[at + 1] <= '9'
}

pub spec fn has_no_decimal_comma(text: [u8], from: Int, to: Int) -> Bool {
  every at in from..to { not has_decimal_comma_at(text, at) }
}

// Where the name that starts at `at` ends, which is `at` if there's none.
pub spec fn name_end(text: [u8], at: Int) -> Int {
  require 0 <= at <= text.size
  claim at <= result <= text.size

  rest_of_name(text, at, true)
}

// The same, from any of its characters.
pub spec fn rest_of_name(text: [u8], at: Int, is_first: Bool) -> Int {
  require 0 <= at <= text.size
  decreases text.size - at
  claim at <= result <= text.size
  claim every inside in at..result { text[inside] != ',' }

  if at == text.size { return at }
  next = at + utf8_width(text[at])
  if next <= text.size and can_be_in_name(text[at..next], is_first) {
    rest_of_name(text, next, false)
  } else {
    at
  }
}

pub spec fn is_name(bytes: [u8]) -> Bool { bytes.size > 0 and name_end(bytes, 0) == bytes.size }

// Where the name such as --gap that starts at `at` ends, which is `at` if there's none.
pub spec fn setting_name_end(text: [u8], at: Int) -> Int {
  require 0 <= at <= text.size
  claim at <= result <= text.size

  end = text.skip(at, ascii_set("abcdefghijklmnopqrstuvwxyzABCDEFGHIJKLMNOPQRSTUVWXYZ0123456789-_"))
  if end > at + 2 and text[at] == '-' and text[at + 1] == '-' { end } else { at }
}
