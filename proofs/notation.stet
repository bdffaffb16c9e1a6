// Why the digits that are written for a number read back as it.

part of notation

pub proof fn digits_read_back(number: Int) {
  require number >= 0
  claim are_digits(decimal(number)) and unsigned_value(decimal(number)) == fraction(number, 1)

  decimal_back(number)
}

proof fn leading_zeros_are_ignored(count: Int, digits: [u8]) {
  require count >= 0
  decreases count + digits.size
  claim value_of_digits(repeated_byte('0', count) + digits, 10) == value_of_digits(digits, 10)

  if digits.size > 0 {
    leading_zeros_are_ignored(count, digits[..digits.size - 1])
  } else if count > 0 {
    leading_zeros_are_ignored(count - 1, digits)
  }
}

pub proof fn padded_digits_read_back(number: Int, width: Int) {
  require number >= 0

  spec digits = decimal(number).pad_start(width, '0')
  claim are_digits(digits) and value_of_digits(digits, 10) == number

  // Padding only adds zeros at the front.
  leading_zeros_are_ignored(max(width - decimal(number).char_count(), 0), decimal(number))
}

pub proof fn last_zero_is_dropped(digits: [u8], places: Int) {
  require digits.last() == '0', places > 0

  spec rest = digits[..digits.size - 1]
  claim with_point(rest, places - 1) == with_point(digits, places)

  rational.equal_fractions(
    value_of_digits(rest, 10),
    big.power(10, places - 1),
    value_of_digits(digits, 10),
    big.power(10, places),
  )
}

pub proof fn point_reads_back(whole: [u8], places: [u8]) {
  require whole.size > 0, are_digits(whole), are_digits(places)
  claim unsigned_value(if places.is_empty() { whole } else { whole + "." + places })
    == with_point(whole + places, places.size)
}
