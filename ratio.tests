type Denominator = Int where -1000 <= it <= 1000 and it != 0

test "equal fractions are ==, however they were made" {
  expect Ratio(2, 4) == Ratio(-1, -2)
  expect Ratio(0, -7) == Ratio(0)
  expect Ratio(1, 10).plus(Ratio(2, 10)) == Ratio.parse("0.3")
}

test "arithmetic agrees with school fractions" (a: i16, b: Denominator, c: i16, d: Denominator) {
  (x, y) = (Ratio(a, b), Ratio(c, d))
  expect x.plus(y) == Ratio(a * d + c * b, b * d)
  expect x.minus(y) == Ratio(a * d - c * b, b * d)
  expect x.times(y) == Ratio(Int(a) * c, b * d)
  expect x.divided_by(y) == if c == 0 { none } else { some(Ratio(a * d, b * c)) }
  expect x.compare(y) == ((a * d - c * b) * b * d).sign()
  expect x.is_negative() == (a * b < 0)
}

// Euclid's algorithm, which shares nothing with the library's gcd.
fn Ratio.is_in_lowest_terms(self) -> Bool {
  var a = copy @numerator.magnitude, b = copy @denominator.magnitude
  while a.div_rem(b) is some(division) { (a, b) = (b, division.remainder) }
  a == Nat.from_u64(1)
}

type Step = add(u8) | subtract(u8) | multiply(u8) | divide(u8)
type Steps = List<Step> where it.size <= 10

// Each step uses an earlier number again, so that the two have large factors in common.
test "numbers of many limbs stay in lowest terms" (a: Int, b: Int, c: Int, steps: Steps) {
  var numbers: List<Ratio> = [Ratio(a, b | 1), Ratio(b, c | 1), Ratio(c, a | 1)]
  for step in steps {
    last = numbers[numbers.size - 1]
    next = match step {
      :add(i) => last.plus(numbers[i % numbers.size])
      :subtract(i) => last.minus(numbers[i % numbers.size])
      :multiply(i) => last.times(numbers[i % numbers.size])
      :divide(i) => last.divided_by(numbers[i % numbers.size]) else continue
    }

    numbers.push(next)
  }

  expect numbers.all(number => number.is_in_lowest_terms())
}

test "numbers may outgrow an Int" {
  large = Ratio(Int.min_value(), -1)
  expect "{large.times(large)}" == "85070591730234615865843651857942052864"
  expect large.round(:floor) is none
}

test "a number is shown as a decimal only if that's exact" {
  expect "{Ratio(300)} {Ratio(0)} {Ratio(-25, 2)}" == "300 0 -12.5"
  expect "{Ratio(1, 1024)} {Ratio(-1, 100)} {Ratio(-100, 3)}" == "0.0009765625 -0.01 -100/3"
}

test "a decimal reads back" (digits: Int, twos: u8, fives: u8) {
  denominator = Integer.from_int(2).pow(twos).mul(Integer.from_int(5).pow(fives))
  number = in_lowest_terms(Integer.from_int(digits), denominator)
  expect Ratio.parse("{number}") == number
}

test "only decimals are read" {
  expect Ratio.parse("-.25") == Ratio(-1, 4)
  expect Ratio.parse("+007.50") == Ratio(15, 2)
  expect Ratio.parse(
    each("", ".", "-", "5.", ".-5", "1.2.3", " 1", "1e3", "1/2", "--1", "-+1", "+-1")
  ) is none
}

test "rounding follows the mode that's asked for" {
  expect Ratio(5, 2).round(:half_even) == 2
  expect Ratio(5, 2).round(:half_up) == 3
  expect Ratio(-1, 3).round(:floor) == -1
}

test "a float is converted exactly" {
  expect Ratio.from_float(-812.375) == Ratio(-6499, 8)
  expect Ratio.from_float(0.1) == Ratio(3602879701896397, 1 << 55)
  expect Ratio.from_float(each(F64.infinity(), 0.0 / 0.0)) is none

  extreme = each(F64.from_bits(1), F64.max_value())
  expect Ratio.from_float(extreme)?.to_float() == extreme
}

test "any finite float comes back" (number: F64) {
  if number.is_finite() { expect Ratio.from_float(number)?.to_float() == number }
}
