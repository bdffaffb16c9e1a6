// Shows that a number has one form, and that the school rules for fractions hold in any form.

part of rational

spec data Pair { top: Int, bottom: Int }

// This goes by the continued fraction, which equal fractions plainly share.
spec fn lowest_terms(top: Int, bottom: Int) -> Pair {
  require bottom > 0
  decreases bottom
  claim result.bottom > 0 and result.top * bottom == top * result.bottom

  (quotient, rest) = (top.floor_div(bottom), top.floor_mod(bottom))
  if rest == 0 { return Pair { top: quotient, bottom: 1 } }
  flipped = lowest_terms(bottom, rest)
  Pair { top: quotient * flipped.top + flipped.bottom, bottom: flipped.top }
}

proof fn lowest_terms_are_unique(a: Int, b: Int, c: Int, d: Int) {
  require b > 0, d > 0, a * d == c * b
  decreases b
  claim lowest_terms(a, b) == lowest_terms(c, d)

  prove b * c.floor_mod(d) == d * a.floor_mod(b)

  if a.floor_mod(b) != 0 {
    lowest_terms_are_unique(b, a.floor_mod(b), d, c.floor_mod(d))
  }
}

proof fn lowest_terms_are_kept(top: Int, bottom: Int) {
  require bottom > 0

  spec pair = lowest_terms(top, bottom)
  claim lowest_terms(pair.top, pair.bottom) == pair

  lowest_terms_are_unique(pair.top, pair.bottom, top, bottom)
}

pub proof fn is_its_own_fraction(x: Rational) { claim fraction(x.top, x.bottom) == x }

pub proof fn equal_fractions(a: Int, b: Int, c: Int, d: Int) {
  require b != 0, d != 0
  claim (fraction(a, b) == fraction(c, d)) == (a * d == c * b)

  (x, y) = (fraction(a, b), fraction(c, d))
  if a * d == c * b { lowest_terms_are_unique(x.top, x.bottom, y.top, y.bottom) }
}

pub proof fn add_fractions(a: Int, b: Int, c: Int, d: Int) {
  require b != 0, d != 0
  claim fraction(a, b).plus(fraction(c, d)) == fraction(a * d + c * b, b * d)

  (x, y) = (fraction(a, b), fraction(c, d))
  equal_fractions(x.top * y.bottom + y.top * x.bottom, x.bottom * y.bottom, a * d + c * b, b * d)
}

pub proof fn multiply_fractions(a: Int, b: Int, c: Int, d: Int) {
  require b != 0, d != 0
  claim fraction(a, b).times(fraction(c, d)) == fraction(a * c, b * d)

  (x, y) = (fraction(a, b), fraction(c, d))
  equal_fractions(x.top * y.top, x.bottom * y.bottom, a * c, b * d)
}

pub proof fn flip_fraction(a: Int, b: Int) {
  require a != 0, b != 0
  claim fraction(a, b).reciprocal() == fraction(b, a)

  x = fraction(a, b)
  equal_fractions(x.bottom, x.top, b, a)
}

pub proof fn order_fractions(a: Int, b: Int, c: Int, d: Int) {
  require b > 0, d > 0
  claim fraction(a, b).is_at_most(fraction(c, d)) == (a * d <= c * b)
}
