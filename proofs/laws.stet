// The laws of arithmetic that simplifying relies on.

part of rational

pub proof fn times_commutes(x: Rational, y: Rational) { claim x.times(y) == y.times(x) }

pub proof fn plus_associates(x: Rational, y: Rational, z: Rational) {
  claim x.plus(y).plus(z) == x.plus(y.plus(z))

  is_its_own_fraction(z)
  add_fractions(x.top * y.bottom + y.top * x.bottom, x.bottom * y.bottom, z.top, z.bottom)
  add_fractions(x.top, x.bottom, y.top * z.bottom + z.top * y.bottom, y.bottom * z.bottom)
}

pub proof fn times_associates(x: Rational, y: Rational, z: Rational) {
  claim x.times(y).times(z) == x.times(y.times(z))

  is_its_own_fraction(x)
  is_its_own_fraction(z)
  multiply_fractions(x.top * y.top, x.bottom * y.bottom, z.top, z.bottom)
  multiply_fractions(x.top, x.bottom, y.top * z.top, y.bottom * z.bottom)
}

pub proof fn times_distributes(x: Rational, y: Rational, z: Rational) {
  claim x.times(y.plus(z)) == x.times(y).plus(x.times(z))

  (top, bottom) = (y.top * z.bottom + z.top * y.bottom, y.bottom * z.bottom)
  is_its_own_fraction(x)
  multiply_fractions(x.top, x.bottom, top, bottom)
  add_fractions(x.top * y.top, x.bottom * y.bottom, x.top * z.top, x.bottom * z.bottom)
  equal_fractions(
    x.top * top,
    x.bottom * bottom,
    x.top * y.top * (x.bottom * z.bottom) + x.top * z.top * (x.bottom * y.bottom),
    x.bottom * y.bottom * (x.bottom * z.bottom),
  )
}

pub proof fn zero_and_one(x: Rational) {
  claim x.plus(whole(0)) == x and whole(0).plus(x) == x
  claim x.times(whole(1)) == x and whole(1).times(x) == x
  claim x.times(whole(0)) == whole(0) and whole(0).times(x) == whole(0)

  is_its_own_fraction(x)
  add_fractions(x.top, x.bottom, 0, 1)
  multiply_fractions(x.top, x.bottom, 1, 1)
  multiply_fractions(x.top, x.bottom, 0, 1)
  equal_fractions(0, x.bottom, 0, 1)
}

pub proof fn negation_cancels(x: Rational) {
  claim x.negated().negated() == x

  times_associates(whole(-1), whole(-1), x)
  zero_and_one(x)
}

pub proof fn product_is_zero(x: Rational, y: Rational) {
  claim (x.times(y) == whole(0)) == (x == whole(0) or y == whole(0))

  is_its_own_fraction(x)
  equal_fractions(x.top, x.bottom, 0, 1)
  equal_fractions(x.top * y.top, x.bottom * y.bottom, 0, 1)
}

pub proof fn reciprocal_cancels(x: Rational) {
  require x != whole(0)
  claim x.times(x.reciprocal()) == whole(1) and x.reciprocal().times(x) == whole(1)
  claim x.reciprocal() != whole(0) and x.reciprocal().reciprocal() == x

  is_its_own_fraction(x)
  multiply_fractions(x.top, x.bottom, x.bottom, x.top)
  equal_fractions(x.top * x.bottom, x.bottom * x.top, 1, 1)
  flip_fraction(x.bottom, x.top)
}

pub proof fn reciprocal_of_product(x: Rational, y: Rational) {
  require x.times(y) != whole(0)
  claim x != whole(0) and y != whole(0)
  claim x.times(y).reciprocal() == x.reciprocal().times(y.reciprocal())

  zero_and_one(x)
  zero_and_one(y)
  flip_fraction(x.top * y.top, x.bottom * y.bottom)
  multiply_fractions(x.bottom, x.top, y.bottom, y.top)
}

pub proof fn order_is_total(x: Rational, y: Rational) {
  claim x.is_at_most(y) or y.is_at_most(x)
  claim if x.is_at_most(y) and y.is_at_most(x) { x == y }

  equal_fractions(x.top, x.bottom, y.top, y.bottom)
}

pub proof fn order_is_transitive(x: Rational, y: Rational, z: Rational) {
  claim if x.is_at_most(y) and y.is_at_most(z) { x.is_at_most(z) }
}

pub proof fn plus_keeps_order(x: Rational, y: Rational, z: Rational) {
  require y.is_at_most(z)
  claim x.plus(y).is_at_most(x.plus(z))

  order_fractions(
    x.top * y.bottom + y.top * x.bottom,
    x.bottom * y.bottom,
    x.top * z.bottom + z.top * x.bottom,
    x.bottom * z.bottom,
  )
}
