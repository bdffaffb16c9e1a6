// Why taking common factors out early doesn't change a sum or a product.

part of ratio

proof fn sum_is_exact(left: Ratio, right: Ratio, common: Int, mine: Int, theirs: Int, part: Ratio) {
  spec (a, b) = (left.numerator.value(), left.denominator.value())
  spec (c, d) = (right.numerator.value(), right.denominator.value())
  spec (top, bottom) = (part.numerator.value(), part.denominator.value())

  require mine * common == b, theirs * common == d
  require top * common == (a * theirs + c * mine) * bottom

  claim left.exact().plus(right.exact()) == fraction(top, bottom * (mine * theirs))

  rational.add_fractions(a, b, c, d)
  rational.equal_fractions(top, bottom * (mine * theirs), a * d + c * b, b * d)
}

proof fn product_is_exact(left: Ratio, right: Ratio, x: Ratio, y: Ratio) {
  spec (a, b) = (left.numerator.value(), left.denominator.value())
  spec (c, d) = (right.numerator.value(), right.denominator.value())
  spec (p, q) = (x.numerator.value(), x.denominator.value())
  spec (r, s) = (y.numerator.value(), y.denominator.value())

  require x.exact() == fraction(a, d), y.exact() == fraction(c, b)

  claim left.exact().times(right.exact()) == fraction(p * r, q * s)

  rational.multiply_fractions(a, b, c, d)
  rational.multiply_fractions(p, q, r, s)
}
