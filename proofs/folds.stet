// How a list's sum or product changes when the list is joined, reordered or scaled.

part of rational

pub proof fn fold_of_one(operation: Operation, x: Rational) {
  claim fold(operation, [x]) == x

  zero_and_one(x)
}

pub proof fn fold_of_joined(operation: Operation, xs: [Rational], ys: [Rational]) {
  decreases ys.size
  claim fold(operation, xs + ys) == operation.apply(fold(operation, xs), fold(operation, ys))

  zero_and_one(fold(operation, xs))
  if ys.last() is some(last) {
    rest = ys[..ys.size - 1]
    fold_of_joined(operation, xs, rest)
    plus_associates(fold(operation, xs), fold(operation, rest), last)
    times_associates(fold(operation, xs), fold(operation, rest), last)
  }
}

proof fn fold_without(operation: Operation, xs: [Rational], at: Int) {
  require 0 <= at < xs.size
  claim fold(operation, xs) == operation.apply(fold(operation, xs[..at] + xs[at + 1..]), xs[at])

  (before, after) = (fold(operation, xs[..at]), fold(operation, xs[at + 1..]))
  fold_of_joined(operation, xs[..at + 1], xs[at + 1..])
  last_two_swap(operation, before, xs[at], after)
}

pub proof fn last_two_swap(operation: Operation, x: Rational, y: Rational, z: Rational) {
  claim operation.apply(operation.apply(x, y), z) == operation.apply(operation.apply(x, z), y)

  plus_associates(x, y, z)
  plus_associates(x, z, y)
  times_associates(x, y, z)
  times_associates(x, z, y)
}

pub proof fn fold_of_reordered(operation: Operation, xs: [Rational], ys: [Rational]) {
  require is_permutation(xs, ys)
  decreases xs.size
  claim fold(operation, xs) == fold(operation, ys)

  if xs.last() is some(last) {
    if ys.find(last) is some(at) {
      fold_without(operation, ys, at)
      fold_of_reordered(operation, xs[..xs.size - 1], ys[..at] + ys[at + 1..])
    }
  }
}

pub proof fn sum_of_scaled(scale: Rational, xs: [Rational], scaled: [Rational]) {
  require scaled.size == xs.size, every i in 0..xs.size { scaled[i] == scale.times(xs[i]) }
  decreases xs.size
  claim fold(:add, scaled) == scale.times(fold(:add, xs))

  zero_and_one(scale)
  if xs.last() is some(last) {
    sum_of_scaled(scale, xs[..xs.size - 1], scaled[..xs.size - 1])
    times_distributes(scale, fold(:add, xs[..xs.size - 1]), last)
  }
}

pub proof fn product_of_reciprocals(xs: [Rational], flipped: [Rational]) {
  require fold(:multiply, xs) != whole(0), flipped.size == xs.size
  require every i in 0..xs.size {
    if xs[i] != whole(0) { flipped[i] == xs[i].reciprocal() }
  }

  decreases xs.size
  claim every x in xs { x != whole(0) }
  claim fold(:multiply, flipped) == fold(:multiply, xs).reciprocal()

  if xs.last() is some(last) {
    reciprocal_of_product(fold(:multiply, xs[..xs.size - 1]), last)
    product_of_reciprocals(xs[..xs.size - 1], flipped[..xs.size - 1])
  }
}

pub proof fn middle_two_swap(
  operation: Operation,
  w: Rational,
  x: Rational,
  y: Rational,
  z: Rational,
) {
  claim operation.apply(operation.apply(w, x), operation.apply(y, z))
    == operation.apply(operation.apply(w, y), operation.apply(x, z))

  plus_associates(w.plus(x), y, z)
  plus_associates(w.plus(y), x, z)
  times_associates(w.times(x), y, z)
  times_associates(w.times(y), x, z)
  last_two_swap(operation, w, x, y)
}
