// A fixed order for the parts of a simplified formula. Sorting by it puts like terms side by side,
// and gives a + b and b + a the same form. It says nothing about which part is larger.

import ./algebra { Base, Factor, Sum, Term }

// Sums that differ only by a constant end up side by side.
pub fn is_sum_before(a: Sum, b: Sum) -> Bool { compare_sums(a, b) < 0 }

// Coefficients are ignored, so like terms tie.
pub fn is_term_before(a: Term, b: Term) -> Bool { compare_factor_lists(a.factors, b.factors) < 0 }

pub fn is_factor_before(a: Factor, b: Factor) -> Bool { compare_factors(a, b) < 0 }

fn compare_sums(a: Sum, b: Sum) -> Int {
  by_terms = compare_lists(a.terms, b.terms, compare_terms)
  if by_terms != 0 { by_terms } else { a.constant.compare(b.constant) }
}

fn compare_terms(a: Term, b: Term) -> Int {
  by_factors = compare_factor_lists(a.factors, b.factors)
  if by_factors != 0 { by_factors } else { a.coefficient.compare(b.coefficient) }
}

fn compare_factor_lists(a: [Factor], b: [Factor]) -> Int { compare_lists(a, b, compare_factors) }

fn compare_factors(a: Factor, b: Factor) -> Int {
  by_base = compare_bases(a.base, b.base)
  if by_base != 0 { by_base } else { compare(a.is_inverse, b.is_inverse) }
}

fn compare_bases(a: Base, b: Base) -> Int {
  if a is :value(x) and b is :value(y) { return compare(x, y) }
  if a is :group(x) and b is :group(y) { return compare_sums(x, y) }
  if a is :call(f, xs) and b is :call(g, ys) and f == g {
    return compare_lists(xs, ys, compare_sums)
  }

  compare(rank(a), rank(b))
}

fn rank(base: Base) -> Int {
  match base {
    :value(_) => 0
    :group(_) => 1
    :call(function, _) => 2 + Int(function)
  }
}

// A list comes after the longer ones that it starts, so that a constant is last in min(1em, 2px).
fn compare_lists<T>(a: [T], b: [T], compare_items: fn(T, T) -> Int) -> Int {
  for i in 0..min(a.size, b.size) {
    by_item = compare_items(a[i], b[i])
    if by_item != 0 { return by_item }
  }

  compare(b.size, a.size)
}

fn compare<T: Ordered>(a: T, b: T) -> Int {
  if a < b { -1 } else if b < a { 1 } else { 0 }
}
