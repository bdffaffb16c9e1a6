// Simplifies min, max and clamp.
//
// Two arguments can be compared before the context is known only if they differ by a constant. Even
// 1em and 2em can't be, since a value may be negative.

part proofs/extremes

import ./algebra { Sum, are_defined, sums_fit, sums_lack, values_of }
import ./evaluation { Context, applied, extreme, winner, wins }
import ./order
import ./rational { Rational }
import ./syntax { Function }

// Whether min(a, min(b, c)) becomes min(a, b, c). Supplying values keeps it as it is, since once
// min(b, c) is opened, it can't be compared with a min(b, c) + 1px that a later value leaves. The
// order of the values would then decide how far a formula is simplified.
pub type NestedCalls = opened | kept

pub fn call_of(function: Function, take arguments: List<Sum>, nested_calls: NestedCalls) -> Sum {
  require function.accepts(arguments.size)
  claim every name: Text {
    if sums_lack(old arguments, name) { result.lacks(name) }
  }

  claim every room: Int {
    if room > 0 and sums_fit(old arguments, room - 1) { result.fits_as_factor(room) }
  }

  claim every context: Context {
    if are_defined(old arguments, context) {
      result.equals(applied(function, values_of(old arguments, context)), context)
    }
  }

  if function != :clamp { return extreme_of(function, arguments, nested_calls) }

  high = arguments.remove(2)
  preferred = arguments.remove(1)
  clamp_of(arguments.remove(0), preferred, high, nested_calls)
}

// As in CSS, this means max(low, min(preferred, high)), so low wins if it's above high.
fn clamp_of(take low: Sum, take preferred: Sum, take high: Sum, nested_calls: NestedCalls) -> Sum {
  spec arguments = [old low, old preferred, old high]
  claim every name: Text {
    if sums_lack(arguments, name) { result.lacks(name) }
  }

  claim every room: Int {
    if room > 0 and sums_fit(arguments, room - 1) { result.fits_as_factor(room) }
  }

  claim every context: Context {
    if are_defined(arguments, context) {
      result.equals(applied(:clamp, values_of(arguments, context)), context)
    }
  }

  proof algebra.one_more_level_fits_a_factor()
  proof low_wins_a_clamp(low, preferred, high)
  if is_always_at_most(preferred, low) or is_always_at_most(high, low) { return low }
  if preferred.terms == high.terms {
    return extreme_of(:max, [low, lesser_of(preferred, high)], nested_calls)
  }

  Sum.of_base(:call(:clamp, [low, preferred, high]))
}

// `extreme_of` could make a call of these two, which would be nested deeper than the clamp was.
fn lesser_of(take a: Sum, take b: Sum) -> Sum {
  proved require a.terms == b.terms
  claim result == old a or result == old b
  claim every context: Context {
    result.value_in(context) == winner(:min, (old a).value_in(context), (old b).value_in(context))
  } by {
    rational.order_is_total((old a).value_in(context), (old b).value_in(context))
  }

  proof constants_decide(b, a)
  if is_always_at_most(a, b) { a } else { b }
}

fn extreme_of(function: Function, take arguments: List<Sum>, nested_calls: NestedCalls) -> Sum {
  require function != :clamp, arguments.size > 0
  claim every name: Text {
    if sums_lack(old arguments, name) { result.lacks(name) }
  }

  claim every room: Int {
    if room > 0 and sums_fit(old arguments, room - 1) { result.fits_as_factor(room) }
  }

  claim every context: Context {
    if are_defined(old arguments, context) {
      result.equals(extreme(function, values_of(old arguments, context)), context)
    }
  }

  var candidates = List<Sum>()
  for at, argument in take arguments {
    invariant have_same_bounds(function, candidates, (old arguments)[..at])
    invariant every name: Text {
      if sums_lack(old arguments, name) { sums_lack(candidates, name) }
    }

    invariant every room: Int {
      if sums_fit(old arguments, room) { sums_fit(candidates, room) }
    }

    more: List<Sum> = if nested_calls == :opened {
      candidates_in(function, argument)
    } else {
      [argument]
    }

    proof join_candidates(function, candidates, more, old arguments, at)
    candidates.append(more)
  }

  spec unsorted = candidates
  candidates.sort_with(order.is_sum_before)
  proof reorder_candidates(function, candidates, unsorted)
  var kept = without_losers(function, candidates)
  proof algebra.one_more_level_fits_a_factor()
  proof same_bounds_give_same_extreme(function, kept, old arguments)
  if kept.size == 1 { kept.remove(0) } else { Sum.of_base(:call(function, kept)) }
}

// Opens up a nested call of the same function, as min(a, min(b, c)) is min(a, b, c).
fn candidates_in(function: Function, take argument: Sum) -> List<Sum> {
  require function != :clamp
  claim result.size > 0 and have_same_bounds(function, result, [old argument])
  claim every name: Text {
    if (old argument).lacks(name) { sums_lack(result, name) }
  }

  claim every room: Int {
    if (old argument).fits(room) { sums_fit(result, room) }
  }

  if argument.lone_base() is some(:call(inner, nested)) and inner == function {
    proof algebra.one_more_level_fits_a_factor()
    proof open_up_call(function, nested, argument)
    return nested
  }

  [argument]
}

fn without_losers(function: Function, take sorted: List<Sum>) -> List<Sum> {
  claim (result.size > 0) == ((old sorted).size > 0)
  claim every i in 1..result.size { result[i - 1].terms != result[i].terms }
  claim have_same_bounds(function, result, old sorted)
  claim every name: Text {
    if sums_lack(old sorted, name) { sums_lack(result, name) }
  }

  claim every room: Int {
    if sums_fit(old sorted, room) { sums_fit(result, room) }
  }

  var kept = List<Sum>()
  for at, candidate in take sorted {
    // Whatever has been dropped so far couldn't have won.
    invariant have_same_bounds(function, kept, (old sorted)[..at])

    if kept.last() is some(last) {
      proof drop_a_loser(function, kept, old sorted, at)
      proof rational.order_is_total(last.constant.exact(), candidate.constant.exact())
      if always_wins(function, last, candidate) { continue }
      if always_wins(function, candidate, last) { _ = kept.pop() }
    }

    kept.push(candidate)
  }

  kept
}

fn always_wins(function: Function, a: Sum, b: Sum) -> Bool {
  claim if result { wins_everywhere(function, a, b) }

  if function == :min { is_always_at_most(a, b) } else { is_always_at_most(b, a) }
}

fn is_always_at_most(a: Sum, b: Sum) -> Bool {
  claim if result { wins_everywhere(:min, a, b) }
  claim result == (a.terms == b.terms and a.constant.exact().is_at_most(b.constant.exact()))

  proof constants_decide(a, b)
  a.terms == b.terms and a.constant.compare(b.constant) <= 0
}
