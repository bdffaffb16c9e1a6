// Simplifies min, max and clamp.
//
// Two arguments can be compared before the context is known only if they differ by a constant. Even
// 1em and 2em can't be, since a value may be negative.

import ./algebra { Sum }
import ./order
import ./syntax { Function }

pub fn call_of(function: Function, take arguments: List<Sum>) -> Sum {
  require function.accepts(arguments.size)

  if function != :clamp { return extreme_of(function, arguments) }

  high = arguments.remove(2)
  preferred = arguments.remove(1)
  clamp_of(arguments.remove(0), preferred, high)
}

// As in CSS, this means max(low, min(preferred, high)), so low wins if it's above high.
fn clamp_of(take low: Sum, take preferred: Sum, take high: Sum) -> Sum {
  if is_always_at_most(preferred, low) or is_always_at_most(high, low) { return low }
  if preferred.terms == high.terms {
    return extreme_of(:max, [low, extreme_of(:min, [preferred, high])])
  }

  Sum.of_base(:call(:clamp, [low, preferred, high]))
}

fn extreme_of(function: Function, take arguments: List<Sum>) -> Sum {
  require function != :clamp, arguments.size > 0

  var candidates = List<Sum>()
  for argument in take arguments { candidates.append(candidates_in(function, argument)) }

  candidates.sort_with(order.is_sum_before)
  var kept = without_losers(function, candidates)
  if kept.size == 1 { kept.remove(0) } else { Sum.of_base(:call(function, kept)) }
}

// Opens up a nested call of the same function, as min(a, min(b, c)) is min(a, b, c).
fn candidates_in(function: Function, take argument: Sum) -> List<Sum> {
  if argument.lone_base() is some(:call(inner, nested)) and inner == function { return nested }
  [argument]
}

fn without_losers(function: Function, take sorted: List<Sum>) -> List<Sum> {
  var kept = List<Sum>()
  for candidate in take sorted {
    if kept.last() is some(last) {
      if always_wins(function, last, candidate) { continue }
      if always_wins(function, candidate, last) { _ = kept.pop() }
    }

    kept.push(candidate)
  }

  kept
}

fn always_wins(function: Function, winner: Sum, loser: Sum) -> Bool {
  if function == :min { is_always_at_most(winner, loser) } else { is_always_at_most(loser, winner) }
}

fn is_always_at_most(a: Sum, b: Sum) -> Bool {
  a.terms == b.terms and a.constant.compare(b.constant) <= 0
}
