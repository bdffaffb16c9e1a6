// Keeps track of what a formula divides by. A simplified sum doesn't know where its operators were,
// and may have lost a divisor that cancelled, so a formula keeps a list of them beside its sum.

import ./algebra { Sum }
import ./errors { FormulaError }
import ./evaluation { Context }
import ./rational { whole }

// Something that the formula divides by, which could still turn out to be zero. `offset` is where
// its / is, in the text of `setting` if there's one. It's kept even if it cancels, so that a
// division by zero is refused whichever order the context's values arrive in.
pub type Divisor {
  pub readonly offset: Size,
  pub readonly sum: Sum,
  pub readonly setting: Text? = none,
}
  claim @sum.terms.size > 0

// Refuses a divisor that's zero, and keeps one that isn't known yet.
pub fn check_divisor(offset: Size, sum: Sum, edit divisors: List<Divisor>, setting: Str? = none)
    fails FormulaError {
  claim every name: Text {
    if sum.lacks(name) and divisors_lack(old divisors, name) { divisors_lack(divisors, name) }
  }

  claim every context: Context {
    spec is_nonzero = sum.value_in(context) != whole(0)
    if fails {
      not is_nonzero
    } else {
      none_is_zero(divisors, context) == (none_is_zero(old divisors, context) and is_nonzero)
    }
  }

  claim every context: Context {
    if are_inner_first(old divisors, context)
        and (sum.is_defined(context) or not none_is_zero(old divisors, context)) {
      are_inner_first(divisors, context)
    }
  }

  claim fails == sum.is_zero()

  if sum.is_zero() {
    fail FormulaError { offset, problem: :division_by_zero, setting }
  }

  if not sum.is_constant() { divisors.push(Divisor { offset, sum, setting }) }
}

// A sheet does these two things to a setting's divisors, before other settings use them.

// Says that the divisors are in this setting's text, apart from those that came from another's.
pub fn placed_in(name: Str, divisors: [Divisor]) -> List<Divisor> {
  claim can_stand_for(result, divisors)

  divisors.map(divisor => Divisor { ..divisor, setting: divisor.setting else Text(name) })
}

// Each reference brings its setting's divisors, so they'd multiply from one setting to the next.
// Of those that are equal, only the first could be reported.
pub fn without_repeats(divisors: [Divisor]) -> List<Divisor> {
  claim can_stand_for(result, divisors)

  var kept = List<Divisor>(), seen = Set<Sum>()
  for divisor in divisors {
    invariant every sum in seen {
      any earlier in kept { earlier.sum == sum }
    }

    if seen.has(divisor.sum) { continue }
    seen.add(divisor.sum)
    kept.push(divisor)
  }

  kept
}

// What a list of divisors tells, for claims.

pub spec fn divisors_lack(divisors: [Divisor], name: Str) -> Bool {
  every divisor in divisors { divisor.sum.lacks(name) }
}

pub spec fn none_is_zero(divisors: [Divisor], context: Context) -> Bool {
  every divisor in divisors { divisor.sum.value_in(context) != whole(0) }
}

// A divisor only divides by zero itself if one before it is zero.
pub spec fn are_inner_first(divisors: [Divisor], context: Context) -> Bool {
  every at in 0..divisors.size {
    if none_is_zero(divisors[..at], context) { divisors[at].sum.is_defined(context) }
  }
}

// The two lists are zero in the same contexts, and the first needs no more than the second.
spec fn can_stand_for(divisors: [Divisor], original: [Divisor]) -> Bool {
  (every name: Text {
    if divisors_lack(original, name) { divisors_lack(divisors, name) }
  })
    and every context: Context {
      none_is_zero(divisors, context) == none_is_zero(original, context)
        and if are_inner_first(original, context) { are_inner_first(divisors, context) }
    }
}

pub proof fn join_divisors(first: [Divisor], second: [Divisor]) {
  claim every context: Context {
    if are_inner_first(second, context) {
      now_test(first + second, first, none_is_zero(second, context), context)
    }
  }
}

// The divisors test all that they did before, and now test the condition as well.
pub spec fn now_test(
  divisors: [Divisor],
  before: [Divisor],
  condition: Bool,
  context: Context,
) -> Bool {
  none_is_zero(divisors, context) == (none_is_zero(before, context) and condition)
    and if are_inner_first(before, context) { are_inner_first(divisors, context) }
}
