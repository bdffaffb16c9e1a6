// Why dropping and regrouping the arguments of a min or a max doesn't change it.
//
// The least of some numbers is settled by which numbers are at most all of them, and the greatest
// likewise. So each step only has to leave those bounds as they were.

part of extremes

spec fn wins_everywhere(function: Function, a: Sum, b: Sum) -> Bool {
  every context: Context { wins(function, a.value_in(context), b.value_in(context)) }
}

spec fn is_bound(function: Function, bound: Rational, sums: [Sum], context: Context) -> Bool {
  every sum in sums { wins(function, bound, sum.value_in(context)) }
}

spec fn have_same_bounds(function: Function, sums: [Sum], original: [Sum]) -> Bool {
  every context: Context {
    if are_defined(original, context) {
      are_defined(sums, context)
        and (sums.size > 0) == (original.size > 0)
        and every bound: Rational {
          is_bound(function, bound, sums, context) == is_bound(function, bound, original, context)
        }
    }
  }
}

proof fn bound_of_extreme(function: Function, bound: Rational, numbers: [Rational]) {
  require numbers.size > 0
  decreases numbers.size
  claim wins(function, bound, extreme(function, numbers))
    == every x in numbers { wins(function, bound, x) }

  if numbers.size > 1 {
    (rest, last) = (numbers[..numbers.size - 1], numbers[numbers.size - 1])
    bound_of_extreme(function, bound, rest)

    // One of the two wins, and a bound of the winner is a bound of the other.
    rational.order_is_total(extreme(function, rest), last)
  }
}

proof fn bound_of_sums(function: Function, bound: Rational, sums: [Sum], context: Context) {
  require sums.size > 0
  claim wins(function, bound, extreme(function, values_of(sums, context)))
    == is_bound(function, bound, sums, context)

  bound_of_extreme(function, bound, values_of(sums, context))
}

proof fn same_bounds_give_same_extreme(function: Function, sums: [Sum], original: [Sum]) {
  require original.size > 0, have_same_bounds(function, sums, original)
  claim every context: Context {
    if are_defined(original, context) {
      extreme(function, values_of(sums, context)) == extreme(function, values_of(original, context))
    }
  } by {
    (x, y) =
      (extreme(function, values_of(sums, context)), extreme(function, values_of(original, context)))
    bound_of_sums(function, x, sums, context)
    bound_of_sums(function, y, sums, context)
    bound_of_sums(function, x, original, context)
    bound_of_sums(function, y, original, context)
    rational.order_is_total(x, y)
  }
}

proof fn open_up_call(function: Function, nested: [Sum], call: Sum) {
  require every context: Context {
    if call.is_defined(context) {
      nested.size > 0
        and are_defined(nested, context)
        and call.value_in(context) == extreme(function, values_of(nested, context))
    }
  }

  claim have_same_bounds(function, nested, [call])

  prove every context: Context {
    every bound: Rational {
      if call.is_defined(context) {
        is_bound(function, bound, nested, context) == wins(function, bound, call.value_in(context))
      }
    }
  } by {
    if nested.size > 0 { bound_of_sums(function, bound, nested, context) }
  }
}

proof fn join_candidates(function: Function, candidates: [Sum], more: [Sum], all: [Sum], at: Int) {
  require 0 <= at < all.size
  require have_same_bounds(function, candidates, all[..at]),
    have_same_bounds(function, more, [all[at]])
  claim have_same_bounds(function, candidates + more, all[..at + 1])
}

proof fn reorder_candidates(function: Function, sums: [Sum], original: [Sum]) {
  require is_permutation(sums, original)
  claim have_same_bounds(function, sums, original)
  claim every room: Int {
    if sums_fit(original, room) { sums_fit(sums, room) }
  }

  claim every name: Text {
    if sums_lack(original, name) { sums_lack(sums, name) }
  }
}

proof fn drop_a_loser(function: Function, kept: [Sum], all: [Sum], at: Int) {
  require 0 <= at < all.size, kept.size > 0, have_same_bounds(function, kept, all[..at])

  spec (rest, last, next) = (kept[..kept.size - 1], kept[kept.size - 1], all[at])
  claim if wins_everywhere(function, last, next) { have_same_bounds(function, kept, all[..at + 1]) }
  claim if wins_everywhere(function, next, last) {
    have_same_bounds(function, rest + [next], all[..at + 1])
  }

  pass_bounds_on(function, last, next)
  pass_bounds_on(function, next, last)
}

proof fn pass_bounds_on(function: Function, a: Sum, b: Sum) {
  claim every context: Context {
    every bound: Rational {
      if wins_everywhere(function, a, b) and wins(function, bound, a.value_in(context)) {
        wins(function, bound, b.value_in(context))
      }
    }
  }
}

proof fn constants_decide(a: Sum, b: Sum) {
  claim every context: Context {
    if a.terms == b.terms and a.constant.exact().is_at_most(b.constant.exact()) {
      a.value_in(context).is_at_most(b.value_in(context))
    }
  } by {
    rational.plus_keeps_order(
      algebra.total_of(:add, a.terms, context),
      a.constant.exact(),
      b.constant.exact(),
    )
  }
}

proof fn low_wins_a_clamp(low: Sum, preferred: Sum, high: Sum) {
  claim every context: Context {
    if wins_everywhere(:min, preferred, low) or wins_everywhere(:min, high, low) {
      applied(:clamp, values_of([low, preferred, high], context)) == low.value_in(context)
    }
  } by {
    (x, y, z) = (low.value_in(context), preferred.value_in(context), high.value_in(context))

    // The lesser of preferred and high is at most low if either of them is.
    rational.order_is_transitive(y, z, x)
    rational.order_is_transitive(z, y, x)
  }
}
