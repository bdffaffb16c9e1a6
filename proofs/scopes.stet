// Defining more settings doesn't change what an earlier text means.

part of reading

// It's the same text, and has all of the other's settings.
spec fn Source.extends(self, earlier: Source) -> Bool {
  @text == earlier.text
    and identical(@units, earlier.units)
    and identical(@context, earlier.context)
    and @scope.extends(earlier.scope)
}

pub proof fn more_settings_change_no_meaning(a: Source, b: Source, room: Int) {
  require b.extends(a), room >= 0
  claim if a.whole_text(room) is some(meaning) { b.whole_text(room) == meaning }

  same_sum(a, b, token_at(a.text, 0), room)
}

proof fn same_sum(a: Source, b: Source, at: Int, room: Int) {
  require b.extends(a), 0 <= at <= a.text.size, room >= 0
  decreases (room, 5, 0)
  claim if a.sum(at, room) is some(reading) { b.sum(at, room) == reading }

  same_product(a, b, at, room)
  if a.product(at, room) is some(left) { same_terms(a, b, left, room) }
}

proof fn same_terms(a: Source, b: Source, left: Reading, room: Int) {
  require b.extends(a), 0 <= left.next <= a.text.size, room >= 0
  decreases (room, 4, a.text.size - left.next)
  claim if a.more_terms(left, room) is some(reading) { b.more_terms(left, room) == reading }

  at = left.next
  if a.has('+', at) or a.has('-', at) {
    same_product(a, b, token_at(a.text, at + 1), room)
    if a.product(token_at(a.text, at + 1), room) is some(right) {
      term = if a.has('-', at) { right.meaning.negated() } else { right.meaning }
      same_terms(a, b, Reading { meaning: left.meaning.plus(term, at), next: right.next }, room)
    }
  }
}

proof fn same_product(a: Source, b: Source, at: Int, room: Int) {
  require b.extends(a), 0 <= at <= a.text.size, room >= 0
  decreases (room, 3, 0)
  claim if a.product(at, room) is some(reading) { b.product(at, room) == reading }

  same_signed(a, b, at, room)
  if a.signed(at, room) is some(left) { same_factors(a, b, left, room) }
}

proof fn same_factors(a: Source, b: Source, left: Reading, room: Int) {
  require b.extends(a), 0 <= left.next <= a.text.size, room >= 0
  decreases (room, 2, a.text.size - left.next)
  claim if a.more_factors(left, room) is some(reading) { b.more_factors(left, room) == reading }

  at = left.next
  if a.has('*', at) or a.has('/', at) {
    same_signed(a, b, token_at(a.text, at + 1), room)
    if a.signed(token_at(a.text, at + 1), room) is some(right) {
      factor = if a.has('/', at) { right.meaning.reciprocal() } else { right.meaning }
      same_factors(a, b, Reading { meaning: left.meaning.times(factor), next: right.next }, room)
    }
  }
}

proof fn same_signed(a: Source, b: Source, at: Int, room: Int) {
  require b.extends(a), 0 <= at <= a.text.size, room >= 0
  decreases (room, 1, a.text.size - at)
  claim if a.signed(at, room) is some(reading) { b.signed(at, room) == reading }

  same_atom(a, b, at, room)
  if a.has('+', at) or a.has('-', at) { same_signed(a, b, token_at(a.text, at + 1), room) }
}

proof fn same_atom(a: Source, b: Source, at: Int, room: Int) {
  require b.extends(a), 0 <= at <= a.text.size, room >= 0
  decreases (room, 0, 0)
  claim if a.atom(at, room) is some(reading) { b.atom(at, room) == reading }

  open = token_at(a.text, name_end(a.text, at))
  if a.has('(', open) and room > 0 {
    inside = token_at(a.text, open + 1)
    prove if a.reference(inside, room) is some(reading) { b.reference(inside, room) == reading }
    same_sum(a, b, inside, room - 1)
    if a.sum(inside, room - 1) is some(first)
        and function_named(a.text[at..name_end(a.text, at)]) is some(function) {
      same_arguments(a, b, function, at, [first.meaning], first.next, room - 1)
    }
  }
}

proof fn same_arguments(
  a: Source,
  b: Source,
  function: Function,
  offset: Int,
  arguments: [Meaning],
  at: Int,
  room: Int,
) {
  require b.extends(a), 0 <= at <= a.text.size, room >= 0, arguments.size > 0
  decreases (room, 6, a.text.size - at)
  claim if a.more_arguments(function, offset, arguments, at, room) is some(reading) {
    b.more_arguments(function, offset, arguments, at, room) == reading
  }

  if a.has(',', at) {
    same_sum(a, b, token_at(a.text, at + 1), room)
    if a.sum(token_at(a.text, at + 1), room) is some(next) {
      same_arguments(a, b, function, offset, arguments + [next.meaning], next.next, room)
    }
  }
}
