// Shows that the skeleton, which the other proofs are about, stands for the user's rules.
part of grammar

spec fn is_skeleton_of<Token: Owned>(
  bones: Skeleton,
  start: Str,
  rules: [Rule<Token>],
  positions: Map<Text, Size>,
) -> Bool {
  positions.get(start) == skeleton.start
    and are_distinct(positions)
    and bones.shapes.size == rules.size
    and every at, rule in rules { is_shape_of(bones.shapes[at], rule, positions) }
}

spec fn are_distinct(positions: Map<Text, Size>) -> Bool {
  every name, position in positions {
    position < positions.size and every other, same in positions {
      if position == same { name == other }
    }
  }
}

spec fn is_shape_of<Token: Owned>(
  shape: Shape,
  rule: Rule<Token>,
  positions: Map<Text, Size>,
) -> Bool {
  positions.get(rule.name) == shape.name and shape.children == names_in(rule.symbols, positions)
}

// The positions of the names among these symbols, last first.
spec fn names_in<Token: Owned>(symbols: [Symbol<Token>], positions: Map<Text, Size>) -> [Size] {
  first = symbols.first() else return []
  rest = names_in(symbols[1..], positions)
  if first is :name(name) { rest + [positions.get(name) else positions.size] } else { rest }
}

proof fn names_in_parts<Token: Owned>(
  a: [Symbol<Token>],
  b: [Symbol<Token>],
  positions: Map<Text, Size>,
) {
  claim names_in(a + b, positions) == names_in(b, positions) + names_in(a, positions)

  if a.size > 0 { names_in_parts(a[1..], b, positions) }
}

proof fn tokens_have_no_names<Token: Owned>(symbols: [Symbol<Token>], positions: Map<Text, Size>) {
  claim names_in(symbols, positions).is_empty() == every symbol in symbols { symbol is :token(_) }

  if symbols.size > 0 { tokens_have_no_names(symbols[1..], positions) }
}

proof fn skeleton_follows_rules<Token: Owned>(grammar: Grammar<Token>, applied: [Size]) {
  spec left = left_after(grammar.skeleton(), [skeleton.start], applied)
  claim (grammar.rewritten(applied) is none) == (left is none)
  claim if grammar.rewritten(applied) is some(symbols) {
    left == names_in(symbols, grammar.positions)
  }

  if applied.last() is some(position) {
    earlier = applied[..applied.size - 1]
    skeleton_follows_rules(grammar, earlier)
    if grammar.rewritten(earlier) is some(symbols) and grammar.rules.get(position) is some(rule) {
      tokens_have_no_names(symbols, grammar.positions)
      if symbols.find_where(symbol => symbol is :name(_)) is some(at) {
        tokens_have_no_names(symbols[..at], grammar.positions)
        names_in_parts(symbols[..at], symbols[at..], grammar.positions)
        names_in_parts(symbols[..at], rule.symbols, grammar.positions)
        names_in_parts(symbols[..at] + rule.symbols, symbols[at + 1..], grammar.positions)
      }
    }
  }
}

// What `tokens` has on its stack.

spec fn are_places<Token: Owned>(rules: [Rule<Token>], places: [(Size, Size)]) -> Bool {
  every place in places {
    place.0 < rules.size and place.1 < rules[place.0].symbols.size
  }
}

// The symbols at these places, from the top of the stack down.
spec fn symbols_at<Token: Owned>(rules: [Rule<Token>], places: [(Size, Size)]) -> [Symbol<Token>] {
  (rule, at) = places.last() else return []
  symbol = rules.get(rule)?.symbols.get(at) else return []
  [symbol] + symbols_at(rules, places[..places.size - 1])
}

// Whether the symbols are those that are done, then a name, and then those that are waiting, or
// else are all done.
spec fn stops_at_name<Token: Owned>(
  symbols: [Symbol<Token>],
  done: [Symbol<Token>],
  waiting: [Symbol<Token>],
) -> Bool {
  next = symbols.get(done.size) else return identical(symbols, done) and waiting.is_empty()
  next is :name(_) and identical(symbols, done + [next] + waiting)
}

proof fn next_rule_replaces_the_name<Token: Owned>(
  grammar: Grammar<Token>,
  applied: [Size],
  step: Int,
  done: [Symbol<Token>],
  waiting: [Symbol<Token>],
) {
  require 0 <= step < applied.size, grammar.skeleton().derives(applied)
  require every symbol in done { symbol is :token(_) }
  require grammar.rewritten(applied[..step]) is some(symbols)
    and stops_at_name(symbols, done, waiting)
  claim applied[step] < grammar.rules.size
  claim grammar.rewritten(applied[..step + 1]) is some(symbols)
    and identical(symbols, done + grammar.rules[applied[step]].symbols + waiting)

  skeleton.a_misfit_is_final(grammar.skeleton(), [skeleton.start], applied, step + 1)
  skeleton_follows_rules(grammar, applied[..step + 1])
}
