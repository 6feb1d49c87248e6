// Grammars as users write them, and what can be done with a derivation without counting.
part proofs/grammar

import ./quotas { Quotas }
import ./refusal { Refusal, StandInRefusal }
import ./shrinking { ask }
import ./skeleton { Derivation, Shape, Skeleton, left_after }
import ./stand_ins { StandIns, are_good }

// A name is a nonterminal, and a token is a terminal.
pub type Symbol<Token: Owned> = token(Token) | name(Text)

// Says that the name may be replaced by these symbols, of which there may be none.
pub data Rule<Token: Owned> { name: Text, symbols: List<Symbol<Token>> }

pub fn Rule.new(take name: Text, take symbols: List<Symbol<Token>>) -> Rule<Token> {
  Rule { name, symbols }
}

// Shrinking always works under quotas, and they hold a skeleton. So a grammar keeps its own
// skeleton in an empty list of them, and needn't copy it for each shrink.
pub type Grammar<Token: Owned> {
  pub readonly rules: List<Rule<Token>>,
  no_quotas: Quotas,
  pub readonly start: ProofOnly<Text>,
  positions: ProofOnly<Map<Text, Size>>,
}
  claim is_skeleton_of(@no_quotas.skeleton, @start, @rules, @positions)
  claim @no_quotas.list.is_empty()

internal fn Grammar.skeleton(self) -> read Skeleton { @no_quotas.skeleton }

// Fails if a name is used but has no rule. If a misspelled name just derived nothing, part of the
// language would silently go untested.
pub fn Grammar.new(start: Str, take rules: List<Rule<Token>>) -> Grammar<Token> fails Refusal {
  claim terminates
  claim never panics
  claim succeeds == defines_every_name(start, old rules)
  claim if succeeds { result.start == start and identical(result.rules, old rules) }

  if not rules.any(rule => rule.name == start) { fail :undefined_name(start) }

  var positions = Map<Text, Size>()
  positions[start] = skeleton.start
  for at, rule in rules {
    invariant positions.get(start) == skeleton.start and are_distinct(positions)
    invariant every earlier in rules[..at] { positions.has(earlier.name) }
    invariant every name, _ in positions { is_defined(name, rules) }

    _ = positions.get_or_insert(rule.name, positions.size)
  }

  shapes = rules.map(rule => shape_of(rule, positions))
  Grammar {
    rules,
    no_quotas: Quotas.empty(Skeleton(positions.size, shapes)),
    start: proof_only(start),
    positions: proof_only(positions),
  }
}

fn shape_of<Token: Owned>(rule: Rule<Token>, positions: Map<Text, Size>) -> Shape {
  claim succeeds
    == (positions.has(rule.name) and every symbol in rule.symbols {
      if symbol is :name(name) { positions.has(name) }
    })

  claim if succeeds { is_shape_of(result, rule, positions) }
  claim if succeeds and are_distinct(positions) {
    every child in result.children { child < positions.size }
  }

  var children = List<Size>()
  for symbol in reverse rule.symbols {
    if symbol is :name(name) { children.push(position_of(name, positions)) }
  }

  Shape { name: position_of(rule.name, positions), children }
}

fn position_of(name: Str, positions: Map<Text, Size>) -> Size {
  positions.get(name) else fail Refusal.undefined_name(name)
}

// Whether this is a whole derivation from the start name.
pub fn Grammar.is_valid(self, derivation: Derivation) -> Bool {
  claim result == @derives(derivation)

  @skeleton().is_valid(derivation.rules)
}

// Returns the string that a derivation spells.
pub fn Grammar.tokens<Token: Owned + Copy>(self, derivation: Derivation) -> List<Token>
    fails Refusal {
  claim terminates
  claim never panics
  claim succeeds == @derives(derivation)
  claim if succeeds {
    @rewritten(derivation.rules) is some(symbols) and identical(symbols, as_symbols(result))
  }

  if not @is_valid(derivation) { fail :invalid_derivation }

  // Each place is a rule and the position of one of its symbols. The leftmost is on top.
  var tokens = List<Token>(), places = List<(Size, Size)>()
  for step, applied in derivation.rules {
    invariant are_places(@rules, places)
    invariant @rewritten(derivation.rules[..step]) is some(symbols)
      and stops_at_name(symbols, as_symbols(tokens), symbols_at(@rules, places))

    spec waiting = symbols_at(@rules, places)
    spec rewritten = @rewritten(derivation.rules[..step + 1]) else []
    proof next_rule_replaces_the_name(self, derivation.rules, step, as_symbols(tokens), waiting)
    for at in reverse 0..@rules[applied].symbols.size {
      invariant are_places(@rules, places)
      invariant identical(symbols_at(@rules, places), @rules[applied].symbols[at..] + waiting)

      places.push((applied, at))
    }

    while places.pop() is some((rule, at)) {
      invariant identical(rewritten, as_symbols(tokens) + symbols_at(@rules, places))
      decreases places.size

      match @rules[rule].symbols[at] {
        :token(token) => tokens.push(token)
        :name(_) => break  // The next rule replaces this name.
      }
    }
  }

  tokens
}

// One of a rule's symbols as fold sees it, with a value in place of a name.
pub type Piece<Token: Owned, Value: Owned> = token(Token) | value(Value)

// Works out a value for a derivation, such as a syntax tree or an expression's result. It calls
// combine once for each rule that was applied, from the last to the first, so children come before
// their parent.
pub fn Grammar.fold<Token: Owned + Copy, Value: Owned, E>(
  self,
  derivation: Derivation,
  combine: fn(Rule<Token>, take List<Piece<Token, Value>>) -> Value fails E,
) -> Value fails Refusal | E {
  if not @is_valid(derivation) { fail Refusal.invalid_derivation }

  var values = List<Value>()
  for step, rule in reverse derivation.rules {
    // There's a value for each name that the earlier rules leave.
    invariant left_after(@skeleton(), [skeleton.start], derivation.rules[..step]) is some(names)
      and names.size == values.size

    prove derivation.rules[..step + 1][..step] == derivation.rules[..step]
    spec others = values.size - @skeleton().children_of(rule).size
    var pieces = List<Piece<Token, Value>>()
    for at, symbol in @rules[rule].symbols {
      invariant values.size == others + names_in(@rules[rule].symbols[at..], @positions).size

      pieces.push(match symbol {
        :token(token) => :token(token)
        :name(_) => :value(values.pop() else never)
      })
    }

    values.push(combine(@rules[rule], pieces))
  }

  values.pop() else never
}

// Returns a derivation that still fails the user's test and is no larger, though a smaller one may
// exist. still_fails is asked about the given derivation first, and only ever about valid ones.
pub fn Grammar.shrink<Token: Owned, E>(
  self,
  derivation: Derivation,
  still_fails: fn(Derivation) -> Bool fails E,
) -> Derivation fails Refusal | E {
  claim if succeeds { @derives(result) and result.size() <= derivation.size() }
  claim if succeeds { ask(result, _) returned true }

  if not @is_valid(derivation) { fail Refusal.invalid_derivation }
  shrinking.shrink(@no_quotas, derivation, still_fails)
}

// Shrinks, and then makes one pass that swaps each subtree for its name's stand-in if that still
// fails. A stand-in is a whole derivation of any name. A swap is skipped if it would be larger than
// the given derivation.
pub fn Grammar.shrink_with_stand_ins<Token: Owned, E>(
  self,
  derivation: Derivation,
  stand_ins: [Derivation],
  still_fails: fn(Derivation) -> Bool fails E,
) -> Derivation fails StandInRefusal | Refusal | E {
  claim if succeeds { @derives(result) and result.size() <= derivation.size() }
  claim if succeeds { ask(result, _) returned true }

  checked = StandIns(@no_quotas, stand_ins)
  checked.fill(@shrink(derivation, still_fails), derivation.size(), still_fails)
}

// The terms that the claims use. They're a textbook's, and only about what the user wrote.

pub spec fn Grammar.derives<Token: Owned>(self, derivation: Derivation) -> Bool {
  claim result == @skeleton().derives(derivation.rules) by {
    skeleton_follows_rules(self, derivation.rules)
    tokens_have_no_names(@rewritten(derivation.rules) else [], @positions)
  }

  @rewritten(derivation.rules) is some(symbols) and every symbol in symbols { symbol is :token(_) }
}

// What the start name becomes when each of these rules in turn replaces the leftmost name. It's
// none if one of them isn't a rule for that name.
pub spec fn Grammar.rewritten<Token: Owned>(self, applied: [Size]) -> [Symbol<Token>]? {
  position = applied.last() else return [:name(@start)]
  symbols = try @rewritten(applied[..applied.size - 1])
  rule = try @rules.get(position)
  at = try symbols.find_where(symbol => symbol is :name(_))
  if symbols[at] is :name(name) and name == rule.name {
    return symbols[..at] + rule.symbols + symbols[at + 1..]
  }

  none
}

// Whether each stand-in is a whole derivation of a name, and no two have the same name.
pub spec fn Grammar.accepts_stand_ins<Token: Owned>(self, stand_ins: [Derivation]) -> Bool {
  are_good(@skeleton(), stand_ins)
}

// Another name for accepts_stand_ins, which users' claims may have.
pub spec fn Grammar.accepts<Token: Owned>(self, stand_ins: [Derivation]) -> Bool {
  @accepts_stand_ins(stand_ins)
}

pub spec fn as_symbols<Token: Owned>(tokens: [Token]) -> [Symbol<Token>] {
  tokens.map(token => :token(token))
}

pub spec fn defines_every_name<Token: Owned>(start: Str, rules: [Rule<Token>]) -> Bool {
  is_defined(start, rules) and every rule in rules {
    every symbol in rule.symbols {
      if symbol is :name(name) { is_defined(name, rules) }
    }
  }
}

spec fn is_defined<Token: Owned>(name: Str, rules: [Rule<Token>]) -> Bool {
  any rule in rules { rule.name == name }
}
