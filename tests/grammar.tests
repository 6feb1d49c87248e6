import derivations { Derivation, Grammar, Numbering, Piece, Rule }
import random
import ./grammars { arithmetic, brackets, grammar_of, roomy, spelling }

test "a name without a rule is refused" {
  expect grammar_of([]) fails :undefined_name("S")
  expect grammar_of(["A=a"]) fails :undefined_name("S")
  expect grammar_of(["S=a", "A=B"]) fails :undefined_name("B")
}

test "the start's rules needn't come first" {
  expect spelling(grammar_of(["A=a", "B=b", "S=<A,B>"]), Derivation { rules: [2, 0, 1] }) == "<a,b>"
}

// A constant can't hold every type, so a change to a Grammar's private fields could break this.
const constant_grammar = Grammar<Char>.new("S", [Rule("S", [:token('x')])])

test "a user can keep a grammar in a constant" {
  expect spelling(constant_grammar, Derivation { rules: [0] }) == "x"
}

test "each rule replaces the leftmost name" {
  expect spelling(brackets(), Derivation { rules: [0] }) == ""
  expect spelling(brackets(), Derivation { rules: [1, 1, 0, 0, 0] }) == "(())"
  expect spelling(brackets(), Derivation { rules: [1, 0, 1, 0, 0] }) == "()()"
}

test "what isn't a whole derivation from the start is refused" {
  // Empty, unfinished, too long, from another name, with the wrong rule, and with an unknown one.
  rules = each<List<Size>>([], [0, 2], [0, 2, 4, 4], [2, 4], [0, 4], [0, 2, 8])
  derivation = Derivation { rules }
  expect not arithmetic().is_valid(derivation)
  expect arithmetic().tokens(derivation) fails :invalid_derivation
  expect arithmetic().fold(derivation, (_, _) => 0) fails :invalid_derivation
}

type Word = minus | number(Int)
data Negative {}

fn subtract(_rule: Rule<Word>, pieces: [Piece<Word, Int>]) -> Int {
  match pieces {
    [:value(a), :token(:minus), :value(b)] => if a >= b { a - b } else { fail Negative {} }
    [:token(:number(n))] => n
    else => panic("there's no such rule")
  }
}

test "fold evaluates a tree of the user's own tokens, and passes on their failure" {
  grammar = Grammar<Word>.new("e", [
    Rule("e", [:name("e"), :token(:minus), :name("e")]),
    Rule("e", [:token(:number(9))]),
    Rule("e", [:token(:number(2))]),
  ])

  expect grammar.fold(Derivation { rules: [0, 0, 1, 2, 2] }, subtract) == 5
  expect grammar.fold(Derivation { rules: [0, 1, 0, 2, 2] }, subtract) == 9
  expect grammar.fold(Derivation { rules: [0, 2, 1] }, subtract) fails Negative {}
}

// One call of the user's closure. Its value is its place in the list of calls.
data Call { rule: Rule<Char>, pieces: List<Piece<Char, Int>> }

// Returns the calls for the subtree that starts at this position, parents first.
fn calls_for(rules: [Rule<Char>], applied: [Size], at: Size) -> List<Call> {
  rule = rules[applied[at]]
  var pieces = List<Piece<Char, Int>>(), below = List<Call>()
  for symbol in rule.symbols {
    match symbol {
      :token(token) => pieces.push(:token(token))
      :name(_) => {
        child = at + 1 + below.size
        pieces.push(:value(applied.size - 1 - child))
        below.append(calls_for(rules, applied, child))
      }
    }
  }

  [Call { rule, pieces }] + below
}

test "fold passes each rule with its own pieces, from the last rule to the first" (seed: u32) {
  grammar = roomy(seed)
  numbering = Numbering(grammar, 30)
  var rng = random.new(seed)
  for size in numbering.sizes() {
    derivation = numbering.sample(size, () => rng.next())
    var calls = List<Call>()
    value: Int = grammar.fold(derivation, (rule, pieces) => {
      calls.push(Call { rule, pieces })
      calls.size - 1
    })

    expect calls.reversed() == calls_for(grammar.rules, derivation.rules, 0)
    expect value == size - 1
  }
}
