// Deals out arithmetic expressions, and then uses them to find the bug in a calculator.
import derivations { Derivation, Grammar, Numbering, Piece, Rule }
import random

type Token = digit(Int) | plus | times | open | close

fn arithmetic() -> Grammar<Token> {
  var rules: List<Rule<Token>> = [
    Rule("sum", [:name("product")]),
    Rule("sum", [:name("sum"), :token(:plus), :name("product")]),
    Rule("product", [:name("factor")]),
    Rule("product", [:name("product"), :token(:times), :name("factor")]),
  ]

  for digit in 1..=3 { rules.push(Rule("factor", [:token(:digit(digit))])) }
  rules.push(Rule("factor", [:token(:open), :name("sum"), :token(:close)]))
  Grammar("sum", rules)
}

fn spell(tokens: [Token]) -> Text {
  words = tokens.map(token => match token {
    :digit(digit) => "{digit}"
    :plus => " + "
    :times => " × "
    :open => "("
    :close => ")"
  })

  words.join("")
}

// Gives the right answer for one rule, from the answers for its names.
fn evaluate(_rule: Rule<Token>, pieces: [Piece<Token, Int>]) -> Int {
  match pieces {
    [:token(:digit(value))] | [:value(value)] | [:token(:open), :value(value), _] => value
    [:value(a), :token(:plus), :value(b)] => a + b
    [:value(a), :token(:times), :value(b)] => a * b
    else => panic("the grammar has no other rule")
  }
}

// The program under test, which forgets to look at brackets.
fn calculate(tokens: [Token]) -> Int {
  var sum = 0, product = 1
  for token in tokens {
    match token {
      :digit(digit) => product *= digit
      :plus => (sum, product) = (sum + product, 1)
      :times | :open | :close => {}
    }
  }

  sum + product
}

fn is_miscalculated(grammar: Grammar<Token>, derivation: Derivation) -> Bool {
  calculate(grammar.tokens(derivation)) != grammar.fold(derivation, evaluate)
}

fn main() {
  grammar = arithmetic()
  numbering = Numbering(grammar, max_size: 100)
  for size in [5, 20, 100] {
    Console.print("{numbering.count(size)} expressions have size {size}.")
  }

  var rng = random.new(2027)
  Console.print("\nSome puzzles of size 20:")
  for _ in 0..3 {
    puzzle = numbering.sample(20, () => rng.next())
    answer = grammar.fold(puzzle, evaluate)
    Console.print("  #{numbering.number(puzzle)}: {spell(grammar.tokens(puzzle))} = {answer}")
  }

  for _ in 0..1000 {
    input = numbering.sample(60, () => rng.next())
    if not is_miscalculated(grammar, input) { continue }

    Console.print("\nThe calculator gets this wrong:\n  {spell(grammar.tokens(input))}")
    shrunk = grammar.shrink(input, candidate => is_miscalculated(grammar, candidate))
    Console.print("It shrinks to:\n  {spell(grammar.tokens(shrunk))}")
    return
  }
}
