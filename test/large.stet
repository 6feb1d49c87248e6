// Runs each call on sizes that are too slow for a plain test, and prints how long each takes.
import derivations { Derivation, Grammar, Natural, Numbering, Piece, Rule }
import random
import ./timing { Run, check, timed }

fn arithmetic() -> Grammar<Char> {
  Grammar("sum", [
    Rule("sum", [:name("product")]),
    Rule("sum", [:name("sum"), :token('+'), :name("product")]),
    Rule("product", [:name("factor")]),
    Rule("product", [:name("product"), :token('*'), :name("factor")]),
    Rule("factor", [:token('x')]),
    Rule("factor", [:token('y')]),
    Rule("factor", [:token('('), :name("sum"), :token(')')]),
  ])
}

// About as large as a query language's grammar: 200 names and 1,000 rules.
fn wide() -> Grammar<Char> {
  var rng = random.new(1), rules = List<Rule<Char>>()
  for name in 0..200 {
    rules.push(Rule("{name}", [:token(if name % 2 == 0 { 'x' } else { 'y' })]))
    for children in 1..=4 {
      rules.push(Rule("{name}", List.filled_by(children, _ => :name("{rng.below(200)}"))))
    }
  }

  Grammar("0", rules)
}

// Its derivations are as deep as they are large, so any recursion over one would overflow the
// stack.
fn deep() -> Grammar<Char> {
  Grammar("list", [Rule("list", [:token('y')]), Rule("list", [:token('x'), :name("list")])])
}

fn long_rule(names: Size) {
  Console.print("A rule with {names} names")
  grammar = Grammar<Char>.new("row", [
    Rule("row", List.filled(names, :name("cell"))),
    Rule("cell", [:token('x')]),
    Rule("cell", [:token('y')]),
  ])

  numbering = timed("  count", () => Numbering(grammar, names + 1))
  check(numbering.count(names + 1).bit_width() == names + 1, "each name doubles the count")
  second = numbering.derivation(names + 1, Natural(1))
  check(
    grammar.tokens(second) == List.filled(names - 1, 'x') + ['y'],
    "the last name changes first",
  )
  check(numbering.number(second) == Natural(1), "its number comes back")
}

fn exercise(title: Str, grammar: Grammar<Char>, size: Size, samples: Size) {
  Console.print("{title}, at size {size}")
  numbering = timed("  count", () => Numbering(grammar, size))
  count = numbering.count(size)
  check(Natural.parse("{count}") == count, "a count reads back")

  var rng = random.new(2)
  found = timed("  sample {samples}", () => {
    List.filled_by(samples, _ => numbering.sample(size, () => rng.next()))
  })

  numbers = timed("  number them", () => found.map(derivation => numbering.number(derivation)))
  for at, derivation in found {
    check(numbering.derivation(size, numbers[at]) == derivation, "a number gives its derivation")
    check(grammar.fold(derivation, count_rules) == size, "a sample has the size that was asked for")
  }

  shrunk = timed("  shrink one", () => grammar.shrink(found[0], next => has_y(grammar, next)))
  check(has_y(grammar, shrunk) and shrunk.size() < 20, "little is left after shrinking")
}

fn has_y(grammar: Grammar<Char>, derivation: Derivation) -> Bool {
  grammar.tokens(derivation).has('y')
}

fn count_rules(_rule: Rule<Char>, pieces: [Piece<Char, Int>]) -> Int {
  1 + pieces.sum(piece => if piece is :value(size) { size } else { 0 })
}

// The worst kind of test for shrinking, since nearly every candidate passes it.
fn shrink_by_size(size: Size) {
  Console.print("A test that only half of size {size} fails")
  grammar = arithmetic()
  var rng = random.new(3)
  original = Numbering(grammar, size).sample(size, () => rng.next())
  var run = Run("  shrink")
  shrunk = grammar.shrink(original, next => run.count(next.size() >= size / 2))
  _ = run.finish()
  check(size / 2 <= shrunk.size() < size / 2 + 3, "shrinking stops where the test does")
}

// Shrinking can't shorten the row, so the pass has a swap to make in every cell.
fn fill_a_row(cells: Size) {
  Console.print("A row of {cells} cells to fill")
  grammar = Grammar<Char>.new("row", [
    Rule("row", List.filled(cells, :name("cell"))),
    Rule("cell", [:token('x')]),
    Rule("cell", [:token('y')]),
  ])

  row = Derivation { rules: [Size(0)] + List.filled(cells, Size(1)) }
  var run = Run("  shrink and fill")
  filled = grammar.shrink_with_stand_ins(row, [Derivation { rules: [2] }], _ => run.count(true))
  _ = run.finish()
  check(grammar.tokens(filled) == List.filled(cells, 'y'), "every cell is filled")
  check(run.calls == 1 + cells, "each cell takes one test")
}

fn fill_with_a_deep_stand_in(size: Size) {
  Console.print("A stand-in of size {size}")
  list = Derivation { rules: List.filled(size - 1, Size(1)) + [0] }
  filled = timed("  shrink and fill", () => deep().shrink_with_stand_ins(list, [list], _ => true))
  check(filled == list, "the stand-in takes the place of the shortest list")
}

fn main() {
  exercise("7 rules", arithmetic(), 100, 10_000)
  exercise("7 rules", arithmetic(), 2000, 100)
  exercise("1,000 rules", wide(), 200, 1000)
  exercise("A list", deep(), 200_000, 2)
  shrink_by_size(1000)
  long_rule(500)
  fill_a_row(5000)
  fill_with_a_deep_stand_in(200_000)
}
