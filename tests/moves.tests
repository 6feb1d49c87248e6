// The proofs would let shrinking return what it was given. These check that it makes the moves that
// the README lists, and stops only when none of them helps.
import derivations { Derivation, Grammar, Numbering, Rule }
import random
import ./grammars { grammar_of, roomy, spelling }
import ./helpers { largest_samples }
import ./slow

const max_size = 24

// A name's smallest derivation is often several rules deep here, or doesn't exist.
fn with_few_leaves(seed: u32) -> Grammar<Char> {
  var rng = random.new(seed)
  Grammar("S", roomy(seed).rules.map(rule => {
    is_kept = not names_in(rule).is_empty() or rng.chance(0.5)
    if is_kept { rule } else { Rule(rule.name, [:name(rule.name)]) }
  }))
}

fn names_in(rule: Rule<Char>) -> List<Text> {
  rule.symbols.filter_map(symbol => if symbol is :name(name) { name } else { none })
}

// A subtree of a derivation, and what shrinking tried in its place when nothing else failed.
data Place { name: Text, at: Size, rules: List<Size>, tried: List<List<Size>> }

fn places_in(grammar: Grammar<Char>, original: Derivation) -> List<Place> {
  var candidates = List<List<Size>>()
  _ = grammar.shrink(original, next => {
    if next != original { candidates.push(next.rules) }
    next == original
  })

  List.filled_by(original.size(), at => {
    end = at + slow.size_of_first(grammar.rules, original.rules[at..])
    (before, after) = (original.rules[..at], original.rules[end..])
    changed_here = candidates.filter(rules => {
      rules.size > before.size + after.size
        and rules.first_items(before.size) == before
        and rules.last_items(after.size) == after
    })

    Place {
      name: grammar.rules[original.rules[at]].name,
      at,
      rules: original.rules[at..end],
      tried: changed_here.map(rules => copy rules[at..rules.size - after.size]),
    }
  })
}

fn Place.holds(self, other: Place) -> Bool { @at < other.at < @at + @rules.size }

// Returns more than max_size if the name has no derivation that small.
fn smallest_size(grammar: Grammar<Char>, name: Str) -> Int {
  Numbering(Grammar(name, grammar.rules), max_size).sizes().first() else (max_size + 1)
}

test "each subtree is replaced by its name's smallest, and each other rule's" (seed: u32) {
  grammar = with_few_leaves(seed)
  names = Set.of(grammar.rules.map(rule => rule.name)).keys()
  smallest = Map.of(names, name => (name, smallest_size(grammar, name)))
  var rng = random.new(seed)
  for original in largest_samples(grammar, edit rng, max_size, count: 3) {
    for place in places_in(grammar, original) {
      expect place.rules.size == smallest[place.name]
        or place.tried.any(rules => rules.size == smallest[place.name])

      for position, rule in grammar.rules {
        size = 1 + names_in(rule).sum(name => smallest[name])
        if rule.name == place.name and position != place.rules[0] and size < place.rules.size {
          expect place.tried.any(rules => rules[0] == position and rules.size == size)
        }
      }
    }
  }
}

test "each subtree is replaced by those of its name that are 1, 2, 4, 8… repeats down" (seed: u32) {
  grammar = with_few_leaves(seed)
  var rng = random.new(seed)
  for original in largest_samples(grammar, edit rng, max_size, count: 3) {
    places = places_in(grammar, original)
    for outer in places {
      repeats = places.filter(place => place.name == outer.name and outer.holds(place))
      for inner in repeats {
        depth = 1 + repeats.count(between => between.holds(inner))
        if depth is 1 | 2 | 4 | 8 | 16 { expect outer.tried.has(inner.rules) }
      }
    }
  }
}

test "shrinking a shrunk derivation changes nothing" (seed: u32) {
  grammar = with_few_leaves(seed)
  var rng = random.new(seed)
  for original in largest_samples(grammar, edit rng, max_size, count: 3) {
    // The answers are random, but a derivation always gets the same one.
    var answers = Map.of_pairs([(original, true)])
    shrunk = grammar.shrink(original, next => answers.get_or_insert(next, rng.chance(0.15)))

    // Anything that the first run left untried now fails.
    expect grammar.shrink(shrunk, next => answers.get_or_insert(next, true)) == shrunk
  }
}

test "a smallest derivation is found however many names it goes through" {
  grammar = grammar_of(["S=A", "A=B", "B=C", "C=D", "D=E", "E=F", "F=xF", "F=y"])
  original = Derivation { rules: [0, 1, 2, 3, 4, 5, 6, 6, 6, 7] }
  expect places_in(grammar, original)[0].tried[0] == [0, 1, 2, 3, 4, 5, 7]
}

test "of two derivations with one size, the simpler has the lower sum of positions" {
  // S=A comes before S=B, but the rule for A comes so late that it outweighs that.
  grammar = grammar_of(["S=A", "S=B", "B=b", "B=c", "A=a"])
  expect spelling(grammar, grammar.shrink(Derivation { rules: [0, 4] }, _ => true)) == "b"
}
