// Compares each call that shrinking makes of the user's test with the slow model's.
import derivations { Derivation, Grammar, Quota, Rule, Symbol }
import random
import ./grammars { Sketches, roomy }
import ./helpers { Recorder, Shrinker, largest_samples, quotas_met_by }
import ./slow_shrinking { Model }

// Three names with many rules, so that rules often tie in size and can keep each other's children.
fn crowded(seed: u32) -> Grammar<Char> {
  names = ["S", "A", "B"]
  var rng = random.new(seed), rules: List<Rule<Char>> = [Rule("B", [])]
  for name in names {
    fewest = rng.below(3)
    for _ in 0..2 + rng.below(6) {
      children = fewest + rng.below(4)
      rules.push(
        Rule(name, List<Symbol<Char>>.filled_by(children, _ => :name(names[rng.below(3)])))
      )
    }
  }

  rng.shuffle(edit rules)
  Grammar("S", rules)
}

// Many rules have the same children, in among others, and some are long. Quotas then tell them
// apart.
fn repetitive(seed: u32) -> Grammar<Char> {
  names = ["S", "A", "B"]
  var rng = random.new(seed), rules: List<Rule<Char>> = [Rule("A", []), Rule("B", [])]
  for name in names {
    for _ in 0..1 + rng.below(3) {
      children = if name == "S" { 5 + rng.below(3) } else { rng.below(3) }
      symbols = List<Symbol<Char>>.filled_by(children, _ => :name(names[1 + rng.below(2)]))
      rules.grow_by(1 + rng.below(4), Rule(name, symbols))
    }
  }

  rng.shuffle(edit rules)
  Grammar("S", rules)
}

fn compare(grammar: Grammar<Char>, list: List<Quota>?, given: Derivation, seed: u32) {
  var model = Recorder.with_any_odds(seed), real = Recorder.with_any_odds(seed)
  expected = Model(grammar.rules, list else []).shrink(given, next => model.still_fails(next))
  shrunk = Shrinker { grammar, list }.shrink(given, next => real.still_fails(next))
  expect real.asked == model.asked and shrunk == expected
}

fn compare_on_samples(grammar: Grammar<Char>, seed: u32) {
  var rng = random.new(seed)
  for given in largest_samples(grammar, edit rng, max_size: 18, count: 4) {
    list = quotas_met_by(grammar, given, edit rng)
    compare(grammar, none, given, u32.wrap(rng.next()))
    compare(grammar, list, given, u32.wrap(rng.next()))
  }
}

test "shrinking's calls are the slow model's, with many names" (seed: u32) {
  compare_on_samples(roomy(seed), seed)
}

test "shrinking's calls are the slow model's, with many rules for a name" (seed: u32) {
  compare_on_samples(crowded(seed), seed)
}

test "shrinking's calls are the slow model's, with many rules of one kind" (seed: u32) {
  compare_on_samples(repetitive(seed), seed)
}

test "shrinking's calls are the slow model's, with cycles and dead ends" (
  sketches: Sketches,
  seed: u32,
) {
  compare_on_samples(sketches.grammar(), seed)
}
