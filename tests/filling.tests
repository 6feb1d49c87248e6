// Compares shrinking with stand-ins with the slow model, on generated grammars.
import derivations { Derivation, Grammar, Numbering, Quotas, StandInRefusal }
import random
import ./grammars { quotas_for, roomy }
import ./slow

// Small derivations of about half of the names, in any order.
fn stand_ins_for(grammar: Grammar<Char>, edit rng: random.Rng) -> List<Derivation> {
  var stand_ins = List<Derivation>()
  for name in Set.of(grammar.rules.map(rule => rule.name)) {
    numbering = Numbering(Grammar(name, grammar.rules), 1 + rng.below(6))
    size = numbering.sizes().last() else continue
    if rng.chance(0.6) { stand_ins.push(numbering.sample(size, () => rng.next())) }
  }

  rng.shuffle(edit stand_ins)
  stand_ins
}

fn samples_of(grammar: Grammar<Char>, edit rng: random.Rng) -> List<Derivation> {
  numbering = Numbering(grammar, 16)
  numbering.sizes().last_items(8).map(size => numbering.sample(size, () => rng.next()))
}

// A test that fails on the first call, and then at random, so it needn't even be consistent. Two of
// these give the same answers for as long as they're asked in step.
type Fickle { rng: random.Rng, asked: List<Derivation> = [] }

fn Fickle.new(seed: u32) -> Fickle { Fickle { rng: random.new(seed) } }

fn Fickle.still_fails(edit self, derivation: Derivation) -> Bool {
  @asked.push(derivation)

  // Small ones seldom fail, or little would be left to fill.
  @asked.size == 1 or @rng.chance(if derivation.size() * 2 < @asked[0].size() { 0.02 } else { 0.3 })
}

test "the result and the calls are plain shrinking's, and then the slow pass's" (seed: u32) {
  grammar = roomy(seed)
  var rng = random.new(seed)
  for given in samples_of(grammar, edit rng) {
    stand_ins = if rng.chance(0.1) { List<Derivation>() } else { stand_ins_for(grammar, edit rng) }
    var model = Fickle(seed), real = Fickle(seed)
    shrunk = grammar.shrink(given, next => model.still_fails(next))
    pass = slow.Pass { rules: grammar.rules, quotas: [], stand_ins, max_size: given.size() }
    expected = pass.filled([], shrunk.rules, [], next => model.still_fails(next))

    // The order of the list changes nothing.
    filled =
      grammar.shrink_with_stand_ins(given, stand_ins.reversed(), next => real.still_fails(next))
    expect filled.rules == expected and real.asked == model.asked
  }
}

test "that holds under quotas too" (seed: u32) {
  grammar = roomy(seed)
  var rng = random.new(seed)
  for given in samples_of(grammar, edit rng) {
    list = quotas_for(grammar, u32.wrap(rng.next())).filter(quota => slow.meets([quota], given))
    quotas = Quotas(grammar, list)
    stand_ins = if rng.chance(0.1) { List<Derivation>() } else { stand_ins_for(grammar, edit rng) }
    var model = Fickle(seed), real = Fickle(seed)
    shrunk = quotas.shrink(given, next => model.still_fails(next))
    pass = slow.Pass { rules: grammar.rules, quotas: list, stand_ins, max_size: given.size() }
    expected = pass.filled([], shrunk.rules, [], next => model.still_fails(next))

    filled =
      quotas.shrink_with_stand_ins(given, stand_ins.reversed(), next => real.still_fails(next))
    expect filled.rules == expected and real.asked == model.asked
  }
}

fn first_bad(grammar: Grammar<Char>, stand_ins: [Derivation]) -> StandInRefusal? {
  names = stand_ins.map(stand_in => slow.name_derived(grammar.rules, stand_in.rules))
  for at, name in names {
    if name is none { return :not_whole(at) }
    if names[..at].has(name) { return :repeated_name(at) }
  }

  none
}

fn refusal_of(
  grammar: Grammar<Char>,
  given: Derivation,
  stand_ins: [Derivation],
) -> StandInRefusal? {
  _ = grammar.shrink_with_stand_ins(given, stand_ins, _ => true) catch StandInRefusal(refusal) {
    return refusal
  }

  none
}

test "among damaged and repeated stand-ins, the first bad one is refused" (seed: u32) {
  grammar = roomy(seed)
  var rng = random.new(seed)
  for given in samples_of(grammar, edit rng) {
    var stand_ins =
      stand_ins_for(grammar, edit rng) + stand_ins_for(grammar, edit rng).first_items(1)
    rng.shuffle(edit stand_ins)
    for edit stand_in in stand_ins {
      at = rng.below(stand_in.size())
      match rng.below(12) {
        0 => _ = stand_in.rules.remove(at)
        1 => stand_in.rules[at] = rng.below(grammar.rules.size + 2)
        2 => stand_in.rules.push(rng.below(grammar.rules.size + 2))
        else => {}
      }
    }

    expect refusal_of(grammar, given, stand_ins) == first_bad(grammar, stand_ins)
  }
}
