import derivations { Derivation, Grammar, Quota, QuotaRefusal, Quotas, Refusal, StandInRefusal }
import ./grammars { grammar_of, spelling, sums }
import ./helpers { Shrinker }

// S is an expression, A an atom, C a column and N a number.
fn expressions() -> Grammar<Char> {
  grammar_of(["S=A", "S=(S+S)", "A=null", "A=C", "A=N", "C=a", "C=b", "N=0", "N=1"])
}

const atom_a = Derivation { rules: [3, 5] }
const atom_null = Derivation { rules: [2] }
const just_one = Derivation { rules: [0, 4, 8] }
const a_plus_a = Derivation { rules: [1, 0, 3, 5, 0, 3, 5] }

// Reads an expression such as (b+(1+null)).
fn parsed(text: Str) -> Derivation {
  rules = text.replace("null", "n").bytes.flat_map(letter => rules_for(letter))
  expect spelling(expressions(), Derivation { rules }) == text
  Derivation { rules }
}

table rules_for(letter: u8) -> List<Size> {
  '('  => [1]
  'n'  => [0, 2]
  'a'  => [0, 3, 5]
  'b'  => [0, 3, 6]
  '0'  => [0, 4, 7]
  '1'  => [0, 4, 8]
  else => []
}

// What plain shrinking gives, what the stand-ins make of it, and what else the test was asked.
data Outcome { shrunk: Text, filled: Text, asked: List<Text> }

// The test fails on anything that has the part.
fn outcome(given: Str, part: Str, stand_ins: [Derivation], under: Quota? = none) -> Outcome {
  shrinker = Shrinker { grammar: expressions(), list: under.map(quota => [quota].list()) }
  var before = List<Text>(), after = List<Text>()
  shrunk = shrinker.shrink(parsed(given), next => has_part(next, part, edit before))
  filled = shrinker.shrink_with_stand_ins(parsed(given), stand_ins, next => {
    has_part(next, part, edit after)
  })

  expect after.first_items(before.size) == before
  Outcome {
    shrunk: spelling(expressions(), shrunk),
    filled: spelling(expressions(), filled),
    asked: after[before.size..],
  }
}

fn has_part(derivation: Derivation, part: Str, edit asked: List<Text>) -> Bool {
  text = spelling(expressions(), derivation)
  asked.push(text)
  text.contains(part)
}

test "with no stand-ins, the result and the calls are those of plain shrinking" {
  expect outcome("(b+(1+b))", "+", [])
    == Outcome { shrunk: "(null+null)", filled: "(null+null)", asked: [] }
}

test "what doesn't matter is filled with the stand-in, from the left" {
  expect outcome("(b+(1+b))", "+", [atom_a])
    == Outcome { shrunk: "(null+null)", filled: "(a+a)", asked: ["(a+null)", "(a+a)"] }
}

test "a null that matters isn't swapped for the stand-in" {
  expect outcome("((null+b)+1)", "null+", [atom_a])
    == Outcome { shrunk: "(null+null)", filled: "(null+a)", asked: ["(a+null)", "(null+a)"] }
}

test "a subtree that already is the stand-in costs no call" {
  expect outcome("((a+b)+1)", "(a", [atom_a])
    == Outcome { shrunk: "(a+null)", filled: "(a+a)", asked: ["(a+a)"] }
}

test "the pass doesn't go inside a subtree that already is the stand-in" {
  expect outcome("(1+(b+b))", "(1+", [atom_a, just_one])
    == Outcome { shrunk: "(1+null)", filled: "(1+1)", asked: ["1", "(1+1)"] }
}

test "the outer name's stand-in is tried first, whichever is listed first" {
  stand_ins = each([atom_a, just_one], [just_one, atom_a])
  expect outcome("(b+(1+b))", "+", stand_ins)
    == Outcome { shrunk: "(null+null)", filled: "(1+1)", asked: ["1", "(1+null)", "(1+1)"] }
}

test "a stand-in that has its own name inside is put in once, and isn't shrunk" {
  expect outcome("(b+(1+b))", "", [a_plus_a])
    == Outcome { shrunk: "null", filled: "(a+a)", asked: ["(a+a)"] }
}

test "a swap that's larger than the given derivation is skipped, with no call" {
  expect outcome("(null+null)", "+", [atom_a])
    == Outcome { shrunk: "(null+null)", filled: "(null+null)", asked: [] }

  // There's room for one more rule, and the leftmost swap takes it.
  expect outcome("(null+b)", "+", [atom_a])
    == Outcome { shrunk: "(null+null)", filled: "(a+null)", asked: ["(a+null)"] }
}

test "the pass goes inside a subtree whose stand-in is too large" {
  expect outcome("b", "", [a_plus_a, atom_a])
    == Outcome { shrunk: "null", filled: "a", asked: ["a"] }
}

test "what a quota keeps is filled with the stand-in" {
  expect outcome("((b+1)+(1+b))", "", [atom_a], under: Quota { rules: [1], least: 2 }) == Outcome {
    shrunk: "(null+(null+null))",
    filled: "(a+(a+a))",
    asked: ["(a+(null+null))", "(a+(a+null))", "(a+(a+a))"],
  }
}

test "a swap that misses a quota is skipped, with no call" {
  expect outcome("(b+(1+b))", "+", [atom_a], under: Quota { rules: [5], most: 1 })
    == Outcome { shrunk: "(null+null)", filled: "(a+null)", asked: ["(a+null)"] }
  expect outcome("(b+(null+b))", "+", [atom_a], under: Quota { rules: [2], least: 1 })
    == Outcome { shrunk: "(null+null)", filled: "(a+null)", asked: ["(a+null)"] }
}

test "a stand-in with a banned rule is never used, and the pass goes inside its subtree" {
  expect outcome("(b+(0+b))", "+", [just_one, atom_a], under: Quota { rules: [8], most: 0 })
    == Outcome { shrunk: "(null+null)", filled: "(a+a)", asked: ["(a+null)", "(a+a)"] }
}

fn refusal_of(stand_ins: [Derivation], given: Derivation = just_one) -> StandInRefusal? {
  _ = expressions()
      .shrink_with_stand_ins(given, stand_ins, _ => panic("called")) catch StandInRefusal(refusal) {
    return refusal
  }

  none
}

test "a stand-in that's no whole derivation is refused, with no call of the test" {
  bad = Derivation { rules: each<List<Size>>([], [3], [3, 7], [3, 5, 5], [9], [3, 9], [5, 5]) }
  expect refusal_of([bad]) == :not_whole(0)
  expect refusal_of([atom_a, bad, atom_null]) == :not_whole(1)
}

test "a stand-in with the name of an earlier one is refused, even if they're the same" {
  expect refusal_of([atom_a, each(atom_null, atom_a)]) == :repeated_name(1)
  expect refusal_of([atom_a, just_one, atom_null, Derivation { rules: [] }]) == :repeated_name(2)
}

test "a stand-in may be for a name that another one uses" {
  expect outcome("(b+(1+b))", "+", [Derivation { rules: [8] }, atom_a]).filled == "(a+a)"
  expect outcome("(b+(1+b))", "+", [Derivation { rules: [6] }, atom_a]).filled == "(a+a)"
}

test "a bad stand-in is refused before an invalid derivation" {
  expect refusal_of([atom_a, atom_a], atom_a) == :repeated_name(1)
}

test "a bad stand-in is refused before a missed quota" {
  quotas = Quotas(expressions(), [Quota { rules: [1], least: 1 }])
  expect quotas.shrink_with_stand_ins(
    just_one,
    [atom_a, atom_null],
    _ => panic("called"),
  ) fails StandInRefusal.repeated_name(1)
  expect quotas.shrink_with_stand_ins(
    just_one,
    [atom_a],
    _ => panic("called"),
  ) fails QuotaRefusal.missed(0, 0)
}

test "with stand-ins, a derivation that's invalid or passes is refused" {
  grammar = expressions()
  expect grammar.shrink_with_stand_ins(atom_a, [atom_a], _ => true) fails Refusal.invalid_derivation
  expect grammar.shrink_with_stand_ins(just_one, [atom_a], _ => false) fails Refusal.does_not_fail
}

data Crashed {}

test "a failure of the test on a stand-in is passed on" {
  expect expressions().shrink_with_stand_ins(just_one, [a_plus_a, atom_a], next => {
    if next == parsed("a") { fail Crashed {} }
    true
  }) fails Crashed {}
}

const digit_two = Derivation { rules: [3] }
const one_plus_one = Derivation { rules: [1, 0, 2, 0, 2] }
const two_plus_two = Derivation { rules: [1, 0, 3, 0, 3] }

fn sums_with_a_plus() -> Quotas { Quotas(sums(), [Quota { rules: [1], least: 1 }]) }

test "with stand-ins and quotas, a derivation that's invalid or passes is refused" {
  quotas = sums_with_a_plus()
  unfinished = Derivation { rules: [1, 0, 3] }
  expect quotas.shrink_with_stand_ins(
    two_plus_two,
    [digit_two],
    _ => false,
  ) fails Refusal.does_not_fail
  expect quotas.shrink_with_stand_ins(
    unfinished,
    [digit_two],
    _ => true,
  ) fails Refusal.invalid_derivation
}

test "under quotas, a failure of the test on a stand-in is passed on" {
  var asked = List<Text>()
  expect sums_with_a_plus().shrink_with_stand_ins(one_plus_one, [digit_two], next => {
    asked.push(spelling(sums(), next))
    if next.rules.has(3) { fail Crashed {} }
    true
  }) fails Crashed {}

  expect asked == ["(1+1)", "(2+1)"]
}

test "a stand-in whose name is never reached adds no call" {
  grammar = grammar_of(["S=D", "S=(S+S)", "D=1", "D=2", "Z=z"])
  var with_none = List<Derivation>(), with_spare = List<Derivation>()
  _ = grammar.shrink(two_plus_two, next => {
    with_none.push(next)
    next.rules.has(1)
  })

  filled = grammar.shrink_with_stand_ins(two_plus_two, [Derivation { rules: [4] }], next => {
    with_spare.push(next)
    next.rules.has(1)
  })

  expect filled == one_plus_one and with_spare == with_none
}

// A user's program may list what it fails with, so a new failure would stop it from compiling.
fn shrunk_as_before(grammar: Grammar<Char>, given: Derivation) -> Derivation fails Refusal {
  grammar.shrink(given, _ => true)
}

fn shrunk_under_as_before(quotas: Quotas, given: Derivation) -> Derivation
    fails Refusal | QuotaRefusal {
  quotas.shrink(given, _ => true)
}

test "a program without stand-ins needn't know of their refusals" {
  expect shrunk_as_before(expressions(), just_one) == parsed("null")
  expect shrunk_under_as_before(Quotas(expressions(), []), just_one) == parsed("null")
}
