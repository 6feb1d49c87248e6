// Times the package on texts and pictures, whose grammars have very many rules or very long ones.
import derivations { Derivation, Grammar, Numbering, Quota, QuotaNumbering, Quotas, Rule, Symbol }
import random
import ./timing { Run, check, timed }

// How many characters there are in each of these sets.
const ascii = 128
const basic_plane = 65_536
const all_of_unicode = 1_114_112

// Rule 2 + c is for the character c.
fn texts(characters: Size) -> Grammar<Size> {
  var rules: List<Rule<Size>> = [Rule("text", []), Rule("text", [:name("char"), :name("text")])]
  for character in 0..characters { rules.push(Rule("char", [:token(character)])) }
  Grammar("text", rules)
}

fn text_of(characters: [Size]) -> Derivation {
  var rules = List<Size>()
  for character in characters { rules.extend([1, 2 + character]) }
  Derivation { rules: rules + [0] }
}

// The step is odd and large, so neighbors are far apart and every character gets a turn.
fn mixed(length: Size, characters: Size) -> List<Size> {
  List.filled_by(length, at => (40_503 * at + 1) % characters)
}

fn names(count: Size, name: Str) -> List<Symbol<Size>> { List.filled(count, :name(name)) }

// Rules 4 to 6 are for the greys 0 to 2.
fn pictures(first_row: List<Symbol<Size>>, pixels: Size) -> Grammar<Size> {
  var rules = [Rule("row", first_row), Rule("row", names(pixels, "grey"))].list()
  for bit in 0..2 { rules.push(Rule("bit", [:token(bit)])) }
  for grey in 0..3 { rules.push(Rule("grey", [:token(grey)])) }
  Grammar("row", rules)
}

fn picture_of(pixels: Size, grey_at: fn(Size) -> Size) -> Derivation {
  Derivation { rules: [Size(1)] + List<Size>.filled_by(pixels, at => 4 + grey_at(at)) }
}

data Outcome { shrunk: Derivation, calls: Int }

fn shrink(
  title: Str,
  grammar: Grammar<Size>,
  given: Derivation,
  still_fails: fn(Derivation) -> Bool,
) -> Outcome {
  var run = Run(title)
  shrunk = grammar.shrink(given, next => run.count(still_fails(next)))
  _ = run.finish()
  Outcome { shrunk, calls: run.calls }
}

fn shrink_under(
  title: Str,
  quotas: Quotas,
  given: Derivation,
  still_fails: fn(Derivation) -> Bool,
) -> Outcome {
  var run = Run(title)
  shrunk = quotas.shrink(given, next => run.count(still_fails(next)))
  _ = run.finish()
  Outcome { shrunk, calls: run.calls }
}

fn Outcome.check_is(self, shrunk: Derivation, calls: Int) {
  check(@shrunk == shrunk, "the result is the one expected")
  check(@calls == calls, "it takes {calls} calls")
}

fn overflow(characters: Size, length: Size, room: Size, calls: Int) {
  title = "A text of {length} that stays above {room}, with {characters} characters"
  given = text_of(mixed(length, characters))
  outcome = shrink(title, texts(characters), given, next => next.size() / 2 > room)
  outcome.check_is(text_of(List.filled(room + 1, 0)), calls)
}

fn one_grey_pixel() {
  grammar = pictures(names(4096, "bit"), 4096)
  given = picture_of(4096, at => at % 3)
  outcome = shrink("A picture of 4096", grammar, given, next => next.rules.has(6))
  outcome.check_is(picture_of(4096, at => if at == 4094 { 2 } else { 0 }), 2734)
}

// Asks for at least one character from the lowest up.
fn one_from(lowest: Size, characters: Size) -> Quotas {
  rules = List<Size>.filled_by(characters - lowest, at => 2 + lowest + at)
  Quotas(texts(characters), [Quota { rules, least: 1 }])
}

fn has_all(text: Derivation, characters: [Size]) -> Bool {
  characters.all(character => text.rules.has(Size(2 + character)))
}

fn three_characters() {
  three: List<Size> = [55_296, 56_320, 65_535]
  given = text_of(mixed(50, basic_plane) + three + mixed(47, basic_plane))
  shrink("Three characters", texts(basic_plane), given, next => has_all(next, three))
    .check_is(text_of(three), 354_343)
  shrink_under(
    "The same, not all ASCII",
    one_from(ascii, basic_plane),
    given,
    next => has_all(next, three),
  ).check_is(text_of(three), 354_338)
}

fn count_unicode() {
  count = timed("Counting all of Unicode", () => {
    QuotaNumbering(one_from(basic_plane, all_of_unicode), 21).count(21)
  })

  check(
    "{count}" == "2946378386353865298115072087633797803356834898256961625653248",
    "the count is exact",
  )
}

fn sample_texts() {
  samples = timed("Counting and 100 samples, not all ASCII", () => {
    numbering = QuotaNumbering(one_from(ascii, basic_plane), 201)
    var rng = random.new(1)
    List.filled_by(100, _ => numbering.sample(201, () => rng.next()))
  })

  check(
    samples[99].rules[..6] == [1, 51_735, 1, 43_778, 1, 23_965],
    "the same bits give the same samples",
  )
}

// A list of items. An item has very many short rules, or a few very long ones. Their children are
// leaves, whose rules have no children. The list's rules come first, then the leaves', and the
// item's are from first_item on.
type Drawn { rules: List<Rule<Size>>, first_item: Size, given: Derivation, items: Size }

const rules_per_leaf = 3

fn Drawn.new(seed: Int, has_long_rules: Bool) -> Drawn {
  var rng = random.new(seed)
  var rules: List<Rule<Size>> = [Rule("list", []), Rule("list", [:name("item"), :name("list")])]
  leaves = if has_long_rules { [1, 2, 1000][rng.below(3)] } else { 2 }
  first_leaf = rules.size
  for at in 0..rules_per_leaf * leaves { rules.push(Rule("{at / rules_per_leaf}", [:token(at)])) }

  bodies = List.filled_by(2 + rng.below(2), _ => {
    length = if has_long_rules { 2000 + rng.below(2) } else { rng.below(3) }
    (lowest, spread) = (rng.below(leaves), 1 + rng.below(leaves))
    List.filled_by(length, _ => (lowest + rng.below(spread)) % leaves)
  })

  first_item = rules.size
  item_rules = if has_long_rules { 2 + rng.below(3) } else { 100_000 + rng.below(100_000) }
  body_of = List.filled_by(item_rules, _ => rng.below(bodies.size))
  for body in body_of {
    rules.push(Rule("item", bodies[body].map(leaf => :name("{leaf}"))))
  }

  items = if has_long_rules { 1 } else { 300 + rng.below(300) }
  var applied = List<Size>()
  for _ in 0..items {
    choice = rng.below(item_rules)
    applied.extend([1, first_item + choice])
    for leaf in bodies[body_of[choice]] {
      applied.push(first_leaf + rules_per_leaf * leaf + rng.below(rules_per_leaf))
    }
  }

  Drawn { rules, first_item, given: Derivation { rules: applied + [0] }, items }
}

// Most of the items have to stay. If there's just one, so does its last rule.
fn Drawn.still_fails(self, next: Derivation) -> Bool {
  if @items == 1 { return next.rules.has(@given.rules[@given.size() - 2]) }
  next.rules.count(rule => rule == 1) > @items * 9 / 10
}

// Each call of the user's test takes a whole derivation to be built. Whatever the grammar and the
// quotas are like, shrinking shouldn't take much more time than that needs. The times allowed are
// several times those measured, so that a slow machine passes.
const time_to_read_the_grammar = 3s
const rules_built_per_microsecond = 50

fn check_follows_calls(run: Run, given: Derivation) {
  building = 1us * (run.calls * given.size() / rules_built_per_microsecond)
  check(run.finish() < time_to_read_the_grammar + building, "the time follows the calls")
}

fn time_follows_calls(seed: Int, has_long_rules: Bool) {
  drawn = Drawn(seed, has_long_rules)
  grammar = Grammar("list", drawn.rules)
  var run = Run("Drawn grammar {seed}, of {drawn.rules.size} rules")
  _ = grammar.shrink(drawn.given, next => run.count(drawn.still_fails(next)))
  check_follows_calls(run, drawn.given)
}

// Lists a long stretch of the items' rules, or every second or third one in it, in any order.
fn Drawn.many_rules(self, edit rng: random.Rng) -> List<Size> {
  (from, step) = (@first_item + rng.below(2) * rng.below(20_000), 1 + rng.below(3))
  var rules = List<Size>.filled_by((70_000 + rng.below(10_000)) / step, at => from + at * step)
  rng.shuffle(edit rules)
  rules
}

// The given derivation only just meets these, so they rule out many moves.
fn Drawn.tight_quotas(self, edit rng: random.Rng) -> List<Quota> {
  (rules, used) = (@many_rules(edit rng), Set.of(@given.rules))
  listed = Set.of(rules)
  uses = @given.rules.count(rule => listed.has(rule))
  unused = @many_rules(edit rng).filter(rule => not used.has(rule))
  bans = unused.chunks([10, 100_000][rng.below(2)]).map(part => Quota { rules: part, most: 0 })
  bans + [if rng.chance(0.5) { Quota { rules, least: uses } } else { Quota { rules, most: uses } }]
}

// A sample of this size has about ten items, and so as many choices among an item's many rules.
const sample_size = 37
const sample_count = 40

// Allows for the machine's noise when two short runs are compared.
const slack = 2s

fn time_follows_cost(seed: Int) {
  drawn = Drawn(seed, has_long_rules: false)
  grammar = Grammar("list", drawn.rules)
  var rng = random.new(seed)
  list = drawn.tight_quotas(edit rng)
  var run = Run("Drawn grammar {seed}, under {list.size} quotas")
  _ = Quotas(grammar, list).shrink(drawn.given, next => run.count(drawn.still_fails(next)))
  check_follows_calls(run, drawn.given)

  plain = Run("  counted, sampled and numbered")
  all = Numbering(grammar, sample_size)
  for _ in 0..sample_count { _ = all.number(all.sample(sample_size, () => rng.next())) }
  plain_time = plain.finish()

  aimed = Run("  the same at a cost of 2")
  one = Quota { rules: drawn.many_rules(edit rng), least: 1 }
  some_of = QuotaNumbering(Quotas(grammar, list[..list.size - 1] + [one]), sample_size)
  for _ in 0..sample_count {
    _ = some_of.number(some_of.sample(sample_size, () => rng.next()))
  }

  allowed = slack + plain_time * (one.cost() * one.cost())
  check(aimed.finish() < allowed, "the time follows the square of the cost")
}

fn main() {
  for seed in 0..16 { time_follows_calls(seed, has_long_rules: seed % 2 == 0) }
  for seed in 0..6 { time_follows_cost(seed) }

  overflow(characters: basic_plane, length: 1100, room: 1024, calls: 21_570)
  overflow(characters: 256, length: 10_000, room: 8192, calls: 221_258)
  one_grey_pixel()
  three_characters()
  count_unicode()
  sample_texts()
}
