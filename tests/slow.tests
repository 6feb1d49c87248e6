// The slow enumeration that the package is compared with. It rewrites strings of symbols as a
// textbook does, and calls none of the package's code.
import derivations { Derivation, Quota, Rule, Symbol }

pub data Found { derivation: Derivation, spelling: Text }

// Returns every leftmost derivation from S that applies exactly this many rules.
pub fn enumerate(rules: [Rule<Char>], size: Size) -> List<Found> {
  rewrite(rules, [:name("S")], [], size)
}

// Returns the derivations of each size from 0 to 14, but stops at a size that brings them to 300.
pub fn enumerate_sizes(rules: [Rule<Char>]) -> List<List<Found>> {
  var sizes = List<List<Found>>()
  while sizes.size <= 14 and sizes.sum(all => all.size) < 300 {
    sizes.push(enumerate(rules, sizes.size))
  }

  sizes
}

fn rewrite(
  rules: [Rule<Char>],
  symbols: [Symbol<Char>],
  applied: [Size],
  left: Int,
) -> List<Found> {
  // Each name needs a rule, so there's no point in going on.
  if symbols.count(symbol => symbol is :name(_)) > left { return [] }

  at = symbols.find_where(symbol => symbol is :name(_)) else {
    if left > 0 { return [] }
    return [Found { derivation: Derivation { rules: applied }, spelling: letters(symbols) }]
  }

  var found = List<Found>()
  for index, rule in rules {
    if symbols[at] == :name(rule.name) {
      rewritten = symbols[..at] + rule.symbols + symbols[at + 1..]
      found.append(rewrite(rules, rewritten, applied + [index], left - 1))
    }
  }

  found
}

fn letters(symbols: [Symbol<Char>]) -> Text {
  var text = ""
  for symbol in symbols {
    if symbol is :token(letter) { text.push_char(letter) }
  }

  text
}

// Derivations of one size are numbered in the order of these keys, as the README describes it.
pub fn sort_key(rules: [Rule<Char>], derivation: Derivation) -> List<Int> {
  key_of(rules, derivation.rules)
}

fn key_of(rules: [Rule<Char>], subtree: [Size]) -> List<Int> {
  var key: List<Int> = [subtree[0]], rest = subtree[1..]
  while not rest.is_empty() {
    size = size_of_first(rules, rest)
    if size < rest.size {
      key.push(sizes_in_turn(rest.size).find(size) else panic("it's listed"))
    }

    key.append(key_of(rules, rest[..size]))
    rest = rest[size..]
  }

  key
}

// Returns 1, shared - 1, 2, shared - 2 and so on.
fn sizes_in_turn(shared: Size) -> List<Int> {
  var left = List.filled_by(shared - 1, at => at + 1), sizes = List<Int>()
  while not left.is_empty() {
    sizes.push(left.remove(0))
    left.reverse()
  }

  sizes
}

// Returns the size of the first of some subtrees that follow one another.
pub fn size_of_first(rules: [Rule<Char>], subtrees: [Size]) -> Size {
  var size = 0, names = 1
  while names > 0 {
    names += rules[subtrees[size]].symbols.count(symbol => symbol is :name(_)) - 1
    size += 1
  }

  size
}

// Adds up how often each of the quota's rules is applied.
pub fn uses(quota: Quota, derivation: Derivation) -> Int {
  Set.of(quota.rules).keys().sum(rule => derivation.rules.count(applied => applied == rule))
}

pub fn meets(quotas: [Quota], derivation: Derivation) -> Bool {
  quotas.all(quota => quota.least <= uses(quota, derivation) <= (quota.most else Int.max_value()))
}

// The pass over a shrunk derivation, in the README's words. It visits each subtree by recursion.
pub data Pass {
  rules: List<Rule<Char>>,
  quotas: List<Quota>,
  stand_ins: List<Derivation>,
  max_size: Size,
}

// Returns what a subtree becomes, given the rules that come before and after it.
pub fn Pass.filled(
  self,
  before: [Size],
  subtree: [Size],
  after: [Size],
  still_fails: fn(Derivation) -> Bool,
) -> List<Size> {
  name = @rules[subtree[0]].name
  if @stand_ins.first_where(given => @rules[given.rules[0]].name == name) is some(stand_in) {
    if subtree == stand_in.rules { return subtree }
    swapped = Derivation { rules: before + stand_in.rules + after }
    if swapped.rules.size <= @max_size and meets(@quotas, swapped) and still_fails(swapped) {
      return stand_in.rules
    }
  }

  var done = copy subtree[..1], rest = subtree[1..]
  while not rest.is_empty() {
    size = size_of_first(@rules, rest)
    done = done + @filled(before + done, rest[..size], rest[size..] + after, still_fails)
    rest = rest[size..]
  }

  done
}

// Returns the name that these rules are one whole derivation of, if there is one.
pub fn name_derived(rules: [Rule<Char>], applied: [Size]) -> Text? {
  name = (try rules.get(try applied.first())).name
  var symbols: List<Symbol<Char>> = [:name(name)]
  for position in applied {
    rule = try rules.get(position)
    at = try symbols.find_where(symbol => symbol is :name(_))
    if symbols[at] != :name(rule.name) { return none }
    symbols = symbols[..at] + rule.symbols + symbols[at + 1..]
  }

  if symbols.all(symbol => symbol is :token(_)) { name } else { none }
}
