// The slow enumeration that the package is compared with. It rewrites strings of symbols as a
// textbook does, and calls none of the package's code.
import derivations { Derivation, Rule, Symbol }

pub data Found { derivation: Derivation, spelling: Text }

// Returns every leftmost derivation from S that applies exactly this many rules.
pub fn enumerate(rules: [Rule<Char>], size: Size) -> List<Found> {
  rewrite(rules, [:name("S")], [], size)
}

// Returns the derivations of each size from 0 to 14, but stops at a size that brings them to 300.
pub fn enumerate_sizes(rules: [Rule<Char>]) -> List<List<Found>> {
  var sizes = List<List<Found>>()
  while sizes.size <= 14 and sizes.sum(all => all.size) < 300 {
    sizes.push(enumerate(rules, sizes.size))
  }

  sizes
}

fn rewrite(
  rules: [Rule<Char>],
  symbols: [Symbol<Char>],
  applied: [Size],
  left: Int,
) -> List<Found> {
  // Each name needs a rule, so there's no point in going on.
  if symbols.count(symbol => symbol is :name(_)) > left { return [] }

  at = symbols.find_where(symbol => symbol is :name(_)) else {
    if left > 0 { return [] }
    return [Found { derivation: Derivation { rules: applied }, spelling: letters(symbols) }]
  }

  var found = List<Found>()
  for index, rule in rules {
    if symbols[at] == :name(rule.name) {
      rewritten = symbols[..at] + rule.symbols + symbols[at + 1..]
      found.append(rewrite(rules, rewritten, applied + [index], left - 1))
    }
  }

  found
}

fn letters(symbols: [Symbol<Char>]) -> Text {
  var text = ""
  for symbol in symbols {
    if symbol is :token(letter) { text.push_char(letter) }
  }

  text
}
