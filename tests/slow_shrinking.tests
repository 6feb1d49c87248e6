// A slow model of shrinking, which fixes every call of the user's test and their order. It builds
// each candidate in full before it judges it, and calls none of the package's code.
import derivations { Derivation, Quota, Rule }
import ./slow

pub type Model { rules: List<Rule<Char>>, quotas: List<Quota>, smallest: Map<Text, List<Size>> }

// Of a name's smallest derivations, it keeps the first that passes over the rules come upon.
pub fn Model.new(rules: [Rule<Char>], quotas: [Quota]) -> Model {
  var model = Model { rules, quotas, smallest: Map() }, has_improved = true
  while has_improved {
    has_improved = false
    for position, rule in rules {
      if quotas.any(quota => quota.most == 0 and quota.rules.has(position)) { continue }
      found = model.apply(position, []) else continue
      if found.size < (model.smallest.get(rule.name)?.size else Int.max_value()) {
        model.smallest[rule.name] = found
        has_improved = true
      }
    }
  }

  model
}

pub fn Model.shrink(self, given: Derivation, still_fails: fn(Derivation) -> Bool) -> Derivation {
  _ = still_fails(given)
  var best = given, at: Size = 0, places_left = given.rules.size
  while places_left > 0 {
    candidates = @candidates(best.rules, at)
    if candidates.find_where(still_fails) is some(first) {
      best = candidates[first]
      places_left = best.rules.size
    } else {
      at = (at + 1) % best.rules.size
      places_left -= 1
    }
  }

  best
}

fn Model.candidates(self, best: [Size], at: Size) -> List<Derivation> {
  subtree = @subtree(best, at)
  Set.of(@replacements(subtree))
    .map(rules => Derivation { rules: best[..at] + rules + best[at + subtree.size..] })
    .filter(next => (next.rules.size, next.rules.sum()) < (best.size, best.sum()))
    .filter(next => slow.meets(@quotas, next))
}

fn Model.replacements(self, subtree: [Size]) -> List<List<Size>> {
  name = @rules[subtree[0]].name
  var children = List<List<Size>>(), next = 1
  while next < subtree.size {
    children.push(@subtree(subtree, next))
    next += @subtree(subtree, next).size
  }

  var found = [@smallest[name]].list() + @descendants(subtree)
  for position, rule in @rules {
    if rule.name != name or position == subtree[0] { continue }
    for first in 0..=children.size {
      if @apply(position, children[first..]) is some(rules) { found.push(rules) }
    }
  }

  found
}

fn Model.descendants(self, subtree: [Size]) -> List<List<Size>> {
  var repeats = List<Size>(), found = List<List<Size>>()
  for at in 1..subtree.size {
    if @rules[subtree[at]].name != @rules[subtree[0]].name { continue }
    repeats.push(at)
    depth = repeats.count(outer => at < outer + @subtree(subtree, outer).size)
    if depth.is_power_of_two() { found.push(@subtree(subtree, at)) }
  }

  found.sorted_by(rules => (2 * rules.size - subtree.size).abs())
}

fn Model.apply(self, position: Size, spares: [List<Size>]) -> List<Size>? {
  var rules: List<Size> = [position], left = copy spares
  for symbol in @rules[position].symbols {
    :name(name) = symbol else continue
    match left.find_where(spare => @rules[spare[0]].name == name) {
      some(at) => rules.append(left.remove(at))
      none => rules.extend(try @smallest.get(name))
    }
  }

  rules
}

fn Model.subtree(self, applied: [Size], at: Size) -> List<Size> {
  applied[at..at + slow.size_of_first(@rules, applied[at..])]
}
