// The search for a simpler derivation that still fails. The moves only propose, and this decides.
import ./moves { Moves, Tree, replacing_keeps_it_valid }
import ./quota { Quota, banned_by, first_missed, meets_all }
import ./skeleton { Derivation, Skeleton }

// Starts from a valid derivation that meets the quotas and fails, and goes on until no move finds a
// simpler one.
pub fn shrink<E>(
  skeleton: Skeleton,
  quotas: [Quota],
  failing: Derivation,
  still_fails: fn(Derivation) -> Bool fails E,
) -> Derivation fails E {
  proved require skeleton.derives(failing.rules) and meets_all(quotas, failing.rules)
  claim terminates
  claim if succeeds {
    skeleton.derives(result.rules)
      and meets_all(quotas, result.rules)
      and result.size() <= failing.size()
  }

  moves = Moves(skeleton, banned_by(quotas), failing.size())
  var best = failing, from: Size = 0
  loop {
    invariant best.size() <= failing.size()
    decreases (best.size(), best.rules.sum())

    (simpler, at) = find_simpler(skeleton, quotas, moves, best, from, still_fails) else return best
    best = simpler
    from = at
  }
}

// Returns the first simpler derivation that fails, and the position that was changed. It starts
// where the last change was made and wraps around, since what came before that was just tried.
fn find_simpler<E>(
  skeleton: Skeleton,
  quotas: [Quota],
  moves: Moves,
  best: Derivation,
  from: Size,
  still_fails: fn(Derivation) -> Bool fails E,
) -> (Derivation, Size)? fails E {
  proved require skeleton.derives(best.rules) and moves.skeleton == skeleton

  tree = Tree(skeleton, best.rules)
  for step in 0..best.size() {
    at = (from + step) % best.size()
    for replacement in moves.replacements(tree, at) {
      candidate = Derivation { rules: tree.replaced(at, replacement) }
      if not is_simpler(candidate.rules, best.rules) { continue }
      if first_missed(quotas, candidate.rules) is not none { continue }
      proof replacing_keeps_it_valid(skeleton, tree, at, replacement)
      if still_fails(candidate) { return (candidate, at) }
    }
  }

  none
}

// Fewer rules are simpler, and so are as many rules from earlier in the grammar. Neither can fall
// forever, which is why shrinking ends whatever the test says.
fn is_simpler(rules: [Size], than: [Size]) -> Bool {
  rules.size < than.size or (rules.size == than.size and total(rules) < total(than))
}

fn total(rules: [Size]) -> i128 {
  claim result == rules.sum()

  rules.sum(rule => i128(rule))
}
