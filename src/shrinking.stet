// The search for a simpler derivation that still fails. The moves only propose, and this decides.
import ./kinds { Kinds }
import ./moves { Moves, Tree, replacing_keeps_it_valid }
import ./quota { meets_all }
import ./quota_index { QuotaIndex }
import ./skeleton { Derivation, Skeleton, is_subtree }
import ./spares { Spares, are_subtrees }

// Starts from a valid derivation that meets the quotas and fails, and goes on until no move finds a
// simpler one.
pub fn shrink<E>(
  skeleton: Skeleton,
  quotas: QuotaIndex,
  failing: Derivation,
  still_fails: fn(Derivation) -> Bool fails E,
) -> Derivation fails E {
  proved require skeleton.derives(failing.rules) and meets_all(quotas.list, failing.rules)
  claim terminates
  claim if succeeds {
    skeleton.derives(result.rules)
      and meets_all(quotas.list, result.rules)
      and result.size() <= failing.size()
  }

  moves = Moves(skeleton, quotas, failing.size())
  var kinds = Kinds(), best = failing, from: Size = 0
  loop {
    invariant best.size() <= failing.size()
    decreases (best.size(), best.rules.sum())

    (simpler, at) =
      find_simpler(skeleton, quotas, moves, edit kinds, best, from, still_fails) else return best
    best = simpler
    from = at
  }
}

// Returns the first simpler derivation that fails, and the position that was changed. It starts
// where the last change was made and wraps around, since what came before that was just tried.
fn find_simpler<E>(
  skeleton: Skeleton,
  quotas: QuotaIndex,
  moves: Moves,
  edit kinds: Kinds,
  best: Derivation,
  from: Size,
  still_fails: fn(Derivation) -> Bool fails E,
) -> (Derivation, Size)? fails E {
  proved require skeleton.derives(best.rules) and moves.skeleton == skeleton

  tree = Tree(skeleton, best.rules)
  for step in 0..best.size() {
    at = (from + step) % best.size()
    if find_simpler_at(quotas, moves, edit kinds, tree, at, still_fails) is some(simpler) {
      return (simpler, at)
    }
  }

  none
}

// Tries the moves on one subtree, boldest first. There can be very many, so each is made only when
// its turn comes.
fn find_simpler_at<E>(
  quotas: QuotaIndex,
  moves: Moves,
  edit kinds: Kinds,
  tree: Tree,
  at: Size,
  still_fails: fn(Derivation) -> Bool fails E,
) -> Derivation? fails E {
  proved require tree.is_of(moves.skeleton) and at < tree.rules.size

  var site = Site {
    skeleton: moves.skeleton,
    quotas,
    tree,
    at,
    weight: weight_of(tree.subtree(at)),
    fitness: Map(),
  }

  for replacement in moves.shortcuts(tree, at) {
    if site.judge(replacement, still_fails) is :failed(simpler) { return simpler }
  }

  // The name's other rules come in order. If one is unfit then so are the later ones of its kind,
  // so `waiting` has what's left of just the kinds that may still help.
  (name, children) = (moves.name_of(tree.rules[at]), moves.children(tree, at))
  kinds.add_name(moves.skeleton, quotas, name)
  var waiting = Heap.of(kinds.of_name(name), starts_earlier)
  while waiting.pop(starts_earlier) is some(rules) {
    if rules[0] != tree.rules[at] {
      match site.judge_rule(moves, rules[0], children, still_fails) {
        :unfit => continue
        :passed => {}
        :failed(simpler) => return simpler
      }
    }

    if rules.size > 1 { waiting.push(rules[1..], starts_earlier) }
  }

  none
}

fn starts_earlier(a: [Size], b: [Size]) -> Bool { a < b }

// One subtree, and whether each simpler replacement so far was fit, so that none is tried twice.
type Site {
  skeleton: read Skeleton,
  quotas: read QuotaIndex,
  tree: read Tree,
  at: Size,
  weight: Weight,
  fitness: Map<List<Size>, Bool?>,
}
  claim @tree.is_of(@skeleton) and @at < @tree.rules.size
  claim @weight == weight_of(@tree.subtree(@at))

// A replacement is unfit if it's no simpler, or would miss a quota.
type Verdict = unfit | passed | failed(Derivation)

fn Site.judge<E>(
  edit self,
  replacement: [Size],
  still_fails: fn(Derivation) -> Bool fails E,
) -> Verdict fails E {
  proved require is_subtree(@skeleton, @skeleton.name_of(@tree.rules[@at]), replacement)

  // These look only at the subtree, so they come before the whole candidate is built.
  if not is_simpler(replacement, @weight) { return :unfit }
  edit is_fit = @fitness.get_or_insert(replacement, none)
  if is_fit is none {
    candidate = Derivation { rules: @tree.replaced(@at, replacement) }
    is_fit = @quotas.first_missed(candidate.rules) is none
    proof replacing_keeps_it_valid(@skeleton, @tree, @at, replacement)
    if is_fit == true and still_fails(candidate) { return :failed(candidate) }
  }

  if is_fit == true { :passed } else { :unfit }
}

// Tries another rule in the subtree's place, which is unfit if all of its replacements are. It may
// have room for only some of the children, so each has a turn at coming first.
fn Site.judge_rule<E>(
  edit self,
  moves: Moves,
  rule: Size,
  children: [[Size]],
  still_fails: fn(Derivation) -> Bool fails E,
) -> Verdict fails E {
  proved require moves.skeleton == @skeleton and are_subtrees(@skeleton, children)
  proved require rule < @skeleton.shapes.size
  proved require @skeleton.name_of(rule) == @skeleton.name_of(@tree.rules[@at])

  // Making a long rule's replacement for every turn would take the square of its length. A turn
  // swaps just one child for another, so `least` can tell that most of them are no simpler.
  var spares = Spares(@skeleton, rule, children), least: Weight = (0, 0), verdict = Verdict.unfit
  for first in 0..=children.size {
    if first > 0 {
      // Leaving out a child that the rule has no use for would only repeat the last replacement.
      name = moves.name_of(children[first - 1][0])
      dropped = spares.drop_first(name) else continue
      added = spares.for_last_child(name) else moves.smallest[name] else break
      least = after_swap(least, weight_of(dropped), weight_of(added))
    }

    if least >= @weight { continue }
    replacement = moves.apply(rule, spares) else break
    least = weight_of(replacement)
    match @judge(replacement, still_fails) {
      :unfit => {}
      :passed => verdict = :passed
      :failed(simpler) => return :failed(simpler)
    }
  }

  verdict
}

// Fewer rules are simpler, and so are as many rules from earlier in the grammar. Neither can fall
// forever, which is why shrinking ends whatever the test says.
fn is_simpler(rules: [Size], than: Weight) -> Bool {
  rules.size < than.0 or weight_of(rules) < than
}

// How many rules there are, and the sum of their positions.
type Weight = (Int, i128)

fn weight_of(rules: [Size]) -> Weight {
  claim result.0 == rules.size and result.1 == rules.sum()

  (rules.size, rules.sum(rule => i128(rule)))
}

// Takes a lower bound on some rules' weight, and returns one that holds after a swap of subtrees.
fn after_swap(least: Weight, dropped: Weight, added: Weight) -> Weight {
  (max(least.0 - max(dropped.0 - added.0, 0), 0), max(least.1 - max(dropped.1 - added.1, 0), 0))
}
