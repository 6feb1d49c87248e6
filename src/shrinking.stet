// The search for a simpler derivation that still fails. The moves only propose, and this decides.
import ./complexity { Complexity, is_simpler, lowered }
import ./moves { Moves }
import ./quotas { Quotas }
import ./refusal { Refusal }
import ./skeleton { Derivation, is_subtree }
import ./spares { Spares, are_subtrees }
import ./tree { Tree, replacing_keeps_it_valid }
import ./turns { RulesByKind }

// Starts from a valid derivation that meets the quotas, and goes on until no move finds a simpler
// one that fails. It's refused if the start itself passes.
pub fn shrink<E>(
  quotas: Quotas,
  failing: Derivation,
  still_fails: fn(Derivation) -> Bool fails E,
) -> Derivation fails Refusal | E {
  proved require quotas.allow(failing)
  claim terminates
  claim if succeeds { quotas.allow(result) and result.size() <= failing.size() }
  claim if succeeds { ask(result, _) returned true }

  if not ask(failing, still_fails) { fail Refusal.does_not_fail }

  var search = Search { moves: Moves(quotas, failing.size()), by_name: Map() }
  var best = failing, from: Size = 0
  loop {
    // The best so far is always an answer that could be returned.
    invariant quotas.allow(best) and ask(best, _) returned true
    invariant best.size() <= failing.size() and search.moves.quotas == quotas
    decreases (best.size(), best.rules.sum())

    (simpler, at) = search.find_simpler(best, from, still_fails) else return best
    best = simpler
    from = at
  }
}

// What's worked out once and then used for the whole of one shrink. by_name has just the names that
// have come up, since a short shrink would spend most of its time on sorting them all.
type Search { moves: Moves, by_name: Map<Size, RulesByKind> }
  claim every name, rules in @by_name {
    rules.name == name and rules.skeleton == @moves.quotas.skeleton
  }

// Returns the first simpler derivation that fails, and the position that was changed. It starts
// where the last change was made and wraps around, since what came before that was just tried.
fn Search.find_simpler<E>(
  edit self,
  best: Derivation,
  from: Size,
  still_fails: fn(Derivation) -> Bool fails E,
) -> (Derivation, Size)? fails E {
  proved require @moves.quotas.skeleton.derives(best.rules)
  claim @moves.quotas == old @moves.quotas
  claim if succeeds and result is some((simpler, _)) { is_step(@moves.quotas, best.rules, simpler) }

  tree = Tree(@moves.quotas.skeleton, best.rules)
  for step in 0..best.size() {
    at = (from + step) % best.size()
    if @find_simpler_at(tree, at, still_fails) is some(simpler) { return (simpler, at) }
  }

  none
}

// Tries the moves on one subtree, boldest first. There can be very many, so each is made only when
// its turn comes.
fn Search.find_simpler_at<E>(
  edit self,
  tree: Tree,
  at: Size,
  still_fails: fn(Derivation) -> Bool fails E,
) -> Derivation? fails E {
  proved require tree.is_of(@moves.quotas.skeleton) and at < tree.rules.size
  claim @moves.quotas == old @moves.quotas
  claim if succeeds and result is some(simpler) { is_step(@moves.quotas, tree.rules, simpler) }

  complexity = Complexity(tree.subtree(at))
  var site = Site { moves: @moves, tree, at, complexity, verdicts: Map() }
  for replacement in @moves.shortcuts(tree, at) {
    if site.judge(replacement, still_fails) is :failed(simpler) { return simpler }
  }

  (current, children) = (tree.rule_at(at), @moves.children(tree, at))
  quotas = @moves.quotas
  name = quotas.skeleton.shape(current).name
  var turns = @by_name.get_or_insert_by(name, () => RulesByKind(quotas, name)).turns()
  while turns.next() is some(kind) {
    decreases turns.left()

    if kind.first != current {
      match site.judge_rule(kind.first, children, still_fails) {
        :unfit => continue  // Then so are the later rules of its kind.
        :passed => {}
        :failed(simpler) => return simpler
      }
    }

    turns.put_back(kind.later)
  }

  none
}

// One subtree, and the verdict on each simpler replacement so far, so that none is tried twice. One
// that fails ends the search here, so its verdict is left as none.
type Site {
  moves: read Moves,
  tree: read Tree,
  at: Size,
  complexity: Complexity,
  verdicts: Map<List<Size>, Verdict?>,
}
  claim @tree.is_of(@moves.quotas.skeleton) and @at < @tree.rules.size
  claim @complexity == Complexity(@tree.subtree(@at))
  claim every _, verdict in @verdicts { verdict is not some(:failed(_)) }

// A replacement is unfit if it's no simpler, or would miss a quota. Otherwise the test is asked.
type Verdict = unfit | passed | failed(Derivation)

fn Site.judge<E>(
  edit self,
  replacement: [Size],
  still_fails: fn(Derivation) -> Bool fails E,
) -> Verdict fails E {
  proved require is_subtree(@moves.quotas.skeleton, @name(), replacement)
  claim @is_where(old self)
  claim if succeeds and result is :failed(simpler) { is_step(@moves.quotas, @tree.rules, simpler) }

  // These look only at the subtree, so they come before the whole candidate is built.
  if not is_simpler(replacement, @complexity) { return :unfit }
  edit known = @verdicts.get_or_insert(replacement, none)
  if known is some(verdict) { return verdict }

  candidate = Derivation { rules: @tree.replaced(@at, replacement) }
  proof replacing_keeps_it_valid(@moves.quotas.skeleton, @tree, @at, replacement)
  is_fit = @moves.quotas.first_missed(candidate.rules) is none
  if is_fit and ask(candidate, still_fails) { return :failed(candidate) }
  verdict: Verdict = if is_fit { :passed } else { :unfit }
  known = verdict
  verdict
}

// Tries another rule in the subtree's place, which is unfit if all of its replacements are. It may
// have room for only some of the children, so each has a turn at coming first.
fn Site.judge_rule<E>(
  edit self,
  rule: Size,
  children: [[Size]],
  still_fails: fn(Derivation) -> Bool fails E,
) -> Verdict fails E {
  proved require are_subtrees(@moves.quotas.skeleton, children)
  proved require rule < @moves.quotas.skeleton.shapes.size
  proved require @moves.quotas.skeleton.name_of(rule) == @name()
  claim @is_where(old self)
  claim if succeeds and result is :failed(simpler) { is_step(@moves.quotas, @tree.rules, simpler) }

  // Each child takes at least one rule.
  skeleton = @moves.quotas.skeleton
  if skeleton.shape(rule).children.size >= @complexity.size { return :unfit }

  // Making a long rule's replacement for every turn would take the square of its length. But each
  // turn swaps just one child for another, so it's cheap to keep a floor under the replacement's
  // complexity. If even the floor is no simpler, `judge` would find the replacement unfit without
  // asking the test, so skipping it changes no call.
  var spares = Spares(skeleton, rule, children), floor = Complexity([]), verdict = Verdict.unfit
  for first in 0..=children.size {
    if first > 0 {
      (dropped, added) = leave_out(children[first - 1], @moves, edit spares) else continue
      floor = lowered(floor, dropped, added)
    }

    if floor >= @complexity { continue }
    replacement = @moves.apply(rule, spares) else break
    floor = Complexity(replacement)
    match @judge(replacement, still_fails) {
      :unfit => {}
      :passed => verdict = :passed
      :failed(simpler) => return :failed(simpler)
    }
  }

  verdict
}

// Drops the leftmost child from the spares. The others of its name each move up one place, so the
// replacement loses just that child, and gains just what the last place now takes. Returns their
// complexities, or none if there's no new replacement, as when the rule had no use for the child.
fn leave_out(child: [Size], moves: Moves, edit spares: Spares) -> (Complexity, Complexity)? {
  proved require are_subtrees(moves.quotas.skeleton, [child])
    and spares.are_of(moves.quotas.skeleton)
  claim spares.are_of(moves.quotas.skeleton)

  name = moves.quotas.skeleton.shape(child[0]).name
  dropped = Complexity(try spares.drop_first(name))
  added = Complexity(spares.for_last_child(name) else try moves.smallest[name])
  (dropped, added)
}

// Every call of the user's test goes through here, since a claim can't name the calls of a closure.
pub fn ask<E>(candidate: Derivation, still_fails: fn(Derivation) -> Bool fails E) -> Bool fails E {
  still_fails(candidate)
}

// The terms that the claims use.

// Whether shrinking may go from these rules to this derivation. It has to be allowed and simpler,
// and the test has to have said that it fails.
spec fn is_step(quotas: Quotas, from: [Size], to: Derivation) -> Bool {
  quotas.allow(to)
    and (to.rules.size < from.size or (to.rules.size == from.size and to.rules.sum() < from.sum()))
    and ask(to, _) returned true
}

spec fn Site.name(self) -> Size { @moves.quotas.skeleton.name_of(@tree.rules.get(@at) else 0) }

spec fn Site.is_where(self, other: Site) -> Bool {
  @moves == other.moves and @tree == other.tree and @at == other.at
}
