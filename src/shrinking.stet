// The search for a simpler derivation that still fails. The moves only propose, and this decides.
import ./complexity { Complexity, is_simpler, lowered }
import ./kinds { Kinds }
import ./moves { Moves }
import ./quota { meets_all }
import ./quotas { Quotas }
import ./skeleton { Derivation, Skeleton, is_subtree }
import ./spares { Spares, are_subtrees }
import ./tree { Tree, replacing_keeps_it_valid }

// Starts from a valid derivation that meets the quotas and fails, and goes on until no move finds a
// simpler one.
pub fn shrink<E>(
  quotas: Quotas,
  failing: Derivation,
  still_fails: fn(Derivation) -> Bool fails E,
) -> Derivation fails E {
  proved require quotas.allow(failing)
  claim terminates
  claim if succeeds {
    quotas.allow(result)
      and result.size() <= failing.size()
      and (result == failing or ask(result, _) returned true)
  }

  skeleton = quotas.skeleton
  moves = Moves(skeleton, quotas, failing.size())
  var kinds = Kinds(skeleton), best = failing, from: Size = 0
  loop {
    // The best so far is always an answer that could be returned.
    invariant quotas.allow(best)
    invariant best == failing or ask(best, _) returned true
    invariant best.size() <= failing.size() and kinds.skeleton == skeleton
    decreases (best.size(), best.rules.sum())

    (simpler, at) =
      find_simpler(skeleton, quotas, moves, edit kinds, best, from, still_fails) else return best
    best = simpler
    from = at
  }
}

// Returns the first simpler derivation that fails, and the position that was changed. It starts
// where the last change was made and wraps around, since what came before that was just tried.
fn find_simpler<E>(
  skeleton: Skeleton,
  quotas: Quotas,
  moves: Moves,
  edit kinds: Kinds,
  best: Derivation,
  from: Size,
  still_fails: fn(Derivation) -> Bool fails E,
) -> (Derivation, Size)? fails E {
  proved require skeleton.derives(best.rules) and moves.skeleton == skeleton
  proved require kinds.skeleton == skeleton
  claim kinds.skeleton == skeleton
  claim if succeeds and result is some((simpler, _)) {
    is_step(skeleton, quotas, best.rules, simpler.rules) and ask(simpler, _) returned true
  }

  tree = Tree(skeleton, best.rules)
  for step in 0..best.size() {
    at = (from + step) % best.size()
    if find_simpler_at(quotas, moves, edit kinds, tree, at, still_fails) is some(simpler) {
      return (simpler, at)
    }
  }

  none
}

// Tries the moves on one subtree, boldest first. There can be very many, so each is made only when
// its turn comes.
fn find_simpler_at<E>(
  quotas: Quotas,
  moves: Moves,
  edit kinds: Kinds,
  tree: Tree,
  at: Size,
  still_fails: fn(Derivation) -> Bool fails E,
) -> Derivation? fails E {
  proved require tree.is_of(moves.skeleton) and at < tree.rules.size
  proved require kinds.skeleton == moves.skeleton
  claim kinds.skeleton == moves.skeleton
  claim if succeeds and result is some(simpler) {
    is_step(moves.skeleton, quotas, tree.rules, simpler.rules) and ask(simpler, _) returned true
  }

  var site = Site {
    skeleton: moves.skeleton,
    quotas,
    tree,
    at,
    complexity: Complexity(tree.subtree(at)),
    fitness: Map(),
  }

  for replacement in moves.shortcuts(tree, at) {
    if site.judge(replacement, still_fails) is :failed(simpler) { return simpler }
  }

  (current, children) = (tree.rule_at(at), moves.children(tree, at))
  name = moves.skeleton.shape(current).name
  kinds.add_name(name, quotas)
  var turns = kinds.turns(name)
  while turns.next() is some(kind) {
    decreases turns.left()

    if kind.first != current {
      match site.judge_rule(moves, kind.first, children, still_fails) {
        :unfit => continue  // Then so are the later rules of its kind.
        :passed => {}
        :failed(simpler) => return simpler
      }
    }

    turns.put_back(kind.later)
  }

  none
}

// One subtree, and whether each simpler replacement so far was fit, so that none is tried twice.
type Site {
  skeleton: read Skeleton,
  quotas: read Quotas,
  tree: read Tree,
  at: Size,
  complexity: Complexity,
  fitness: Map<List<Size>, Bool?>,
}
  claim @tree.is_of(@skeleton) and @at < @tree.rules.size
  claim @complexity == Complexity(@tree.subtree(@at))

// A replacement is unfit if it's no simpler, or would miss a quota.
type Verdict = unfit | passed | failed(Derivation)

fn Site.judge<E>(
  edit self,
  replacement: [Size],
  still_fails: fn(Derivation) -> Bool fails E,
) -> Verdict fails E {
  proved require is_subtree(@skeleton, @skeleton.name_of(@tree.rules[@at]), replacement)
  claim @is_where(old self)
  claim if succeeds and result is :failed(simpler) {
    is_step(@skeleton, @quotas, @tree.rules, simpler.rules) and ask(simpler, _) returned true
  }

  // These look only at the subtree, so they come before the whole candidate is built.
  if not is_simpler(replacement, @complexity) { return :unfit }
  edit is_fit = @fitness.get_or_insert(replacement, none)
  if is_fit is none {
    candidate = Derivation { rules: @tree.replaced(@at, replacement) }
    is_fit = @quotas.first_missed(candidate.rules) is none
    proof replacing_keeps_it_valid(@skeleton, @tree, @at, replacement)
    if is_fit == true and ask(candidate, still_fails) { return :failed(candidate) }
  }

  if is_fit == true { :passed } else { :unfit }
}

// Tries another rule in the subtree's place, which is unfit if all of its replacements are. It may
// have room for only some of the children, so each has a turn at coming first.
fn Site.judge_rule<E>(
  edit self,
  moves: Moves,
  rule: Size,
  children: [[Size]],
  still_fails: fn(Derivation) -> Bool fails E,
) -> Verdict fails E {
  proved require moves.skeleton == @skeleton and are_subtrees(@skeleton, children)
  proved require rule < @skeleton.shapes.size
  proved require @skeleton.name_of(rule) == @skeleton.name_of(@tree.rules[@at])
  claim @is_where(old self)
  claim if succeeds and result is :failed(simpler) {
    is_step(@skeleton, @quotas, @tree.rules, simpler.rules) and ask(simpler, _) returned true
  }

  // Each child takes at least one rule.
  if @skeleton.shape(rule).children.size >= @complexity.size { return :unfit }

  // Making a long rule's replacement for every turn would take the square of its length. But each
  // turn swaps just one child for another, so it's cheap to keep a floor under the replacement's
  // complexity. If even the floor is no simpler, `judge` would find the replacement unfit without
  // asking the test, so skipping it changes no call.
  var spares = Spares(@skeleton, rule, children), floor = Complexity([]), verdict = Verdict.unfit
  for first in 0..=children.size {
    if first > 0 {
      (dropped, added) = leave_out(children[first - 1], moves, edit spares) else continue
      floor = lowered(floor, dropped, added)
    }

    if floor >= @complexity { continue }
    replacement = moves.apply(rule, spares) else break
    floor = Complexity(replacement)
    match @judge(replacement, still_fails) {
      :unfit => {}
      :passed => verdict = :passed
      :failed(simpler) => return :failed(simpler)
    }
  }

  verdict
}

// Drops the leftmost child from the spares. The others of its name each move up one place, so the
// replacement loses just that child, and gains just what the last place now takes. Returns their
// complexities, or none if there's no new replacement, as when the rule had no use for the child.
fn leave_out(child: [Size], moves: Moves, edit spares: Spares) -> (Complexity, Complexity)? {
  proved require are_subtrees(moves.skeleton, [child]) and spares.are_of(moves.skeleton)
  claim spares.are_of(moves.skeleton)

  name = moves.skeleton.shape(child[0]).name
  dropped = Complexity(try spares.drop_first(name))
  added = Complexity(spares.for_last_child(name) else try moves.smallest[name])
  (dropped, added)
}

// Every call of the user's test goes through here, since a claim can't name the calls of a closure.
pub fn ask<E>(candidate: Derivation, still_fails: fn(Derivation) -> Bool fails E) -> Bool fails E {
  still_fails(candidate)
}

// The terms that the claims use.

// Whether shrinking may go from the one derivation to the other.
spec fn is_step(skeleton: Skeleton, quotas: Quotas, from: [Size], to: [Size]) -> Bool {
  skeleton.derives(to)
    and meets_all(quotas.list, to)
    and (to.size < from.size or (to.size == from.size and to.sum() < from.sum()))
}

spec fn Site.is_where(self, other: Site) -> Bool {
  @skeleton == other.skeleton
    and @quotas == other.quotas
    and @tree == other.tree
    and @at == other.at
}
