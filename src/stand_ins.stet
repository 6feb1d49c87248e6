// The user's stand-ins, and the pass that fills a shrunk derivation with them.
import ./moves { Tree, replacing_keeps_it_valid }
import ./quota { meets_all }
import ./quota_index { QuotaIndex }
import ./refusal { StandInRefusal }
import ./shrinking { ask }
import ./skeleton { Derivation, Skeleton, is_subtree, start }

// They're kept by name, so the order in which they were listed is forgotten.
pub type StandIns { pub readonly skeleton: read Skeleton, by_name: List<List<Size>?> }
  claim @by_name.size == @skeleton.alternatives.size
  claim every name, given in @by_name {
    if given is some(rules) { is_subtree(@skeleton, name, rules) }
  }

// Fails at the first that isn't a whole derivation of a name, or has the name of an earlier one.
pub fn StandIns.new(skeleton: Skeleton, list: [Derivation]) -> StandIns fails StandInRefusal {
  claim succeeds == are_good(skeleton, list)
  claim if succeeds {
    result.skeleton == skeleton and are_kept(skeleton, list, result.by_name)
  }

  var by_name = List<List<Size>?>.filled(skeleton.alternatives.size, none)
  for at, stand_in in list {
    invariant are_good(skeleton, list[..at]) and are_kept(skeleton, list[..at], by_name)

    name = name_if_whole(skeleton, stand_in.rules) else fail :not_whole(at)
    if by_name[name] is not none { fail :repeated_name(at) }
    by_name[name] = stand_in.rules
  }

  StandIns { skeleton, by_name }
}

fn name_if_whole(skeleton: Skeleton, rules: [Size]) -> Size? {
  claim (result is not none) == is_subtree(skeleton, name_of(skeleton, rules), rules)
  claim if result is some(name) { name == name_of(skeleton, rules) }

  shape = try skeleton.shapes.get(try rules.first())
  if skeleton.is_whole(shape.name, rules) { shape.name } else { none }
}

// Makes one pass from the left, and keeps each swap that still fails. A stand-in may be larger than
// what it replaces, so max_size is there to keep the result no larger than what the user gave.
pub fn StandIns.fill<E>(
  self,
  quotas: QuotaIndex,
  take shrunk: Derivation,
  max_size: Size,
  still_fails: fn(Derivation) -> Bool fails E,
) -> Derivation fails E {
  proved require @skeleton.derives(shrunk.rules) and meets_all(quotas.list, shrunk.rules)
  proved require shrunk.size() <= max_size
  claim terminates
  claim if succeeds {
    @skeleton.derives(result.rules)
      and meets_all(quotas.list, result.rules)
      and result.size() <= max_size
      and (result == old shrunk or ask(result, _) returned true)
  }

  var filled = shrunk, from: Size = 0
  loop {
    invariant filled == old shrunk or ask(filled, _) returned true
    decreases filled.size() - from

    (swapped, end) = @find_swap(quotas, filled, from, max_size, still_fails) else return filled
    filled = swapped
    from = end
  }
}

// Returns the derivation after the next swap that still fails, and where its stand-in ends.
fn StandIns.find_swap<E>(
  self,
  quotas: QuotaIndex,
  filled: Derivation,
  from: Size,
  max_size: Size,
  still_fails: fn(Derivation) -> Bool fails E,
) -> (Derivation, Size)? fails E {
  proved require @skeleton.derives(filled.rules)
  claim if succeeds and result is some((swapped, _)) { ask(swapped, _) returned true }

  tree = Tree(@skeleton, filled.rules)
  var next = from
  for at in from..filled.size() {
    if at < next { continue }
    stand_in = @for_subtree(tree, at) else continue
    if tree.subtree(at) == stand_in {
      next = tree.ends[at]
    } else if filled.size() - tree.subtree(at).size + stand_in.size <= max_size {
      candidate = Derivation { rules: tree.replaced(at, stand_in) }
      if quotas.first_missed(candidate.rules) is not none { continue }
      proof replacing_keeps_it_valid(@skeleton, tree, at, stand_in)
      if ask(candidate, still_fails) { return (candidate, at + stand_in.size) }
    }
  }

  none
}

fn StandIns.for_subtree(self, tree: Tree, at: Size) -> [Size]? {
  proved require tree.is_of(@skeleton) and at < tree.rules.size

  try @by_name[@skeleton.shapes[tree.rules[at]].name]
}

// The terms that the claims use.

// Each is a whole derivation of a name, and no two have the same name.
pub spec fn are_good(skeleton: Skeleton, list: [Derivation]) -> Bool {
  every at, stand_in in list {
    is_subtree(skeleton, name_of(skeleton, stand_in.rules), stand_in.rules)
      and every earlier in list[..at] {
        name_of(skeleton, earlier.rules) != name_of(skeleton, stand_in.rules)
      }
  }
}

spec fn name_of(skeleton: Skeleton, rules: [Size]) -> Size {
  if rules.first() is some(first) { skeleton.name_of(first) } else { start }
}

// Each stand-in is under its name, and nothing else is there.
spec fn are_kept(skeleton: Skeleton, list: [Derivation], by_name: [List<Size>?]) -> Bool {
  (every stand_in in list {
    name_of(skeleton, stand_in.rules) < by_name.size
      and by_name[name_of(skeleton, stand_in.rules)] == stand_in.rules
  })
    and every name, given in by_name {
      if given is some(rules) {
        any stand_in in list { stand_in.rules == rules and name_of(skeleton, rules) == name }
      }
    }
}
