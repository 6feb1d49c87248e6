// The user's stand-ins, and the pass that fills a shrunk derivation with them.
import ./quotas { Quotas }
import ./refusal { StandInRefusal }
import ./shrinking { ask }
import ./skeleton { Derivation, Skeleton, is_subtree, start }
import ./tree { Tree, replacing_keeps_it_valid }

// They're kept by name, so the order in which they were listed is forgotten.
pub type StandIns { pub readonly quotas: read Quotas, by_name: List<List<Size>?> }
  claim @by_name.size == @quotas.skeleton.alternatives.size
  claim every name, given in @by_name {
    if given is some(rules) { is_subtree(@quotas.skeleton, name, rules) }
  }

// Fails at the first that isn't a whole derivation of a name, or has the name of an earlier one.
pub fn StandIns.new(quotas: Quotas, stand_ins: [Derivation]) -> StandIns fails StandInRefusal {
  claim succeeds == are_good(quotas.skeleton, stand_ins)
  claim if succeeds {
    result.quotas == quotas and are_kept(quotas.skeleton, stand_ins, result.by_name)
  }

  var by_name = List<List<Size>?>.filled(quotas.skeleton.alternatives.size, none)
  for at, stand_in in stand_ins {
    invariant are_good(quotas.skeleton, stand_ins[..at])
      and are_kept(quotas.skeleton, stand_ins[..at], by_name)

    name = name_if_whole(quotas.skeleton, stand_in.rules) else fail :not_whole(at)
    if by_name[name] is not none { fail :repeated_name(at) }
    by_name[name] = stand_in.rules
  }

  StandIns { quotas, by_name }
}

fn name_if_whole(skeleton: Skeleton, rules: [Size]) -> Size? {
  claim (result is not none) == is_subtree(skeleton, name_of(skeleton, rules), rules)
  claim if result is some(name) { name == name_of(skeleton, rules) }

  shape = try skeleton.shapes.get(try rules.first())
  if skeleton.is_whole(shape.name, rules) { shape.name } else { none }
}

// Makes one pass from the left, and keeps each swap that still fails. A stand-in may be larger than
// what it replaces, so max_size is there to keep the result no larger than what the user gave.
pub fn StandIns.fill<E>(
  self,
  take shrunk: Derivation,
  max_size: Size,
  still_fails: fn(Derivation) -> Bool fails E,
) -> Derivation fails E {
  proved require @quotas.allow(shrunk) and shrunk.size() <= max_size
  claim terminates
  claim if succeeds {
    @quotas.allow(result)
      and result.size() <= max_size
      and (result == old shrunk or ask(result, _) returned true)
  }

  var filled = shrunk, from: Size = 0
  loop {
    invariant filled == old shrunk or ask(filled, _) returned true
    decreases filled.size() - from

    (swapped, end) = @find_swap(filled, from, max_size, still_fails) else return filled
    filled = swapped
    from = end
  }
}

// Returns the derivation after the next swap that still fails, and where its stand-in ends.
fn StandIns.find_swap<E>(
  self,
  filled: Derivation,
  from: Size,
  max_size: Size,
  still_fails: fn(Derivation) -> Bool fails E,
) -> (Derivation, Size)? fails E {
  proved require @quotas.skeleton.derives(filled.rules)
  claim if succeeds and result is some((swapped, _)) { ask(swapped, _) returned true }

  tree = Tree(@quotas.skeleton, filled.rules)
  var next = from
  for at in from..filled.size() {
    if at < next { continue }
    stand_in = @for_subtree(tree, at) else continue
    if tree.subtree(at) == stand_in {
      next = tree.ends[at]
    } else if filled.size() - tree.subtree(at).size + stand_in.size <= max_size {
      candidate = Derivation { rules: tree.replaced(at, stand_in) }
      if @quotas.first_missed(candidate.rules) is not none { continue }
      proof replacing_keeps_it_valid(@quotas.skeleton, tree, at, stand_in)
      if ask(candidate, still_fails) { return (candidate, at + stand_in.size) }
    }
  }

  none
}

fn StandIns.for_subtree(self, tree: Tree, at: Size) -> [Size]? {
  proved require tree.is_of(@quotas.skeleton) and at < tree.rules.size

  try @by_name[@quotas.skeleton.shapes[tree.rules[at]].name]
}

// The terms that the claims use.

// Each is a whole derivation of a name, and no two have the same name.
pub spec fn are_good(skeleton: Skeleton, stand_ins: [Derivation]) -> Bool {
  every at, stand_in in stand_ins {
    is_subtree(skeleton, name_of(skeleton, stand_in.rules), stand_in.rules)
      and every earlier in stand_ins[..at] {
        name_of(skeleton, earlier.rules) != name_of(skeleton, stand_in.rules)
      }
  }
}

spec fn name_of(skeleton: Skeleton, rules: [Size]) -> Size {
  if rules.first() is some(first) { skeleton.name_of(first) } else { start }
}

// Each stand-in is under its name, and nothing else is there.
spec fn are_kept(skeleton: Skeleton, stand_ins: [Derivation], by_name: [List<Size>?]) -> Bool {
  (every stand_in in stand_ins {
    name_of(skeleton, stand_in.rules) < by_name.size
      and by_name[name_of(skeleton, stand_in.rules)] == stand_in.rules
  })
    and every name, given in by_name {
      if given is some(rules) {
        any stand_in in stand_ins { stand_in.rules == rules and name_of(skeleton, rules) == name }
      }
    }
}
