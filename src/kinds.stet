// Sorts a name's rules into kinds, such as all of a text's characters. One rule of a kind can take
// another's place in any derivation, and it stays valid and meets the quotas just if it did. So
// numbering under quotas weighs each kind once (blocks.stet), and shrinking can rule out a whole
// kind at once (turns.stet).
import ./quotas { Quotas, is_listing }
import ./tallies { a_banned_rule_has_no_tally, tally_of, the_watchers_decide_a_tally }

// Banned rules are all of this kind, whatever their children, since none of them can be used.
pub const banned: Size = 0

// Returns the kind of each of the name's rules. The other kinds are numbered from 1, as they come
// up.
pub fn kinds_of(quotas: Quotas, name: Size) -> List<Size> {
  proved require name < quotas.skeleton.alternatives.size
  claim are_kinds(quotas, quotas.skeleton.alternatives[name], result)

  // Rules are of one kind if they have the same children, and count toward the same quotas.
  rules = quotas.skeleton.alternatives[name]
  var kinds = List.filled(rules.size, banned), seen = Map<([Size], [Size]), Size>()
  spec var firsts: List<Size> = []
  for at, rule in rules {
    // Each key and each rule so far is like the first rule of its kind.
    invariant kinds.size == rules.size and firsts.size == seen.size
    invariant every key, kind in seen {
      firsts.get(kind - 1) is some(first)
        and key.0 == quotas.skeleton.children_of(first)
        and is_listing(quotas.list, first, key.1)
    }

    invariant every earlier, kind in kinds[..at] {
      is_of_kind(quotas, rules[earlier], kind, firsts)
    }

    invariant every later in kinds[at..] { later == banned }
    invariant are_numbered_in_order(kinds) and (seen.size == 0 or kinds[..at].has(seen.size))

    if quotas.bans(rule) {
      proof a_banned_rule_has_no_tally(quotas.list, rule)
      continue
    }

    key = (quotas.skeleton.shapes[rule].children[..], quotas.listing(rule))
    spec before = kinds
    kinds[at] = seen.get_or_insert(key, seen.size + 1)
    prove kinds[..at] == before[..at] and (kinds[at] <= 1 or before[..at].has(kinds[at] - 1))
    prove every other, kind in kinds { kind <= 1 or kinds[..other].has(kind - 1) } by {
      if other < at { prove kinds[..other] == before[..other] }
    }

    spec firsts = if kinds[at] > firsts.size { firsts + [rule] } else { firsts }
    proof the_watchers_decide_a_tally(quotas.list, rule, firsts[kinds[at] - 1])
  }

  kinds
}

// The terms that the claims use.

pub spec fn are_kinds(quotas: Quotas, rules: [Size], kinds: [Size]) -> Bool {
  kinds.size == rules.size and are_numbered_in_order(kinds) and every at, kind in kinds {
    if kind == banned {
      tally_of(quotas.list, [rules[at]]) is none
    } else {
      every other, other_kind in kinds {
        kind != other_kind or are_of_one_kind(quotas, rules[at], rules[other])
      }
    }
  }
}

pub spec fn are_numbered_in_order(kinds: [Size]) -> Bool {
  every at, kind in kinds { kind <= 1 or kinds[..at].has(kind - 1) }
}

spec fn are_of_one_kind(quotas: Quotas, a: Size, b: Size) -> Bool {
  quotas.skeleton.children_of(a) == quotas.skeleton.children_of(b)
    and tally_of(quotas.list, [a]) == tally_of(quotas.list, [b])
}

spec fn is_of_kind(quotas: Quotas, rule: Size, kind: Size, firsts: [Size]) -> Bool {
  if kind == banned { return tally_of(quotas.list, [rule]) is none }
  firsts.get(kind - 1) is some(first) and are_of_one_kind(quotas, rule, first)
}
