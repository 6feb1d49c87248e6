// Gives a name's rules their turns in shrinking, so that the rest of a kind can be passed over.
import ./kinds { banned, kinds_of }
import ./quotas { Quotas }
import ./skeleton { Skeleton }

// A name's rules, apart from banned ones, with a list for each kind.
pub type RulesByKind {
  pub readonly skeleton: ProofOnly<Skeleton>,
  pub readonly name: Size,
  lists: List<List<Size>>,
}
  claim every rules in @lists { are_for(@skeleton, @name, rules) }

pub fn RulesByKind.new(quotas: Quotas, name: Size) -> RulesByKind {
  proved require name < quotas.skeleton.alternatives.size
  claim result.skeleton == quotas.skeleton and result.name == name

  rules = quotas.skeleton.alternatives[name]
  var lists = List<List<Size>>()
  for at, kind in kinds_of(quotas, name) {
    if kind == banned { continue }
    if kind > lists.size { lists.push([]) }
    lists[kind - 1].push(rules[at])
  }

  RulesByKind { skeleton: proof_only(quotas.skeleton), name, lists }
}

// Rules of one kind, in the grammar's order.
pub data Kind { first: Size, later: [Size] }

// Gives out a name's rules in the grammar's order, apart from banned ones. Each rule takes the rest
// of its kind with it, and they get their turns only if they're put back.
pub type Turns {
  pub readonly skeleton: ProofOnly<Skeleton>,
  pub readonly name: Size,
  waiting: Heap<Kind>,
}
  claim every kind in @waiting.items() { kind.is_for(@skeleton, @name) }

pub fn RulesByKind.turns(self) -> Turns {
  claim result.skeleton == @skeleton and result.name == @name

  kinds = @lists.filter_map(rules => kind_of(rules))
  Turns { skeleton: @skeleton, name: @name, waiting: Heap.of(kinds, starts_earlier) }
}

pub fn Turns.next(edit self) -> Kind? {
  claim @skeleton == old @skeleton and @name == old @name
  claim if result is some(kind) {
    kind.is_for(@skeleton, @name) and @left() + kind.later.size < (old self).left()
  }

  @waiting.pop(starts_earlier)
}

pub fn Turns.put_back(edit self, later: [Size]) {
  from later

  proved require are_for(@skeleton, @name, later)
  claim @skeleton == old @skeleton and @name == old @name
  claim @left() == (old self).left() + later.size

  if kind_of(later) is some(kind) { @waiting.push(kind, starts_earlier) }
}

fn kind_of(rules: [Size]) -> Kind? { Kind { first: try rules.first(), later: rules[1..] } }

fn starts_earlier(a: Kind, b: Kind) -> Bool { a.first < b.first }

// The terms that the claims use.

pub spec fn Turns.left(self) -> Int {
  claim result >= 0

  @waiting.items().sum(kind => 1 + kind.later.size)
}

pub spec fn Kind.is_for(self, skeleton: Skeleton, name: Size) -> Bool {
  @first < skeleton.shapes.size
    and skeleton.name_of(@first) == name
    and are_for(skeleton, name, @later)
}

pub spec fn are_for(skeleton: Skeleton, name: Size, rules: [Size]) -> Bool {
  every rule in rules {
    rule < skeleton.shapes.size and skeleton.name_of(rule) == name
  }
}
