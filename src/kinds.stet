// Sorts a name's rules into kinds, such as all of a text's characters. Rules of one kind have the
// same children and are listed by the same quotas, so shrinking sees only their positions differ.
import ./quotas { Quotas }
import ./skeleton { Skeleton }

// It starts with no names, since a short shrink would spend most of its time on sorting them all.
pub type Kinds { pub readonly skeleton: read Skeleton, by_name: Map<Size, List<List<Size>>> }
  claim every name, kinds in @by_name {
    every rules in kinds { are_for(@skeleton, name, rules) }
  }

pub fn Kinds.new(skeleton: Skeleton) -> Kinds {
  claim result.skeleton == skeleton

  Kinds { skeleton, by_name: Map() }
}

pub fn Kinds.add_name(edit self, name: Size, quotas: Quotas) {
  proved require name < @skeleton.alternatives.size
  claim @skeleton == old @skeleton and @has(name)

  if not @by_name.has(name) { @by_name[name] = sort_rules(@skeleton, name, quotas) }
}

fn sort_rules(skeleton: Skeleton, name: Size, quotas: Quotas) -> List<List<Size>> {
  proved require name < skeleton.alternatives.size
  claim every rules in result { are_for(skeleton, name, rules) }

  var kinds = Map<([Size], [Size]), List<Size>>()
  for rule in skeleton.alternatives[name] {
    if quotas.bans(rule) { continue }
    kinds.get_or_insert((skeleton.shapes[rule].children[..], quotas.listing(rule)), []).push(rule)
  }

  kinds.values()
}

// Rules of one kind, in the grammar's order.
pub data Kind { first: Size, later: [Size] }

// Gives out a name's rules in the grammar's order, apart from banned ones. Each rule takes the rest
// of its kind with it, and they get their turns only if they're put back.
pub type Turns {
  pub readonly skeleton: read Skeleton,
  pub readonly name: Size,
  waiting: Heap<Kind>,
}
  claim every kind in @waiting.items() { kind.is_for(@skeleton, @name) }

pub fn Kinds.turns(self, name: Size) -> Turns {
  proved require @has(name)
  claim result.skeleton == @skeleton and result.name == name

  kinds = (@by_name.get(name) else never).filter_map(rules => kind_of(rules))
  Turns { skeleton: @skeleton, name, waiting: Heap.of(kinds, starts_earlier) }
}

pub fn Turns.next(edit self) -> Kind? {
  claim @skeleton == old @skeleton and @name == old @name
  claim if result is some(kind) {
    kind.is_for(@skeleton, @name) and @left() + kind.later.size < (old self).left()
  }

  @waiting.pop(starts_earlier)
}

pub fn Turns.put_back(edit self, later: [Size]) {
  from later

  proved require are_for(@skeleton, @name, later)
  claim @skeleton == old @skeleton and @name == old @name
  claim @left() == (old self).left() + later.size

  if kind_of(later) is some(kind) { @waiting.push(kind, starts_earlier) }
}

fn kind_of(rules: [Size]) -> Kind? { Kind { first: try rules.first(), later: rules[1..] } }

fn starts_earlier(a: Kind, b: Kind) -> Bool { a.first < b.first }

// The terms that the claims use.

pub spec fn Kinds.has(self, name: Size) -> Bool { @by_name.has(name) }

pub spec fn Turns.left(self) -> Int {
  claim result >= 0

  @waiting.items().sum(kind => 1 + kind.later.size)
}

pub spec fn Kind.is_for(self, skeleton: Skeleton, name: Size) -> Bool {
  @first < skeleton.shapes.size
    and skeleton.name_of(@first) == name
    and are_for(skeleton, name, @later)
}

pub spec fn are_for(skeleton: Skeleton, name: Size, rules: [Size]) -> Bool {
  every rule in rules {
    rule < skeleton.shapes.size and skeleton.name_of(rule) == name
  }
}
