// The children of a subtree that another rule could keep. They're filed by name, so that a long
// rule needn't search them for each of its own children.
import ./skeleton { Skeleton, is_subtree }

// Each of the rule's children has a rank, which is how many to its left have the same name.
pub type Spares { by_name: Map<Size, Queue>, ranks: List<Size> }

// The subtrees of one name, leftmost last, and how many children of that name the rule has.
type Queue { subtrees: List<[Size]>, room: Size }

fn Queue.at_rank(self, rank: Size) -> [Size]? { try @subtrees.get(@subtrees.size - 1 - rank) }

pub fn Spares.empty() -> Spares {
  claim every skeleton: Skeleton { result.are_of(skeleton) }

  Spares { by_name: Map(), ranks: [] }
}

pub fn Spares.new(skeleton: Skeleton, rule: Size, subtrees: [[Size]]) -> Spares {
  proved require rule < skeleton.shapes.size and are_subtrees(skeleton, subtrees)
  claim result.are_of(skeleton)

  children = skeleton.shapes[rule].children
  var by_name = Map<Size, Queue>(), ranks = List.filled(children.size, Size(0))
  for child, name in reverse children {
    invariant every _, queue in by_name {
      queue.subtrees.is_empty() and queue.room <= children.size - child
    }

    edit queue = by_name.get_or_insert(name, Queue { subtrees: [], room: 0 })
    ranks[child] = queue.room
    queue.room += 1
  }

  for rules in reverse subtrees {
    if edit by_name.get(skeleton.shapes[rules[0]].name) is some(queue) {
      queue.subtrees.push(rules)
    }
  }

  Spares { by_name, ranks }
}

// Returns the first subtree of this child's name that those to its left don't take.
pub fn Spares.for_child(self, child: Size, name: Size) -> [Size]? {
  (try @by_name.get(name)).at_rank(try @ranks.get(child))
}

// Drops the leftmost subtree of this name, and returns it, unless the rule has no use for one.
pub fn Spares.drop_first(edit self, name: Size) -> [Size]? {
  claim every skeleton: Skeleton {
    if (old self).are_of(skeleton) { @are_of(skeleton) }
  }

  edit queue = try @by_name.get(name)
  queue.subtrees.pop()
}

// Returns the subtree that the rule's last child of this name takes.
pub fn Spares.for_last_child(self, name: Size) -> [Size]? {
  queue = try @by_name.get(name)
  queue.at_rank(try Size.of(queue.room - 1))
}

// The terms that the claims use.

pub spec fn are_subtrees(skeleton: Skeleton, subtrees: [[Size]]) -> Bool {
  every rules in subtrees {
    rules.size > 0 and is_subtree(skeleton, skeleton.name_of(rules[0]), rules)
  }
}

pub spec fn Spares.are_of(self, skeleton: Skeleton) -> Bool {
  every name, queue in @by_name {
    every rules in queue.subtrees { is_subtree(skeleton, name, rules) }
  }
}
