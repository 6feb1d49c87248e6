// What it means for one derivation to be simpler than another.

// Fewer rules are simpler, and so are as many rules from earlier in the grammar. Neither can fall
// forever, which is why shrinking ends whatever the test says.
pub data Complexity { size: Size, sum_of_positions: Total }

pub Complexity is Ordered

pub type Total = i128 where it >= 0

pub fn Complexity.new(rules: [Size]) -> Complexity {
  claim result.size == rules.size and result.sum_of_positions == rules.sum()

  Complexity { size: rules.size, sum_of_positions: rules.sum(rule => i128(rule)) }
}

// The sizes usually settle it, and then the rules needn't be added up.
pub fn is_simpler(rules: [Size], than: Complexity) -> Bool {
  rules.size < than.size or Complexity(rules) < than
}

// Takes a floor for some rules, and returns one for after a subtree among them is swapped. A floor
// is at most their complexity in each part. The swap takes dropped - added off each part, and this
// takes off at least as much, so it's still a floor.
pub fn lowered(floor: Complexity, dropped: Complexity, added: Complexity) -> Complexity {
  fewer_rules = max(dropped.size - added.size, 0)
  lower_positions = max(dropped.sum_of_positions - added.sum_of_positions, 0)
  Complexity {
    size: max(floor.size - fewer_rules, 0),
    sum_of_positions: max(floor.sum_of_positions - lower_positions, 0),
  }
}
