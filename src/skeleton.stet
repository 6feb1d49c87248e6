// A grammar without its tokens, which is all that counting, numbering and shrinking look at. Names
// and rules are known by their positions.

// Users can't import this, but without the line they couldn't export a Derivation to Python or
// Rust.
pub module

// The rules that were applied, by their positions in the grammar's list. Each is applied to the
// leftmost name that's left, so they're the nodes of the parse tree in preorder.
pub data Derivation { rules: List<Size> }

// Returns how many rules were applied.
pub fn Derivation.size(self) -> Size {
  claim result == @rules.size

  @rules.size
}

// One rule, which replaces a name with its children. They're listed last first, which is the order
// in which they go on a stack.
pub data Shape { name: Size, children: List<Size> }

// alternatives has the rules for each name, in the order in which they were written.
pub type Skeleton { pub readonly shapes: List<Shape>, pub readonly alternatives: List<List<Size>> }
  claim lists_alternatives(@shapes, @alternatives)
  claim uses_only_names_below(@shapes, @alternatives.size)

// Each rule is listed once, under its own name.
pub spec fn lists_alternatives(shapes: [Shape], alternatives: [List<Size>]) -> Bool {
  (every rule, shape in shapes {
    shape.name < alternatives.size and alternatives[shape.name].has(rule)
  })
    and every name, rules in alternatives {
      every at, rule in rules {
        rule < shapes.size
          and shapes[rule].name == name
          and every earlier in rules[..at] { earlier < rule }
      }
    }
}

pub spec fn uses_only_names_below(shapes: [Shape], name_count: Int) -> Bool {
  start < name_count and every shape in shapes {
    shape.name < name_count and every child in shape.children { child < name_count }
  }
}

// The name that every derivation starts from.
pub const start: Size = 0

pub fn Skeleton.new(name_count: Size, take shapes: List<Shape>) -> Skeleton {
  proved require uses_only_names_below(shapes, name_count)

  var alternatives = List.filled(name_count, List<Size>())
  for rule, shape in shapes { alternatives[shape.name].push(rule) }

  Skeleton { shapes, alternatives }
}

pub fn Skeleton.shape(self, rule: Size) -> read Shape {
  proved require rule < @shapes.size

  @shapes[rule]
}

pub spec fn Skeleton.rules_for(self, name: Size) -> [Size] {
  if name < @alternatives.size { @alternatives[name] } else { [] }
}

pub spec fn Skeleton.name_of(self, rule: Size) -> Size {
  if rule < @shapes.size { @shapes[rule].name } else { start }
}

pub spec fn Skeleton.children_of(self, rule: Size) -> [Size] {
  if rule < @shapes.size { @shapes[rule].children } else { [] }
}

// What it means to be a derivation: each rule fits the leftmost name that's left, and no name is
// left at the end.
pub spec fn Skeleton.derives(self, rules: [Size]) -> Bool {
  left_after(self, [start], rules) is some(names) and names.is_empty()
}

// The names that are left when these rules are applied to these names, or none if a rule doesn't
// fit. Both lists of names are last first.
pub spec fn left_after(skeleton: Skeleton, names: [Size], rules: [Size]) -> [Size]? {
  rule = rules.last() else return names
  left = try left_after(skeleton, names, rules[..rules.size - 1])
  shape = try skeleton.shapes.get(rule)
  if left.last() == shape.name { left[..left.size - 1] + shape.children } else { none }
}

// Whether these rules are a whole derivation of the name.
pub spec fn is_subtree(skeleton: Skeleton, name: Size, rules: [Size]) -> Bool {
  rules.first() is some(first)
    and first < skeleton.shapes.size
    and skeleton.name_of(first) == name
    and left_after(skeleton, [name], rules) is some(names)
    and names.is_empty()
}

pub fn Skeleton.is_valid(self, rules: [Size]) -> Bool {
  claim result == @derives(rules)

  @is_whole(start, rules)
}

// Whether these rules are one whole derivation of the name.
pub fn Skeleton.is_whole(self, name: Size, rules: [Size]) -> Bool {
  claim result == (left_after(self, [name], rules) is some(names) and names.is_empty())

  var pending: List<Size> = [name]
  for at, rule in rules {
    proof a_misfit_is_final(self, [name], rules, at + 1)
    shape = @shapes.get(rule) else return false
    if pending.pop() != shape.name { return false }
    pending.extend(shape.children)
  }

  pending.is_empty()
}

pub proof fn a_misfit_is_final(skeleton: Skeleton, names: [Size], rules: [Size], end: Int) {
  require 0 <= end <= rules.size
  claim if left_after(skeleton, names, rules[..end]) is none {
    left_after(skeleton, names, rules) is none
  }

  if end < rules.size {
    a_misfit_is_final(skeleton, names, rules[..rules.size - 1], end)
  }
}
