// A grammar without its tokens, which is all that counting, numbering and shrinking look at. Names
// and rules are known by their positions.

// The rules that were applied, by their positions in the grammar's list. Each is applied to the
// leftmost name that's left, so they're the nodes of the parse tree in preorder.
pub data Derivation { rules: List<Size> }

// Returns how many rules were applied.
pub fn Derivation.size(self) -> Size { @rules.size }

// One rule, which replaces a name with its children. They're listed last first, which is the order
// in which they go on a stack.
pub data Shape { name: Size, children: List<Size> }

// alternatives has the rules for each name, in the order in which they were written.
pub type Skeleton { pub readonly shapes: List<Shape>, pub readonly alternatives: List<List<Size>> }

// The name that every derivation starts from.
pub const start: Size = 0

pub fn Skeleton.new(name_count: Size, take shapes: List<Shape>) -> Skeleton {
  var alternatives = List.filled(name_count, List<Size>())
  for rule, shape in shapes { alternatives[shape.name].push(rule) }
  Skeleton { shapes, alternatives }
}

// Whether each of these rules fits the leftmost name that's left, and no name is left at the end.
pub fn Skeleton.is_valid(self, rules: [Size]) -> Bool {
  var pending: List<Size> = [start]
  for rule in rules {
    shape = @shapes.get(rule) else return false
    if pending.pop() != shape.name { return false }
    pending.extend(shape.children)
  }

  pending.is_empty()
}
