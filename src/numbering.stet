// Counts the derivations of each size.
import ./counts { Counts }
import ./grammar { Grammar }
import ./natural { Natural }
import ./refusal { Refusal }
import ./skeleton { start }

// A grammar's counts, for every size up to max_size. It never changes once it's made.
pub type Numbering { counts: Counts, pub readonly max_size: Size }

// This does all of the counting, so make one and keep it.
pub fn Numbering.new<Token: Owned>(grammar: Grammar<Token>, max_size: Size) -> Numbering {
  Numbering { counts: Counts(grammar.skeleton, max_size), max_size }
}

// Returns how many derivations apply exactly this many rules.
pub fn Numbering.count(self, size: Size) -> Natural fails Refusal {
  if size > @max_size { fail :too_large(size, @max_size) }
  @counts.of_run([start])[size]
}

// Returns the sizes that have a derivation, smallest first. Many grammars skip some.
pub fn Numbering.sizes(self) -> List<Size> {
  var sizes = List<Size>()
  for size, count in @counts.of_run([start]) {
    if not count.is_zero() { sizes.push(size) }
  }

  sizes
}
