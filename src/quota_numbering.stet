// Counts, numbers and samples just the derivations that meet some quotas.
import ./natural { Natural }
import ./quota_counts { QuotaCounts }
import ./quotas { Quotas }
import ./refusal { Refusal }
import ./skeleton { start }

// Has the calls of a Numbering. Its order is the same, with the derivations that miss a quota left
// out and the numbers closed up.
pub type QuotaNumbering { counts: QuotaCounts, pub readonly max_size: Size }

// This does all of the counting, so make one and keep it.
pub fn QuotaNumbering.new(quotas: Quotas, max_size: Size) -> QuotaNumbering {
  QuotaNumbering { counts: QuotaCounts(quotas, max_size), max_size }
}

// Returns how many derivations apply exactly this many rules, and meet the quotas.
pub fn QuotaNumbering.count(self, size: Size) -> Natural fails Refusal {
  if size > @max_size { fail :too_large(size, @max_size) }
  @counts.weigh(@counts.of_run([start])[size], 0, @counts.final_weights())
}

// Returns the sizes whose count isn't zero, smallest first.
pub fn QuotaNumbering.sizes(self) -> List<Size> {
  weights = @counts.final_weights()
  var sizes = List<Size>()
  for size, terms in @counts.of_run([start]) {
    if not @counts.weigh(terms, 0, weights).is_zero() { sizes.push(size) }
  }

  sizes
}
