// Like counts.stet, but each count is split up by the tally of the derivations' rules.
import ./counts { runs_of, share_in }
import ./natural { Natural }
import ./quotas { Quotas }
import ./tallies { Tallies }

// Says that this many derivations have this tally.
pub data Term { tally: Size, count: Natural }

// Each run has a column, with a list of terms for each size. Most tallies never occur, and those
// are left out.
pub type QuotaCounts {
  pub readonly quotas: Quotas,
  pub readonly tallies: Tallies,
  columns: Map<List<Size>, List<List<Term>>>,
}

pub fn QuotaCounts.new(take quotas: Quotas, max_size: Size) -> QuotaCounts {
  runs = runs_of(quotas.skeleton)
  tallies = Tallies(quotas)
  var counts = QuotaCounts { quotas, tallies, columns: Map<List<Size>, List<List<Term>>>() }
  for run in runs { counts.columns[run] = [] }
  for _ in 0..max_size + 1 {
    for run in runs { counts.extend_column(run) }
  }

  counts
}

fn QuotaCounts.extend_column(edit self, run: [Size]) {
  terms = @work_out(run, @of_run(run).size)
  edit column = @columns.get(run) else never
  column.push(terms)
}

// Returns a run's terms, by size.
pub fn QuotaCounts.of_run(self, run: [Size]) -> [List<Term>] { @columns.get(run) else never }

fn QuotaCounts.work_out(self, run: [Size], size: Size) -> List<Term> {
  if run.is_empty() and size == 0 { return [Term { tally: 0, count: Natural(1) }] }
  if run.is_empty() or size == 0 { return [] }

  var totals = List.filled_by(@tallies.count(), tally => Term { tally, count: Natural(0) })
  if run.size == 1 {
    for rule in @quotas.skeleton.alternatives[run[0]] {
      children = @of_run(@quotas.skeleton.shapes[rule].children)[size - 1]
      @add_products(edit totals, @tallies.of_rule(rule), Natural(1), children)
    }
  } else {
    (leftmost, rest) = (@of_run(run[run.size - 1..]), @of_run(run[..run.size - 1]))
    for turn in 0..size - 1 {
      share = share_in(turn, size)
      for term in leftmost[share] {
        @add_products(edit totals, term.tally, term.count, rest[size - share])
      }
    }
  }

  totals.filter(term => not term.count.is_zero())
}

// Adds the ways to follow one of count derivations, which have this tally, with one of the terms'.
fn QuotaCounts.add_products(
  self,
  edit totals: List<Term>,
  tally: Size?,
  count: Natural,
  terms: [Term],
) {
  for term in terms {
    sum = @tallies.add(tally, term.tally) else continue
    edit total = totals[sum]
    total.count = total.count.plus_product(count, term.count)
  }
}

// Adds up a weight for each of the terms' derivations. That's the weight of the tally that it
// reaches from this one.
pub fn QuotaCounts.weigh(self, terms: [Term], tally: Size?, weights: [Natural]) -> Natural {
  var total = Natural(0)
  for term in terms {
    sum = @tallies.add(tally, term.tally) else continue
    total = total.plus_product(term.count, weights[sum])
  }

  total
}

// These count a derivation once if it meets the quotas, and otherwise not at all.
pub fn QuotaCounts.final_weights(self) -> List<Natural> {
  @tallies.is_enough.map(is_enough => Natural(if is_enough { 1 } else { 0 }))
}
