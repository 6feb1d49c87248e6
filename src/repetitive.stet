// Faster ways through the options of a name that has many rules but few kinds of them, such as a
// text's characters. Options that lead to the same place are weighed just once.
part of walk

// A search passes this many options at once if they're all alike.
const stride = 64

pub fn Walk.is_repetitive(self) -> Bool {
  proved require not @place().tasks.is_empty()

  @tasks[@tasks.size - 1].run is [name] and @counts.first_alike[name] is not none
}

// Returns, for each option, the first that leads to the same place.
fn Walk.first_alike(self) -> [Size] {
  spec quotas = @counts.quotas()
  proved require @place().options(quotas) > 0 and @is_repetitive()
  claim result.size == @place().options(quotas)
  claim every option, first in result {
    first <= option and @place().after(quotas, first) == @place().after(quotas, option)
  }

  @counts.first_alike[@tasks[@tasks.size - 1].run[0]] else never
}

// Returns the option whose block has this number, and the number within that block.
pub fn Walk.pass_over(self, take number: Natural) -> (Size, Natural) {
  spec quotas = @counts.quotas()
  spec whole = (old number).value()
  proved require @place().options(quotas) > 0 and @is_repetitive()
  proved require whole < ways_by_options(quotas, @place(), @place().options(quotas))
  claim result.0 < @place().options(quotas)
  claim ways_by_options(quotas, @place(), result.0) + result.1.value() == whole
  claim rules_from(quotas, @place(), result.0, result.1.value())
    == rules_from(quotas, @place(), 0, whole)

  firsts = @first_alike()
  var option: Size = 0, within = number, known = Map<Size, Natural>()
  loop {
    invariant option < firsts.size and are_known(quotas, @place(), known)
    invariant ways_by_options(quotas, @place(), option) + within.value() == whole
    invariant rules_from(quotas, @place(), option, within.value())
      == rules_from(quotas, @place(), 0, whole)
    decreases firsts.size - option

    like = firsts[option]
    ways = known.get_or_insert_by(like, () => @ways_after(like))
    if within.is_below(ways) { return (option, within) }

    is_stretch =
      option + stride <= firsts.size and firsts[option..option + stride].all(first => first == like)
    if is_stretch and not within.is_below(ways.times(Natural(stride))) {
      proof alike_options_go_together(quotas, @place(), option, stride, within.value())
      within = within.minus(ways.times(Natural(stride))) else never
      option += stride
    } else {
      within = within.minus(ways) else never
      option += 1
    }
  }
}

// Returns how many derivations go on from here with an earlier option than this.
pub fn Walk.ways_before(self, option: Size) -> Natural {
  spec quotas = @counts.quotas()
  proved require option < @place().options(quotas) and @is_repetitive()
  claim result.value() == ways_by_options(quotas, @place(), option)

  var total = Natural(0), known = Map<Size, Natural>()
  for earlier, like in @first_alike()[..option] {
    invariant total.value() == ways_by_options(quotas, @place(), earlier)
    invariant are_known(quotas, @place(), known)

    total = total.plus(known.get_or_insert_by(like, () => @ways_after(like)))
  }

  total
}

// The terms that the claims use.

spec fn are_known(quotas: Quotas, place: Place, known: Map<Size, Natural>) -> Bool {
  every option, ways in known { ways.value() == ways_on(quotas, place.after(quotas, option)) }
}
