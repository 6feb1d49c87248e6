// Each option of a choice has a block of numbers, which starts where the one before it ends. These
// go from a number to its option and back. Rules of one kind have blocks of one size, so a name
// with many rules but few kinds, such as a text's characters, takes little weighing.
part of walk

// A search passes this many blocks at once if they're of one kind. Any stride gives the same
// answers. Among n rules it takes up to n / stride long steps and then up to stride short ones, and
// 64 keeps both few for alphabets from hundreds of characters to tens of thousands.
const stride = 64

// Returns the option whose block has this number, and the number within that block.
pub fn Walk.find_block(edit self, take number: Natural) -> (Size, Natural) {
  spec quotas = (old self).counts.quotas()
  spec place = (old self).place()
  spec whole = (old number).value()
  proved require whole < ways_by_options(quotas, place, place.options(quotas))
  claim result.0 < place.options(quotas)
  claim result.1.value() < ways_on(quotas, place.after(quotas, result.0))
  claim rules_from(quotas, place, result.0, result.1.value()) == rules_from(quotas, place, 0, whole)

  // The last block needn't be weighed, since a number that's in no other has to be in that one.
  last = @option_count() - 1
  kinds = @start_weighing()
  var option: Size = 0, within = number
  while option < last {
    // The options so far have been weighed, and their blocks taken off the number.
    invariant option <= last and are_weighed(quotas, place, kinds, @block_sizes, option)
    invariant ways_by_options(quotas, place, option) + within.value() == whole
    invariant rules_from(quotas, place, option, within.value())
      == rules_from(quotas, place, 0, whole)
    decreases last - option

    kind = @weigh_kind(kinds, option)
    ways = @block_sizes[kind]
    if within.is_below(ways) { break }

    can_stride =
      option + stride <= kinds.size and kinds[option..option + stride].all(other => other == kind)
    if can_stride and not within.is_below(ways.times(Natural(stride))) {
      proof equal_blocks_go_together(quotas, place, option, stride, within.value())
      within = within.minus(ways.times(Natural(stride))) else never
      option += stride
    } else {
      within = within.minus(ways) else never
      option += 1
    }
  }

  (option, within)
}

// Adds on the number at which this option's block starts.
pub fn Walk.add_blocks_before(edit self, option: Size, take number: Natural) -> Natural {
  spec quotas = (old self).counts.quotas()
  spec place = (old self).place()
  spec before = (old number).value()
  proved require option < place.options(quotas)
  claim result.value() == before + ways_by_options(quotas, place, option)

  if option == 0 { return number }
  kinds = @start_weighing()
  var total = number
  for earlier in 0..option {
    // The options so far have been weighed, and their blocks added to the total.
    invariant are_weighed(quotas, place, kinds, @block_sizes, earlier)
    invariant total.value() == before + ways_by_options(quotas, place, earlier)

    kind = @weigh_kind(kinds, earlier)
    total = total.plus(@block_sizes[kind])
  }

  total
}

// Forgets all sizes but that of a banned rule's block, which is empty. Returns the options' kinds
// if they're a name's rules, and otherwise an empty list.
inline fn Walk.start_weighing(edit self) -> [Size] {
  spec quotas = (old self).counts.quotas()
  spec place = (old self).place()
  proved require place.options(quotas) > 0
  claim sort_the_options(quotas, place, result)
  claim are_weighed(quotas, place, result, @block_sizes, 0)

  @block_sizes.truncate(banned + 1)
  [name] = @tasks[@tasks.size - 1].run else return []
  proof kinds_sort_the_options(quotas, place, @counts.kinds[name])
  @counts.kinds[name]
}

// Returns the option's kind, and first weighs that kind's block if it's new. An option that isn't a
// rule is a kind of its own.
inline fn Walk.weigh_kind(edit self, kinds: [Size], option: Size) -> Size {
  spec quotas = (old self).counts.quotas()
  spec place = (old self).place()
  proved require option + 1 < place.options(quotas) and sort_the_options(quotas, place, kinds)
  proved require are_weighed(quotas, place, kinds, @block_sizes, option)
  claim result == kind_of(kinds, option) and result < @block_sizes.size
  claim are_weighed(quotas, place, kinds, @block_sizes, option + 1)

  kind = kinds.get(option) else (option + 1)

  // Kinds come up in order, so a new one goes at the end of the list.
  prove kind <= 1 or any earlier in 0..option { kind_of(kinds, earlier) == kind - 1 } by {
    if kinds.is_empty() { prove kind_of(kinds, option - 1) == option or option == 0 }
  }

  if kind == @block_sizes.size { @block_sizes.push(@ways_after(option)) }
  kind
}
