// Shows that it's enough to weigh one option of each kind.
part of walk

spec fn kind_of(kinds: [Size], option: Int) -> Int { kinds.get(option) else (option + 1) }

// Whether options of one kind have blocks of one size, and a banned one has an empty block.
spec fn sort_the_options(quotas: Quotas, place: Place, kinds: [Size]) -> Bool {
  (kinds.is_empty() or kinds.size == place.options(quotas))
    and are_numbered_in_order(kinds)
    and every option, kind in kinds {
      ways = ways_on(quotas, place.after(quotas, option))
      (kind != banned or ways == 0) and every other, other_kind in kinds {
        kind != other_kind or ways == ways_on(quotas, place.after(quotas, other))
      }
    }
}

// Whether every size is right, and the first few options all have one.
spec fn are_weighed(
  quotas: Quotas,
  place: Place,
  kinds: [Size],
  sizes: [Natural],
  count: Int,
) -> Bool {
  sizes.size > 0 and every option in 0..place.options(quotas) {
    match sizes.get(kind_of(kinds, option)) {
      some(size) => size.value() == ways_on(quotas, place.after(quotas, option))
      none => option >= count
    }
  }
}

proof fn kinds_sort_the_options(quotas: Quotas, place: Place, kinds: [Size]) {
  require place.options(quotas) > 0, place.tasks[place.tasks.size - 1].run.size == 1

  spec rules = quotas.skeleton.rules_for(place.tasks[place.tasks.size - 1].run[0])

  require are_kinds(quotas, rules, kinds)

  claim sort_the_options(quotas, place, kinds)
}
