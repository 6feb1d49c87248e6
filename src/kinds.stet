// Sorts a name's rules into kinds, such as all of a text's characters. Rules of one kind have the
// same children and are listed by the same quotas, so shrinking sees only their positions differ.
import ./quota_index { QuotaIndex }
import ./skeleton { Skeleton }

// It starts with no names, since a short shrink would spend most of its time on sorting them all.
pub type Kinds { by_name: Map<Size, List<List<Size>>> }

pub fn Kinds.new() -> Kinds { Kinds { by_name: Map() } }

pub fn Kinds.add_name(edit self, skeleton: Skeleton, quotas: QuotaIndex, name: Size) {
  proved require name < skeleton.alternatives.size

  if @by_name.has(name) { return }
  @by_name[name] = skeleton.alternatives[name]
    .filter(rule => not quotas.bans(rule))
    .group_by(rule => (skeleton.shapes[rule].children[..], quotas.listing(rule)))
    .values()
}

// Returns each kind's rules, earliest first. Banned rules are left out.
pub fn Kinds.of_name(self, name: Size) -> List<[Size]> {
  (@by_name.get(name) else never).map(rules => rules[..])
}
