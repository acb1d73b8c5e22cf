// Putting straps in the order of their numbers, so that how they were tied can't alter a night.
part of rig

// The same rig, as if its straps had been tied in the order of their numbers.
pub fn Rig.in_number_order(self) -> Rig {
  claim result == self
  claim every number: Int { result.straps.get(number) == @straps.get(number) }
  claim result.straps.keys().strictly_sorted((low, high) => low < high)

  var straps = Map<Int, Strap>()
  for number in 1..=Int(@kit.straps) {
    invariant every other: Int {
      straps.get(other) == if other < number { @straps.get(other) } else { none }
    }

    invariant straps.keys().strictly_sorted((low, high) => low < high)

    if @straps.get(number) is some(strap) { straps[number] = strap }
  }

  Rig { ..self, straps }
}

pub proof fn same_rig_has_one_order(one: Rig, other: Rig) {
  require one == other
  claim identical(one.in_number_order(), other.in_number_order())

  maps_go_by_entries()
  sorted_straps_agree(one.in_number_order().straps, other.in_number_order().straps)
}

proof fn sorted_straps_agree(one: Map<Int, Strap>, other: Map<Int, Strap>) {
  require every number: Int { one.get(number) == other.get(number) }
  require one.keys().strictly_sorted((low, high) => low < high)
  require other.keys().strictly_sorted((low, high) => low < high)
  claim one.size == other.size and every at in 0..one.size {
    one.key_at(at) == other.key_at(at) and one.value_at(at) == other.value_at(at)
  }

  same_members_sorted(one.keys(), other.keys(), (low, high) => low < high)
}
