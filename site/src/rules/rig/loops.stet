// The rule against loops: no strap hangs from its own ring, even by way of other straps.
part of rig

pub spec fn has_no_loop(straps: Map<Int, Strap>) -> Bool {
  every numbers: List<Int> { not is_loop(numbers, straps) }
}

// Each of these straps has one of them hanging from its ring.
spec fn is_loop(numbers: [Int], straps: Map<Int, Strap>) -> Bool {
  not numbers.is_empty() and every upper in numbers {
    straps.has(upper)
      and any lower in numbers { straps.get(lower) is some(strap) and strap.hangs_from(upper) }
  }
}

fn Strap.hangs_from(self, number: Int) -> Bool { @from == :ring(number) or @to == :ring(number) }

pub fn is_loop_free(straps: Map<Int, Strap>) -> Bool {
  claim result == has_no_loop(straps)

  // A strap that none of the rest hangs from is in no loop. If there's no loop, they all go in
  // turn.
  var left = straps
  while first_bare_strap(left) is some(bare) {
    invariant every number, strap in left { straps.get(number) == strap }
    invariant every numbers: List<Int> {
      if is_loop(numbers, straps) { is_loop(numbers, left) }
    }

    left.retain((number, _) => number != bare)
  }

  prove left.is_empty() or is_loop(left.keys(), straps)
  left.is_empty()
}

fn first_bare_strap(straps: Map<Int, Strap>) -> Int? {
  for number, _ in straps {
    if not straps.any((_, other) => other.hangs_from(number)) { return number }
  }

  none
}

pub proof fn no_loop_rules_out_own_ring(straps: Map<Int, Strap>) {
  require has_no_loop(straps)
  claim every number, strap in straps { strap.from != :ring(number) and strap.to != :ring(number) }

  prove every number, strap in straps { strap.hangs_from(number) == is_loop([number], straps) }
}

// Until ends could be moved, a strap had to hang from the rings of earlier straps alone. Every rig
// that was saved or shared under that rule is still allowed.
pub proof fn tying_order_has_no_loop(straps: Map<Int, Strap>) {
  require every later in 0..straps.size {
    every earlier in 0..=later {
      not straps.value_at(earlier).hangs_from(straps.key_at(later))
    }
  }

  claim has_no_loop(straps)

  prove every numbers: List<Int> { not is_loop(numbers, straps) } by {
    none_in_loop_from(straps, numbers, 0)
  }
}

proof fn none_in_loop_from(straps: Map<Int, Strap>, numbers: [Int], first: Int) {
  require 0 <= first <= straps.size
  require every later in 0..straps.size {
    every earlier in 0..=later {
      not straps.value_at(earlier).hangs_from(straps.key_at(later))
    }
  }

  claim if is_loop(numbers, straps) {
    every at in first..straps.size { not numbers.has(straps.key_at(at)) }
  }

  if first < straps.size { none_in_loop_from(straps, numbers, first + 1) }
}
