// Carrying a rig over to a wall that has been changed, which has another kit.
part of rig

pub fn Rig.with_anchor(self) -> Rig {
  claim identical(result.straps, @straps)

  Rig { ..self, kit: Kit { ..@kit, anchors: @kit.anchors + 1 } }
}

pub fn Rig.with_bag(self, spot: Spot) -> Rig {
  claim identical(result.straps, @straps)

  Rig { ..self, bags: @bags + [spot] }
}

// Takes away an anchor or a bag, along with its straps and whatever hung from their rings.
pub fn Rig.without(self, gone: Point) -> Rig {
  require @has(gone) and gone is :anchor(_) | :bag(_)

  // A strap that stays has its number, its slack and its ring, and each end is where it was.
  claim every number, strap in result.straps {
    @straps.get(number) is some(was)
      and was.from != gone
      and was.to != gone
      and strap == was.closed_up(gone)
  }

  // A strap goes only if a point that it was on has gone.
  claim every number, was in @straps {
    result.straps.has(number)
      or is_lost(was.from, gone, result.straps)
      or is_lost(was.to, gone, result.straps)
  }

  // What's left is as sound as it was.
  claim result.kit == Kit { ..@kit, anchors: result.kit.anchors }
  claim if gone is :bag(_) {
    result.kit == @kit and result.bags.size == @bags.size - 1
  } else {
    result.kit.anchors == @kit.anchors - 1 and result.bags == @bags
  }

  claim result.spare_rings() >= @spare_rings()
  claim if has_no_loop(@straps) { has_no_loop(result.straps) }

  var kit = @kit, bags = @bags
  if gone is :bag(index) { _ = bags.remove(index) } else { kit.anchors -= 1 }
  Rig { kit, bags, straps: closed_up(@straps_clear_of(gone), gone) }
}

fn Rig.straps_clear_of(self, gone: Point) -> Map<Int, Strap> {
  claim every number, strap in result {
    @straps.get(number) == strap
      and strap.from != gone
      and strap.to != gone
      and is_attached(strap, @kit, @bags.size, result)
  }

  claim every number, was in @straps {
    result.has(number) or is_lost(was.from, gone, result) or is_lost(was.to, gone, result)
  }

  claim ring_count(result) <= ring_count(@straps)
  claim if has_no_loop(@straps) { has_no_loop(result) }

  var straps = @straps
  straps.retain((_, strap) => strap.from != gone and strap.to != gone)
  drop_loose_straps(edit straps, @kit, @bags.size)
  straps
}

fn closed_up(take straps: Map<Int, Strap>, gone: Point) -> Map<Int, Strap> {
  claim every number: Int {
    result.get(number) == (old straps).get(number)?.closed_up(gone)
  }

  claim ring_count(result) == ring_count(old straps)
  claim if has_no_loop(old straps) { has_no_loop(result) }

  for at in 0..straps.size {
    invariant straps.size == (old straps).size and ring_count(straps) == ring_count(old straps)
    invariant every other in 0..straps.size {
      was = (old straps).value_at(other)
      straps.key_at(other) == (old straps).key_at(other)
        and straps.value_at(other) == if other < at { was.closed_up(gone) } else { was }
    }

    edit strap = straps.value_at(at)
    strap = strap.closed_up(gone)
  }

  straps
}

fn Strap.closed_up(self, gone: Point) -> Strap {
  Strap { ..self, from: @from.closed_up(gone), to: @to.closed_up(gone) }
}

// What a point is called once an anchor or a bag has gone, and the later ones have moved up.
fn Point.closed_up(self, gone: Point) -> Point {
  match (self, gone) {
    (:anchor(index), :anchor(gap)) if index > gap => :anchor(index - 1)
    (:bag(index), :bag(gap)) if index > gap => :bag(index - 1)
    else => self
  }
}

// Returns none if the rig uses more than this. A strap's number can't be more than there are
// straps, so if one would be, they're all numbered afresh, in the order that they were tied.
pub fn Rig.with_gear(self, straps: u8, rings: u8) -> Rig? {
  claim (result is none) == (@straps.size > straps or ring_count(@straps) > rings)
  claim if result is some(rig) { rig.has_the_straps_of(self) }
  claim if result is some(rig) {
    rig.kit == Kit { ..@kit, straps, rings }
      and rig.bags == @bags
      and rig.spare_rings() >= 0
      and if has_no_loop(@straps) { has_no_loop(rig.straps) }
  }

  if @straps.size > straps or ring_count(@straps) > rings { return none }
  kit = Kit { ..@kit, straps, rings }
  if @straps.all((number, _) => number <= straps) { return Rig { ..self, kit } }
  after = renumbered(@straps)
  prove every numbers: List<Int> {
    if has_no_loop(@straps) { not is_loop(numbers, after) }
  } by {
    renumbering_makes_no_loop(@straps, after, numbers)
  }

  Rig { ..self, kit, straps: after }
}

fn renumbered(straps: Map<Int, Strap>) -> Map<Int, Strap> {
  claim result.size == straps.size and ring_count(result) == ring_count(straps)
  claim every at in 0..straps.size {
    result.key_at(at) == at + 1 and result.value_at(at) == straps.value_at(at).renumbered(straps)
  }

  var found = Map<Int, Strap>()
  for at in 0..straps.size {
    invariant found.size == at
    invariant ring_count(found) == straps.values()[..at].count(strap => strap.ring is not none)
    invariant every done in 0..at {
      found.key_at(done) == done + 1
        and found.value_at(done) == straps.value_at(done).renumbered(straps)
    }

    found[at + 1] = straps.value_at(at).renumbered(straps)
  }

  found
}

fn Strap.renumbered(self, straps: Map<Int, Strap>) -> Strap {
  Strap { ..self, from: @from.renumbered(straps), to: @to.renumbered(straps) }
}

fn Point.renumbered(self, straps: Map<Int, Strap>) -> Point {
  if self is :ring(number) and straps.position(number) is some(at) { :ring(at + 1) } else { self }
}

// Only claims and proofs use the rest of this file.
spec fn is_lost(point: Point, gone: Point, straps: Map<Int, Strap>) -> Bool {
  point == gone or (point is :ring(number) and not straps.has(number))
}

// Whatever their numbers, the straps are the same, and any on a ring is on the same strap's ring.
pub spec fn Rig.has_the_straps_of(self, before: Rig) -> Bool {
  @straps.size == before.straps.size and every at in 0..@straps.size {
    (strap, was) = (@straps.value_at(at), before.straps.value_at(at))
    strap.slack == was.slack
      and strap.ring == was.ring
      and @is_same_point(strap.from, before, was.from)
      and @is_same_point(strap.to, before, was.to)
  }
}

spec fn Rig.is_same_point(self, point: Point, before: Rig, was: Point) -> Bool {
  match (point, was) {
    (:ring(number), :ring(old_number)) =>
      @straps.position(number) == before.straps.position(old_number)
    else => point == was
  }
}

// A loop among the new numbers would have been one among the old.
proof fn renumbering_makes_no_loop(
  before: Map<Int, Strap>,
  after: Map<Int, Strap>,
  numbers: [Int],
) {
  require after.size == before.size
  require every at in 0..before.size {
    after.key_at(at) == at + 1 and after.value_at(at) == before.value_at(at).renumbered(before)
  }

  require every _, strap in before {
    every number: Int {
      if strap.hangs_from(number) { before.has(number) }
    }
  }

  claim if has_no_loop(before) { not is_loop(numbers, after) }

  if is_loop(numbers, after) {
    old_numbers = before.keys()
      .filter(old_number => before.position(old_number) is some(at) and numbers.has(at + 1))
    prove every number in numbers { old_numbers.has(before.key_at(number - 1)) }
    prove every upper in numbers {
      every lower in numbers {
        if after.get(lower) is some(strap) and strap.hangs_from(upper) {
          before.get(before.key_at(lower - 1)) is some(was)
            and was.hangs_from(before.key_at(upper - 1))
        }
      }
    }

    prove every upper in numbers {
      any lower in old_numbers {
        before.get(lower) is some(was) and was.hangs_from(before.key_at(upper - 1))
      }
    }

    prove is_loop(old_numbers, before)
  }
}
