// The player's edits. Each keeps what's claimed of every rig and of every method, in rig.stet.
part of rig

// Ties a strap that just reaches, and returns its number, which is the lowest that was free.
pub fn Rig.tie(edit self, from: Point, to: Point) -> Int {
  spec has_spare = any number in 1..=Int((old @kit).straps) { not (old @straps).has(number) }
  claim succeeds == (from != to and old @has(from) and old @has(to) and has_spare)
  claim if fails { identical(self, old self) } else { @straps.get(result) == Strap { from, to } }
  claim every number, strap in old @straps { @straps.get(number) == strap }

  if from == to { fail Refusal.same_point }
  if not @has(from) or not @has(to) { fail Refusal.no_such_point }
  for number in 1..=Int(@kit.straps) {
    if @straps.has(number) { continue }
    @straps[number] = Strap { from, to }
    return number
  }

  fail Refusal.out_of_straps
}

// Takes a strap off, along with whatever hung from its ring.
pub fn Rig.untie(edit self, number: Int) {
  claim not @straps.has(number)
  claim every other, strap in old @straps {
    other == number or @straps.get(other) == strap or not @has(strap.from) or not @has(strap.to)
  }

  @straps.retain((other, _) => other != number)
  drop_loose_straps(edit @straps, @kit, @bags.size)
}

// Takes the ring off a strap, along with whatever hung from it.
pub fn Rig.remove_ring(edit self, number: Int) {
  claim not @has(:ring(number))
  claim every other, strap in old @straps {
    @straps.has(other) or not @has(strap.from) or not @has(strap.to)
  }

  // The other straps that stay keep their own rings.
  claim every other, strap in @straps { other == number or (old @straps).get(other) == strap }

  if edit @straps.get(number) is some(strap) { strap.ring = none }
  drop_loose_straps(edit @straps, @kit, @bags.size)
}

// A strap that goes may have had a ring of its own, so this repeats until no end is loose.
fn drop_loose_straps(edit straps: Map<Int, Strap>, kit: Kit, bag_count: Int) {
  while first_loose_strap(straps, kit, bag_count) is some(loose) {
    invariant every number, strap in straps { (old straps).get(number) == strap }
    invariant every number, strap in old straps {
      straps.get(number) == strap or not is_attached(strap, kit, bag_count, straps)
    }

    invariant ring_count(straps) <= ring_count(old straps)
    invariant if has_no_loop(old straps) { has_no_loop(straps) }

    straps.retain((number, _) => number != loose)
  }
}

fn first_loose_strap(straps: Map<Int, Strap>, kit: Kit, bag_count: Int) -> Int? {
  for number, strap in straps {
    if not is_attached(strap, kit, bag_count, straps) { return number }
  }

  none
}

// Any ring will do, even that of a strap that was tied later, unless it hangs from this one.
pub fn Rig.move_end(edit self, number: Int, end: End, point: Point) {
  // The strap has its new point, and keeps its other end, its slack and its ring.
  claim if succeeds {
    (old @straps).get(number) is some(was) and @straps.get(number) == was.moved(end, point)
  }

  // Nothing else changes or comes untied, and the straps keep their order.
  claim every other, strap in old @straps { other == number or @straps.get(other) == strap }
  claim @straps.keys() == (old @straps).keys() and @bags == old @bags
  claim if fails { identical(self, old self) }

  // It's refused only if it has to be, and so never for want of a spare strap.
  claim succeeds
    == ((old @straps).get(number) is some(was)
      and old @has(point)
      and was.moved(end, point).from != was.moved(end, point).to
      and has_no_loop(with_strap(old @straps, number, was.moved(end, point))))

  var moved = @straps
  edit strap = moved.get(number) else fail Refusal.no_such_strap
  if not @has(point) { fail Refusal.no_such_point }
  if end == :from { strap.from = point } else { strap.to = point }
  if strap.from == strap.to { fail Refusal.same_point }
  if not is_loop_free(moved) { fail Refusal.own_ring }
  @straps = moved
}

spec fn Strap.moved(self, end: End, point: Point) -> Strap {
  match end {
    :from => Strap { ..self, from: point }
    :to => Strap { ..self, to: point }
  }
}

// Only the claim above uses this, but a spec function can't edit a Map.
fn with_strap(take straps: Map<Int, Strap>, number: Int, strap: Strap) -> Map<Int, Strap> {
  straps[number] = strap
  straps
}

pub fn Rig.set_slack(edit self, number: Int, slack: Slack) {
  claim every other, strap in old @straps {
    @straps.get(other) == if other == number { Strap { ..strap, slack } } else { strap }
  }

  if edit @straps.get(number) is some(strap) { strap.slack = slack }
}

// Threads a ring onto a strap, or moves the one that it has.
pub fn Rig.place_ring(edit self, number: Int, spot: Spot) {
  claim every other, strap in old @straps {
    is_placed = other == number and succeeds
    @straps.get(other) == if is_placed { Strap { ..strap, ring: spot } } else { strap }
  }

  strap = @straps.get(number) else fail Refusal.no_such_strap
  if strap.ring is none and @spare_rings() <= 0 { fail Refusal.out_of_rings }
  @straps[number] = Strap { ..strap, ring: spot }
}

pub fn Rig.place_bag(edit self, index: Int, spot: Spot) {
  claim identical(@straps, old @straps)

  if not @has(:bag(index)) { fail Refusal.no_such_point }
  @bags[index] = spot
}
