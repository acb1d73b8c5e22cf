// A rig is the player's plan: which straps are tied where, and where the rings and bags are.
// Its measurements are whole centimeters.
import json { Json }

pub const wall_width = 600
pub const wall_height = 600

// A place on the wall, measured from its top left corner.
pub data Spot { x: Int, y: Int } where 0 <= x <= wall_width and 0 <= y <= wall_height

// The platform has three eyes to tie to, at these distances from its middle.
pub table Eye | offset: Int {
  left        | -120
  middle      | 0
  right       | 120
}

// An attachment point. Anchors and bags go by their index, and a ring by its strap's number.
pub type Point = anchor(Int) | eye(Eye) | bag(Int) | ring(Int)

pub const least_slack = -30
pub const most_slack = 60

// How much longer a strap is than the gap that it crosses in the plan.
pub type Slack = Int where least_slack <= it <= most_slack

// A strap has exactly two ends, and may have one ring that slides between them.
pub data Strap { from: Point, to: Point, slack: Slack = 0, ring: Spot? = none }

pub type End = from | to

pub fn Strap.point_at(self, end: End) -> Point {
  if end == :from { @from } else { @to }
}

// How many of each thing there are to rig with.
pub data Kit { anchors: u8, straps: u8, rings: u8 }

pub type Refusal =
  | same_point
  | own_ring
  | no_such_point
  | no_such_strap
  | out_of_straps
  | out_of_rings

pub type Rig {
  pub readonly kit: Kit,
  pub readonly bags: List<Spot>,
  pub readonly straps: Map<Int, Strap> = Map(),
}
  // Each end of each strap is on a point that exists, and the two are on different points.
  claim every _, strap in @straps {
    strap.from != strap.to and is_attached(strap, @kit, @bags.size, @straps)
  }
  claim every number, _ in @straps { 1 <= number <= @kit.straps }
  // Only a move takes a strap's end to another point.
  claim every method except [move_end] {
    every number, strap in @straps {
      if (old @straps).get(number) is some(was) { strap.from == was.from and strap.to == was.to }
    }
  }
  // Only two edits take straps off.
  claim every method except [untie, remove_ring] {
    every number, _ in old @straps { @straps.has(number) }
  }
  // No edit adds gear, or uses a ring that isn't there to use.
  claim every method { @kit == old @kit and @bags.size == old @bags.size }
  claim every method {
    if old @spare_rings() >= 0 { @spare_rings() >= 0 }
  }
  // No edit hangs a strap from its own ring, even by way of other straps. This isn't asked of every
  // rig that's read, since one such rig in an old save would then cost the player all the others.
  claim every method {
    if has_no_loop(old @straps) { has_no_loop(@straps) }
  }

// The first two claims are checked as a rig is read, so a damaged save can't get past them.
pub Rig is Json
Kit is Json
Strap is Json
Point is Json
Eye is Json
Spot is Json

fn exists(point: Point, kit: Kit, bag_count: Int, straps: Map<Int, Strap>) -> Bool {
  match point {
    :anchor(index) => 0 <= index < kit.anchors
    :eye(_) => true
    :bag(index) => 0 <= index < bag_count
    :ring(number) => straps.get(number) is some(strap) and strap.ring is not none
  }
}

fn is_attached(strap: Strap, kit: Kit, bag_count: Int, straps: Map<Int, Strap>) -> Bool {
  exists(strap.from, kit, bag_count, straps) and exists(strap.to, kit, bag_count, straps)
}

pub fn Rig.new(kit: Kit, take bags: List<Spot>) -> Rig { Rig { kit, bags } }

pub fn Rig.has(self, point: Point) -> Bool { exists(point, @kit, @bags.size, @straps) }

pub fn Rig.spare_straps(self) -> Int { Int(@kit.straps) - @straps.size }

pub fn Rig.spare_rings(self) -> Int { Int(@kit.rings) - ring_count(@straps) }

// The same rig, as if its straps had been tied in the order of their numbers.
pub fn Rig.in_number_order(self) -> Rig {
  claim result == self
  claim every number: Int { result.straps.get(number) == @straps.get(number) }
  claim result.straps.keys().strictly_sorted((low, high) => low < high)

  var straps = Map<Int, Strap>()
  for number in 1..=Int(@kit.straps) {
    invariant every other: Int {
      straps.get(other) == if other < number { @straps.get(other) } else { none }
    }

    invariant straps.keys().strictly_sorted((low, high) => low < high)

    if @straps.get(number) is some(strap) { straps[number] = strap }
  }

  Rig { ..self, straps }
}

pub proof fn same_rig_has_one_order(one: Rig, other: Rig) {
  require one == other
  claim identical(one.in_number_order(), other.in_number_order())

  maps_go_by_entries()
  sorted_straps_agree(one.in_number_order().straps, other.in_number_order().straps)
}

proof fn sorted_straps_agree(one: Map<Int, Strap>, other: Map<Int, Strap>) {
  require every number: Int { one.get(number) == other.get(number) }
  require one.keys().strictly_sorted((low, high) => low < high)
  require other.keys().strictly_sorted((low, high) => low < high)
  claim one.size == other.size and every at in 0..one.size {
    one.key_at(at) == other.key_at(at) and one.value_at(at) == other.value_at(at)
  }

  same_members_sorted(one.keys(), other.keys(), (low, high) => low < high)
}

fn ring_count(straps: Map<Int, Strap>) -> Int { straps.count((_, strap) => strap.ring is not none) }

// Whether no strap hangs from its own ring, even by way of other straps.
pub fn Rig.is_tieable(self) -> Bool {
  claim result == has_no_loop(@straps)
  claim if result {
    every number, strap in @straps { strap.from != :ring(number) and strap.to != :ring(number) }
  }

  prove every number, strap in @straps { strap.hangs_from(number) == is_loop([number], @straps) }
  is_loop_free(@straps)
}

fn is_loop_free(straps: Map<Int, Strap>) -> Bool {
  claim result == has_no_loop(straps)

  // A strap that none of the rest hangs from is in no loop. If there's no loop, they all go in
  // turn.
  var left = straps
  while first_bare_strap(left) is some(bare) {
    invariant every number, strap in left { straps.get(number) == strap }
    invariant every numbers: List<Int> {
      if is_loop(numbers, straps) { is_loop(numbers, left) }
    }

    left.retain((number, _) => number != bare)
  }

  prove left.is_empty() or is_loop(left.keys(), straps)
  left.is_empty()
}

fn first_bare_strap(straps: Map<Int, Strap>) -> Int? {
  for number, _ in straps {
    if not straps.any((_, other) => other.hangs_from(number)) { return number }
  }

  none
}

pub spec fn has_no_loop(straps: Map<Int, Strap>) -> Bool {
  every numbers: List<Int> { not is_loop(numbers, straps) }
}

// Each of these straps has one of them hanging from its ring.
spec fn is_loop(numbers: [Int], straps: Map<Int, Strap>) -> Bool {
  not numbers.is_empty() and every upper in numbers {
    straps.has(upper)
      and any lower in numbers { straps.get(lower) is some(strap) and strap.hangs_from(upper) }
  }
}

// Until ends could be moved, a strap had to hang from the rings of earlier straps alone. Every rig
// that was saved or shared under that rule is still allowed.
pub proof fn tying_order_has_no_loop(straps: Map<Int, Strap>) {
  require every later in 0..straps.size {
    every earlier in 0..=later {
      not straps.value_at(earlier).hangs_from(straps.key_at(later))
    }
  }

  claim has_no_loop(straps)

  prove every numbers: List<Int> { not is_loop(numbers, straps) } by {
    none_in_loop_from(straps, numbers, 0)
  }
}

proof fn none_in_loop_from(straps: Map<Int, Strap>, numbers: [Int], first: Int) {
  require 0 <= first <= straps.size
  require every later in 0..straps.size {
    every earlier in 0..=later {
      not straps.value_at(earlier).hangs_from(straps.key_at(later))
    }
  }

  claim if is_loop(numbers, straps) {
    every at in first..straps.size { not numbers.has(straps.key_at(at)) }
  }

  if first < straps.size { none_in_loop_from(straps, numbers, first + 1) }
}

fn Strap.hangs_from(self, number: Int) -> Bool { @from == :ring(number) or @to == :ring(number) }

// Ties a strap that just reaches, and returns its number, which is the lowest that was free.
pub fn Rig.tie(edit self, from: Point, to: Point) -> Int {
  spec has_spare = any number in 1..=Int((old @kit).straps) { not (old @straps).has(number) }
  claim succeeds == (from != to and old @has(from) and old @has(to) and has_spare)
  claim if fails { identical(self, old self) } else { @straps.get(result) == Strap { from, to } }
  claim every number, strap in old @straps { @straps.get(number) == strap }

  if from == to { fail Refusal.same_point }
  if not @has(from) or not @has(to) { fail Refusal.no_such_point }
  for number in 1..=Int(@kit.straps) {
    if @straps.has(number) { continue }
    @straps[number] = Strap { from, to }
    return number
  }

  fail Refusal.out_of_straps
}

// Takes a strap off, along with whatever hung from its ring.
pub fn Rig.untie(edit self, number: Int) {
  claim not @straps.has(number)
  claim every other, strap in old @straps {
    other == number or @straps.get(other) == strap or not @has(strap.from) or not @has(strap.to)
  }

  @straps.retain((other, _) => other != number)
  drop_loose_straps(edit @straps, @kit, @bags.size)
}

// Any ring will do, even that of a strap that was tied later, unless it hangs from this one.
pub fn Rig.move_end(edit self, number: Int, end: End, point: Point) {
  // The strap has its new point, and keeps its other end, its slack and its ring.
  claim if succeeds {
    (old @straps).get(number) is some(was) and @straps.get(number) == was.moved(end, point)
  }

  // Nothing else changes or comes untied, and the straps keep their order.
  claim every other, strap in old @straps { other == number or @straps.get(other) == strap }
  claim @straps.keys() == (old @straps).keys() and @bags == old @bags
  claim if fails { identical(self, old self) }

  // It's refused only if it has to be, and so never for want of a spare strap.
  claim succeeds
    == ((old @straps).get(number) is some(was)
      and old @has(point)
      and was.moved(end, point).from != was.moved(end, point).to
      and has_no_loop(with_strap(old @straps, number, was.moved(end, point))))

  var moved = @straps
  edit strap = moved.get(number) else fail Refusal.no_such_strap
  if not @has(point) { fail Refusal.no_such_point }
  if end == :from { strap.from = point } else { strap.to = point }
  if strap.from == strap.to { fail Refusal.same_point }
  if not is_loop_free(moved) { fail Refusal.own_ring }
  @straps = moved
}

spec fn Strap.moved(self, end: End, point: Point) -> Strap {
  match end {
    :from => Strap { ..self, from: point }
    :to => Strap { ..self, to: point }
  }
}

// Only the claim above uses this, but a spec function can't edit a Map.
fn with_strap(take straps: Map<Int, Strap>, number: Int, strap: Strap) -> Map<Int, Strap> {
  straps[number] = strap
  straps
}

pub fn Rig.set_slack(edit self, number: Int, slack: Slack) {
  claim every other, strap in old @straps {
    @straps.get(other) == if other == number { Strap { ..strap, slack } } else { strap }
  }

  if edit @straps.get(number) is some(strap) { strap.slack = slack }
}

// Threads a ring onto a strap, or moves the one that it has.
pub fn Rig.place_ring(edit self, number: Int, spot: Spot) {
  claim every other, strap in old @straps {
    is_placed = other == number and succeeds
    @straps.get(other) == if is_placed { Strap { ..strap, ring: spot } } else { strap }
  }

  strap = @straps.get(number) else fail Refusal.no_such_strap
  if strap.ring is none and @spare_rings() <= 0 { fail Refusal.out_of_rings }
  @straps[number] = Strap { ..strap, ring: spot }
}

// Takes the ring off a strap, along with whatever hung from it.
pub fn Rig.remove_ring(edit self, number: Int) {
  claim not @has(:ring(number))
  claim every other, strap in old @straps {
    @straps.has(other) or not @has(strap.from) or not @has(strap.to)
  }

  // The other straps that stay keep their own rings.
  claim every other, strap in @straps { other == number or (old @straps).get(other) == strap }

  if edit @straps.get(number) is some(strap) { strap.ring = none }
  drop_loose_straps(edit @straps, @kit, @bags.size)
}

pub fn Rig.place_bag(edit self, index: Int, spot: Spot) {
  claim identical(@straps, old @straps)

  if not @has(:bag(index)) { fail Refusal.no_such_point }
  @bags[index] = spot
}

// The rest of these carry a rig over to a wall that has been changed, which has another kit.
pub fn Rig.with_anchor(self) -> Rig {
  claim identical(result.straps, @straps)

  Rig { ..self, kit: Kit { ..@kit, anchors: @kit.anchors + 1 } }
}

pub fn Rig.with_bag(self, spot: Spot) -> Rig {
  claim identical(result.straps, @straps)

  Rig { ..self, bags: @bags + [spot] }
}

// Takes away an anchor or a bag, along with its straps and whatever hung from their rings.
pub fn Rig.without(self, gone: Point) -> Rig {
  require @has(gone) and gone is :anchor(_) | :bag(_)

  // A strap that stays has its number, its slack and its ring, and each end is where it was.
  claim every number, strap in result.straps {
    @straps.get(number) is some(was)
      and was.from != gone
      and was.to != gone
      and strap == was.closed_up(gone)
  }

  // A strap goes only if a point that it was on has gone.
  claim every number, was in @straps {
    result.straps.has(number)
      or is_lost(was.from, gone, result.straps)
      or is_lost(was.to, gone, result.straps)
  }

  // What's left is as sound as it was.
  claim result.kit == Kit { ..@kit, anchors: result.kit.anchors }
  claim if gone is :bag(_) {
    result.kit == @kit and result.bags.size == @bags.size - 1
  } else {
    result.kit.anchors == @kit.anchors - 1 and result.bags == @bags
  }

  claim result.spare_rings() >= @spare_rings()
  claim if has_no_loop(@straps) { has_no_loop(result.straps) }

  var kit = @kit, bags = @bags
  if gone is :bag(index) { _ = bags.remove(index) } else { kit.anchors -= 1 }
  Rig { kit, bags, straps: closed_up(@straps_clear_of(gone), gone) }
}

fn Rig.straps_clear_of(self, gone: Point) -> Map<Int, Strap> {
  claim every number, strap in result {
    @straps.get(number) == strap
      and strap.from != gone
      and strap.to != gone
      and is_attached(strap, @kit, @bags.size, result)
  }

  claim every number, was in @straps {
    result.has(number) or is_lost(was.from, gone, result) or is_lost(was.to, gone, result)
  }

  claim ring_count(result) <= ring_count(@straps)
  claim if has_no_loop(@straps) { has_no_loop(result) }

  var straps = @straps
  straps.retain((_, strap) => strap.from != gone and strap.to != gone)
  drop_loose_straps(edit straps, @kit, @bags.size)
  straps
}

fn closed_up(take straps: Map<Int, Strap>, gone: Point) -> Map<Int, Strap> {
  claim every number: Int {
    result.get(number) == (old straps).get(number)?.closed_up(gone)
  }

  claim ring_count(result) == ring_count(old straps)
  claim if has_no_loop(old straps) { has_no_loop(result) }

  for at in 0..straps.size {
    invariant straps.size == (old straps).size and ring_count(straps) == ring_count(old straps)
    invariant every other in 0..straps.size {
      was = (old straps).value_at(other)
      straps.key_at(other) == (old straps).key_at(other)
        and straps.value_at(other) == if other < at { was.closed_up(gone) } else { was }
    }

    edit strap = straps.value_at(at)
    strap = strap.closed_up(gone)
  }

  straps
}

spec fn is_lost(point: Point, gone: Point, straps: Map<Int, Strap>) -> Bool {
  point == gone or (point is :ring(number) and not straps.has(number))
}

fn Strap.closed_up(self, gone: Point) -> Strap {
  Strap { ..self, from: @from.closed_up(gone), to: @to.closed_up(gone) }
}

// What a point is called once an anchor or a bag has gone, and the later ones have moved up.
fn Point.closed_up(self, gone: Point) -> Point {
  match (self, gone) {
    (:anchor(index), :anchor(gap)) if index > gap => :anchor(index - 1)
    (:bag(index), :bag(gap)) if index > gap => :bag(index - 1)
    else => self
  }
}

// Returns none if the rig uses more than this. A strap's number can't be more than there are
// straps, so if one would be, they're all numbered afresh, in the order that they were tied.
pub fn Rig.with_gear(self, straps: u8, rings: u8) -> Rig? {
  claim (result is none) == (@straps.size > straps or ring_count(@straps) > rings)
  claim if result is some(rig) { rig.has_the_straps_of(self) }
  claim if result is some(rig) {
    rig.kit == Kit { ..@kit, straps, rings }
      and rig.bags == @bags
      and rig.spare_rings() >= 0
      and if has_no_loop(@straps) { has_no_loop(rig.straps) }
  }

  if @straps.size > straps or ring_count(@straps) > rings { return none }
  kit = Kit { ..@kit, straps, rings }
  if @straps.all((number, _) => number <= straps) { return Rig { ..self, kit } }
  after = renumbered(@straps)
  prove every numbers: List<Int> {
    if has_no_loop(@straps) { not is_loop(numbers, after) }
  } by {
    renumbering_makes_no_loop(@straps, after, numbers)
  }

  Rig { ..self, kit, straps: after }
}

// A loop among the new numbers would have been one among the old.
proof fn renumbering_makes_no_loop(
  before: Map<Int, Strap>,
  after: Map<Int, Strap>,
  numbers: [Int],
) {
  require after.size == before.size
  require every at in 0..before.size {
    after.key_at(at) == at + 1 and after.value_at(at) == before.value_at(at).renumbered(before)
  }

  require every _, strap in before {
    every number: Int {
      if strap.hangs_from(number) { before.has(number) }
    }
  }

  claim if has_no_loop(before) { not is_loop(numbers, after) }

  if is_loop(numbers, after) {
    old_numbers = before.keys()
      .filter(old_number => before.position(old_number) is some(at) and numbers.has(at + 1))
    prove every number in numbers { old_numbers.has(before.key_at(number - 1)) }
    prove every upper in numbers {
      every lower in numbers {
        if after.get(lower) is some(strap) and strap.hangs_from(upper) {
          before.get(before.key_at(lower - 1)) is some(was)
            and was.hangs_from(before.key_at(upper - 1))
        }
      }
    }

    prove every upper in numbers {
      any lower in old_numbers {
        before.get(lower) is some(was) and was.hangs_from(before.key_at(upper - 1))
      }
    }

    prove is_loop(old_numbers, before)
  }
}

// Whatever their numbers, the straps are the same, and any on a ring is on the same strap's ring.
pub spec fn Rig.has_the_straps_of(self, before: Rig) -> Bool {
  @straps.size == before.straps.size and every at in 0..@straps.size {
    (strap, was) = (@straps.value_at(at), before.straps.value_at(at))
    strap.slack == was.slack
      and strap.ring == was.ring
      and @is_same_point(strap.from, before, was.from)
      and @is_same_point(strap.to, before, was.to)
  }
}

spec fn Rig.is_same_point(self, point: Point, before: Rig, was: Point) -> Bool {
  match (point, was) {
    (:ring(number), :ring(old_number)) =>
      @straps.position(number) == before.straps.position(old_number)
    else => point == was
  }
}

fn renumbered(straps: Map<Int, Strap>) -> Map<Int, Strap> {
  claim result.size == straps.size and ring_count(result) == ring_count(straps)
  claim every at in 0..straps.size {
    result.key_at(at) == at + 1 and result.value_at(at) == straps.value_at(at).renumbered(straps)
  }

  var found = Map<Int, Strap>()
  for at in 0..straps.size {
    invariant found.size == at
    invariant ring_count(found) == straps.values()[..at].count(strap => strap.ring is not none)
    invariant every done in 0..at {
      found.key_at(done) == done + 1
        and found.value_at(done) == straps.value_at(done).renumbered(straps)
    }

    found[at + 1] = straps.value_at(at).renumbered(straps)
  }

  found
}

fn Strap.renumbered(self, straps: Map<Int, Strap>) -> Strap {
  Strap { ..self, from: @from.renumbered(straps), to: @to.renumbered(straps) }
}

fn Point.renumbered(self, straps: Map<Int, Strap>) -> Point {
  if self is :ring(number) and straps.position(number) is some(at) { :ring(at + 1) } else { self }
}

// A strap that goes may have had a ring of its own, so this repeats until no end is loose.
fn drop_loose_straps(edit straps: Map<Int, Strap>, kit: Kit, bag_count: Int) {
  while first_loose_strap(straps, kit, bag_count) is some(loose) {
    invariant every number, strap in straps { (old straps).get(number) == strap }
    invariant every number, strap in old straps {
      straps.get(number) == strap or not is_attached(strap, kit, bag_count, straps)
    }

    invariant ring_count(straps) <= ring_count(old straps)
    invariant if has_no_loop(old straps) { has_no_loop(straps) }

    straps.retain((number, _) => number != loose)
  }
}

fn first_loose_strap(straps: Map<Int, Strap>, kit: Kit, bag_count: Int) -> Int? {
  for number, strap in straps {
    if not is_attached(strap, kit, bag_count, straps) { return number }
  }

  none
}
