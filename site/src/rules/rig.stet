// A rig is the player's plan: which straps are tied where, and where the rings and bags are.
// Its measurements are whole centimeters.
import json { Json }

part rig/edits, rig/loops, rig/order, rig/refitting

pub const wall_width = 600
pub const wall_height = 600

// A place on the wall, measured from its top left corner.
pub data Spot { x: Int, y: Int } where 0 <= x <= wall_width and 0 <= y <= wall_height

// The platform has three eyes to tie to, at these distances from its middle.
pub table Eye | offset: Int {
  left        | -120
  middle      | 0
  right       | 120
}

// An attachment point. Anchors and bags go by their index, and a ring by its strap's number.
pub type Point = anchor(Int) | eye(Eye) | bag(Int) | ring(Int)

pub const least_slack = -30
pub const most_slack = 60

// How much longer a strap is than the gap that it crosses in the plan.
pub type Slack = Int where least_slack <= it <= most_slack

// A strap has exactly two ends, and may have one ring that slides between them.
pub data Strap { from: Point, to: Point, slack: Slack = 0, ring: Spot? = none }

pub type End = from | to

pub fn Strap.point_at(self, end: End) -> Point {
  if end == :from { @from } else { @to }
}

// How many of each thing there are to rig with.
pub data Kit { anchors: u8, straps: u8, rings: u8 }

pub type Refusal =
  | same_point
  | own_ring
  | no_such_point
  | no_such_strap
  | out_of_straps
  | out_of_rings

pub type Rig {
  pub readonly kit: Kit,
  pub readonly bags: List<Spot>,
  pub readonly straps: Map<Int, Strap> = Map(),
}
  // Each end of each strap is on a point that exists, and the two are on different points.
  claim every _, strap in @straps {
    strap.from != strap.to and is_attached(strap, @kit, @bags.size, @straps)
  }
  claim every number, _ in @straps { 1 <= number <= @kit.straps }
  // Only a move takes a strap's end to another point.
  claim every method except [move_end] {
    every number, strap in @straps {
      if (old @straps).get(number) is some(was) { strap.from == was.from and strap.to == was.to }
    }
  }
  // Only two edits take straps off.
  claim every method except [untie, remove_ring] {
    every number, _ in old @straps { @straps.has(number) }
  }
  // No edit adds gear, or uses a ring that isn't there to use.
  claim every method { @kit == old @kit and @bags.size == old @bags.size }
  claim every method {
    if old @spare_rings() >= 0 { @spare_rings() >= 0 }
  }
  // No edit hangs a strap from its own ring, even by way of other straps. This isn't asked of every
  // rig that's read, since one such rig in an old save would then cost the player all the others.
  claim every method {
    if has_no_loop(old @straps) { has_no_loop(@straps) }
  }

// The first two claims are checked as a rig is read, so a damaged save can't get past them.
pub Rig is Json
Kit is Json
Strap is Json
Point is Json
Eye is Json
Spot is Json

fn exists(point: Point, kit: Kit, bag_count: Int, straps: Map<Int, Strap>) -> Bool {
  match point {
    :anchor(index) => 0 <= index < kit.anchors
    :eye(_) => true
    :bag(index) => 0 <= index < bag_count
    :ring(number) => straps.get(number) is some(strap) and strap.ring is not none
  }
}

fn is_attached(strap: Strap, kit: Kit, bag_count: Int, straps: Map<Int, Strap>) -> Bool {
  exists(strap.from, kit, bag_count, straps) and exists(strap.to, kit, bag_count, straps)
}

pub fn Rig.new(kit: Kit, take bags: List<Spot>) -> Rig { Rig { kit, bags } }

pub fn Rig.has(self, point: Point) -> Bool { exists(point, @kit, @bags.size, @straps) }

pub fn Rig.spare_straps(self) -> Int { Int(@kit.straps) - @straps.size }

pub fn Rig.spare_rings(self) -> Int { Int(@kit.rings) - ring_count(@straps) }

fn ring_count(straps: Map<Int, Strap>) -> Int { straps.count((_, strap) => strap.ring is not none) }
