// What the riders and the wind are doing at each minute of the night.
import math { pi, tau }
import ./body { Weight }
import ./wall { Cue, Rider }

pub const roll_minutes = 20
pub const tea_minutes = 70
const gust_minutes = 70.0

// A gust comes and goes at about the rate that a bag swings.
const gust_period_minutes = 35.0

pub type Activity = asleep | rolling | brewing | standing

// The place is in centimeters right of the platform's middle. `turn` is how far through a roll the
// rider is, from 0 to 1 going right and from 0 to -1 going left.
pub data Pose { key rider: Rider, place: F64, activity: Activity = :asleep, turn: F64 = 0.0 }

pub fn Pose.weight(self) -> Weight {
  Weight { kilograms: F64(@rider.kilograms), offset: @place / 100.0 }
}

// The cues have to be in order of time.
pub fn poses_at(cues: [Cue], minute: F64) -> List<Pose> {
  var poses = [Rider.ada, Rider.bo].map(rider => Pose { rider, place: F64(rider.bed) })
  for cue in cues {
    since = minute - F64(cue.minute)
    if since < 0.0 { break }
    match cue.happening {
      :roll(rider, place) => for edit pose in poses {
        if pose.rider == rider { pose.roll(place, since) }
      }
      :tea(rider, place) => for edit pose in poses {
        if pose.rider == rider { pose.make_tea(place, since) }
      }
      :goat_arrives(place) =>
        poses.push(Pose { rider: :goat, place: F64(place), activity: :standing })
      :goat_leaves => poses.retain(pose => pose.rider != :goat)
      :gust(_) | :bolt_goes => {}
    }
  }

  poses
}

fn Pose.roll(edit self, place: Int, minutes: F64) {
  is_rolling = minutes < F64(roll_minutes)
  progress = if is_rolling { (1.0 - (pi * minutes / F64(roll_minutes)).cos()) / 2.0 } else { 1.0 }
  distance = F64(place) - @place
  @place += distance * progress
  @turn = if is_rolling { progress.copysign(distance) } else { 0.0 }
  @activity = if is_rolling { :rolling } else { :asleep }
}

fn Pose.make_tea(edit self, place: Int, minutes: F64) {
  @roll(place, minutes)
  if F64(roll_minutes) <= minutes < F64(tea_minutes) { @activity = :brewing }
}

// The wind's force on each bag, in newtons to the right.
pub fn wind_at(cues: [Cue], minute: F64) -> F64 {
  var wind = 0.0
  for cue in cues {
    since = minute - F64(cue.minute)
    if cue.happening is :gust(newtons) and 0.0 < since < gust_minutes {
      swell = (pi * since / gust_minutes).sin()
      wind += F64(newtons) * swell * (tau * since / gust_period_minutes).sin()
    }
  }

  wind
}
