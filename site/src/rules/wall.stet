// All that stays put while she works: the window, the anchors, and the edges of the wall.
import math { tau }
import ./rig { Rig, Spot }
import ./rose { Church, Rose, Seed }
import ./vector { Vector, toward }

// As she comes down, she can stretch a foot this far to find stone.
const stretch = 0.28

pub type Wall {
  pub readonly church: Church,
  pub readonly seed: Seed,
  pub readonly rose: Rose,
  pub readonly rig: Rig,
}
  claim @rig.serving.size == @rose.openings.size
  // Every opening lies within the swing of the rope from its anchor.
  claim every index, opening in @rose.openings {
    every corner in opening.outline { @rig.serving[index].reaches(Spot.of(corner)) }
  }

pub fn Wall.new(church: Church, seed: Seed) -> Wall {
  rose = Rose(church, seed)
  Wall { church, seed, rig: Rig(rose.openings), rose }
}

// The height of the anchors.
pub fn Wall.cornice(self) -> F64 { @rig.anchors[0].position().y }

// How far her feet can go. A buttress stands on each side, and there's a ledge below.
pub fn Wall.side(self) -> F64 { @rose.radius + 0.8 }
pub fn Wall.top(self) -> F64 { @cornice() + 2.0 }
pub fn Wall.bottom(self) -> F64 { @rose.radius + 0.6 }

pub fn Wall.confine(self, point: Vector) -> Vector {
  Vector { x: point.x.clamp(-@side(), @side()), y: point.y.clamp(@top(), @bottom()) }
}

// The closest stone that she could land on from here, if there's any within a stretch.
pub fn Wall.foothold(self, point: Vector) -> Vector? {
  claim if result is some(place) { @rose.is_stone(place) }
  claim if @rose.is_stone(point) { result is not none }

  if @rose.is_stone(point) { return point }
  for ring in 1..=4 {
    for spoke in 0..12 {
      place = point + toward(tau * F64(spoke) / 12.0) * (stretch * F64(ring) / 4.0)
      if @rose.is_stone(place) { return place }
    }
  }

  none
}
