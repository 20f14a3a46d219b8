// A rose window, which is designed from a seed, and where its stone is.
import json { Json }
import random { Rng }
import ./opening { Opening }
import ./tracery { Arch, Ring, Shape }
import ./vector { Vector }

pub type Seed = Int where 1 <= it <= 999_999

pub table Church | label: Str  | panes: Int | radius: F64 {
  chapel         | "Chapel"    | 13         | 4.4
  abbey          | "Abbey"     | 25         | 5.5
  cathedral      | "Cathedral" | 37         | 6.4
}

pub Church is Json

// A boot needs this much stone all round it.
pub const boot = 0.07

// Pane n belongs in `openings[n]`.
pub data Rose { radius: F64, spokes: Int, openings: List<Opening> }

pub fn Rose.new(church: Church, seed: Seed) -> Rose {
  var rng = random.new(seed)
  rings = plan(church, edit rng)
  spokes = (church.panes - 1) / (rings.size - 1)
  var openings = tracery.cut(rings, spokes)

  // The numbers are scattered, so that she has to cross the window. The middle goes in last.
  openings.reverse()
  last = openings.size - 1
  rng.shuffle(edit openings[..last])
  Rose { radius: church.radius, spokes, openings }
}

// Whether a boot here would be wholly on stone. The wall around the window counts.
pub fn Rose.is_stone(self, point: Vector) -> Bool {
  // This gives README.md's figure and not `boot`, so that it checks that too.
  claim result == (every opening in @openings { opening.is_clear_of(point, 0.07) })

  @openings.all(opening => opening.is_clear_of(point, boot))
}

// The opening that the point is in, or else the one whose edge is closest.
pub fn Rose.nearest_opening(self, point: Vector) -> Int {
  var nearest = 0, least = F64.infinity()
  for index, opening in @openings {
    if opening.center.distance_to(point) - opening.radius >= least { continue }
    distance = opening.distance_to(point)
    if distance < least {
      nearest = index
      least = distance
    }
  }

  nearest
}

fn plan(church: Church, edit rng: Rng) -> List<Ring> {
  (eye, petal, other_petal) = (any_eye(edit rng), any_petal(edit rng), any_petal(edit rng))
  foil = any_foil(edit rng)

  // Each ring has a shape, and a reach that's a share of the window's radius.
  rings: List<(Shape, F64)> = match (church, rng.below(3)) {
    (:chapel, 0) => [(eye, 0.24), (petal, 0.9), (:spandrel, 1.0)]
    (:chapel, 1) => [(eye, 0.19), (petal, 0.72), (:spandrel, 1.0)]
    (:chapel, _) => [(eye, 0.3), (petal, 1.0)]
    (:abbey, 0) => [(eye, 0.24), (petal, 0.77), (foil, 1.0)]
    (:abbey, 1) => [(eye, 0.18), (petal, 0.57), (other_petal, 0.9), (:spandrel, 1.0)]
    (:abbey, _) => [(eye, 0.18), (petal, 0.62), (foil, 0.88), (:spandrel, 1.0)]
    (:cathedral, 0) => [(eye, 0.2), (petal, 0.57), (other_petal, 0.86), (foil, 1.0)]
    (:cathedral, 1) => [(eye, 0.2), (petal, 0.65), (foil, 0.86), (:spandrel, 1.0)]
    (:cathedral, _) => [(eye, 0.2), (petal, 0.6), (other_petal, 0.92), (:spandrel, 1.0)]
  }

  rings.map(((shape, share)) => Ring {
    shape,
    reach: (share + 0.02 * (rng.float() - 1.0)) * church.radius,
  })
}

fn any_eye(edit rng: Rng) -> Shape { :foil([0, 4, 6, 6][rng.below(4)]) }
fn any_foil(edit rng: Rng) -> Shape { :foil([0, 3, 4, 4, 6][rng.below(5)]) }
fn any_petal(edit rng: Rng) -> Shape { :petal(Arch.all[rng.below(Arch.all.size)]) }
