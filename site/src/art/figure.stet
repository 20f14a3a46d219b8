// Her body, as a few rounded limbs that can be painted in color or cast as a shadow.
import math { pi }
import ../rules/job { Job }
import ../rules/vector { Vector, toward }
import ./motion { Motion }

const trousers = "#27345c"
const jacket = "#ff6a2b"
const leather = "#2a1c1c"
const skin = "#d99a6c"
const hair = "#5a2a18"

pub data Limb { from: Vector, to: Vector, radius: F64, color: Literal }

// The corners always run clockwise, so that many limbs can be filled as one shape.
pub fn Limb.outline(self) -> List<Vector> {
  angle = (@to - @from).angle() - pi / 2.0
  List.filled_by(7, i => @to + toward(angle + pi * F64(i) / 6.0) * @radius)
    + List.filled_by(7, i => @from - toward(angle + pi * F64(i) / 6.0) * @radius)
}

// The rope is tied to her `harness`, and she carries a pane in her `hand`.
pub data Figure { limbs: List<Limb>, harness: Vector, hand: Vector }

// Turns a place on her body, measured sideways and upward from her feet, into one on the wall.
data Body { origin: Vector, lean: F64, scale: F64 }

fn Body.at(self, side: F64, up: F64) -> Vector {
  @origin + Vector { x: side, y: -up }.rotated(@lean) * @scale
}

fn Body.limb(self, from: Vector, to: Vector, radius: F64, color: Literal) -> Limb {
  Limb { from, to, radius: radius * @scale, color }
}

pub fn Figure.of(job: Job, motion: Motion) -> Figure {
  // She looks larger as she kicks out toward us.
  body = Body { origin: motion.body, lean: motion.lean, scale: 1.0 + 0.24 * job.climber.out() }
  is_hanging = job.climber.stance is :hanging(_)
  hips = if is_hanging { 0.74 } else { 0.62 - 0.2 * motion.crouch }
  hand = body.at(0.5, hips + 0.3)
  harness = body.at(0.0, hips + 0.06)
  to_anchor = motion.rope_top - harness
  grip = harness + to_anchor * min(0.95 * body.scale / to_anchor.length(), 1.0)
  limbs = leg(body, hips, -1.0, foot(job, motion, body, -1.0))
    + leg(body, hips, 1.0, foot(job, motion, body, 1.0))
    + arm(body, body.at(0.15, hips + 0.44), body.at(0.3, hips + 0.24), hand)
    + arm(body, body.at(-0.15, hips + 0.44), body.at(-0.48, hips + 0.52).mixed(grip, 0.35), grip)
    + trunk(body, hips, motion.trail)
  Figure { limbs, harness, hand }
}

fn foot(job: Job, motion: Motion, body: Body, side: F64) -> Vector {
  climber = job.climber
  step = motion.stride.sin() * side * min(climber.speed(), 1.0)
  match climber.stance {
    :flying(_) => body.at(side * (0.14 + 0.12 * motion.tuck), 0.16 * motion.tuck)
    :hanging(_) => body.at(side * 0.1 + 0.1 * step, -0.05)
    :standing => {
      // Her feet are apart only where there's stone for that.
      apart = climber.position + Vector { x: side * 0.15 + 0.08 * step, y: -0.1 * max(step, 0.0) }
      if job.wall.rose.is_stone(apart) { apart } else { climber.position }
    }
  }
}

fn leg(body: Body, hips: F64, side: F64, foot: Vector) -> List<Limb> {
  hip = body.at(0.08 * side, hips)
  bend = max(0.16 - (hip - foot).dot(hip - foot) / 4.0, 0.0).sqrt()
  knee = hip.mixed(foot, 0.45) + toward(body.lean) * (side * bend * 0.7)
  [
    body.limb(hip, knee, 0.085, trousers),
    body.limb(knee, foot, 0.065, trousers),
    body.limb(foot.mixed(knee, 0.2), foot, 0.075, leather),
  ]
}

fn arm(body: Body, shoulder: Vector, elbow: Vector, hand: Vector) -> List<Limb> {
  [
    body.limb(shoulder, elbow, 0.06, jacket),
    body.limb(elbow, hand, 0.045, skin),
    body.limb(hand, hand, 0.06, leather),
  ]
}

fn trunk(body: Body, hips: F64, trail: F64) -> List<Limb> {
  braid =
    body.at((0.25 * trail).clamp(-0.3, 0.3) + 0.03, hips + 0.33 + 0.07 * min(trail.abs(), 2.0))
  [
    body.limb(body.at(0.0, hips + 0.16), body.at(0.0, hips + 0.37), 0.16, jacket),
    body.limb(body.at(-0.06, hips), body.at(0.06, hips), 0.115, trousers),
    body.limb(body.at(-0.14, hips + 0.09), body.at(0.14, hips + 0.09), 0.035, "#ffd447"),
    body.limb(body.at(0.0, hips + 0.6), braid, 0.045, hair),
    body.limb(body.at(0.0, hips + 0.62), body.at(0.0, hips + 0.64), 0.105, hair),
    body.limb(body.at(-0.015, hips + 0.72), body.at(0.015, hips + 0.72), 0.12, "#ffffff"),
  ]
}
