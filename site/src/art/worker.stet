// Paints her from outside, with her rope, her shadow on the wall and the pane that she's carrying.
import browser
import ../rules/job { Job }
import ../rules/vector { Vector }
import ./drawing { Pen, add_shape, circle, fill, line, shape, stroke, write }
import ./figure { Figure }
import ./glass
import ./glazing { Pane }
import ./motion { Motion }

const ink = "#1a1222"
const mist = "#e4f3ff"
const slate = "#3c5a8c"
const shadow = "rgb(36 20 52 / 0.3)"

pub fn paint(pen: Pen, job: Job, motion: Motion, panes: [Pane]) {
  figure = Figure.of(job, motion)
  paint_shadow(pen, figure, motion, job.climber.out())
  trace_rope(pen, figure, motion)
  stroke(pen, ink, 0.075)
  stroke(pen, "#f6f0dc", 0.04)
  if job.workshop.in_hand is some(pane) {
    paint_carried(pen, job, motion, figure.hand, pane, panes[pane])
  }

  // A pale edge and then a dark one keep her clear against both the glass and the stone.
  trace(pen, figure, Vector {})
  stroke(pen, "#fff8e8", 0.13)
  stroke(pen, ink, 0.055)
  for limb in figure.limbs {
    shape(pen, limb.outline())
    fill(pen, limb.color)
  }
}

// She has no shadow and no pane. The style sheet makes her layer see-through.
pub fn paint_rival(pen: Pen, job: Job, motion: Motion) {
  figure = Figure.of(job, motion)
  trace_rope(pen, figure, motion)
  stroke(pen, slate, 0.06)
  stroke(pen, mist, 0.03)
  trace(pen, figure, Vector {})
  stroke(pen, slate, 0.08)
  fill(pen, mist)
}

fn trace(pen: Pen, figure: Figure, offset: Vector) {
  pen.begin_path()
  for limb in figure.limbs {
    add_shape(pen, limb.outline().map(corner => corner + offset))
  }
}

// The gap between her and her shadow shows how far she is from the wall.
fn paint_shadow(pen: Pen, figure: Figure, motion: Motion, out: F64) {
  offset = Vector { x: 0.16 + 0.75 * out, y: 0.08 + 0.5 * out }
  line(pen, motion.rope_top, figure.harness + offset)
  stroke(pen, shadow, 0.04)
  trace(pen, figure, offset)
  fill(pen, shadow)
}

fn trace_rope(pen: Pen, figure: Figure, motion: Motion) {
  (x, y) = (figure.harness.x, figure.harness.y)
  line(pen, motion.rope_top + Vector { y: 0.14 }, figure.harness)
  pen.bezier_curve_to(
    x + 0.2,
    y + 0.7,
    x + 0.3 * motion.trail,
    y + 1.3,
    x + motion.trail,
    y + 2.0 - 0.25 * motion.trail.abs(),
  )
}

// It's drawn small, so as not to hide her footing, and grows as she offers it to its opening.
fn paint_carried(pen: Pen, job: Job, motion: Motion, hand: Vector, number: Int, pane: Pane) {
  opening = job.wall.rose.openings[number]
  held = motion.rope_top.mixed(hand + Vector { x: 0.22 }, motion.lowered)
  share = min(motion.offer * motion.offer * 1.15, 1.0)
  center = held.mixed(opening.center, share)
  scale = 0.46 / opening.radius * (1.0 - share) + share
  pen.save()
  pen.translate(center.x, center.y)
  pen.scale(scale, scale)
  pen.translate(-opening.center.x, -opening.center.y)
  shape(pen, opening.outline)
  stroke(pen, "#fff8e8", 0.12 / scale)
  glass.paint_pane(pen, opening, pane)
  pen.restore()

  label = center + Vector { y: -0.42 }
  pen.global_alpha = 1.0 - share
  circle(pen, label, 0.2)
  fill(pen, "#ffe08a")
  stroke(pen, ink, 0.035)
  write(pen, "{number + 1}", label, 0.28, ink)
  pen.global_alpha = 1
}
