// The light that comes in through the window, and her shadow in it.
import browser
import ../rules/job { Job }
import ../rules/opening { Opening }
import ../rules/vector { Vector }
import ./color { Color, hsl }
import ./drawing { Pen, add_shape, fill, glow, line, shape, stroke }
import ./effects { Flash }
import ./figure { Figure }
import ./glass
import ./glazing { Pane }
import ./motion { Motion }
import ./perspective { on_floor, on_window }

const daylight = hsl(220.0, 30.0, 88.0)
const sky = hsl(208.0, 55.0, 86.0)
const shadow = hsl(255.0, 43.0, 6.0)

pub fn paint_floor(pen: Pen, job: Job, panes: [Pane]) {
  radius = job.wall.rose.radius
  for index, opening in job.wall.rose.openings {
    color = light_through(index, job, panes)
    glow(pen, on_floor(opening.center, radius), 2.6 * opening.radius / radius, color, 0.25)
  }

  for index, opening in job.wall.rose.openings {
    if job.workshop.is_fitted(index) {
      paint_colored_patch(pen, panes[index], radius)
    } else {
      shape(pen, opening.outline.map(corner => on_floor(corner, radius)))
      fill(pen, daylight.css(0.5))
    }
  }
}

fn light_through(opening: Int, job: Job, panes: [Pane]) -> Color {
  if job.workshop.is_fitted(opening) { panes[opening].color } else { daylight.lighter(-50.0) }
}

pub fn paint_beams_and_window(pen: Pen, job: Job, panes: [Pane]) {
  radius = job.wall.rose.radius
  pen.global_composite_operation = :lighter
  for index, opening in job.wall.rose.openings {
    paint_beam(pen, opening, light_through(index, job, panes), radius)
  }

  pen.global_composite_operation = :source_over
  paint_window(pen, job, panes)
}

fn paint_colored_patch(pen: Pen, pane: Pane, radius: F64) {
  for piece in pane.pieces {
    shape(pen, piece.outline.map(corner => on_floor(corner, radius)))
    fill(pen, piece.color.lighter(7.0).css(0.92))
  }
}

// A faint shaft from an opening to the floor, with a halo where it begins.
fn paint_beam(pen: Pen, opening: Opening, color: Color, radius: F64) {
  half = Vector { x: opening.radius * 0.6 }
  (left, right) = (opening.center - half, opening.center + half)
  (start, end) = (on_window(opening.center, radius), on_floor(opening.center, radius))
  beam = pen.create_linear_gradient(start.x, start.y, end.x, end.y)
  for (along, alpha) in [(0.0, 0.0), (0.3, 0.075), (1.0, 0.0)] {
    beam.add_color_stop(along, color.css(alpha))
  }

  pen.fill_style = beam
  shape(pen, [
    on_window(left, radius),
    on_window(right, radius),
    on_floor(right, radius),
    on_floor(left, radius),
  ])
  pen.fill()
  glow(pen, start, 2.0 * opening.radius / radius, color, 0.16)
}

fn paint_window(pen: Pen, job: Job, panes: [Pane]) {
  pen.save()
  pen.scale(-1.0 / job.wall.rose.radius, 1.0 / job.wall.rose.radius)
  for index, opening in job.wall.rose.openings {
    if job.workshop.is_fitted(index) {
      glass.paint_pane(pen, opening, panes[index])
    } else {
      shape(pen, opening.outline)
      fill(pen, sky.lighter(opening.center.y * 0.8).css())
    }
  }

  pen.restore()
}

// The plain light lingers on a new pane's patch of floor, so that its color comes up slowly.
pub fn paint_flash(pen: Pen, job: Job, flash: Flash) {
  rose = job.wall.rose
  pen.begin_path()
  add_shape(pen, rose.openings[flash.pane].outline.map(corner => on_floor(corner, rose.radius)))
  add_shape(pen, rose.openings[flash.pane].outline.map(corner => on_window(corner, rose.radius)))
  fill(pen, daylight.css(flash.strength))
}

// She's a dark shape against the window, and the sun lays the same shape on the floor.
pub fn paint_shadow(pen: Pen, job: Job, motion: Motion) {
  figure = Figure.of(job, motion)
  radius = job.wall.rose.radius
  pen.save()
  pen.begin_path()
  for opening in job.wall.rose.openings {
    add_shape(pen, opening.outline.map(corner => on_window(corner, radius)))
  }

  pen.clip()
  cast(pen, figure, motion.rope_top, point => on_window(point, radius))
  pen.restore()

  // On the floor she's larger than life, so as to read in a small picture. Her shadow fades as she
  // leaves the window for the solid wall.
  scale = 0.29 * radius
  pen.global_alpha = ((1.1 - figure.harness.length() / radius) * 4.0).clamp(0.0, 1.0)
  rope_top = figure.harness.mixed(motion.rope_top, 1.0 / scale)
  cast(pen, figure, rope_top, point => on_floor(figure.harness.mixed(point, scale), radius))
  pen.global_alpha = 1
}

fn cast(pen: Pen, figure: Figure, rope_top: Vector, project: fn(Vector) -> Vector) {
  line(pen, project(figure.harness), project(rope_top))
  stroke(pen, shadow.css(0.45), 0.014)
  pen.begin_path()
  for limb in figure.limbs {
    add_shape(pen, limb.outline().map(corner => project(corner)))
  }

  fill(pen, shadow.css(0.82))
}
