// The west front, from outside: all that doesn't change while she works.
import browser
import math { pi, tau }
import random { Rng }
import ../rules/opening { Opening }
import ../rules/vector { Vector, toward }
import ../rules/wall { Wall }
import ./color { Color, hsl }
import ./drawing { Frame, Pen, box, circle, fill, glow, shape, stroke, wash }

const limestone = hsl(34.0, 31.0, 66.0)
const shade = hsl(268.0, 30.0, 16.0)
const sunlight = hsl(42.0, 100.0, 88.0)
const buttress_width = 1.3

// The part of the wall that has to be in view.
pub fn subject(wall: Wall) -> Frame {
  side = wall.side() + 0.55
  Frame { left: -side, top: wall.cornice() - 0.9, right: side, bottom: wall.bottom() + 0.75 }
}

pub fn paint(pen: Pen, frame: Frame, wall: Wall) {
  var rng = random.new(wall.seed)
  side = wall.side() + 0.45
  front = Frame { left: -side, top: wall.cornice(), right: side, bottom: frame.bottom }
  paint_sky(pen, frame, edit rng)
  paint_masonry(pen, front, limestone.lighter(-5.0), edit rng)
  paint_corner_carvings(pen, wall)
  paint_rim(pen, wall, edit rng)
  for opening in wall.rose.openings { paint_molding(pen, opening) }
  for opening in wall.rose.openings { paint_hole(pen, opening) }
  paint_ledge(pen, Frame { ..front, top: wall.bottom() + 0.15 })
  paint_cornice(pen, front)
  for left in [-side - buttress_width, side] {
    paint_buttress(pen, Frame { ..front, left, right: left + buttress_width }, edit rng)
  }

  for anchor in wall.rig.anchors { paint_anchor(pen, anchor.position()) }
}

fn paint_sky(pen: Pen, frame: Frame, edit rng: Rng) {
  wash(pen, frame, ["#3f6aa6", "#86a6cc", "#e9c9b0", "#f2b880"])
  for _ in 0..22 {
    x = frame.left + rng.float() * frame.width()
    pen.save()
    pen.translate(x, frame.top + rng.float() * frame.height() * 0.7)
    pen.scale(1.0, 0.22)
    glow(pen, Vector {}, 1.5 + 2.5 * rng.float(), hsl(25.0, 90.0, 93.0), 0.5)
    pen.restore()
  }

  // Three rows of the town's roofs, which get darker as they get nearer.
  for row in 0..3 {
    var x = frame.left
    while x < frame.right {
      width = 0.4 + 0.25 * F64(row) + 0.5 * rng.float()
      eaves = frame.bottom - 2.6 + 0.9 * F64(row) - 0.6 * rng.float()
      corners = [(0.0, 4.0), (0.0, 0.0), (0.5, -0.45 * width), (1.02, 0.0), (1.02, 4.0)]
      shape(pen, corners.map(((along, down)) => Vector { x: x + along * width, y: eaves + down }))
      fill(pen, hsl(350.0 - 25.0 * F64(row), 22.0, 66.0 - 13.0 * F64(row)).css())
      x += width
    }
  }
}

fn paint_masonry(pen: Pen, face: Frame, stone: Color, edit rng: Rng) {
  box(pen, face, stone.lighter(-13.0).css())
  var top = face.top
  while top < face.bottom {
    var left = face.left - rng.float()
    while left < face.right {
      right = left + 0.8 + 0.7 * rng.float()
      block = Frame {
        left: max(left, face.left),
        top,
        right: min(right - 0.025, face.right),
        bottom: top + 0.475,
      }

      if block.width() > 0.0 { box(pen, block, weathered(stone, edit rng).css()) }
      left = right
    }

    top += 0.5
  }

  wash(pen, face, [sunlight.css(0.14), sunlight.css(0.0), shade.css(0.3)])
}

fn weathered(stone: Color, edit rng: Rng) -> Color {
  stone.lighter(rng.normal() * 1.8).turned(rng.normal() * 2.0)
}

// Strokes the current path as a groove, which is lit from the upper left.
fn carve(pen: Pen, width: F64, path: fn()) {
  pen.save()
  pen.translate(width * 0.6, width * 0.6)
  path()
  stroke(pen, sunlight.css(0.45), width)
  pen.restore()
  path()
  stroke(pen, shade.css(0.4), width)
}

// A blind quatrefoil fills each corner that the round window leaves.
fn paint_corner_carvings(pen: Pen, wall: Wall) {
  offset = wall.rose.radius * 0.9 + 0.25
  radius = wall.rose.radius * 0.115
  for corner in 0..4 {
    center = Vector { x: offset, y: offset }.rotated(F64(corner) * pi / 2.0)
    circle(pen, center, radius)
    fill(pen, limestone.lighter(-7.0 - center.y * 0.9).css())
    carve(pen, 0.04, () => circle(pen, center, radius))
    carve(pen, 0.035, () => {
      pen.begin_path()
      for lobe in 0..4 {
        angle = F64(lobe) * pi / 2.0
        at = center + toward(angle) * (radius * 0.44)
        pen.arc(at.x, at.y, radius * 0.34, angle - 1.95, angle + 1.95)
      }
    })
  }
}

// The wedges of stone that ring the window, and the disc from which the tracery is cut.
fn paint_rim(pen: Pen, wall: Wall, edit rng: Rng) {
  (inner, outer) = (wall.rose.radius + 0.24, wall.rose.radius + 0.72)
  circle(pen, Vector { x: 0.07, y: 0.09 }, outer)
  fill(pen, shade.css(0.3))
  wedges = wall.rose.spokes * 6
  for wedge in 0..wedges {
    pen.begin_path()
    pen.move_to(0, 0)
    pen.arc(0, 0, outer, tau * F64(wedge) / F64(wedges), tau * F64(wedge + 1) / F64(wedges))
    fill(pen, weathered(limestone.lighter(2.0), edit rng).css())
    stroke(pen, shade.css(0.25), 0.02)
  }

  face = pen.create_linear_gradient(-inner, -inner, inner, inner)
  face.add_color_stop(0, limestone.lighter(16.0).css())
  face.add_color_stop(1, limestone.lighter(3.0).css())
  pen.fill_style = face
  circle(pen, Vector {}, inner)
  pen.fill()
  carve(pen, 0.05, () => circle(pen, Vector {}, inner))
  for _ in 0..900 {
    circle(
      pen,
      toward(tau * rng.float()) * (outer * rng.float().sqrt()),
      0.01 + 0.025 * rng.float(),
    )
    fill(pen, shade.css(0.08))
  }
}

// The stone slopes in toward each opening, so it's bright on one side and dark on the other.
fn paint_molding(pen: Pen, opening: Opening) {
  shape(pen, opening.outline)
  stroke(pen, limestone.lighter(-5.0).css(), 0.27)
  for (offset, color) in [(0.04, sunlight.css(0.85)), (-0.04, limestone.lighter(-24.0).css())] {
    shape(pen, opening.outline.map(corner => corner + Vector { x: offset, y: offset }))
    stroke(pen, color, 0.11)
  }
}

fn paint_hole(pen: Pen, opening: Opening) {
  pen.save()
  shape(pen, opening.outline)
  fill(pen, "#463645")
  pen.clip()
  shape(pen, opening.outline.map(corner => corner + Vector { x: -0.09, y: -0.11 }))
  fill(pen, "#181324")
  pen.restore()
}

fn paint_ledge(pen: Pen, below: Frame) {
  ledge = Frame { ..below, bottom: below.top + 0.26 }
  wash(pen, ledge, [limestone.lighter(12.0).css(), limestone.lighter(-14.0).css()])
  wash(pen, Frame { ..below, top: ledge.bottom, bottom: ledge.bottom + 0.5 }, [
    shade.css(0.55), shade.css(0.0),
  ])
}

// The anchors are set in a band of stone, under a row of small arches that's open to the sky.
fn paint_cornice(pen: Pen, front: Frame) {
  band = Frame { ..front, top: front.top - 0.2, bottom: front.top + 0.2 }
  arches = (band.width() / 0.55).round().to_int_clamped(1, 100)
  width = band.width() / F64(arches)
  pen.begin_path()
  pen.rect(band.left, band.top - 0.56, band.width(), 0.58)
  for arch in 0..arches {
    middle = band.left + width * (F64(arch) + 0.5)
    pen.move_to(middle - 0.19, band.top)
    pen.quadratic_curve_to(middle - 0.22, band.top - 0.32, middle, band.top - 0.45)
    pen.quadratic_curve_to(middle + 0.22, band.top - 0.32, middle + 0.19, band.top)
  }

  pen.fill_style = limestone.lighter(5.0).css()
  pen.fill(:evenodd)
  wash(pen, band, [
    limestone.lighter(18.0).css(),
    limestone.lighter(4.0).css(),
    limestone.lighter(-8.0).css(),
  ])
  wash(pen, Frame { ..band, top: band.bottom, bottom: band.bottom + 0.55 }, [
    shade.css(0.5), shade.css(0.0),
  ])
}

fn paint_buttress(pen: Pen, pier: Frame, edit rng: Rng) {
  if pier.left < 0.0 {
    box(pen, Frame { ..pier, left: pier.right, right: pier.right + 0.3 }, shade.css(0.3))
  }

  shaft = Frame { ..pier, top: pier.top - 0.5 }
  paint_masonry(pen, shaft, limestone.lighter(1.0), edit rng)
  box(pen, Frame { ..shaft, right: shaft.left + 0.1 }, sunlight.css(0.4))
  box(pen, Frame { ..shaft, left: shaft.right - 0.16 }, shade.css(0.3))
  tip = Vector { x: (shaft.left + shaft.right) / 2.0, y: shaft.top - 2.6 }
  for (x, light) in [(shaft.left, 10.0), (shaft.right, -12.0)] {
    shape(pen, [Vector { x, y: shaft.top }, tip, Vector { x: tip.x, y: shaft.top }])
    fill(pen, limestone.lighter(light).css())
  }

  for stage in 0..6 {
    top = shaft.top + 4.0 * F64(stage)
    paint_ledge(pen, Frame { ..shaft, top })
  }
}

fn paint_anchor(pen: Pen, at: Vector) {
  box(
    pen,
    Frame { left: at.x - 0.17, top: at.y - 0.19, right: at.x + 0.17, bottom: at.y + 0.03 },
    "#3b3644",
  )
  circle(pen, at + Vector { y: 0.04 }, 0.12)
  stroke(pen, "#26222e", 0.08)
  stroke(pen, "#a8adbd", 0.035)
}
