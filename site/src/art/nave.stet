// The dim inside of the church: its end wall, its floor and its two rows of piers.
import browser
import ../rules/vector { Vector }
import ./color { hsl }
import ./drawing { Frame, Pen, box, circle, fill, glow, line, shape, stroke, wash }
import ./perspective { floor, half_width, seen }

const gloom = hsl(258.0, 26.0, 11.0)
const springing = -0.55
const pier_depths = [0.0, 0.13, 0.26, 0.39, 0.52, 0.64]

pub fn paint(pen: Pen, frame: Frame) {
  box(pen, frame, gloom.lighter(-4.0).css())
  paint_end_wall(pen)
  paint_floor(pen, frame)
  for depth in pier_depths {
    for side in [-1.0, 1.0] { paint_pier(pen, side, depth) }
  }
}

fn paint_end_wall(pen: Pen) {
  pen.begin_path()
  pen.move_to(-half_width, floor)
  pen.line_to(-half_width, springing)
  pen.quadratic_curve_to(-half_width, -1.6, 0, -2.0)
  pen.quadratic_curve_to(half_width, -1.6, half_width, springing)
  pen.line_to(half_width, floor)
  fill(pen, gloom.lighter(1.0).css())
  glow(pen, Vector {}, 2.0, hsl(265.0, 45.0, 50.0), 0.3)
  for (radius, light) in [(1.14, 7.0), (1.09, -1.0), (1.05, 3.0), (1.03, -4.0)] {
    circle(pen, Vector {}, radius)
    fill(pen, gloom.lighter(light).css())
  }
}

fn paint_floor(pen: Pen, frame: Frame) {
  wash(pen, Frame { ..frame, top: floor }, [gloom.lighter(1.0).css(), gloom.lighter(6.0).css()])
  (width, length) = (0.25, 0.04)
  for row in 0..18 {
    for column in -12..12 {
      if (row + column) % 2 == 0 { continue }
      corners = [(0, 0), (1, 0), (1, 1), (0, 1)].map(((across, along)) => {
        seen(Vector { x: width * F64(column + across), y: floor }, length * F64(row + along))
      })

      shape(pen, corners)
      fill(pen, "rgb(0 0 8 / 0.22)")
    }
  }

  // The stonework scatters some light, in which her shadow shows even between the beams.
  pen.save()
  pen.translate(0, 2.2)
  pen.scale(1.0, 0.55)
  glow(pen, Vector {}, 2.1, hsl(30.0, 40.0, 72.0), 0.42)
  pen.restore()
}

// A pier, with half of the rib that springs from it.
fn paint_pier(pen: Pen, side: F64, depth: F64) {
  x = side * (half_width + 0.06)
  (base, top) = (seen(Vector { x, y: floor }, depth), seen(Vector { x, y: springing }, depth))
  (bend, crown) = (seen(Vector { x, y: -1.62 }, depth), seen(Vector { y: -2.05 }, depth))
  width = 0.075 / (1.0 - depth)
  stone = gloom.lighter(7.0 - 9.0 * depth)
  pen.begin_path()
  pen.move_to(top.x, top.y)
  pen.quadratic_curve_to(bend.x, bend.y, crown.x, crown.y)
  stroke(pen, stone.css(), width)

  shaft = Frame { left: base.x - width, top: top.y, right: base.x + width, bottom: base.y }
  wash(pen, shaft, [stone.css(), stone.lighter(-2.0).css(), stone.lighter(4.0).css()])
  edge = Vector { x: -0.7 * side * width }
  line(pen, top + edge, base + edge)
  stroke(pen, stone.lighter(8.0).css(), width * 0.3)
  for y in [top.y, base.y] {
    block = Frame {
      left: base.x - 1.35 * width,
      top: y - width,
      right: base.x + 1.35 * width,
      bottom: y + 0.3 * width,
    }

    wash(pen, block, [stone.lighter(7.0).css(), stone.lighter(-1.0).css()])
  }
}
