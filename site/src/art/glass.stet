// Paints the panes that are in the window, and the numbers of the openings that are still empty.
import browser
import ../rules/job { Job }
import ../rules/opening { Opening }
import ../rules/wall { Wall }
import ./drawing { Frame, Pen, begin, circle, fill, glow, shape, stroke, write }
import ./glazing { Pane }

const lead = "#1c1522"

pub fn paint(pen: Pen, job: Job, panes: [Pane]) {
  for index, opening in job.wall.rose.openings {
    if job.workshop.is_fitted(index) {
      paint_pane(pen, opening, panes[index])
    } else {
      write(pen, "{index + 1}", opening.center, 0.46, "#9d90ad")
    }
  }
}

// Rubs out whatever a layer above this one has painted over the numbers.
pub fn uncover_numbers(pen: Pen, job: Job) {
  pen.save()
  pen.global_composite_operation = :destination_out
  for index, opening in job.wall.rose.openings {
    if job.workshop.is_fitted(index) { continue }
    circle(pen, opening.center, 0.31)
    fill(pen, "black")
    stroke(pen, "rgb(0 0 0 / 0.5)", 0.1)
  }

  pen.restore()
}

// All of a window's glass, to fill a canvas that's too small to show the lead.
pub fn paint_miniature(pen: Pen, wall: Wall) {
  edge = 1.04 * wall.rose.radius
  _ = begin(pen, Frame { left: -edge, top: -edge, right: edge, bottom: edge })
  for pane in glazing.design(wall) {
    for piece in pane.pieces {
      shape(pen, piece.outline)
      fill(pen, piece.color.css())
    }
  }
}

pub fn paint_pane(pen: Pen, opening: Opening, pane: Pane) {
  for piece in pane.pieces {
    shape(pen, piece.outline)
    fill(pen, piece.color.css())
    stroke(pen, lead, 0.028)
  }

  pen.save()
  shape(pen, opening.outline)
  stroke(pen, lead, 0.06)
  pen.clip()
  glow(pen, opening.center, opening.radius, pane.color.lighter(35.0), 0.28)
  pen.restore()
}
