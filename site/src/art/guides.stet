// The marks that help the player aim: the opening to make for, and where she'll come down.
import browser
import ../rules/climber { tick }
import ../rules/forecast { Forecast, Outcome }
import ../rules/job { Job }
import ../rules/vector { Vector }
import ./color { Color, hsl }
import ./drawing { Pen, circle, fill, glow, line, shape, stroke, write }

const gold = hsl(45.0, 100.0, 64.0)
const ink = "#1a1222"

pub fn paint_goal(pen: Pen, job: Job) {
  pane = job.workshop.in_hand else return
  opening = job.wall.rose.openings[pane]
  pulse = 0.5 + 0.5 * (F64(job.tally.ticks) * tick * 4.0).sin()
  glow(pen, opening.center, opening.radius + 0.9, gold, 0.35 + 0.2 * pulse)
  shape(pen, opening.outline)
  stroke(pen, gold.css(0.35), 0.3 + 0.14 * pulse)
  stroke(pen, gold.lighter(12.0).css(), 0.09)
  circle(pen, opening.center, 0.36)
  fill(pen, gold.lighter(12.0).css())
  write(pen, "{pane + 1}", opening.center, 0.48, ink)
}

table color_of(outcome: Outcome) -> Color {
  :on_stone => hsl(140.0, 90.0, 58.0)
  :in_gap   => hsl(0.0, 0.0, 96.0)
  :cracking => hsl(0.0, 100.0, 60.0)
}

// The three outcomes differ in shape as well as in color: a dot, a broken ring and a cross.
pub fn paint_forecast(pen: Pen, forecast: Forecast) {
  (color, at) = (color_of(forecast.outcome).css(), forecast.landing)
  for index in 0..forecast.path.size by 8 {
    circle(pen, forecast.path[forecast.path.size - 1 - index], 0.05)
    fill(pen, color)
    stroke(pen, ink, 0.02)
  }

  circle(pen, at, 0.3)
  fill(pen, "rgb(26 18 34 / 0.75)")
  stroke(pen, ink, 0.17)
  if forecast.outcome == :in_gap { pen.set_line_dash([0.09, 0.145]) }
  stroke(pen, color, 0.09)
  pen.set_line_dash(List<F64>())
  match forecast.outcome {
    :on_stone => {
      circle(pen, at, 0.14)
      fill(pen, color)
    }
    :in_gap => {}
    :cracking => for arm in [Vector { x: 0.12, y: 0.12 }, Vector { x: 0.12, y: -0.12 }] {
      line(pen, at - arm, at + arm)
      stroke(pen, "#ffffff", 0.08)
    }
  }
}
