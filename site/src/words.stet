// What the page says about a game.
import ./rules/climber { ticks_per_second }
import ./rules/job { Job }

pub fn clock(ticks: Int) -> Text {
  seconds = ticks / ticks_per_second
  "{seconds / 60}:{(seconds % 60).zero_pad(2)}"
}

// What the player should do next.
pub fn advice(job: Job) -> Text {
  if job.climber.stance is :hanging(_) {
    return "No footing here. Haul in or pay out to reach stone."
  }

  pane = job.workshop.in_hand else return "The next pane comes down once she's on her feet."
  if job.is_beside(pane) { return "Hold still, and she'll fit it." }
  way = job.wall.rose.openings[pane].center - job.climber.position
  parts = [distance(way.x, "left", "right"), distance(way.y, "up", "down")].filter_map(it => it)
  if parts.is_empty() { return "Land on the stone beside opening {pane + 1}." }
  "Opening {pane + 1} is {parts.join(" and ")}."
}

fn distance(meters: F64, backward: Str, forward: Str) -> Text? {
  whole = meters.abs().round().to_int_clamped()
  if whole == 0 { return none }
  "{whole} m {if meters < 0.0 { backward } else { forward }}"
}
