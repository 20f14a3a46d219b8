// What the page says about a game.
import ./rules/climber { ticks_per_second }
import ./rules/job { Job, Tally }
import ./rules/logbook { Entry }
import ./rules/rose { Church, Seed }
import ./rules/seal { Seal, targets }
import ./rules/vector { Vector }
import ./rules/wall { Wall }
import ./rules/workshop { Workshop }

pub fn clock(ticks: Int) -> Text {
  seconds = ticks / ticks_per_second
  "{seconds / 60}:{(seconds % 60).zero_pad(2)}"
}

// What the player should do next.
pub fn advice(job: Job) -> Text {
  // It never promises a pane when none is waiting.
  claim if result.contains("next pane") { not job.workshop.list.is_empty() }

  // Each sentence for empty hands is said just when it's true.
  spec is_between_panes = job.workshop.in_hand is none and not job.workshop.list.is_empty()
  claim (result == "That was the last pane. The window is whole.")
    == (every is_fitted in job.workshop.fitted { is_fitted })
  claim (result == "The crew is lowering the next pane.")
    == (is_between_panes and job.climber.stance is :standing)
  claim (result == "The next pane comes down once she's on her feet.")
    == (is_between_panes and job.climber.stance is :flying(_))

  // It never sends her down to an opening that isn't below her.
  claim if result.contains("down to opening") {
    job.workshop.in_hand is some(pane)
      and job.wall.rose.openings[pane].center.y > job.climber.position.y
  }

  // The opening for the pane in her hands lies the way that any sentence says.
  claim if result.contains(" m left") { goal(job) is some(to) and to.x < job.climber.position.x }
  claim if result.contains(" m right") { goal(job) is some(to) and to.x > job.climber.position.x }
  claim if result.contains(" m up") { goal(job) is some(to) and to.y < job.climber.position.y }
  claim if result.contains(" m down") { goal(job) is some(to) and to.y > job.climber.position.y }

  // It says to hold still just when that would fit the pane.
  claim (result == "Hold still, and she'll fit it.")
    == (job.workshop.in_hand is some(pane)
      and job.climber.stance is :standing
      and job.wall.rose.openings[pane].distance_to(job.climber.position) <= 0.6)

  // Once the lessons are over, she does get directions, unless she's within reach or hanging.
  claim if job.workshop.in_hand is some(pane) and goal(job) is some(to) and job.tally.kicks > 3 {
    job.is_beside(pane)
      or job.climber.stance is :hanging(_)
      or result.bytes == directions(pane + 1, to - job.climber.position)
  }

  if job.is_done() { return "That was the last pane. The window is whole." }
  if job.climber.stance is :hanging(_) {
    return "No footing here. Haul in or pay out to reach stone."
  }

  is_flying = job.climber.stance is :flying(_)
  pane = job.workshop.in_hand else {
    if is_flying { return "The next pane comes down once she's on her feet." }
    return "The crew is lowering the next pane."
  }

  if job.is_beside(pane) { return "Hold still, and she'll fit it." }

  way = job.wall.rose.openings[pane].center - job.climber.position
  (sideways, vertical) = (distance(way.x, "left", "right"), distance(way.y, "up", "down"))
  leads_down = vertical is not none and way.y > 0.0

  // The first moves of a game teach the kick and the ring.
  if job.tally.kicks == 0 and pane == 0 and leads_down {
    return "Kick off and pay out rope, to bound down to opening 1."
  }

  if job.tally.kicks <= 3 and is_flying {
    return "She'll come down at the ring. Steer it onto stone."
  }

  match (sideways, vertical) {
    (some(across), some(along)) => "Opening {pane + 1} is {across} and {along}."
    (some(part), none) | (none, some(part)) => "Opening {pane + 1} is {part}."
    (none, none) => "Land on the stone beside opening {pane + 1}."
  }
}

// The middle of the opening for the pane in her hands.
spec fn goal(job: Job) -> Vector? { job.wall.rose.openings[try job.workshop.in_hand].center }

// The directions to an opening that's this far off, to the nearest meter.
spec fn directions(number: Int, way: Vector) -> [u8] {
  (x, y) = (way.x.abs().round().to_int_clamped(), way.y.abs().round().to_int_clamped())
  across = if way.x < 0.0 { "left" } else { "right" }
  along = if way.y < 0.0 { "up" } else { "down" }
  match (way.x.abs() >= 0.5, way.y.abs() >= 0.5) {
    (true, true) => "Opening {number} is {x} m {across} and {y} m {along}.".bytes
    (true, false) => "Opening {number} is {x} m {across}.".bytes
    (false, true) => "Opening {number} is {y} m {along}.".bytes
    (false, false) => "Land on the stone beside opening {number}.".bytes
  }
}

fn distance(meters: F64, backward: Str, forward: Str) -> Text? {
  whole = meters.abs().round().to_int_clamped()
  if meters <= -0.5 { return "{whole} m {backward}" }
  if meters >= 0.5 { return "{whole} m {forward}" }
  none
}

pub fn summary(wall: Wall, tally: Tally) -> Text {
  cracks = if tally.cracks == 0 {
    "not one crack"
  } else {
    tally.cracks.with_noun("crack", "cracks")
  }

  "{wall.church.label} window no. {wall.seed} took {clock(tally.ticks)}, "
    + "with {tally.kicks.with_noun("kick", "kicks")} and {cracks}."
}

pub fn against_best(church: Church, ticks: Int, best: Int) -> Text {
  if ticks <= best { return "That's your quickest {church.name} yet." }
  "Your quickest {church.name} took {clock(best)}."
}

// A seal, and the time that it has to be earned by.
pub fn target(church: Church, seal: Seal) -> Text {
  match seal {
    :gold => "Gold by {clock(targets(church).gold * ticks_per_second)}"
    :silver => "Silver by {clock(targets(church).silver * ticks_per_second)}"
    :bronze => "Bronze"
  }
}

pub fn next_seal(church: Church, earned: Seal) -> Text {
  match earned {
    :gold => "There's none finer."
    :silver => "For gold, finish by {clock(targets(church).gold * ticks_per_second)} with no crack."
    :bronze => "For silver, finish by {clock(targets(church).silver * ticks_per_second)}."
  }
}

pub fn seal_and_time(entry: Entry) -> Text { "{entry.seal.label}, {clock(entry.ticks)}" }

// The window's number that someone has typed, if it is one.
pub fn read_seed(typed: Str) -> Seed? { Seed.of(try typed.trim().parse_digits(10)) }

pub fn progress(church: Church, workshop: Workshop) -> Text {
  "{church.label}, {workshop.fitted_count()} of {church.panes} fitted"
}
