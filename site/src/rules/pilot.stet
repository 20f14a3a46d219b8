// Plays the game with the player's own controls. It swings behind the title, and the tests use it
// to show that a window can be finished.
import ./climber { Controls, Way }
import ./job { Job, Tally, arms_reach }
import ./wall { Wall }
import ./workshop { Workshop }

// One kick or a few steps. Each control is held for its own number of ticks, and then let go.
data Move {
  run: Way = 0,
  pay_out: Way = 0,
  run_ticks: Int = 0,
  rope_ticks: Int = 0,
  kick_ticks: Int = 0,
}

fn Move.controls_at(self, tick: Int) -> Controls {
  Controls {
    run: if tick < @run_ticks { @run } else { 0 },
    pay_out: if tick < @rope_ticks { @pay_out } else { 0 },
    kick: tick < @kick_ticks,
  }
}

fn Move.length(self) -> Int { max(@run_ticks, max(@rope_ticks, @kick_ticks)) }

pub type Pilot { move: Move = Move {}, ticks: Int = 0 }

pub fn Pilot.new() -> Pilot { Pilot {} }

// What to hold for the next tick.
pub fn Pilot.controls(edit self, job: Job) -> Controls {
  if job.climber.stance is :hanging(_) { return Controls { pay_out: 1 } }
  is_at_rest = job.climber.stance is :standing and job.climber.speed() == 0.0
  if @ticks > @move.length() and is_at_rest and job.workshop.in_hand is some(pane) {
    if not job.is_beside(pane) { self = Pilot { move: best_move(job, pane) } }
  }

  @ticks += 1
  @move.controls_at(@ticks - 1)
}

fn best_move(job: Job, pane: Int) -> Move {
  var best = Move {}, least = F64.infinity()
  for move in moves {
    cost = cost_of(move, job, pane) else continue
    if cost < least {
      best = move
      least = cost
    }
  }

  best
}

// Tries a move on a copy of her. It's none if she'd miss the stone, or get nowhere.
fn cost_of(move: Move, job: Job, pane: Int) -> F64? {
  var climber = job.climber, ticks = 0
  while ticks <= move.length() or climber.stance is not :standing or climber.speed() > 0.0 {
    climber.step(job.wall, move.controls_at(ticks))
    if climber.stance is :hanging(_) { return none }
    ticks += 1
  }

  if climber.position.distance_to(job.climber.position) < 0.1 { return none }
  distance = job.wall.rose.openings[pane].distance_to(climber.position)
  (if distance <= arms_reach { 0.0 } else { distance }) + F64(ticks) / 400.0
}

const moves = all_moves()

fn all_moves() -> List<Move> {
  ways: List<Way> = [-1, 0, 1]
  var found = List<Move>()
  for run in ways {
    for pay_out in ways {
      found.push(Move { run, pay_out, run_ticks: 30, rope_ticks: 30 })
      for kick_ticks in [1, 45, 90, 130] {
        for run_ticks in (if run == 0 { [0][..] } else { [1, kick_ticks + 40][..] }) {
          for rope_ticks in (if pay_out == 0 { [0][..] } else { [40, kick_ticks + 70][..] }) {
            found.push(Move { run, pay_out, run_ticks, rope_ticks, kick_ticks })
          }
        }
      }
    }
  }

  found
}

// A job for the pilot to show off, with enough glass in it to be worth looking at.
pub fn half_done(take wall: Wall) -> Job {
  var workshop = Workshop(wall.rose.openings.size)
  for pane in 0..workshop.fitted.size / 2 {
    workshop.send_next()
    _ = workshop.fit(pane)
  }

  Job.resume(wall, workshop, Tally {}) else panic("the sizes match")
}
