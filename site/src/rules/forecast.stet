// Where she'll come down if the player lets go of everything now. It runs the game's own steps, so
// it can't disagree with what then happens.
import ./climber { Controls }
import ./job { Job, cracked_by }
import ./vector { Vector }

pub type Outcome = on_stone | in_gap | cracking

// `path` is where her feet will be at each tick until then.
pub data Forecast { path: List<Vector>, landing: Vector, outcome: Outcome }

// It's none unless she's in the air.
pub fn Forecast.of(job: Job) -> Forecast? {
  claim (result is none) == (job.climber.stance is not :flying(_))

  if job.climber.stance is not :flying(_) { return none }
  var climber = job.climber, path = List<Vector>()
  loop {
    before = climber
    climber.step(job.wall, Controls {})
    path.push(climber.position)
    outcome: Outcome = match climber.stance {
      :flying(_) => continue
      :standing => :on_stone
      :hanging(_) if cracked_by(before, climber, job.workshop) is none => :in_gap
      :hanging(_) => :cracking
    }

    return Forecast { path, landing: climber.position, outcome }
  }
}
