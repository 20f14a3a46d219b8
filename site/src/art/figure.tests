import ../rules/climber { Controls }
import ../rules/wall { Wall }

test "while she stands, both of her boots are drawn on stone" (moves: List<(Controls, u8)>) {
  var job = Job(Wall(:chapel, 4))
  var motion = Motion(job)
  for (controls, ticks) in moves {
    for _ in 0..ticks {
      event = job.step(controls)
      motion.follow(job, event)
    }

    if job.climber.stance is not :standing { continue }
    limbs = Figure.of(job, motion).limbs
    expect job.wall.rose.is_stone(limbs[2].to) and job.wall.rose.is_stone(limbs[5].to)
  }
}
