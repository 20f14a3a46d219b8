// The rules move her in steps that are sometimes sudden. This follows them smoothly, for drawing.
import ../rules/climber { tick }
import ../rules/job { Event, Job, ticks_to_fit }
import ../rules/vector { Vector }

pub data Motion {
  // Where her feet would be if they kept up with her body.
  body: Vector,
  // The top of the rope, which the crew carries from one anchor to the next.
  rope_top: Vector,
  // The loose end of the rope trails behind her by this much.
  trail: F64 = 0.0,
  lean: F64 = 0.0,
  stride: F64 = 0.0,
  // These each run from 0 to 1.
  crouch: F64 = 0.0,
  tuck: F64 = 0.0,
  offer: F64 = 0.0,
  lowered: F64 = 1.0,
}

pub fn Motion.new(job: Job) -> Motion {
  Motion { body: job.climber.position, rope_top: job.climber.anchor.position() }
}

// Catches up with one tick of the game.
pub fn Motion.follow(edit self, job: Job, event: Event?) {
  climber = job.climber
  @body = @body.mixed(climber.position, 30.0 * tick)
  @rope_top = @rope_top.mixed(climber.anchor.position(), 7.0 * tick)
  @stride += climber.speed() * 7.0 * tick
  rope = climber.position - @rope_top
  ease(edit @lean, -0.7 * rope.x.atan2(rope.y) + 0.06 * climber.swing, 9.0)
  ease(edit @trail, -0.4 * climber.swing, 2.5)
  ease(edit @crouch, 0.0, 6.0)
  ease(edit @tuck, min(climber.out() * 2.5, 1.0), 25.0)
  ease(edit @offer, F64(job.steady_ticks) / F64(ticks_to_fit), 22.0)
  ease(edit @lowered, 1.0, 8.0)
  match event {
    some(:landed) => @crouch = 1.0
    some(:handed(_)) => {
      @lowered = 0.0
      @offer = 0.0
    }
    else => {}
  }
}

fn ease(edit value: F64, target: F64, rate: F64) { value += (target - value) * rate * tick }
