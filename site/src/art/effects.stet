// Dust from her boots, shards from a cracked pane, and the flash of one that has gone in.
import browser
import math { tau }
import random { Rng }
import ../rules/climber { tick }
import ../rules/job { Event, Job }
import ../rules/vector { Vector, toward }
import ./color { Color, hsl }
import ./drawing { Pen, fill, shape, stroke }
import ./glazing { Pane }

const dust = hsl(38.0, 50.0, 92.0)
const seconds_of_flash = 1.6

data Speck { position: Vector, velocity: Vector, size: F64, color: Color, weight: F64, life: F64 }

// `strength` fades from 1 to 0.
pub data Flash { pane: Int, strength: F64 }

pub type Effects { specks: List<Speck>, pub readonly flash: Flash?, rng: Rng }

pub fn Effects.new() -> Effects { Effects { specks: [], flash: none, rng: random.new(1) } }

// Catches up with one tick of the game.
pub fn Effects.follow(edit self, job: Job, panes: [Pane], event: Event?) {
  @age()
  feet = job.climber.position
  match event else return {
    :kicked | :landed => for _ in 0..9 { @throw(feet, dust, 0.05, 1.4, 1.5) }
    :fitted(pane) => {
      @flash = Flash { pane, strength: 1.0 }
      for corner in job.wall.rose.openings[pane].outline {
        @throw(corner, hsl(48.0, 100.0, 80.0), 0.06, 1.2, -0.6)
      }
    }
    :cracked(pane) => {
      if @flash?.pane == pane { @flash = none }
      was_fitted = job.climber.stance == :hanging(pane)
      for piece in panes[pane].pieces {
        @throw(if was_fitted { piece.outline[1] } else { feet }, piece.color, 0.2, 2.6, 9.0)
      }
    }
    :slipped | :handed(_) => {}
  }
}

fn Effects.throw(edit self, position: Vector, color: Color, size: F64, speed: F64, weight: F64) {
  velocity = toward(tau * @rng.float()) * (speed * @rng.float())
  life = 0.4 + 4.0 * size + 0.4 * @rng.float()
  @specks.push(Speck { position, velocity, size: size * (0.5 + @rng.float()), color, weight, life })
}

fn Effects.age(edit self) {
  for edit speck in @specks {
    speck.velocity.y += speck.weight * tick
    speck.position += speck.velocity * tick
    speck.life -= tick
  }

  @specks.retain(speck => speck.life > 0.0)
  if edit @flash is some(flash) {
    flash.strength = max(flash.strength - tick / seconds_of_flash, 0.0)
  }
}

pub fn Effects.paint_flash(self, pen: Pen, job: Job) {
  flash = @flash else return
  shape(pen, job.wall.rose.openings[flash.pane].outline)
  fill(pen, hsl(48.0, 100.0, 92.0).css(0.8 * flash.strength.powi(3)))
  stroke(
    pen,
    hsl(48.0, 100.0, 85.0).css(0.7 * flash.strength.powi(3)),
    1.2 * (1.0 - flash.strength),
  )
}

pub fn Effects.paint_specks(self, pen: Pen) {
  for speck in @specks {
    spin = speck.life * speck.velocity.x * 5.0
    shape(pen, [0.0, 2.4, 3.7].map(angle => speck.position + toward(spin + angle) * speck.size))
    fill(pen, speck.color.css(min(speck.life * 3.0, 1.0)))
  }
}
