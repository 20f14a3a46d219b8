// One whole game: a wall, a climber and her panes, and what happens when they meet.
import json { Json }
import ./climber { Climber, Controls, Stance, ticks_per_second }
import ./rig { Anchor, Spot }
import ./vector { Vector }
import ./wall { Wall }
import ./workshop { Workshop }

// To fit a pane, she has to stay this close to its opening, and this slow, for this long.
pub const arms_reach = 0.6
pub const nearly_still = 0.35
pub const ticks_to_fit = ticks_per_second * 6 / 10

// If she drops into an empty opening faster than this, the pane in her hands hits the stone.
const jarring_speed = 4.0

const ticks_to_lower_a_pane = ticks_per_second * 7 / 10

pub type Event =
  | kicked
  | landed
  | slipped
  | handed(pane: Int)
  | fitted(pane: Int)
  | cracked(pane: Int)

pub data Tally { ticks: Size = 0, kicks: Size = 0, cracks: Size = 0 }
pub Tally is Json

// Where she is, and what she's in the middle of. No field has a default, so that a save which has
// lost one isn't read as some other place.
pub data Place {
  x: F64,
  y: F64,
  anchor: Anchor,
  stance: Stance,
  swing: F64,
  reel: F64,
  was_kick_held: Bool,
  steady_ticks: Int,
  idle_ticks: Int,
}

pub Place is Json

pub type Job {
  pub readonly wall: Wall,
  pub readonly workshop: Workshop,
  pub readonly climber: Climber,
  pub readonly tally: Tally,
  // How long she has been steady beside the right opening.
  pub readonly steady_ticks: Int,
  // How long her hands have been empty.
  idle_ticks: Int,
}
  claim @workshop.fitted.size == @wall.rose.openings.size
  claim @climber.is_sound(@wall)
  // Her feet touch only stone. When they aren't on it, she's in the air or in an empty opening.
  claim if @climber.stance is :standing { @wall.rose.is_stone(@climber.position) }
  claim if @climber.stance is :hanging(opening) { not @workshop.is_fitted(opening) }
  // While she carries a pane, her rope is on the anchor whose swing takes in its opening.
  claim if @workshop.in_hand is some(pane) { @climber.anchor == @wall.rig.serving[pane] }
  claim @wall.rig.serving.has(@climber.anchor)
  claim 0 <= @steady_ticks < ticks_to_fit
  claim @steady_ticks == 0 or can_fit(@climber, @wall, @workshop)
  // The wait for a pane starts from nothing each time that her hands are emptied.
  claim 0 <= @idle_ticks <= @tally.ticks and (@workshop.in_hand is none or @idle_ticks == 0)

pub fn Job.new(take wall: Wall) -> Job {
  // She stands at the top of the wall, within her rope's swing and out of reach of opening 1.
  claim result.climber.stance is :standing and result.climber.position.y == result.wall.top()
  claim result.climber.anchor.reaches(Spot.of(result.climber.position))
  claim not result.is_beside(0)

  var job =
    Job.resume(wall, Workshop(wall.rose.openings.size), Tally {}) else panic("the sizes match")

  // If opening 1 is the highest, its tip may be just within reach. The window falls away to each
  // side, so she starts a meter farther from its middle.
  var feet = job.climber.position
  if job.is_beside(0) {
    feet.x += if feet.x < 0.0 { -1.0 } else { 1.0 }
  }

  is_fair = job.wall.rose.is_stone(feet)
    and job.climber.anchor.reaches(Spot.of(feet))
    and job.wall.rose.openings[0].distance_to(feet) > arms_reach
  if not is_fair { panic("every window has room for her to start") }
  job.climber.position = feet
  job
}

// She begins above the window. It's none if this is the workshop of a different size of window.
pub fn Job.resume(take wall: Wall, take workshop: Workshop, tally: Tally) -> Job? {
  claim (result is none) == (old workshop.fitted.size != old wall.rose.openings.size)
  claim if result is some(job) {
    job.steady_ticks == 0
      and job.climber.stance is :standing
      and job.climber.position.y == job.wall.top()
  }

  // All that changes is that she's handed the first pane on the list, if her hands were empty.
  claim if result is some(job) {
    (before, after) = (old workshop, job.workshop)
    identical(job.wall, old wall)
      and job.tally == tally
      and after.fitted == before.fitted
      and if before.in_hand is none and before.list.first() is some(next) {
        after.in_hand == next and after.list == before.list[1..]
      } else {
        identical(after, before)
      }
  }

  if workshop.fitted.size != wall.rose.openings.size { return none }
  var ready = workshop
  ready.send_next()
  anchor = wall.rig.serving[ready.in_hand else 0]
  position = Vector { x: anchor.position().x, y: wall.top() }
  if not wall.rose.is_stone(position) { panic("the wall is solid above the window") }
  climber = Climber { position, anchor }
  Job { wall, workshop: ready, climber, tally, steady_ticks: 0, idle_ticks: 0 }
}

pub fn Job.place(self) -> Place {
  Climber { position, anchor, stance, swing, reel, was_kick_held } = @climber
  Place {
    x: position.x,
    y: position.y,
    anchor,
    stance,
    swing,
    reel,
    was_kick_held,
    steady_ticks: @steady_ticks,
    idle_ticks: @idle_ticks,
  }
}

// She goes on from this place. It's none if she couldn't be there.
pub fn Job.restore(wall: Wall, workshop: Workshop, tally: Tally, place: Place) -> Job? {
  claim if result is some(job) {
    identical(job.wall, wall)
      and identical(job.workshop, workshop)
      and job.tally == tally
      and identical(job.place(), place)
      and job.climber.is_in_bounds(wall)
  }

  // Given any job's own parts, it's that very job, as long as she's within bounds.
  claim every job: Job {
    if identical((job.wall, job.workshop, job.tally, job.place()), (wall, workshop, tally, place))
        and job.climber.is_in_bounds(wall) {
      identical(result, some(job))
    }
  }

  Place { x, y, anchor, stance, swing, reel, was_kick_held, steady_ticks, idle_ticks } = place
  climber = Climber { position: Vector { x, y }, anchor, stance, swing, reel, was_kick_held }
  if workshop.fitted.size != wall.rose.openings.size { return none }
  if not (climber.is_in_bounds(wall) and climber.is_sound(wall)) { return none }
  if stance is :hanging(opening) and workshop.is_fitted(opening) { return none }
  if not wall.rig.serving.has(anchor) { return none }
  if workshop.in_hand is some(pane) and (anchor != wall.rig.serving[pane] or idle_ticks != 0) {
    return none
  }

  if not (0 <= steady_ticks < ticks_to_fit and 0 <= idle_ticks <= tally.ticks) { return none }
  if steady_ticks > 0 and not can_fit(climber, wall, workshop) { return none }
  Job { wall, workshop, climber, tally, steady_ticks, idle_ticks }
}

pub fn Job.is_done(self) -> Bool { @workshop.is_done() }

pub fn Job.is_beside(self, opening: Int) -> Bool {
  @climber.stance is :standing
    and @wall.rose.openings[opening].distance_to(@climber.position) <= arms_reach
}

// Whether she's standing nearly still beside the opening for the pane in her hands.
fn can_fit(climber: Climber, wall: Wall, workshop: Workshop) -> Bool {
  workshop.in_hand is some(pane)
    and climber.stance is :standing
    and climber.speed() <= nearly_still
    and wall.rose.openings[pane].distance_to(climber.position) <= arms_reach
}

// Moves the game on by one tick.
pub fn Job.step(edit self, controls: Controls) -> Event? {
  claim identical(@wall, old @wall)

  // These claims give README.md's figures and not the constants, so that they check those too.
  // A pane goes in only from her hands, while she stands nearly still beside its own opening.
  claim every pane in 0..@workshop.fitted.size {
    if @workshop.is_fitted(pane) and not old @workshop.is_fitted(pane) {
      old @workshop.in_hand == pane
        and @climber.stance is :standing
        and @climber.speed() <= 0.35
        and @wall.rose.openings[pane].distance_to(@climber.position) <= 0.6
    }
  }

  // And it does go in, on the 72nd tick in a row that she stays like that, which takes 0.6 s.
  claim if old @workshop.in_hand is some(pane) {
    is_steady = old @climber.stance is :standing
      and @climber.stance is :standing
      and @climber.speed() <= 0.35
      and @wall.rose.openings[pane].distance_to(@climber.position) <= 0.6
    @workshop.is_fitted(pane) == (is_steady and old @steady_ticks == 71)
      and @steady_ticks == (if is_steady { (old @steady_ticks + 1) % 72 } else { 0 })
  } else {
    @steady_ticks <= old @steady_ticks
  }

  // A pane comes out only if she has come down on it.
  claim every pane in 0..@workshop.fitted.size {
    if old @workshop.is_fitted(pane) and not @workshop.is_fitted(pane) {
      result == :cracked(pane) and @climber.stance == :hanging(pane)
    }
  }

  // The pane in her hands stays there until it's fitted or cracked.
  claim if old @workshop.in_hand is some(pane) {
    @workshop.in_hand
      == (if @workshop.is_fitted(pane) or result == :cracked(pane) { none } else { some(pane) })
  }

  // It cracks just when she drops into an empty opening at more than 4 m/s.
  claim if old @workshop.in_hand is some(pane) {
    (result == :cracked(pane))
      == (old @climber.stance is :flying(_)
        and @climber.stance is :hanging(opening)
        and not (old @workshop).is_fitted(opening)
        and @climber.speed() > 4.0)
  }

  // Only a kick takes her off her feet, and nothing cracks while she's on them.
  claim if old @climber.stance is :standing and not controls.kick { @climber.stance is :standing }
  claim if old @climber.stance is :standing { result is not some(:cracked(_)) }

  // The next pane does come, by the 84th tick that she stands with empty hands, which is 0.7 s.
  // It's the first on the list, and it comes only while she's standing.
  claim if old @workshop.in_hand is none and (old @workshop.list).first() is some(next) {
    is_waiting = old @climber.stance is :standing and @climber.stance is :standing
    if is_waiting and old @idle_ticks >= 83 {
      @workshop.in_hand == next and result == :handed(next)
    } else {
      @workshop.in_hand is none
        and old @idle_ticks <= @idle_ticks <= old @idle_ticks + 1
        and (not is_waiting or @idle_ticks == old @idle_ticks + 1)
    }
  }

  // A cracked pane goes to the end of the list, and the list's order is otherwise kept.
  claim match result {
    some(:cracked(pane)) => @workshop.list == old @workshop.list + [pane]
    some(:handed(pane)) => [pane] + @workshop.list == old @workshop.list
    else => @workshop.list == old @workshop.list
  }

  // The page saves when it hears of a pane going in, so none may go in unreported.
  claim every pane in 0..@workshop.fitted.size {
    (result == :fitted(pane)) == (@workshop.is_fitted(pane) and not old @workshop.is_fitted(pane))
  }

  // The tally counts each crack once.
  claim @tally.cracks == old @tally.cracks + (if result is some(:cracked(_)) { 1 } else { 0 })

  // Best times go by this clock, so it counts every tick until the last pane is in.
  claim @tally.ticks == old @tally.ticks + (if old @is_done() { 0 } else { 1 })

  // Nothing can spoil a finished window.
  claim if old @is_done() { identical(self, old self) }

  if @is_done() { return none }
  @tally.ticks += 1
  steady_ticks = replace(edit @steady_ticks, 0)
  if @move(controls) is some(event) { return event }
  if @workshop.in_hand is some(pane) { @work_on(pane, steady_ticks + 1) } else { @wait_for_pane() }
}

fn Job.move(edit self, controls: Controls) -> Event? {
  proved require @steady_ticks == 0

  before = @climber
  @climber.step(@wall, controls)
  if cracked_by(before, @climber, @workshop) is some(pane) {
    @workshop.crack(pane)
    @tally.cracks += 1
    return :cracked(pane)
  }

  match (before.stance, @climber.stance) {
    (:standing, :flying(_)) => {
      @tally.kicks += 1
      :kicked
    }
    (:flying(_) | :hanging(_), :standing) => :landed
    (:flying(_), :hanging(_)) => :slipped
    else => none
  }
}

// The pane that cracks, if one does, when a tick takes her from `before` to `after`.
pub fn cracked_by(before: Climber, after: Climber, workshop: Workshop) -> Int? {
  :hanging(opening) = after.stance else return none
  if workshop.is_fitted(opening) { return opening }
  if before.stance is :flying(_) and after.speed() > jarring_speed {
    workshop.in_hand
  } else {
    none
  }
}

// If she's steady now, that makes this many ticks in a row.
fn Job.work_on(edit self, pane: Int, ticks: Int) -> Event? {
  proved require @workshop.in_hand == pane and @steady_ticks == 0 and ticks > 0

  if not can_fit(@climber, @wall, @workshop) { return none }
  if ticks >= ticks_to_fit and @workshop.fit(pane) { return :fitted(pane) }
  @steady_ticks = ticks
  none
}

// Once she's on her feet, the crew lowers the next pane and moves her rope to the anchor for it.
fn Job.wait_for_pane(edit self) -> Event? {
  proved require @workshop.in_hand is none and @idle_ticks < @tally.ticks

  @idle_ticks += 1
  if @idle_ticks < ticks_to_lower_a_pane or @climber.stance is not :standing { return none }
  @idle_ticks = 0
  @workshop.send_next()
  pane = try @workshop.in_hand
  @climber.anchor = @wall.rig.serving[pane]
  :handed(pane)
}
