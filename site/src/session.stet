// The game that's on the page, and the loop that runs it.
import ./address
import ./art/effects { Effects }
import ./art/glazing
import ./art/motion { Motion }
import ./history
import ./input
import ./notice
import ./race
import ./rules/climber { Controls, tick, ticks_per_second }
import ./rules/forecast { Forecast }
import ./rules/job { Event, Job }
import ./rules/pilot { Pilot, half_done }
import ./rules/rose { Church, Seed }
import ./rules/run { Run }
import ./rules/wall { Wall }
import ./saves
import ./sound

// Time runs at this rate while she's about to crack something, to give the player a last chance.
const slow_motion = 0.4
const ticks_of_warning = 45

// A finished window stays on view for this long before the page moves on.
const ticks_to_admire = 2 * ticks_per_second

// On the title screen, the pilot plays the window that's been chosen.
pub type Phase = title | playing | paused | finished

pub var phase = Phase.title

pub var current =
  Run.unrecorded(half_done(Wall(address.church() else :chapel, address.seed() else any_seed())))

pub live job = @current.job
pub var panes = glazing.design(@job.wall)
pub var motion = Motion(@job)
pub var effects = Effects()

// These count the jobs that have been shown and their ticks, so that the canvases know when to
// paint.
pub var jobs_shown = 0
pub var ticks_shown = 0

var pilot = Pilot()
var ticks_since_done = 0

pub live forecast = Forecast.of(@job)

live church_and_seed = (@job.wall.church, @job.wall.seed)

live rival_id = if @phase == :title {
  none
} else {
  history.book.entry(@church_and_seed.0, @church_and_seed.1)?.rival?.id
}

pub fn any_seed() -> Seed { 1 + Random.below(9999) }

// Goes to the title screen, with this window behind it.
pub fn choose(church: Church, seed: Seed) {
  show(Run.unrecorded(half_done(Wall(church, seed))), :title)
}

// If she's off her feet, the player gets time to be ready.
pub fn play(take next: Run) {
  show(next, if next.job.climber.stance is :standing { :playing } else { :paused })
  sound.prepare()
}

pub fn pause() {
  claim if old @phase == :playing { saves.keep called }

  input.release_all()
  if @phase != :playing { return }
  @phase = :paused
  _ = saves.keep(@current)
}

pub fn resume() {
  if @phase == :paused { @phase = :playing }
}

pub fn start_again() {
  claim saves.wipe called and play called

  saves.wipe()
  notice.take_back_cracks()
  play(Run(@job.wall))
}

fn show(take next: Run, next_phase: Phase) {
  @panes = glazing.design(next.job.wall)
  @motion = Motion(next.job)
  @current = next
  @phase = next_phase
  @effects = Effects()
  @pilot = Pilot()
  @ticks_since_done = 0
  @jobs_shown += 1
  input.release_all()
}

task keep_window_in_address {
  restart on @job.wall.church, @job.wall.seed

  address.show(@job.wall.church, @job.wall.seed)
}

// The logbook may be read, or be added to by another tab, after the job has begun.
task call_rival {
  restart on @jobs_shown, @rival_id

  if not @job.is_done() { race.begin(@job, @rival_id) }
}

// The rules move in ticks of one length, whatever the screen's rate.
task run {
  run while @phase == :playing or @phase == :title

  // Nothing moves by itself for someone who has asked for less motion.
  wants_stillness = Window.matches_media("(prefers-reduced-motion: reduce)")
  var last_frame = await Window.next_frame(), owed = 0.0
  loop {
    now = await Window.next_frame()

    // A hidden tab gets no frames, so a long gap counts as a short one.
    owed += min(now - last_frame, 100.0) / 1000.0 * pace()
    last_frame = now
    while owed >= tick {
      owed -= tick
      if @phase == :playing { step(input.read()) }
      if @phase == :title and not wants_stillness { step(@pilot.controls(@job)) }
    }
  }
}

fn pace() -> F64 {
  coming = @forecast else return 1.0
  is_close_call = coming.outcome == :cracking and coming.path.size < ticks_of_warning
  if is_close_call and @phase == :playing { slow_motion } else { 1.0 }
}

fn step(controls: Controls) {
  event = @current.step(controls)
  @motion.follow(@job, event)
  @effects.follow(@job, @panes, event)
  race.keep_up(@job.tally.ticks)
  @ticks_shown += 1
  if @phase == :playing and event is some(news) { announce(news) }
  if @job.is_done() { @ticks_since_done += 1 }
  if @ticks_since_done == ticks_to_admire {
    if @phase == :title { show(Run.unrecorded(Job(@job.wall)), :title) } else { @phase = :finished }
  }
}

fn announce(event: Event) {
  claim if event is :fitted(_) | :cracked(_) { saves.keep called }

  sound.play(event, @job)
  if event is :fitted(_) and @job.is_done() { history.enter(@current) }

  // If another tab's job is in the way, the player is asked about it as they carry on.
  if event is :fitted(_) | :cracked(_) and not saves.keep(@current) { pause() }
  if event is :cracked(pane) { notice.tell_of_crack(pane) }
}

// Pausing also lets go of the keys, since one that's released in another window is never reported.
// A phone may close a tab that's out of sight without telling it, so being hidden counts too.
task pause_when_left {
  loop {
    await Window.wait_for(["blur", "visibilitychange", "pagehide"])
    pause()
  }
}
