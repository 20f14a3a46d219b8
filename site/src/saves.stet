// What this browser remembers: the job that's under way, and the best time for each size of window.
import json { Json }
import storage
import ./rules/job { Job, Place, Tally }
import ./rules/recording
import ./rules/rose { Church, Seed }
import ./rules/run { Run }
import ./rules/wall { Wall }
import ./rules/workshop { Workshop }

// This many ticks take a million years. Only damage gives a larger count, which might overflow.
const largest_count = 1 << 52

// A Workshop's claims are tested as it's read, so a save that has lost a pane is never used.
pub data Unfinished {
  church: Church,
  seed: Seed,
  workshop: Workshop,
  tally: Tally,
  // A save in the oldest format has no place.
  place: Place? = none,
  // The run so far, as `recording.write` gives it, if it's being recorded.
  recording: Text? = none,
} where workshop.fitted.size == church.panes and not workshop.is_done()

pub Unfinished is Json

data Best { church: Church, ticks: Size }
Best is Json

data Saved { unfinished: Unfinished? = none, bests: List<Best> = [] }
Saved is Json

live saved = storage.slot("panes", Saved {}, from_text: read_save)

pub live unfinished = @saved.value.unfinished

// The saved job that this tab may replace: the one that it last saved or carried on from, or that
// the player agreed to give up. Any other is another tab's work.
var own: Unfinished? = none

pub live from_another_tab = if @unfinished == @own { none } else { @unfinished }

pub fn give_up(job: Unfinished) { @own = job }

pub fn take_up(saved_job: Unfinished) -> Run {
  @own = saved_job
  saved_job.run()
}

pub fn best_ticks(church: Church) -> Int? { @saved.value.best_ticks(church) }

pub fn Unfinished.of(played: Run) -> Unfinished {
  job = played.job
  Unfinished {
    church: job.wall.church,
    seed: job.wall.seed,
    workshop: job.workshop,
    tally: job.tally,
    place: job.place(),
    recording: played.recording.map(held => recording.write(held)),
  }
}

fn Unfinished.run(self) -> Run {
  Run.carry_on(@job(), if @recording is some(text) { recording.parse(text) } else { none })
}

fn Unfinished.job(self) -> Job {
  // She carries on in the same window, with the same panes in it and the same tally.
  claim result.wall.church == @church and result.wall.seed == @seed
  claim result.workshop.fitted == @workshop.fitted and result.tally == @tally

  // Either she's just where she was, with the same in her hands, or she stands above the window
  // with a pane. The other panes come in the order that they would have.
  claim (identical(some(result.place()), @place) and identical(result.workshop, @workshop))
    or (result.climber.stance is :standing
      and result.climber.position.y == result.wall.top()
      and if @workshop.in_hand is some(pane) {
        result.workshop.in_hand == pane and result.workshop.list == @workshop.list
      } else {
        result.workshop.in_hand == @workshop.list[0] and result.workshop.list == @workshop.list[1..]
      })

  // It's the first of those whenever she could be there.
  claim if @place is some(place)
      and Job.restore(result.wall, @workshop, @tally, place) is some(job) {
    identical(result, job)
  }

  wall = Wall(@church, @seed)
  if @place is some(place) and Job.restore(wall, @workshop, @tally, place) is some(job) {
    return job
  }

  Job.resume(wall, @workshop, @tally) else panic("its type says that the sizes match")
}

// Returns false if another tab's job is in the way. A job isn't worth keeping in place of another
// until something has happened to a pane.
pub fn keep(played: Run) -> Bool {
  job = played.job
  (church, seed, workshop, tally) = (job.wall.church, job.wall.seed, job.workshop, job.tally)
  replaceable = @own
  if job.is_done() {
    @saved.change(it => it.finish(church, seed, tally.ticks, replaceable))
  } else if workshop.fitted_count() > 0 or tally.cracks > 0 {
    latest = Unfinished.of(played)
    if not @saved.change(it => it.store(latest, replaceable)) { return false }
    @own = latest
  }

  true
}

fn Saved.store(edit self, job: Unfinished, replaceable: Unfinished?) -> Bool {
  // Another tab's work is never lost, and any other time the job is saved.
  claim if old @unfinished is none or old @unfinished == replaceable {
    result and identical(@unfinished, some(job))
  } else {
    not result and identical(@unfinished, old @unfinished)
  }

  claim identical(@bests, old @bests)

  if @unfinished is some(saved_job) and saved_job != replaceable { return false }
  @unfinished = job
  true
}

// Wipes the saved job, unless it's another tab's.
pub fn wipe() {
  replaceable = @own
  @saved.change(it => it.wipe(replaceable))
}

fn Saved.wipe(edit self, replaceable: Unfinished?) {
  // Another tab's work is never lost, and any other time no job is left.
  claim if old @unfinished == replaceable {
    @unfinished is none
  } else {
    identical(@unfinished, old @unfinished)
  }

  claim identical(@bests, old @bests)

  if @unfinished == replaceable { @unfinished = none }
}

fn Saved.best_ticks(self, church: Church) -> Int? {
  claim if result is some(ticks) {
    @bests.has(Best { church, ticks })
  } else {
    every best in @bests { best.church != church }
  }

  @bests.first_where(best => best.church == church)?.ticks
}

fn Saved.finish(edit self, church: Church, seed: Seed, ticks: Size, replaceable: Unfinished?) {
  // This size's best time becomes the quicker of the two.
  claim @best_ticks(church) == min((old self).best_ticks(church) else ticks, ticks)

  // The other sizes' times are left alone.
  claim @bests.filter(best => best.church != church)
    == (old @bests).filter(best => best.church != church)

  // The saved job goes just when it's for the finished window, and isn't another tab's work.
  claim if old @unfinished is some(job)
      and (job != replaceable or job.church != church or job.seed != seed) {
    identical(@unfinished, old @unfinished)
  } else {
    @unfinished is none
  }

  if @unfinished is some(job) and job == replaceable and job.church == church and job.seed == seed {
    @unfinished = none
  }

  if @best_ticks(church) is some(best) and best <= ticks { return }
  @bests.retain(best => best.church != church)
  @bests.push(Best { church, ticks })
}

fn read_save(text: Str) -> Saved? {
  var found = decode<Saved>(text) else try readable_parts(text)
  if found.unfinished?.tally is some(tally)
      and max(tally.ticks, max(tally.kicks, tally.cracks)) > largest_count {
    found.unfinished = none
  }

  found
}

// A part that can't be read is no reason to lose the others.
fn readable_parts(text: Str) -> Saved? {
  document = json.parse(text) catch _ { return none }
  var parts = Saved { unfinished: readable_job(document.at("unfinished")) }
  if document.at("bests").value() is :list(items) {
    for item in items {
      if json.try_decode<Best>(item.json()) is some(best) { parts.bests.push(best) }
    }
  }

  parts
}

fn readable_job(part: json.Node) -> Unfinished? {
  if decode<Unfinished>(part.json()) is some(job) { return job }
  var fields = part.tree() catch _ { return none }

  // A recording is no use without her place, so it's the first to go.
  _ = fields.remove("recording")
  if decode<Unfinished>(fields.json()) is some(job) { return job }
  _ = fields.remove("place")
  decode<Unfinished>(fields.json())
}

// A job with a NaN in it wouldn't equal itself, so no tab could tell that it was its own.
fn decode<T: Json + Owned>(text: Str) -> T? {
  json.decode<T>(text, accepts_non_finite: false) catch _ { none }
}
