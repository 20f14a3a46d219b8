// The rival who's on the page. The game tells this the time, and never reads anything from it.
import storage
import ./art/motion { Motion }
import ./history
import ./rules/job { Job }
import ./rules/rival { Rival }

pub data Racer { rival: Rival, motion: Motion }

pub var racer: Racer? = none

// This changes whenever she has to be painted again.
pub var version = 0

live hidden = storage.slot("is-rival-hidden", false)
pub live is_shown = not @hidden.value

pub fn show(is_wanted: Bool) { @hidden.set(not is_wanted) }

// Sets the run that has this id, if there is one, against a job that may be under way.
pub fn begin(job: Job, id: Text?) {
  rival = if id is some(known) { history.take_rival(known, job.wall) } else { none }
  @racer = rival.map(it => Racer { rival: it, motion: Motion(it.job) })
  @version += 1
  keep_up(job.tally.ticks)
}

// She keeps up while she's hidden, too.
pub fn keep_up(clock: Int) {
  if edit @racer is some(racer) and not racer.rival.is_gone() {
    racer.rival.catch_up(clock, (job, event) => racer.motion.follow(job, event))
    @version += 1
  }
}
