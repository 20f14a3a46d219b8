// Every finish that this browser has seen, and the logbook that they add up to.
import page
import storage
import ./rules/logbook { Finish, Logbook }
import ./rules/recording
import ./rules/rival { Rival }
import ./rules/run { Run }
import ./rules/seal { Seal }
import ./rules/wall { Wall }

// Each finish is a record of its own, which is never changed or removed. So no tab can undo
// another's, even one that it hasn't heard of, and damage to a record loses nothing else.
live finishes = storage.records<Finish>("finishes")

// A recording has its finish's id.
live recordings = storage.records<Text>("recordings")

live recorded = Set.of(@recordings.all.filter((_, text) => recording.is_undamaged(text)).keys())

pub live book = Logbook.of(@finishes.all, @recorded)
pub live is_loading = @finishes.is_loading
pub live is_unavailable = @finishes.is_unavailable

pub fn enter(finished: Run) {
  (wall, tally, id) = (finished.job.wall, finished.job.tally, page.uuid())

  // It's the latest, even if the device's clock has been put back.
  var order = Clock.now().ms()
  for _, earlier in @finishes.all { order = max(order, earlier.order.saturating_add(1)) }
  seal = Seal.of(wall.church, tally)
  @finishes.set(id, Finish {
    church: wall.church,
    seed: wall.seed,
    seal,
    ticks: tally.ticks,
    order,
  })

  if finished.recording is some(held) { @recordings.set(id, recording.write(held)) }
  drop_spare_recordings()
}

// A recording that doesn't play out is dropped, so that a slower run can take its place.
pub fn take_rival(id: Str, wall: Wall) -> Rival? {
  text = try @recordings.all.get(id)
  if recording.parse(text) is some(held) and Rival.of(wall, held) is some(rival) { return rival }
  @recordings.remove(id)
  none
}

// A recording stays if its finish is unknown, since that may just not have been read yet.
fn drop_spare_recordings() {
  rivals = @book.entries.filter_map(entry => entry.rival?.id)
  for id in @recordings.all.keys() {
    if @finishes.all.has(id) and not rivals.has(id) { @recordings.remove(id) }
  }
}
