// The windows that have been finished, and the best that was done in each.
import json { Json }
import ./rose { Church, Seed }
import ./seal { Seal }

const windows_with_rivals = 20

// A later finish has a higher `order`.
pub data Finish { church: Church, seed: Seed, seal: Seal, ticks: Size, order: Int }
pub Finish is Json

// A run that has a recording, which is kept under `id`.
pub data Recorded { id: Text, ticks: Size }

pub data Entry { church: Church, seed: Seed, seal: Seal, ticks: Size, rival: Recorded? }

pub fn Entry.is_for(self, church: Church, seed: Seed) -> Bool {
  @church == church and @seed == seed
}

// The latest finish comes first.
pub type Logbook { pub readonly entries: List<Entry> }

pub fn Logbook.new() -> Logbook { Logbook { entries: [] } }

pub fn Logbook.entry(self, church: Church, seed: Seed) -> read Entry? {
  @entries.first_where(entry => entry.is_for(church, seed))
}

// Enters the latest finish. `recording` is the id of its recording, if it left one.
pub fn Logbook.add(edit self, finish: Finish, recording: Text?) {
  Finish { church, seed, seal, ticks, .. } = finish
  var entry = Entry {
    church,
    seed,
    seal,
    ticks,
    rival: recording.map(id => Recorded { id, ticks }),
  }

  if @entries.find_where(it => it.is_for(church, seed)) is some(position) {
    earlier = @entries.remove(position)
    if earlier.seal.rank > seal.rank { entry.seal = earlier.seal }
    entry.ticks = min(earlier.ticks, ticks)
    if earlier.rival is some(rival) and (recording is none or rival.ticks <= ticks) {
      entry.rival = rival
    }
  }

  @entries.insert(0, entry)
  if @entries.size > windows_with_rivals { @entries[windows_with_rivals].rival = none }
}

// The logbook for these finishes, each under its id. `recorded` has the ids that have recordings.
pub fn Logbook.of(finishes: Map<Text, Finish>, recorded: Set<Text>) -> Logbook {
  var book = Logbook()
  for (id, finish) in finishes
      .map((id, finish) => (id, finish))
      .sorted_by(it => (it.1.order, it.0)) {
    book.add(finish, if recorded.has(id) { id } else { none })
  }

  book
}
