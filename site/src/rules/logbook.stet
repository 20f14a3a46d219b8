// The windows that have been finished, and the best that was done in each.
import json { Json }
import ./rose { Church, Seed }
import ./seal { Seal }

const windows_with_rivals = 20

// A later finish has a higher `order`.
pub data Finish { church: Church, seed: Seed, seal: Seal, ticks: Size, order: Int }
pub Finish is Json

// A run that has a recording, which is kept under `id`.
pub data Recorded { id: Text, ticks: Size }

pub data Entry { church: Church, seed: Seed, seal: Seal, ticks: Size, rival: Recorded? }

pub fn Entry.is_for(self, church: Church, seed: Seed) -> Bool {
  @church == church and @seed == seed
}

// The latest finish comes first.
pub type Logbook { pub readonly entries: List<Entry> }
  // Each window has one entry, and only the first 20 have rivals.
  claim every later, entry in @entries {
    every earlier in 0..later { not @entries[earlier].is_for(entry.church, entry.seed) }
  }
  claim every position, entry in @entries { position < 20 or entry.rival is none }

// Whether this window has an entry with at least this seal, and this time or a quicker one.
spec fn Logbook.shows(self, church: Church, seed: Seed, seal: Seal, ticks: Int) -> Bool {
  any entry in @entries {
    entry.church == church
      and entry.seed == seed
      and entry.seal.rank >= seal.rank
      and entry.ticks <= ticks
  }
}

pub fn Logbook.new() -> Logbook { Logbook { entries: [] } }

pub fn Logbook.entry(self, church: Church, seed: Seed) -> read Entry? {
  @entries.first_where(entry => entry.is_for(church, seed))
}

// Enters the latest finish. `recording` is the id of its recording, if it left one.
pub fn Logbook.add(edit self, finish: Finish, recording: Text?) {
  // No entry is lost, and none gets worse.
  claim every entry in old @entries { @shows(entry.church, entry.seed, entry.seal, entry.ticks) }

  // The window comes first, with the better of the two seals and the quicker of the two times.
  spec before = (old self).entry(finish.church, finish.seed)
  claim @entries.size > 0
    and @entries[0].church == finish.church
    and @entries[0].seed == finish.seed
  claim @entries[0].seal.rank == max(finish.seal.rank, before?.seal.rank else 0)
  claim @entries[0].ticks == min(finish.ticks, before?.ticks else finish.ticks)

  // This run becomes its rival just when it's recorded, and is quicker than any that it had.
  claim if recording is some(id)
      and (before?.rival is none or finish.ticks < (before?.rival?.ticks else 0)) {
    @entries[0].rival == Recorded { id, ticks: finish.ticks }
  } else {
    @entries[0].rival == before?.rival
  }

  // The others keep their order, and all that they have, except that the 21st has no rival.
  spec place = (old @entries).find_where(
    it => it.church == finish.church and it.seed == finish.seed
  ) else (old @entries).size
  claim @entries.size == max((old @entries).size, place + 1)
  claim every position in 1..@entries.size {
    was = (old @entries)[if position <= place { position - 1 } else { position }]
    @entries[position] == if position == 20 { Entry { ..was, rival: none } } else { was }
  }

  Finish { church, seed, seal, ticks, .. } = finish
  var entry = Entry {
    church,
    seed,
    seal,
    ticks,
    rival: recording.map(id => Recorded { id, ticks }),
  }

  if @entries.find_where(it => it.is_for(church, seed)) is some(position) {
    earlier = @entries.remove(position)
    if earlier.seal.rank > seal.rank { entry.seal = earlier.seal }
    entry.ticks = min(earlier.ticks, ticks)
    if earlier.rival is some(rival) and (recording is none or rival.ticks <= ticks) {
      entry.rival = rival
    }
  }

  @entries.insert(0, entry)
  if @entries.size > windows_with_rivals { @entries[windows_with_rivals].rival = none }
}

// The logbook for these finishes, each under its id. `recorded` has the ids that have recordings.
pub fn Logbook.of(finishes: Map<Text, Finish>, recorded: Set<Text>) -> Logbook {
  // Every finish is in it, whatever their order.
  claim every _, finish in finishes {
    result.shows(finish.church, finish.seed, finish.seal, finish.ticks)
  }

  var book = Logbook()
  for (id, finish) in finishes
      .map((id, finish) => (id, finish))
      .sorted_by(it => (it.1.order, it.0)) {
    book.add(finish, if recorded.has(id) { id } else { none })
  }

  book
}
