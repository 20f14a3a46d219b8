import random

fn chapel(seed: Seed, seconds: Size, seal: Seal = :gold) -> Finish {
  Finish { church: :chapel, seed, seal, ticks: 120 * seconds, order: 0 }
}

test "an entry's seal, time and rival may each come from a different run" {
  var book = Logbook()
  book.add(chapel(1, 39), none)
  book.add(chapel(1, 30, seal: :silver), "earlier")
  book.add(chapel(1, 30, seal: :silver), "tied")
  book.add(chapel(1, 21, seal: :silver), none)
  book.add(chapel(1, 80, seal: :bronze), "slow")
  rival = Recorded { id: "earlier", ticks: 3600 }
  expect book.entries == [Entry { church: :chapel, seed: 1, seal: :gold, ticks: 2520, rival }]
}

test "only the first 20 windows keep their rivals, and one that's lost doesn't come back" {
  var book = Logbook()
  for seed in 1..=21 { book.add(chapel(seed, 27), "quick") }
  expect book.entries.map(entry => entry.seed) == List.filled_by(21, i => 21 - i)
  expect book.entries.map(entry => entry.rival is none) == List.filled(20, false) + [true]
  book.add(chapel(1, 35), "slow")
  rival = Recorded { id: "slow", ticks: 4200 }
  expect book.entries[0] == Entry { church: :chapel, seed: 1, seal: :gold, ticks: 3240, rival }
  expect book.entries[20].seed == 2 and book.entries[20].rival is none
}

// Works out each entry by looking back from the latest finish.
fn plain_entries(finishes: [Finish], recorded: Set<Text>) -> List<Entry> {
  var entries = List<Entry>()
  for latest in finishes.reversed() {
    (church, seed) = (latest.church, latest.seed)
    if entries.any(entry => entry.church == church and entry.seed == seed) { continue }
    own = finishes.filter(it => it.church == church and it.seed == seed)
    seal = [Seal.gold, Seal.silver].first_where(it => own.any(run => run.seal == it)) else :bronze
    var rival: Recorded? = none, others = Set<(Church, Seed)>()
    for finish in finishes.reversed() {
      if finish.church != church or finish.seed != seed {
        others.add((finish.church, finish.seed))
        if others.size == 20 { break }
        continue
      }

      others = Set()
      id = "{finish.order}"
      if recorded.has(id) and finish.ticks <= (rival?.ticks else finish.ticks) {
        rival = Recorded { id, ticks: finish.ticks }
      }
    }

    ticks = own.map(it => it.ticks).min() else panic("it was finished")
    entries.push(Entry { church, seed, seal, ticks, rival })
  }

  entries
}

test "the logbook agrees with a plain model, in whatever order the finishes are stored" (
  seed: u32,
  count: u8,
) {
  var rng = random.new(seed), recorded = Set<Text>()
  finishes = List.filled_by(count, order => Finish {
    church: Church.all[rng.below(3)],
    seed: 1 + rng.below(9),
    seal: Seal.all[rng.below(3)],
    ticks: rng.below(6),
    order,
  })

  for finish in finishes {
    if rng.below(4) > 0 { recorded.add("{finish.order}") }
  }

  var stored = copy finishes
  rng.shuffle(edit stored)
  by_id = Map.of(stored, finish => ("{finish.order}", finish))
  book = Logbook.of(by_id, recorded)
  expect book.entries == plain_entries(finishes, recorded)

  // So the page can throw away every recording that isn't a rival.
  expect Logbook.of(by_id, Set.of(book.entries.filter_map(entry => entry.rival?.id))) == book
}
