// What a save may hold, and what's made of one that's old or damaged.
import test_tabs { role }
import ./carrying_on { reloaded_tab }
import ./helpers { advice, carry_on, fit_pane_below, in_hand, open_title, tally }
import ./rules/climber { Controls }
import ./rules/forecast { Forecast }
import ./rules/pilot { half_done }
import ./sample_saves { oldest_save, save_of }

with test_tabs

test "a save that has lost a pane, doubled one or is for another size of window isn't used" {
  intact = save_of([0, 5])
  (from, to) =
    each(("[0,5]", "[0]"), ("[0,5]", "[0,5,5]"), ("[0,5]", "[0,5,13]"), ("chapel", "abbey"))
  tab = open_title("/", save: intact.replace(from, to))
  expect tab.is_visible("Take the rope")
}

test "a save with a pane in two places, or with nothing left to do, isn't used" {
  set_time_limit(2m)
  intact = save_of([0, 5])
  (text, button) = each(
    (intact, "Carry on Chapel, 11 of 13 fitted"),
    (intact.replace("null", "5"), "Take the rope"),
    (intact.replace("[0,5]", "[0,5,1]"), "Take the rope"),
    (save_of([]), "Take the rope"),
  )

  tab = open_title("/", save: text)
  expect tab.is_visible(button)
}

test "a best time outlasts a saved job that can't be read, and the next save too" {
  set_time_limit(2m)
  text = save_of([0, 5], bests: `{"church":"abbey","ticks":1200}`).replace("[0,5]", "[0]")
  tab = open_title(save: text)
  tab.click("Take the rope")
  fit_pane_below(tab)
  tab.reload()
  expect tab.is_visible("Abbey 25 panes Best 0:10")

  // The text is set aside, in case it was written by a newer version of the page.
  expect tab.stored_keys(:local).any(key => tab.stored(:local, key) == text)
}

type Damage = nothing | unknown_church | negative_ticks | missing_name | wrong_type

fn damaged(part: Str, damage: Damage) -> Text {
  match damage {
    :nothing => part
    :unknown_church => part.replace(`"church":"`, `"church":"old `)
    :negative_ticks => part.replace(`"ticks":`, `"ticks":-1`)
    :missing_name => part.replace(`"church"`, `"temple"`)
    :wrong_type => "[{part}]"
  }
}

test "each intact part of a save is read, whatever is wrong with the others" (
  harm_to_job: Damage,
  bests: List<(Church, u16, Damage)>,
) {
  job = Unfinished { church: :abbey, seed: 7, workshop: Workshop(25), tally: Tally { ticks: 90 } }
  var parts = List<Text>(), intact = List<Best>()
  for (church, ticks, harm) in bests {
    parts.push(damaged(json.encode(Best { church, ticks }), harm))
    if harm == :nothing { intact.push(Best { church, ticks }) }
  }

  text = "\{\"unfinished\":{damaged(json.encode(job), harm_to_job)},\"bests\":[{parts.join(",")}]}"
  expect read_save(text)
    == Saved { unfinished: if harm_to_job == :nothing { job } else { none }, bests: intact }
}

expect read_save("not a save") is none
expect read_save(each("7", "[]", `{"bests":7}`)) == Saved {}

test "a saved job whose clock has no room to run isn't offered" {
  tab = open_title("/", save: save_of([0, 5], ticks: 2.pow(56)))
  expect tab.is_visible("Take the rope")
}

test "a job is read after any real amount of play, and one that's read has room for more" {
  century = 100 * 365 * 24 * 3600 * 120
  count: Size = each(0, century, 2.pow(56) - 1, 2.pow(56))
  counts = each(Tally { ticks: count }, Tally { kicks: count }, Tally { cracks: count })
  job = Unfinished { church: :chapel, seed: 1, workshop: Workshop(13), tally: counts }

  // A damaged best time makes it read a part at a time.
  text = "\{\"unfinished\":{json.encode(job)},\"bests\":[{each("", "7")}]}"
  expect read_save(text) == Saved { unfinished: if count <= century { job } else { none } }
}

test "a save with no place opens with her above the window" {
  set_time_limit(2m)
  tab = carry_on(oldest_save)
  expect in_hand(tab) == "5" and tally(tab) == ["11 of 13", "2", "1:00"]
  expect advice(tab) == "Opening 5 is 1 m left and 5 m down." and not tab.is_visible("Paused")
}

// The save, with these fields of her place changed.
pub fn with_place(save: Str, changes: Str) -> Text {
  var tree = json.Tree.read_json(save) else panic("it's JSON")
  fields = json.parse(changes) catch _ { panic("they're JSON") }
  for field in fields.root().as_object() else panic("they're an object") {
    value = json.Tree.read_json(field.value.json()) else panic("it's JSON")
    expect tree.put_at(["unfinished", "place", field.name], value)
  }

  tree.json()
}

test "a save that has her standing in an opening keeps its panes and time, and is the tab's own" {
  set_time_limit(2m)
  tab = reloaded_tab()
  save = tab.stored(:local, "panes") else panic("it was saved")
  tab.store(:local, "panes", with_place(save, each(`{"x":0,"y":0}`, `{"x":"NaN"}`)))
  tab.click("Carry on Chapel, 1 of 13 fitted")
  expect not tab.is_visible("Paused") and tally(tab) == ["1 of 13", "0", "0:21"]
  expect advice(tab) == "Opening 2 is 1 m left and 2 m down."
  tab.press("p")
  tab.click("Carry on")
  expect not tab.is_visible(role(:dialog))
}

// The wheel has its first six panes in, and she's high on the wall with the seventh.
fn wheel_job() -> Job {
  var job = half_done(Wall(:chapel, 1))
  for _ in 0..30 { _ = job.step(Controls { pay_out: 1 }) }
  job
}

fn unrecorded(job: Job) -> Unfinished { Unfinished.of(Run.unrecorded(job)) }

pub fn carried_on(text: Str) -> Job {
  found = read_save(text)?.unfinished else panic("the save wasn't read")
  found.job()
}

pub fn saved_text(played: Run) -> Text { json.encode(Saved { unfinished: Unfinished.of(played) }) }

pub fn run_from(text: Str) -> Run {
  found = read_save(text)?.unfinished else panic("the save wasn't read")
  found.run()
}

test "if her place can't be read or can't be so, she starts above the window with the same panes" {
  job = wheel_job()
  save = json.encode(Saved { unfinished: unrecorded(job) })

  // Opening 13 in the middle is empty, with stone at (0, 1.35). Opening 1 at (-3.1, -1.8) is
  // fitted.
  text = each(
    with_place(save, `{"x":-3.1,"y":-1.8}`),
    with_place(save, `{"x":0,"y":0}`),
    with_place(save, `{"x":-3.1,"y":-1.8,"stance":{"hanging":0}}`),
    with_place(save, `{"x":0,"y":0,"stance":{"hanging":11}}`),
    with_place(save, `{"x":0,"y":0,"stance":{"hanging":13}}`),
    with_place(save, `{"x":0,"y":1.35,"stance":{"hanging":12}}`),
    with_place(save, `{"x":5.3}`),
    with_place(save, `{"y":-5}`),
    with_place(save, `{"y":5.1}`),
    with_place(save, `{"y":1e300,"stance":{"flying":{"out":1,"speed":1}}}`),
    with_place(save, `{"stance":{"flying":{"out":1e300,"speed":1}}}`),
    with_place(save, `{"stance":{"flying":{"out":-1,"speed":1}}}`),
    with_place(save, `{"stance":{"flying":{"out":1,"speed":3}}}`),
    with_place(save, `{"stance":{"flying":{"out":1,"speed":-5}}}`),
    with_place(save, `{"swing":41}`),
    with_place(save, `{"reel":"Infinity"}`),
    with_place(save, `{"anchor":{"x":0,"y":0}}`),
    with_place(save, `{"anchor":{"x":0,"y":-9999}}`),
    with_place(save, `{"anchor":{"x":-259,"y":-692}}`),
    with_place(save, `{"steady_ticks":71}`),
    with_place(save, `{"steady_ticks":-1}`),
    with_place(save, `{"idle_ticks":1}`),
    with_place(save, `{"stance":"asleep"}`),
    with_place(save, `{"x":null}`),
    save.replace(`"swing"`, `"sway"`),
    save.replace(`"swing":`, `"swing":1e999,"was":`),
    save.replace(`"place":`, `"place":7,"was":`),
  )

  expect carried_on(text) == Job.resume(job.wall, job.workshop, job.tally)
}

test "a place that's been changed to another that could be so is used" {
  save = json.encode(Saved { unfinished: unrecorded(wheel_job()) })
  changes = each(
    `{"x":0,"y":1.35}`,
    `{"x":0,"y":0,"stance":{"hanging":12}}`,
    `{"x":0,"y":0,"stance":{"flying":{"out":1,"speed":1}}}`,
  )

  expect carried_on(with_place(save, changes)).climber.position.x == 0.0
}

test "whatever place a save holds, she stands only on stone, keeps every pane and can play on" (
  place: Place,
  across: i8,
  down: i8,
  moves: List<(Controls, u8)>,
) {
  set_time_limit(2m)
  before = wheel_job()

  // Hardly any drawn place is possible, so this also tries its stance on the wall.
  nearer = Place {
    ..before.place(),
    x: F64(across) / 20.0,
    y: F64(down) / 20.0,
    stance: place.stance,
  }

  saved_job = Unfinished { ..unrecorded(before), place: each(place, nearer) }
  var job = carried_on(json.encode(Saved { unfinished: saved_job }))
  expect job.workshop == before.workshop and job.tally == before.tally
  for (controls, ticks) in [(Controls {}, u8(0))] + moves {
    for _ in 0..ticks { _ = job.step(controls) }
    if job.climber.stance is :standing { expect job.wall.rose.is_stone(job.climber.position) }
    expect (Forecast.of(job)?.path.size else 0) < 240
  }
}

// A pause leaves the job as it is, so a save has to give back the very same one.
fn expect_same_job_from_save(job: Job) {
  text = json.encode(Saved { unfinished: unrecorded(job) })
  expect carried_on(text) == job
}

test "whenever she leaves, and however she was played, she carries on with the same job" (
  church: Church,
  seed: Seed,
  moves: List<(Controls, u8)>,
) {
  set_time_limit(2m)
  var job = half_done(Wall(church, seed))
  for (controls, ticks) in moves {
    for _ in 0..ticks { _ = job.step(controls) }
    if not job.is_done() { expect_same_job_from_save(job) }
  }
}

// Random play seldom fits a pane.
test "she carries on with the same job from each tick of a fitting, a crack and a wait" {
  set_time_limit(2m)
  var job = Job(Wall(:chapel, 1))
  moves = [
    (Controls { pay_out: 1 }, 144),
    (Controls {}, 96),
    (Controls { kick: true, pay_out: 1 }, 24),
    (Controls {}, 120),
    (Controls { pay_out: -1 }, 120),
    (Controls { kick: true }, 240),
  ]

  for (controls, ticks) in moves {
    for _ in 0..ticks {
      _ = job.step(controls)
      expect_same_job_from_save(job)
    }
  }

  expect job.tally.cracks == 1 and job.workshop.list.last() == 0 and job.workshop.in_hand == 1
}
