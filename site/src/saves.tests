import test_tabs { BrowserTab, becomes_true, open_tab, role, wait }
import ./helpers {
  advice, carry_on, crack_first_pane, fit_pane_below, hold, in_hand, open_title, start_game, tally,
  wheel, workshop_list,
}
import ./rules/climber { Controls }
import ./rules/forecast { Forecast }
import ./rules/helpers as rule_helpers { clean_run }
import ./rules/pilot { half_done }
import ./sample_saves { oldest_save, save_of }

with test_tabs

test "a job goes on after a reload, with no pane lost" {
  tab = start_game()
  fit_pane_below(tab)

  // The pane was saved as it went in.
  expect tab.stored(:local, "panes") is not none
  tab.reload()
  tab.click("Abbey 25 panes")
  tab.click("Carry on Chapel, 1 of 13 fitted")
  expect tally(tab)[..2] == ["1 of 13", "0"] and in_hand(tab) == "2"
  expect workshop_list(tab) == "3 4 5 6 7 8 9 10 11 12 13"
  expect tab.address() == "/?church=chapel&window=1"
}

test "pausing saves the time so far, however the game is paused" {
  set_time_limit(2m)
  way = each("key", "button", "another tab")
  tab = carry_on(save_of([4, 7]))
  wait(3s)
  match way {
    "key" => tab.press("p")
    "button" => tab.click("Pause and help")
    else => {
      tab.hide()
      tab.show()
    }
  }

  tab.reload()
  tab.click("Carry on Chapel, 11 of 13 fitted")
  expect tally(tab) == ["11 of 13", "2", "1:03"]
    and in_hand(tab) == "5"
    and workshop_list(tab) == "8"
}

test "a crack is saved, even before anything has been fitted" {
  set_time_limit(2m)
  tab = start_game()
  crack_first_pane(tab)

  // The first tab stays open, since leaving it would save too.
  other = open_tab("/")
  other.click("Carry on Chapel, 0 of 13 fitted")
  expect tally(other)[..2] == ["0 of 13", "1"] and in_hand(other) == "Nothing"
  expect workshop_list(other) == "2 3 4 5 6 7 8 9 10 11 12 13 1" and other.is_visible("Paused")
}

test "a job is saved with its own size and seed" {
  set_time_limit(2m)

  // In this window, opening 1 is a step from where she starts.
  tab = start_game("/?church=abbey&window=999018", frame_rate: 10)
  hold(tab, ["down"], 200ms)
  expect becomes_true(2s, () => in_hand(tab) == "2")
  tab.visit(wheel)
  tab.click("Carry on Abbey, 1 of 25 fitted")
  expect tab.address() == "/?church=abbey&window=999018"
}

test "the pilot behind the title saves nothing" {
  set_time_limit(2m)
  tab = open_title(frame_rate: 10)

  // It fits a pane in this time, as stage.tests shows.
  wait(5s)
  tab.hide()
  tab.show()
  expect tab.stored(:local, "panes") is none and tab.is_visible("Take the rope")
}

test "starting another window asks first, and leaving it untouched keeps the old one" {
  tab = carry_on(save_of([0, 5]))
  tab.click("Pause and help")
  tab.click("Leave the rope")
  tab.click("Start this one")
  tab.click("Cancel")
  tab.click("Start this one")
  tab.click("Start")
  expect tally(tab) == ["0 of 13", "0", "0:00"]
  tab.click("Pause and help")
  tab.click("Leave the rope")
  expect tab.is_visible("Carry on Chapel, 11 of 13 fitted")
}

test "a save that has lost a pane, doubled one or is for another size of window isn't used" {
  sound = save_of([0, 5])
  (from, to) =
    each(("[0,5]", "[0]"), ("[0,5]", "[0,5,5]"), ("[0,5]", "[0,5,13]"), ("chapel", "abbey"))
  tab = open_title("/", save: sound.replace(from, to))
  expect tab.is_visible("Take the rope")
}

test "a save with a pane in two places, or with nothing left to do, isn't used" {
  set_time_limit(2m)
  sound = save_of([0, 5])
  (text, button) = each(
    (sound, "Carry on Chapel, 11 of 13 fitted"),
    (sound.replace("null", "5"), "Take the rope"),
    (sound.replace("[0,5]", "[0,5,1]"), "Take the rope"),
    (save_of([]), "Take the rope"),
  )

  tab = open_title("/", save: text)
  expect tab.is_visible(button)
}

test "finishing in one tab leaves alone a job that another has saved since" {
  tab = carry_on(save_of([0]))
  other = open_tab("/")
  other.store(:local, "panes", save_of([0, 5], seed: 2))
  other.close()
  fit_pane_below(tab)
  wait(2s)
  tab.click("Next window")
  expect tab.is_visible("Carry on Chapel, 11 of 13 fitted")
}

// Pauses a job with 10 panes in, and then fits the 11th in another tab.
fn overtaken_tab() -> BrowserTab {
  tab = carry_on(save_of([0, 1, 5]))
  tab.press("p")
  other = open_title("/")
  other.click("Carry on Chapel, 10 of 13 fitted")
  fit_pane_below(other)
  other.press("p")
  other.close()
  tab
}

test "going back to an old tab doesn't undo the panes that were fitted in another" {
  set_time_limit(2m)
  tab = overtaken_tab()
  tab.click("Carry on")
  wait(100ms)
  tab.hide()
  tab.show()
  tab.reload()
  expect tab.is_visible("Carry on Chapel, 11 of 13 fitted")
}

test "an old tab asks before it carries on, and does as it's told" {
  set_time_limit(2m)
  tab = overtaken_tab()
  if each(false, true) { tab.press("escape") } else { tab.click("Carry on") }
  expect tab.is_visible(
    "It will take the place of the job that another tab has saved (Chapel, 11 of 13 fitted). "
      + "To keep that one, cancel and leave the rope."
  )

  tab.click("Cancel")
  expect tab.is_visible("Leave the rope")
  tab.click("Carry on")
  tab.click("Replace it")
  expect not tab.is_visible(role(:dialog))
  tab.reload()
  expect tab.is_visible("Carry on Chapel, 10 of 13 fitted")
}

test "if two tabs play at once, the one that saves second stops to ask" {
  set_time_limit(2m)
  first = start_game()
  second = start_game()
  fit_pane_below(first)
  first.close()
  before = second.stored(:local, "panes")
  fit_pane_below(second)
  expect second.is_visible("Leave the rope") and second.stored(:local, "panes") == before
  second.click("Carry on")
  second.click("Replace it")
  expect second.stored(:local, "panes") != before
}

test "a new window takes the old job's place once a pane is in, with no more questions" {
  set_time_limit(2m)
  tab = carry_on(save_of([0, 5]))
  tab.reload()
  tab.click("Start this one")
  tab.click("Start")
  fit_pane_below(tab)
  tab.press("p")
  tab.click("Carry on")
  expect tally(tab)[0] == "1 of 13" and not tab.is_visible("Replace it")
  tab.reload()
  expect tab.is_visible("Carry on Chapel, 1 of 13 fitted")
}

test "a save that finds the storage full isn't taken for another tab's" {
  set_time_limit(2m)
  tab = carry_on(save_of([0, 1, 5]))
  tab.set_storage_full(true)
  tab.press("p")
  tab.click("Carry on")
  fit_pane_below(tab)
  expect tally(tab)[0] == "11 of 13" and not tab.is_visible("Leave the rope")
  tab.set_storage_full(false)
  tab.press("p")
  tab.reload()
  expect tab.is_visible("Carry on Chapel, 11 of 13 fitted")
}

test "a best time outlasts a saved job that can't be read, and the next save too" {
  set_time_limit(2m)
  text = save_of([0, 5], bests: `{"church":"abbey","ticks":1200}`).replace("[0,5]", "[0]")
  tab = open_title(save: text)
  tab.click("Take the rope")
  fit_pane_below(tab)
  tab.reload()
  expect tab.is_visible("Abbey 25 panes Best 0:10")

  // The text is set aside, in case it was written by a newer version of the page.
  expect tab.stored_keys(:local).any(key => tab.stored(:local, key) == text)
}

type Damage = nothing | unknown_church | negative_ticks | missing_name | wrong_type

fn damaged(part: Str, damage: Damage) -> Text {
  match damage {
    :nothing => part
    :unknown_church => part.replace(`"church":"`, `"church":"old `)
    :negative_ticks => part.replace(`"ticks":`, `"ticks":-1`)
    :missing_name => part.replace(`"church"`, `"temple"`)
    :wrong_type => "[{part}]"
  }
}

test "each sound part of a save is read, whatever is wrong with the others" (
  harm_to_job: Damage,
  bests: List<(Church, u16, Damage)>,
) {
  job = Unfinished { church: :abbey, seed: 7, workshop: Workshop(25), tally: Tally { ticks: 90 } }
  var parts = List<Text>(), sound = List<Best>()
  for (church, ticks, harm) in bests {
    parts.push(damaged(json.encode(Best { church, ticks }), harm))
    if harm == :nothing { sound.push(Best { church, ticks }) }
  }

  text = "\{\"unfinished\":{damaged(json.encode(job), harm_to_job)},\"bests\":[{parts.join(",")}]}"
  expect read_save(text)
    == Saved { unfinished: if harm_to_job == :nothing { job } else { none }, bests: sound }
}

expect read_save("not a save") is none
expect read_save(each("7", "[]", `{"bests":7}`)) == Saved {}

test "a saved job whose clock has no room to run isn't offered" {
  tab = open_title("/", save: save_of([0, 5], ticks: 2.pow(56)))
  expect tab.is_visible("Take the rope")
}

test "a job is read after any real amount of play, and one that's read has room for more" {
  century = 100 * 365 * 24 * 3600 * 120
  count: Size = each(0, century, 2.pow(56) - 1, 2.pow(56))
  counts = each(Tally { ticks: count }, Tally { kicks: count }, Tally { cracks: count })
  job = Unfinished { church: :chapel, seed: 1, workshop: Workshop(13), tally: counts }

  // A damaged best time makes it read a part at a time.
  text = "\{\"unfinished\":{json.encode(job)},\"bests\":[{each("", "7")}]}"
  expect read_save(text) == Saved { unfinished: if count <= century { job } else { none } }
}

test "Escape declines the question about another tab's job, however often it's asked" {
  tab = carry_on(save_of([0, 1, 5]))
  tab.press("p")
  tab.store(:local, "panes", save_of([0, 5]))
  for _ in 0..4 {
    tab.press("escape")
    expect tab.is_visible("Replace it")
    tab.press("escape")
    expect tab.is_visible("Leave the rope") and not tab.is_visible("Replace it")
  }
}

test "leaving the rope over a red ring doesn't escape the crack" {
  set_time_limit(2m)
  tab = carry_on(save_of([4, 7]))
  hold(tab, ["down", "space"], 1s)
  wait(400ms)
  tab.press("p")
  tab.click("Leave the rope")
  tab.click("Carry on Chapel, 11 of 13 fitted")
  wait(1s)
  expect tab.is_visible("Paused") and tally(tab) == ["11 of 13", "2", "1:01"]
  tab.click("Carry on")
  wait(2s)
  expect tally(tab)[..2] == ["10 of 13", "3"] and workshop_list(tab) == "8 1"
}

// Fits the first pane, stands there until the clock reads 0:21, and reloads.
fn reloaded_tab() -> BrowserTab {
  tab = start_game()
  fit_pane_below(tab)
  tab.set_frame_rate(10)
  wait(17s)
  expect becomes_true(3s, () => tally(tab)[2] == "0:21")
  tab.reload()
  tab
}

test "a reload keeps her place and the time" {
  set_time_limit(2m)
  tab = reloaded_tab()
  tab.click("Carry on Chapel, 1 of 13 fitted")
  expect not tab.is_visible("Paused") and tally(tab) == ["1 of 13", "0", "0:21"]
  expect advice(tab) == "Opening 2 is 4 m right and 1 m up."
}

test "a save with no place opens with her above the window" {
  set_time_limit(2m)
  tab = carry_on(oldest_save)
  expect in_hand(tab) == "5" and tally(tab) == ["11 of 13", "2", "1:00"]
  expect advice(tab) == "Opening 5 is 1 m left and 5 m down." and not tab.is_visible("Paused")
}

// The save, with these fields of her place changed.
fn with_place(save: Str, changes: Str) -> Text {
  var tree = json.Tree.read_json(save) else panic("it's JSON")
  fields = json.parse(changes) catch _ { panic("they're JSON") }
  for field in fields.root().as_object() else panic("they're an object") {
    value = json.Tree.read_json(field.value.json()) else panic("it's JSON")
    expect tree.put_at(["unfinished", "place", field.name], value)
  }

  tree.json()
}

test "a save that has her standing in an opening keeps its panes and time, and is the tab's own" {
  set_time_limit(2m)
  tab = reloaded_tab()
  save = tab.stored(:local, "panes") else panic("it was saved")
  tab.store(:local, "panes", with_place(save, each(`{"x":0,"y":0}`, `{"x":"NaN"}`)))
  tab.click("Carry on Chapel, 1 of 13 fitted")
  expect not tab.is_visible("Paused") and tally(tab) == ["1 of 13", "0", "0:21"]
  expect advice(tab) == "Opening 2 is 1 m left and 2 m down."
  tab.press("p")
  tab.click("Carry on")
  expect not tab.is_visible(role(:dialog))
}

test "leaving and carrying on plays out just as pausing does, in the air or hanging" {
  set_time_limit(2m)
  until_pause = each(400ms, 1500ms)
  var saves = List<Text?>()
  for leaves in [false, true] {
    tab = carry_on(save_of([4, 7]))
    hold(tab, ["down", "space"], 1s)
    wait(until_pause)
    tab.press("p")
    if leaves {
      tab.reload()
      tab.click("Carry on Chapel, {if until_pause < 1s { 11 } else { 10 }} of 13 fitted")
    }

    tab.click("Carry on")
    hold(tab, ["right"], 1s)
    tab.press("p")
    saves.push(tab.stored(:local, "panes"))
    tab.close()
  }

  expect saves[0] == saves[1]
}

// The wheel has its first six panes in, and she's high on the wall with the seventh.
fn wheel_job() -> Job {
  var job = half_done(Wall(:chapel, 1))
  for _ in 0..30 { _ = job.step(Controls { pay_out: 1 }) }
  job
}

fn unrecorded(job: Job) -> Unfinished { Unfinished.of(Run.unrecorded(job)) }

fn carried_on(text: Str) -> Job {
  found = read_save(text)?.unfinished else panic("the save wasn't read")
  found.job()
}

test "if her place can't be read or can't be so, she starts above the window with the same panes" {
  job = wheel_job()
  save = json.encode(Saved { unfinished: unrecorded(job) })

  // Opening 13 in the middle is empty, with stone at (0, 1.35). Opening 1 at (-3.1, -1.8) is
  // fitted.
  text = each(
    with_place(save, `{"x":-3.1,"y":-1.8}`),
    with_place(save, `{"x":0,"y":0}`),
    with_place(save, `{"x":-3.1,"y":-1.8,"stance":{"hanging":0}}`),
    with_place(save, `{"x":0,"y":0,"stance":{"hanging":11}}`),
    with_place(save, `{"x":0,"y":0,"stance":{"hanging":13}}`),
    with_place(save, `{"x":0,"y":1.35,"stance":{"hanging":12}}`),
    with_place(save, `{"x":5.3}`),
    with_place(save, `{"y":-5}`),
    with_place(save, `{"y":5.1}`),
    with_place(save, `{"y":1e300,"stance":{"flying":{"out":1,"speed":1}}}`),
    with_place(save, `{"stance":{"flying":{"out":1e300,"speed":1}}}`),
    with_place(save, `{"stance":{"flying":{"out":-1,"speed":1}}}`),
    with_place(save, `{"stance":{"flying":{"out":1,"speed":3}}}`),
    with_place(save, `{"stance":{"flying":{"out":1,"speed":-5}}}`),
    with_place(save, `{"swing":41}`),
    with_place(save, `{"reel":"Infinity"}`),
    with_place(save, `{"anchor":{"x":0,"y":0}}`),
    with_place(save, `{"anchor":{"x":0,"y":-9999}}`),
    with_place(save, `{"anchor":{"x":-259,"y":-692}}`),
    with_place(save, `{"steady_ticks":71}`),
    with_place(save, `{"steady_ticks":-1}`),
    with_place(save, `{"idle_ticks":1}`),
    with_place(save, `{"stance":"asleep"}`),
    with_place(save, `{"x":null}`),
    save.replace(`"swing"`, `"sway"`),
    save.replace(`"swing":`, `"swing":1e999,"was":`),
    save.replace(`"place":`, `"place":7,"was":`),
  )

  expect carried_on(text) == Job.resume(job.wall, job.workshop, job.tally)
}

test "a place that's been changed to another that could be so is used" {
  save = json.encode(Saved { unfinished: unrecorded(wheel_job()) })
  changes = each(
    `{"x":0,"y":1.35}`,
    `{"x":0,"y":0,"stance":{"hanging":12}}`,
    `{"x":0,"y":0,"stance":{"flying":{"out":1,"speed":1}}}`,
  )

  expect carried_on(with_place(save, changes)).climber.position.x == 0.0
}

test "whatever place a save holds, she stands only on stone, keeps every pane and can play on" (
  place: Place,
  across: i8,
  down: i8,
  moves: List<(Controls, u8)>,
) {
  set_time_limit(2m)
  before = wheel_job()

  // Hardly any drawn place is possible, so this also tries its stance on the wall.
  nearer = Place {
    ..before.place(),
    x: F64(across) / 20.0,
    y: F64(down) / 20.0,
    stance: place.stance,
  }

  saved_job = Unfinished { ..unrecorded(before), place: each(place, nearer) }
  var job = carried_on(json.encode(Saved { unfinished: saved_job }))
  expect job.workshop == before.workshop and job.tally == before.tally
  for (controls, ticks) in [(Controls {}, u8(0))] + moves {
    for _ in 0..ticks { _ = job.step(controls) }
    if job.climber.stance is :standing { expect job.wall.rose.is_stone(job.climber.position) }
    expect (Forecast.of(job)?.path.size else 0) < 240
  }
}

// A pause leaves the job as it is, so a save has to give back the very same one.
fn expect_same_job_from_save(job: Job) {
  text = json.encode(Saved { unfinished: unrecorded(job) })
  expect carried_on(text) == job
}

test "whenever she leaves, and however she was played, she carries on with the same job" (
  church: Church,
  seed: Seed,
  moves: List<(Controls, u8)>,
) {
  set_time_limit(2m)
  var job = half_done(Wall(church, seed))
  for (controls, ticks) in moves {
    for _ in 0..ticks { _ = job.step(controls) }
    if not job.is_done() { expect_same_job_from_save(job) }
  }
}

// Random play seldom fits a pane.
test "so she does at each tick of fitting a pane, cracking it and waiting for the next" {
  set_time_limit(2m)
  var job = Job(Wall(:chapel, 1))
  moves = [
    (Controls { pay_out: 1 }, 144),
    (Controls {}, 96),
    (Controls { kick: true, pay_out: 1 }, 24),
    (Controls {}, 120),
    (Controls { pay_out: -1 }, 120),
    (Controls { kick: true }, 240),
  ]

  for (controls, ticks) in moves {
    for _ in 0..ticks {
      _ = job.step(controls)
      expect_same_job_from_save(job)
    }
  }

  expect job.tally.cracks == 1 and job.workshop.list.last() == 0 and job.workshop.in_hand == 1
}

type Exit = reload | close | visit

fn leave(tab: BrowserTab, exit: Exit) -> BrowserTab {
  match exit {
    :reload => tab.reload()
    :visit => tab.visit("/?church=abbey&window=2")
    :close => {
      tab.close()
      return open_tab("/")
    }
  }

  tab
}

test "however the page is left, it saves just what a pause would have" {
  set_time_limit(2m)
  exit = each(Exit.all)
  var saves = List<Text?>()
  for pauses_first in [true, false] {
    tab = carry_on(save_of([4, 7]))
    hold(tab, ["down", "space"], 500ms)
    if pauses_first { tab.press("p") }
    next = leave(tab, exit)
    saves.push(next.stored(:local, "panes"))
    next.close()
  }

  expect saves[0] != save_of([4, 7]) and saves[1] == saves[0]
}

test "reloading a paused tab leaves alone the job that another has saved since" {
  set_time_limit(2m)
  tab = overtaken_tab()
  tab.reload()
  expect tab.is_visible("Carry on Chapel, 11 of 13 fitted")
}

test "however a game is left, another tab's job stays, even one that it hasn't heard of" {
  set_time_limit(2m)
  tab = carry_on(save_of([0, 1, 5]))
  tab.store(:local, "panes", save_of([0, 5]), is_heard: each(true, false))
  expect leave(tab, each(Exit.all)).stored(:local, "panes") == save_of([0, 5])
}

test "leaving doesn't save a job in which nothing has happened to a pane" {
  set_time_limit(2m)
  tab = start_game()
  hold(tab, ["space"], 300ms)
  expect leave(tab, each(Exit.all)).stored(:local, "panes") is none
}

fn saved_text(played: Run) -> Text { json.encode(Saved { unfinished: Unfinished.of(played) }) }

fn run_from(text: Str) -> Run {
  found = read_save(text)?.unfinished else panic("the save wasn't read")
  found.run()
}

test "the clean run is recorded whole, however often it's left and carried on" {
  set_time_limit(2m)
  whole = clean_run(Wall(:chapel, 1))
  var played = Run(Wall(:chapel, 1))
  for tick, controls in whole.recording else panic("it was recorded") {
    if tick % 60 == 0 { played = run_from(saved_text(played)) }
    _ = played.step(controls)
  }

  expect played == whole
}

test "however she was played, she carries on with the same job and recording" (
  church: Church,
  seed: Seed,
  moves: List<(Controls, u8)>,
) {
  set_time_limit(2m)
  var played = Run(Wall(church, seed))
  for (controls, ticks) in moves {
    for _ in 0..ticks { _ = played.step(controls) }
  }

  expect run_from(saved_text(played)) == played
}

// She has bounded down from the top, and is in the air.
fn recorded_leap() -> Run {
  var played = Run(Wall(:chapel, 1))
  for _ in 0..100 { _ = played.step(Controls { kick: true, pay_out: 1 }) }
  played
}

test "a recording that's missing or can't be read is dropped alone" {
  played = recorded_leap()
  damage = each(`"was":`, `"recording":7,"was":`, `"recording":"","was":`)
  text = saved_text(played).replace(`"recording":`, damage)
  expect run_from(text) == Run.unrecorded(played.job)
}

test "a run whose place is ignored or has been changed isn't recorded" {
  changes = each(`{"swing":41}`, `{"x":null}`, `{"x":0,"y":1.35}`)
  text = with_place(saved_text(recorded_leap()), changes)
  expect run_from(text) == Run.unrecorded(carried_on(text))
}

test "the page saves the recording with the job, and goes on with it after a reload" {
  set_time_limit(2m)
  tab = start_game()
  fit_pane_below(tab)
  hold(tab, ["up", "space"], 300ms)
  tab.reload()
  tab.click("Carry on Chapel, 1 of 13 fitted")
  tab.click("Carry on")
  hold(tab, ["right"], 1s)
  tab.press("p")
  played = run_from(tab.stored(:local, "panes") else panic("it was saved"))
  expect played.recording?.size == played.job.tally.ticks
  expect played.recording?.last() == Controls { run: 1 }
}
