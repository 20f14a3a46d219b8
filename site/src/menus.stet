// The menus before and after a job.
import browser
import icons { Icon }
import widgets/dialog
import ./book
import ./history
import ./rules/rose { Church, Seed }
import ./rules/run { Run }
import ./rules/seal { Seal }
import ./saves
import ./seals
import ./session
import ./words

live church = session.job.wall.church
live seed = session.job.wall.seed

action start() {
  skip if running

  if saves.unfinished is some(job) {
    detail = "It will take the place of the one that you left ({words.progress(job.church, job.workshop)})."
    if not await dialog.confirm("Start a new window?", detail: detail, accept: "Start") { return }
    saves.give_up(job)
  }

  session.play(Run(session.job.wall))
}

pub view Title() {
  live has_job_or_time =
    saves.unfinished is not none or Church.all.any(size => saves.best_ticks(size) is not none)
  var is_book_open = false

  <section class="panel menu" class.has-job-or-time={@has_job_or_time}>
    <h1>"Swinging the Panes Home"</h1>
    <p class="blurb">
      "The glass is back from the workshop. Swing each numbered pane to its opening, "
      "and land only on stone."
    </p>
    <Sizes/>
    <WindowChoice on.open_book={@is_book_open = true}/>
    <StartButtons/>
  </section>
  if @is_book_open { <book.Book on.close={@is_book_open = false}/> }
}

view Sizes() {
  <div class="churches" role="group" aria-label="Size of window">
    for choice in Church.all {
      <button aria-pressed={choice == @church} on.click={session.choose(choice, @seed)}>
        {choice.label} " " <small>"{choice.panes} panes"</small>
        if saves.best_ticks(choice) is some(ticks) {
          " " <small>"Best {words.clock(ticks)}"</small>
        }
      </button>
    }
  </div>
  <p class="targets">
    <span><seals.Emblem seal={:gold}/>"{words.target(@church, :gold)}, no crack"</span>
    <span><seals.Emblem seal={:silver}/>{words.target(@church, :silver)}</span>
  </p>
}

// The window's number, and what the logbook says of it. A refusal takes the place of that until
// another window is chosen or the logbook is opened.
view WindowChoice(on.open_book) {
  var is_refused = false

  fn choose(number: Seed?) {
    @is_refused = number is none
    if number is some(chosen) { session.choose(@church, chosen) }
  }

  task forget_refusal {
    restart on @church, @seed

    @is_refused = false
  }

  <div class="seed">
    <NumberField on.number={choose(value)}/>
    <button class="ghost small" on.click={session.choose(@church, session.any_seed())}>
      <Icon name={icons.dices}/>"Another"
    </button>
  </div>
  <div class="logbook-line">
    if @is_refused {
      <p class="refusal" role="alert">"Type a whole number from 1 to 999999."</p>
    } else {
      <BestSoFar/>
    }
    <button
      class="small"
      on.click={
        @is_refused = false
        on.open_book()
      }
    >
      <Icon name={icons.book_open}/>"Logbook"
    </button>
  </div>
}

// It sends none if what was typed isn't a window's number.
view NumberField(on.number: Seed?) {
  var typed: Text? = none

  // Either way, the field goes back to naming the window that's shown.
  fn take_number() { on.number(words.read_seed(@typed.take() else return)) }

  <form
    on.submit={
      take_number()
      select_number()
    }
  >
    <label>
      "Window no."
      <input
        id="number"
        inputmode="numeric"
        enterkeyhint="go"
        autocomplete="off"
        value={@typed else "{@seed}"}
        on.focus={select_number()}
        on.input={@typed = value}
        on.blur={take_number()}
      />
    </label>
  </form>
}

// So that typing replaces the number, and doesn't add to it.
action select_number() {
  restart if running

  await next_draw()
  document.query_selector("#number:focus")?.as<HTMLInputElement>()?.select()
}

view BestSoFar() {
  if history.book.entry(@church, @seed) is some(entry) {
    <p class="earned"><seals.Emblem seal={entry.seal}/>"Your best: {words.seal_and_time(entry)}"</p>
  } else {
    <p class="unlogged">
      if not (history.is_loading or history.is_unavailable) { "Not in your logbook yet" }
    </p>
  }
}

view StartButtons() {
  <div class="actions" class.has-job={saves.unfinished is not none}>
    if saves.unfinished is some(job) {
      <button class="primary carry-on" autofocus on.click={session.play(saves.take_up(job))}>
        "Carry on " <small>{words.progress(job.church, job.workshop)}</small>
      </button>
      <button on.click={start()}>"Start this one"</button>
    } else {
      <button class="primary" autofocus on.click={start()}>"Take the rope"</button>
    }
  </div>
}

pub view Finished() {
  live tally = session.job.tally
  live seal = Seal.of(@church, @tally)

  <section class="panel menu">
    // The heading takes the focus, so that a stray kick doesn't press a button.
    <h1 tabindex="-1" autofocus>"Every pane is home"</h1>
    <div class="award">
      <seals.Emblem seal={@seal} has_ribbons/>
      <div>
        <h2>"{@seal.label} seal"</h2>
        <p>{words.next_seal(@church, @seal)}</p>
      </div>
    </div>
    <p class="result">{words.summary(session.job.wall, @tally)}</p>
    if saves.best_ticks(@church) is some(best) {
      <p class="best">{words.against_best(@church, @tally.ticks, best)}</p>
    }
    <div class="actions">
      <button class="primary" on.click={session.choose(@church, session.any_seed())}>
        "Next window"
      </button>
      <button on.click={start()}>"This one again"</button>
    </div>
  </section>
}
