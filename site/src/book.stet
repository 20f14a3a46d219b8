// The logbook, as a list of windows to choose from.
import browser
import icons { Icon }
import widgets/dialog
import widgets/list_keys
import ./art/glass
import ./history
import ./rules/logbook { Entry }
import ./rules/rose { Church, Seed }
import ./rules/wall { Wall }
import ./seals
import ./session
import ./words

var frame_of_last_picture = -1.0

pub view Book(on.close) {
  // With `autofocus`, the first row would take the focus each time that it was scrolled back to.
  task focus_first {
    if history.book.entries.first() is some(entry) { focus_row(entry) }
  }

  <dialog.Dialog class="dark book" aria-label="Logbook" on.close={on.close()}>
    <header>
      <h1>"Logbook"</h1>
      <p>{history.book.entries.size.with_noun("window", "windows")}</p>
      <button class="icon" aria-label="Close" on.click={on.close()}><Icon name={icons.x}/></button>
    </header>
    if history.is_unavailable {
      <p>"The browser wouldn't let the logbook be read."</p>
    } else if history.book.entries.is_empty() and not history.is_loading {
      <p>"Finish a window, and it will be here with its seal and your quickest time."</p>
    }
    <ol id="entries">
      for position, entry in history.book.entries key key_of(entry) row_height 72 {
        <li>
          <button
            id={id_of(entry)}
            class="entry"
            on.keydown={move_focus(event, position)}
            on.click={
              session.choose(entry.church, entry.seed)
              on.close()
            }
          >
            <canvas
              width="128"
              height="128"
              aria-hidden="true"
              on.mount={await keep_painted(element, entry.church, entry.seed)}
            ></canvas>
            <span>
              <strong>"{entry.church.label} no. {entry.seed}"</strong> " "
              <small>{words.seal_and_time(entry)}</small>
              if entry.rival is some(rival) {
                " " <small class="rival">"Rival {words.clock(rival.ticks)}"</small>
              }
            </span>
            <seals.Emblem seal={entry.seal}/>
          </button>
        </li>
      }
    </ol>
  </dialog.Dialog>
}

fn key_of(entry: Entry) -> Int { entry.seed * Church.all.size + Int(entry.church) }
fn id_of(entry: Entry) -> HtmlName { "entry-{entry.church.name}-{entry.seed}" }

fn move_focus(key: KeyEvent, from: Size) {
  move = list_keys.move_for(key.key, :column) else return
  key.prevent_default()
  entries = history.book.entries
  to = list_keys.item_after(move, from, entries.size, :stop, _ => true) else return
  focus_row(entries[to])
}

// A row that's far off has to be drawn before it can have the focus.
action focus_row(entry: Entry) {
  restart if running

  id = id_of(entry)
  Window.reveal_row("entries", "{key_of(entry)}")
  while document.get_element_by_id(id) is none { _ = await Window.next_frame() }
  Window.focus(id)
}

// Each picture has a frame to itself, so that opening the list or scrolling it never stalls.
fn keep_painted(canvas: HTMLCanvasElement, church: Church, seed: Seed) {
  pen = canvas.get_context("2d") else return
  loop {
    var frame = await Window.next_frame()
    while frame == @frame_of_last_picture { frame = await Window.next_frame() }
    @frame_of_last_picture = frame
    glass.paint_miniature(pen, Wall(church, seed))

    // When the browser resets its graphics, it gives the canvas back blank.
    _ = await canvas.next_contextrestored()
  }
}
