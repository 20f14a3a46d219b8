// The pause box, and the question that it asks if another tab's job is in the way.
import widgets/dialog
import ./panel
import ./race
import ./saves
import ./session
import ./words

pub action resume() {
  skip if running

  if saves.from_another_tab is some(job) and not session.job.is_done() {
    detail = "It will take the place of the job that another tab has saved "
      + "({words.progress(job.church, job.workshop)}). To keep that one, cancel and leave the rope."
    is_agreed = await dialog.confirm(
      "Carry on with this window?",
      detail: detail,
      accept: "Replace it",
      is_destructive: true,
    )
    if not is_agreed { return }
    saves.give_up(job)

    // A pane may have gone in that couldn't be saved until now.
    _ = saves.keep(session.current)
  }

  session.resume()
}

// Whether the question about another tab's job is showing, in place of the pause screen.
pub live is_asking = resume.running

pub view Paused() {
  live wall = session.job.wall

  // It makes way for the question, since a browser may give one Escape to two stacked dialogs.
  if @is_asking { return }
  <dialog.Dialog class="dark paused" aria-label="Paused" on.close={resume()}>
    <div class="menu">
      <div class="heading">
        <h1>"Paused"</h1>
        <label>
          <input
            type="checkbox"
            role="switch"
            checked={race.is_shown}
            on.change={race.show(checked)}
          />
          "Show the rival"
        </label>
      </div>
      <p class="help">
        "Stand still on the stone beside the glowing opening, and she'll fit its pane."
      </p>
      <panel.Keys is_paused/>
      <p class="touch-keys">
        "Push the stick sideways to run, and up or down to work the rope. "
        "Hold Kick to swing farther."
      </p>
      <p class="help">
        "While she's in the air, a ring shows where she'll come down if you let go."
      </p>
      <ul class="rings">
        <li><span class="ring on-stone">"●"</span>"Stone. She'll land safely."</li>
        <li><span class="ring in-gap"></span>"An empty opening. She'll hang there."</li>
        <li>
          <span class="ring cracking">"✕"</span>
          "A fitted pane, or too hard a fall. Glass will crack."
        </li>
      </ul>
      <div class="actions">
        <button class="primary" autofocus on.click={resume()}>"Carry on"</button>
        <button data-ignores-space on.click={session.start_again()}>"Start again"</button>
        <button class="leave" on.click={session.choose(@wall.church, @wall.seed)}>
          "Leave the rope"
        </button>
      </div>
    </div>
  </dialog.Dialog>
}
