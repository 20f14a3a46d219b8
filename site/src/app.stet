import widgets/dialog
import widgets/tooltips
import ./history
import ./keyboard
import ./menus
import ./notice
import ./panel
import ./pause
import ./rules/job { Job }
import ./saves
import ./session
import ./speaker { Speaker, WebAudio }
import ./stage
import ./thumbs
import ./tools

with Speaker = WebAudio {}

// Only the player can give up a saved job, by agreeing to it or by starting again.
claim before saves.give_up(_) { dialog.confirm returned true }
claim never uses saves.wipe except [session.start_again]

// Unless a job is carried on from a save, it's just a new one, and is recorded from its start.
claim before session.play(next) {
  saves.take_up called or (identical(next.job, Job(next.job.wall)) and next.recording is not none)
}

// Nothing but the news of a tick, such as the last pane going in, adds to the logbook.
claim never uses history.enter except [session.announce]

view Page() {
  <main
    class="game dark phase-{session.phase.name}"
    on.keydown={keyboard.press(event)}
    on.keyup={keyboard.release(event)}
  >
    <stage.Outside/>
    <stage.Inside/>
    match session.phase {
      :title => <menus.Title/>
      :playing | :paused => {
        <panel.Advice/>
        <panel.Progress/>
      }
      :finished => <menus.Finished/>
    }
    <tools.Tools/>
    if session.phase is :playing | :paused { <thumbs.Pad/> }
    if session.phase == :paused { <pause.Paused/> }
    <dialog.ConfirmDialog/>
    <notice.Board is_playing={session.phase == :playing}/>
    <tooltips.Tooltips/>
  </main>
}
