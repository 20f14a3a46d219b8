# Swinging the Panes Home

This is a game in a web page. The restored panes of a rose window are back from the workshop, and one
rope worker has to return them all. You swing her across the window to each numbered opening, and land
only on stone. A second picture shows the church from inside, where her shadow crosses a floor that
slowly fills with color.

## How to run it

The game is written in Stet. The first command serves it at http://127.0.0.1:8080.

    stet run --watch
    stet test            # The page tests need Chromium.
    stet test --scripts  # The scripts in test/ need Python 3 too.
    stet prove

## How to play

Bring her to the glowing opening and let her stand still on the stone beside it, and she fits its pane.
The crew then lowers the next one. A line of advice under the window says what to do next. Try it:

1. Open http://127.0.0.1:8080/?church=chapel&window=1, and choose "Take the rope". The advice is "Kick
   off and pay out rope, to bound down to opening 1."
2. Hold ↓ until it says "Hold still, and she'll fit it.", and let go.
3. Two seconds later, the panel has 1 of 13 and no cracks, and pane 2 is in her hands.
4. Press P to pause, wait a second, and click on the rose. The pause box goes, and the clock runs on.

| Keys | On a touch screen | What happens |
|-|-|-|
| ← → or A D | The stick, sideways | She runs along the wall, or steers in the air. |
| ↑ ↓ or W S | The stick, up and down | She hauls in or pays out rope. |
| Space | Kick | She kicks off. Hold it to stay out longer. |
| P or Escape | Pause | The game pauses. Either key carries on, as does a click or tap outside the box. |
| R | "Start again" | In a pause, the window starts again. |
| M | Sound | The sound goes off or on. |

Picking her way along the tracery is safe but slow. The crew moves her rope to the anchor for each pane,
so a kick often swings her most of the way there. While she's in the air, a ring shows where she'll come
down if you let go of everything:

- **Green** is stone. She can stretch a foot up to 0.28 m to find some as she lands.
- **White** is an empty opening. She hangs there until the rope brings her to stone.
- **Red** is a crack, and time slows just before it. Landing on a fitted pane cracks that pane, and
  dropping fast into an empty opening cracks the one in her hands. Either goes back to the workshop.

A quick finish earns a seal, and the next time you play that window, you race your best run.

## The rules

A job is one go at a window, and its tally is its time, kicks and cracks. The game moves in ticks of
1/120 s. The rules under **Proved** hold for every window, whatever the player presses, and their claims
are in the files named, in site/src. The others are only tested, but for a few that the
next section names.

### Windows and panes

**Proved** in rules/job.stet, workshop.stet, climber.stet, rig.stet, wall.stet and forecast.stet:

- Every pane is in exactly one place: on the workshop list, in her hands or in the window. A pane that
  cracks goes to the end of the list.
- A pane goes only into the opening with its number, and only while she stands within 0.6 m of it, moving
  at no more than 0.35 m/s. Once she has stayed like that for 72 ticks in a row, it does go in, and no sooner.
- The pane in her hands stays there until it's fitted or cracked. It cracks just when she drops into an
  empty opening at more than 4 m/s.
- With empty hands, she gets the first pane on the list after standing for at most 0.7 s, and only while
  she's standing.
- Only a kick takes her off her feet, and nothing cracks while she's on them.
- Whenever she stands, she stands on stone, at least 0.07 m from every opening. Whenever she hangs in an
  opening, it has no pane in it.
- A fitted pane comes out only when she's left hanging in its opening, and a finished window stays finished.
- Each corner of every opening's outline, to the nearest centimeter, is within the swing of its anchor's
  rope, which is three across for every four down, or about 37° to either side. The rope is long enough
  for all of that swing. While she carries a pane, her rope is on that anchor.
- The clock counts every tick until the last pane is in, and the tally counts each crack once.
- A landing place is worked out for the ring whenever she's in the air, and at no other time.

**Only tested:**

- A window has 13, 25 or 37 panes, with a bar of stone between them. Its size and number fix its tracery,
  glass and numbering for good. The address names both, so a link gives a friend the same window.
- The title's number can be typed, and is taken on Enter or on leaving the field. Anything but a whole
  number from 1 to 999999 is refused, and the window stays. "Another", or an address with no such
  number, draws one from 1 to 9999. An address with no known size gives a chapel.
- A new job has an empty window, pane 1 and a tally of nothing. She stands under her anchor, or a meter to
  one side in the few windows, such as chapel no. 30, where she could reach opening 1 from there.
- The ring's forecast comes true, and she can really get everywhere. A pilot that has only the player's
  controls finishes without a crack. It also plays behind the title, where it saves and earns nothing.

### The advice

**Proved** in words.stet:

- It says "next pane" only when one is waiting. It says that the crew is lowering it just when she stands
  waiting for it, and that it comes down once she's on her feet just when she's in the air and waiting.
  It says that the window is whole just when every pane is in.
- When it says left, right, up or down with a distance, the middle of the opening for her pane lies that
  way. From her fourth kick on, if she has a pane and is neither hanging nor within reach, it gives that
  opening's number and each distance of half a meter or more, to the nearest meter.
- It says to hold still just when she stands within 0.6 m of the opening for her pane.
- The lesson on kicking sends her down to an opening only when its middle is below her.

**Only tested:** A new job starts with that lesson. Until her first kick, it takes the place of the
directions to opening 1 while they would include "down". A lesson on the ring shows in her first three kicks.

### Saving and carrying on

The browser keeps one unfinished job, and your best time for each size. A tab's own job is the one that it
last saved or carried on from, or that the player agreed to replace.

**Proved** in saves.stet, session.stet, app.stet and rules/job.stet:

- Pausing asks for a save. Every pane that goes in or cracks is reported to the page, and that report asks
  for a save too.
- Saving and finishing never replace or remove another tab's job. If none is in the way, saving stores
  this tab's job. Agreeing to replace a job takes a yes to a question.
- When a finish is saved, that size's best time becomes the quicker of the old and the new. The other
  sizes' times stay, and so does a saved job for another window.
- Carrying on gives the saved size, window number, tally and fitted panes, and keeps the order of the list.
  Whatever the save holds, she's either at the saved place or standing above the window, and the rules on
  stone and on panes hold.
- A job's window, panes, tally and her place are enough to bring back that very job, as long as she's on
  the wall and within the limits on speed and distance below.

**Only tested:**

- A job is first saved when a pane goes in or cracks. From then on, reloading, closing the tab or going to
  another page saves it as a pause does. If another tab's job is in the way, the game pauses, and asks
  before it goes on and takes that one's place.
- Carrying on from a save is the same as carrying on from a pause. If she was in the air or hanging, the
  job comes back paused.
- A save is checked as it's read, and a part that can't be read is dropped alone. A job is ignored if it has
  lost or doubled a pane, or has a count in its tally that's over 2^52. She starts above the window, with
  the same panes and tally, if the save has no place for her that can be read, or if:
  - she's standing off the stone, or hanging anywhere but in the empty opening that it names;
  - she's off the wall, over 1.5 m out from it, crossing it at over 40 m/s, leaving it faster than a kick,
    or coming back at over 4.5 m/s;
  - her rope isn't on one of the window's anchors, or isn't on the one for the pane in her hands;
  - she's partway through a fitting or a wait that she couldn't be.

### Starting again

**Proved** in saves.stet, session.stet and app.stet:

- Only starting again asks to wipe the saved job. A wipe removes this tab's own job, and leaves another
  tab's job and the best times alone.
- Unless it's carried on from a save, a job in a given window always begins the same way, and is recorded
  from its start.

**Only tested:**

- "Start again" wipes the job and begins a new one in the same window, at once and with no question. The
  shards and the crack notice go, and the rival starts again too, hidden if she was.
- The logbook and the rivals' runs stay, so a finish counts even if you start again before it's shown.
- On any screen that the game fits, "Start again" is more than 16 px from where the title's "Carry on" was,
  which is as far as Chromium moves a tap. So a second press there never starts again, though it may find
  "Leave the rope", which keeps the job. "Replace it", in the question about another tab's job, is as far
  from the pause box's "Carry on".

### Seals, the logbook and the rival

Each finish earns a seal and goes in the logbook, which opens from the title. In a window that's been
finished before, a pale worker, the rival, repeats its quickest recorded run.

| Size | Gold, with no crack | Silver, cracks or not | Bronze |
|-|-|-|-|
| Chapel | by 0:40 | by 1:10 | any other finish |
| Abbey | by 1:20 | by 2:20 | any other finish |
| Cathedral | by 2:10 | by 3:40 | any other finish |

**Proved** in app.stet, and in rules/seal.stet, logbook.stet, run.stet and rival.stet:

- A tally's seal is the one in the table, by the clock's whole seconds. More time or more cracks never
  gives a better one.
- Only a report from the game can add a finish to the logbook, which has one entry for each window that
  it's given a finish for. A new finish loses no entry and makes none worse. It puts its window first,
  with the better seal and the quicker time, and the others keep their order.
- The logbook names a run as its window's rival just when it has a recording and is quicker, by a tick or
  more, than any rival that the window had. An entry loses its rival when it drops to 21st place, and the
  first 20 keep theirs.
- Being recorded changes nothing in a job. Playing a job's recording from the start gives that very job.
  The recording is kept until the clock passes ten minutes, and no longer.
- Carrying on with a job's own recording keeps that recording. A wrong one can't change the job.
- A rival's recording finishes her window. When she's moved on to a later time, she's just where that
  recording leads by then, unless it has ended.

**Only tested:**

- While she works, the panel shows the best seal that's still open.
- No saved entry is lost, however many tabs are open. Choosing one puts its window on the title. A best
  time that was saved without a finish makes no entry.
- The rival goes by the job's clock, changes nothing in the game, and is gone when her run ends. She's
  silent, casts no shadow, and never covers the player, the ring or a number. A switch in the pause box
  hides her. A rival that has been lost doesn't come back.
- A run that was left and carried on is recorded whole, unless it can't be repeated exactly, as when its
  save had no recording or its place was ignored. A run with no recording still counts for its seal and
  time, and any earlier rival stays.
- Each finish and each recording is a record of its own in IndexedDB, so one that can't be read is dropped
  alone. A finish takes under 100 bytes, and is never changed or removed. A recording has a checksum, and
  is played through before it's used. A job's has to lead to her saved place, and a rival's has to finish
  the window on its last tick.

### Controls and screens

These are all **only tested:**

- W, A, S and D go by their places on the keyboard, and P, R and M by their Latin letters. Opposite keys
  cancel, and a finger on the stick overrules them all.
- M works on every screen, except while a number is being typed. R works only in the pause box, and Ctrl+R
  and Cmd+R stay the browser's. A held key pauses, mutes or presses a button just once.
- If the workshop list doesn't fit, Tab goes to it, and Page Up and Page Down scroll it. Those two keys,
  the arrows, Home and End move through the logbook.
- A spare finger can tap Pause or Sound, whatever else is held, and a thumb that was down as the game paused
  presses nothing when it lifts.
- The game fits any screen from 320 by 520 upright or 640 by 300 sideways. Every menu fits the smallest,
  and the pause box's buttons never need scrolling.
- On those screens, nothing lies over an opening while she works. The rose gives up at most a quarter of its
  width to make room for the stick and the advice, and stays put as the advice changes or a notice appears.
- At 1280 by 800, the crack notice and the pause box are clear of both windows. On an upright phone, that
  notice leaves the pane in hand and the seal in view.
- With a mouse, touch or both, the stick, Kick, Pause and Sound are wholly on the screen and clear of one
  another. With both, the panel's list of keys gives way on a screen that's up to 448 px high.
- If the browser resets its graphics, the pictures are painted again as soon as it has recovered. The job
  and its recording are untouched.

## Where the proofs and tests stop

The claims give their distances, speeds and times as numbers, so changing a constant breaks its proof.
What feeds the proved rules, and what uses their answers, is only tested:

- **Geometry.** Her speed, how far she is from an opening and which one she's in are only tested. Stone
  and distances are compared with a plain model, and the designs of 192 windows are pinned to the millimeter.
- **The page.** The rules are proved a tick at a time. That the page runs 120 ticks a second, acts on what
  they report and shows their results is only tested, as by a whole run that's played by the keys. The
  claims in session.stet and app.stet rest on Stet's experimental model of a page.
- **Saving.** What a change does to the save is proved. It's only tested that the right job or best time is
  handed over, reaches the browser and reads back exactly, which job is a tab's own, and that play stays
  within the limits on speed and distance.
- **The logbook and the rival.** What adding one finish does is proved. It's only tested that each finish
  is stored with its seal and its own recording and is added in order, and that a rival's recording is
  kept, reads back exactly, is accepted and is painted where she is.
- **Panics.** A claim says nothing of a call that panics. A window whose outlines were more than 9 m from
  its middle would panic rather than be rigged. That a new job starts her on stone, within her rope's
  swing and out of reach of opening 1 is checked on every call. All 2,999,997 windows passed when they were
  tried once by hand, and the tests try 1,200 and some random ones.

The layout is measured at about 50 sizes of screen, and the controls at 154. The scripts in test/ stage
what a page test can't: a reset of the graphics, other keyboard layouts, and a mouse together with touch.

The tests check what the speaker is asked to play and to hush, but not what then comes out. Nothing checks
the size of a stored finish. Nor is a held Enter checked, since Stet's pages drop its repeats even without
`is_unwanted_repeat` in keyboard.stet. How the seals, the rival and a dialog's Dismiss button look was only
checked by eye.

## Known limits

- Stet's pages are experimental. The game has been tried only in Chromium, with emulated keyboards and touch
  screens and a software GPU. After a reset, that GPU takes over a second to show the repainted pictures.
- A key that moves her never also starts again, pauses or mutes. So Space doesn't press "Start again", Pause
  or Sound, though Enter does. On Colemak, the key in S's place types R, and only pays out rope.
- On a layout with no Latin letters, such as Russian, P, R and M do nothing. The buttons still work.
- The menus take a tap only from a finger that's alone on the screen.
- On a narrow, tall phone, such as 360 by 740 or 360 by 800, a slow second tap on Pause's lower left corner
  can start again.
- On the smallest phones, the notice of a failed save covers the panel or some pause buttons until it's
  dismissed.
- On a sideways phone, the crack notice covers the pane in hand. On any screen, it can follow the player
  through the title into a new job.
- Reloading a game that's already paused doesn't save it again, so it's lost if another tab has wiped the save.
- A finish that finds the storage full is saved only with that tab's next finish, and is lost if the tab is
  reloaded or closed first.
- A browser that's killed may lose up to about a minute of its latest jobs and best times.
- Saves aren't signed. One that's edited to another possible place, or to another tally, is believed and can
  earn a seal and a best time, though its run is no longer recorded.

## The code

- site/src/rules has the game, with no vars or views. job.stet ties it together.
- site/src/art designs the glass and paints both pictures.
- site/src has the page, which app.stet puts together. session.stet runs the loop, and stage.stet keeps the
  canvases painted. keyboard.stet and thumbs.stet tell input.stet what's held. saves.stet stores the job,
  history.stet stores the finishes, book.stet lists them, and race.stet keeps the rival up to time.
- site/style.css lays out the page, and each part's own styles are beside it, as pause.css is beside pause.stet.
- A file's tests are beside it too, and those that span several files are named for their subject, as
  two_tabs.tests is. They share helpers.tests, sample_saves.tests and screens.tests.
- test has the scripts. They play through game.py, which drives the browser through chromium.py.

The page uses Stet's look, icons, dialogs, toasts, tooltips, list keys and shortcuts. The shortcuts widget
handles pause, starting again and sound, but not movement or the help sheet, since it knows of presses and
not of keys that are held. The logbook is a long list and not extra/data_table, since each entry is one
button in a fixed order, with no columns to sort, filter or select.
