# Swinging the Panes Home

A game in a web page. The restored panes of a rose window are back from the workshop, and one rope
worker has to return them all. Swing her across the window to each numbered opening, and land only
on stone. A second picture shows the church from inside, where her shadow crosses a floor that
slowly fills with color.

It's written in Stet, whose pages are experimental. It has been tried only in Chromium.

    stet run --watch    # serves it at http://127.0.0.1:8080
    stet test           # the page tests need Chromium
    stet test --scripts # and the scripts in test/ need Python 3 too
    stet prove

## How to play

| Keys | On a touch screen | She |
|-|-|-|
| ← → or A D | The stick, sideways | runs along the wall, or steers in the air |
| ↑ ↓ or W S | The stick, up and down | hauls in or pays out rope |
| Space | Kick | kicks off. Hold it to stay out longer |

P or Escape pauses and carries on. A click or tap outside the pause box carries on too. M turns the
sound on and off on every screen, except while a number is being typed. If the workshop list doesn't
fit, Tab goes to it, and Page Up and Page Down scroll it.

A spare finger can tap Pause or Sound, whatever else is held, and a thumb that was down as the game paused
presses nothing when it lifts. The menus' buttons take a tap only from a finger that's alone on the screen.

W, A, S and D go by their places on the keyboard, and the shortcuts P, R and M by their Latin letters.
That brings two limits, and either way the buttons still work:

- A key that moves her never also starts again, pauses or mutes. On Colemak, the key in S's place types
  R, so it only pays out rope. Nor does Space press "Start again", Pause or Sound when one has the
  focus. Enter does.
- On a layout with no Latin letters, such as Russian, P, R and M do nothing.

Stand still on the stone beside the glowing opening, and she fits its pane. The crew then lowers the
next one and moves her rope to the anchor for it, so a kick often swings her most of the way there.

Picking her way along the tracery is safe but slow. While she's in the air, a ring shows where she'll
come down if you let go of everything:

- **Green** is stone. She can stretch a foot up to 0.28 m to find some.
- **White** is an empty opening. She hangs there until the rope brings her to stone.
- **Red** is a crack, and time slows just before it. Landing on a fitted pane cracks that pane, and
  dropping fast into an empty opening cracks the one in her hands.

A line of advice under the window says what to do next. While her hands are empty, it says that the
crew is lowering the next pane if she's standing, and that the pane waits for her to land if she's in
the air. Once every pane is in, it says that the window is whole.

Its directions lead to the middle of the opening, to the nearest meter. Until her first kick, a lesson
on kicking takes the place of the directions to opening 1, but only while they would include "down".
A new job starts with that lesson. She stands under her anchor, or a meter to one side in the few
windows, such as chapel no. 30, where she could reach opening 1 from there.

On any screen from 320 by 520 upright or 640 by 300 sideways, nothing lies over an opening while she
works. The picture makes room for the stick and the advice, and notices go beside it or below it.
With a mouse, touch or both, the stick, Kick, Pause and Sound are wholly on the screen and clear of one
another. With both, the panel's list of keys gives way on a screen that's up to 448 px high.

A window has 13, 25 or 37 panes, and its tracery, glass and numbering come from its seed. The address
names both, so a link gives a friend the same window. The browser keeps one unfinished job, and your
best time for each size. A job is saved when a pane goes in or cracks, and from then on when you
pause, reload, close the tab or go to another page. If another tab has saved a job in the meantime,
that one stays, and a paused game asks before it goes on and takes its place. Reloading a game that's
already paused doesn't save it again.

Carrying on from a save is the same as carrying on from a pause. If she was in the air or hanging, the
job comes back paused. If the save has no place for her, or one that can't be read or can't be so, she
starts above the window with the same panes and tally.

If the browser resets its graphics, the pictures are painted again as soon as it has recovered, on any
screen. The job and its recording are untouched.

A browser that's killed may lose up to about a minute of its latest jobs and best times. A finish that
finds the storage full is saved only with that tab's next finish, and is lost if the tab is reloaded or
closed first.

### Starting again

"Start again" on the pause screen begins a new job in the same window, at once and with no question.
R presses it, and does nothing anywhere else. Ctrl+R and Cmd+R stay the browser's. The job is like any
other new one, the crack notice goes, and the rival starts again too, hidden if she was. The logbook,
the rivals' runs and the best times stay as they are, so a finish counts even if you start again before
it's shown.

The saved job is wiped at that moment, even if it's an earlier one that you agreed to replace. But a job
that another tab has saved in the meantime stays, and the new job asks before it takes that one's place.

On any screen that the game fits, "Start again" is more than 16 px from where the title's "Carry on" was,
which is as far as Chromium moves a tap to find a button. So a second press there never starts again,
however late it comes. It may find "Leave the rope", which keeps the job. "Replace it", in the question
about another tab's job, is as far from the pause box's "Carry on".

### Seals

Each finish earns a seal, by the clock's whole seconds as shown. While she works, the panel shows the
best one that's still open.

| Size | Gold, with no crack | Silver, cracks or not | Bronze |
|-|-|-|-|
| Chapel | by 0:40 | by 1:10 | any other finish |
| Abbey | by 1:20 | by 2:20 | any other finish |
| Cathedral | by 2:10 | by 3:40 | any other finish |

### The logbook

It opens from the title, and has one entry for each finished window, latest finish first. An entry has
the window's best seal and quickest time, which may come from different runs. They never get worse,
and no saved entry is lost, however many tabs are open. Choosing one puts its window on the title. The
title's pilot earns nothing, and the best times from before there was a logbook make no entries. The
arrow keys, Page Up, Page Down, Home and End move through the list.

The title's window number can be typed, and is taken on Enter or on leaving the field. Anything but a
whole number from 1 to 999999 is refused, and the window stays.

### The rival

In a window that's been finished before, a pale worker repeats its quickest recorded run. She goes by
the job's clock, changes nothing in the game, and is gone when her run ends. A switch on the pause
screen hides her.

- Runs are compared to the tick, which is 1/120 s, and a tie keeps the earlier one.
- A run that was left and carried on is recorded whole.
- A run that's over ten minutes, even by a tick, leaves no recording. Nor does one that can't be
  repeated exactly, such as one that was carried on from an older release's save or an ignored place.
  Its seal and time count, and any earlier rival stays.
- Only the logbook's first 20 windows keep their rivals. One that's lost doesn't come back.

## The rules, and how they're checked

A job is one go at a window, and its tally is its time, kicks and cracks. The game moves in ticks of
1/120 s. A tab's own job is the one that it last saved or carried on from, or that the player agreed to
replace.

These are proved, for every window and whatever the player presses. The list after the table says where
the proofs stop.

| Rule | Where, in site/src/rules |
|-|-|
| Every pane is in exactly one place: on the workshop list, in her hands or in the window. A pane that cracks goes to the end of the list. | workshop.stet, job.stet |
| A pane goes only into the opening with its number, and only while she stands within 0.6 m of it, moving at no more than 0.35 m/s. Once she has stayed like that for 72 ticks in a row, which is 0.6 s, it does go in, and no sooner. | workshop.stet, job.stet |
| The pane in her hands stays there until it's fitted or cracked. It cracks just when she drops into an empty opening at more than 4 m/s. | job.stet |
| With empty hands, she gets the first pane on the list after standing for at most 0.7 s, and only while she's standing. | job.stet |
| Only a kick takes her off her feet, and nothing cracks while she's on them. | climber.stet, job.stet |
| Whenever she stands, she stands on stone, at least 0.07 m from every opening. Whenever she hangs in an opening, it has no pane in it. | climber.stet, job.stet |
| A fitted pane comes out only when she's left hanging in its opening, and a finished window stays finished. | job.stet |
| Each corner of every opening's outline, to the nearest centimeter, is within the swing of its anchor's rope, which is three across for every four down, or about 37° to either side. The rope is long enough for all of that swing. While she carries a pane, her rope is on that anchor. | rig.stet, wall.stet, job.stet |
| The clock counts every tick until the last pane is in, and the tally counts each crack once. | job.stet |
| A landing place is worked out for the ring whenever she's in the air, and at no other time. | forecast.stet |
| Pausing asks for a save. Every pane that goes in or cracks is reported to the page, and that report asks for a save too. Only a report from the game can add a finish to the logbook. | ../session.stet, ../app.stet, job.stet |
| When a finish is saved, that size's best time becomes the quicker of the old and the new. The other sizes' times stay, and so does a saved job for another window. | ../saves.stet |
| Saving and finishing never replace or remove another tab's job. If none is in the way, saving stores this tab's job. Agreeing to replace a job takes a yes to a question. | ../saves.stet, ../app.stet |
| Only starting again asks to wipe the saved job. A wipe removes this tab's own job, and leaves another tab's job and the best times alone. | ../session.stet, ../app.stet, ../saves.stet |
| Unless it's carried on from a save, a job in a given window always begins the same way, and is recorded from its start. | ../app.stet |
| Carrying on gives the saved size, window number, tally and fitted panes, and keeps the order of the list. Whatever the save holds, she's either at the saved place or standing above the window, and the rules on stone and on panes hold. | ../saves.stet, job.stet |
| A job's window, panes, tally and her place are enough to bring back that very job, as long as she's on the wall and within the limits on speed and distance. | job.stet |
| The advice says "next pane" only when one is waiting. It says that the crew is lowering it just when she stands waiting for it, and that the window is whole just when every pane is in. | ../words.stet |
| When the advice says left, right, up or down with a distance, the middle of the opening for her pane lies that way. From her fourth kick on, if she has a pane and is neither hanging nor within reach, it gives that opening's number and each distance of half a meter or more, to the nearest meter. | ../words.stet |
| The advice says to hold still just when she stands within 0.6 m of the opening for her pane. | ../words.stet |
| The lesson on kicking sends her down to an opening only when its middle is below her. | ../words.stet |
| A tally's seal is the one in the table above, and more time or more cracks never gives a better one. | seal.stet |
| The logbook has one entry for each window that it's given a finish for. A new finish loses no entry and makes none worse. It puts its window first, with the better seal and the quicker time, and the others keep their order. | logbook.stet |
| The logbook names a run as its window's rival just when it has a recording and is quicker than any rival that the window had. An entry loses its rival when it drops to 21st place, and the first 20 keep theirs. | logbook.stet |
| Being recorded changes nothing in a job. Playing a job's recording from the start gives that very job. The recording is kept until the clock passes ten minutes, and no longer. | run.stet |
| Carrying on with a job's own recording keeps that recording. A wrong one can't change the job. | run.stet |
| A rival's recording finishes her window. When she's moved on to a later time, she's just where that recording leads by then, unless it has ended. | rival.stet |

The claims give the table's distances, speeds and times as numbers, so changing a constant breaks its
proof. The proofs stop at these places:

- **Geometry.** How far she is from an opening, and which one she's in, are worked out from the
  outlines. That's only tested, and so are her speed and that she can really get about the swing.
- **The page.** The rules are proved a tick at a time. That the page runs 120 ticks a second, acts on
  what they report and shows their results is only tested. The claims in session.stet and app.stet rest
  on Stet's experimental model of a page.
- **Saving.** What a change does to the save is proved. The way there and back is only tested:
  - that the right job or best time is handed over, reaches the browser and reads back exactly;
  - which job is a tab's own;
  - that leaving the page saves, and that a job isn't saved until a pane has gone in or cracked;
  - that play stays within the limits on speed and distance, which are given below;
  - that a job comes back paused if she was off her feet.
- **The logbook.** What adding one finish does is proved. It's only tested that the page stores each
  finish with its seal, and none of the pilot's, that tabs lose none, and that each is added in the order
  it was made, with its own recording.
- **The rival.** That she appears at all is only tested: that her recording is stored, isn't cleared away
  with the spare ones, reads back exactly and is accepted. So is it that the page gives her the job's
  clock, paints her where she is and lets her change nothing.
- **New jobs.** It's only tested that one begins with an empty window, pane 1 and a tally of nothing.
  After starting again, it's only tested that the job is in the same window and is running, that the
  shards and the notice go, and that the rival starts again too.
- **Panics.** A claim says nothing of a call that panics. A window whose outlines were more than 9 m
  from its middle would panic rather than be rigged.

That a new job starts her on stone, within her rope's swing and out of reach of opening 1 is checked
on every call, and would panic if it weren't so. All 2,999,997 windows passed when they were tried
once by hand. The tests try 1,200 and some random ones.

These are only tested:

- Openings have a bar of stone between them, in 120 windows.
- What counts as stone, and the distances to openings, agree with a plain model in random windows.
- A link or a save gives the window that it always has. The tracery, numbering, anchors and glass of
  192 windows are pinned to the millimeter, and they have every plan of rings and every shape.
- She stretches up to 0.28 m for a foothold as she lands, and not while she hangs.
- The physics really lets her get everywhere. A pilot that has only the player's controls finishes 90
  windows without a crack, and finishes one after random play. It also plays behind the title, where
  it saves nothing.
- The ring's forecast comes true, for stone, an empty opening and both kinds of crack.
- The lessons on kicking and on the ring show whenever they should.
- At 33 sizes of screen, with touch and without, the rose is in full view, stays put as the advice
  changes or a notice appears, and gives up at most a quarter of its width to make room.
- The logbook agrees with a plain model on random finishes. With 500 entries it draws only a few, and
  the keys reach them all.
- A whole run that's played by the keys, and reloaded in mid-air, earns its seal and leaves a rival.
  So does one that was started again.
- The rival is silent, casts no shadow inside, lies behind the player and the ring, and is rubbed out
  around each number.
- The notices and the pause box are clear of what they used to cover, at 1280 by 800 and 340 by 600.
  Every menu fits the smallest screens, and the pause box needs no scrolling to reach its buttons at
  36 sizes.
- Neither "Carry on" is within a finger's reach of the button that would give up a job, at 44 sizes.
- A tap on Pause or Sound counts once beside another finger, in each order that the two can come and go.
- R starts again only on the pause screen, and not with Ctrl or Cmd, or if it was already held.
- The typed number, the keys, the touch controls, pausing, the address, the panel's figures, and chosen
  pixels of both pictures. A held P, Escape, M or Space pauses, mutes or presses a button just once.

A page test can't stage the following, so the scripts in test/ drive the built page in Chromium:

- **A reset of the graphics.** The GPU process is restarted on the title, at work, in a pause, at the
  finish and in the logbook, and every canvas in view is back three frames after it's restored. Timed by
  hand, the page paints within 20 ms of that. The GPU was a software one, which took over a second more
  to show the result. No real graphics card was tried.
- **Other keyboard layouts.** Each key that moves her is pressed as every Latin letter, on the title, at
  work and in a pause. So are a few of Dvorak's, AZERTY's and Russian's keys. The presses are emulated.
- **A mouse together with touch.** The controls are measured at 88 sizes of screen, with a mouse, with
  touch, and with both, either one being the main pointer. Those devices are emulated.

A held Enter isn't checked. Stet's pages drop its repeats by themselves, so the test browser shows the
same whether or not `is_unwanted_repeat` in keyboard.stet does too.

A save is checked at run time, as it's read. A job is ignored if it has lost or doubled a pane, or has
a count in its tally that's over 2^52. So is a best time that can't be read, but the rest of the save is
kept. Her place alone is ignored if:

- she's standing off the stone, or hanging anywhere but in the empty opening that it names;
- she's off the wall, over 1.5 m out from it, crossing it at over 40 m/s, leaving it faster than a
  kick, or coming back at over 4.5 m/s;
- her rope isn't on one of the window's anchors, or isn't on the one for the pane in her hands;
- she's partway through a fitting or a wait that she couldn't be.

Saves aren't signed. One that's edited to another possible place, or to another tally, is believed and can
earn a seal and a best time, though its run is no longer recorded.

Each finish and each recording is a record of its own, in the browser's IndexedDB, so one that can't be
read is dropped alone. A finish takes under 100 bytes, and is never changed or removed. A recording has
a checksum, and is played through before it's used: a job's has to lead to her saved place, and a
rival's has to finish the window on its last tick.

The colors of the Dismiss button in a dialog, and how the seals and the rival look, were only checked
by eye.

The tests check that turning the sound off asks the speaker to hush, and starts no new tones. Nothing
checks what then comes out of the browser, or how the tones sound.

## The code

- site/src/rules has the game, with no vars or views. job.stet ties it together.
- site/src/art designs the glass and paints both pictures.
- site/src has the page. session.stet runs the loop, and stage.stet keeps the canvases painted.
  history.stet stores the finishes, book.stet lists them, and race.stet keeps the rival up to time.
- test has the scripts that drive the built page, through chromium.py.

The page uses Stet's look, icons, dialogs, toasts, tooltips, list keys and shortcuts. The shortcuts
widget handles pause, starting again and sound, but not movement or the help sheet, since it knows of
presses and not of keys that are held. A plain toast can't be taken back, so the crack notice is one with
a button, which is hidden. The logbook is a long list and not extra/data_table, since each entry is one
button in a fixed order, with no columns to sort, filter or select.
