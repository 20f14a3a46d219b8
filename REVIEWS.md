# Reviews

## 2027-01-09, at b2b0086

**No bug found.** A few ways to lose work are listed below for the owner, since each follows from a rule
that was asked for or a gap that's already known.

### What was tried

- **The rules.** Random play in 6,000 random windows. She stood only on stone, stayed within bounds,
  cracked nothing while hanging and could always be restored from her place, and the pilot then finished
  every one. Another 30,000 windows kept their bars of stone and began with the lesson.
- **The built page, in Chromium,** by keys, mouse and emulated touch: starting again, double presses, a
  held Enter (it presses once), random clicks and reloads, a recording that passes ten minutes, and the
  title at 19 sizes of screen.
- **Saves.** Two tabs, a frozen tab, Back after another tab has finished, full storage, no IndexedDB, a
  killed browser and edited saves.
- **The proofs.** Seven slips were planted in a copy, and all 128 claims still held. They swapped which
  finishes have recordings, refused every rival, deleted the rivals' recordings, took the kicks for the
  best time, dropped the best times on reading, began a job with a crack, and lowered the top speed of a
  saved place to 1 m/s. README.md now says that those parts are only tested.

Other browsers, a real phone and the sound weren't tried.

### For the owner to decide

Each of these was seen. The likeliest to hurt come first.

1. **A slow second tap on "Carry on" can wipe the job.** On a touch screen of 667 by 375, fit a pane,
   pause in mid-air and reload. Tap the left end of "Carry on", at (381, 295), and again 0.6 s later. The
   job came back paused with "Start again" under the finger, so it's wiped with no question. A second tap
   within half a second is ignored. The two buttons overlap on sideways screens from 640 to 720 wide.
2. **On a Colemak keyboard, the key that pays out rope is R.** Movement goes by a key's place, but R by
   its letter. Fit a pane, pause, and press the key in S's place: the job is wiped. On a Russian layout,
   the keys in P's and R's places do nothing. Both were tried with emulated key presses.
3. **A finish that finds the storage full isn't saved once there's room,** until that tab's next finish.
   With silver and 0:47 in the logbook, fill the storage and finish in 0:27. A notice says that it
   couldn't be saved, and the logbook shows gold. Free the storage, wait 20 s and reload: it's silver and
   0:47 again, and the finished job is offered to carry on.
4. **Reloading a paused game doesn't save it again.** Pause at 10 of 13. In a second tab, choose "Start
   this one" and "Start", then pause and start again, which leaves nothing saved. The first tab still
   shows 10 of 13, but after a reload it offers only "Take the rope". The player did agree to replace that
   job, but README.md says that a reload saves unless another tab's job is in the way.
5. **A killed browser can leave the title at odds with the logbook.** Finish a chapel, and kill the
   browser 3 s later. The logbook has gold and 0:27, but the chapel has no best time, and the finished job
   is offered to carry on. README.md allows the loss.
6. **An impossible tally is believed.** A save that's edited to 12 panes fitted at 0:00 is carried on, and
   earns gold and a best time of 0:01. README.md said that such a job is ignored, and now says that only a
   huge count is.

## 2027-01-09, second review, at 04e737e

**Two bugs found.** Neither loses a save. This review looked where the first didn't: at the device and
the browser around the game.

### Bugs, worst first

1. **After the browser resets its graphics, the wall and the window stay blank, and the game goes on.**
   - **Input.** In Chromium with GPU canvases, start chapel no. 1 and fit pane 1. Then restart the GPU
     process, as a driver's reset would. I sent `Browser.crashGpuProcess` over the DevTools protocol, with
     the flags `--enable-gpu --ignore-gpu-blocklist --enable-gpu-rasterization --use-gl=angle
     --use-angle=swiftshader --enable-unsafe-swiftshader`.
   - **Right answer.** Both pictures come back, since the browser restored all eight canvases and said so.
     She may land only on stone, so the player has to see it, and README.md has the rose in full view.
   - **What it did.** She, her rope and the glowing opening are drawn on black. The stone, the other
     openings, their numbers, the fitted pane and the church inside are gone, while the clock runs on with
     no notice. Pausing and carrying on doesn't help. The next pane brings back the glass, the numbers and
     the light, but not the stone. That came back only on resizing the window or starting again. A reset
     during a pause blanks both pictures altogether.
2. **With both a mouse and a touch screen, Kick covers Pause and Sound in a short window.**
   - **Input.** Start a job at 640 by 320 on a device whose main pointer is a mouse and which also has
     touch, such as a touch laptop that's zoomed in. I used Chromium's
     `--blink-settings=primaryPointerType=4,availablePointerTypes=6,primaryHoverType=2,availableHoverTypes=3`.
     Click the middle of Pause.
   - **Right answer.** The game pauses, and the controls are all on the screen, as they are with touch
     alone. README.md has the game fit screens from 640 by 300.
   - **What it did.** She kicked off, and the game ran on. Kick hides all of Sound and nearly all of Pause,
     and the top 32 px of the stick and 20 px of Kick are off the screen. The click also kicks at 640 by 300,
     667 by 320, 740 by 300 and 844 by 300, but not at 667 by 375. P still pauses.

### For the owner to decide

Each of these was seen, with emulated touch where it's on a phone.

1. **Pause and Sound ignore a tap while a thumb is on the stick.** At 667 by 375, hold the stick and tap
   Pause with the other thumb. The clock runs on. Kick does work that way.
2. **On the smallest phones, the notice of a failed save hides the buttons.** Block the site's storage,
   crack a pane and pause. At 320 by 520 it covers "Leave the rope", and at 640 by 300 the lower half of all
   three buttons. While she works at 320 by 520, it covers the whole panel. Dismiss clears it.
3. **On a sideways phone, the notice of a crack covers the pane in hand and the list** for its 3 s, at
   640 by 300 and 667 by 375. An earlier ticket had that mended for an upright one.
4. **A click outside the pause box carries on,** which README.md doesn't say. At 1280 by 800 that's
   anywhere on the rose, so a click that's only meant to come back to the window starts the clock.
5. **The notice of a crack can follow the player into a new job.** Crack pane 1, and within 3 s pause and
   choose "Leave the rope", "Start this one" and "Start". It says that pane 1 cracked, beside a tally of none.

### What else was tried, and held

- **The sound,** measured at the browser's output: a kick, a crack and the last peal, which peaks at half
  of full scale. M silences it within 0.3 s, and it still plays after Back.
- **Storage.** Plain http on a host that isn't localhost, blocked storage, site data cleared under an open
  tab, and a quicker finish with the storage full, which leaves the earlier rival. Leaving within 30 ms of
  the last pane can lose its logbook entry, but the browser asked first each time that it did.
- **Size.** A logbook of 10,000 windows and a cathedral rival of 9:39 never stalled the page for a quarter of
  a second. Starting again 400 times left the page under 6 MB.
- **Input and looks.** Caps Lock, turning the phone with a thumb down, nine odd addresses, forced colors and
  a light theme. With 24 px text, small screens need scrolling.
- **The title's pilot** finished 3,000 windows without a crack, both half done and from empty, each within
  gold's time. Their smallest opening has 0.33 m clear around its middle.

Other browsers, a real phone, a real graphics card and a screen reader weren't tried.
