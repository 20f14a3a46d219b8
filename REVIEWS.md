# Reviews

## 2027-01-09, at b2b0086

**No bug found.** A few ways to lose work are listed below for the owner, since each follows from a rule
that was asked for or a gap that's already known.

### What was tried

- **The rules.** Random play in 6,000 random windows. She stood only on stone, stayed within bounds,
  cracked nothing while hanging and could always be restored from her place, and the pilot then finished
  every one. Another 30,000 windows kept their bars of stone and began with the lesson.
- **The built page, in Chromium,** by keys, mouse and emulated touch: starting again, double presses, a
  held Enter (it presses once), random clicks and reloads, a recording that passes ten minutes, and the
  title at 19 sizes of screen.
- **Saves.** Two tabs, a frozen tab, Back after another tab has finished, full storage, no IndexedDB, a
  killed browser and edited saves.
- **The proofs.** Seven slips were planted in a copy, and all 128 claims still held. They swapped which
  finishes have recordings, refused every rival, deleted the rivals' recordings, took the kicks for the
  best time, dropped the best times on reading, began a job with a crack, and lowered the top speed of a
  saved place to 1 m/s. README.md now says that those parts are only tested.

Other browsers, a real phone and the sound weren't tried.

### For the owner to decide

Each of these was seen. The likeliest to hurt come first.

1. **A slow second tap on "Carry on" can wipe the job.** On a touch screen of 667 by 375, fit a pane,
   pause in mid-air and reload. Tap the left end of "Carry on", at (381, 295), and again 0.6 s later. The
   job came back paused with "Start again" under the finger, so it's wiped with no question. A second tap
   within half a second is ignored. The two buttons overlap on sideways screens from 640 to 720 wide.
2. **On a Colemak keyboard, the key that pays out rope is R.** Movement goes by a key's place, but R by
   its letter. Fit a pane, pause, and press the key in S's place: the job is wiped. On a Russian layout,
   the keys in P's and R's places do nothing. Both were tried with emulated key presses.
3. **A finish that finds the storage full isn't saved once there's room,** until that tab's next finish.
   With silver and 0:47 in the logbook, fill the storage and finish in 0:27. A notice says that it
   couldn't be saved, and the logbook shows gold. Free the storage, wait 20 s and reload: it's silver and
   0:47 again, and the finished job is offered to carry on.
4. **Reloading a paused game doesn't save it again.** Pause at 10 of 13. In a second tab, choose "Start
   this one" and "Start", then pause and start again, which leaves nothing saved. The first tab still
   shows 10 of 13, but after a reload it offers only "Take the rope". The player did agree to replace that
   job, but README.md says that a reload saves unless another tab's job is in the way.
5. **A killed browser can leave the title at odds with the logbook.** Finish a chapel, and kill the
   browser 3 s later. The logbook has gold and 0:27, but the chapel has no best time, and the finished job
   is offered to carry on. README.md allows the loss.
6. **An impossible tally is believed.** A save that's edited to 12 panes fitted at 0:00 is carried on, and
   earns gold and a best time of 0:01. README.md said that such a job is ignored, and now says that only a
   huge count is.
