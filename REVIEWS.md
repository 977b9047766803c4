# Reviews

## 2027-01-08, at 185e95a

One small bug was found. None was found in the rules, or in taking the cord.

### What was tried

All of it was on the built page, in Chromium.

- All 210 trials were played, with the cord taken at a random moment and then a steady or a random hand. The
  figures after every frame, each verdict and the saved record agreed with a separate model of the rules.
  In that model Lysias wins every vote, and the longest wait for a cup is 899 ticks.
- Taking the cord by mouse, finger and a repeating Space, and pressing again at once. Double clicks and taps
  on the calendar. Choosing a night by keyboard. Resizing the window in mid-hold.
- Storage that's full, refused or cut short, two tabs winning together, and a browser that's killed two
  seconds after a vote, which kept it.
- Lysias's caption and the longer verdict, in four phone-sized windows.

### Bug

1. **On a small phone, a slow double tap on a night calls the jury.**
   - Input: in a window of 375 by 553, with nothing saved, open the calendar. Tap the middle of night 3, and
     tap the same spot 0.6 seconds later. It's the same with nights 2 and 4, and at 320 by 568 and 360 by 560.
   - Right: night 3's first charge stays up. README.md says that for three quarters of a second after choosing
     a night, "no click, tap or key calls the jury".
   - Seen: the charge is gone, the jurors step down, and the button says "Hold to speak". With night 4, Lysias
     begins to plead. A second tap within about 0.4 seconds does nothing, as it should.

### For the owner to decide

- **Should Lysias's votes count once you take his cord?** README.md asks this too. On night 1, trial III, choose
  "Show me" and take the cord after 33 seconds of pleading. The verdict is "Remembered by all" and "3 for you,
  0 against", and offers "Next charge". But nothing is saved, and the trial is "not yet won". The verdict says
  that the record omits his votes, but nothing warns of that before you take the cord.
- **Should a second press on the calendar's Close be ignored?** At 375 by 553, a second tap 0.6 seconds later
  opens trial VII, and the paused speech is gone. At 1280 by 720, an ordinary double click spills 0.1s of
  water, or calls the jury if a charge is up.
- **A lucky hold still wins,** if it begins after the first ten seconds. On night 26, trial I, one unbroken hold
  from 10.5 seconds is acquitted 3 to 2. By the model, 85 of the 210 trials have such a start in their first
  30 seconds.
- **With storage full or refused, a notice covers the red button** on an upright phone (390 by 664). It comes
  in mid-speech, after the first vote, and says "Your changes couldn't be saved on this device". It was still
  there 12 seconds later, and a press on it doesn't speak.
- **On a phone held sideways, the boards' small print is 6 to 8 pixels high** (5.8 at 568 by 320, and 6.7 at 844
  by 390). That includes the cupful, the count of votes, and "Your record omits…".
- **Two tabs can lose a vote,** as README.md says. With votes won 5 ms apart one was lost, and at 30 ms neither
  was. One player is unlikely to manage it.

## 2027-01-08, at e469d19

This one looked where the review above didn't. One bug was found, on upright phones. Nothing has been mended
since that review, so its bug and its questions stand.

### What was tried

All of it was on the built page, in Chromium, with phones emulated.

- Scrolling a charge or a verdict on a phone, and then pressing. Two fingers, turning the phone in mid-hold,
  and a finger that stays down into the verdict.
- Tabbing through the controls, and Space after a click outside the game. Sixty random runs of keys and mouse
  presses, none of which left the spout open or raised an error.
- Leaving in mid-hold and coming Back, after other votes had been saved. Those votes were kept.
- Which notes are started after a key, a click or a tap, and with the sound muted, reloaded and unmuted.
- Six frame rates from 24 to 240 a second, 30 openings of the calendar, 16 resizes, and ten minutes of
  silence by a simulated clock. The water kept time, and the heap stayed under 4 MB.
- High-contrast colors.

### Bug

1. **On an upright phone, once the charge has been scrolled, a tap on the picture presses a control that's out of sight.**
   - Input: in a touch window of 390 by 664, with nothing saved, swipe up to read the end of the charge. The
     page scrolls 163 pixels, and the picture fills the top of the screen. Tap its middle once, at (195, 78).
   - Right: trial I's jury is called, as it is when the page isn't scrolled, or with a mouse. The finger touched
     only the picture, and no trial button was on the screen.
   - Seen: trial IV's charge is put up in place of trial I's, with the jury not called. It's the same with taps
     of 30, 90 and 250 ms, and at 360 by 640 and 375 by 553.
   - Other spots on the picture do other things. At (250, 120) Lysias begins to plead, and at (80, 120) the
     calendar opens. At (335, 120) the sound is muted, and that's saved. At 412 by 780, which scrolls only
     30 pixels, a tap at (206, 125) starts Lysias.

### For the owner to decide

- **Should a swipe that begins on the picture call the jury?** At 390 by 664 the charge has to be scrolled.
  Swiping up from the picture doesn't scroll it, but takes it down before the instructions have been read.
- **Should choosing the night that you're already in throw away the paused speech?** The calendar opens with
  the focus on that night. So Space, the key that you speak with, ends the speech and puts up a charge. A
  click on the current trial's numeral ends it too.
- **With high-contrast colors forced, a trial that's won looks like one that isn't,** unless it has a star.
  With 3 of 5 saved for trial II, its button is the same as IV's.
- **The opening tune isn't played if a visit's first press is on the picture.** It is after Space, the red
  button or "Show me". The later sounds play.
