# Reviews

## 2027-01-08, at 185e95a

One small bug was found. None was found in the rules, or in taking the cord.

### What was tried

All of it was on the built page, in Chromium.

- All 210 trials were played, with the cord taken at a random moment and then a steady or a random hand. The
  figures after every frame, each verdict and the saved record agreed with a separate model of the rules.
  In that model Lysias wins every vote, and the longest wait for a cup is 899 ticks.
- Taking the cord by mouse, finger and a repeating Space, and pressing again at once. Double clicks and taps
  on the calendar. Choosing a night by keyboard. Resizing the window in mid-hold.
- Storage that's full, refused or cut short, two tabs winning together, and a browser that's killed two
  seconds after a vote, which kept it.
- Lysias's caption and the longer verdict, in four phone-sized windows.

### Bug

1. **On a small phone, a slow double tap on a night calls the jury.**
   - Input: in a window of 375 by 553, with nothing saved, open the calendar. Tap the middle of night 3, and
     tap the same spot 0.6 seconds later. It's the same with nights 2 and 4, and at 320 by 568 and 360 by 560.
   - Right: night 3's first charge stays up. README.md says that for three quarters of a second after choosing
     a night, "no click, tap or key calls the jury".
   - Seen: the charge is gone, the jurors step down, and the button says "Hold to speak". With night 4, Lysias
     begins to plead. A second tap within about 0.4 seconds does nothing, as it should.

### For the owner to decide

- **Should Lysias's votes count once you take his cord?** README.md asks this too. On night 1, trial III, choose
  "Show me" and take the cord after 33 seconds of pleading. The verdict is "Remembered by all" and "3 for you,
  0 against", and offers "Next charge". But nothing is saved, and the trial is "not yet won". The verdict says
  that the record omits his votes, but nothing warns of that before you take the cord.
- **Should a second press on the calendar's Close be ignored?** At 375 by 553, a second tap 0.6 seconds later
  opens trial VII, and the paused speech is gone. At 1280 by 720, an ordinary double click spills 0.1s of
  water, or calls the jury if a charge is up.
- **A lucky hold still wins,** if it begins after the first ten seconds. On night 26, trial I, one unbroken hold
  from 10.5 seconds is acquitted 3 to 2. By the model, 85 of the 210 trials have such a start in their first
  30 seconds.
- **With storage full or refused, a notice covers the red button** on an upright phone (390 by 664). It comes
  in mid-speech, after the first vote, and says "Your changes couldn't be saved on this device". It was still
  there 12 seconds later, and a press on it doesn't speak.
- **On a phone held sideways, the boards' small print is 6 to 8 pixels high** (5.8 at 568 by 320, and 6.7 at 844
  by 390). That includes the cupful, the count of votes, and "Your record omits…".
- **Two tabs can lose a vote,** as README.md says. With votes won 5 ms apart one was lost, and at 30 ms neither
  was. One player is unlikely to manage it.
