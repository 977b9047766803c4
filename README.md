# Water for the Jury

A game with one button. You plead seven cases before the dead shopkeepers of Athens, timed by a
draining jar, and your words reach them only as water.

**Hold** Space, Enter, the red button or the picture to speak. A shade who catches a cupful remembers
you, and votes for you. **Let go** to wait, which costs nothing. The × marks where the next drop would
come down, about a second later. Only a gold cup catches, and it trembles before it's lowered. The gold
post marks where its shade has to start catching every drop.

"Show me" has Lysias the speechwriter play a winning timing, which doesn't count as yours. The trials
can be played in any order, and the browser keeps your best vote in each. A unanimous jury earns a star.

    stet run --watch    # serves the page
    stet prove
    stet test           # the page tests need Chromium
    stet test --scripts # also drives the built site from test/, which needs Python 3.10

It's written in Stet, whose pages are experimental. It has been tried only in Chromium.

## How a trial goes

- **A shade leaves as soon as its cup can't be filled.** That's when the drops in its cup, and those in
  the jar or the air that fly far enough for it, come to less than a cupful. Each shade is judged alone.
- **A shade who is passed over catches nothing,** and keeps what it has. Of two undecided shades under
  one drop, the farther gets it. The farther is the one whose beat stops farther from the jar.
- **The gold post** belongs to the undecided shade with the fewest drops to spare, or the farther in a
  tie. It stands where the first drop that this shade can't afford to miss would come down.
- **No wait is over 15 seconds.** Wherever a drop could reach a cup, it's raised there at least that often.
- **Every trial takes a pause.** One unbroken hold that begins in the first ten seconds loses.
- **The picture takes no press** after a verdict or during "Show me", and nor does a board that covers it.

## The rules that it keeps

These are proved, however the button is worked. Like any claim, they cover calls that return.

- **The stream's reach depends only on the water left,** and less water never reaches farther. Each
  drop is caught or missed at that reach, whenever it was poured.
- **Every drop ends in one cup or on the floor,** and stays there. Each comes down 0.9 seconds after
  it left. A drop is caught only by a raised cup that's under it, and spilled only if no such cup has room.
- **A cupful wins a vote,** which is never taken back.
- **Whoever is passed over is out of reach forever.** A shade without a cupful is passed over just when
  no drop in the jar or the air flies far enough. Its cup always comes back, raised, to the near end of
  its beat, so a shade who's only just in reach can be waited for.
- **Water runs only while pleading.** Then holding spends a drop each tick until the jar is dry, and
  waiting spends none while anyone is undecided. Once nobody is, the rest runs out by itself.
- **The verdict comes only once the whole jar is down.** The count begins as soon as the cups and the
  floor add up to the jar, and no vote changes after that.
- **Winning takes more votes for you than against.** A trial is called lost just when half of the jury
  or more are passed over. So it's never called lost when you've won, or won after it was called lost.
- **"Show me" never saves to the record,** and the button doesn't work the spout during it. Adding a vote
  to the record never lowers your best, or changes another trial's.
- **Every trial has a timing that wins a majority.** The build finds one for each trial and plays it
  through the real rules, and the proof checks that each hearing had its trial's jury, and was won.

These are proved as far as a number or a yes or no. That the page draws them is only tested.

- A raised cup that isn't trembling is still up when a drop that's asked for now comes down.
- The gold post belongs to the undecided shade who'd be passed over first. The drops that fly as far as
  the post are just those that fly far enough for that shade.
- The water left is rounded up, so it reads 0.0 only when the jar is dry.
- A trial is marked as won just when your best vote is a majority, and starred when it's unanimous.
- The trial to open the page at is the first that isn't won, if there is one.

This is where the proofs stop.

- They take each shade's walk, and the times when its cup is up, as they're defined. Those are tested,
  and so is which of two cups gets a drop that both are under.
- They're in ticks, and start from whether the button is held. Turning frames into ticks and presses
  into a hold is tested, except that a right click is proved never to start one.
- For the record, they show that only `save_votes` and the mute button write to storage, and that
  `save_votes` is only given the player's own speeches. Its one line, and the reading back, are tested.
- The claims about saving and the right click assume Stet's experimental model of a page.
- Nothing is proved about panics. An index or a sum that the compiler can't prove safe is checked at
  run time.

These are only tested too.

- A second of speech is a second of water at 4, 10, 25 and 125 frames a second. A frame that stalls for
  a second costs about a quarter of a second of water. The button is read once a frame, so a press
  counts in whole frames.
- The spout is open until the last key, finger or left mouse button lets go. A left press that's made
  while the right button is down doesn't count.
- The spout stops when the window loses the focus, the tab is hidden, a touch is interrupted, the
  browser's menu opens or Command is pressed. Those tests have no real menu, and no Mac.
- A press on a control that doesn't end in a click leaves Space and Enter working the spout.
- A trial on the page plays out as the bare rules do, so a winning timing wins there too.
- Each winning timing wins every vote, and has no press or pause under a quarter of a second. With each
  press up to a tenth of a second early or late, but just as long, it lost 4 of 500 tries in trial III,
  and none in the others.
- Holding the button down from the very first tick loses every trial. One unbroken hold that begins
  later can win: of the 600 ticks in the first ten seconds, 72 are winning starts in trial I, 94 in II,
  17 in IV, and none in the others.
- The picture agrees with the rules: the arc, the cups and their trembling, the gold post, the jar's
  level, the puddles and the signs. It all comes back after the browser resets its graphics.
- The button, the figures, the captions, the verdicts, and saving from two tabs at once.
- The picture, the button and the caption fit in 84 windows, from 320 by 568 either way up. On an upright
  phone a board may have to be scrolled, and in a smaller window so may the picture.

Which tunes are played is tested, but nobody has listened to them. The game needs sight.

## The code

It's all in site/src. The scripts in test/ cover what Stet's page tests have no step for.

| Files | What they have |
|-|-|
| jar, shade, hearing, last_chance | The rules, in whole numbers |
| trials, juries, trades, speeches | The charges, and who hears them |
| speechwriter | The winning timings |
| sitting, record, court | A trial's phases, what's saved, and the page's state |
| app, stage, button, boards, docket, tally, transcript, lettering | The views |
| paint/ | The canvas, down to its brush and its alphabet. Start at scene.stet |
| notes, sound | The drips and the lyre |

Of Stet's parts it uses the look and the icons, and leaves these three.

- widgets/dialog is modal, and the button and the list of trials have to work while a board is up.
- widgets/shortcuts hears a key go down, and this game also needs to hear it come up.
- widgets/tabs selects on an arrow key, which would throw away a speech in progress.
