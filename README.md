# Water for the Jury

A game with one button. You plead seven cases before the dead shopkeepers of Athens, timed by a
draining jar, and your words reach them only as water.

**Hold** Space, Enter, the red button or the picture to speak. A shade who catches a cupful remembers
you, and votes for you. **Let go** to wait, which costs nothing. The × marks where the next drop would
come down, about a second later. Only a gold cup catches, and it trembles before it's lowered. The gold
post marks the last place where you can reach the farthest shade who's left.

"Show me" has Lysias the speechwriter play a winning timing, which doesn't count as yours. The trials
can be played in any order, and the browser keeps your best vote in each. A unanimous jury earns a star.

    stet run --watch    # serves the page
    stet prove
    stet test           # the page tests need Chromium

It's written in Stet, whose pages are experimental. It has been tried only in Chromium.

## The rules that it keeps

These are proved, however the button is worked. Like any claim, they cover calls that return.

- **The stream's reach depends only on the water left,** and less water never reaches farther. Each
  drop is caught or missed at that reach, whenever it was poured.
- **Every drop ends in one cup or on the floor.** None stays in the air past its flight, and a hearing
  is over just when the cups and the floor add up to the whole jar. A drop is caught only by a raised
  cup that's under it, and spilled only if no such cup has room.
- **Whoever is passed over is out of reach forever,** and a vote is never taken back.
- **Holding spends a drop each tick,** and waiting spends none while anyone is undecided.
- **Winning takes more votes for you than against,** and playing again never lowers your best vote.
- **Every trial has a timing that wins a majority.** The build finds one for each trial and plays it
  through the real rules, and the proof rests on that result.

These are only tested.

- How the shades walk, when a cup counts as raised and under a drop, and the exact drop at which a
  shade is passed over. The proofs take those as they're defined.
- Once every mind is made up, the rest of the jar runs out by itself.
- Each winning timing wins every vote, and has no press or pause under a quarter of a second. With each
  press up to a tenth of a second early or late, but just as long, it lost 4 of 500 tries in trial III,
  and none in the others.
- Holding the button down from the very first tick loses every trial. One unbroken hold that begins
  later can win: of the 600 ticks in the first ten seconds, 72 are winning starts in trial I, 94 in II,
  17 in IV, and none in the others.
- The picture agrees with the rules: the arc, the cups, the jar's level, the puddles and the signs.
- The button, interrupted presses, the figures, the verdicts, saving, and the layout on a phone.

Which tunes are played is tested, but nobody has listened to them. The game needs sight.

## The code

It's all in site/src.

| Files | What they have |
|-|-|
| jar, shade, hearing | The rules, in whole numbers |
| trials, juries, trades, speeches | The charges, and who hears them |
| speechwriter | The winning timings |
| sitting, record, court | A trial's phases, what's saved, and the page's state |
| app, stage, button, boards, docket, tally, transcript, lettering | The views |
| paint/ | The canvas, down to its brush and its alphabet. Start at scene.stet |
| notes, sound | The drips and the lyre |

Of Stet's parts it uses the look and the icons, and leaves these three.

- widgets/dialog is modal, and the button and the list of trials have to work while a board is up.
- widgets/shortcuts hears a key go down, and this game also needs to hear it come up.
- widgets/tabs selects on an arrow key, which would throw away a speech in progress.
