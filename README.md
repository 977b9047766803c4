# Water for the Jury

A game with one button. On each of thirty nights you plead seven cases before the dead shopkeepers of
Athens, timed by a draining jar, and your words reach them only as water.

**Hold** Space, Enter, the red button or the picture to speak. A shade who catches a cupful remembers
you, and votes for you. **Let go** to wait, which costs nothing. The × marks where the next drop would
come down, about a second later. Only a gold cup catches, and it trembles before it's lowered. The gold
post marks where its shade has to start catching every drop.

"Show me" has Lysias the speechwriter play a winning timing, which doesn't count as yours. "Plead it
yourself" takes the cord from him, wherever he has got to. The nights and their trials can be played in
any order, and the browser keeps your best vote in each. Winning every vote yourself earns a star.

    stet run --watch    # serves the page
    stet prove
    stet test           # the page tests need Chromium
    stet test --scripts # also drives the built site from test/, which needs Python 3.10

It's written in Stet, whose pages are experimental. It has been tried only in Chromium.

## How a trial goes

- **A shade leaves as soon as its cup can't be filled.** That's when the drops in its cup, and those in
  the jar or the air that fly far enough for it, come to less than a cupful. Each shade is judged alone.
- **A shade who is passed over catches nothing,** and keeps what it has. Of two undecided shades under
  one drop, the farther gets it. The farther is the one whose beat stops farther from the jar.
- **The gold post** belongs to the undecided shade with the fewest drops to spare, or the farther in a
  tie. It stands where the first drop that this shade can't afford to miss would come down.
  On an upright phone its banner is as wide as the picture, so that it can be read.
- **The charge gives the cupful,** and the verdict names each lost juror with what they caught.
- **No wait is over 15 seconds.** Wherever a drop could reach a cup, it's raised there at least that often.
- **Every trial takes a pause.** One unbroken hold that begins in the first ten seconds loses.
- **The picture takes no press** after a verdict or while Lysias has the cord, and nor does a board that
  covers it.
- **A double press leaves a new charge up.** For three quarters of a second after "Next charge", "Another
  night" or choosing a night, no click, tap or key calls the jury. Of a mouse's buttons, only the main one
  ever does.

## Taking the cord

**A question for the owner:** should the votes that Lysias won be saved once you take his cord? The ticket
makes the speech yours, but doesn't lift the rule that "Show me" never counts. So for now they aren't.

- **"Plead it yourself" takes the cord from Lysias** as soon as a mouse, a finger, Space or Enter goes
  down. It moves no drop and no shade, and jurors who are stepping down carry on.
- **The spout stops,** and he pours nothing more. That press doesn't speak, however long it lasts. The
  next one does.
- **The speech is then yours,** with your button, captions and verdict. The verdict counts every vote.
- **The record keeps only the votes that you won.** A vote is won by whoever poured the drop that filled
  the cup, so it's his even if that drop was still in the air. The verdict says how many were his.
  A trial is marked as won only if yours alone are a majority.
- **There's no cord to take once the jar is dry or nobody is undecided.** Then "Plead it yourself" starts
  the trial afresh. Until then, his caption says that you can take it.
- **Nobody takes the cord** by pressing the picture, or while the calendar is open.

## The thirty nights

- **Every night has the same seven charges,** speeches and numbers of jurors. Each has its own juries,
  drawn from the street's twelve trades, and they're the same for every player on every visit.
- **No jury has a trade twice,** and no two nights give a charge the same trades in the same seats.
  Lysias's timing from the night before loses.
- **Each trial keeps its character.** I is gentle, V is a chorus, and VI has three far off and four near.
- **The dead grow thirstier.** A cupful is five drops more from night 11, and ten more from night 21.
- **All 210 trials are fair.** "Show me" wins every vote, at a pace that a hand can follow.
- **The moon** is full on night 1, wanes to a sliver by night 16, and then waxes.
- **"Another night"** puts up the next night's first charge, and night 1 follows night 30. The trial
  buttons, "Start over" and "Show me" stay within the night.
- **The calendar** opens from the night's number. It gives each night's trials won and its best votes out
  of 43, with a tick if all seven are won and a star for all 43. Choosing a night puts up its first
  charge that isn't won, or else its first. Tab, Left and Right move between nights, and Escape closes it.
- **The court stands still while the calendar is open.** Opening it lets go of the button, no press speaks
  or calls a jury, and closing it carries on from there.
- **A vote counts only for the night and trial that it was won in,** and no saved vote is ever lost. Those
  that were saved when there was only one night belong to night 1.
- **The page opens at the first trial that isn't won,** counting from the start of the highest night that
  has a vote, and going round after night 30. With no votes, or everything won, that's night 1, trial I.

## The rules that it keeps

These are proved for all thirty nights, however the button is worked. Nothing is proved for night 1
alone. Like any claim, they cover calls that return.

- **The stream's reach depends only on the water left,** and less water never reaches farther. Each
  drop is caught or missed at that reach, whenever it was poured.
- **Every drop ends in one cup or on the floor,** and stays there. Each comes down 0.9 seconds after
  it left. It goes to the earliest seat among the undecided shades whose raised cups are under it, and
  is spilled only if there's none.
- **A cupful wins a vote,** which is never taken back. A cupful is night 1's until night 10, five drops
  more until night 20, and then ten more.
- **Whoever is passed over is out of reach forever.** A shade is passed over just when too little water
  is left to fill its cup, and from then on its cup never gains or loses a drop.
- **No cup is away for over 15 seconds.** In each of the 210 trials, any 900 ticks have one at which a
  shade's walk puts its raised cup under a given spot on its beat, out to the cup's rim. At the very ends
  of a beat that may be a single tick.
- **Water runs only while pleading.** Then holding spends a drop each tick until the jar is dry, and
  waiting spends none while anyone is undecided. Once nobody is, the rest runs out by itself.
- **The verdict comes only once the whole jar is down.** The count begins as soon as the cups and the
  floor add up to the jar, and no vote changes after that.
- **Winning takes more votes for you than against.** A trial is called lost just when half of the jury
  or more are passed over. So it's never called lost when you've won, or won after it was called lost.
- **The cord can be taken** just while the jurors step down, or Lysias pleads with water in the jar and
  someone undecided. Until it's taken, the button doesn't work the spout.
- **Taking the cord moves no drop and no shade,** and doesn't set back the jurors' stepping down. Each
  tick of pleading is a tick of the same rules, with his press if he has the cord and yours if you do.
- **Once you have the cord, Lysias pours nothing more,** and it never goes back to him in that speech.
- **Lysias's votes are never saved.** Nothing is while he has the cord, or before a drop of yours has
  left the jar. The number that's saved is the votes, less the cups that his drops alone filled.
- **Adding a vote to the record** never lowers your best, or changes that of another trial or another night.
- **Every trial has a timing that wins a majority.** The build finds one for each of the 210 and plays it
  through the real rules. The proof shows that each hearing had its trial's jury and cupful, and was won.

These are proved as far as a number or a yes or no. That the page draws them is only tested.

- A raised cup that isn't trembling is still up when a drop that's asked for now comes down.
- The gold post belongs to the undecided shade with the fewest drops to spare, or the farther in a tie.
  There's enough water to fill its cup starting with the post's drop, and not starting with the next.
- The water left is rounded up, so it reads 0.0 only when the jar is dry.
- A trial is marked as won just when your best vote is a majority, and starred when it's unanimous.
- A night is marked just when all its trials are won, and starred just when they're all unanimous.
- The trial to open the page at is the first that isn't won, going round from the highest night with a
  vote, or else night 1's first. A chosen night's is its own first that isn't won, or else its first.
- The trial after a night's last is the next night's first, and night 1 follows night 30.

This is where the proofs stop.

- They take each shade's walk, and the times when its cup is up, as they're defined. Those are tested,
  and so is that an earlier seat is a farther shade.
- They're in ticks, and start from whether the button is held. Turning frames into ticks and presses
  into a hold is tested, except that a mouse's other buttons are proved never to start one, to call
  the jury from the picture, or to take the cord as they go down.
- For the record, they show that only `save_votes` and the mute button write to storage, and that
  `save_votes` is only given the player's own votes. That it's called for each, its one line, and the
  reading back, are tested. So are votes that were saved when there was only one night. A browser has no
  lock on its storage, so two tabs that won votes within a few milliseconds of each other could lose one.
- The claims about saving and the mouse's buttons assume Stet's experimental model of a page.
- Nothing is proved about panics. An index or a sum that the compiler can't prove safe is checked at
  run time.

These are only tested, but on every one of the 210 trials, by the real rules.

- Each winning timing wins every vote, and has no press or pause under a quarter of a second. With each
  press up to 0.3 seconds early or late, but just as long, it loses at most 25 of 500 tries, and with
  each up to a tenth of a second off, none.
- One unbroken hold loses, at whichever tick of the first ten seconds it begins. One that begins later
  can still be lucky.
- The timing from the night before loses, and so does night 30's on night 1.
- A jury is the size of night 1's, has no trade twice, keeps its charge's character, and ends with
  someone who can catch the last drop. No shade is quicker than night 1's quickest.
- No two nights give a charge the same list of trades, of beats or of rhythms.
- The juries never change. They're constants of the build, and a test has their checksum.

These are only tested too, on night 1 or a few of the others.

- A second of speech is a second of water at 4, 10, 25 and 125 frames a second. A frame that stalls for
  a second costs about a quarter of a second of water. The button is read once a frame, so a press
  counts in whole frames.
- The spout is open until the last key, finger or left mouse button lets go. A left press that's made
  while the right button is down doesn't count.
- The spout stops when the window loses the focus, the tab is hidden, a touch is interrupted, the
  browser's menu opens or Command is pressed. Those tests have no real menu, and no Mac.
- A press on a control that doesn't end in a click leaves Space and Enter working the spout.
- A double press leaves a new charge up, and the picture takes no press when it shouldn't.
- A mouse, a finger, Space and Enter each take the cord without speaking, and the picture and the open
  calendar don't. With nothing left to take, the trial starts afresh.
- A trial on the page plays out as the bare rules do, so a winning timing wins there too.
- The calendar's sums, choosing by mouse, finger and keyboard, and that the court stands still behind it.
- The picture agrees with the rules: the arc, the cups and their trembling, the gold post, the jar's
  level, the puddles, the signs and the moon. It all comes back after the browser resets its graphics.
- The button, the figures, the captions, the charge's cupful, the verdicts, a phone's banner, and saving
  from two tabs at once.
- The picture, the buttons and the caption fit in 84 windows, from 320 by 568 either way up, and the
  calendar in six. On an upright phone a charge or a verdict may have to be scrolled, and in a smaller
  window so may the picture.
- The title is at least 150 pixels wide, or isn't drawn, in 177 windows from 120 to 1280 wide.

Which tunes are played is tested, but nobody has listened to them. The game needs sight.

## The code

It's all in site/src. The scripts in test/ cover what Stet's page tests have no step for.

| Files | What they have |
|-|-|
| jar, shade, hearing, last_chance | The rules, in whole numbers |
| charges, juries, trades, speeches | The charges, and who hears them on night 1 |
| trials, lottery, lots | The month's 210 trials, and how the later juries are drawn |
| speechwriter | The winning timings |
| waiting | The proof that no wait is long |
| sitting, record, court | A trial's phases, what's saved, and the page's state |
| app, stage, button, boards, calendar, docket, tally, transcript, lettering | The views |
| paint/ | The canvas, down to its brush and its alphabet. Start at scene.stet |
| notes, sound | The drips and the lyre |

Of Stet's parts it uses the look, the icons, and for the calendar widgets/dialog and widgets/list_keys.
It leaves these.

- widgets/dialog isn't used for a charge or a verdict, since the buttons have to work while one is up.
- extra/data_table is for rows to sort and filter, and the calendar is thirty buttons on one small screen.
- widgets/shortcuts hears a key go down, and this game also needs to hear it come up.
- widgets/tabs selects on an arrow key, which would throw away a speech in progress.
