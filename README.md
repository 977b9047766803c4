# Water for the Jury

A game with one button. On each of thirty nights you plead seven cases before the dead shopkeepers of
Athens, timed by a draining jar, and your words reach them only as water.

**Hold** Space, Enter, the red button or the picture to speak. A shade who catches a cupful remembers
you, and votes for you. **Let go** to wait, which costs nothing. The × marks where the next drop would
come down, about a second later. Only a gold cup catches, and it trembles before it's lowered. The gold
post marks where its shade has to start catching every drop.

"Show me" has Lysias the speechwriter play a winning timing, which doesn't count as yours. "Plead it
yourself" takes the cord from him, wherever he has got to. The nights and their trials can be played in
any order, and the browser keeps your best vote in each. Winning every vote yourself earns a star.

    stet run --watch    # serves the page
    stet prove
    stet test           # the page tests need Chromium
    stet test --scripts # also drives the built site from test/, which needs Python 3.10

It's written in Stet, whose pages are experimental. It has been tried only in Chromium.

## How a trial goes

- **A shade leaves as soon as its cup can't be filled.** That's when the drops in its cup, and those in
  the jar or the air that fly far enough for it, come to less than a cupful. Each shade is judged alone.
- **A shade who is passed over catches nothing,** and keeps what it has. Of two undecided shades under
  one drop, the farther gets it. The farther is the one whose beat stops farther from the jar.
- **The gold post** belongs to the undecided shade with the fewest drops to spare, or the farther in a
  tie. It stands where the first drop that this shade can't afford to miss would come down.
  On an upright phone its banner is as wide as the picture, so that it can be read.
- **The charge gives the cupful,** and the verdict names each lost juror with what they caught.
- **No wait is over 15 seconds.** Wherever a drop could reach a cup, it's raised there at least that often.
- **Every trial takes a pause.** One unbroken hold that begins in the first ten seconds loses.
- **The picture takes no press** after a verdict or while Lysias has the cord, and nor does a board that
  covers it.
- **A double press leaves a new charge up.** For three quarters of a second after "Next charge", "Another
  night" or a choice of night puts it up, no click, tap or key works "Call the jury" or the picture.
  "Start over" and "Show me", pressed elsewhere, still work at once. Of a mouse's buttons, only the main
  one ever calls the jury.
- **A press works only what was under it when it went down,** however long it lasts and whatever moves
  meanwhile. If something else is there when it ends, such as the red button's next step, that isn't worked.
- **If your votes can't be saved,** a line at the top of each verdict and charge says so, until a later
  vote's save works, which keeps them all. The sound setting has a line of its own. Neither shows during a
  speech, or covers the red button.

## Taking the cord

- **"Plead it yourself" takes the cord from Lysias** as soon as a mouse, a finger, Space or Enter goes
  down. It moves no drop and no shade, and jurors who are stepping down carry on.
- **The spout stops,** and he pours nothing more. That press doesn't speak, however long it lasts. The
  next one does.
- **The speech is then yours,** with your button, captions and verdict. The verdict counts every vote.
- **The record keeps only the votes that you won.** A vote is won by whoever poured the drop that filled
  the cup, so it's his even if that drop was still in the air. The verdict says how many were his.
  A trial is marked as won only if yours alone are a majority.
- **There's no cord to take once the jar is dry or nobody is undecided.** Then "Plead it yourself" starts
  the trial afresh. Until then, his caption says that you can take it.
- **Nobody takes the cord** by pressing the picture, or while the calendar is open.

## The thirty nights

- **Every night has the same seven charges,** speeches and numbers of jurors. Each has its own juries,
  drawn from the street's twelve trades, and they're the same for every player on every visit.
- **No jury has a trade twice,** and no two nights give a charge the same trades in the same seats.
  Lysias's timing from the night before loses.
- **Each trial keeps its character.** I is gentle, V is a chorus, and VI has three far off and four near.
- **The dead grow thirstier.** A cupful is five drops more from night 11, and ten more from night 21.
- **All 210 trials are fair.** "Show me" wins every vote, at a pace that a hand can follow.
- **The moon** is full on night 1, wanes to a sliver by night 16, and then waxes.
- **"Another night"** puts up the next night's first charge, and night 1 follows night 30. The trial
  buttons, "Start over" and "Show me" stay within the night.
- **The calendar** opens from the night's number. It gives each night's trials won and its best votes out
  of 43, with a tick if all seven are won and a star for all 43. Choosing a night puts up its first
  charge that isn't won, or else its first. Tab, Left and Right move between nights, and Escape closes it.
- **Choosing the night that you're in only closes the calendar,** from the calling of the jury until the
  verdict, whoever has the cord. That press doesn't speak or take the cord.
- **The court stands still while the calendar is open.** Opening it lets go of the button, no press speaks
  or calls a jury, and closing it carries on from there.
- **A double press doesn't go through the calendar.** For three quarters of a second after a click or tap
  opens or closes it, another that goes down within 40 pixels does nothing, however long it's held.
  Choosing a night counts as closing, and so does a press outside the calendar. This doesn't hold up a key
  or a press elsewhere, so you can speak at once after Close.
- **A vote counts only for the night and trial that it was won in,** and no saved vote is ever lost. Those
  that were saved when there was only one night belong to night 1.
- **The page opens at the first trial that isn't won,** counting from the start of the highest night that
  has a vote, and going round after night 30. With no votes, or everything won, that's night 1, trial I.

## The rules that it keeps

These are proved for all thirty nights, however the button is worked. A tick is a sixtieth of a second.

- **The stream's reach depends only on the water left,** and less water never reaches farther. Each
  drop is caught or missed at that reach, whenever it was poured.
- **Every drop ends in one cup or on the floor,** 0.9 seconds after it left, and stays there. It's spilled
  only if no undecided shade has a raised cup under it. If several have, the first in the jury's order gets it.
- **A cupful wins a vote,** which is never taken back. A cupful is five drops more from night 11, and ten
  more from night 21.
- **Whoever is passed over is out of reach forever,** and their cup never gains or loses a drop. A shade is
  passed over just when its cup couldn't be filled even by every drop that's left and flies far enough.
- **No cup is away for over 15 seconds.** Wherever a drop could reach an undecided shade's cup, it's raised
  there at least that often. At the very ends of the shade's beat, that may be for just one tick.
- **Water runs only while pleading.** Then holding spends a drop each tick until the jar is dry, and
  waiting spends none while anyone is undecided. Once nobody is, the rest runs out by itself.
- **The verdict comes only once the whole jar is down.** The count begins as soon as the cups and the
  floor add up to the jar, and no vote changes after that.
- **An acquittal takes more votes for you than against,** counting any that Lysias won. A trial is called
  lost just when half of the jury or more are passed over, and then it can't end in an acquittal.
- **The cord can be taken** just while the jurors step down, or Lysias pleads with water in the jar and
  someone undecided. Until it's taken, the button doesn't work the spout.
- **Taking the cord moves no drop and no shade,** and jurors who are stepping down carry on. The rules
  are the same whoever has the cord.
- **Once you have the cord, Lysias pours nothing more,** and it never goes back to him in that speech.
- **Only your own votes are sent to be saved.** A cup that Lysias's drops alone filled is left out, and one
  that he began and you finished is yours. No vote is sent while he has the cord.
- **Adding a vote to the record** never lowers your best, or changes that of another trial or another night.
- **A save that fails never brings up Stet's own notice,** which would lie over the game.
- **Every trial has a timing that wins a majority.** It's the one that Lysias follows.
- **A raised cup that isn't trembling** is still up when a drop that you pour now comes down.
- **The gold post** belongs to the undecided shade with the fewest drops to spare, or the farther in a tie.
  There's enough water to fill its cup starting with the post's drop, and not starting with the next.
- **The water left is rounded up,** so it reads 0.0 only when the jar is dry.
- **A trial is marked as won** just when your best saved vote is a majority, and starred when it's unanimous.
  A night is marked just when all its trials are won, and starred just when they're all unanimous.
- **The page opens at the first trial that isn't won,** going round from the highest night with a vote, or
  else at night 1's first. A chosen night opens at its first that isn't won, or else its first.
- **Choosing the night that you're in opens no trial** from the calling of the jury until the verdict, and
  any other choice of a night does. That the speech then carries on unchanged is only tested.
- **The next night's first trial follows a night's last,** and night 1 follows night 30.

This is where the proofs stop.

- **They cover the rules, and not the screen.** That the page follows the rules, and draws what they say,
  is only tested.
- **Timing and presses are only tested:** turning frames into ticks, and a press into speech or into taking
  the cord. The exception is the picture, where it's proved that only a mouse's main button speaks or calls
  the jury.
- **That your votes are really kept is only tested:** that each one is sent to be saved, written under its
  own trial and read back, as are those from when there was only one night. It's proved that nothing else
  but the mute button writes to storage. Two tabs that win votes within a few milliseconds of each other
  can lose one.
- **How each shade walks and raises its cup is only tested,** apart from the rules above. So is that a
  jury's order runs from the farthest shade to the nearest.
- **It isn't proved that the game can't stop with an error.** An index or a sum that the compiler can't
  prove safe is checked as the game runs.
- The proofs about saving, the mouse and choosing a night rely on Stet's model of a page, which is
  experimental.

These are only tested, but on every one of the 210 trials, by the real rules.

- Each winning timing wins every vote, and has no press or pause under a quarter of a second. With each
  press up to 0.3 seconds early or late, but just as long, it loses at most 25 of 500 tries, and with
  each up to a tenth of a second off, none.
- One unbroken hold loses, at whichever tick of the first ten seconds it begins. One that begins later
  can still be lucky.
- The timing from the night before loses, and so does night 30's on night 1.
- A jury is the size of night 1's, has no trade twice, keeps its charge's character, and ends with
  someone who can catch the last drop. No shade is quicker than night 1's quickest.
- No two nights give a charge the same list of trades, of beats or of rhythms.
- The juries never change. They're constants of the build, and a test has their checksum.

These are only tested too, on night 1 or a few of the others.

- A second of speech is a second of water at 4, 10, 25 and 125 frames a second. A frame that stalls for
  a second costs about a quarter of a second of water. The button is read once a frame, so a press
  counts in whole frames.
- The spout is open until the last key, finger or left mouse button lets go. A left press that's made
  while the right button is down doesn't count.
- The spout stops when the window loses the focus, the tab is hidden, a touch is interrupted, the
  browser's menu opens or Command is pressed. Those tests have no real menu, and no Mac.
- A press on a control that doesn't end in a click leaves Space and Enter working the spout.
- A double press leaves a new charge up, and the picture takes no press when it shouldn't.
- The wait after a press opens or closes the calendar, on each side of its 40 pixels and of its time.
- A press works nothing that comes under it, when the page springs back from being scrolled, the phone is
  turned, the calendar opens or closes, or the red button changes.
- A mouse, a finger, Space and Enter each take the cord without speaking, and the picture and the open
  calendar don't. With nothing left to take, the trial starts afresh.
- A trial on the page plays out as the bare rules do, so a winning timing wins there too.
- The calendar's sums, choosing by mouse, finger and keyboard, and that the court stands still behind it.
  A visit to it changes nothing in a speech, whichever way you come back to your night.
- The picture agrees with the rules: the arc, the cups and their trembling, the gold post, the jar's
  level, the puddles, the signs and the moon. It all comes back after the browser resets its graphics.
- The button, the figures, the captions, the charge's cupful, the verdicts, a phone's banner, and saving
  from two tabs at once.
- The picture, the buttons and the caption fit in 84 windows, from 320 by 568 either way up, and the
  calendar in six. On an upright phone a charge or a verdict may have to be scrolled, and in a smaller
  window so may the picture.
- With storage full, the game's own notices show in those 84 windows, clear of the buttons, and none covers
  the picture or the figures in a speech. Each shows just while the votes, or the sound setting, aren't kept.
- The title is at least 150 pixels wide, or isn't drawn, in 177 windows from 120 to 1280 wide.

Which tunes are played is tested, but nobody has listened to them. The game needs sight.

## Known limits

- On a phone held sideways, the boards' small print is 6 to 8 pixels high.
- A swipe that begins on the picture calls the jury, and doesn't scroll.
- With high-contrast colors forced, a won trial without a star looks unwon.
- The opening tune is silent if a visit's first press is on the picture.
- A player who always starts over before the verdict isn't told of a failed save.
- A late unbroken hold can be lucky, and two tabs that win in the same instant can lose a vote.

## The code

It's all in site/src. The scripts in test/ cover what Stet's page tests have no step for.

| Files | What they have |
|-|-|
| jar, shade, hearing, last_chance | The rules, in whole numbers |
| charges, juries, trades, speeches | The charges, and who hears them on night 1 |
| trials, lottery, lots | The month's 210 trials, and how the later juries are drawn |
| speechwriter | The winning timings |
| waiting | The proof that no wait is long |
| sitting, record, court | A trial's phases, what's saved, and the page's state |
| presses | Which clicks and taps are dropped, before any control hears of them |
| app, stage, button, boards, calendar, docket, tally, transcript, lettering | The views |
| paint/ | The canvas, down to its brush and its alphabet. Start at scene.stet |
| notes, sound | The drips and the lyre |

Of Stet's parts it uses the look, the icons, and for the calendar widgets/dialog and widgets/list_keys.
It leaves these.

- widgets/dialog isn't used for a charge or a verdict, since the buttons have to work while one is up.
- extra/data_table is for rows to sort and filter, and the calendar is thirty buttons on one small screen.
- widgets/toasts would put a failed save's notice in the corner where the red button is.
- widgets/shortcuts hears a key go down, and this game also needs to hear it come up.
- widgets/tabs selects on an arrow key, which would throw away a speech in progress.
