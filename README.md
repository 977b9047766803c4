# Water for the Jury

This is a game with one button, played in a web page. On each of thirty nights you answer seven charges
before the dead shopkeepers of Athens, who are called shades. You are timed by a draining jar, and your
words reach the jury only as its water. A shade who catches a cupful remembers you, and votes for you. The
stream falls shorter as the jar empties, so the only way to aim nearer is to spend water.

The game needs sight. It's written in Stet, whose pages are experimental, and it has been tried only in
Chromium.

## Running it

    stet run --watch     # serves the page at http://127.0.0.1:8080
    stet prove           # proves the claims, which are the rules that the code states about itself
    stet test            # runs the tests, of which those of the page need Chromium
    stet test --scripts  # also drives the built site from test/, which needs Python 3.10

## Your first trial

1. Open the page. A board gives the charge, "The Sacred Figs", and says that a cupful is 80 drops and that
   you need 3 votes of 5.
2. Press Space to call the jury. The shades take two seconds to step down from their shop signs, and then
   the pleading begins.
3. While they step down, press Space again and hold it. That pulls the cord, which opens the jar's spout,
   and you speak. Enter, the red button and the picture itself all do the same.
4. Keep holding until the jar is dry and the votes are counted. The verdict is "Guilty", with "2 for you,
   3 against", since a speech with no pauses spills most of its water.
5. Click "Show me". Lysias the speechwriter has the cord now, and wins every vote by waiting for the cups.
6. At his verdict, click "Plead it yourself", and do as he did. The × marks where the next drop would come
   down, about a second later. Speak just before a gold cup gets there, and let go to wait for the next.

The rules also run without the page. This plays Lysias's timing for that trial, and prints how many drops
each shade caught.

    $ stet eval site/src/speechwriter.stet 'play(Trial(1, :figs).open(), timings[0]).cups'
    play(Trial(1, :figs).open(), timings[0]).cups => [80, 80, 80, 80, 80]

## The rules

Each rule is listed as proved or as only tested. A proved rule holds on all thirty nights, however the
button is worked. A tested one is tried on night 1 or a few of the others, unless it says otherwise.

### Water and votes

Time passes in ticks, sixty to a second. Each shade walks to and fro along a stretch of street, called its
beat, and raises and lowers its cup. It's undecided until it's either won or passed over.

These are proved.

- **Water runs only while pleading.** Then holding spends a drop each tick until the jar is dry, and
  waiting spends none while anyone is undecided. Once nobody is, the rest runs out by itself.
- **The stream's reach depends only on the water left,** and less water never reaches farther. Each drop
  is caught or missed at that reach, whenever it was poured.
- **Every drop ends in one cup or on the floor,** 0.9 seconds after it left, and stays there. It's spilled
  only if no undecided shade has a raised cup under it. If several have, the first in the jury's order gets it.
- **A cupful wins a vote,** which is never taken back. A cupful is five drops more from night 11, and ten
  more from night 21.
- **A shade is passed over just when its cup can't be filled,** even by every drop in the jar or the air
  that flies far enough. Each is judged alone. It's then out of reach forever, and its cup never gains or
  loses a drop.
- **The gold post warns of the next loss.** It belongs to the undecided shade with the fewest drops to
  spare, or the farther in a tie, and stands where the first drop that this shade can't afford to miss
  would come down.
- **A raised cup that isn't trembling** is still up when a drop that you pour now comes down.
- **No cup is away for over 15 seconds.** Wherever a drop could reach an undecided shade's cup, it's raised
  there at least that often. At the very ends of the beat, that may be for just one tick.
- **The water left is rounded up,** so it reads 0.0 only when the jar is dry.
- **The verdict comes only once the whole jar is down.** The count of the votes begins as soon as the cups
  and the floor add up to the jar, and no vote changes after that.
- **An acquittal takes more votes for you than against,** counting any that Lysias won. A trial is called
  lost just when half of the jury or more are passed over, and then it can't end in an acquittal.

These are only tested.

- Each shade walks as its trade does, and leaves as soon as it's passed over. Its cup is gold while it's
  raised, and trembles before it's lowered.
- The charge gives the cupful, and the verdict names each lost juror with what they caught.
- A second of speech is a second of water at 4, 10, 25 and 125 frames a second. A frame that stalls for a
  second costs about a quarter of a second of water. A press counts in whole frames.
- A trial on the page plays out as the bare rules do, so a winning timing wins there too.

### The 210 trials

Every night has the same seven charges, speeches and numbers of jurors. Each night has its own juries,
drawn from the street's twelve trades.

It's proved that **every trial has a timing that wins a majority,** which is the one that Lysias follows.
The rest is only tested, but on every one of the 210 trials, by the real rules.

- His timing wins every vote, and a hand can follow it, since no press or pause is under a quarter of a
  second. With each press up to 0.3 seconds early or late, but just as long, it loses at most 25 of 500
  tries. With each up to a tenth of a second off, it loses none.
- One unbroken hold loses, at whichever tick of the first ten seconds it begins.
- The timing from the night before loses, and so does night 30's on night 1.
- A jury's order runs from the farthest shade to the nearest. The farther of two is the one whose beat
  stops farther from the jar.
- A jury has no trade twice, and ends with someone who can catch the last drop. No shade is quicker than
  night 1's quickest.
- Each trial keeps its character. I is gentle, V is a chorus, and VI has three far off and four near.
- No two nights give a charge the same list of trades, of beats or of rhythms.
- The juries are the same for every player on every visit. They're constants of the build, and a test has
  their checksum.

### Taking the cord from Lysias

While Lysias has the cord, the red button says "Plead it yourself", and takes it from him.

These are proved.

- **The cord can be taken** just while the jurors step down, or he pleads with water in the jar and someone
  undecided. Until it's taken, the button doesn't work the spout.
- **Taking it moves no drop and no shade,** and jurors who are stepping down carry on. The rules are the
  same whoever has the cord.
- **Once you have it, Lysias pours nothing more,** and it never goes back to him in that speech.
- **Only your own votes are sent to be saved,** and none while he has the cord. A vote is won by whoever
  poured the drop that filled the cup, so it's his even if that drop was still in the air, and yours if he
  only began the cup.

These are only tested.

- The cord is taken as soon as a mouse, a finger, Space or Enter goes down. That press doesn't speak,
  however long it lasts, and the next one does. Nobody takes it while the calendar is open.
- The speech is then yours, with your button, captions and verdict. The verdict says how many votes were his.
- His caption says when you can take the cord. When you can't, "Plead it yourself" starts the trial afresh.

### Choosing a trial

Trials can be played in any order. The night's number, above the picture, opens a calendar of all thirty.

These are proved.

- **The page opens at the first trial that isn't won,** counting from the start of the highest night that
  has a vote, and going round after night 30. With no votes, or everything won, that's night 1, trial I.
- **A chosen night opens at its first trial that isn't won,** or else at its first.
- **Choosing the night that you're in opens no trial** from the calling of the jury until the verdict,
  whoever has the cord. Any other choice of a night does.
- **The next night's first trial follows a night's last,** and night 1 follows night 30.

These are only tested.

- A trial's numeral puts up its charge, even in mid-speech, and "Start over" begins the speech again. Those
  and "Show me" stay within the night.
- After an acquittal, "Next charge" or "Another night" puts up the trial that follows.
- The calendar gives each night's trials won, and its best votes out of 43. A night can be chosen by mouse,
  finger or keyboard. Tab, Left, Right, Home and End move between nights, and Escape closes it.
- The court stands still while the calendar is open. Opening it lets go of the button, and no press speaks
  or calls a jury. However you come back to your night, the speech carries on unchanged, and that press
  doesn't speak or take the cord.

### Saving

The browser keeps a record of your best vote in each trial, and whether the sound is muted.

These are proved.

- **Adding a vote to the record** never lowers your best, or changes that of another trial or another night.
- **A trial is marked as won** just when your best saved vote is a majority, and starred when it's
  unanimous. A night gets a tick mark just when all its trials are won, and a star just when they're all
  unanimous.
- **Nothing writes to storage** but the saving of your votes and the mute button.
- **A save that fails never brings up Stet's own notice.** That's the message which Stet would otherwise
  lay over the page, where it could cover the red button.

These are only tested.

- Your votes are really kept. Each is sent to be saved as it's won, written under its own night and trial,
  and read back, even with two tabs open. Those that were saved when there was only one night belong to
  night 1.
- If your votes can't be saved, a line at the top of each verdict and charge says so, until a later vote's
  save works, which keeps them all. The sound setting has a line of its own. Neither shows during a speech,
  or covers the buttons.

### Presses

**Of a mouse's buttons, only the main one speaks or calls the jury.** That's proved for the picture, and
all else about presses is only tested.

- The spout is open until the last key, finger or left mouse button lets go. A left press that's made while
  the right button is down doesn't count.
- The spout stops when the window loses the focus, the tab is hidden, a touch is interrupted, the browser's
  menu opens or Command is pressed. Those tests have no real menu, and no Mac.
- The picture takes no press after a verdict or while Lysias has the cord, and nor does a board that covers it.
- A press works only what was under it when it went down, however long it lasts. Nothing else is worked if
  the page springs back from being scrolled, the phone is turned, the calendar opens or closes, or the red
  button changes.
- A press on a control that doesn't end in a click leaves Space and Enter working the spout.
- A double press leaves a new charge up. For three quarters of a second after "Next charge", "Another
  night" or a choice of night puts it up, no click, tap or key works "Call the jury" or the picture.
  "Start over" and "Show me", pressed elsewhere, still work at once.
- A double press doesn't go through the calendar. For three quarters of a second after a click or tap opens
  or closes it, another that goes down within 40 pixels does nothing, however long it's held. Choosing a
  night counts as closing, and so does a press outside the calendar. This doesn't hold up a key or a press
  elsewhere, so you can speak at once after Close.

### The picture and the sound

All of this is only tested.

- The picture agrees with the rules in its arc, cups, gold post, jar, puddles and signs. It all comes back
  after the browser resets its graphics. The button, the figures, the captions and the boards agree too.
- The moon is full on night 1, wanes to a sliver by night 16, and then waxes.
- The picture, the buttons, the caption and the lines about saving fit in 88 windows, from 320 by 568
  either way up, and the calendar fits in six. On an upright phone a charge or a verdict may have to be
  scrolled, and in a smaller window so may the picture.
- On an upright phone the gold post's banner is as wide as the picture, so that it can be read.
- The title is at least 150 pixels wide, or isn't drawn, in 236 windows from 120 to 1280 wide.
- The calling of the jury, each vote and the verdict have their tunes, and no note is started while the
  sound is muted. Nobody has listened to them.

### Where the proofs stop

- They cover the rules, and not the screen. That the page follows the rules and draws what they say is only
  tested, as is turning frames into ticks and presses into speech.
- It isn't proved that the game can't stop with an error. An index or a sum that the compiler can't prove
  safe is checked as the game runs.
- The proofs about saving, the mouse and choosing a night rely on Stet's model of a page, which is
  experimental.

## Known limits

- On a phone held sideways, the boards' small print is 6 to 8 pixels high.
- A swipe that begins on the picture calls the jury, and doesn't scroll.
- With high-contrast colors forced, a won trial without a star looks unwon.
- The opening tune is silent if a visit's first press is on the picture.
- A player who always starts over before the verdict isn't told of a failed save.
- An unbroken hold that begins late can be lucky, as one does after 10.5 seconds of night 26, trial I.
- Two tabs that win votes within a few milliseconds of each other can lose one.

## The code

The code is in site/src, and site/style.css says which layout each window gets.

| Files | What they have |
|-|-|
| jar, shade, hearing, last_chance | The rules of water and votes, in whole numbers |
| charges, first_juries, trades, speeches | The charges, and who hears them on night 1 |
| trials, lottery, lots | The month's 210 trials, and how the later juries are drawn |
| speechwriter | The winning timings |
| waiting | The proof that no cup is away for long |
| sitting, court, frame_clock | A trial's phases, the trial that's being heard, and its clock |
| record, saves | Your best votes, and how the browser keeps them |
| presses, double_press | Which presses do nothing, and why |
| app, stage, button, boards, calendar, docket, tally, transcript, lettering | The views |
| paint/ | The canvas, from scene.stet down to its brush and its alphabet |
| notes, sound | The drips and the lyre |

A module's tests are beside it, in a .tests file of the same name. lysias.tests has the page's tests of
Lysias, and fairness.tests says what makes a jury fair. The page tests share their steps in playing.tests
and hands.tests. The scripts in test/ cover what Stet's page tests have no step for.

Some claims and slow models, such as `way_round`, `drops_left_for` and `plain_mind`, look like copies of
the code that they check. Keep them apart from it, or one slip would change both.

Of Stet's parts, the game uses the look, the icons, and for the calendar widgets/dialog and
widgets/list_keys. It leaves these.

- widgets/dialog isn't used for a charge or a verdict, since the buttons have to work while one is up.
- extra/data_table is for rows to sort and filter, and the calendar is thirty buttons on one small screen.
- widgets/toasts would put a failed save's notice in the corner where the red button is.
- widgets/shortcuts hears a key go down, and this game also needs to hear it come up.
- widgets/tabs selects on an arrow key, which would throw away a speech in progress.
