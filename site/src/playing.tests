// Steps that the page tests share.
import test_tabs { BrowserTab, becomes_true, css, open_blank_tab, open_tab, wait }
import ./charges { Charge }
import ./speechwriter { Hold, winning_timing }
import ./trials { Trial }

// With ten frames a second, each frame is six ticks.
pub fn open_court() -> BrowserTab {
  tab = open_tab("/")
  tab.set_frame_rate(10)
  tab
}

pub fn open_touch_screen(width: Int, height: Int) -> BrowserTab {
  tab = open_blank_tab()
  tab.add_touch_screen()
  tab.resize(width, height)
  tab.visit("/")
  tab.set_frame_rate(10)
  tab
}

// Opens the page again, with nothing saved but these votes.
pub fn reload_with(tab: BrowserTab, votes: Str) {
  tab.store(:local, "record", record_of(votes))
  tab.reload()
}

// Whether these votes are saved, and no others.
pub fn has_saved(tab: BrowserTab, votes: Str) -> Bool {
  tab.stored(:local, "record") == record_of(votes)
}

fn record_of(votes: Str) -> Text { "\{\"best_votes\":\{{votes}}}" }

// This finds the button only while its trial stands so.
pub fn trial_button(charge: Charge, standing: Str = "not yet won") -> Text {
  "{charge.numeral}, {charge.title}, {standing}"
}

pub fn choose_trial(tab: BrowserTab, charge: Charge) { tab.click(trial_button(charge)) }

// After this, the next press can't be taken for the second half of a double press.
pub fn outlast_double_press() { wait(1s) }

pub fn open_calendar(tab: BrowserTab) { tab.click(css(".tonight")) }

pub fn choose_night(tab: BrowserTab, night: Int) {
  open_calendar(tab)
  tab.click(css("#night-{night}"))
}

// The night and the trial that the docket shows, such as "Night 4, II".
pub fn whereabouts(tab: BrowserTab) -> Text {
  tab.texts(css(".trial[aria-current=true], .tonight")).reversed().join(", ")
}

pub fn call_jury(tab: BrowserTab) {
  tab.click("Call the jury")
  wait(2s)
}

pub fn speak(tab: BrowserTab, time: Duration, key: Str = "space") {
  tab.key_down(key)
  wait(time)
  tab.key_up(key)
}

// This leaves 18.0s of water, with the last drops still in the air.
pub fn begin_speech(tab: BrowserTab) {
  call_jury(tab)
  speak(tab, 2s)
}

pub fn is_pressed(tab: BrowserTab) -> Bool {
  state = tab.attribute("Hold to speak", "aria-pressed")
  expect state == "true" or state == "false"
  state == "true"
}

pub fn water(tab: BrowserTab) -> Text { tab.texts(css(".water"))[0] }

// The votes, the votes needed, the jurors in reach and the water.
pub fn figures(tab: BrowserTab) -> List<Text> { tab.texts(css(".tally dd")) }

// All that a press could change: the trial, the boards, the water, the button and the sound.
pub fn scene(tab: BrowserTab) -> Text {
  sound = if tab.count(css("[aria-label=Mute]")) == 1 { "" } else { ", muted" }
  "{whereabouts(tab)}, {tab.texts(css("h2, .water, #button")).join(", ")}{sound}"
}

pub fn win(tab: BrowserTab, trial: Trial) {
  plead(tab, trial, trial.jury().size)
  expect becomes_true(20s, () => tab.is_visible(css(".board")))
}

// Plays the speechwriter's timing by hand. It's in quarters of a second, so that's one frame each.
pub fn plead(tab: BrowserTab, trial: Trial, votes: Int) {
  tab.set_frame_rate(4)
  outlast_double_press()
  call_jury(tab)
  var clock = 0
  for hold in holds_for(trial, votes) {
    wait(1s * (hold.from - clock) / 60)
    speak(tab, 1s * (hold.to - hold.from) / 60)
    clock = hold.to
  }

  wait(4s)
}

// As much of the winning timing as it takes to win this many votes.
fn holds_for(trial: Trial, votes: Int) -> List<Hold> {
  timing = winning_timing(trial)
  var hearing = trial.open()
  while hearing.votes() < votes { hearing.tick(timing.is_held(hearing.clock)) }
  end = hearing.clock
  timing.holds.filter(hold => hold.from < end).map(hold => Hold { ..hold, to: min(hold.to, end) })
}
