// Steps that the page tests share.
import test_tabs { BrowserTab, becomes_true, css, open_blank_tab, open_tab, wait }
import ./speechwriter { Hold, winning_timing }
import ./trials { Trial }

// With ten frames a second, each frame is six ticks.
pub fn open_court() -> BrowserTab {
  tab = open_tab("/")
  tab.set_frame_rate(10)
  tab
}

pub fn open_touch_screen(width: Int, height: Int) -> BrowserTab {
  tab = open_blank_tab()
  tab.add_touch_screen()
  tab.resize(width, height)
  tab.visit("/")
  tab.set_frame_rate(10)
  tab
}

// Opens the page again, with nothing saved but these votes.
pub fn reload_with(tab: BrowserTab, votes: Str) {
  tab.store(:local, "record", "\{\"best_votes\":\{{votes}}}")
  tab.reload()
}

pub fn open_calendar(tab: BrowserTab) { tab.click(css(".tonight")) }

pub fn choose_night(tab: BrowserTab, night: Int) {
  open_calendar(tab)
  tab.click(css("#night-{night}"))
}

// The night and the trial that the docket shows, such as "Night 4, II".
pub fn whereabouts(tab: BrowserTab) -> Text {
  tab.texts(css(".trial[aria-current=true], .tonight")).reversed().join(", ")
}

pub fn call_jury(tab: BrowserTab) {
  tab.click("Call the jury")
  wait(2s)
}

// This leaves 18.0s of water, with the last drops still in the air.
pub fn begin_speech(tab: BrowserTab) {
  call_jury(tab)
  tab.key_down("space")
  wait(2s)
  tab.key_up("space")
}

pub fn water(tab: BrowserTab) -> Text { tab.texts(css(".water"))[0] }

// The votes, the votes needed, the jurors in reach and the water.
pub fn figures(tab: BrowserTab) -> List<Text> { tab.texts(css(".tally dd")) }

pub fn win(tab: BrowserTab, trial: Trial) {
  plead(tab, trial, trial.jury().size)
  expect becomes_true(20s, () => tab.is_visible(css(".board")))
}

// Plays the speechwriter's timing by hand. It's in quarters of a second, so that's one frame each.
pub fn plead(tab: BrowserTab, trial: Trial, votes: Int) {
  tab.set_frame_rate(4)
  wait(1s)
  call_jury(tab)
  var clock = 0
  for hold in holds_for(trial, votes) {
    wait(1s * (hold.from - clock) / 60)
    tab.key_down("space")
    wait(1s * (hold.to - hold.from) / 60)
    tab.key_up("space")
    clock = hold.to
  }

  wait(4s)
}

// As much of the winning timing as it takes to win this many votes.
fn holds_for(trial: Trial, votes: Int) -> List<Hold> {
  timing = winning_timing(trial)
  var hearing = trial.open()
  while hearing.votes() < votes { hearing.tick(timing.is_held(hearing.clock)) }
  end = hearing.clock
  timing.holds.filter(hold => hold.from < end).map(hold => Hold { ..hold, to: min(hold.to, end) })
}
