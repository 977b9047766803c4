// What the browser keeps, and what the page says when it can't.
import test_tabs { BrowserTab, becomes_true, css, wait }
import ./app { misfits }
import ./charges { Charge }
import ./hands { Hand, middle }
import ./playing {
  call_jury, choose_night, choose_trial, figures, has_saved, open_calendar, open_court,
  open_touch_screen, plead, reload_with, speak, trial_button, water, whereabouts, win,
}
import ./trials { Trial }

with test_tabs

test "a win is kept, and the next visit opens at the next trial" {
  set_time_limit(120s)
  tab = open_court()
  win(tab, Trial(1, :figs))
  tab.reload()
  expect tab.texts(css("h2")) == ["The Plucked Man"]
  expect tab.is_visible(trial_button(:figs, standing: "remembered by all"))
  expect tab.is_visible(trial_button(:rooster))
  expect tab.texts(css(".trial.unanimous")) == ["I"]
}

test "losing a trial that's been won keeps its votes and its mark" {
  set_time_limit(120s)
  tab = open_court()
  reload_with(tab, `"figs":4`)
  tab.click(trial_button(:figs, standing: "acquitted"))
  call_jury(tab)
  speak(tab, 24s)
  expect tab.texts(css("h2, #button")) == ["Guilty", "Plead again"]
  expect tab.is_visible("2 for you, 3 against")
  expect has_saved(tab, `"figs":4`) and tab.texts(css(".trial.acquitted")) == ["I"]
}

test "each vote is saved as it's won, and two tabs that plead at once both keep theirs" {
  set_time_limit(120s)
  (first, second) = (open_court(), open_court())
  choose_trial(second, :stump)
  for tab in [first, second] {
    tab.set_frame_rate(4)
    tab.click("Call the jury")
    tab.key_down("space")
  }

  wait(20s)
  expect figures(first)[0] == "2" and figures(second)[0] == "1"
  expect has_saved(first, `"figs":2,"stump":1`)
}

test "two tabs on different nights each keep their votes, for that night alone" {
  set_time_limit(240s)
  (first, second) = (open_court(), open_court())
  second.set_frame_rate(4)
  for (tab, night, votes) in [(first, 4, 3), (second, 9, 2)] {
    choose_night(tab, night)
    plead(tab, Trial(night, :figs), votes)
  }

  var month = List.filled_by(30, i => "{i + 1}, 0 won, 0 of 43")
  month[3] = "4, 1 won, 3 of 43"
  month[8] = "9, 0 won, 2 of 43"
  for tab in [first, second] {
    tab.reload()
    expect whereabouts(tab) == "Night 9, I"
    open_calendar(tab)
    expect tab.texts(css(".night > *")).chunks(3).map(parts => parts.join(", ")) == month
    tab.click(css("#night-4"))
    expect whereabouts(tab) == "Night 4, II"
  }
}

const one_night = `"figs":5,"rooster":3,"stump":2,"noses":4,"snoring":4,"moon":4,"living":5`
const narrowly_won = `"figs":3,"rooster":3,"stump":3,"noses":4,"snoring":4,"moon":4,"living":5`

test "votes from when there was only one night are night 1's, and once that's won night 2 begins" {
  tab = open_court()
  expect whereabouts(tab) == "Night 1, I"
  for votes in [narrowly_won, one_night] {
    reload_with(tab, votes)
    expect whereabouts(tab) == "Night 2, I" and tab.count(css(".trial.open")) == 7
    expect tab.texts(css("h2")) == ["The Sacred Figs"]
  }

  open_calendar(tab)
  expect tab.texts(css(".night.acquitted > *")) == ["1", "7 won", "27 of 43"]
  expect tab.count(css(".night.unanimous")) == 0
  tab.click("Night 1, 7 won, 27 of 43, acquitted")
  expect whereabouts(tab) == "Night 1, I" and tab.texts(css(".trial.unanimous")) == ["I"]
  expect tab.count(css(".trial.acquitted")) == 6

  reload_with(tab, one_night.replace(`"noses":4`, `"noses":3`))
  expect whereabouts(tab) == "Night 1, IV"
}

test "a record that can't be read is a fresh start" {
  tab = open_court()
  tab.store(:local, "record", "[nonsense")
  tab.reload()
  expect tab.texts(css("h2")) == ["The Sacred Figs"]
}

test "muting is remembered, and the space bar doesn't undo it" {
  tab = open_court()
  tab.click("Mute")
  tab.press("space")
  expect tab.is_visible("Hold to speak")
  tab.reload()
  expect tab.is_visible("Unmute")
}

const votes_notice = "Your votes can't be saved on this device."
const sound_notice = "The sound setting won't outlast this visit."

test "with storage full the red button still speaks, and the verdict says that votes aren't kept" {
  set_time_limit(120s)
  is_full = each(true, false)
  tab = open_touch_screen(390, 664)
  tab.set_storage_full(is_full)
  call_jury(tab)
  Hand.finger.go_down(tab, middle(tab, "#button"))
  expect becomes_true(10s, () => figures(tab)[0] == "1")
  Hand.finger.let_go(tab)
  expect water(tab) == "17.6s"

  Hand.finger.go_down(tab, middle(tab, "#button"))
  wait(1s)
  expect water(tab) == "16.6s"
  wait(20s)
  Hand.finger.let_go(tab)
  expect tab.is_visible("Guilty") and tab.is_visible(votes_notice) == is_full
  tab.tap("Plead again")
  expect tab.is_visible("Hold to speak")
}

test "a vote that couldn't be saved still counts, and the next save that works keeps it" {
  set_time_limit(120s)
  tab = open_court()
  tab.set_storage_full(true)
  choose_trial(tab, :stump)
  call_jury(tab)
  speak(tab, 24s)
  expect tab.is_visible("1 for you, 2 against") and tab.is_visible(votes_notice)
  open_calendar(tab)
  expect tab.is_visible("Night 1, 0 won, 1 of 43, not yet won")
  tab.press("escape")

  tab.set_storage_full(false)
  choose_trial(tab, :figs)
  call_jury(tab)
  speak(tab, 24s)
  expect tab.is_visible("Guilty") and not tab.is_visible(votes_notice)
  tab.reload()
  open_calendar(tab)
  expect tab.is_visible("Night 1, 0 won, 3 of 43, not yet won")
  expect has_saved(tab, `"stump":1,"figs":2`)
}

// These are Stet's own notices, and the game's.
const notices = "[role=alert], [role=status], .unsaved"

test "when nothing can be saved, the notices can be read in any window, and cover nothing" {
  set_time_limit(300s)
  tab = open_court()
  tab.set_frame_rate(4)
  tab.set_storage_full(true)
  tab.click("Mute")

  // This trial has the tallest verdict.
  choose_trial(tab, :living)
  expect misfits(tab, parts: "#button, .docket button, {notices}") == []
  plead(tab, Trial(1, :living), 1)
  expect misfits(tab, parts: "canvas, #button, .tally, {notices}") == []

  tab.key_down("space")
  wait(24s)
  expect tab.texts(css(notices)) == [votes_notice, sound_notice]
  expect misfits(tab, parts: "#button, .docket button, {notices}") == []
}

test "a board speaks of the votes or the sound just while they aren't being kept" {
  set_time_limit(240s)
  tab = open_court()
  tab.set_frame_rate(4)
  tab.set_storage_full(true)
  tab.click("Mute")
  tab.set_storage_full(false)
  expect notices_after_a_vote(tab, :figs) == [sound_notice]
  tab.click("Unmute")
  tab.set_storage_full(true)

  // This speech is no better than the one that's saved, so nothing is lost.
  expect notices_after_a_vote(tab, :figs) == []
  expect notices_after_a_vote(tab, :stump) == [votes_notice]
  tab.set_storage_full(false)
  expect notices_after_a_vote(tab, :stump) == []
  expect has_saved(tab, `"figs":1,"stump":1`)
}

// Wins one vote, and leaves for the charge.
fn notices_after_a_vote(tab: BrowserTab, charge: Charge) -> List<Text> {
  choose_trial(tab, charge)
  call_jury(tab)
  tab.key_down("space")
  expect becomes_true(10s, () => figures(tab)[0] == "1")
  tab.key_up("space")
  choose_trial(tab, charge)
  tab.texts(css(notices))
}
