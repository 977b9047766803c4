// Watching Lysias, and taking the cord from him, on the page.
import test_tabs { BrowserTab, css, open_tab, wait }
import ./hands { Hand, middle }
import ./playing {
  choose_night, choose_trial, figures, has_saved, open_calendar, open_court, outlast_double_press,
  trial_button, water, whereabouts,
}
import ./trials { Trial }

with test_tabs

test "Lysias wins, but it doesn't count" {
  set_time_limit(120s)
  tab = open_court()
  tab.set_frame_rate(4)
  tab.click("Show me")
  wait(1m)
  expect tab.is_visible("5 for Lysias, 0 against")
  expect tab.is_visible(trial_button(:figs))
  tab.click("Plead it yourself")
  expect tab.is_visible("Hold to speak") and figures(tab) == ["0", "3", "5", "20.0s"]
  expect tab.texts(css("[aria-current=true]")) == ["I"]
  expect tab.stored(:local, "record") is none
}

test "Lysias's votes don't count on a later night, whose jury is the same on any visit" {
  set_time_limit(240s)
  tab = open_court()
  tab.set_frame_rate(4)
  choose_night(tab, 23)
  choose_trial(tab, :living)
  tab.click("Show me")
  while not tab.is_visible(css(".board")) { wait(5s) }
  expect tab.is_visible("9 for Lysias, 0 against")
  open_calendar(tab)
  expect tab.is_visible("Night 23, 0 won, 0 of 43, not yet won")
  tab.click("Close")
  outlast_double_press()
  tab.click("Plead it yourself")
  catches = catches_of_one_hold(tab)
  expect catches.size >= 5 and whereabouts(tab) == "Night 23, VII"
  tab.close()

  other = open_tab("/", browser: "other")
  other.set_frame_rate(4)
  for night in [5, 30, 23] {
    choose_night(other, night)
    outlast_double_press()
  }

  choose_trial(other, :living)
  other.click("Start over")
  expect catches_of_one_hold(other) == catches

  // That's what the bare rules give for this night's jury.
  var hearing = Trial(23, :living).open()
  while not hearing.is_over() { hearing.tick(true) }
  for seat, shade in hearing.jury {
    caught = hearing.cups[seat]
    expect catches.has("{shade.trade.title()} {caught} of 105") == (caught < 105)
  }
}

fn catches_of_one_hold(tab: BrowserTab) -> List<Text> {
  tab.key_down("space")
  wait(26s)
  tab.texts(css(".lost li"))
}

// Lysias begins to plead two seconds after this.
fn show_the_stump() -> BrowserTab {
  tab = open_court()
  tab.set_frame_rate(4)
  choose_trial(tab, :stump)
  tab.click("Show me")
  tab
}

fn offers_cord(tab: BrowserTab) -> Bool { tab.has_text(css(".caption"), "You can take the cord") }

test "taking the cord stops the spout where it is, and the rest of the speech is the player's" {
  set_time_limit(120s)
  tab = show_the_stump()
  wait(4s)
  expect offers_cord(tab)
  tab.click("Plead it yourself")
  for pause in [0s, 7s] {
    wait(pause)
    expect figures(tab) == ["0", "2", "3", "18.0s"] and tab.is_visible("Hold to speak")
    expect tab.is_visible(css(".caption .transcript")) and not offers_cord(tab)
  }

  tab.key_down("space")
  wait(22s)
  expect tab.texts(css("h2, #button")) == ["Guilty", "Plead again"]
  expect tab.is_visible("0 for you, 3 against")
  expect tab.texts(css(".lost li")) == ["Oarsman 130 of 210", "Smith 27 of 210", "Fisher 0 of 210"]
  expect tab.is_visible("Of 1,200 drops, 157 in cups and 1,043 on the floor")
}

test "the key that takes the cord never speaks, his drops come down, and the picture then speaks" {
  set_time_limit(120s)
  (trial, frame_rate, key, repeats, pause) = each(
    (Trial(23, :living), 4, "space", 10, 0s),
    (Trial(23, :living), 4, "enter", 10, 0s),
    (Trial(1, :figs), 10, "space", 0, 3s),
  )
  tab = open_court()
  tab.set_frame_rate(frame_rate)
  choose_night(tab, trial.night)
  choose_trial(tab, trial.charge)
  tab.click("Show me")
  wait(3s)
  expect water(tab) == "19.0s"
  tab.key_down(key)
  for _ in 0..repeats {
    wait(500ms)
    tab.key_repeat(key)
    expect water(tab) == "19.0s"
  }

  tab.key_up(key)
  wait(pause)
  expect water(tab) == "19.0s"
  Hand.mouse.press(tab, middle(tab, "canvas"), time: 500ms)
  wait(1s)
  expect water(tab) == "18.5s"
}

test "a mouse or a finger takes the cord as it goes down, and only the next press speaks" {
  set_time_limit(120s)
  hand = each(Hand.all)
  tab = show_the_stump()
  wait(3s)
  tab.right_click("Plead it yourself")
  wait(1s)
  for reading in ["18.0s", "16.0s"] {
    hand.go_down(tab, middle(tab, "#button"))
    wait(2s)
    expect tab.is_visible("Hold to speak")
    hand.let_go(tab)
    wait(1s)
    expect water(tab) == reading
  }
}

test "the next press on the button speaks, however soon it comes" {
  set_time_limit(120s)
  (hand, gap) = (each(Hand.all), each(0ms, 250ms))
  tab = show_the_stump()
  wait(4s)
  hand.press(tab, middle(tab, "#button"))
  wait(gap)
  hand.go_down(tab, middle(tab, "#button"))
  wait(1s)
  expect water(tab) == "17.0s"
}

test "Space speaks after a press has taken the cord, whichever control had the focus" {
  set_time_limit(120s)
  tab = show_the_stump()
  tab.focus(each("Start over", "Plead it yourself"))
  wait(4s)
  each(Hand.all).click(tab, "Plead it yourself")
  tab.key_down("space")
  wait(1s)
  expect water(tab) == "17.0s"
}

test "a press that takes the cord and lasts until the verdict doesn't dismiss it" {
  set_time_limit(120s)
  hand = each(Hand.all)
  tab = show_the_stump()
  wait(35s)
  hand.press(tab, middle(tab, "#button"), time: 6s)
  expect tab.texts(css("h2, #button")) == ["Remembered by all", "Next charge"]
}

test "a press on the button behind the calendar doesn't take the cord" {
  set_time_limit(120s)
  hand = each(Hand.all)
  tab = show_the_stump()
  wait(3s)
  button = tab.bounding_box(css("#button"))
  open_calendar(tab)
  outlast_double_press()
  hand.press(tab, (button.x + button.width - 20.0, button.y + 20.0))
  tab.press("escape")
  wait(1s)
  expect offers_cord(tab)
}

test "jurors who are stepping down carry on, and the whole jar and its votes are the player's" {
  set_time_limit(120s)
  tab = show_the_stump()
  wait(1s)
  expect offers_cord(tab)
  tab.tap("Plead it yourself")
  tab.key_down("space")
  for reading in ["20.0s", "19.0s"] {
    wait(1s)
    expect water(tab) == reading
  }

  wait(23s)
  expect tab.texts(css("h2")) == ["Guilty"] and tab.is_visible("1 for you, 2 against")
  expect tab.texts(css(".lost li")) == ["Smith 190 of 210", "Fisher 17 of 210"]
  open_calendar(tab)
  expect tab.is_visible("Night 1, 0 won, 1 of 43, not yet won")
}

test "with nobody undecided, in the count and at his verdict, the trial starts afresh" {
  set_time_limit(120s)
  (time, left, boards) = each((34s, "1.5s", 0), (37s, "0.0s", 0), (39s, "0.0s", 1))
  tab = show_the_stump()
  wait(2s + time)
  expect figures(tab) == ["3", "2", "0", left] and tab.count(css(".board")) == boards
  expect not offers_cord(tab)
  tab.click("Plead it yourself")
  expect figures(tab) == ["0", "2", "3", "20.0s"] and tab.is_visible("Hold to speak")

  // The jury has to step down again.
  tab.key_down("space")
  wait(3s)
  expect water(tab) == "19.0s"
}

test "neither the picture nor the key that closes the calendar takes the cord" {
  set_time_limit(120s)
  tab = open_court()
  tab.set_frame_rate(4)
  tab.click("Show me")
  wait(3s)
  for hand in Hand.all { hand.click(tab, css("canvas")) }
  open_calendar(tab)
  tab.press_in("Close", "space")
  expect offers_cord(tab)
  wait(40s)
  expect tab.is_visible("5 for Lysias, 0 against")
}

test "once the cord is taken, Show me and Start over still begin again" {
  set_time_limit(120s)
  control = each("Show me", "Start over")
  tab = show_the_stump()
  wait(4s)
  tab.click("Plead it yourself")
  tab.click(control)
  wait(2s)
  expect figures(tab) == ["0", "2", "3", "20.0s"]
  if control == "Show me" {
    wait(39s)
    expect tab.is_visible("3 for Lysias, 0 against")
  } else {
    wait(5s)
    expect water(tab) == "20.0s"
    tab.key_down("space")
    wait(1s)
    expect water(tab) == "19.0s"
  }
}

test "the verdict counts the votes that Lysias won, and the record doesn't" {
  set_time_limit(120s)

  // At 33 seconds he has filled two cups, and the drop that fills the third is in the air. At 14 he
  // has filled one, and at 2 he has only begun it.
  (time, votes, his) = each((33s, 3, 3), (14s, 3, 1), (2s, 1, 0))
  tab = show_the_stump()
  wait(2s + time)
  tab.press("space")
  tab.key_down("space")
  wait(22s)
  var terms: List<Text> = ["{votes} for you, {3 - votes} against"]
  if his > 0 { terms.push("Your record omits the {his} that Lysias won") }
  expect tab.texts(css(".terms span")) == terms

  if his == votes {
    expect tab.stored(:local, "record") is none
  } else {
    expect has_saved(tab, "\"stump\":{votes - his}")
  }
}
