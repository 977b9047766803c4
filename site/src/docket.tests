import test_tabs { css, role, wait }
import ./hands { slide_off }
import ./playing {
  call_jury, choose_trial, figures, has_saved, open_court, scene, speak, trial_button, water,
}

with test_tabs

test "each trial's button gives its numeral, its title and how it stands" {
  tab = open_court()
  for label in [
    "I, The Sacred Figs", "II, The Plucked Man", "III, The Olive Stump", "IV, The Stone Noses",
    "V, The Tragic Snore", "VI, The Moon Insulted", "VII, Being Alive",
  ] {
    expect tab.is_visible("{label}, not yet won")
  }
}

test "after a trial is chosen from the keyboard, the space bar calls the jury" {
  tab = open_court()
  tab.press_in(trial_button(:living), "space")
  expect tab.is_visible("You need 5 votes of 9") and figures(tab) == ["0", "5", "9", "20.0s"]
  tab.press("space")
  expect tab.is_visible("Hold to speak")
}

test "the numeral of the trial that I'm in puts its charge up again, and my vote stays saved" {
  tab = open_court()
  call_jury(tab)
  speak(tab, 4s)
  expect figures(tab)[0] == "1" and water(tab) == "16.0s"
  choose_trial(tab, :figs)
  expect scene(tab) == "Night 1, I, The Sacred Figs, 20.0s, Call the jury"
  expect figures(tab)[0] == "0" and has_saved(tab, `"figs":1`)
  tab.press("space")
  expect scene(tab) == "Night 1, I, 20.0s, Hold to speak"
}

// The controls are found on the page, so this covers any that's added.
test "the keys still speak after a press on any control that doesn't end in a click" {
  set_time_limit(120s)
  (key, is_right_click) = each(("space", false), ("enter", true))
  tab = open_court()
  call_jury(tab)
  labels = tab.texts(role(:button))
  expect labels.has("Show me")

  for done, label in labels {
    control = css("button", text: label)
    if is_right_click { tab.right_click(control) } else { slide_off(tab, control) }
    speak(tab, 1s, key: key)
    expect water(tab) == "{19 - done}.0s" and tab.is_visible("Mute")
  }
}

test "starting over in the middle of a word fills the jar and stops the spout" {
  tab = open_court()
  call_jury(tab)
  tab.key_down("enter")
  wait(1s)
  expect water(tab) == "19.0s"
  tab.click("Start over")
  wait(3s)
  expect water(tab) == "20.0s"
}
