import test_tabs { css, wait }
import ./charges { Charge }
import ./playing {
  call_jury, choose_night, choose_trial, figures, open_court, outlast_double_press, speak,
  whereabouts, win,
}
import ./trials { Trial }

with test_tabs

test "talking without a pause loses, and a key that's still down leaves the verdict up" {
  set_time_limit(120s)
  tab = open_court()
  expect tab.texts(css("h2")) == ["The Sacred Figs"] and tab.is_visible("You need 3 votes of 5")
  call_jury(tab)
  tab.key_down("space")
  wait(24s)
  tab.key_repeat("space")
  tab.key_up("space")
  expect tab.texts(css("h2")) == ["Guilty"] and tab.is_visible("2 for you, 3 against")
  expect tab.has_text(css(".lead"), "scarecrow")

  // The baker and the potter caught 80 each, the weaver 57 and the smith 60.
  expect tab.is_visible("Of 1,200 drops, 277 in cups and 923 on the floor")
  heard = tab.texts(css(".board .transcript mark")).join(" ")
  expect heard == "of Athens, look at deny the figs. They Is it a crime I cried at your"

  tab.click("Plead again")
  wait(3s)
  expect tab.is_visible("Hold to speak") and figures(tab) == ["0", "3", "5", "20.0s"]
}

test "the charge gives the cupful, and the verdict says what each lost juror caught" {
  set_time_limit(120s)
  tab = open_court()
  choose_trial(tab, :stump)
  expect tab.is_visible("A cupful is 210 drops")
  call_jury(tab)
  tab.key_down("space")
  wait(24s)
  expect tab.texts(css("h2")) == ["Guilty"] and tab.is_visible("1 for you, 2 against")
  expect tab.texts(css(".lost li")) == ["Smith 190 of 210", "Fisher 17 of 210"]
  expect tab.is_visible("Of 1,200 drops, 417 in cups and 783 on the floor")
}

test "a late unbroken hold can be lucky, and a bare majority marks the trial but earns no star" {
  set_time_limit(120s)
  tab = open_court()
  choose_night(tab, 26)
  outlast_double_press()
  call_jury(tab)
  wait(10.5s)
  speak(tab, 24s)
  expect tab.texts(css("h2, #button")) == ["Acquitted", "Next charge"]
  expect tab.is_visible("3 for you, 2 against")
  expect tab.texts(css(".lost li")) == ["Potter 35 of 90", "Baker 0 of 90"]
  expect tab.is_visible("Of 1,200 drops, 305 in cups and 895 on the floor")
  expect tab.texts(css(".trial.acquitted")) == ["I"] and tab.count(css(".trial.unanimous")) == 0
}

test "a verdict that names all nine jurors stays inside the picture" {
  set_time_limit(120s)
  tab = open_court()
  tab.set_frame_rate(4)
  choose_trial(tab, :living)
  call_jury(tab)
  wait(1s)
  tab.key_down("space")
  wait(24s)
  expect tab.count(css(".lost li")) == 9
  for (width, height) in [(568, 320), (844, 390), (1280, 800)] {
    tab.resize(width, height)
    (board, picture) = (tab.bounding_box(css(".board")), tab.bounding_box(css("canvas")))
    expect picture.y <= board.y and board.y + board.height <= picture.y + picture.height
  }
}

test "the winning timing wins when it's played on the space bar, and leads to the next charge" {
  set_time_limit(120s)
  tab = open_court()
  win(tab, Trial(1, :figs))
  expect tab.texts(css("h2")) == ["Remembered by all"] and tab.is_visible("5 for you, 0 against")
  expect tab.has_text(css(".lead"), "twelfth") and tab.count(css(".lost")) == 0
  tab.click("Next charge")
  expect tab.texts(css("h2")) == ["The Plucked Man"]
}

test "winning the last trial ends the night, and another can begin" {
  set_time_limit(240s)
  tab = open_court()
  choose_trial(tab, :living)
  win(tab, Trial(1, :living))
  expect tab.is_visible("9 for you, 0 against") and tab.has_text(css(".lead"), "repaint")
  tab.click("Another night")
  expect tab.texts(css("h2")) == ["The Sacred Figs"] and whereabouts(tab) == "Night 2, I"
}

test "when all of night 30 has been won in order, night 1 follows it" {
  set_time_limit(900s)
  tab = open_court()
  choose_night(tab, 30)
  for charge in Charge.all[..6] {
    win(tab, Trial(30, charge))
    tab.click("Next charge")
  }

  expect tab.texts(css(".terms span")) == ["A cupful is 105 drops", "You need 5 votes of 9"]
  win(tab, Trial(30, :living))
  expect whereabouts(tab) == "Night 30, VII" and tab.count(css(".trial.unanimous")) == 7
  tab.double_click("Another night")
  for _ in 0..2 {
    expect whereabouts(tab) == "Night 1, I"
    expect tab.texts(css("h2, #button")) == ["The Sacred Figs", "Call the jury"]
    tab.reload()
  }
}
