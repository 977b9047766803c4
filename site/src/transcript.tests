import test_tabs { css, wait }
import ./playing { call_jury, choose_trial, figures, open_court, speak }

test "the speech stops when the water does, and goes on from the same word" with test_tabs {
  tab = open_court()
  call_jury(tab)

  // Each press is 48 drops, and each letter takes about 3.4.
  for said in ["Shades of Athens,", "Shades of Athens, look at my"] {
    speak(tab, 800ms)
    wait(1s)
    expect tab.texts(css(".transcript")) == [said]
  }
}

test "the caption says when a majority has gone out of reach" with test_tabs {
  set_time_limit(120s)
  tab = open_court()
  choose_trial(tab, :snoring)
  call_jury(tab)
  tab.key_down("space")

  // The fourth of the seven is passed when the 871st drop is down, after 15.42 seconds.
  wait(15.4s)
  expect not tab.has_text(css(".caption"), "too many to win") and figures(tab)[2] == "3"
  wait(100ms)
  expect tab.has_text(css(".caption"), "too many to win") and figures(tab)[2] == "2"
}

test "a player who needs one more vote, and can get it, isn't told to give up" with test_tabs {
  set_time_limit(120s)
  tab = open_court()
  call_jury(tab)
  tab.key_down("space")
  wait(14s)
  expect figures(tab) == ["2", "3", "2", "6.0s"]
  expect tab.has_text(css(".caption"), "Shades of Athens")
  expect not tab.has_text(css(".caption"), "too many to win")
}
