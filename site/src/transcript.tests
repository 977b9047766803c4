import test_tabs { css, wait }
import ./playing { call_jury, open_court }

test "the speech stops when the water does, and goes on from the same word" with test_tabs {
  tab = open_court()
  call_jury(tab)

  // Each press is 48 drops, and each letter takes about 3.4.
  for said in ["Shades of Athens,", "Shades of Athens, look at my"] {
    tab.key_down("space")
    wait(800ms)
    tab.key_up("space")
    wait(1s)
    expect tab.texts(css(".transcript")) == [said]
  }
}
