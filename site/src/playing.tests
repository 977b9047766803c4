// Steps that the page tests share.
import test_tabs { BrowserTab, css, open_tab, wait }

// With ten frames a second, each frame is six ticks.
pub fn open_court() -> BrowserTab {
  tab = open_tab("/")
  tab.set_frame_rate(10)
  tab
}

pub fn call_jury(tab: BrowserTab) {
  tab.click("Call the jury")
  wait(2s)
}

pub fn water(tab: BrowserTab) -> Text { tab.texts(css(".water"))[0] }

// The votes, the votes needed, the jurors in reach and the water.
pub fn figures(tab: BrowserTab) -> List<Text> { tab.texts(css(".tally dd")) }
