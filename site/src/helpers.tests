import test_tabs { BrowserTab, css, open_tab, wait }

// A tab that's ready to play Monday. It has few frames, so that a day passes quickly.
pub fn open_game() -> BrowserTab {
  tab = open_tab("/")
  tab.set_frame_rate(8)
  tab
}

// Starts the day with Space held, and stops halfway through its first beat. From there, each wait
// of a quarter of a second plays exactly one more.
pub fn start(tab: BrowserTab) {
  tab.key_down("space")
  wait(125ms)
}

pub fn hot_measures(tab: BrowserTab) -> Int { tab.count(css(".water .measure.hot")) }

pub fn is_held(tab: BrowserTab) -> Bool { tab.attribute("Hot water", "aria-pressed") == "true" }
