// Steps and questions that the page tests share.
import test_tabs { BrowserTab, css, open_tab, wait }

// Every frame paints the map, so a low frame rate keeps the tests quick.
pub fn open_page(address: Str = "/") -> BrowserTab {
  tab = open_tab(address)
  tab.set_frame_rate(10)
  wait(200ms)
  tab
}

pub fn lit_keys(tab: BrowserTab) -> List<Text> { tab.texts(css(".keys [aria-pressed=true]")) }

// The ruler, the length of the coast and its dimension.
pub fn measurements(tab: BrowserTab) -> List<Text> { tab.texts(css(".sea dd")) }

// Waits for the map to finish zooming.
pub fn settle() { wait(2500ms) }
