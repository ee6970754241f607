// Steps and readings that the page's tests share.
import test_tabs { BrowserTab, css, open_tab, role }

// In this dinner the Swallower holds the Anglerfish and the Coffinfish. Inside the Anglerfish is
// the Eelpout, which holds the Barreleye and the Fangtooth. The Barreleye holds the Dragonfish.
pub fn open_lunch() -> BrowserTab { open_tab("/") }

pub fn pick(tab: BrowserTab, name: Str) { tab.click(role(:button, name)) }

pub fn ask(tab: BrowserTab, first: Str, second: Str) {
  pick(tab, first)
  pick(tab, second)
  tab.click("Ask")
}

pub fn picked(tab: BrowserTab) -> List<Text> { tab.texts(css(".swimmer[aria-pressed=true]")) }

pub fn speech(tab: BrowserTab) -> List<Text> { tab.texts(css(".speech p")) }

// The questions asked, the solver's score and the number of nestings that fit.
pub fn figures(tab: BrowserTab) -> List<Text> { tab.texts(css(".figures dd")) }

pub fn notes(tab: BrowserTab) -> List<Text> { tab.texts(css(".shorthand")) }
