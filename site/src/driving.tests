// Steps that the page tests share.
import test_tabs { BrowserTab, css, open_tab }

pub fn open_hearing() -> BrowserTab {
  tab = open_tab("/")
  tab.click("Begin the hearing")
  tab
}

// The words of the latest exchange.
pub fn heard(tab: BrowserTab) -> List<Text> { tab.texts(css(".exchange .words")) }
