// Steps that the page tests share.
import test_tabs { BrowserTab, css, open_tab }

pub fn open_season(number: Int) -> BrowserTab {
  tab = open_tab("/")
  pick_season(tab, number)
  tab
}

pub fn pick_season(tab: BrowserTab, number: Int) {
  tab.click(css(".seasons [role=tab]:nth-child({number})"))
}

pub fn step(tab: BrowserTab, times: Int) {
  for _ in 0..times { tab.click("Step forward") }
}

pub fn caption(tab: BrowserTab) -> Text { tab.texts(css(".caption"))[0] }
