// Opening a breakdown's screen, and reading it.
import test_tabs { BrowserTab, css }
import server/scenarios { TestClient }

// The window has its size before the screen is drawn, since that may scroll it.
pub fn open_breakdown(who: TestClient, breakdown: Str, width: Int) -> BrowserTab {
  tab = who.open_tab("/")
  tab.resize(width, 800)
  tab.visit("/breakdowns/{breakdown}")
  tab
}

pub fn alerts(tab: BrowserTab) -> List<Text> { tab.texts(css(".alert")) }
