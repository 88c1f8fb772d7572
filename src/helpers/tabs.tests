// Opening a breakdown's screen, and reading it.
import test_tabs { BrowserTab, css }

pub fn alerts(tab: BrowserTab) -> List<Text> { tab.texts(css(".alert")) }
