// Reads the panel.
import test_tabs { BrowserTab, css, in_row }

// A rumor's row in the list, such as "Saffron 215 suppers left 337".
pub fn row_of(tab: BrowserTab, name: Str) -> Text { tab.texts(in_row(name, css("button")))[0] }

pub fn stacks(tab: BrowserTab) -> Int { tab.count(css(".rumor:not(.outdated)")) }
