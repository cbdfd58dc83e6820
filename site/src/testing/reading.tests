// Reads the panel.
import test_tabs { BrowserTab, css, in_row }
import ../life/totals { Totals }

// A rumor's row in the list, such as "Saffron 215 suppers left 337".
pub fn row_of(tab: BrowserTab, name: Str) -> Text { tab.texts(in_row(name, css("button")))[0] }

pub fn stacks(tab: BrowserTab) -> Int { tab.count(css(".rumor:not(.outdated)")) }

// ## The totals

pub fn all_time(tab: BrowserTab) -> Totals {
  [suppers, wasted_trips, turned_back, _] = figures_in(tab, ".total") else panic("there are four")
  Totals { suppers, wasted_trips, turned_back }
}

pub fn no_idea(tab: BrowserTab) -> Int { figures_in(tab, ".total")[3] }

pub fn last_minute(tab: BrowserTab) -> Totals {
  [suppers, wasted_trips, turned_back] =
    figures_in(tab, ".recent", ending: " last min") else panic("there are three")
  Totals { suppers, wasted_trips, turned_back }
}

// Each has to be written exactly as the panel should write it.
fn figures_in(tab: BrowserTab, selector: Str, ending: Str = "") -> List<Int> {
  tab.texts(css(selector)).map(text => {
    figure = text.cut(' ').0.replace(",", "").to_int() else panic("it isn't a number")
    expect text == "{figure.with_commas()}{ending}"
    figure
  })
}
