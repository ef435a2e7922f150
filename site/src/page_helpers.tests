// Steps and questions that the page tests share. Points are in the picture's units, 100 to a panel.
import test_tabs { BrowserTab, css }

pub fn visitors_at(tab: BrowserTab, x: Int, y: Int) -> Int {
  tab.count(css(".visitor[transform='translate({x}.0 {y}.0)']"))
}
