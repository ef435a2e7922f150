// Steps that size, scroll and point at the window. A place is in pixels from its top left corner.
import test_tabs { BrowserTab, css, open_tab }
import ./shapes { Point }

pub fn tab_of_size(width: Int, height: Int, address: Str = "/") -> BrowserTab {
  tab = open_tab(address)
  tab.resize(width, height)
  tab
}

// Turns the wheel down, and leaves the mouse where it is.
pub fn scroll(tab: BrowserTab, pixels: F64) { tab.scroll_by(css("body"), 0.0, pixels) }

// The same place, from the page's top left corner.
pub fn on_page(tab: BrowserTab, place: Point) -> Point {
  page = tab.bounding_box(css("body"))
  place - Point { x: page.x, y: page.y }
}

pub fn point_in_window(tab: BrowserTab, place: Point) {
  at = on_page(tab, place)
  tab.point_at(css("body"), at.x, at.y)
}

// Unlike `tab.click`, this lands on whatever is on top under the mouse.
pub fn click_in_place(tab: BrowserTab) {
  tab.pointer_down()
  tab.pointer_up()
}
