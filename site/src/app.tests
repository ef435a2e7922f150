import test_tabs { css, open_tab }
import ./page_helpers { click_at, lengths }

with test_tabs

test "the page fits a phone and a tablet, and a click still lands on its gap" {
  tab = open_tab("/")
  tab.resize(each(340, 920), 800)
  expect not tab.overflows_horizontally(css("html"))
  click_at(tab, 250, 300)
  expect lengths(tab) == "26 24 24 20 14 12 6 6"
}

test "nothing breaks under random use" {
  set_time_limit(120s)
  open_tab("/").run_random_steps(40)
}
