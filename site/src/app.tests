import test_tabs { css, open_tab }

with test_tabs

test "every screen fits a phone" {
  set_time_limit(120s)
  tab = open_tab("/")
  tab.resize(360, 740)
  for screen in ["Queue", "Seedlings", "Keep list", "Crosses"] {
    tab.click(screen)
    expect not tab.overflows_horizontally(css("html"))
  }
}
