// What has to hold on every screen. The tests of each subject are in page_tests/.
import test_tabs { css, open_tab }
import ./page_tests/helpers/page { card_name, places_filled }
import ./page_tests/helpers/saves { store_season }
import ./page_tests/helpers/trials { open_small_trial }
import ./rules/selection { Selection }
import ./rules/small_trial { small_trial }
import ./season { Season }

with test_tabs

test "every screen fits a phone" {
  set_time_limit(120s)
  tab = open_tab("/")
  tab.resize(360, 740)
  for screen in ["Queue", "Seedlings", "Keep list", "Crosses"] {
    tab.click(screen)
    expect not tab.overflows_horizontally(css("html"))
  }
}

test "every bar of ancestry fits in what holds it, on any screen and at any width" {
  set_time_limit(120s)
  tab = open_small_trial(verdicts: [:kept, :waiting, :kept, :kept])
  tab.click("Crosses")
  tab.type("Kinship limit", "0.25")
  for screen in ["Queue", "Keep list", "Crosses"] {
    tab.click(screen)
    for width in [360, 700, 1280, 1920] {
      tab.resize(width, 800)
      bars = tab.bounding_boxes(css(".mix-bar"))
      expect not bars.is_empty()
      for holder in tab.bounding_boxes(css(":has(> .mix-bar)")) {
        for bar in bars.filter(bar => bar.overlaps(holder)) {
          expect bar.x + bar.width <= holder.x + holder.width + 0.5
        }
      }
    }
  }
}

test "no screen breaks when another tab loads a smaller trial" {
  set_time_limit(120s)
  tab = open_tab("/")
  tab.click("H-30: Waiting")
  tab.click(each("Queue", "Seedlings", "Keep list", "Crosses"))
  store_season(tab, Season { selection: Selection(small_trial(), 2) })
  tab.click("Queue")
  expect card_name(tab) == "S3" and places_filled(tab) == "0 of 2 places filled"
}

test "random use never breaks the page" {
  set_time_limit(120s)
  tab = open_small_trial(verdicts: [:kept, :waiting, :waiting, :culled], places: 2)
  tab.run_random_steps(150)
}
