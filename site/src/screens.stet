// Which of the page's tabs is showing.
import ./judging

pub table Screen | label: Str {
  queue          | "Queue"
  seedlings      | "Seedlings"
  keep_list      | "Keep list"
  crosses        | "Crosses"
}

pub var showing = Screen.queue

pub fn show(screen: Screen) { @showing = screen }

pub fn show_card(plant: Size) {
  judging.open_card(plant)
  @showing = :queue
  Window.scroll_to("top")
}
