// Reads the browser's storage, and writes to it as another tab would.
import json
import test_tabs { BrowserTab, open_tab }
import ../../season { Season }

const season_key = "season"

// What a tab says when another got there first.
pub const selection_notice = "Another tab changed the selection, so nothing was done."
pub const plan_notice = "Another tab changed the plan, so nothing was done."

pub fn saved_text(tab: BrowserTab) -> Text? { tab.stored(:unsent, season_key) }

pub fn saved_season(tab: BrowserTab) -> Season { json.decode<Season>(saved_text(tab) else "") }

// A save that couldn't be read is copied here before it's overwritten.
pub fn unread_text(tab: BrowserTab) -> Text? { tab.stored(:unsent, "{season_key}.unread") }

// A write that isn't heard is one that the tab slept through.
pub fn store_text(tab: BrowserTab, text: Str?, is_heard: Bool = true) {
  tab.store(:unsent, season_key, text, is_heard: is_heard)
}

pub fn store_season(tab: BrowserTab, state: Season, is_heard: Bool = true) {
  store_text(tab, json.encode(state), is_heard: is_heard)
}

pub fn open_saved(state: Season) -> BrowserTab {
  tab = open_tab("/")
  store_season(tab, state)
  tab.reload()
  tab
}
