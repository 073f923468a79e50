// Fills in "Load trial", and reads it back.
import test_tabs { BrowserTab, css }
import ./page { on_card }

// Opens the dialog and fills it in, up to its last click. The files are 0.csv, 1.csv and so on. A
// field that isn't given stays as the dialog has it.
pub fn choose_sheets(
  tab: BrowserTab,
  sheets: [Text],
  standard: Text? = none,
  places: Int? = none,
  carries_over: Bool = false,
) {
  tab.click("Load trial")
  for i, sheet in sheets { drop(tab, "{i}.csv", sheet) }
  if standard is some(name) { tab.type("Standard variety", name) }
  if places is some(count) { tab.type("Available places", "{count}") }
  if carries_over { toggle_carrying_over(tab) }
}

// Drops a file on the open dialog.
pub fn drop(tab: BrowserTab, name: Str, contents: [u8]) {
  tab.add_file(name, "text/csv", contents)
  tab.drop_files(css(".drop-zone"), [name])
}

pub fn toggle_carrying_over(tab: BrowserTab) { tab.click(css("dialog [type=checkbox]")) }

pub fn start_and_keep(tab: BrowserTab, kept: [Str]) {
  tab.click("Start judging")
  for name in kept { on_card(tab, name, "Keep") }
}

// What the dialog says under each file's name.
pub fn file_notes(tab: BrowserTab) -> List<Text> { tab.texts(css(".chosen-files small")) }

// What the dialog says of the files together.
pub fn findings(tab: BrowserTab) -> List<Text> { tab.texts(css(".findings :is(p, li)")) }
