// Gets CSV files into and out of the browser.
import browser
import ./sheets/problem { Problem }

// Japanese Excel saves a CSV as Shift JIS, so that's tried for a file that isn't UTF-8.
pub fn read_csv(file: File) -> Text {
  bytes = await Files.read_bytes(file) else fail Problem { message: "It couldn't be read." }
  text: Text = bytes.utf8() else TextDecoder("shift_jis").decode(bytes)
  if text.contains("\u{fffd}") or text.contains("\u{0}") {
    fail Problem { message: "It isn't a CSV file. In Excel, save it as “CSV UTF-8”." }
  }

  text
}

// Excel reads a file as UTF-8 only if it begins with this mark.
pub fn download_csv(name: Str, text: Str) {
  Files.download(Files.from_bytes(name, "text/csv", "\u{feff}{text}"))
}
