// Gets CSV files into and out of the browser.

// Excel reads a file as UTF-8 only if it begins with this mark.
pub fn download_csv(name: Str, text: Str) {
  Files.download(Files.from_bytes(name, "text/csv", "\u{feff}{text}"))
}
