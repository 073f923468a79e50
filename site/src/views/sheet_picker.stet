// The part of the loading dialog where files are chosen or dropped.
import icons { Icon }
import uploads { DropZone, FileButton }
import ../csv_files { download_csv, read_csv }
import ../sheets/sample
import ../sheets/sheet { Problem, Sheet, read_sheet }
import ../words

pub data ChosenFile { key name: Text, sheet: Sheet = Sheet {}, problem: Text? = none }

pub view SheetPicker(edit chosen: List<ChosenFile>) {
  action add(file: File) {
    queue if running

    // A file that's been corrected and chosen again takes the place of its old self.
    added = await open(file)
    @chosen.retain(other => other.name != added.name)
    @chosen.push(added)
  }

  <DropZone class="empty" on.files={for file in value { add(file) }}>
    <p>
      "Drop CSV files here. Parentage has the columns "<b>"name, mother, father"</b>
      ", and measurements have "<b>"name, bench, sweetness, firmness, yield"</b>
      ", in °Bx, N and g. One file may have both."
    </p>
    <FileButton accept=".csv,.tsv,.txt" on.files={for file in value { add(file) }}>
      "Choose files"
    </FileButton>
    <small>
      "Examples: "
      <button
        type="button"
        class="link"
        on.click={download_csv("parentage.csv", sample.sheets.parentage)}
      >
        "parentage"
      </button>
      " and "
      <button
        type="button"
        class="link"
        on.click={download_csv("measurements.csv", sample.sheets.measurements)}
      >
        "measurements"
      </button>
    </small>
  </DropZone>
  <ul class="list chosen-files" hidden={@chosen.is_empty()}>
    for file in @chosen {
      <li>
        <div>
          {file.name}
          <small class.danger={file.problem is not none}>
            {file.problem else summarize(file.sheet)}
          </small>
        </div>
        <button
          type="button"
          class="ghost icon"
          aria-label="Remove {file.name}"
          on.click={@chosen.retain(other => other.name != file.name)}
        >
          <Icon name={icons.x}/>
        </button>
      </li>
    }
  </ul>
}

fn open(file: File) -> ChosenFile {
  name = Files.name(file)
  contents = read_sheet(await read_csv(file)) catch Problem(e) {
    return ChosenFile { name, problem: e.message }
  }

  ChosenFile { name, sheet: contents }
}

fn summarize(contents: Sheet) -> Text {
  var parts = List<Text>()
  for (count, kind) in [
    (contents.parentage.size, "parentage"),
    (contents.measurements.size, "measurements"),
  ] {
    if count > 0 { parts.push("{count.with_noun("row", "rows")} of {kind}") }
  }

  rows = if parts.is_empty() { "It has no rows." } else { "{words.listed(parts)}." }
  if contents.ignored_columns.is_empty() { return rows }
  "{rows} Columns not read: {words.listed(contents.ignored_columns)}."
}
