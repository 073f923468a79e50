// The part of the loading dialog where files are chosen or dropped.
import icons { Icon }
import uploads { DropZone, FileButton }
import widgets/dialog { AlertDialog }
import ../commands { is_first_click }
import ../csv_files { download_csv, read_csv }
import ../sheets/problem { Problem }
import ../sheets/sample
import ../sheets/sheet { Sheet, read_sheet }
import ../words

// `number` tells apart the files that have one name.
pub data ChosenFile { name: Text, number: Int = 1, sheet: Sheet = Sheet {}, problem: Text? = none }

fn ChosenFile.label(self) -> Text {
  if @number == 1 { @name } else { "{@name} ({@number})" }
}

fn ChosenFile.id(self) -> (Text, Int) { (@name, @number) }

// Whether `added` can take this file's place without losing a row that was read.
fn ChosenFile.gives_way_to(self, added: ChosenFile) -> Bool {
  is_repeated = added.problem is none and @sheet.has_same_rows(added.sheet)
  @name == added.name and (@problem is not none or is_repeated)
}

type Answer = replace | keep_both | leave_out

pub view SheetPicker(edit chosen: List<ChosenFile>) {
  var in_question: ChosenFile? = none
  var answer = Answer.leave_out

  fn latest_named(name: Str) -> ChosenFile? { @chosen.last_where(other => other.name == name) }

  fn remove(file: ChosenFile) { @chosen.retain(other => other.id() != file.id()) }

  action add(file: File) {
    queue if running

    added = await open(file)
    if @chosen.any(other => other.gives_way_to(added)) {
      @chosen.retain(other => not other.gives_way_to(added))
    } else if latest_named(added.name) is some(latest) {
      @in_question = latest
      await until @in_question is none
      if @answer == :leave_out { return }
      if @answer == :replace { remove(latest) }
    }

    number = (latest_named(added.name)?.number else 0) + 1
    @chosen.push(ChosenFile { ..added, number })
  }

  <DropZone class="empty" on.files={for file in value { add(file) }}>
    <p>
      "Drop CSV files here. Parentage has the columns "<b>"name, mother, father"</b>
      ", and measurements have "<b>"name, bench, sweetness, firmness, yield"</b>
      ", in °Bx, N and g. One file may have both."
    </p>
    <FileButton accept=".csv,.tsv,.txt" on.files={for file in value { add(file) }}>
      "Choose files"
    </FileButton>
    <small>
      "Examples: "
      <button
        type="button"
        class="link"
        on.click={download_csv("parentage.csv", sample.sheets.parentage)}
      >
        "parentage"
      </button>
      " and "
      <button
        type="button"
        class="link"
        on.click={download_csv("measurements.csv", sample.sheets.measurements)}
      >
        "measurements"
      </button>
    </small>
  </DropZone>
  <ul class="list chosen-files" hidden={@chosen.is_empty()}>
    for file in @chosen key file.id() {
      <li>
        <div>
          {file.label()}
          <small class.danger={file.problem is not none}>
            {file.problem else summarize(file.sheet)}
          </small>
        </div>
        <button
          type="button"
          class="ghost icon"
          aria-label="Remove {file.label()}"
          on.click={remove(file)}
        >
          <Icon name={icons.x}/>
        </button>
      </li>
    }
  </ul>
  if @in_question is some(earlier) {
    <SameNameQuestion
      earlier={earlier}
      on.answer={
        @answer = value
        @in_question = none
      }
    />
  }
}

view SameNameQuestion(earlier: ChosenFile, on.answer: Answer) {
  live question = "Replace {earlier.label()}?"

  // If no click came between two dialogs, the browser's own Escape would close them both.
  <AlertDialog
    aria-label={@question}
    on.close={on.answer(:leave_out)}
    on.keydown.escape.prevent={on.answer(:leave_out)}
  >
    <h2>{@question}</h2>
    <p>
      "You've chosen another file called {earlier.name}. Replace the earlier one if this corrects it. "
      "Keep both if each has rows of its own, such as another season's parentage."
    </p>
    <footer>
      <button type="button" on.click={if is_first_click(event) { on.answer(:replace) }}>
        "Replace"
      </button>
      <button
        type="button"
        class="primary"
        autofocus
        on.click={if is_first_click(event) { on.answer(:keep_both) }}
      >
        "Keep both"
      </button>
    </footer>
  </AlertDialog>
}

fn open(file: File) -> ChosenFile {
  name = Files.name(file)
  contents = read_sheet(await read_csv(file)) catch Problem(e) {
    return ChosenFile { name, problem: e.message }
  }

  ChosenFile { name, sheet: contents }
}

fn summarize(contents: Sheet) -> Text {
  var parts = List<Text>()
  for (count, kind) in [
    (contents.parentage.size, "parentage"),
    (contents.measurements.size, "measurements"),
  ] {
    if count > 0 { parts.push("{count.with_noun("row", "rows")} of {kind}") }
  }

  rows = if parts.is_empty() { "It has no rows." } else { "{words.listed(parts)}." }
  if contents.ignored_columns.is_empty() { return rows }
  "{rows} Columns not read: {words.listed(contents.ignored_columns)}."
}
