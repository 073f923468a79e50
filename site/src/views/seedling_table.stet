// The table of all the seedlings. The keep list shares its rows and cells.
import fields
import icons { Icon }
import extra/data_table { Column, DataTable, column }
import ../csv_files { download_csv }
import ../rules/measures { Quality }
import ../rules/scores { Score }
import ../screens
import ../season
import ../sheets/reports

// The three qualities hold leads over the standard.
pub data SeedlingRow {
  plant: Size,
  name: Text,
  parents: Text,
  bench: Text,
  sweetness: Int?,
  firmness: Int?,
  yield: Int?,
  score: Score?,
  verdict: Text,
}

pub SeedlingRow is fields.Fields

pub fn row_of(plant: Size) -> SeedlingRow {
  seedling = season.trial.seedlings[plant]
  SeedlingRow {
    plant,
    name: seedling.name,
    parents: season.pedigree.cross_name(seedling.parents),
    bench: season.trial.benches[seedling.bench].name,
    sweetness: season.trial.lead(plant, :sweetness),
    firmness: season.trial.lead(plant, :firmness),
    yield: season.trial.lead(plant, :yield),
    score: season.scores[plant],
    verdict: season.selection.verdicts[plant].label,
  }
}

pub fn shared_columns() -> List<Column> {
  [
    column("name", "Seedling"),
    column("parents", "Parents", filter: true, width: 220, cell_class: "wrap"),
    column("bench", "Bench", filter: true),
  ]
    + Quality.all.map(quality => column(quality.name, quality.label, searchable: false))
    + [column("score", "Score", searchable: false)]
}

pub view SeedlingsScreen() {
  live rows = season.trial.plants().map(plant => row_of(plant))
  live columns = shared_columns() + [column("verdict", "Verdict", filter: true)]
  live table = data_table.table(@rows, row => row.name, @columns, default_sort: "-score")

  fn download() {
    plants = @table.matching_rows().map(row => row.plant)
    download_csv("seedlings.csv", reports.seedling_list(season.selection, season.scores, plants))
  }

  <section class="panel stack">
    <hgroup>
      <h2>"All the seedlings"</h2>
      <p>
        "Measurements are leads over {season.trial.standard} on the same bench. The average seedling scores 50."
      </p>
    </hgroup>
    <DataTable table={@table} label="All the seedlings" cell={SeedlingCell}>
      view buttons() {
        <button on.click={download()}><Icon name={icons.download}/>"Download CSV"</button>
      }
    </DataTable>
  </section>
}

pub view SeedlingCell(row: SeedlingRow, field: Text) {
  match field {
    "name" => <button class="link" on.click={screens.show_card(row.plant)}>{row.name}</button>
    "parents" => "{row.parents}"
    "bench" => "{row.bench}"
    "score" => if row.score is some(score) {
      <b>"{score}"</b>
    } else {
      <span class="muted">"no score"</span>
    }
    "verdict" => <span>
      <i class="dot {season.selection.verdicts[row.plant].style}"></i>" {row.verdict}"
    </span>
    else => if Quality.from_name(field) is some(quality) {
      <Lead plant={row.plant} quality={quality}/>
    }
  }
}

view Lead(plant: Size, quality: Quality) {
  if season.trial.lead(plant, quality) is some(lead) {
    <span class.success={lead > 0} class.danger={lead < 0}>{quality.signed(lead)}</span>
  } else if season.trial.seedlings[plant].measured(quality) is none {
    <span class="muted">"not measured"</span>
  } else {
    <span class="muted">"no standard"</span>
  }
}
