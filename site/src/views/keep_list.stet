// The kept plants, and the ancestry that they add up to.
import icons { Icon }
import extra/data_table { column }
import ../csv_files { download_csv }
import ../rules/scores { best_first }
import ../season
import ../sheets/reports
import ../words
import ./mix_bar { MixBar, Swatch }
import ./seedling_table { SeedlingCell, row_of, shared_columns }

pub view KeepListScreen() {
  live plants = best_first(season.kept, season.scores)

  fn download() {
    download_csv("keep-list.csv", reports.seedling_list(season.selection, season.scores, @plants))
  }

  <section class="panel stack">
    <div class="row">
      <hgroup>
        <h2>"Keep list"</h2>
        <p>
          "Measurements are leads over {season.trial.standard}."
          <span class="screen-only">" To release a plant, open its card by its name."</span>
        </p>
      </hgroup>
      <button class="end screen-only" disabled={@plants.is_empty()} on.click={Window.print()}>
        <Icon name={icons.printer}/>"Print"
      </button>
      <button class="primary screen-only" disabled={@plants.is_empty()} on.click={download()}>
        <Icon name={icons.download}/>"Download CSV"
      </button>
    </div>
    <NextSeason/>
    if @plants.is_empty() {
      <p class="empty">
        "Nothing is kept yet. Keep a seedling from the queue, and it will be listed here."
      </p>
    } else {
      <Stock/>
      <KeptTable plants={@plants}/>
    }
  </section>
}

view NextSeason() {
  fn download() {
    download_csv("keep-list-parentage.csv", reports.parentage_list(season.selection))
  }

  <div class="row next-season screen-only">
    <button on.click={download()}><Icon name={icons.download}/>"Download parentage"</button>
    <small class="muted">
      "It has the kept plants and every ancestor, and is for loading with next season's sheets."
    </small>
  </div>
}

view Stock() {
  live mix = season.mix_of(season.kept)
  live founders = season.ancestry.founders

  <dl class="stats">
    <div><dt>"Kept"</dt><dd>"{season.kept.size} of {season.selection.places}"</dd></div>
    <div>
      <dt>"Founders carried on"</dt>
      <dd>"{@mix.shares.count(share => share > 0.0)} of {@founders.size}"</dd>
    </div>
    <div><dt>"Effective founders"</dt><dd>{@mix.breadth()?.text() else "Unknown"}</dd></div>
    <div>
      <dt>"Average kinship"</dt>
      <dd>{season.average_kinship(season.kept)?.text() else "No pair yet"}</dd>
    </div>
  </dl>
  <MixBar mix={@mix} class="stock-mix"/>
  <p class="legend">
    for i, founder in @founders key founder {
      <span class.danger={@mix.shares[i] == 0.0}>
        <Swatch index={i}/>"{season.pedigree.name(founder)} {words.percent(@mix.shares[i])}"
      </span>
    }
    if @mix.unknown() > 0.0 { <span>"Unknown {words.percent(@mix.unknown())}"</span> }
  </p>
}

view KeptTable(plants: [Size]) {
  live rows = plants.map(plant => row_of(plant))
  live columns = shared_columns() + [column("ancestry", "Ancestry", width: 180, has_data: false)]
  live table = data_table.table(@rows, row => row.name, @columns, is_paged: false)

  <data_table.Table table={@table} label="Keep list">
    view cell(row, field) {
      if field == "ancestry" {
        <MixBar mix={season.mix_of([row.plant])}/>
      } else {
        <SeedlingCell row={row} field={field}/>
      }
    }
  </data_table.Table>
}
