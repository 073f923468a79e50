// The plan for next season's crosses, and the rules that it keeps to.
import icons { Icon }
import ../csv_files { download_csv }
import ../rules/crosses { CrossRules, allowed }
import ../rules/plan { Plan, draw_up, exceeded_caps }
import ../numbers/typed_limit { read_limit }
import ../season
import ../sheets/reports
import ../words
import ./add_cross_dialog { AddCrossDialog }
import ./kinship_chart { KinshipChart }
import ./plan_lists { HeldList, PlanList, StruckList }

pub view CrossesScreen() {
  // What's in the limit's field, until it's saved. The whole screen goes by it, so while it isn't
  // an allowed limit there are no rules, and no crosses.
  var typed: Text? = none
  var is_adding = false

  live rules: CrossRules? = if @typed is some(text) {
    read_limit(text).map(limit => CrossRules { ..season.cross_rules, limit })
  } else {
    season.cross_rules
  }

  live plan = draw_up(season.choices, season.selection, season.kinships, season.scores, @rules)

  // Text that was left in the field mustn't hide a limit that another tab has set since.
  task follow_saved_limit {
    restart on season.cross_rules.limit

    @typed = none
  }

  fn download() {
    if season.check_plan() == :overtaken { return }
    download_csv("crosses.csv", reports.cross_list(season.trial, season.scores, @plan))
  }

  <div class="crosses-screen">
    <section class="panel stack">
      <div class="row">
        <hgroup>
          <h2 id="plan-heading" tabindex="-1">"Next season's crosses"</h2>
          <p>
            "Mother × father, with their average figures. Pins come first, then the least related pairs."
          </p>
        </hgroup>
        <button
          class="end screen-only"
          disabled={@rules is none or season.kept.size < 2}
          on.click={@is_adding = true}
        >
          <Icon name={icons.plus}/>"Add a cross"
        </button>
        <button
          class="primary screen-only"
          disabled={@plan.crosses().is_empty()}
          on.click={download()}
        >
          <Icon name={icons.download}/>"Download CSV"
        </button>
      </div>
      <Rules typed={edit @typed} is_refused={@rules is none}/>
      if @rules is some(rules) {
        <Tally rules={rules}/>
        <ExceededCaps plan={@plan} rules={rules}/>
        <Shortage planned={@plan.crosses().size} wanted={rules.most_crosses}/>
      }
      <PlanList plan={@plan}/>
      <HeldList held={@plan.held}/>
      <StruckList/>
    </section>
    if season.kept.size >= 2 { <KinshipChart rules={@rules} plan={@plan}/> }
    if @is_adding {
      <AddCrossDialog rules={@rules} on.close={@is_adding = false}/>
    }
  </div>
}

view Rules(edit typed: Text?, is_refused: Bool) {
  live rules = season.cross_rules
  live doubtful = season.kept.filter(plant => not season.trial.seedlings[plant].parents.are_known())

  // Saving at each key would make the 1 of 1/32 the last good limit.
  fn save_limit(text: Str) {
    limit = read_limit(text) else return
    season.set_cross_rules(CrossRules { ..@rules, limit })
    @typed = none
  }

  <div class="fields">
    <label>
      "Kinship limit"
      <input
        inputmode="decimal"
        aria-invalid={is_refused}
        aria-describedby={if is_refused { some("allowed-limits") } else { none }}
        value={@typed else @rules.limit.text()}
        on.input={@typed = value}
        on.change={save_limit(value)}
      />
    </label>
    <label>
      "Crosses wanted"
      <input
        inputmode="numeric"
        value={@rules.most_crosses}
        on.change={season.set_cross_rules(CrossRules { ..@rules, most_crosses: value })}
      />
    </label>
    <label>
      "Most per parent"
      <input
        inputmode="numeric"
        value={@rules.most_per_parent}
        on.change={season.set_cross_rules(CrossRules { ..@rules, most_per_parent: value })}
      />
    </label>
    <label>
      "Most per pair of families"
      <input
        inputmode="numeric"
        placeholder="No cap"
        value={@rules.most_per_families}
        on.change={season.set_cross_rules(CrossRules { ..@rules, most_per_families: value })}
      />
    </label>
  </div>
  if is_refused {
    <p id="allowed-limits" class="alert danger" role="status">
      "Give a limit from 0.0001 to 1, such as 0.125."
    </p>
  }
  <small class="muted">
    "Full siblings have a kinship of 0.25, half siblings 0.125 and first cousins 0.0625."
  </small>
  if not @doubtful.is_empty() {
    <label>
      <input
        type="checkbox"
        checked={@rules.allows_unknown_parents}
        on.change={season.set_cross_rules(CrossRules { ..@rules, allows_unknown_parents: checked })}
      />
      "Also cross {words.listed(@doubtful.map(plant => season.name(plant)), most: 4)}, though an unknown parent may hide some kinship"
    </label>
  }
}

view Tally(rules: CrossRules) {
  live pairs = season.kept.size * (season.kept.size - 1) / 2
  live fitting = allowed(season.selection, season.kinships, rules).size

  if @pairs == 0 {
    <p class="empty tally">
      "Keep at least two seedlings, and their crosses will be suggested here."
    </p>
  } else if @fitting == 0 {
    <p class="empty tally">
      "No pair is known to be under the limit. Raise it, or keep less related seedlings."
    </p>
  } else {
    <p class="tally">"Pairs that may be crossed: {@fitting} of {@pairs}"</p>
  }
}

view ExceededCaps(plan: Plan, rules: CrossRules) {
  live caps = exceeded_caps(plan.pinned, season.trial, rules).map(cap => "“{cap.label}”")

  if not @caps.is_empty() {
    <p class="alert warning exceeded" role="status">
      "The pins alone exceed {words.listed(@caps)}."
    </p>
  }
}

view Shortage(planned: Int, wanted: Int) {
  if 0 < planned < wanted {
    <p class="alert shortage" role="status">"{planned} of the {wanted} crosses wanted"</p>
  }
}
