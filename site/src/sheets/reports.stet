// The sheets that the page gives back. A missing figure is a blank cell.
import csv
import ../rules/crosses { Cross }
import ../rules/measures { Quality }
import ../rules/merit
import ../rules/pedigree { Ancestor }
import ../rules/plan { Plan, Status }
import ../rules/scores { Score }
import ../rules/selection { Selection }
import ../rules/trial { Trial, has_lead }
import ./marks { name_column }

pub fn seedling_list(selection: Selection, scores: [Score?], plants: [Size]) -> Text {
  trial = selection.trial
  var sheet = csv.Writer.for_people(',', List.filled(4, name_column))
  for title in ["name", "mother", "father", "bench"] { sheet.write_cell(title) }
  for quality in Quality.all {
    sheet.write_cell("{quality.name} ({quality.unit})")
    sheet.write_cell("{quality.name} vs {trial.standard}")
  }

  for title in ["score", "verdict"] { sheet.write_cell(title) }
  for plant in plants {
    sheet.write_row(seedling_row(selection, plant, scores[plant]))
  }

  sheet.take_text()
}

fn seedling_row(selection: Selection, plant: Size, score: Score?) -> List<Text> {
  require plant < selection.verdicts.size
  claim result.size == 12
  claim every i, quality in Quality.all {
    if selection.trial.seedlings[plant].measured(quality) is none { result[4 + 2 * i] == "" }
  }

  claim every i, quality in Quality.all {
    if not has_lead(selection.trial, plant, quality) { result[5 + 2 * i] == "" }
  }

  claim if score is none { result[10] == "" }

  trial = selection.trial
  seedling = trial.seedlings[plant]
  var cells: List<Text> = [
    seedling.name,
    trial.pedigree.name(seedling.parents.mother),
    trial.pedigree.name(seedling.parents.father),
    trial.benches[seedling.bench].name,
  ]
  for quality in Quality.all {
    for figure in [seedling.measured(quality), trial.lead(plant, quality)] {
      cells.push(figure.map(amount => quality.number(amount)) else "")
    }
  }

  cells.push(score?.text() else "")
  cells.push(selection.verdicts[plant].label)
  cells
}

// All that next season's seedlings may descend from, with parents before their offspring.
pub fn parentage_list(selection: Selection) -> Text {
  Trial { pedigree, seedlings, .. } = selection.trial
  kept = selection.kept().map(plant => {
    Ancestor { name: seedlings[plant].name, parents: seedlings[plant].parents }
  })

  var sheet = csv.Writer.for_people(',', List.filled(3, name_column))
  sheet.write_row(["name", "mother", "father"])
  for Ancestor { name, parents } in pedigree.ancestors + kept {
    sheet.write_row([name, pedigree.name(parents.mother), pedigree.name(parents.father)])
  }

  sheet.take_text()
}

pub fn cross_list(trial: Trial, scores: [Score?], plan: Plan) -> Text {
  var sheet = csv.Writer.for_people(',', List.filled(2, name_column))
  for title in ["mother", "father", "kinship"] { sheet.write_cell(title) }
  for quality in Quality.all { sheet.write_cell("{quality.name} lead") }
  for title in ["score", "status"] { sheet.write_cell(title) }
  for i, cross in plan.crosses() {
    sheet.write_row(cross_row(trial, scores, cross, plan.status(i)))
  }

  sheet.take_text()
}

fn cross_row(trial: Trial, scores: [Score?], cross: Cross, status: Status) -> List<Text> {
  require max(cross.mother, cross.father) < min(trial.seedlings.size, scores.size)
  claim result.size == 8
  claim every i, quality in Quality.all {
    if not (has_lead(trial, cross.mother, quality) and has_lead(trial, cross.father, quality)) {
      result[3 + i] == ""
    }
  }

  claim if scores[cross.mother] is none or scores[cross.father] is none { result[6] == "" }

  var cells: List<Text> = [
    trial.seedlings[cross.mother].name,
    trial.seedlings[cross.father].name,
    "{cross.kinship}",
  ]
  for quality in Quality.all {
    cells.push(merit.lead(cross, trial, quality).map(amount => quality.number(amount)) else "")
  }

  cells.push(merit.score(cross, scores)?.text() else "")
  cells.push(status.label)
  cells
}
