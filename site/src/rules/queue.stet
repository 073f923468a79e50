// The order in which the cards arrive.
import json { Json }
import ./scores { Score, best_first }
import ./selection { Selection, Verdict }

pub table QueueOrder | label: Str {
  by_score           | "Best score first"
  by_bench           | "Bench by bench"
}

pub QueueOrder is Json

// The undecided seedlings, with those that were set aside for a retaste at the end.
pub fn line_up(selection: Selection, order: QueueOrder, scores: [Score?]) -> List<Size> {
  claim every plant in 0..selection.verdicts.size {
    result.has(plant) == selection.verdicts[plant].is_undecided()
  }

  trial = selection.trial
  undecided = trial.plants().filter(plant => selection.verdicts[plant].is_undecided())
  in_order = match order {
    :by_score => best_first(undecided, scores)
    :by_bench => undecided.sorted_by(plant => trial.seedlings[plant].bench)
  }

  in_order.sorted_by(plant => turn_of(selection.verdicts[plant]))
}

// The verdict that sends a seedling to the very back of the queue.
pub fn next_retaste(verdicts: [Verdict]) -> Verdict {
  :retaste(1 + (verdicts.map(turn_of).max() else 0))
}

fn turn_of(verdict: Verdict) -> Int {
  if verdict is :retaste(turn) { turn } else { 0 }
}
