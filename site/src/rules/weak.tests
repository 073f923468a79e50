import ./selection { Verdict }
import ./small_trial { small_trial }

fn named(selection: Selection, quality: Quality, least: Int) -> List<Text> {
  falling_short(selection, quality, least)
    .map(weak => { "{selection.trial.seedlings[weak.plant].name} {weak.lead}" })
}

test "the lowest lead comes first, and one that's exactly at the least stays" {
  selection = Selection(small_trial(), 2)
  expect named(selection, :sweetness, -10) == []
  expect named(selection, :sweetness, 10) == ["S2 -10"]
  expect named(selection, :sweetness, 11) == ["S2 -10", "S1 10"]
}

// S4 was never measured, and S3 was weighed on a bench whose standard wasn't.
test "a seedling with no lead never falls short, however high the least is" {
  selection = Selection(small_trial(), 2)
  expect named(selection, :yield, Int.max_value()) == ["S2 -100", "S1 100"]
  expect Quality.all.map(quality => count_without_lead(selection, quality)) == [1, 2, 2]
}

test "only waiting seedlings are named or counted" {
  verdict = each(Verdict.kept, :culled, :retaste(1))
  var selection = Selection(small_trial(), 2)
  expect selection.adopt([:waiting, verdict, :waiting, verdict], []) == :adopted
  expect named(selection, :sweetness, 100) == ["S1 10", "S3 20"]
  expect count_without_lead(selection, :sweetness) == 0
}
