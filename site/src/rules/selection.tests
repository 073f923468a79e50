import ./small_trial { small_trial }

test "a plant can't be kept once the places are full, and nor can a full place be taken away" {
  var selection = Selection(small_trial(), 2)
  expect selection.adopt(selection.verdicts_with([0, 2], :kept), []) == :adopted
  expect selection.adopt(selection.verdicts_with([1], :kept), []) == :no_place
  expect not selection.set_places(1)
  expect selection.kept() == [0, 2] and selection.is_full()
}

test "the last descendant of a founder is culled only after a warning that names the founder" {
  var selection = Selection(small_trial(), 2)
  expect selection.adopt([:waiting, :waiting, :culled, :retaste(1)], []) == :adopted
  next = selection.verdicts_with([3], :culled)
  expect selection.founders_lost_by(next) == [2]
  expect selection.adopt(next, []) == :needs_warning
  expect selection.adopt(next, [1]) == :needs_warning
  expect selection.adopt(next, [2]) == :adopted
}

test "a saved selection that keeps too many plants can't be read" {
  var selection = Selection(small_trial(), 2)
  expect selection.adopt(selection.verdicts_with([0, 1], :kept), []) == :adopted
  saved = json.encode(selection)
  expect json.try_decode<Selection>(saved) == selection
  expect json.try_decode<Selection>(saved.replace(`"places":2`, `"places":1`)) is none
}

test "nor can one that breaks anything else that the proofs rely on" {
  (sound, damaged) = each(
    (`"mother":1,"father":2`, `"mother":1,"father":3`),  // Line is its own father.
    (`"mother":0,"father":3`, `"mother":0,"father":4`),  // S3's father isn't in the pedigree.
    (`"bench":1`, `"bench":2`),
    (`"verdicts":["waiting",`, `"verdicts":[`),
  )
  saved = json.encode(Selection(small_trial(), 2))
  expect json.try_decode<Selection>(saved.replace(sound, damaged)) is none
}
