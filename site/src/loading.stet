// Puts the breeder's sheets in the open trial's place, either afresh or with the work carried over.
import widgets/dialog
import ./founder_warning { agrees_to_carry_culls, agrees_to_drop }
import ./guards { Ending }
import ./rules/carry_over { culled_founders, dropped_founders, earlier_verdicts, name_among }
import ./rules/choices { Choices }
import ./rules/selection { Places, Selection }
import ./rules/trial { Trial }
import ./season
import ./sheets/intake { guess_standard, possible_standards_in }
import ./sheets/preview { preview_of }
import ./sheets/sheet { Sheet }
import ./words

// What loading would give, as the dialog's fields stand. `picked_standard` is empty until the
// breeder picks one.
pub helper draft(sheets: [Sheet], has_faulty_file: Bool, picked_standard: Str, carries_over: Bool) {
  pub live possible_standards = possible_standards_in(sheets)

  // The open trial's standard, as these sheets spell it.
  live open_standard = name_among(@possible_standards, season.trial.standard)

  live default_standard = if carries_over and @open_standard is some(name) {
    name
  } else {
    guess_standard(sheets) else ""
  }

  pub live standard = name_among(@possible_standards, picked_standard) else @default_standard

  pub live changes_standard =
    carries_over and not @standard.is_empty() and @open_standard != @standard

  pub live preview = preview_of(sheets, has_faulty_file, @standard)
  pub live places_needed = if carries_over and @preview is :ready(intake) {
    earlier_verdicts(intake.trial, season.selection).count(verdict => verdict == :kept)
  } else {
    0
  }
}

// `shown_places` is the saved number that the dialog's field was filled from.
pub fn load(trial: Trial, places: Places, shown_places: Places, carries_over: Bool) -> Ending {
  if season.check([:places(shown_places)]) == :overtaken { return :overtaken }
  if carries_over { await carry_over_to(trial, places) } else { await start_afresh(trial, places) }
}

// Erases the open trial, and begins another.
fn start_afresh(fresh: Trial, places: Places) -> Ending {
  (seen, chosen) = (copy season.selection, copy season.choices)
  has_work = seen.has_work() or not chosen.is_empty()
  if not season.is_sample and has_work and not await agrees_to_erase(seen, chosen) {
    return :refused
  }

  season.begin(seen, chosen, fresh, places)
}

// Moves the breeder's work to newer sheets of the same trial.
fn carry_over_to(newer: Trial, places: Places) -> Ending {
  (seen, chosen) = (copy season.selection, copy season.choices)
  lost = dropped_founders(newer, seen)
  if not lost.is_empty() and not await agrees_to_drop(lost, newer) { return :refused }
  culled = culled_founders(newer, seen)
  spared = if culled.is_empty() or await agrees_to_carry_culls(culled, newer) { [] } else { culled }
  season.renew(seen, chosen, newer, places, spared)
}

pub fn agrees_to_erase(seen: Selection, chosen: Choices) -> Bool {
  claim if result { dialog.confirm returned true }

  culled = seen.verdicts.count(verdict => verdict == :culled)
  set_aside = seen.verdicts.count(verdict => verdict is :retaste(_))
  readings = seen.trial.seedlings.sum(seedling => seedling.retastes.size)
  var work = "{seen.kept().size} kept, {culled} culled and {set_aside} set aside"
  var others = counted_choices(chosen)
  if readings > 0 {
    others.insert(0, readings.with_noun("retaste reading", "retaste readings"))
  }

  if not others.is_empty() { work += ", and {words.listed(others)}" }

  await dialog.confirm(
    "Erase your work on the open trial?",
    detail: "It has {work}. This can't be undone.",
    accept: "Erase and load",
    decline: "Don't load",
    is_destructive: true,
  )
}

// As in "2 pins" and "1 struck-out cross". A kind that there's none of is left out.
pub fn counted_choices(chosen: Choices) -> List<Text> {
  (pins, strikes) = (chosen.pins.size, chosen.strikes.size)
  var counts = List<Text>()
  if pins > 0 { counts.push(pins.with_noun("pin", "pins")) }
  if strikes > 0 {
    counts.push(strikes.with_noun("struck-out cross", "struck-out crosses"))
  }

  counts
}
