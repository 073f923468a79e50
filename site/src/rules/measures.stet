// What is measured, and the arithmetic on it. A measurement that wasn't taken is `none` from the
// sheet to the screen, so nothing can add it up by mistake.
import json { Json }

// A quality is recorded to a fixed number of decimals. No fruit has a sweetness or a firmness of
// zero, but a plant can really yield nothing.
pub table Quality | label: Str  | unit: Str | decimals: Int | least: Int | most: Int {
  sweetness       | "Sweetness" | "°Bx"     | 1             | 1          | 1000
  firmness        | "Firmness"  | "N"       | 2             | 1          | 100_000
  yield           | "Yield"     | "g"       | 0             | 0          | 100_000
}

// An amount counts in its quality's last decimal, so 11.2 °Bx is 112, and 640 g is 640.
pub type Amount = Int where 0 <= it <= 100_000

// One tasting or weighing of one plant.
pub data Reading is Json {
  sweetness: Amount? = none,
  firmness: Amount? = none,
  yield: Amount? = none,
}

pub fn Reading.get(self, quality: Quality) -> Amount? {
  match quality {
    :sweetness => @sweetness
    :firmness => @firmness
    :yield => @yield
  }
}

// Whether `mean` is within half a step of the true average of what was measured.
pub spec fn is_average(mean: Int, readings: [Reading], quality: Quality) -> Bool {
  measured = readings.filter_map(reading => reading.get(quality))
  -measured.size <= 2 * (mean * measured.size - measured.sum()) <= measured.size
}

// The average of the readings that measured this quality, to the nearest step.
pub fn average(readings: [Reading], quality: Quality) -> Int? {
  claim (result is none) == (every reading in readings { reading.get(quality) is none })
  claim if result is some(mean) { is_average(mean, readings, quality) }

  amounts = readings.filter_map(reading => reading.get(quality))
  if amounts.is_empty() { return none }
  (amounts.sum() + amounts.size / 2) / amounts.size
}

// How far a plant is above or below the standard variety, given the readings of each.
pub fn lead(plant: [Reading], standard: [Reading], quality: Quality) -> Int? {
  claim match (average(plant, quality), average(standard, quality)) {
    (some(own), some(usual)) => result == some(own - usual)
    else => result is none
  }

  (try average(plant, quality)) - (try average(standard, quality))
}

// A reading that skipped a quality changes nothing, wherever it comes among the others.
pub proof fn gaps_are_left_out(
  with_gap: [Reading],
  without: [Reading],
  at: Size,
  quality: Quality,
) {
  require at < with_gap.size and with_gap[at].get(quality) is none
  require without == with_gap[..at] + with_gap[at + 1..]
  claim average(with_gap, quality) == average(without, quality)
}

// Writes an amount without its unit, as in "11.2" or "-0.05".
pub fn Quality.number(self, amount: Int) -> Text {
  (F64(amount) / F64(10.pow(@decimals))).to_fixed(@decimals)
}

pub fn Quality.with_unit(self, amount: Int) -> Text { "{@number(amount)} {@unit}" }

// Writes a lead with its sign, as in "+1.2 °Bx".
pub fn Quality.signed(self, amount: Int) -> Text {
  sign = if amount > 0 { "+" } else if amount < 0 { "−" } else { "±" }
  "{sign}{@with_unit(amount.abs())}"
}
