// Reads a measurement, in a sheet or a retaste. The three readers in this folder accept different
// things on purpose, as readers.tests shows.
import ../rules/measures { Amount, Quality }
import ../sheets/gaps { is_gap }
import ../sheets/names { name_key }
import ../sheets/problem { Problem }

// Reads a cell or a typed field. A gap is none, and anything else has to be a possible amount.
pub fn read_amount(text: Str, quality: Quality) -> Amount? {
  claim if is_gap(text) { succeeds and result is none }
  claim if succeeds and not is_gap(text) { result is not none }

  // Only a yield can be zero. For the others, a zero could only stand for a gap.
  claim if succeeds and quality != :yield { result != 0 }

  // Nothing that was measured is rounded away to nothing.
  claim if succeeds and result == 0 { name_key(text).to_float() == 0.0 }

  if is_gap(text) { return none }

  // A name's key is trimmed and has full-width digits as plain ones, but leaves ① and ² as they
  // are. `loose_key` would read 600① as 6001.
  number = name_key(text).to_float()
    else fail Problem { message: "{quality.label} “{text}” isn't a number." }
  steps = (number * F64(10.pow(quality.decimals))).round().to_int()
  if steps is some(amount) and number >= 0.0 and quality.least <= amount <= quality.most {
    if amount == 0 and number != 0.0 {
      fail Problem {
        message: "{quality.label} {text} would be read as {quality.with_unit(0)}. Check its unit.",
      }
    }

    return Amount(amount)
  }

  fail Problem { message: "{quality.label} can't be {text}. Leave it blank if it wasn't measured." }
}
