// The three readers of numbers accept different things, and have to go on doing so.
//
// - A measurement is rounded to its quality's decimals, and may be a gap. It can't have a comma,
//   which in a sheet may stand between thousands.
// - The kinship limit is cut to four decimals, since rounding up would let a closer pair in.
// - The least lead is refused if it's finer than a lead, since rounding would change what's culled.
//   It's the only one that may be negative, and the only one that can't have an exponent.
import ../rules/measures { Quality }
import ../sheets/problem { Problem }
import ./measurement { read_amount }
import ./typed_least { read_least }
import ./typed_limit { read_limit }

const refused = "refused"

fn as_firmness(typed: Str) -> Text {
  amount = read_amount(typed, :firmness) catch Problem(_) { return refused }
  amount.map(steps => Quality.firmness.number(steps)) else "gap"
}

fn as_limit(typed: Str) -> Text { read_limit(typed)?.text() else refused }

fn as_least(typed: Str) -> Text {
  read_least(typed, :firmness).map(steps => Quality.firmness.number(steps)) else refused
}

test "one text is read as a firmness, as a limit and as a least lead in firmness" {
  (typed, answers) = each(
    ("0.25", ["0.25", "0.2500", "0.25"]),
    (" ０．２５ ", ["0.25", "0.2500", "0.25"]),
    ("0,25", [refused, "0.2500", "0.25"]),
    ("٠٫٢٥", [refused, "0.2500", "0.25"]),
    ("0.25678", ["0.26", "0.2567", refused]),
    ("25e-2", ["0.25", "0.2500", refused]),
    ("−0.25", [refused, refused, "-0.25"]),
    ("＋0.25", ["0.25", refused, "0.25"]),
    ("0", [refused, refused, "0.00"]),
    ("-", ["gap", refused, refused]),
  )
  expect [as_firmness(typed), as_limit(typed), as_least(typed)].join(" ") == answers.join(" ")
}
