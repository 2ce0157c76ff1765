import random
import ./outcome { work_out }
import ./sheet { Entry, Sheet }

// The truth is a few millionths, which floats hold well. Each sheet hides it beside a large number.
test "a result is as right as it looks, or else it gets a warning" (seed: u64) {
  var rng = random.new(seed)
  (millionths, zeros) = (1 + rng.below(999_999), rng.below(22))
  (truth, small) = (F64.from_decimal(millionths, -6), ".{millionths.zero_pad(6)}")
  large = "1" + "0".repeat(zeros)
  uncertainty = ["0", "1e-7", "1e-4", "0.1"][rng.below(4)]

  for (formula, value) in [
    ("x + {large} - {large}", small),
    ("x - {large}", large + small),
    ("x + {large}{small} - {large}", "0"),
    ("(x - 1) * {large}", "1.{"0".repeat(zeros)}{small[1..]}"),
    ("{large} ln(exp(x / {large}))", small),
  ] {
    var sheet = Sheet { formula }
    sheet.entries["x"] = Entry { value, uncertainty }
    :ready(budget) = work_out(sheet) else panic("{formula} has no answer")
    straight = Simulation { deviations: [], low: 0.0, high: 0.0, finding: :holds }
    is_warned = caveat_for(budget, straight, "") is not none

    if uncertainty != "0" {
      expect is_warned or budget.value.is_near(truth, 0.1 * budget.uncertainty)
      expect not is_warned or zeros > 6
    } else if budget.value == 0.0 {
      expect truth <= budget.most_hidden()
    } else {
      expect is_warned or budget.value.is_near(truth, 1e-10 * truth)
    }
  }
}
