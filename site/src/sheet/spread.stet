// Reads a plus-or-minus, which is a measurement's uncertainty or the target. It may be a bare
// number, a percentage, or a number with a unit of its own.
import scan
import unicode
import ../rules/own_unit { OwnUnit }
import ../rules/rounding { round_within }
import ../units/unit { read_unit }
import ./fields { Complaint, has_figures, number }
import ./sheet { Entry }

// `amount` is the bare number that a plus-or-minus stands for.
pub data Spread { amount: F64, own: OwnUnit? = none }

// The rules that any plus-or-minus keeps, if it was read from `text` for a value in `unit`.
pub spec fn Spread.is_sound(self, text: Str, unit: Str) -> Bool {
  // A percentage of a percentage is refused. The % of 2 mV/% is only the end of a longer unit.
  is_no_guess = if unit.has('%') and text.trim().ends_with("%") {
    @own is some(own) and own.unit != "%"
  }

  // A unit of its own is of the value's kind, and the amount is converted by their sizes.
  is_converted = if @own is some(own) {
    read_unit(own.unit) returns found
      and read_unit(unit) returns wanted
      and found.dimension.is_like(wanted.dimension)
      and identical(own.scale, found.scale)
      and identical(own.bare_scale, wanted.scale)
      and identical(@amount, own.to_bare(own.amount))
  }

  // A % or ppm in that unit could mean a part of the value, unless the value is counted in it too.
  has_only_shared_ratios = if @own is some(own) {
    (if own.unit.contains("%") { unit.contains("%") })
      and (if own.unit.contains("ppm") { unit.contains("ppm") })
  }

  is_no_guess and is_converted and has_only_shared_ratios
}

pub fn read_uncertainty(entry: Entry, converts_units: Bool) -> Spread fails Complaint {
  claim if succeeds and entry.unit.is_blank() { result.own is none }

  value = some(number(entry.value)) catch _ { none }
  whole = Whole { value, unit: entry.unit, lacks_unit: entry.unit.is_blank() }
  read_spread(entry.uncertainty, whole, converts_units)
}

// `value` and `unit` are the result's. A result with no unit is known to be a pure number.
pub fn read_target(text: Str, value: F64, unit: Str, converts_units: Bool) -> Spread
    fails Complaint {
  read_spread(text, Whole { value, unit, lacks_unit: false }, converts_units)
}

// This goes by what was typed, since an uncertainty of 1e-400 is only zero as a float.
pub fn is_exact(uncertainty: Str) -> Bool { not has_figures(split(uncertainty).figures) }

// What a plus-or-minus belongs to. `value` is none while it can't be read. It `lacks_unit` if the
// value may be meant in any, as the 30 of 30 ± 0.5° may be in degrees or in radians.
type Whole { value: F64?, unit: Str, lacks_unit: Bool }

type NoPercentage = of_a_percentage | of_zero

// Why a plus-or-minus can't be a percentage of this, if it can't.
fn Whole.no_percentage(self) -> NoPercentage? {
  if @unit.has('%') { return :of_a_percentage }
  if @value == 0.0 { :of_zero } else { none }
}

// Every refusal is here, and where several apply, the first is the one that's given.
fn read_spread(text: Str, whole: Whole, converts_units: Bool) -> Spread fails Complaint {
  claim if succeeds { result.is_sound(text, whole.unit) }
  claim if succeeds and not converts_units { result.own is none }

  // No unit is ever passed over, which would take 50 µm for 50 mm.
  claim if succeeds and split(text).ending is :unit(typed) {
    result.own is some(own) and own.unit == typed
  }

  parts = split(text)
  has_own_unit = parts.ending is :unit(_)
  if has_own_unit and converts_units and whole.lacks_unit {
    fail Complaint.wrong(
      "Only the uncertainty has a unit. Give the value its unit, or if it has none, type {without_a_unit(whole)}."
    )
  }

  amount = number(parts.figures)
  if has_own_unit and not converts_units {
    fail Complaint.wrong("Write the number alone, or switch on Convert units to give it a unit.")
  }

  if amount < 0.0 { fail Complaint.wrong("An uncertainty can't be negative.") }
  spread = match parts.ending {
    :bare => Spread { amount }
    :percent => match whole.no_percentage() {
      some(:of_a_percentage) => fail Complaint.wrong(ask_for_an_amount(amount, whole.value))
      some(:of_zero) =>
        fail Complaint.wrong("A percentage of zero says nothing, so give an amount.")

      // While the value is unknown, any other will do to check how the percentage is written.
      none => Spread { amount: percentage_of(amount, whole.value else 1.0) }
    }
    :unit(typed) => {
      for ratio in ["%", "ppm"] {
        if typed.contains(ratio) and not whole.unit.contains(ratio) {
          fail Complaint.wrong(
            "Here {ratio} could be a unit or a part of the value. Type {without_a_unit(whole)}."
          )
        }
      }

      found = read_unit(typed) catch refusal { fail Complaint.wrong(refusal.reason()) }
      wanted = read_unit(whole.unit) catch _ { fail Complaint.waits_for_unit }
      if not found.dimension.is_like(wanted.dimension) {
        fail Complaint.wrong(
          "The units don't fit: this plus-or-minus is {found.dimension.in_words()}, but has to be {wanted.dimension.in_words()}."
        )
      }

      // It's a difference, so only the size of its unit counts, and °C is just a kelvin.
      own = OwnUnit { amount, unit: typed, scale: found.scale, bare_scale: wanted.scale }
      Spread { amount: own.to_bare(amount), own }
    }
  }

  if not spread.amount.is_finite() { fail Complaint.wrong("That's too large.") }
  spread
}

fn percentage_of(amount: F64, whole: F64) -> F64 { amount / 100.0 * whole.abs() }

// The amounts are written as they can be typed, so a small one has no × 10⁻⁷.
fn ask_for_an_amount(amount: F64, whole: F64?) -> Text {
  points = "The unit is a percentage too. Type {amount} for percentage points"
  match whole.map(value => percentage_of(amount, value)) {
    some(part) if part > 0.0 and part.is_finite() => {
      shown = round_within(part, 0.9999 * part, min(1.0001 * part, F64.max_value()))
      "{points}, or {shown} for {amount}% of the value."
    }
    else => "{points}."
  }
}

// What she can type in place of a plus-or-minus whose unit is refused.
fn without_a_unit(whole: Whole) -> Str {
  if whole.no_percentage() is none {
    "the amount itself or a percentage"
  } else {
    "the amount itself"
  }
}

// A plus-or-minus as it's written. Its figures may not be a number, nor its unit a known one.
type Parts { figures: Str, ending: Ending }
type Ending = bare | percent | unit(Str)

fn split(text: Str) -> Parts {
  claim result.ending is not :unit("%")

  typed = text.trim().strip_prefix("±") else text.trim()
  var input = scan.new(typed)
  _ = input.eat_chars_while(c => c.is_space())
  _ = input.eat_chars_while(is_in_a_number)

  // The e of 5e3 begins an exponent, but that of 5eV doesn't.
  var ahead = input
  if (ahead.eat("e") or ahead.eat("E")) and ahead.eat_chars_while(is_in_a_number) != "" {
    input = ahead
  }

  (figures, rest) = (typed[..input.offset()], unicode.trim(typed[input.offset()..]))

  // Figures are often grouped, so the 1 of 0.000 1 mm is no unit, although that of 5 1/s is.
  has_more_figures = rest.bytes.first() is some('0'..='9')
    and not (rest.cut('/') is (above, some(_)) and unicode.trim(above) == "1")
  if not (has_more_figures or figures.is_blank() or rest is "" | "%") {
    return Parts { figures, ending: :unit(rest) }
  }

  match typed.strip_suffix("%") {
    some(before) => Parts { figures: before, ending: :percent }
    none => Parts { figures: typed, ending: :bare }
  }
}

fn is_in_a_number(c: Char) -> Bool { c is '0'..='9' | '.' | ',' | '+' | '-' | '−' }

expect read_target("± 0.5", 9.0, "%", each(false, true)) == Spread { amount: 0.5 }
expect read_target("25 %", -8.0, "g", each(false, true)) == Spread { amount: 2.0 }
expect read_target(each("-1", "5%"), 0.0, "", each(false, true)) fails Complaint.wrong(_)
expect read_target(each(" ", "±", "%"), 1.0, "", each(false, true)) fails Complaint.blank
