// Reads the numbers that are typed into a sheet.
import scan
import unicode
import ../rules/own_unit { OwnUnit }
import ../rules/rounding { round_within }
import ../units/unit { read_unit }
import ./sheet { Entry, Link, Sheet }

// `waits_for_unit` is when the fault is in the field for the unit, and is explained there.
pub type Complaint = blank | wrong(message: Text) | waits_for_unit

// `amount` is the bare number that a plus-or-minus stands for.
pub data Spread { amount: F64, own: OwnUnit? = none }

pub fn number(text: Str) -> F64 fails Complaint {
  if text.is_blank() { fail Complaint.blank }

  // 1,250 is a thousand times larger in one country than in the next.
  if text.has(',') {
    fail Complaint.wrong("Use a point for decimals, and no commas.")
  }

  text.trim().replace("−", "-").to_float()
    else fail Complaint.wrong("Write a number, such as 2.5 or 3e-6.")
}

// Whether a number isn't zero as it was typed.
pub fn has_figures(typed: Str) -> Bool {
  number_and_unit(typed).0.lower_ascii().cut('e').0.bytes.any(c => c is '1'..='9')
}

// Parts a plus-or-minus into its number and any unit that follows. A percentage has no unit.
fn number_and_unit(text: Str) -> (Str, Str?) {
  claim result.1 != "%"

  typed = text.trim().strip_prefix("±") else text.trim()
  var input = scan.new(typed)
  _ = input.eat_chars_while(c => c.is_space())
  _ = input.eat_chars_while(is_in_a_number)

  // The e of 5e3 begins an exponent, but that of 5eV doesn't.
  var ahead = input
  if (ahead.eat("e") or ahead.eat("E")) and ahead.eat_chars_while(is_in_a_number) != "" {
    input = ahead
  }

  (figures, ending) = (typed[..input.offset()], unicode.trim(typed[input.offset()..]))

  // Figures are often grouped, so the 1 of 0.000 1 mm is no unit, although that of 5 1/s is.
  has_more_figures = ending.bytes.first() is some('0'..='9')
    and not (ending.cut('/') is (above, some(_)) and unicode.trim(above) == "1")
  if has_more_figures or figures.is_blank() or ending is "" | "%" { return (typed, none) }
  (figures, ending)
}

fn is_in_a_number(c: Char) -> Bool { c is '0'..='9' | '.' | ',' | '+' | '-' | '−' }

// Reads a plus-or-minus for a quantity in `unit`. It may have a unit of its own, or be a percentage
// of `whole`. While that's unknown, any other will do to check how the plus-or-minus is written.
pub fn spread(text: Str, whole: F64?, unit: Str, converts_units: Bool) -> Spread fails Complaint {
  // A percentage of a percentage is refused. The % of 2 mV/% is only the end of a longer unit.
  claim if succeeds and unit.has('%') and text.trim().ends_with("%") {
    result.own is some(own) and own.unit != "%"
  }

  // A unit of its own is only taken with the switch on, and only if it fits.
  claim if succeeds and result.own is some(own) {
    converts_units and stands_for(own, result.amount, unit)
  }

  // Its % or ppm could mean a part of the value, unless the value is counted in that too.
  claim if succeeds and result.own is some(own) { has_only_shared_ratios(own.unit, unit) }

  // No unit is ever passed over, which would take 50 µm for 50 mm.
  claim if succeeds and number_and_unit(text).1 is some(typed) {
    result.own is some(own) and own.unit == typed
  }

  (bare, own_unit) = number_and_unit(text)
  amount = number(bare.strip_suffix("%") else bare)
  if own_unit is not none and not converts_units {
    fail Complaint.wrong("Write the number alone, or switch on Convert units to give it a unit.")
  }

  if amount < 0.0 { fail Complaint.wrong("An uncertainty can't be negative.") }
  found = match own_unit {
    some(typed) => with_own_unit(amount, typed, whole, unit)
    none if text.trim().ends_with("%") => Spread { amount: part_of(whole, amount, unit) }
    none => Spread { amount }
  }

  if not found.amount.is_finite() { fail Complaint.wrong("That's too large.") }
  found
}

// Whether `own` is of the same kind as `unit`, and `bare` is its amount converted by their sizes.
pub spec fn stands_for(own: OwnUnit, bare: F64, unit: Str) -> Bool {
  read_unit(own.unit) returns found
    and read_unit(unit) returns wanted
    and found.dimension.is_like(wanted.dimension)
    and identical(own.scale, found.scale)
    and identical(own.bare_scale, wanted.scale)
    and identical(bare, own.to_bare(own.amount))
}

pub spec fn has_only_shared_ratios(own: Str, unit: Str) -> Bool {
  (if own.contains("%") { unit.contains("%") })
    and (if own.contains("ppm") { unit.contains("ppm") })
}

// A plus-or-minus is a difference, so only the size of its unit counts, and °C is just a kelvin.
fn with_own_unit(amount: F64, typed: Str, whole: F64?, unit: Str) -> Spread fails Complaint {
  for ratio in ["%", "ppm"] {
    if typed.contains(ratio) and not unit.contains(ratio) {
      fail Complaint.wrong(
        "Here {ratio} could be a unit or a part of the value. Type {without_a_unit(whole, unit)}."
      )
    }
  }

  found = read_unit(typed) catch refusal { fail Complaint.wrong(refusal.reason()) }
  wanted = read_unit(unit) catch _ { fail Complaint.waits_for_unit }
  if not found.dimension.is_like(wanted.dimension) {
    fail Complaint.wrong(
      "The units don't fit: this plus-or-minus is {found.dimension.in_words()}, but has to be {wanted.dimension.in_words()}."
    )
  }

  own = OwnUnit { amount, unit: typed, scale: found.scale, bare_scale: wanted.scale }
  Spread { amount: own.to_bare(amount), own }
}

fn part_of(whole: F64?, amount: F64, unit: Str) -> F64 fails Complaint {
  if unit.has('%') { fail Complaint.wrong(ask_for_an_amount(amount, whole)) }

  if whole == 0.0 {
    fail Complaint.wrong("A percentage of zero says nothing, so give an amount.")
  }

  percentage_of(amount, whole else 1.0)
}

fn percentage_of(amount: F64, whole: F64) -> F64 { amount / 100.0 * whole.abs() }

// The amounts are written as they can be typed, so a small one has no × 10⁻⁷.
fn ask_for_an_amount(amount: F64, whole: F64?) -> Text {
  points = "The unit is a percentage too. Type {amount} for percentage points"
  match whole.map(value => percentage_of(amount, value)) {
    some(part) if part > 0.0 and part.is_finite() => {
      shown = round_within(part, 0.9999 * part, min(1.0001 * part, F64.max_value()))
      "{points}, or {shown} for {amount}% of the value."
    }
    else => "{points}."
  }
}

// What she can type in place of a plus-or-minus whose unit is refused.
fn without_a_unit(whole: F64?, unit: Str) -> Str {
  if unit.has('%') or whole == 0.0 {
    "the amount itself"
  } else {
    "the amount itself or a percentage"
  }
}

pub fn uncertainty(entry: Entry, converts_units: Bool) -> Spread fails Complaint {
  claim if succeeds and entry.unit.is_blank() { result.own is none }

  value = some(number(entry.value)) catch _ { none }

  // The 30 of 30 ± 0.5° may be in degrees or in radians.
  if converts_units and entry.unit.is_blank() and number_and_unit(entry.uncertainty).1 is not none {
    fail Complaint.wrong(
      "Only the uncertainty has a unit. Give the value its unit, or if it has none, type {without_a_unit(value, entry.unit)}."
    )
  }

  spread(entry.uncertainty, value, entry.unit, converts_units)
}

pub fn coefficient(link: Link) -> F64 fails Complaint {
  found = number(link.coefficient)
  if found.abs() > 1.0 { fail Complaint.wrong("A correlation is between −1 and 1.") }
  found
}

// What to say beside a field. One that's merely blank isn't scolded.
pub fn problem<T>(read_field: fn() -> T fails Complaint) -> Text? {
  _ = read_field() catch complaint {
    return if complaint is :wrong(message) { message } else { none }
  }

  none
}

// Any unit will do as a label.
pub fn unit_problem(sheet: Sheet, typed: Str) -> Text? {
  if not sheet.converts_units { return none }
  _ = read_unit(typed) catch refusal { return refusal.message() }
  none
}

expect number(" −1.5e3 ") == -1500.0
expect number(each("1,5", "1 2", "NaN", "1e999", "2 g")) fails Complaint.wrong(_)
expect spread("± 0.5", 9.0, "%", each(false, true)) == Spread { amount: 0.5 }
expect spread("25 %", -8.0, "g", each(false, true)) == Spread { amount: 2.0 }
expect spread(each("-1", "5%"), 0.0, "", each(false, true)) fails Complaint.wrong(_)
expect spread(each(" ", "±", "%"), 1.0, "", each(false, true)) fails Complaint.blank
