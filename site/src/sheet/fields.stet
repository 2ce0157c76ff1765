// Reads the numbers that are typed into a sheet.
import ../rules/rounding { round_within }
import ../units/unit { read_unit }
import ./sheet { Entry, Link, Sheet }

pub type Complaint = blank | wrong(message: Text)

pub fn number(text: Str) -> F64 fails Complaint {
  if text.is_blank() { fail Complaint.blank }

  // 1,250 is a thousand times larger in one country than in the next.
  if text.has(',') {
    fail Complaint.wrong("Use a point for decimals, and no commas.")
  }

  text.trim().replace("−", "-").to_float()
    else fail Complaint.wrong("Write a number, such as 2.5 or 3e-6.")
}

// Whether a number isn't zero as it was typed.
pub fn has_figures(typed: Str) -> Bool {
  typed.lower_ascii().cut('e').0.bytes.any(c => c is '1'..='9')
}

// Reads a plus-or-minus in `unit`, which may be given as a percentage of `whole`. While that's
// unknown, any other will do to check how the plus-or-minus is written.
pub fn spread(text: Str, whole: F64?, unit: Str) -> F64 fails Complaint {
  claim if unit.has('%') and text.trim().ends_with("%") { fails }

  bare = text.trim().strip_prefix("±") else text.trim()
  amount = number(bare.strip_suffix("%") else bare)
  if amount < 0.0 { fail Complaint.wrong("An uncertainty can't be negative.") }
  if not text.trim().ends_with("%") { return amount }
  if unit.has('%') { fail Complaint.wrong(ask_for_an_amount(amount, whole)) }

  if whole == 0.0 {
    fail Complaint.wrong("A percentage of zero says nothing, so give an amount.")
  }

  part = percentage_of(amount, whole else 1.0)
  if not part.is_finite() { fail Complaint.wrong("That's too large.") }
  part
}

fn percentage_of(amount: F64, whole: F64) -> F64 { amount / 100.0 * whole.abs() }

// The amounts are written as they can be typed, so a small one has no × 10⁻⁷.
fn ask_for_an_amount(amount: F64, whole: F64?) -> Text {
  points = "The unit is a percentage too. Type {amount} for percentage points"
  match whole.map(value => percentage_of(amount, value)) {
    some(part) if part > 0.0 and part.is_finite() => {
      shown = round_within(part, 0.9999 * part, min(1.0001 * part, F64.max_value()))
      "{points}, or {shown} for {amount}% of the value."
    }
    else => "{points}."
  }
}

pub fn uncertainty(entry: Entry) -> F64 fails Complaint {
  spread(entry.uncertainty, some(number(entry.value)) catch _ { none }, entry.unit)
}

pub fn coefficient(link: Link) -> F64 fails Complaint {
  found = number(link.coefficient)
  if found.abs() > 1.0 { fail Complaint.wrong("A correlation is between −1 and 1.") }
  found
}

// What to say beside a field. One that's merely blank isn't scolded.
pub fn problem(read_field: fn() -> F64 fails Complaint) -> Text? {
  _ = read_field() catch complaint {
    return if complaint is :wrong(message) { message } else { none }
  }

  none
}

// Any unit will do as a label.
pub fn unit_problem(sheet: Sheet, typed: Str) -> Text? {
  if not sheet.converts_units { return none }
  _ = read_unit(typed) catch refusal { return refusal.message() }
  none
}

expect number(" −1.5e3 ") == -1500.0
expect number(each("1,5", "1 2", "NaN", "1e999", "2 g")) fails Complaint.wrong(_)
expect spread("± 0.5", 9.0, "%") == 0.5 and spread("25 %", -8.0, "g") == 2.0
expect spread(each("-1", "5%"), 0.0, "") fails Complaint.wrong(_)
expect spread(" ", 1.0, "") fails Complaint.blank
