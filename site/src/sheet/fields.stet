// Reads the numbers that are typed into a sheet, and gives what to say beside a field that's wrong.
import ../units/unit { read_unit }
import ./sheet { Link, Sheet }

// `waits_for_unit` is when the fault is in the field for the unit, and is explained there.
pub type Complaint = blank | wrong(message: Text) | waits_for_unit

pub fn number(text: Str) -> F64 fails Complaint {
  if text.is_blank() { fail Complaint.blank }

  // 1,250 is a thousand times larger in one country than in the next.
  if text.has(',') {
    fail Complaint.wrong("Use a point for decimals, and no commas.")
  }

  text.trim().replace("−", "-").to_float()
    else fail Complaint.wrong("Write a number, such as 2.5 or 3e-6.")
}

// Whether a number isn't zero as it was typed.
pub fn has_figures(typed: Str) -> Bool {
  typed.lower_ascii().cut('e').0.bytes.any(c => c is '1'..='9')
}

pub fn coefficient(link: Link) -> F64 fails Complaint {
  found = number(link.coefficient)
  if found.abs() > 1.0 { fail Complaint.wrong("A correlation is between −1 and 1.") }
  found
}

// What to say beside a field. One that's merely blank isn't scolded.
pub fn problem<T>(read_field: fn() -> T fails Complaint) -> Text? {
  _ = read_field() catch complaint {
    return if complaint is :wrong(message) { message } else { none }
  }

  none
}

// Any unit will do as a label.
pub fn unit_problem(sheet: Sheet, typed: Str) -> Text? {
  if not sheet.converts_units { return none }
  _ = read_unit(typed) catch refusal { return refusal.message() }
  none
}

expect number(" −1.5e3 ") == -1500.0
expect number(each("1,5", "1 2", "NaN", "1e999", "2 g")) fails Complaint.wrong(_)

expect has_figures(each("1e-400", " −0.05")) and not has_figures(each("0", "0.0E5"))
