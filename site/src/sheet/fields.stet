// Reads the numbers that are typed into a sheet.
import ./sheet { Entry, Link }

pub type Complaint = blank | wrong(message: Text)

pub fn number(text: Str) -> F64 fails Complaint {
  if text.is_blank() { fail Complaint.blank }

  // 1,250 is a thousand times larger in one country than in the next.
  if text.has(',') {
    fail Complaint.wrong("Use a point for decimals, and no commas.")
  }

  text.trim().replace("−", "-").to_float()
    else fail Complaint.wrong("Write a number, such as 2.5 or 3e-6.")
}

// Reads a plus-or-minus, which may be given as a percentage of `whole`.
pub fn spread(text: Str, whole: F64) -> F64 fails Complaint {
  bare = text.trim().strip_prefix("±") else text.trim()
  amount = number(bare.strip_suffix("%") else bare)
  if amount < 0.0 { fail Complaint.wrong("An uncertainty can't be negative.") }
  if not bare.ends_with("%") { return amount }

  if whole == 0.0 {
    fail Complaint.wrong("A percentage of zero says nothing, so give an amount.")
  }

  part = amount / 100.0 * whole.abs()
  if not part.is_finite() { fail Complaint.wrong("That's too large.") }
  part
}

// While the value can't be read, any other will do to check how the uncertainty is written.
pub fn uncertainty(entry: Entry) -> F64 fails Complaint {
  spread(entry.uncertainty, number(entry.value) catch _ { 1.0 })
}

pub fn coefficient(link: Link) -> F64 fails Complaint {
  found = number(link.coefficient)
  if found.abs() > 1.0 { fail Complaint.wrong("A correlation is between −1 and 1.") }
  found
}

// What to say beside a field. One that's merely blank isn't scolded.
pub fn problem(read_field: fn() -> F64 fails Complaint) -> Text? {
  _ = read_field() catch complaint {
    return if complaint is :wrong(message) { message } else { none }
  }

  none
}

expect number(" −1.5e3 ") == -1500.0
expect number(each("1,5", "1 2", "NaN", "1e999", "2 g")) fails Complaint.wrong(_)
expect spread("± 0.5", 9.0) == 0.5 and spread("25 %", -8.0) == 2.0
expect spread(each("-1", "5%"), 0.0) fails Complaint.wrong(_)
expect spread(" ", 1.0) fails Complaint.blank
