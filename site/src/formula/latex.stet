// Writes formulas, names and units for LaTeX's math mode, with no package needed.
import scan
import unicode
import ./names { Greek, with_letters_for_signs }
import ./tokens { lowered }
import ./tree { Function }
import ./typeset { Piece }

const degree = `{}^{\circ}`

pub fn from_piece(piece: Piece) -> Text {
  match piece {
    :text(text) | :sign(text) => from_text(text)
    :symbol(name, _) => from_name(name)
    :function(function) => "\\" + function_name(function)
    :row(pieces) => pieces.map(part => from_piece(part)).join(" ")
    :fraction(above, below) => `\frac` + group(from_piece(above)) + group(from_piece(below))
    :power(base, exponent) => group(from_piece(base)) + "^" + group(from_piece(exponent))
    :root(inside) => `\sqrt` + group(from_piece(inside))
    :bars(inside) => `\left|` + from_piece(inside) + `\right|`
    :brackets(inside) => `\left(` + from_piece(inside) + `\right)`
  }
}

pub fn from_name(name: Str) -> Text {
  (stem, subscript) = name.cut('_')
  letters = if stem.char_count() > 1 { `\mathit` + group(from_text(stem)) } else { from_text(stem) }
  if subscript is some(below) { letters + "_" + group(upright(below)) } else { letters }
}

// A line break would end the comment, and LaTeX would run the rest.
pub fn comment(text: Str) -> Text { "% " + text.words().list().join(" ") }

// For a unit, which keeps a space between its words.
pub fn upright(text: Str) -> Text {
  closed = with_powers_closed_up(text)
  `\mathrm` + group(closed.words().list().map(word => from_text(word)).join(`\,`))
}

// Takes the spaces out of each power, so that cm ^ 3 is one word.
fn with_powers_closed_up(text: Str) -> Text {
  var input = scan.new(text), closed = ""
  while not input.is_at_end() {
    gap = input.eat_chars_while(c => c.is_space())
    if input.eat("^") {
      _ = input.eat_chars_while(c => c.is_space())
      closed += "^("
      for c in read_exponent(edit input).chars {
        if not c.is_space() { closed.push_char(c) }
      }

      closed += ")"
    } else {
      closed += gap + input.eat_chars_while(c => c != '^' and not c.is_space())
    }
  }

  closed
}

// An exponent may be written as in s⁻², s^-2, m^0.5 or Hz^(1/2).
pub fn from_text(text: Str) -> Text {
  plain = with_letters_for_signs(text)
  var input = scan.new(plain), parts = List<Text>()
  while input.peek() is some(next) {
    if input.eat("^") {
      parts.push(raised(read_exponent(edit input)))
    } else if lowered(next) is not none {
      parts.push(raised(input.eat_chars_while(c => lowered(c) is not none)))
    } else {
      _ = input.eat("{next}")
      parts.push(character("{next}"))
    }
  }

  joined(parts)
}

// TeX refuses two superscripts on one thing, so the second gets an empty group to stand on. The
// degree sign is a superscript, and so is a run of primes.
fn joined(parts: [Text]) -> Text {
  var written = "", last = ""
  for part in parts {
    if part == "" { continue }
    is_taken = last.starts_with("^") or last == degree or (last == "'" and part != "'")
    if is_taken and (part.starts_with("^") or part == "'") { written += group("") }

    // This is the one command that has no braces to end it.
    if last == `\pm` and part != " " { written += " " }
    written += part
    last = part
  }

  written
}

fn read_exponent(edit input: scan.Scanner) -> Text {
  if input.eat("(") or input.eat("\{") {
    inside = input.eat_chars_while(c => c is not ')' | '}')
    _ = input.eat(")") or input.eat("}")
    return inside
  }

  start = input.offset()
  _ = input.eat("-") or input.eat("−") or input.eat("+")

  // The 3 of cm^- 3 belongs to the exponent, but the s of e^- s doesn't.
  var spaced = input
  _ = spaced.eat_chars_while(c => c.is_space())
  if spaced.peek() is some('0'..='9') { input = spaced }
  if input.eat_chars_while(c => c.is_digit()) == "" {
    _ = input.eat_chars_while(c => unicode.is_letter(c))
  }

  // The point of m^0.5 belongs to the exponent, but that of m^2.s multiplies.
  var ahead = input
  if ahead.eat(".") and ahead.eat_chars_while(c => c.is_digit()) != "" { input = ahead }
  input.text_since(start)
}

fn raised(exponent: Str) -> Text {
  var parts = List<Text>()
  for c in exponent.chars { parts.push(character("{lowered(c) else c}")) }
  if parts.is_empty() { "" } else { "^" + group(joined(parts)) }
}

fn group(inside: Str) -> Text { "\{{inside}}" }

fn character(c: Str) -> Text {
  for greek in Greek.all {
    if greek.letter == c { return group("\\" + greek.name) }
    if greek.capital == c { return group("\\" + greek.capital_name()) }
  }

  match c {
    "−" => "-"
    "±" => `\pm`
    "×" => `{\times}`
    "·" => `{\cdot}`
    "≈" => `{\approx}`
    "√" => `{\surd}`
    "°" => degree
    "℃" => degree + "C"
    "‰" => `{{}^{0}\!/_{00}}`
    "Å" => `{\mathring{A}}`
    "\u{b5}" => `{\mu}`
    "\\" => `{\backslash}`
    "^" => `{\wedge}`
    "%" | "&" | "#" | "$" | "_" | "\{" | "}" => "\\{c}"
    else => c
  }
}

fn function_name(function: Function) -> Text {
  match function {
    :cbrt => "mathrm" + group("cbrt")
    :log10 => "log_" + group("10")
    :log2 => "log_2"
    :asin | :acos | :atan => "arc" + function.name[1..]
    else => function.name
  }
}

expect from_name("Δt_a_b") == `\mathit{{\Delta}t}_{\mathrm{a\_b}}`
expect upright("kΩ s^-1 cm⁻³ %") == `\mathrm{k{\Omega}\,s^{-1}\,cm^{-3}\,\%}`
