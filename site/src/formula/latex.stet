// Writes formulas, names and units for LaTeX's math mode, with no package needed.
import scan
import unicode
import ./names { Greek, with_letters_for_signs }
import ./tokens { lowered, read_raised }
import ./tree { Function }
import ./typeset { Piece }

const degree = `{}^{\circ}`

pub fn from_piece(piece: Piece) -> Text {
  match piece {
    :text(text) | :sign(text) => from_text(text)
    :symbol(name, _) => from_name(name)
    :function(function) => "\\" + function_name(function)
    :row(pieces) => pieces.map(part => from_piece(part)).join(" ")
    :fraction(above, below) => `\frac` + group(from_piece(above)) + group(from_piece(below))
    :power(base, exponent) => group(from_piece(base)) + "^" + group(from_piece(exponent))
    :root(inside) => `\sqrt` + group(from_piece(inside))
    :bars(inside) => `\left|` + from_piece(inside) + `\right|`
    :brackets(inside) => `\left(` + from_piece(inside) + `\right)`
  }
}

pub fn from_name(name: Str) -> Text {
  (stem, subscript) = name.cut('_')
  letters = if stem.char_count() > 1 { `\mathit` + group(from_text(stem)) } else { from_text(stem) }
  if subscript is some(below) { letters + "_" + group(upright(from_text(below))) } else { letters }
}

// A line break would end the comment, and LaTeX would run the rest.
pub fn comment(text: Str) -> Text { "% " + text.words().list().join(" ") }

// Sets math in roman letters, where they would otherwise be in italics.
pub fn upright(math: Str) -> Text { `\mathrm` + group(math) }

pub fn from_text(text: Str) -> Text { joined(parts_of(text)) }

// A unit is upright, and keeps a thin space between its words.
pub fn from_unit(unit: Str) -> Text {
  var words: List<List<Text>> = [[]]
  for part in parts_of(unit) {
    // Only an ASCII space is a gap. Any other passes through, as unusual characters do.
    is_gap = part != "" and part.trim() == ""
    if is_gap { words.push([]) } else { words[words.size - 1].push(part) }
  }

  upright(words.filter(word => not word.is_empty()).map(word => joined(word)).join(`\,`))
}

// The LaTeX for each character or power in turn. A power may be written as in s⁻², s^-2, m^0.5 or
// Hz^(1/2). It takes in the spaces around its ^, so cm ^ 3 has no gap.
fn parts_of(text: Str) -> List<Text> {
  plain = with_letters_for_signs(text)
  var input = scan.new(plain), parts = List<Text>()
  while not input.is_at_end() {
    gap = input.eat_chars_while(c => c.is_space())
    if input.eat("^") {
      parts.push(raised(read_exponent(edit input)))
      continue
    }

    word = input.eat_chars_while(c => c != '^' and not c.is_space() and lowered(c) is none)
    for c in (gap + word).chars { parts.push(character("{c}")) }
    digits = read_raised(edit input)
    if digits != "" { parts.push(raised(digits)) }
  }

  parts
}

// TeX refuses two superscripts on one thing, so the second gets an empty group to stand on. The
// degree sign is a superscript, and so is a run of primes.
fn joined(parts: [Text]) -> Text {
  var written = "", last = ""
  for part in parts {
    if part == "" { continue }
    is_taken = last.starts_with("^") or last == degree or (last == "'" and part != "'")
    if is_taken and (part.starts_with("^") or part == "'") { written += group("") }

    // This is the one command that has no braces to end it.
    if last == `\pm` and part != " " { written += " " }
    written += part
    last = part
  }

  written
}

fn read_exponent(edit input: scan.Scanner) -> Text {
  _ = input.eat_chars_while(c => c.is_space())
  if input.eat("(") or input.eat("\{") {
    inside = input.eat_chars_while(c => c is not ')' | '}')
    _ = input.eat(")") or input.eat("}")
    return inside
  }

  start = input.offset()
  _ = input.eat("-") or input.eat("−") or input.eat("+")

  // The 3 of cm^- 3 belongs to the exponent, but the s of e^- s doesn't.
  var spaced = input
  _ = spaced.eat_chars_while(c => c.is_space())
  if spaced.peek() is some('0'..='9') { input = spaced }
  if input.eat_chars_while(c => c.is_digit()) == "" {
    _ = input.eat_chars_while(c => unicode.is_letter(c))
  }

  // The point of m^0.5 belongs to the exponent, but that of m^2.s multiplies.
  var ahead = input
  if ahead.eat(".") and ahead.eat_chars_while(c => c.is_digit()) != "" { input = ahead }
  input.text_since(start)
}

fn raised(exponent: Str) -> Text {
  var parts = List<Text>()
  for c in exponent.chars {
    if not c.is_space() { parts.push(character("{lowered(c) else c}")) }
  }

  if parts.is_empty() { "" } else { "^" + group(joined(parts)) }
}

fn group(inside: Str) -> Text { "\{{inside}}" }

fn character(c: Str) -> Text {
  for greek in Greek.all {
    if greek.letter == c { return group("\\" + greek.name) }
    if greek.capital == c { return group("\\" + greek.capital_name()) }
  }

  match c {
    "−" => "-"
    "±" => `\pm`
    "×" => `{\times}`
    "·" => `{\cdot}`
    "≈" => `{\approx}`
    "√" => `{\surd}`
    "°" => degree
    "℃" => degree + "C"
    "‰" => `{{}^{0}\!/_{00}}`
    "Å" => `{\mathring{A}}`
    "\\" => `{\backslash}`
    "^" => `{\wedge}`
    "%" | "&" | "#" | "$" | "_" | "\{" | "}" => "\\{c}"
    else => c
  }
}

fn function_name(function: Function) -> Text {
  match function {
    :cbrt => "mathrm" + group("cbrt")
    :log10 => "log_" + group("10")
    :log2 => "log_2"
    :asin | :acos | :atan => "arc" + function.name[1..]
    else => function.name
  }
}

expect from_name("Δt_a_b") == `\mathit{{\Delta}t}_{\mathrm{a\_b}}`
expect from_unit("kΩ s^-1 cm⁻³ %") == `\mathrm{k{\Omega}\,s^{-1}\,cm^{-3}\,\%}`
