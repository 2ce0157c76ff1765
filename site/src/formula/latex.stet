// Writes formulas, names and units for LaTeX's math mode, with no package needed.
import ./names { Greek }
import ./tokens { lowered }
import ./tree { Function }
import ./typeset { Piece }

pub fn from_piece(piece: Piece) -> Text {
  match piece {
    :text(text) | :sign(text) => from_text(text)
    :symbol(name, _) => from_name(name)
    :function(function) => "\\" + function_name(function)
    :row(pieces) => pieces.map(part => from_piece(part)).join(" ")
    :fraction(above, below) => `\frac` + group(from_piece(above)) + group(from_piece(below))
    :power(base, exponent) => group(from_piece(base)) + "^" + group(from_piece(exponent))
    :root(inside) => `\sqrt` + group(from_piece(inside))
    :bars(inside) => `\left|` + from_piece(inside) + `\right|`
    :brackets(inside) => `\left(` + from_piece(inside) + `\right)`
  }
}

pub fn from_name(name: Str) -> Text {
  (stem, subscript) = name.cut('_')
  letters = if stem.char_count() > 1 { `\mathit` + group(from_text(stem)) } else { from_text(stem) }
  if subscript is some(below) { letters + "_" + group(upright(below)) } else { letters }
}

// For a unit, which keeps its spaces.
pub fn upright(text: Str) -> Text {
  `\mathrm` + group(text.split(' ').list().map(word => from_text(word)).join(`\,`))
}

// An exponent may be written as in s⁻² or as in s^-2.
pub fn from_text(text: Str) -> Text {
  var written = "", exponent = "", follows_caret = false
  for c in text.chars {
    follows_caret = c == '^' or (follows_caret and c is '0'..='9' | '-')
    if follows_caret or lowered(c) is not none {
      if c != '^' { exponent.push_char(lowered(c) else c) }
    } else {
      written += raised(replace(edit exponent, "")) + character("{c}")
    }
  }

  written + raised(exponent)
}

fn raised(exponent: Str) -> Text {
  if exponent == "" { "" } else { "^" + group(exponent) }
}

fn group(inside: Str) -> Text { "\{{inside}}" }

fn character(c: Str) -> Text {
  for greek in Greek.all {
    if greek.letter == c { return group("\\" + greek.name) }
    if greek.capital == c { return group("\\" + greek.capital_name()) }
  }

  match c {
    "−" => "-"
    "±" => `\pm`
    "×" => `{\times}`
    "·" => `{\cdot}`
    "≈" => `{\approx}`
    "°" => `{}^{\circ}`
    "\u{b5}" => `{\mu}`
    "\\" => `{\backslash}`
    "%" | "&" | "#" | "$" | "_" | "\{" | "}" => "\\{c}"
    else => c
  }
}

fn function_name(function: Function) -> Text {
  match function {
    :cbrt => "mathrm" + group("cbrt")
    :log10 => "log_" + group("10")
    :log2 => "log_2"
    :asin | :acos | :atan => "arc" + function.name[1..]
    else => function.name
  }
}

expect from_name("Δt_a_b") == `\mathit{{\Delta}t}_{\mathrm{a\_b}}`
expect upright("kΩ s^-1 cm⁻³ %") == `\mathrm{k{\Omega}\,s^{-1}\,cm^{-3}\,\%}`
