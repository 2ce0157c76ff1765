// The names of a formula's measurements.

// A formula refers to a measurement by its position here. No name is listed twice, so a name that's
// used twice is one measurement.
pub type Names { pub readonly list: List<Text> }
  claim every later in 0..@list.size {
    every earlier in 0..later { @list[earlier] != @list[later] }
  }

pub fn Names.new() -> Names { Names { list: [] } }

// Returns the name's position, and adds the name first if it's new.
pub fn Names.enter(edit self, name: Str) -> Size {
  claim result < @list.size and @list[result] == name
  claim every i, known in old @list { @list.get(i) == known }

  if @list.find_where(known => known == name) is some(position) { return position }
  @list.push(name)
  @list.size - 1
}

// Whether `positions` are where the names in `typed` are listed, one for one.
pub spec fn Names.spell(self, positions: [Size], typed: [Text]) -> Bool {
  positions.size == typed.size
    and every i, position in positions { position < @list.size and @list[position] == typed[i] }
}

pub table Greek | letter: Str | capital: Str? {
  alpha         | "α"         | none
  beta          | "β"         | none
  gamma         | "γ"         | "Γ"
  delta         | "δ"         | "Δ"
  epsilon       | "ε"         | none
  zeta          | "ζ"         | none
  eta           | "η"         | none
  theta         | "θ"         | "Θ"
  iota          | "ι"         | none
  kappa         | "κ"         | none
  lambda        | "λ"         | "Λ"
  mu            | "μ"         | none
  nu            | "ν"         | none
  xi            | "ξ"         | "Ξ"
  pi            | "π"         | none
  rho           | "ρ"         | none
  sigma         | "σ"         | "Σ"
  tau           | "τ"         | none
  upsilon       | "υ"         | none
  phi           | "φ"         | "Φ"
  chi           | "χ"         | none
  psi           | "ψ"         | "Ψ"
  omega         | "ω"         | "Ω"
}

pub fn Greek.capital_name(self) -> Text { @name[..1].upper_ascii() + @name[1..] }

// Gives one spelling to names that are drawn alike, so that rho_w and ρ_w are one measurement.
pub fn standard_spelling(name: Str) -> Text {
  // Keyboards have the micro sign. The other signs stay, since saved names may have them.
  typed = UnitSign.micro.as_letter_in(name)
  (stem, subscript) = typed.cut('_')
  letter = greek_letter(stem) else stem
  if subscript is some(below) and below != "" { "{letter}_{below}" } else { letter }
}

// These are drawn just like a letter, but are other characters.
pub table UnitSign | sign: Str  | letter: Str {
  micro            | "\u{b5}"   | "μ"
  ohm              | "\u{2126}" | "Ω"
  kelvin           | "\u{212a}" | "K"
  angstrom         | "\u{212b}" | "Å"
}

fn UnitSign.as_letter_in(self, text: Str) -> Text { text.replace(@sign, @letter) }

pub fn with_letters_for_signs(text: Str) -> Text {
  var plain = Text(text)
  for unit in UnitSign.all { plain = unit.as_letter_in(plain) }
  plain
}

fn greek_letter(word: Str) -> Str? {
  for greek in Greek.all {
    if word == greek.name { return greek.letter }
    if word == greek.capital_name() { return greek.capital }
  }

  none
}

expect standard_spelling("rho_w") == "ρ_w"
expect standard_spelling("Omega") == "Ω"
expect standard_spelling("\u{b5}") == standard_spelling("mu")
expect standard_spelling("rhombus_") == "rhombus"
