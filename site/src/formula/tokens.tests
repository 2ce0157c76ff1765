fn kinds(text: Str) -> List<Kind> { split(text).map(token => token.kind) }

expect kinds(" \t") == []
expect kinds("2.5e-3 .5 1E+2") == [:number(0.0025), :number(0.5), :number(100.0)]
expect kinds("2e-x") == [:number(2.0), :name("e"), :operator(:subtract), :name("x")]
expect kinds("pi rho_w log10 R2") == [:pi, :name("ρ_w"), :function(:log10), :name("R2")]
expect kinds("rπh") == [:name("r"), :pi, :name("h")]
expect kinds("r⁻¹²") == [:name("r"), :superscript(-12.0)]
expect kinds("** × ÷ −") == kinds("^ * / -")
expect kinds("1.2.3 1e999 $ ⁻") == [:stray, :stray, :stray, :stray]

test "any text is split into tokens that follow one another" (text: Text) {
  var reached = 0
  for token in split(text) {
    expect reached <= token.start < token.end <= text.size
    reached = token.end
  }
}

test "every Greek letter is part of the name, wherever it is in a subscript" {
  (stem, before, after) = (each("r", "ρ", "R2"), each("", "a", "1", "a_"), each("", "b", "0"))
  for code in 0x370..0x400 {
    name = "{stem}_{before}{Char(code)}{after}"
    if unicode.is_letter(Char(code)) {
      expect kinds("2π{name} π") == [:number(2.0), :pi, :name(name), :pi]
    }
  }
}
