import ./parse { parse }

fn written(text: Str) -> Text { from_piece(typeset.typeset(parse(text))) }

expect written("asin(x) - log10(y)") == `\arcsin \left(x\right) - \log_{10} \left(y\right)`
expect written("sqrt(abs(x_1)) * 2") == `\sqrt{\left|x_{\mathrm{1}}\right|} {\times} 2`

expect from_unit("MPa m^0.5") == `\mathrm{MPa\,m^{0.5}}`
expect from_unit("cm ^ - 3 e^- s") == `\mathrm{cm^{-3}\,e^{-}\,s}`

test "all of a power is raised, however it's written, and nothing after it is" {
  (sign, raised_sign) = each(("", ""), ("-", "-"), ("−", "-"), ("+", "+"))
  (open, close) = each(("", ""), ("(", ")"), ("\{", "}"))
  size = each("2", "12", "0.5", "1.25", "n")
  rest = each("", "/s", ".s", ")")
  expect from_text("m^{open}{sign}{size}{close}{rest}") == "m^\{{raised_sign}{size}}{rest}"
}

expect from_text("Hz^(-1/2)") == `Hz^{-1/2}` and from_text("m^2s^²") == `m^{2}s^{2}`

// Reads math as TeX does, where a run of primes is a superscript too.
fn has_double_superscript(math: Str) -> Bool {
  var is_raised = false, after_groups = List<Bool>(), last: Char = ' '
  for c in math.replace(`\{`, "x").replace(`\}`, "x").replace(`\_`, "x").chars {
    if is_raised and (c == '^' or (c == '\'' and last != '\'')) { return true }
    if c == '{' { after_groups.push(is_raised and last is '^' | '_') }
    is_raised = match c {
      '^' | '\'' => true
      '_' | ' ' => is_raised
      '}' => after_groups.pop() else panic("a group was never opened")
      else => false
    }

    last = c
  }

  expect after_groups.is_empty()
  false
}

expect has_double_superscript(each(`{}^{\circ}^{2}`, `m^{2}_{a}'`, `m^{s^{2}^{3}}`))
expect not has_double_superscript(each(`{m^{2}}^{3}`, `m^{2}s^{2}`, `m''`))

test "any unit that's made of known signs is ASCII, with no double superscript" (picks: List<u8>) {
  pieces = [
    "°", "²", "^2", "^(", ")", "^", "'", "√", "Å", "‰", "℃", "\u{2126}", "\u{212a}", "\u{212b}",
    "\u{b5}", "Ω", "·", "⁻", "m", "_", " ",
  ]
  text = picks.map(pick => pieces[Int(pick) % pieces.size]).join("")
  math = from_unit(text)
  expect not has_double_superscript(math)
  expect math.bytes.all(byte => byte < 128)
}

expect from_unit("±g") == `\mathrm{\pm g}`

test "no character's command takes in the letter that follows it" {
  for code in 33..0x2300 {
    math = from_text("{Char(code)}Q")
    command = math.cut_last('\\').1 else continue
    expect not command.bytes.all(c => c is 'a'..='z' | 'A'..='Z')
  }
}
