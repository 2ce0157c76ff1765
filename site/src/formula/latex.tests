import ./parse { parse }

fn written(text: Str) -> Text { from_piece(typeset.typeset(parse(text))) }

expect written("asin(x) - log10(y)") == `\arcsin \left(x\right) - \log_{10} \left(y\right)`
expect written("sqrt(abs(x_1)) * 2") == `\sqrt{\left|x_{\mathrm{1}}\right|} {\times} 2`

expect upright("MPa m^0.5") == `\mathrm{MPa\,m^{0.5}}`

test "all of a power is raised, however it's written, and nothing after it is" {
  (sign, raised_sign) = each(("", ""), ("-", "-"), ("−", "-"), ("+", "+"))
  (open, close) = each(("", ""), ("(", ")"), ("\{", "}"))
  size = each("2", "12", "0.5", "1.25", "n")
  rest = each("", "/s", ".s", ")")
  expect from_text("m^{open}{sign}{size}{close}{rest}") == "m^\{{raised_sign}{size}}{rest}"
}

expect from_text("Hz^(-1/2)") == `Hz^{-1/2}` and from_text("m^2s^²") == `m^{2}s^{2}`
