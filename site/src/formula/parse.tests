import unicode

// The text that's blamed, and why.
fn complaint(text: Str) -> Text {
  _ = parse(text) catch e { return "[{text[e.start..e.end]}] {e.message}" }
  "none"
}

test "signs bind as they do in algebra" {
  expect parse("a + b * c") == parse("a + (b * c)")
  expect parse("a - b - c") == parse("(a - b) - c")
  expect parse("a / b * c") == parse("(a / b) * c")
  expect parse("-a^2") == parse("-(a^2)")
  expect parse("a^b^c") == parse("a^(b^c)")
  expect parse("a^-b * c") == parse("(a^(-b)) * c")
}

test "things side by side are multiplied" {
  expect parse("2π r² h") == parse("2 * pi * r^2 * h")
  expect parse("4πr²") == parse("4 * pi * r^+2")
  expect parse("m(a + b) sin(x)") == parse("m * (a + b) * sin(x)")
  expect parse("1/2 * m v^2") == parse("((1 / 2) * m) * v^2")
}

test "a name that's used twice is one measurement, however it's spelled" {
  formula = parse("gap = rho - ρ")
  expect formula.result == "gap" and formula.names.list == ["ρ"]
  expect formula.expression == :binary(:subtract, :measurement(0), :measurement(0))
}

test "a mistake is pointed out and explained" {
  expect complaint("a +") == "[] The formula isn't finished."
  expect complaint("a * (b + c") == "[(] This bracket is never closed."
  expect complaint("a + b)") == "[)] Something is missing before this."
  expect complaint("a * / b") == "[/] Something is missing before this."
  expect complaint("1 000 a") == "[000] Put a sign such as * before this number."
  expect complaint("sin x") == "[sin] This needs brackets, as in sin(x)."
  expect complaint("log(x)") == "[log] Which logarithm? Write ln, log10 or log2."
  expect complaint("x = 2 x") == "[x] x is the result, so it can't be a measurement too."
  expect complaint("1,5 a").starts_with("[,] This isn't a number")
  expect complaint("a + b = c").starts_with("[=] Only the result's name")
  expect complaint("sqr(x)").starts_with("[sqr] There's no function called sqr.")
  expect complaint("a / 2b").starts_with("[b] Is this above the line or below it?")
  expect complaint("(".repeat(400) + "x") == "[x] This formula is too long."
}

test "there's a limit to how many measurements get a row" {
  text = List.filled_by(41, i => "x{i}").join(" + ")
  expect complaint(text) == "[x40] A formula can have 40 measurements at most."
  expect measurement_names(text).size == 40
}

expect measurement_names("ρ = m / (V + m *") == ["m", "V"]

test "any run of pieces is read or refused, and both lists of names agree" (picks: List<u8>) {
  pieces = ["a", "b", "rho", "2", "π", "+", "-", "*", "/", "^", "²", "(", ")", "sin(", "=", " "]
  text = picks.map(pick => pieces[Int(pick) % pieces.size]).join("")
  formula = parse(text) catch e {
    expect e.start <= e.end <= text.size
    return
  }

  expect formula.names.list == measurement_names(text)
}

test "two names are refused just when they differ, and Unicode says that they're the same" {
  letters = ["\u{2126}", "Ω", "\u{212a}", "K", "k", "\u{212b}", "Å", "A", "ϕ", "φ"]
  shape = each("# - @", "R_# / (x + R_@)", "#m2 @m2 #m2", "\u{212a}# sin(\u{212a}@)")
  for first in letters {
    for second in letters {
      are_alike = first != second and unicode.nfc(first) == unicode.nfc(second)
      said = complaint(shape.replace("#", first).replace("@", second))
      expect if are_alike { said.contains("look alike") } else { said == "none" }
      expect complaint("{first} = 2 {second}").contains("look alike") == are_alike
    }
  }
}
