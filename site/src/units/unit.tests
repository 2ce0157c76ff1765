import math
import random

fn is_same(a: Unit, times: F64, b: Unit) -> Bool {
  a.dimension.is_like(b.dimension) and (a.scale / b.scale / times).is_near(1.0, 1e-14)
}

// Each is defined by those before it, as in the SI brochure, and not by a row of powers.
test "every unit is what it's defined to be" {
  for base in ["kg", "m", "s", "A", "K", "mol", "cd"] {
    expect read_unit(base).scale == 1.0 and read_unit(base).dimension.in_base_units() == base
  }

  for (unit, times, other) in [
    ("g", 0.001, "kg"), ("rad", 1.0, ""), ("Hz", 1.0, "1/s"), ("N", 1.0, "kg m/s²"),
    ("Pa", 1.0, "N/m²"), ("J", 1.0, "N m"), ("W", 1.0, "J/s"), ("C", 1.0, "A s"),
    ("V", 1.0, "W/A"), ("F", 1.0, "C/V"), ("Ω", 1.0, "V/A"), ("ohm", 1.0, "Ω"),
    ("S", 1.0, "A/V"), ("Wb", 1.0, "V s"), ("T", 1.0, "Wb/m²"), ("H", 1.0, "Wb/A"),
    ("L", 1.0, "dm³"), ("eV", 1.602176634e-19, "J"), ("bar", 100.0, "kPa"), ("min", 60.0, "s"),
    ("h", 60.0, "min"), ("Å", 0.1, "nm"), ("in", 2.54, "cm"), ("ft", 12.0, "in"),
    ("lb", 453.59237, "g"), ("atm", 1013.25, "hPa"), ("%", 0.01, "1"), ("ppm", 1e-4, "%"),
    ("°", math.pi / 180.0, "rad"), ("deg", 1.0, "°"), ("°C", 1.0, "K"), ("degC", 1.0, "°C"),
  ] {
    expect is_same(read_unit(unit), times, read_unit(other))
  }
}

test "every prefix is just its power of ten" {
  units = ["fm", "pm", "nm", "µm", "um", "mm", "cm", "dm", "dam", "hm", "km", "Mm", "Gm", "Tm"]
  expect units.map(unit => read_unit(unit).scale)
    == [1e-15, 1e-12, 1e-9, 1e-6, 1e-6, 1e-3, 1e-2, 0.1, 10.0, 100.0, 1e3, 1e6, 1e9, 1e12]
  expect read_unit("cm³").scale == 1e-6 and read_unit("in^3").scale == 1.6387064e-5
}

test "a unit is the same however it's put together" {
  density = read_unit(
    each(
      "g/cm³",
      " g cm^-3 ",
      "g·cm⁻³",
      "g * cm ^ −3",
      "g\u{a0}cm^(-3)",
      "g/(cm cm²)",
      "g/cm/cm/cm",
      "(1/cm)³ g",
      "((cm^3/g))^-1",
      "g/(cm^1.5 cm^(3/2))",
      "kg/L",
    )
  )
  expect density.scale == 1000.0 and density.dimension.in_base_units() == "kg m⁻³"
}

expect read_unit(each("J/mol K", "J/mol·K", "1/(s) m", "(J/mol K)^2")) fails Unreadable.two_ways
expect read_unit("furlong/s") fails Unreadable.unknown("furlong")

expect read_unit(each("m2", "s-1", "Nm", "%RH", "100 g", "m^1/2", "m·x")) fails Unreadable.unknown(
  _
)

expect read_unit(
  each("m/", "/s", "(m", "m)", "()", "m^", "m^x", "m^2^3", "m⁻", "m··s", "m^(1/0)")
) fails Unreadable.malformed

expect read_unit(
  each("fm^21", "Tm^26", "h^999", "km^{"9".repeat(300)}")
) fails Unreadable.out_of_range

expect read_unit("(".repeat(50_000) + "km" + ")".repeat(50_000)).scale == 1000.0

expect read_unit(each("°C", " degC", "(°C)", "℃")).is_celsius_alone()
expect not read_unit(each("K", "°C/s", "1/°C", "°C²", "°C m/m", "°")).is_celsius_alone()

test "a space between a degree and a lone C, F or K is read as if it weren't there" {
  (degree, space) = (each("deg", "°"), each(" ", "  ", "\u{a0}"))
  for (before, after) in [("", ""), ("J/", ""), ("J/(g ", ")"), ("", "/min"), ("m ", "^-1 s")] {
    expect read_unit("{before}{degree}{space}C{after}") == read_unit("{before}°C{after}")
    for (typed, letter) in [("F", "F"), ("K", "K"), ("\u{212a}", "K")] {
      expect read_unit("{before}{degree}{space}{typed}{after}") fails Unreadable.unknown(word)
        and word == degree + letter
    }
  }
}

test "a degree is multiplied by whatever follows it, other than a lone C, F or K" {
  for (unit, other) in [
    ("deg s", "s"), ("° cd", "cd"), ("deg mK", "mK"), ("deg·C", "C"), ("deg (K)", "K"),
    ("deg^1 F", "F"), ("C deg", "C"), ("deg °C", "K"),
  ] {
    expect is_same(read_unit(unit), math.pi / 180.0, read_unit(other))
  }
}

test "a dimension's name in base units reads back as it" (seed: u64) {
  var rng = random.new(seed), dimension = pure_number
  for edit power in dimension.powers {
    power = F64(rng.below(13) - 6) / [1.0, 1.0, 2.0, 3.0, 5.0, 128.0, math.pi][rng.below(7)]
  }

  expect is_same(read_unit(dimension.in_base_units()), 1.0, Unit {
    scale: 1.0,
    dimension,
    parts: [],
  })
}

test "any text is refused, or has a size and a kind that can be worked with" (picks: List<u8>) {
  pieces = ["m", "k", "in", "°C", "1", "0", "999", "(", ")", "/", " ", "·", "^", "-", "²", "⁻", "."]
  text = picks.map(pick => pieces[Int(pick) % pieces.size]).join("")
  unit = read_unit(text) catch refusal {
    expect refusal.message().contains("Convert units")
    return
  }

  expect 0.0 < unit.scale < F64.infinity() and unit.dimension.is_finite()
}
