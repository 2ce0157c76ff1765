import random
import ../formula/tokens { lowered }
import ../rules/curvature
import ../units/unit { read_unit }
import ./caveat { caveats_for }
import ./fields
import ./samples { converting, cylinder, labeled, labeled_x, worked_out }

fn prose_for(typed: Sheet) -> Text { as_prose(typed, worked_out(typed), []) }

test "a write-up quotes the measurements that gave its result" {
  typed = labeled("a - b", "", [("a", "1.44", "0.10", ""), ("b", "1.35", "0.10", "")])
  expect prose_for(typed).cut_text("This assumes ").1 == "a = 1.44 ± 0.10; b = 1.35 ± 0.10."
}

test "any measurement can be read back from its write-up, with both numbers ending together" (
  units: (i32, u16, u16),
  powers: (i8, i8),
) {
  value = F64.from_decimal(Int(units.0) * 65_536 + units.1, powers.0)
  uncertainty = F64.from_decimal(units.2, powers.1)

  prose = prose_for(labeled_x("x", "{value}", "{uncertainty}"))
  quoted = prose[..prose.size - 1].cut_text("x = ").1 else panic("x isn't quoted")
  expect quoted.ends_with(" (exact)") == (uncertainty == 0.0)
  (pair, raised) = quoted.replace(" (exact)", "").cut_text(" × 10")
  var exponent = ""
  for c in (raised else "⁰").chars {
    exponent.push_char(lowered(c) else panic("{c} isn't raised"))
  }

  bare = pair.replace("(", "").replace(")", "")
  numbers = bare.split_text(" ± ").list()
  read_back = numbers.map(number => fields.number("{number}e{exponent}"))
  if uncertainty == 0.0 {
    expect read_back == [value]
  } else {
    expect read_back == [value, uncertainty]
    expect numbers[0].cut('.').1?.size == numbers[1].cut('.').1?.size
  }
}

test "an exact measurement is called exact, and one that's only very fine isn't" {
  (value, uncertainty, unit, words, math) = each(
    (
      "8.314462618",
      "0",
      "J/K",
      "8.314462618 J/K (exact)",
      `8.314462618\,\mathrm{J/K}\ \mathrm{(exact)}`,
    ),
    ("6.02e23", "± 0.0%", "", "6.02 × 10²³ (exact)", `6.02 {\times} 10^{23}\ \mathrm{(exact)}`),
    ("2.5", "1e-400", "", "2.5 ± 0.0", `2.5 \pm 0.0`),
  )
  typed = labeled_x("x", value, uncertainty, unit: unit)
  budget = worked_out(typed)
  expect as_prose(typed, budget, []).ends_with("This assumes x = {words}.")
  expect as_latex(typed, budget, []).contains(`\(x\) & \(` + math + `\) &`)
}

test "a measurement whose uncertainty has its own unit is quoted with both" {
  (value, unit, uncertainty, words, math) = each(
    ("19.05", "mm", "50 µm", "19.05 mm ± 50 µm", `19.05\,\mathrm{mm} \pm 50\,\mathrm{{\mu}m}`),
    ("0.75", "in", "± 5e1um", "0.75 in ± 50 um", `0.75\,\mathrm{in} \pm 50\,\mathrm{um}`),
    ("-0.5", "rad", "2°", "−0.5 rad ± 2°", `-0.5\,\mathrm{rad} \pm 2\,\mathrm{{}^{\circ}}`),
    (
      "2e-7",
      "m",
      "1.25e-5 nm",
      "2 × 10⁻⁷ m ± 1.25 × 10⁻⁵ nm",
      `2 {\times} 10^{-7}\,\mathrm{m} \pm 1.25 {\times} 10^{-5}\,\mathrm{nm}`,
    ),
    ("2.5", "L", "0 cm^3", "2.5 L (exact)", `2.5\,\mathrm{L}\ \mathrm{(exact)}`),
  )
  typed = converting("d", "", [("d", value, uncertainty, unit)])
  expect as_prose(typed, worked_out(typed), []).contains("This assumes d = {words}. ")
  expect as_latex(typed, worked_out(typed), []).contains(`\(d\) & \(` + math + `\) &`)
}

// What LaTeX would run, for a curved formula whose units are all `unit`.
fn latex_outside_comments(unit: Str) -> Text {
  typed = labeled_x("1 / x", "1", "0.3", unit: unit, result_unit: unit)
  budget = worked_out(typed)
  curved = curvature.Simulation { deviations: [0.0], low: -0.4, high: 1.4, finding: :curves }
  lines = as_latex(typed, budget, caveats_for(typed, budget, curved)).replace("\r", "\n").lines()
  lines.filter(line => not line.starts_with("%")).join("\n")
}

// A field shows no line break, but a shared link can hold one.
expect not latex_outside_comments("g\n\\input secrets").contains(`\input`)

test "no unit can become a command, or end a paragraph" (picks: List<u8>) {
  // TeX reads ^^5c as a backslash.
  pieces = [`\input`, "^^5c", "\n", "\r", "^(", "^\{", ")", "}", "%", " ", "g"]
  running = latex_outside_comments(picks.map(pick => pieces[Int(pick) % pieces.size]).join(""))
  expect not running.contains(`\input`) and not running.contains("^^")
  expect running.lines().size == latex_outside_comments("g").lines().size
}

test "the signs that units have are written in ASCII" {
  (unit, written) = each(
    ("nV/√Hz", `nV/{\surd}Hz`),
    ("Å", `{\mathring{A}}`),
    ("‰", `{{}^{0}\!/_{00}}`),
    ("℃", `{}^{\circ}C`),
    ("°²", `{}^{\circ}{}^{2}`),
    ("\u{2126}", `{\Omega}`),
    ("\u{212a}", "K"),
    ("\u{212b}", `{\mathring{A}}`),
  )
  typed = labeled_x("x", "5", "0.1", unit: unit, result_unit: unit)
  budget = worked_out(typed)
  text = as_latex(typed, budget, caveats_for(typed, budget, curvature.simulate(budget)))
  expect text.bytes.all(byte => byte < 128)

  // It follows both the result and the measurement.
  expect text.split_text(`\,\mathrm{` + written + "}").list().size == 3
}

fn times_in_latex(typed: Sheet, math: Str) -> Int {
  as_latex(typed, worked_out(typed), []).split_text(math).list().size - 1
}

// It follows the result, and each of the three sensitivities.
expect times_in_latex(cylinder("rho = 4 m / (pi d^2 h)", "g / cm ^ 3"), `g\,/\,cm^{3}`) == 4

test "a power with a space in it is raised, in the result's unit and in a measurement's" {
  (unit, written) = each(
    ("g / cm ^ 3", `g\,/\,cm^{3}`),
    ("g cm^ -3", `g\,cm^{-3}`),
    ("nV/Hz^(1 / 2)", `nV/Hz^{1/2}`),
  )
  typed = Sheet {
    ..converting("x", unit, [("x", "5", "1", unit)]),
    converts_units: each(true, false),
  }

  expect times_in_latex(typed, `\mathrm{` + written + "}") == 2
}

test "a label's powers are raised, and lose any spaces in them" {
  (unit, written) = each(
    ("W m^ -2 K ^ -4", `W\,m^{-2}\,K^{-4}`),
    (`kg^{2} m^n`, `kg^{2}\,m^{n}`),
    ("m^(1 1/2)", `m^{11/2}`),
  )
  typed = labeled_x("x", "5", "1", unit: unit, result_unit: unit)
  expect times_in_latex(typed, `\mathrm{` + written + "}") == 2
}

// Each _ is a place where the page allows a space.
fn draw_unit(edit rng: random.Rng) -> Text {
  bases = ["m", "ms", "(_kg_/_K_)"]
  powers = [
    "", "²", "⁻¹", "_^_3", "_^_-2", "_^_−1.5", "_^_+.5", "_^_(_2_)", "_^_(_1_/_2_)",
    "_^_(_-2_/_3_)",
  ]
  var shape = ""
  for joint in ["", [" ", "_*_"][rng.below(2)], "_/_"] {
    shape += joint + bases[rng.below(bases.size)] + powers[rng.below(powers.size)]
  }

  spaces = ["", "", " ", "  ", "\t", "\u{a0}", "\u{2009}"]
  var unit = ""
  for c in shape.chars {
    unit += if c == '_' { spaces[rng.below(spaces.size)] } else { "{c}" }
  }

  unit
}

// The units in some LaTeX, as they'd be typed by someone who takes only a superscript for a power.
fn units_in(math: Str) -> List<Text> {
  math.split_text(`\mathrm{`).list()[1..].flat_map(rest => {
    var typed = "", is_raised = false
    for c in rest.replace(`\,`, " ").chars {
      if c == '}' and not is_raised { break }
      if c is '{' | '}' { is_raised = c == '{' }
      typed.push_char(match c {
        '{' => '('
        '}' => ')'
        else => c
      })
    }

    typed.split_text(" per ").list().map(unit => Text(unit))
  })
}

test "every unit in the LaTeX reads back as the one that the page read" (seed: u64) {
  var rng = random.new(seed)
  unit = draw_unit(edit rng)
  on = converting("x", unit, [("x", "5", "1 {unit}", unit)])
  off = labeled("x", unit, [("x", "5", "1", unit)])

  // With conversion on, the uncertainty has one too, and the sensitivity has two.
  for (typed, count) in [(on, 5), (off, 2)] {
    written = units_in(as_latex(typed, worked_out(typed), []))
    expect written.size == count
    for one in written { expect read_unit(one) == read_unit(unit) }
  }
}
