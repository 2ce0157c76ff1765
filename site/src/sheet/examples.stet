// Worked examples, each of which shows off something different.
import ./sheet { Entry, Link, Sheet }

pub table Example | title: Str                | lesson: Str {
  density         | "Density of a cylinder"   | "Two lengths from the same calipers"
  pendulum        | "Gravity from a pendulum" | "A squared measurement counts double"
  refraction      | "Refractive index"        | "Angles in degrees"
  resistors       | "Resistors in parallel"   | "Each measurement is used twice"
  weighing        | "Weighing by difference"  | "A shared error cancels"
  parallax        | "Distance to a star"      | "Too curved for a plus-or-minus"
}

pub fn Example.sheet(self) -> Sheet {
  match self {
    :density => Sheet {
      formula: "rho = 4 m / (pi d^2 h)",
      unit: "g/cm³",
      entries: entries([
        ("m", "24.31", "0.05", "g"), ("d", "1.905", "0.005", "cm"), ("h", "3.16", "0.01", "cm"),
      ]),
      links: [Link { first: "d", second: "h", coefficient: "0.4" }],
      target: "0.5%",
      converts_units: true,
    }
    :pendulum => Sheet {
      formula: "g = 4 pi^2 L / T^2",
      unit: "m/s²",
      entries: entries([("L", "0.995", "0.5%", "m"), ("T", "2.001", "0.5%", "s")]),
      target: "0.06",
      converts_units: true,
    }
    :refraction => Sheet {
      formula: "n = sin(theta_1) / sin(theta_2)",
      angles: :degrees,
      entries: entries([("θ_1", "45.0", "0.5", "°"), ("θ_2", "27.8", "0.5", "°")]),
      target: "0.02",
      converts_units: true,
    }
    :resistors => Sheet {
      formula: "R = R_1 R_2 / (R_1 + R_2)",
      unit: "Ω",
      entries: entries([("R_1", "220", "1%", "Ω"), ("R_2", "470", "5%", "Ω")]),
      target: "1%",
      converts_units: true,
    }
    :weighing => Sheet {
      formula: "m = m_full - m_empty",
      unit: "g",
      entries: entries([("m_full", "52.481", "0.008", "g"), ("m_empty", "50.127", "0.005", "g")]),
      links: [Link { first: "m_full", second: "m_empty", coefficient: "0.7" }],
      target: "0.004",
      converts_units: true,
    }
    :parallax => Sheet {
      formula: "d = 1000 / p",
      unit: "pc",
      entries: entries([("p", "4.5", "0.8", "mas")]),
      target: "5%",
    }
  }
}

fn entries(rows: [(Str, Str, Str, Str)]) -> Map<Text, Entry> {
  Map.of(
    rows,
    ((name, value, uncertainty, unit)) => (Text(name), Entry { value, uncertainty, unit }),
  )
}
