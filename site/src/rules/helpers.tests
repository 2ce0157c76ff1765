import ../formula/parse { parse }
import ./budget { Budget }
import ./correlations { Correlations, Pair }
import ./model { Measurement, Model }

// A thorough run damages a test's formula, which can add a name. The page asks for its numbers.
pub type WrongNumberOfMeasurements {}

// `measured` has a value and an uncertainty for each name, in the order that the names appear.
pub fn budget_of(text: Str, measured: [(F64, F64)], linked: [(Int, Int, F64)] = []) -> Budget {
  formula = parse(text)
  if formula.names.list.size != measured.size { fail WrongNumberOfMeasurements {} }
  measurements = List.filled_by(measured.size, i => {
    Measurement { name: formula.names.list[i], value: measured[i].0, uncertainty: measured[i].1 }
  })

  correlations = correlations_of(measured.size, linked) else panic("impossible correlations")
  Budget(Model { expression: formula.expression, angles: :radians, measurements, correlations })
}

pub fn correlations_of(count: Size, linked: [(Int, Int, F64)]) -> Correlations? {
  Correlations(count, linked.map(((first, second, coefficient)) => Pair {
    first,
    second,
    coefficient,
  }))
}
