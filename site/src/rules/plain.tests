// Makes up experiments, and works them out as a textbook would. None of this calls the page's own
// arithmetic, so that a slip there isn't repeated here.
import random
import ./budget { Budget }
import ./helpers { budget_of }

pub const names = ["a", "b", "c", "d"]

// A formula, in which a measurement is a position in `names`.
pub type Sketch =
  | measurement(Size)
  | number(F64)
  | sum(Sketch, Sketch)
  | difference(Sketch, Sketch)
  | product(Sketch, Sketch)
  | quotient(Sketch, Sketch)
  | square(Sketch)
  | root(Sketch)
  | arctangent(Sketch)

// Only what's positive is divided by or has its root taken, so every sketch has an answer.
pub fn any_sketch(edit rng: random.Rng, depth: Int, is_positive: Bool = false) -> Sketch {
  if depth == 0 {
    if rng.below(5) == 0 { return :number(any_number(edit rng)) }
    return :measurement(rng.below(names.size))
  }

  left = any_sketch(edit rng, depth - 1, is_positive: is_positive)
  right = any_sketch(edit rng, rng.below(depth), is_positive: true)
  match rng.below(8) {
    0 | 1 => :product(left, right)
    2 => :quotient(left, right)
    3 => :sum(:square(left), right)
    4 => :product(left, :root(right))
    5 => :sum(left, :arctangent(right))
    else => if is_positive { :sum(left, right) } else { :difference(left, right) }
  }
}

// Three figures, from 0.1 to 99.9.
fn any_number(edit rng: random.Rng) -> F64 {
  F64.from_decimal(100 + rng.below(900), rng.below(3) - 3)
}

pub fn Sketch.typed(self) -> Text {
  match self {
    :measurement(position) => names[position]
    :number(number) => "{number}"
    :sum(x, y) => "({x.typed()} + {y.typed()})"
    :difference(x, y) => "({x.typed()} - {y.typed()})"
    :product(x, y) => "({x.typed()} * {y.typed()})"
    :quotient(x, y) => "({x.typed()} / {y.typed()})"
    :square(x) => "({x.typed()}^2)"
    :root(x) => "sqrt({x.typed()})"
    :arctangent(x) => "atan({x.typed()})"
  }
}

pub fn Sketch.value(self, at: [F64]) -> F64 {
  match self {
    :measurement(position) => at[position]
    :number(number) => number
    :sum(x, y) => x.value(at) + y.value(at)
    :difference(x, y) => x.value(at) - y.value(at)
    :product(x, y) => x.value(at) * y.value(at)
    :quotient(x, y) => x.value(at) / y.value(at)
    :square(x) => x.value(at).pow(2.0)
    :root(x) => x.value(at).sqrt()
    :arctangent(x) => x.value(at).atan()
  }
}

// The slope for each use of a measurement, as if the other uses stood still, times `rate`.
pub fn Sketch.slopes(self, of: Size, at: [F64], rate: F64) -> List<F64> {
  match self {
    :measurement(position) => if position == of { [rate] } else { [] }
    :number(_) => []
    :sum(x, y) => x.slopes(of, at, rate) + y.slopes(of, at, rate)
    :difference(x, y) => x.slopes(of, at, rate) + y.slopes(of, at, -rate)
    :product(x, y) => x.slopes(of, at, rate * y.value(at)) + y.slopes(of, at, rate * x.value(at))
    :quotient(x, y) =>
      x.slopes(of, at, rate / y.value(at)) + y.slopes(of, at, -rate * @value(at) / y.value(at))
    :square(x) => x.slopes(of, at, rate * 2.0 * x.value(at))
    :root(x) => x.slopes(of, at, rate / (2.0 * @value(at)))
    :arctangent(x) => x.slopes(of, at, rate / (1.0 + x.value(at).powi(2)))
  }
}

pub data Experiment {
  sketch: Sketch,
  values: List<F64>,
  uncertainties: List<F64>,
  linked: List<(Int, Int, F64)>,
}

// The errors share a cause, each to its own degree, so their correlations are always possible.
pub fn any_experiment(edit rng: random.Rng) -> Experiment {
  degrees = names.map(_ => [-1.0, -0.7, 0.0, 0.0, 0.3, 0.9, 1.0][rng.below(7)])
  var linked = List<(Int, Int, F64)>()
  for i in 0..names.size {
    for j in 0..i {
      coefficient = degrees[i] * degrees[j]
      if coefficient == 0.0 { continue }
      linked.push(if rng.below(2) == 0 { (i, j, coefficient) } else { (j, i, coefficient) })
    }
  }

  Experiment {
    sketch: any_sketch(edit rng, 3),
    values: names.map(_ => any_number(edit rng)),
    uncertainties: names.map(_ => if rng.below(8) == 0 { 0.0 } else { any_number(edit rng) / 1e3 }),
    linked,
  }
}

pub fn experiments(seed: u64) -> List<Experiment> {
  var rng = random.new(seed)
  List.filled_by(20, _ => any_experiment(edit rng))
}

// What the page makes of it.
pub fn Experiment.budget(self) -> Budget { @budget_with_formula(@sketch.typed()) }

// The same measurements in another formula. The first term lists every name, to give each its own
// position.
pub fn Experiment.budget_with_formula(self, formula: Str) -> Budget {
  measured = List.filled_by(names.size, i => (@values[i], @uncertainties[i]))
  budget_of("0 {names.join(" ")} + ({formula})", measured, linked: @linked)
}

pub fn Experiment.sensitivities(self) -> List<F64> {
  List.filled_by(names.size, i => @sketch.slopes(i, @values, 1.0).sum())
}

// Equation 16 of the GUM.
pub fn Experiment.variance(self, sensitivities: [F64], uncertainties: [F64]) -> F64 {
  effects = List.filled_by(names.size, i => sensitivities[i] * uncertainties[i])
  effects.sum(effect => effect * effect)
    + @linked.sum(((i, j, coefficient)) => 2.0 * coefficient * effects[i] * effects[j])
}

// How far the rounding of floats may move a variance: a tiny part of what it would be if nothing
// canceled.
pub fn Experiment.tolerance(self) -> F64 {
  var gross = 0.0
  for i, uncertainty in @uncertainties {
    gross += uncertainty * @sketch.slopes(i, @values, 1.0).sum(slope => slope.abs())
  }

  1e-11 * gross * gross
}
