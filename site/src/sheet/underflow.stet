// Tells a true zero from a number that's only too small for a float. This follows the formula a
// second time, so that the simulation's many evaluations don't pay for it.
import ../formula/evaluate { Angles, Traced, evaluate }
import ../formula/tokens
import ../formula/tree { Expression, Function, Operator }
import ../rules/budget { Budget }
import ./fields { has_figures }
import ./sheet { Sheet }
import ./spread { is_exact }

pub fn hides_result(sheet: Sheet, budget: Budget) -> Bool {
  if budget.value != 0.0 { return false }
  paper = Paper(sheet, budget)
  to_its_unit = paper.by_floats(:number(budget.model.scale else 1.0), [])
  paper.combine(:divide, paper.follow(budget.model.expression), to_its_unit).is_out_of_range()
}

pub fn hides_uncertainty(sheet: Sheet, budget: Budget) -> Bool {
  if budget.uncertainty != 0.0 { return false }
  at_rest = Paper(sheet, budget)
  for i, measurement in budget.model.measurements {
    if is_faint(budget.effects[i])
        and not is_exact(sheet.entry(measurement.name).uncertainty)
        and at_rest.moving(i).follow(budget.model.expression).has_slope {
      return true
    }
  }

  false
}

// A part of the formula, as floats have it. It has a size if on paper it's neither zero nor
// infinite, and a slope if on paper that isn't zero.
type Part { floats: Traced, has_size: Bool, has_slope: Bool = false }

fn Part.is_out_of_range(self) -> Bool {
  @has_size and (is_faint(@floats.value) or not @floats.value.is_finite())
}

fn Part.is_infinite(self) -> Bool { not @has_size and not @floats.value.is_finite() }

// A formula doesn't keep how each number was typed, so if one is like 1e-400, any zero may be it.
type Paper { inputs: List<Part>, angles: Angles, has_lost_number: Bool }

fn Paper.new(sheet: Sheet, budget: Budget) -> Paper {
  inputs = budget.model.measurements.map(measurement => {
    // What's typed doesn't settle it, since 0 °C isn't zero and −273.15 °C is.
    input = measurement.input()
    is_lost =
      is_faint(measurement.value * input.scale) and has_figures(sheet.entry(measurement.name).value)
    Part { floats: Traced { value: input.value }, has_size: input.value != 0.0 or is_lost }
  })

  has_lost_number = tokens.split(sheet.formula)
    .any(token => token.kind == :number(0.0) and has_figures(sheet.formula[token.start..token.end]))
  Paper { inputs, angles: budget.model.angles, has_lost_number }
}

fn Paper.moving(self, position: Size) -> Paper {
  var moved = self
  moved.inputs[position].floats.slope = 1.0
  moved.inputs[position].has_slope = true
  moved
}

fn Paper.follow(self, expression: Expression) -> Part {
  match expression {
    :number(_) | :pi => {
      part = @by_floats(expression, [])
      Part { ..part, has_size: part.has_size or @has_lost_number }
    }
    :measurement(position) => @inputs[position]
    :negate(inside) => @combine(:multiply, @by_floats(:number(-1.0), []), @follow(inside))
    :binary(:subtract, left, right) if left == right => @by_floats(:number(0.0), [])
    :binary(operator, left, right) => @combine(operator, @follow(left), @follow(right))
    :call(function, inside) => @call(function, @follow(inside))
  }
}

// One step, with just the size and the slope that floats can see.
fn Paper.by_floats(self, step: Expression, inputs: [Traced]) -> Part {
  floats = evaluate(step, inputs, @angles)
  has_size = floats.value != 0.0 and floats.value.is_finite()
  Part { floats, has_size, has_slope: floats.slope != 0.0 }
}

// Floats can't tell whether two parts that are out of their range cancel, so those are taken not
// to.
fn Paper.combine(self, operator: Operator, a: Part, b: Part) -> Part {
  (has_size, has_sloping_term) = match operator {
    :add | :subtract => (a.is_out_of_range() or b.is_out_of_range(), a.has_slope or b.has_slope)
    :multiply | :divide =>
      (a.has_size and b.has_size, (a.has_slope and b.has_size) or (b.has_slope and a.has_size))
    :power => (
      a.has_size,
      a.has_size and ((a.has_slope and b.has_size) or (b.has_slope and a.floats.value != 1.0)),
    )
  }

  // Where the slope has a term that floats can see, a sum of zero means that it has canceled.
  step = Expression.binary(operator, :measurement(0), :measurement(1))
  first_term = evaluate(step, [a.floats, Traced { value: b.floats.value }], @angles).slope
  is_finite = not a.is_infinite() and not b.is_infinite()
  part = @by_floats(step, [a.floats, b.floats])
  Part {
    floats: part.floats,
    has_size: part.has_size or (is_finite and has_size),
    has_slope: part.has_slope or (is_finite and has_sloping_term and is_faint(first_term)),
  }
}

// Only an exponential takes a number out of range, and only a wave is flat anywhere but at zero.
fn Paper.call(self, function: Function, x: Part) -> Part {
  has_size = x.is_out_of_range() or (x.has_size and function is :exp | :sinh | :cosh)
  has_rate = x.is_out_of_range() or (x.has_size and function is not :sin | :cos)
  step = Expression.call(function, :measurement(0))
  rate = evaluate(step, [Traced { value: x.floats.value, slope: 1.0 }], @angles).slope
  part = @by_floats(step, [x.floats])
  Part {
    floats: part.floats,
    has_size: part.has_size or has_size,
    has_slope: x.has_slope and (rate != 0.0 or has_rate),
  }
}

// Below this a float loses figures, and then becomes zero.
fn is_faint(number: F64) -> Bool { number.abs() < F64.smallest_normal() }
