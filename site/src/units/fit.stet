// Checks that a formula's units fit together, and finds the kind of quantity that it gives.
import ../formula/evaluate { evaluate }
import ../formula/tree { Expression, Operator }
import ../rules/rounding { brief }
import ./dimension { Dimension, pure_number }

// What's known of a measurement here. A formula refers to it by its position.
pub data Quantity { name: Text, dimension: Dimension }

pub data Misfit { message: Text }

// The rules for fitting, which every part of a formula has to keep.
pub spec fn fits(expression: Expression, given: [Quantity]) -> Bool {
  kind(expression, given).is_finite() and match expression {
    :number(_) | :pi | :measurement(_) => true
    :negate(inside) | :call(:sqrt | :cbrt | :abs, inside) => fits(inside, given)
    :call(_, inside) => fits(inside, given) and kind(inside, given).is_pure()
    :binary(operator, left, right) => fits(left, given) and fits(right, given) and match operator {
      :add | :subtract => kind(left, given).is_like(kind(right, given))
      :multiply | :divide => true
      :power =>
        kind(right, given).is_pure() and (kind(left, given).is_pure() or right.uses().is_empty())
    }
  }
}

// The kind of quantity that a formula gives, if it fits.
pub spec fn kind(expression: Expression, given: [Quantity]) -> Dimension {
  match expression {
    :measurement(position) => given.get(position)?.dimension else pure_number
    :negate(inside) | :call(:abs, inside) | :binary(:add | :subtract, inside, _) =>
      kind(inside, given)
    :call(:sqrt, inside) => kind(inside, given).raised(0.5)
    :call(:cbrt, inside) => kind(inside, given).raised(1.0 / 3.0)
    :binary(:multiply, left, right) => kind(left, given).times(kind(right, given))
    :binary(:divide, left, right) => kind(left, given).over(kind(right, given))
    :binary(:power, base, exponent) if not kind(base, given).is_pure() =>
      kind(base, given).raised(evaluate(exponent, [], :radians).value)
    else => pure_number
  }
}

pub fn dimension_of(expression: Expression, given: [Quantity]) -> Dimension fails Misfit {
  claim succeeds == fits(expression, given)
  claim if succeeds { identical(result, kind(expression, given)) }

  dimension = match expression {
    :number(_) | :pi => pure_number
    :measurement(position) => given[position].dimension
    :negate(inside) | :call(:abs, inside) => dimension_of(inside, given)
    :call(:sqrt, inside) => dimension_of(inside, given).raised(0.5)
    :call(:cbrt, inside) => dimension_of(inside, given).raised(1.0 / 3.0)
    :call(function, inside) => {
      found = dimension_of(inside, given)
      if not found.is_pure() {
        fail misfit("{function.name} needs a pure number, but {said_of(inside, found, given)}.")
      }

      pure_number
    }
    :binary(operator, left, right) => {
      (a, b) = (dimension_of(left, given), dimension_of(right, given))
      combine(operator, left, a, right, b, given)
    }
  }

  if not dimension.is_finite() { fail misfit("a unit's power is too large, or has no value.") }
  dimension
}

// `a` and `b` are the kinds of the two sides.
fn combine(
  operator: Operator,
  left: Expression,
  a: Dimension,
  right: Expression,
  b: Dimension,
  given: [Quantity],
) -> Dimension fails Misfit {
  match operator {
    :add | :subtract if a.is_like(b) => a
    :add | :subtract => fail misfit(
      "{said_of(left, a, given)} and {said_of(right, b, given)}, so they can't be {operator.name}ed."
    )
    :multiply => a.times(b)
    :divide => a.over(b)
    :power if not b.is_pure() =>
      fail misfit("an exponent has to be a pure number, but {said_of(right, b, given)}.")
    :power if a.is_pure() => pure_number
    :power if positions_in(right).is_empty() => a.raised(evaluate(right, [], :radians).value)
    :power => fail misfit("{said_of(left, a, given)}, so its exponent can't contain a measurement.")
  }
}

fn misfit(reason: Str) -> Misfit { Misfit { message: "The units don't fit: {reason}" } }

// As in "d is a length (m)". A longer part goes by the measurements that are in it.
fn said_of(part: Expression, dimension: Dimension, given: [Quantity]) -> Text {
  positions = positions_in(part)
  names = List.filled_by(given.size, i => i).filter(i => positions.has(i)).map(i => given[i].name)
  subject = match part {
    :number(value) => brief(value, figures: 17)
    :measurement(position) => given[position].name
    _ if names.is_empty() => "the constant part"
    else => "the part with {names.join(", ")}"
  }

  "{subject} is {dimension.in_words()}"
}

fn positions_in(expression: Expression) -> List<Size> {
  claim result == expression.uses()

  match expression {
    :number(_) | :pi => []
    :measurement(position) => [position]
    :negate(inside) | :call(_, inside) => positions_in(inside)
    :binary(_, left, right) => positions_in(left) + positions_in(right)
  }
}
