// A formula once it has been read.
import ./names { Names }

pub type Operator = add | subtract | multiply | divide | power

pub type Function =
  | sqrt
  | cbrt
  | exp
  | ln
  | log10
  | log2
  | abs
  | sin
  | cos
  | tan
  | asin
  | acos
  | atan
  | sinh
  | cosh
  | tanh

pub type Expression =
  | number(F64)
  | pi
  | measurement(position: Size)
  | negate(Expression)
  | binary(Operator, Expression, Expression)
  | call(Function, Expression)

// `result` is the name before the equals sign, if there is one.
pub data Formula { result: Text?, expression: Expression, names: Names }

// The position of the measurement at each place where one is used, from left to right.
pub spec fn Expression.uses(self) -> [Size] {
  match self {
    :number(_) | :pi => []
    :measurement(position) => [position]
    :negate(inside) | :call(_, inside) => inside.uses()
    :binary(_, left, right) => left.uses() + right.uses()
  }
}

pub spec fn Expression.is_minus_itself(self) -> Bool {
  self is :binary(:subtract, left, right) and identical(left, right)
}

// How many more times a measurement is added than it's subtracted. This is none if it's also used
// in some other way, as in a product.
pub spec fn Expression.net_uses(self, position: Size) -> Int? {
  claim if result is some(net) { -@uses().size <= net <= @uses().size }

  if not @uses().has(position) { return 0 }
  match self {
    :measurement(_) => 1
    :negate(inside) => -(try inside.net_uses(position))
    :binary(:add, left, right) => (try left.net_uses(position)) + (try right.net_uses(position))
    :binary(:subtract, left, right) =>
      (try left.net_uses(position)) - (try right.net_uses(position))
    else => none
  }
}
