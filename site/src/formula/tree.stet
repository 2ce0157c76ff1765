// A formula once it has been read.
import ./names { Names }

pub type Operator = add | subtract | multiply | divide | power

pub type Function =
  | sqrt
  | cbrt
  | exp
  | ln
  | log10
  | log2
  | abs
  | sin
  | cos
  | tan
  | asin
  | acos
  | atan
  | sinh
  | cosh
  | tanh

pub type Expression =
  | number(F64)
  | pi
  | measurement(position: Size)
  | negate(Expression)
  | binary(Operator, Expression, Expression)
  | call(Function, Expression)

// `result` is the name before the equals sign, if there is one.
pub data Formula { result: Text?, expression: Expression, names: Names }
