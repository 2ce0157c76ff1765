// Arranges a formula as a book would print it, so that its writer can see how it was understood.
import ./tree { Expression, Formula, Function }

pub type Piece =
  | text(Text)
  | symbol(name: Text, position: Size?)
  | sign(Text)
  | function(Function)
  | row(List<Piece>)
  | fraction(above: Piece, below: Piece)
  | power(base: Piece, exponent: Piece)
  | root(Piece)
  | bars(Piece)
  | brackets(Piece)

// How tightly a part holds together as it's printed, loosest first.
type Binding = sum | negative | product | fraction | power | atom

pub fn typeset(formula: Formula) -> Piece {
  body = arrange(formula.expression, formula.names.list)
  if formula.result is some(name) { row([:symbol(name, none), :sign("="), body]) } else { body }
}

pub fn Piece.depth(self) -> Int {
  match self {
    :row(pieces) => 1 + (pieces.map(piece => piece.depth()).max() else 0)
    :fraction(a, b) | :power(a, b) => 1 + max(a.depth(), b.depth())
    :root(inside) | :bars(inside) | :brackets(inside) => 1 + inside.depth()
    else => 1
  }
}

// Rows inside the row are merged into it, so that a long sum isn't a deep one.
fn row(pieces: [Piece]) -> Piece {
  var merged = List<Piece>()
  for piece in pieces {
    if piece is :row(inner) { merged.extend(inner) } else { merged.push(piece) }
  }

  :row(merged)
}

fn arrange(expression: Expression, names: [Text]) -> Piece {
  match expression {
    :number(value) => number(value)
    :pi => :symbol("π", none)
    :measurement(position) => :symbol(names[position], position)
    :negate(inside) => row([:text("−"), enclosed(inside, :product, names)])
    :binary(:add, a, b) => row([arrange(a, names), :sign("+"), enclosed(b, :product, names)])
    :binary(:subtract, a, b) => row([arrange(a, names), :sign("−"), enclosed(b, :product, names)])
    :binary(:multiply, a, b) => product(enclosed(a, :negative, names), enclosed(b, :product, names))
    :binary(:divide, a, b) => :fraction(arrange(a, names), arrange(b, names))
    :binary(:power, a, b) => :power(enclosed(a, :atom, names), arrange(b, names))
    :call(:sqrt, inside) => :root(arrange(inside, names))
    :call(:abs, inside) => :bars(arrange(inside, names))
    :call(function, inside) => row([:function(function), :brackets(arrange(inside, names))])
  }
}

fn enclosed(expression: Expression, needed: Binding, names: [Text]) -> Piece {
  piece = arrange(expression, names)
  if Int(binding(expression)) < Int(needed) { :brackets(piece) } else { piece }
}

fn binding(expression: Expression) -> Binding {
  match expression {
    :binary(:add | :subtract, _, _) => :sum
    :negate(_) => :negative
    :binary(:multiply, _, _) => :product
    :binary(:divide, _, _) => :fraction
    :binary(:power, _, _) => :power
    :number(value) if number(value) is :row(_) => :product
    else => :atom
  }
}

// Side by side, 2 and 3 would read as 23, and 2 and ½ as two and a half.
fn product(take left: Piece, take right: Piece) -> Piece {
  if may_start_with_digit(right) { row([left, :sign("×"), right]) } else { row([left, right]) }
}

fn may_start_with_digit(piece: Piece) -> Bool {
  match piece {
    :row([first, ..]) | :power(first, _) => may_start_with_digit(first)
    else => piece is :text(_) | :fraction(_, _)
  }
}

fn number(value: F64) -> Piece {
  written = "{value}".replace("-", "−").replace("+", "")
  (digits, some(exponent)) =
    written.cut('e') else return :text(written.strip_suffix(".0") else written)
  row([:text(digits), :sign("×"), :power(:text("10"), :text(exponent))])
}
