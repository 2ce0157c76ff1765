import ./evaluate { Traced, evaluate }
import ./parse { parse }
import ./tree { Operator }

// Braces stand for the grouping that the layout shows without any brackets.
fn spelled(piece: Piece) -> Text {
  match piece {
    :text(text) | :sign(text) | :symbol(text, _) => text
    :function(function) => function.name
    :row(pieces) => pieces.map(part => spelled(part)).join(" ")
    :fraction(above, below) => "\{\{{spelled(above)}}/\{{spelled(below)}}}"
    :power(base, exponent) => "{spelled(base)}^\{{spelled(exponent)}}"
    :root(inside) => "√\{{spelled(inside)}}"
    :bars(inside) => "abs\{{spelled(inside)}}"
    :brackets(inside) => "({spelled(inside)})"
  }
}

fn printed(text: Str) -> Text { spelled(typeset(parse(text))) }

expect printed("rho = 4*m/(pi*d^2*h)") == `ρ = {{4 m}/{π d^{2} h}}`
expect printed("((a)) - (b - c) + (d * e)") == "a − (b − c) + d e"
expect printed("(a/b)^2 * 3") == `({{a}/{b}})^{2} × 3`
expect printed("6.02e23^x") == `(6.02 × 10^{23})^{x}`

test "what's printed means what was typed" (steps: List<(Operator, Bool, Bool)>) {
  var expression = Expression.measurement(0)
  for (operator, is_on_left, is_negated) in steps[..min(steps.size, 5)] {
    other = Expression.number(1.25)
    expression = if is_on_left {
      :binary(operator, expression, other)
    } else {
      :binary(operator, other, expression)
    }

    if is_negated { expression = :negate(expression) }
  }

  again = parse(spelled(arrange(expression, ["x"])).replace("\{", "(").replace("}", ")")).expression
  inputs = [Traced { value: 0.5 }]
  (wanted, found) =
    (evaluate(expression, inputs, :radians).value, evaluate(again, inputs, :radians).value)
  expect if wanted.is_finite() {
    found.is_near(wanted, 1e-9 * wanted.abs())
  } else {
    not found.is_finite()
  }
}
