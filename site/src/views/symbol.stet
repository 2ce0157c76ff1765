import ../rules/budget { Budget }

// style.css has a class for each of these colors.
const tints = 8

pub fn tint(position: Size) -> Int { position % tints }

// A name as it's printed in mathematics. A measurement has a position, which gives it its color.
pub view Symbol(name: Str, position: Size? = none) {
  (stem, subscript) = name.cut('_')

  <var class="tint-{tint(position else 0)}" class.tinted={position is not none}>
    {stem}
    if subscript is some(below) { <sub>{below}</sub> }
  </var>
}

pub view Name(budget: Budget, position: Size) {
  if budget.model.measurements.get(position) is some(measurement) {
    <Symbol name={measurement.name} position={position}/>
  }
}

// Lists alternatives, as in "a, b or c".
pub view Names(budget: Budget, positions: [Size]) {
  for i, position in positions key i {
    if i > 0 {
      if i == positions.size - 1 { " or " } else { ", " }
    }
    <Name budget={budget} position={position}/>
  }
}
