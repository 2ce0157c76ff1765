import ../charts/descent { Descent }
import ../charts/point { path }
import ../rules/budget { Budget }
import ./symbol { Name, tint }

// The lines stretch with the box. The words and dots are HTML, so that they don't.
pub view DescentChart(budget: Budget, chart: Descent) {
  <figure>
    <div class="descent" aria-hidden="true">
      <svg viewBox="0 0 100 100" preserveAspectRatio="none">
        if chart.target_y is some(y) {
          <rect x="0" y={y} width="100" height={100.0 - y}/>
          <line x1="0" x2="100" y1={y} y2={y}/>
        }
        for position, line in chart.lines key position {
          <polyline class="tint-{tint(position)}" points={path(line.points)}/>
        }
      </svg>
      <Levels chart={chart}/>
      for position, line in chart.lines key position {
        <span class="name" style.top="{line.label_y}%">
          <Name budget={budget} position={position}/>
        </span>
        if line.arrival is some(at) {
          <span class="dot tint-{tint(position)}" style.left="{at.x}%" style.top="{at.y}%"></span>
        }
      }
      <div class="ticks note">
        <span>"as it is"</span><span>"halved"</span><span>"perfect"</span>
      </div>
    </div>
    <figcaption class="note">"Your uncertainty as one measurement improves."</figcaption>
  </figure>
}

// The other labels give way to the target's.
view Levels(chart: Descent) {
  for (word, y) in [("now", chart.now_y), ("0", 100.0)] key word {
    if chart.target_y is some(target_y) and target_y.is_near(y, 7.0) { continue }
    <span class="level note" style.top="{y}%">{word}</span>
  }
  if chart.target_y is some(y) {
    <span class="level note wanted" style.top="{y}%">"target"</span>
  }
}
