import ../charts/histogram { Histogram, Span, bins }
import ../charts/point { path }
import ../charts/sections
import ../rules/budget { Budget }
import ../rules/curvature { Simulation, most_bent, trials }
import ../sheet/caveat { approximate_range, simulated_range }
import ./symbol { Name, tint }

pub view CurvaturePanel(budget: Budget, simulation: Simulation) {
  live spread = histogram.lay_out(budget, simulation)

  chart = @spread else return

  <section class="panel">
    <h2>"Is a plus-or-minus fair here?"</h2>
    <Judgment budget={budget} simulation={simulation}/>
    <figure>
      <Bars chart={chart}/>
      <Range span={chart.simulated} class="simulated">
        "95% of simulated results: {simulated_range(budget, simulation)}"
      </Range>
      <Range span={chart.approximate} class="approximate">
        "95% by the plus-or-minus: {approximate_range(budget)}"
      </Range>
    </figure>
    <Sections budget={budget}/>
  </section>
}

view Judgment(budget: Budget, simulation: Simulation) {
  holds = simulation.finding == :holds

  <p class="judgment">
    <strong class.holds={holds}>
      if holds { "Yes." } else { "No." }
    </strong>
    " A plus-or-minus treats your formula as a straight line, and {trials.with_commas()} simulated experiments "
    if holds { "agree with it." } else { "don't agree with it." }
    if not holds and most_bent(budget) is some(position) {
      " The formula bends most along " <Name budget={budget} position={position}/> "."
    }
  </p>
}

view Bars(chart: Histogram) {
  width = 100.0 / F64(bins)

  <svg
    class="histogram"
    viewBox="0 0 100 100"
    preserveAspectRatio="none"
    role="img"
    aria-label="Histogram of the simulated results, under a bell curve"
  >
    for bin, top in chart.tops key bin {
      <rect x={(F64(bin) + 0.07) * width} y={top} width={0.86 * width} height={100.0 - top}/>
    }
    <polyline class="straight" points={path(chart.bell)}/>
  </svg>
}

view Range(span: Span, children: view(), ...div) {
  <div
    class="range"
    style.margin-left="{span.left}%"
    style.margin-right="{100.0 - span.right}%"
    ...
  >
    <div class="span"></div>
    <p class="note">children()</p>
  </div>
}

view Sections(budget: Budget) {
  <figure>
    <div class="sections" aria-hidden="true">
      for position, section in sections.lay_out(budget) key position {
        <div class="tint-{tint(position)}">
          <svg viewBox="0 -6 100 112" preserveAspectRatio="none">
            for i, stroke in section.strokes key i {
              <polyline class="curve" points={path(stroke)}/>
            }
            <polyline class="straight" points={path(section.tangent)}/>
          </svg>
          <Name budget={budget} position={position}/>
        </div>
      }
    </div>
    <figcaption class="note">
      "The result as each measurement moves two uncertainties either way. The dashes are the straight line."
    </figcaption>
  </figure>
}
