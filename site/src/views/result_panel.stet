import icons { Icon }
import ../rules/budget { Budget }
import ../rules/rounding { percent, report }
import ../sheet/caveat { Caveat, approximate_range }
import ../sheet/outcome { Obstacle }
import ../state
import ./symbol { Symbol }

pub view NoResult(obstacle: Obstacle) {
  <section class="panel">
    <h2>"Your result"</h2>
    <p class="answer unknown" aria-hidden="true">"? ± ?"</p>
    <p class="obstacle" role="status">{obstacle.message()}</p>
  </section>
}

pub view ResultPanel(budget: Budget, caveats: [Caveat], is_curved: Bool) {
  live reported = report(budget.value, budget.uncertainty, state.current.figures)

  <section class="panel">
    <header><h2>"Your result"</h2><FiguresChoice/></header>
    <p class="answer" role="status">
      if state.current.result_name() is some(name) { <Symbol name={name}/>" = " }
      {@reported.with_unit(budget.model.unit)}
    </p>
    for caveat in caveats key caveat.headline { <Remark caveat={caveat}/> }
    if budget.uncertainty > 0.0 and not is_curved and not budget.is_blurred() {
      <Details budget={budget}/>
    }
  </section>
}

view Remark(caveat: Caveat) {
  match caveat.weight {
    :warning => <p class="caveat" role="alert">
      <Icon name={icons.triangle_alert}/>
      <span><strong>{caveat.headline}</strong>" {caveat.detail}"</span>
    </p>
    :note => <p class="note">"{caveat.headline} {caveat.detail}"</p>
  }
}

view FiguresChoice() {
  <div class="segmented" role="group" aria-label="Significant figures in the uncertainty">
    for figures in 1..=2 {
      <button aria-pressed={state.current.figures == figures} on.click={state.set_figures(figures)}>
        {figures.with_noun("figure", "figures")}
      </button>
    }
  </div>
}

view Details(budget: Budget) {
  relative = budget.steadied(budget.uncertainty / budget.value.abs())

  <dl class="details">
    if relative.is_finite() {
      <div><dt>"Relative uncertainty"</dt><dd>{percent(relative)}</dd></div>
    }
    <div>
      <dt>"95% range"</dt>
      <dd>{approximate_range(budget)}</dd>
    </div>
    <div>
      <dt>"To calculate further with"</dt>
      <dd>{report(budget.value, budget.uncertainty, 4).with_unit("")}</dd>
    </div>
  </dl>
}
