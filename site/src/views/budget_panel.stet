import fields
import icons { Icon }
import extra/data_table
import ../charts/bar { Source }
import ../rules/budget { Budget }
import ../rules/curvature { most_bent }
import ../rules/rounding { brief, percent, plus_or_minus, whole_percent, with_unit }
import ../sheet/underflow
import ../state
import ./symbol { Name, Names, tint }

pub view BudgetPanel(budget: Budget, is_curved: Bool) {
  live sources = bar.sources(budget)

  <section class="panel">
    <h2>"Where the uncertainty comes from"</h2>
    if is_curved { <BlindSpot budget={budget}/> }
    if underflow.hides_uncertainty(state.current, budget) {
      <p>"What contributes is too small to be worked out."</p>
    } else if budget.uncertainty == 0.0 {
      <p>"Nothing contributes: each measurement is exact, cancels out or has no slope here."</p>
    } else {
      <Advice budget={budget}/>
      <Bar budget={budget} sources={@sources}/>
    }
    <BudgetTable budget={budget} sources={@sources}/>
    <p class="note">
      "A sensitivity is how far the result moves for each unit that a measurement moves. Times that "
      "measurement's uncertainty, it gives the effect. Effects add as squares, which make the variance."
    </p>
  </section>
}

// At the top of a curve a measurement has no share, and may still cause most of the spread.
view BlindSpot(budget: Budget) {
  <p class="rough">
    "This leaves out the formula's curve"
    if most_bent(budget) is some(position) {
      ", so " <Name budget={budget} position={position}/> " may matter more than it seems to here"
    }
    "."
  </p>
}

view Advice(budget: Budget) {
  winners = budget.most_worth_retaking()

  <p class="advice">
    <Icon name={icons.ruler}/>
    if winners.first() is some(best) {
      after = budget.uncertainty_if_halved(best)
      cut = budget.steadied(1.0 - after / budget.uncertainty)
      <span>
        <strong>"Measure " <Names budget={budget} positions={winners}/> " again."</strong>
        " Halving its uncertainty would cut yours by {percent(cut)}, to {plus_or_minus(after, budget.model.unit)}."
      </span>
    } else {
      <span>"These errors cancel each other, so halving any one of them wouldn't help."</span>
    }
  </p>
}

// The table below has the same figures for a screen reader.
view Bar(budget: Budget, sources: [Source]) {
  <div aria-hidden="true">
    <div class="bar adds">
      for source in sources key (source.first, source.second) {
        if source.share > 0.0 { <Segment budget={budget} source={source}/> }
      }
    </div>
    if sources.any(source => source.share < 0.0) {
      <div class="bar cancels">
        for source in sources key (source.first, source.second) {
          if source.share < 0.0 { <Segment budget={budget} source={source}/> }
        }
      </div>
      <p class="note caption">"The lower bar is the part that correlation cancels."</p>
    }
  </div>
}

view Segment(budget: Budget, source: Source) {
  <div class="segment" style.width="{(100.0 * source.width).round_to(2)}%">
    <Paint source={source}/>
    <span class="tag">
      <span><SourceName budget={budget} source={source}/></span>{whole_percent(source.share)}
    </span>
  </div>
}

// A correlation is striped in the colors of both its measurements.
view Paint(source: Source) {
  <span class="paint tint-{tint(source.first)}">
    if source.is_pair() { <span class="stripes tint-{tint(source.second)}"></span> }
  </span>
}

view SourceName(budget: Budget, source: Source) {
  <Name budget={budget} position={source.first}/>
  if source.is_pair() {
    " with " <Name budget={budget} position={source.second}/>
  }
}

// A correlation's line has only a share. `per` is the sensitivity's unit.
data Line { source: Source, sensitivity: F64? = none, per: Text = "", effect: F64? = none }
Line is fields.Fields

fn line_for(budget: Budget, source: Source) -> Line {
  if source.is_pair() { return Line { source } }
  Line {
    source,
    sensitivity: budget.sensitivities[source.first],
    per: budget.model.sensitivity_unit(source.first),
    effect: budget.effects[source.first].abs(),
  }
}

view BudgetTable(budget: Budget, sources: [Source]) {
  live columns = [
    data_table.column("name", "Source", has_data: false),
    data_table.column("sensitivity", "Sensitivity", cell_class: "wrap"),
    data_table.column("effect", "Effect on the result", cell_class: "wrap"),
    data_table.column("source.share", "Share of variance"),
  ]
  live lines = sources.map(source => line_for(budget, source))
  live table = data_table.table(
    @lines,
    line => "{line.source.first} {line.source.second}",
    @columns,
    is_paged: false,
  )

  <data_table.Table
    table={@table}
    label="Uncertainty budget"
    empty="The formula has no measurements."
  >
    view cell(line, field) {
      match field {
        "name" => <span>
          <span class="swatch"><Paint source={line.source}/></span>
          <SourceName budget={budget} source={line.source}/>
        </span>
        "sensitivity" => "{line.sensitivity.map(slope => with_unit(brief(slope, figures: 4), line.per)) else "–"}"
        "effect" => "{line.effect.map(effect => plus_or_minus(effect, budget.model.unit)) else "–"}"
        else => "{whole_percent(line.source.share)}"
      }
    }
  </data_table.Table>
}
