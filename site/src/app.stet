import widgets/dialog
import widgets/toasts
import widgets/tooltips
import ./rules/budget { Budget }
import ./rules/curvature
import ./sheet/caveat { caveats_for }
import ./state
import ./views/budget_panel { BudgetPanel }
import ./views/correlations_form { CorrelationsForm }
import ./views/curvature_panel { CurvaturePanel }
import ./views/formula_form { FormulaForm }
import ./views/measurements_form { MeasurementsForm }
import ./views/result_panel { NoResult, ResultPanel }
import ./views/target_panel { TargetPanel }
import ./views/toolbar { Toolbar }
import ./views/write_up_panel { WriteUpPanel }

view Page() {
  <div class="desk">
    <header class="masthead">
      <span class="logo" aria-hidden="true">"±"</span>
      <hgroup>
        <h1>"How sure is my result?"</h1>
        <p>"An honest plus-or-minus, and the measurement most worth taking again."</p>
      </hgroup>
      <Toolbar/>
    </header>
    if state.is_unreadable {
      <p class="alert warning unreadable" role="alert">
        "Your saved work couldn't be read, so this is the first example. Any change will replace what was saved."
      </p>
    }
    <main>
      <div class="panel inputs">
        <FormulaForm/>
        <MeasurementsForm/>
        <CorrelationsForm/>
      </div>
      <div class="findings">
        match state.worked {
          :blocked(obstacle) => <NoResult obstacle={obstacle}/>
          :ready(budget) => <Findings budget={budget}/>
        }
      </div>
    </main>
    <toasts.ToastList/>
    <tooltips.Tooltips/>
    <dialog.ConfirmDialog/>
  </div>
}

view Findings(budget: Budget) {
  live simulation = curvature.simulate(budget)
  live is_curved = @simulation.finding != :holds
  live caveats = caveats_for(state.current, budget, @simulation)

  <ResultPanel budget={budget} caveats={@caveats} is_curved={@is_curved}/>
  <BudgetPanel budget={budget} is_curved={@is_curved}/>
  if budget.uncertainty > 0.0 {
    <TargetPanel budget={budget} is_curved={@is_curved}/>
  }

  // A simulation that's lost in the rounding of floats can't vouch for anything.
  if @is_curved or not budget.is_blurred() {
    <CurvaturePanel budget={budget} simulation={@simulation}/>
  }
  <WriteUpPanel budget={budget} caveats={@caveats}/>
}
