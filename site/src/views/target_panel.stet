import ../charts/descent
import ../rules/budget { Budget }
import ../rules/model { Measurement }
import ../rules/rounding { brief, percent, with_unit }
import ../rules/target { Verdict, common_fraction, floor_to_show, solve, target_to_show }
import ../sheet/fields
import ../sheet/sheet { Sheet }
import ../sheet/spread { read_target }
import ../state
import ./descent_chart { DescentChart }
import ./field { Field, Problem }
import ./symbol { Name, Names }

pub view TargetPanel(budget: Budget, is_curved: Bool) {
  live typed = state.current.target
  live problem = fields.problem(() => target_amount(state.current, budget))
  live target: F64? = some(target_amount(state.current, budget)) catch _ { none }
  live verdicts: List<Verdict> = @target.map(
    wanted => List.filled_by(budget.effects.size, i => solve(budget, i, wanted))
  ) else []

  <section class="panel">
    <header>
      <h2>"What would reach your target"</h2>
      <label class="target">
        "Target ±"
        <Field
          placeholder="0.01 or 1%"
          text={@typed}
          is_wrong={@problem is not none}
          on.typed={state.set_target(value)}
        />
      </label>
    </header>
    if @target is some(target) {
      <Summary budget={budget} target={target} verdicts={@verdicts}/>
    } else if @problem is not none {
      <Problem message={@problem}/>
    } else {
      <p>"Enter the uncertainty that you need, to see how precise one measurement must be."</p>
    }
    <div class="plan">
      <DescentChart budget={budget} chart={descent.lay_out(budget, @target, @verdicts)}/>
      if @target is some(target) and @verdicts.any(verdict => verdict != :already_met) {
        <ul class="verdicts">
          for position, verdict in @verdicts key position {
            <li>
              <Name budget={budget} position={position}/>
              <Prospect budget={budget} position={position} target={target} verdict={verdict}/>
            </li>
          }
        </ul>
      }
    </div>
    if not budget.model.correlations.pairs.is_empty() {
      <p class="note">"This supposes that a better measurement would keep its correlations."</p>
    }
    if is_curved {
      <p class="rough">"These figures are rough, since they treat a curved formula as straight."</p>
    }
  </section>
}

// The target in the result's unit, whichever it was typed in.
fn target_amount(sheet: Sheet, budget: Budget) -> F64 fails fields.Complaint {
  read_target(sheet.target, budget.value, budget.model.unit, sheet.converts_units).amount
}

view Summary(budget: Budget, target: F64, verdicts: [Verdict]) {
  able = List.filled_by(verdicts.size, i => Size(i)).filter(i => verdicts[i] is :reachable(_, _))
  can_be_met = verdicts.any(verdict => verdict is not :unreachable(_))
  wanted = in_full(target_to_show(target, can_be_met), budget.model.unit)

  <p class="summary">
    if verdicts.has(:already_met) {
      <strong>"You're already within {wanted}."</strong>
    } else if not able.is_empty() {
      "You can reach {wanted} by improving " <Names budget={budget} positions={able}/> " alone."
    } else {
      <strong>"{wanted} is unreachable by improving any one measurement."</strong>
      if common_fraction(budget, target) is some(fraction) {
        " You'd get there if every uncertainty fell to {percent(fraction)} of what it is."
      }
    }
  </p>
}

view Prospect(budget: Budget, position: Size, target: F64, verdict: Verdict) {
  measurement = budget.model.measurements.get(position) else return

  match verdict {
    :already_met => {}
    :reachable(least, most) => <Offer
      budget={budget}
      measurement={measurement}
      least={least}
      most={most}
    />
    :unreachable(floor) => {
      <div>
        <strong>"Unreachable"</strong>
        <p class="note">
          "The result can't get below {in_full(floor_to_show(floor, target), budget.model.unit)}."
        </p>
      </div>
    }
  }
}

view Offer(budget: Budget, measurement: Measurement, least: F64, most: F64) {
  (shown, unit) = measurement.as_shown(most)
  (amount, part) = (in_full(shown, unit), part_of(budget, measurement, most))
  (amounts, parts) = if least == 0.0 {
    (amount, part)
  } else if least == most {
    ("exactly {amount}", part)
  } else {
    low = in_full(measurement.as_shown(least).0, "")
    ("{low} to {amount}", from_to(part_of(budget, measurement, least), part))
  }

  <div>
    <strong class="reachable">"Needs {amounts}"</strong>
    <p class="note">
      "That's {parts} of its uncertainty now."
      if least > 0.0 {
        " A finer measurement would cancel less of the shared error."
      }
    </p>
  </div>
}

fn part_of(budget: Budget, measurement: Measurement, offered: F64) -> Text {
  percent(budget.steadied(offered / measurement.uncertainty))
}

fn from_to(low: Str, high: Str) -> Text {
  if low == high { low } else { "{low} to {high}" }
}

// The rules have rounded each amount in its safe direction, so it mustn't be rounded again.
fn in_full(amount: F64, unit: Str) -> Text { with_unit("±{brief(amount, figures: 17)}", unit) }
