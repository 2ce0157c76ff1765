// The calculation as text to paste into a thesis. Any warning or note about it goes along.
import ../formula/latex { comment, from_name, from_piece, from_text, from_unit, upright }
import ../formula/parse { parse, uses_angles }
import ../formula/typeset { typeset }
import ../rules/budget { Budget }
import ../rules/model { Measurement }
import ../rules/rounding { Reported, brief, quote, report, whole_percent, with_unit }
import ./caveat { Caveat }
import ./sheet { Sheet }
import ./spread { is_exact }

const converted = "Units were converted."

pub fn as_prose(sheet: Sheet, budget: Budget, caveats: [Caveat]) -> Text {
  claim every caveat in caveats { result.contains(caveat.in_words()) }

  inputs = budget.model.measurements
  var given = inputs.map(input => "{input.name} = {measured_in_words(sheet, input)}")
  for pair in budget.model.correlations.pairs {
    given.push(
      "a correlation of {brief(pair.coefficient, figures: 15)} between {inputs[pair.first].name} and {inputs[pair.second].name}"
    )
  }

  if uses_angles(sheet.formula) {
    given.push(
      if sheet.converts_units {
        "radians for an angle with no unit"
      } else {
        "angles in {sheet.angles.name}"
      }
    )
  }

  answer = report(budget.value, budget.uncertainty, sheet.figures).with_unit(budget.model.unit)
  var text = "The formula {sheet.formula.trim()} gives {answer}, where the number after ± is the combined standard uncertainty to first order."
  if not given.is_empty() { text += " This assumes {given.join("; ")}." }
  if sheet.converts_units { text += " {converted}" }
  for caveat in caveats { text += " {caveat.in_words()}" }
  text
}

pub fn as_latex(sheet: Sheet, budget: Budget, caveats: [Caveat]) -> Text {
  claim every caveat in caveats { result.contains(comment(caveat.in_words())) }

  formula = parse(sheet.formula) catch _ { panic("a sheet that has a budget has a formula") }
  answer = quantity(report(budget.value, budget.uncertainty, sheet.figures), budget.model.unit)

  var lines = caveats.map(caveat => comment(caveat.in_words()))
  lines.push("\\[ {from_piece(typeset(formula))} = {answer} \\]")
  if sheet.converts_units { lines.push(converted) }
  lines += [
    "",
    `\begin{tabular}{llrr}`,
    `  Source & Value & Sensitivity & Share of variance \\ \hline`,
  ]
  for cells in budget_rows(sheet, budget) {
    lines.push("  {cells.map(cell => "\\({cell}\\)").join(" & ")} \\\\")
  }

  lines.push(`\end{tabular}`)
  lines.join("\n")
}

fn budget_rows(sheet: Sheet, budget: Budget) -> List<List<Text>> {
  inputs = budget.model.measurements
  var rows = List<List<Text>>()
  for i, input in inputs {
    slope = from_text(brief(budget.sensitivities[i], figures: 4))
    sensitivity = followed_by(slope, budget.model.sensitivity_unit(i))
    share = from_text(whole_percent(budget.share(i)))
    rows.push([from_name(input.name), measured_in_latex(sheet, input), sensitivity, share])
  }

  for pair in budget.model.correlations.pairs {
    name = "r({from_name(inputs[pair.first].name)}, {from_name(inputs[pair.second].name)})"
    share = from_text(whole_percent(budget.share_of_pair(pair)))
    rows.push([name, from_text(brief(pair.coefficient, figures: 15)), "", share])
  }

  rows
}

fn quantity(number: Reported, unit: Str) -> Text {
  bare = from_text(number.with_unit(""))
  if unit == "" { return bare }
  enclosed = if number.power == 0 { "({bare})" } else { bare }
  followed_by(enclosed, unit)
}

fn followed_by(math: Str, unit: Str) -> Text {
  if unit == "" { math } else { math + `\,` + from_unit(unit) }
}

fn measured_in_words(sheet: Sheet, input: Measurement) -> Text {
  value = with_unit(alone(input.value), input.unit)
  if is_exact(sheet.entry(input.name).uncertainty) { return "{value} (exact)" }
  if input.own is some(own) { return "{value} ± {with_unit(alone(own.amount), own.unit)}" }
  quote(input.value, input.uncertainty).with_unit(input.unit)
}

fn measured_in_latex(sheet: Sheet, input: Measurement) -> Text {
  value = followed_by(from_text(alone(input.value)), input.unit)
  if is_exact(sheet.entry(input.name).uncertainty) { return value + `\ ` + upright("(exact)") }
  if input.own is some(own) {
    return value + ` \pm ` + followed_by(from_text(alone(own.amount)), own.unit)
  }

  quantity(quote(input.value, input.uncertainty), input.unit)
}

// A number with all of its figures, where no other has to end at the same place.
fn alone(number: F64) -> Text { quote(number, 0.0).value_alone() }
