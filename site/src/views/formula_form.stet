import widgets/menus
import ../formula/evaluate { Angles }
import ../formula/parse { Mistake, parse, uses_angles }
import ../formula/tree { Formula, Function }
import ../formula/typeset { typeset }
import ../sheet/fields
import ../sheet/unit_checks { mislabeled_measurement }
import ../state
import ./field { Field, Problem, TextArea }
import ./printed { Printed }

type Parsed = understood(Formula) | mistaken(Mistake)

fn try_parse(text: Str) -> Parsed {
  :understood(parse(text) catch mistake { return :mistaken(mistake) })
}

pub view FormulaForm() {
  live text = state.current.formula
  live parsed = try_parse(@text)
  live unit_problem = fields.unit_problem(state.current, state.current.unit)

  <section>
    <header><h2>"Formula"</h2><Help/></header>
    // A long formula wraps, but it's still one line.
    <TextArea
      id="formula"
      class="formula"
      aria-label="Formula"
      placeholder="rho = m / V"
      autocomplete="off"
      autocapitalize="off"
      spellcheck="false"
      text={@text}
      on.keydown={if event.key == "Enter" { event.prevent_default() }}
      on.typed={state.set_formula(value.replace("\n", " "))}
    />
    <div class="unit">
      <label for="unit">"Unit of the result"</label>
      <Field
        id="unit"
        placeholder={if state.current.converts_units { "SI base units" }}
        text={state.current.unit}
        is_wrong={@unit_problem is not none}
        on.typed={state.set_unit(value)}
      />
    </div>
    <Problem message={@unit_problem}/>
    <div class="preview">
      match @parsed {
        :understood(formula) => <Printed piece={typeset(formula)}/>
        :mistaken(_) if @text.is_blank() => <p class="note">
          "Your formula is printed here as it's understood."
        </p>
        :mistaken(mistake) => <Marked text={@text} mistake={mistake}/>
      }
    </div>
    if uses_angles(@text) {
      if state.current.converts_units {
        <p>"An angle with no unit is in radians."</p>
      } else {
        <AngleChoice/>
      }
    }
  </section>
}

view Marked(text: Str, mistake: Mistake) {
  <div class="marked">
    <p class="formula">
      {text[..mistake.start]}<mark>{text[mistake.start..mistake.end]}</mark>{text[mistake.end..]}
    </p>
    <Problem message={mistake.message}/>
  </div>
}

view AngleChoice() {
  <div class="row">
    "Angles are in"
    <div class="segmented" role="group" aria-label="Angles">
      for angles in Angles.all {
        <button aria-pressed={state.current.angles == angles} on.click={state.set_angles(angles)}>
          {angles.name}
        </button>
      }
    </div>
  </div>
  if mislabeled_measurement(state.current) is some(name) {
    <Problem message="The unit of {name} suggests that your angles aren't in {state.current.angles.name}."/>
  }
}

view Help() {
  <menus.Popover class="ghost small" popup_label="How to write a formula">
    view label() { "What can I type?" }
    <dl class="help">
      <dt>"Signs"</dt>
      <dd>"+ - * / ^ and brackets. A space multiplies, so m g is a product but mg is one name."</dd>
      <dt>"Names"</dt>
      <dd>"Any word is a measurement. Type rho for ρ, and m_1 for a subscript."</dd>
      <dt>"Constants"</dt>
      <dd>
        "pi, and numbers such as 6.02e23, which count as exact. For a power of Euler's number, write exp(x)."
      </dd>
      <dt>"Functions"</dt>
      <dd>{Function.all.map(function => function.name).join(", ")}</dd>
    </dl>
  </menus.Popover>
}
