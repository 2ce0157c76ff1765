import icons { Icon }
import ../sheet/fields
import ../sheet/sheet { Entry }
import ../sheet/spread { read_uncertainty }
import ../state
import ./field { Field, Problem }
import ./readings_dialog { ReadingsDialog }
import ./symbol { Symbol }
import ./units_switch { UnitsSwitch }

pub view MeasurementsForm() {
  live names = state.current.names()

  <section>
    <h2>"Measurements"</h2>
    <UnitsSwitch/>
    if @names.is_empty() {
      <p class="note">"Each name in the formula gets a row here."</p>
    } else {
      <div class="measurements">
        <div class="measurement note" aria-hidden="true">
          <span></span>
          <div class="fields">
            <span>"Value"</span>
            <span class="spread">"± Uncertainty"</span>
            <span>"Unit"</span>
          </div>
        </div>
        for position, name in @names key name { <MeasurementRow name={name} position={position}/> }
      </div>
      <p class="note">
        "Give one standard deviation, as an amount or a percentage such as 2%. "
        if state.current.converts_units {
          "Type each in its instrument's unit. An uncertainty can have a unit of its own, such as 50 µm."
        } else {
          "Units are only labels, and aren't converted."
        }
      </p>
    }
  </section>
}

view MeasurementRow(name: Str, position: Size) {
  var is_averaging = false
  live entry = state.current.entry(name)
  live value_problem = fields.problem(() => fields.number(@entry.value))
  live uncertainty_problem =
    fields.problem(() => read_uncertainty(@entry, state.current.converts_units))
  live unit_problem = fields.unit_problem(state.current, @entry.unit)

  <div class="measurement">
    <span class="name"><Symbol name={name} position={position}/></span>
    <div class="fields">
      <Field
        aria-label="Value of {name}"
        text={@entry.value}
        is_wrong={@value_problem is not none}
        on.typed={state.set_entry(name, Entry { ..@entry, value })}
      />
      <span class="spread">
        <span aria-hidden="true">"±"</span>
        <Field
          aria-label="Uncertainty of {name}"
          text={@entry.uncertainty}
          is_wrong={@uncertainty_problem is not none}
          on.typed={state.set_entry(name, Entry { ..@entry, uncertainty: value })}
        />
      </span>
      <Field
        aria-label="Unit of {name}"
        text={@entry.unit}
        is_wrong={@unit_problem is not none}
        on.typed={state.set_entry(name, Entry { ..@entry, unit: value })}
      />
    </div>
    <button
      class="ghost icon"
      aria-label="Average readings of {name}"
      data-tip="Average repeated readings"
      on.click={@is_averaging = true}
    >
      <Icon name={icons.tally_5}/>
    </button>
    <Problem message={@value_problem else @uncertainty_problem}/>
    <Problem message={@unit_problem}/>
  </div>
  if @is_averaging {
    <ReadingsDialog name={name} position={position} on.close={@is_averaging = false}/>
  }
}
