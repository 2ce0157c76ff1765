import widgets/menus
import ../state
import ../units/known { Known, Prefix, spellings }

pub view UnitsSwitch() {
  <div class="row">
    <label>
      <input
        type="checkbox"
        role="switch"
        checked={state.current.converts_units}
        on.change={state.set_converts_units(checked)}
      />
      "Convert units"
    </label>
    <menus.Popover class="ghost small end" popup_label="The units that can be converted">
      view label() { "Which units?" }
      <dl class="known">
        <dt>"With or without a prefix"</dt>
        <dd>{listed(true)}</dd>
        <dt>"Prefixes"</dt>
        <dd>{Prefix.all.map(it => spellings(it.symbol, it.alias).join(" or ")).join(", ")}</dd>
        <dt>"Without a prefix"</dt>
        <dd>{listed(false)}</dd>
        <dt>"Together"</dt>
        <dd>"Use spaces, ·, /, brackets and powers, as in g/cm³, kg m^-3, 1/s and J/(mol K)."</dd>
      </dl>
    </menus.Popover>
  </div>
}

fn listed(has_prefixes: Bool) -> Text {
  Known.all
    .filter(unit => unit.has_prefixes == has_prefixes)
    .map(unit => spellings(unit.symbol, unit.alias).join(" or "))
    .join(", ")
}
