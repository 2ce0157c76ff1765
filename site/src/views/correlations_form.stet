import icons { Icon }
import widgets/menus
import ../sheet/fields
import ../sheet/sheet { Link }
import ../state
import ./field { Field, Problem }
import ./symbol { Symbol }

pub view CorrelationsForm() {
  live names = state.current.names()
  live links = state.current.active_links()
  live unlinked = state.current.missing_links()

  if @links.is_empty() and @unlinked.is_empty() { return }
  <section tabindex="-1">
    <header>
      <h2>"Correlations"</h2>
      <menus.Menu class="ghost small" disabled={@unlinked.is_empty()}>
        view label() { <Icon name={icons.plus}/>"Add a pair" }
        for link in @unlinked key (link.first, link.second) {
          <menus.MenuItem aria-label={link.title()} on.click={state.set_link(link)}>
            <Ends link={link} names={@names}/>
          </menus.MenuItem>
        }
      </menus.Menu>
    </header>
    for link in @links key (link.first, link.second) { <LinkRow link={link} names={@names}/> }
    <p class="note">
      "Measurements that share an instrument often err together. At 1 they always err the same way, and at −1 "
      "opposite ways. A pair that isn't listed is independent."
    </p>
  </section>
}

view LinkRow(link: Link, names: [Text]) {
  live problem = fields.problem(() => fields.coefficient(link))
  live coefficient = fields.coefficient(link) catch _ { 0.0 }

  fn set(text: Str) { state.set_link(Link { ..link, coefficient: text }) }

  <div class="correlation">
    <Ends link={link} names={names}/>
    <input
      type="range"
      aria-label="Slider for {link.title()}"
      min="-1"
      max="1"
      step="0.01"
      value={@coefficient}
      on.input={set(value.to_fixed(2))}
    />
    <Field
      aria-label="Correlation of {link.title()}"
      text={link.coefficient}
      is_wrong={@problem is not none}
      on.typed={set(value)}
    />
    <button
      class="ghost icon"
      aria-label="Remove {link.title()}"
      on.click={state.remove_link(link)}
    >
      <Icon name={icons.x}/>
    </button>
    <Problem message={@problem}/>
  </div>
}

view Ends(link: Link, names: [Text]) {
  <span class="ends">
    <Symbol name={link.first} position={names.find(link.first)}/>
    " with "
    <Symbol name={link.second} position={names.find(link.second)}/>
  </span>
}
