import browser
import ../state

// A browser keeps a field's undo steps when the page fills it, and would apply them to the new
// text. They only go with the element. So every text field takes its `key` from one of these, and
// is replaced once it has a text that wasn't typed there, or belongs to another calculation.
pub helper undo_steps(text: Str) {
  var field: HTMLElement? = none
  var had_focus = false
  var typed = Text(text)
  var opening = state.openings
  pub var key = 0

  pub fn note_typing(value: Str) { @typed = value }

  pub fn attach(element: HTMLElement) {
    replaced = replace(edit @field, element)
    if not @had_focus { return }
    element.focus()

    // She may be in the middle of a formula, where she has just pasted a line break.
    if replaced?.as<HTMLTextAreaElement>() is some(before)
        and element.as<HTMLTextAreaElement>() is some(area) {
      area.set_selection_range(before.selection_start, before.selection_end)
    }
  }

  task drop_when_filled {
    restart on text, @typed, state.openings

    if text == @typed and state.openings == @opening { return }
    @had_focus = @field is some(element) and element.is_same_node(document.active_element)
    @typed = text
    @opening = state.openings
    @key += 1
  }
}

// A field for symbols and numbers, which a phone mustn't correct or capitalize.
pub view Field(text: Str, is_wrong: Bool = false, on.typed: Text, ...input) {
  live undo = undo_steps(text)

  <input
    key={@undo.key}
    autocomplete="off"
    autocapitalize="off"
    spellcheck="false"
    aria-invalid={if is_wrong { "true" }}
    value={text}
    on.mount={@undo.attach(element)}
    on.input={
      @undo.note_typing(value)
      on.typed(value)
    }
    ...
  />
}

pub view Problem(message: Str?) {
  if message is some(text) { <p class="problem" role="alert">{text}</p> }
}
