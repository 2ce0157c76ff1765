import browser
import ../state

// A browser keeps a field's undo steps when the page fills it, and would apply them to the new
// text. They only go with the element. So a field is replaced once it has a text that wasn't typed
// there, or belongs to another calculation. Field and TextArea see to that, so use one of them
// wherever there's text to type.
helper undo_steps(text: Str) {
  var field: HTMLElement? = none
  var had_focus = false
  var typed = Text(text)
  var opening = state.openings
  pub var key = 0

  pub fn note_typing(value: Str) { @typed = value }

  // If the element replaces one that had the focus, it takes the focus, and this returns that one.
  pub fn attach(element: HTMLElement) -> HTMLElement? {
    replaced = replace(edit @field, element)
    if not @had_focus { return none }
    element.focus()
    replaced
  }

  task drop_when_filled {
    restart on text, @typed, state.openings

    if text == @typed and state.openings == @opening { return }
    @had_focus = @field is some(element) and element.is_same_node(document.active_element)
    @typed = text
    @opening = state.openings
    @key += 1
  }
}

// A field for symbols and numbers, which a phone mustn't correct or capitalize.
pub view Field(text: Str, is_wrong: Bool = false, on.typed: Text, ...input) {
  live undo = undo_steps(text)

  <input
    key={@undo.key}
    autocomplete="off"
    autocapitalize="off"
    spellcheck="false"
    aria-invalid={if is_wrong { "true" }}
    value={text}
    on.mount={_ = @undo.attach(element)}
    on.input={
      @undo.note_typing(value)
      on.typed(value)
    }
    ...
  />
}

// A field for a longer text. It keeps its caret when it's replaced, since she may be in the middle.
pub view TextArea(text: Str, on.typed: Text, ...textarea) {
  live undo = undo_steps(text)

  <textarea
    key={@undo.key}
    value={text}
    on.mount={
      if @undo.attach(element)?.as<HTMLTextAreaElement>() is some(replaced) {
        element.set_selection_range(replaced.selection_start, replaced.selection_end)
      }
    }
    on.input={
      @undo.note_typing(value)
      on.typed(value)
    }
    ...
  ></textarea>
}

pub view Problem(message: Str?) {
  if message is some(text) { <p class="problem" role="alert">{text}</p> }
}
