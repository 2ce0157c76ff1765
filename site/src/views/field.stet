// A field for symbols and numbers, which a phone mustn't correct or capitalize.
pub view Field(text: Str, is_wrong: Bool = false, on.typed: Text, ...input) {
  <input
    autocomplete="off"
    autocapitalize="off"
    spellcheck="false"
    aria-invalid={if is_wrong { "true" }}
    value={text}
    on.input={on.typed(value)}
    ...
  />
}

pub view Problem(message: Str?) {
  if message is some(text) { <p class="problem" role="alert">{text}</p> }
}
