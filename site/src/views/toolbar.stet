import browser
import icons { Icon }
import widgets/dialog
import widgets/menus
import widgets/toasts
import ../sheet/examples { Example }
import ../sheet/outcome { summary }
import ../sheet/sharing
import ../sheet/sheet { Sheet }
import ../state

pub view Toolbar() {
  <div class="row toolbar">
    <button on.click={start_afresh()}><Icon name={icons.file_plus}/>"New"</button>
    <OpenMenu/>
    <button on.click={copy_link()}><Icon name={icons.link}/>"Copy link"</button>
  </div>
}

fn start_afresh() {
  state.open(Sheet.blank())
  Window.focus("formula")
}

action copy_link() {
  skip if running

  link = "{window.origin}{window.location.pathname}#{sharing.encode(state.current)}"
  if await Clipboard.write(link) {
    toasts.show("Copied a link that holds this whole calculation.", kind: :success)
  } else {
    toasts.show("This browser wouldn't copy the link.", kind: :error)
  }
}

action forget_earlier() {
  skip if running

  if await dialog.confirm(
    "Forget your earlier calculations?",
    accept: "Forget",
    is_destructive: true,
  ) {
    state.forget_earlier()
  }
}

view OpenMenu() {
  <menus.Menu>
    view label() { <Icon name={icons.folder_open}/>"Open" }
    <p class="note heading" aria-hidden="true">"Examples"</p>
    for example in Example.all {
      <Choice title={example.title} detail={example.lesson} on.pick={state.open(example.sheet())}/>
    }
    if not state.earlier.is_empty() {
      <p class="note heading" aria-hidden="true">"Your earlier calculations"</p>
      for i, kept in state.earlier key i {
        <Choice
          title={if kept.formula.is_blank() { "No formula" } else { kept.formula }}
          detail={summary(kept)}
          on.pick={state.open(kept)}
        />
      }
      <menus.MenuItem on.click={forget_earlier()}>"Forget these…"</menus.MenuItem>
    }
  </menus.Menu>
}

view Choice(title: Str, detail: Str, on.pick) {
  <menus.MenuItem aria-label={title} on.click={on.pick()}>
    <span class="choice">{title}<span class="note">{detail}</span></span>
  </menus.MenuItem>
}
