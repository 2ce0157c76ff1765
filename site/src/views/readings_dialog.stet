import widgets/dialog
import ../sheet/readings { average }
import ../sheet/sheet { Entry }
import ../state
import ./field { TextArea }
import ./symbol { Symbol }

pub view ReadingsDialog(name: Str, position: Size, on.close) {
  var at_first = state.current.entry(name).readings
  var last_typed: Text? = none
  live text = state.current.entry(name).readings
  live averaged = average(@text)

  fn keep(readings: Str) {
    @last_typed = Text(readings)
    state.set_entry(name, Entry { ..state.current.entry(name), readings })
  }

  // Only this takes the typing back, since Escape or a click outside may be a slip. It leaves alone
  // whatever another tab has put there since.
  fn cancel() {
    if @last_typed == @text { keep(@at_first) }
    on.close()
  }

  fn use_average() {
    :found(_, mean) = @averaged else return
    (value, uncertainty) =
      (as_typed(mean.value, mean.power), as_typed(mean.uncertainty, mean.power))
    state.set_entry(name, Entry { ..state.current.entry(name), value, uncertainty })
    on.close()
  }

  <dialog.Dialog aria-label="Repeated readings" on.close={on.close()}>
    <form on.submit={use_average()}>
      <h2>"Repeated readings of " <Symbol name={name} position={position}/></h2>
      <label>
        "Type them with spaces between, or paste a column"
        <TextArea
          aria-label="Readings"
          autofocus
          placeholder="1.902 1.908 1.904"
          text={@text}
          on.typed={keep(value)}
        />
      </label>
      <p class="average" role="status">
        match @averaged {
          :too_few => "It takes two readings or more."
          :unreadable(word) => "“{word}” isn't a number. Use a point for decimals."
          :crowded(line) => "“{line}” has more than one number. Put just one reading on each line."
          :too_large => "These are too large to average."
          :no_scatter => "These are all alike, so take the uncertainty from your instrument instead."
          :found(count, mean) => {
            "The mean of {count} readings is " <strong>{mean.with_unit("")}</strong> "."
          }
        }
      </p>
      <p class="note">
        "The uncertainty is the standard error of the mean. It leaves out any error that all the readings share, "
        "and is itself rough if there are only a few."
      </p>
      <footer>
        <button type="button" on.click={cancel()}>"Cancel"</button>
        <button class="primary" disabled={@averaged is not :found(_, _)}>"Use the mean"</button>
      </footer>
    </form>
  </dialog.Dialog>
}

fn as_typed(digits: Str, power: Int) -> Text {
  plain = digits.replace("−", "-")
  if power == 0 { plain } else { "{plain}e{power}" }
}
