// The sheet that's open, what follows from it, and every way to change it.
import router
import storage
import widgets/toasts
import ./formula/evaluate { Angles }
import ./rules/rounding { Figures }
import ./sheet/examples { Example }
import ./sheet/notebook { Notebook, is_untouched }
import ./sheet/outcome { work_out }
import ./sheet/sharing
import ./sheet/sheet { Entry, Link, Sheet }

live saved = storage.slot("how-sure", Notebook { current: Example.density.sheet() })

pub live is_unreadable = @saved.is_unreadable
pub live current = @saved.value.current
pub live earlier = @saved.value.earlier
pub live openings = @saved.value.openings
pub live worked = work_out(@current)

pub fn set_formula(text: Str) { @saved.change(it => it.current.formula = text) }
pub fn set_unit(text: Str) { @saved.change(it => it.current.unit = text) }
pub fn set_target(text: Str) { @saved.change(it => it.current.target = text) }
pub fn set_converts_units(is_on: Bool) { @saved.change(it => it.current.converts_units = is_on) }
pub fn set_angles(angles: Angles) { @saved.change(it => it.current.angles = angles) }
pub fn set_figures(figures: Figures) { @saved.change(it => it.current.figures = figures) }
pub fn set_entry(name: Str, entry: Entry) { @saved.change(it => it.current.entries[name] = entry) }
pub fn set_link(link: Link) { @saved.change(it => it.current.set_link(link)) }
pub fn remove_link(link: Link) { @saved.change(it => it.current.remove_link(link)) }
pub fn forget_earlier() { @saved.change(it => it.earlier.clear()) }

pub fn open(next: Sheet) {
  if next != @current and not is_untouched(@current) {
    toasts.show("Your last calculation is kept under Open.")
  }

  @saved.change(it => it.open(next))
}

task open_shared_link {
  restart on router.fragment()

  if router.fragment() == "" { return }
  match sharing.decode(router.fragment()) {
    some(shared) => {
      // Opening it is a change, which comes before the page's own notice can be seen.
      if @is_unreadable {
        toasts.show(
          "Your saved work couldn't be read, and this link has replaced it.",
          kind: :warning,
          duration: 0s,
        )
      }

      open(shared)
    }
    none => toasts.show("That link can't be read. It may have been cut short.", kind: :error)
  }

  // If the link stayed in the address, a reload would open it again over any changes.
  router.replace("./")
}
