// What's saved in the browser: the open sheet, and those that were open before it.
import json { Json }
import ./examples { Example }
import ./sheet { Sheet }

// The latest of the earlier sheets comes first.
//
// `openings` is only for undo, which mustn't carry typing from one sheet into the next. It counts
// the sheets that have been opened, and when it changes, every tab drops its fields' undo steps
// (views/field.stet). It's saved so that a tab can tell another sheet from a change to this one.
pub data Notebook { current: Sheet, earlier: List<Sheet> = [], openings: Int = 0 }
pub Notebook is Json

pub fn Notebook.open(edit self, sheet: Sheet) {
  claim @current == sheet and @openings != old @openings

  // Opening one sheet never loses another that someone has worked on.
  claim every kept in old @earlier { kept == sheet or @earlier.has(kept) }
  claim old @current == sheet or is_untouched(old @current) or @earlier.has(old @current)

  @earlier.retain(kept => kept != sheet)
  if @current != sheet and not is_untouched(@current) { @earlier.insert(0, @current) }
  @current = sheet
  @openings += 1
}

pub fn is_untouched(sheet: Sheet) -> Bool {
  sheet == Sheet {}
    or sheet == Sheet.blank()
    or Example.all.any(example => example.sheet() == sheet)
}

test "only sheets that were worked on are kept, and each only once" {
  (mine, other) = (Sheet { formula: "a" }, Sheet { formula: "b" })
  var notebook = Notebook { current: Sheet {} }
  for sheet in [mine, Example.pendulum.sheet(), other, Sheet.blank(), mine, mine, Sheet {}] {
    notebook.open(sheet)
  }

  expect notebook.earlier == [mine, other]
}
