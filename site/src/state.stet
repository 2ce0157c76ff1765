// The sheet that's open, what follows from it, and every way to change it.
import ./formula/evaluate { Angles }
import ./rules/rounding { Figures }
import ./sheet/examples { Example }
import ./sheet/outcome { work_out }
import ./sheet/sheet { Entry, Link }

pub var current = Example.density.sheet()
pub live unit = Text(@current.unit.trim())
pub live worked = work_out(@current)

pub fn set_formula(text: Str) { @current.formula = text }
pub fn set_unit(text: Str) { @current.unit = text }
pub fn set_target(text: Str) { @current.target = text }
pub fn set_angles(angles: Angles) { @current.angles = angles }
pub fn set_figures(figures: Figures) { @current.figures = figures }
pub fn set_entry(name: Str, entry: Entry) { @current.entries[name] = entry }
pub fn set_link(link: Link) { @current.set_link(link) }
pub fn remove_link(link: Link) { @current.remove_link(link) }
