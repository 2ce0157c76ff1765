# Reviews

## 2027-01-08, at 6f3994c

Two bugs, both in unusual spellings. Everything here was seen in the built page, in Chromium.

**What I tried.** 1,500 generated calculations, with mixed units, correlations, and uncertainties and
targets in units of their own. Every result, sensitivity, offer, range and floor agreed with separate
arithmetic to 50 figures. By hand: about 100 odd numbers, units and targets; ties and targets at the
floor; the limits of floats; a reload, two tabs, a link opened twice or cut short, and getting
replaced work back; full and damaged storage; and 390 wide. No work was lost without a notice. With 40
measurements, every pair correlated and a long formula, a link opens in 2.3 s and an edit takes 1.3 s.

### Bugs

1. **Grouped figures before a slash silently lose their last 1, which can make a measurement exact.**
   - Input: conversion on, the formula `k`, and k = `0.0123` ± `0.000 1 /s` in `1/s`, which is the
     result's unit too. `0.000 1/s` does the same.
   - Right: a refusal beside the field. README.md refuses `0.000 1 mm` because its 1 "could be a figure
     or a unit", and so could this one. `0.0001/s` is refused too. She can't have meant zero.
   - Seen: (0.0123 ± 0.0000) 1/s, with no warning or note. Both write-ups call k exact.
2. **The LaTeX loses a unit's power if there's a space in it.**
   - Input: the opening density, with the result's unit `g / cm ^ 3`. The page takes that as g/cm³.
   - Right: the 3 is a superscript, as it is for `g/cm^3`. This text goes into a thesis.
   - Seen: `\mathrm{g\,/\,cm\,\,3}`, in the result and in every sensitivity. Likewise `g cm^ -3` gives
     `\mathrm{g\,cm\,-3}`, and for another formula `nV/Hz^(1 / 2)` gives `\mathrm{nV/Hz^{1}\,/\,2)}`.

### For the owner to decide

These follow README.md, but each can give a wrong answer with no warning. The first matters most.

1. **Should a unit on the uncertainty be refused where the value has none?** Someone who types
   30 ± `0.5°` and leaves the unit field blank gets 30 radians ± 0.5 degrees. The write-ups still quote
   it as 30 ± 0.5°, which a reader takes as degrees throughout.
   - `sin(a pi / 180)` gives 0.50000 ± 0.00013, where she meant 0.5000 ± 0.0076. The value looks right
     and the uncertainty is 57 times too small. It isn't warned of as converting twice, since an
     uncertainty's unit doesn't count.
   - `sin(a)` gives −0.9880 ± 0.0013. The only hint is the line on radians that any sine gets.
   - `c` at 400 ± `5 ppm` gives 400.0000000 ± 0.0000050, and is written up as "c = 400 ± 5 ppm".
2. **Should ppm in a plus-or-minus mean a part of the value, or be refused?** 1.5 ± `20 ppm` is
   ±0.000020, where a datasheet means ±0.000030. Angles are pure numbers, so 30° ± `20 ppm` is accepted
   too, as ±0.0011° and not ±0.0006°.
3. **Should a plus-or-minus such as `0.5% g` be refused?** It's read as 0.5 hundredths of a gram. So
   24.31 g ± `0.5% g` is ±0.0050 g, while ± `0.5%` is ±0.12 g.
4. **Should more ways of converting twice be warned of?** `asin(x) * 57.3` at 0.5 is 1719°. `0.01 p m`
   with 5 % and 200 g is 0.1 g. `m / 1000` with 200 g is 2 × 10⁻⁴ kg, and README.md doesn't name that one.

These limits were settled by earlier tickets, and are still as README.md says.

- 1 rad/s is 1 Hz. That now reaches uncertainties: 314 rad/s ± `0.1 Hz` is ±0.10 rad/s, and not ±0.63.
- The curvature check stops at the 95% range, so `abs(x) - x` at 2 ± 1 is 0 ± 0, and `a + 1 / x` at
  10 ± 5 and 1 ± 0.4 passes.
- With conversion off, `pi / 2 - asin(x)` at 0.5 is shown as 1.047° with no warning.
- A difference of 5 °C is taken as 278.15 K, with a note. Floats can leave a trace, with a warning.
- A killed browser can lose a minute of typing. I didn't try that one.

### What the proofs allow

In a scratch copy I made six slips at once, and all 119 claims were still proved. They negated each
value as it's read, multiplied an uncertainty that has its own unit by ten, converted it the wrong way
round, ignored the size of the result's unit, dropped one warning when another stood, and took any
calculation with no target for a blank one. The committed program has none of these, but only tests
guard against them.

## 2027-01-08, a second look, at 48fd82e

Two more bugs. Everything here was seen in the built page, in Chromium. The code hasn't changed since
the review above, so its bugs and questions still stand.

**What I tried,** where that review hadn't. 1,200 generated formulas, drawn from all 16 functions,
both angle units, each spelling of most signs, and correlations up to ±1. One was refused, for dividing
by `c - c`. The others' results agreed with separate arithmetic, their LaTeX formulas read back to the
same values, and no curvature verdict was clearly at odds with a separate simulation of 100,000 trials.
By hand: odd names, formulas nested to the limit, flat points and poles, correlations that cancel
wholly, repeated readings, undo and redo, a dead key, the slider, sorting the budget, the Copy button,
and blocked storage. 100,000 readings take 1.7 s, and a menu of 1,000 earlier calculations takes 0.5 s.
I didn't compile the LaTeX, look at a printout, or try another browser.

### Bugs

1. **A π in a subscript multiplies the result by π.**
   - Input: New, and the formula `A = g_m r_π`, as a transistor's gain is written. Fill in the two
     rows with 40 ± 1 mS and 2.5 ± 0.1 kΩ.
   - Right: 100.0 ± 4.7, which `g_m r_pi` gives, or else a refusal. The help says that `_` makes a
     subscript, and `x_α` and `x_ρ` are each one name. Nobody writes `r_π` to mean r times π.
   - Seen: 314 ± 15, with no warning, and the write-up says "The formula A = g_m r_π gives 314 ± 15".
     The only hints are that the row is called r, and that the printed π isn't lowered. The pion's
     `E = m_π c^2` is π times too large as well. `m_π - m` takes two masses for one measurement.
2. **Undo after opening a calculation adds another one's text to it, and that's saved.**
   - Input: change the opening density's m to `30`, and reload. Open the density example, backspace
     over all of its `24.31`, and type `25`. Open the first calculation again, and press Ctrl+Z three
     times.
   - Right: m is still 30, or the calculation with 25 comes back. README.md says that what's typed is
     never rewritten.
   - Seen: m is `302`, which nobody typed, and ρ goes from 3.331 to (33.53 ± 0.24) g/cm³ with no
     notice. A reload keeps that, and Open has no copy with 30. One redo before the reload restores 30,
     but a second gives `30225`.
   - It takes a field that was emptied before. The formula does the same. So does a value after "Use
     the mean", where one Ctrl+Z gave `1.904671.905`. A bare field in Chromium does it too, once a
     script has set its text.

### For the owner to decide

Each can give a wrong answer, or a misleading write-up, with no warning beside it.

1. **Should `2E1` be refused where E1 is one of the formula's measurements?** `(E1 + E2)/(2E1)` with
   4 ± 0.1 and 6 ± 0.1 gives 0.5000 ± 0.0071, where she meant 1.250 ± 0.023. `2E1` is read as 20, and
   so is the `2e+1` of `a(1+e)/(2e+1)`. The printed formula does show the 20, but README.md says that
   what could be read two ways is refused.
2. **Should a mislabeled measurement's warning go by the result and into the write-ups?** With
   conversion off and radians chosen, `sin(a)` at 35 ± 0.1 in `°` is −0.428 ± 0.090, and not
   0.5736 ± 0.0014. The page says so under the formula, but neither write-up warns of it. README.md's
   "a mislabeled angle" is only the result's.
3. **Should the LaTeX say which unit angles are in, as the words do?** In that case it has
   sin(a) = −0.428 beside a = 35.0°, and never mentions radians.
4. **Should readings be refused if each line has two numbers?** A pasted column of `9.806 65`,
   `9.806 71` and `9.806 59` is averaged to 37.4 ± 12.4. With a thin or no-break space it's refused.
   `1.902`, `1.908` and `1.904`, pasted with row numbers 1 to 3, give a plausible 1.952 ± 0.259 in place
   of 1.90467 ± 0.00176. The only hint is "The mean of 6 readings".
