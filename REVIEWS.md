# Reviews

## 2027-01-08, at 6f3994c

Two bugs, both in unusual spellings. Everything here was seen in the built page, in Chromium.

**What I tried.** 1,500 generated calculations, with mixed units, correlations, and uncertainties and
targets in units of their own. Every result, sensitivity, offer, range and floor agreed with separate
arithmetic to 50 figures. By hand: about 100 odd numbers, units and targets; ties and targets at the
floor; the limits of floats; a reload, two tabs, a link opened twice or cut short, and getting
replaced work back; full and damaged storage; and 390 wide. No work was lost without a notice. With 40
measurements, every pair correlated and a long formula, a link opens in 2.3 s and an edit takes 1.3 s.

### Bugs

1. **Grouped figures before a slash silently lose their last 1, which can make a measurement exact.**
   - Input: conversion on, the formula `k`, and k = `0.0123` ± `0.000 1 /s` in `1/s`, which is the
     result's unit too. `0.000 1/s` does the same.
   - Right: a refusal beside the field. README.md refuses `0.000 1 mm` because its 1 "could be a figure
     or a unit", and so could this one. `0.0001/s` is refused too. She can't have meant zero.
   - Seen: (0.0123 ± 0.0000) 1/s, with no warning or note. Both write-ups call k exact.
2. **The LaTeX loses a unit's power if there's a space in it.**
   - Input: the opening density, with the result's unit `g / cm ^ 3`. The page takes that as g/cm³.
   - Right: the 3 is a superscript, as it is for `g/cm^3`. This text goes into a thesis.
   - Seen: `\mathrm{g\,/\,cm\,\,3}`, in the result and in every sensitivity. Likewise `g cm^ -3` gives
     `\mathrm{g\,cm\,-3}`, and for another formula `nV/Hz^(1 / 2)` gives `\mathrm{nV/Hz^{1}\,/\,2)}`.

### For the owner to decide

These follow README.md, but each can give a wrong answer with no warning. The first matters most.

1. **Should a unit on the uncertainty be refused where the value has none?** Someone who types
   30 ± `0.5°` and leaves the unit field blank gets 30 radians ± 0.5 degrees. The write-ups still quote
   it as 30 ± 0.5°, which a reader takes as degrees throughout.
   - `sin(a pi / 180)` gives 0.50000 ± 0.00013, where she meant 0.5000 ± 0.0076. The value looks right
     and the uncertainty is 57 times too small. It isn't warned of as converting twice, since an
     uncertainty's unit doesn't count.
   - `sin(a)` gives −0.9880 ± 0.0013. The only hint is the line on radians that any sine gets.
   - `c` at 400 ± `5 ppm` gives 400.0000000 ± 0.0000050, and is written up as "c = 400 ± 5 ppm".
2. **Should ppm in a plus-or-minus mean a part of the value, or be refused?** 1.5 ± `20 ppm` is
   ±0.000020, where a datasheet means ±0.000030. Angles are pure numbers, so 30° ± `20 ppm` is accepted
   too, as ±0.0011° and not ±0.0006°.
3. **Should a plus-or-minus such as `0.5% g` be refused?** It's read as 0.5 hundredths of a gram. So
   24.31 g ± `0.5% g` is ±0.0050 g, while ± `0.5%` is ±0.12 g.
4. **Should more ways of converting twice be warned of?** `asin(x) * 57.3` at 0.5 is 1719°. `0.01 p m`
   with 5 % and 200 g is 0.1 g. `m / 1000` with 200 g is 2 × 10⁻⁴ kg, and README.md doesn't name that one.

These limits were settled by earlier tickets, and are still as README.md says.

- 1 rad/s is 1 Hz. That now reaches uncertainties: 314 rad/s ± `0.1 Hz` is ±0.10 rad/s, and not ±0.63.
- The curvature check stops at the 95% range, so `abs(x) - x` at 2 ± 1 is 0 ± 0, and `a + 1 / x` at
  10 ± 5 and 1 ± 0.4 passes.
- With conversion off, `pi / 2 - asin(x)` at 0.5 is shown as 1.047° with no warning.
- A difference of 5 °C is taken as 278.15 K, with a note. Floats can leave a trace, with a warning.
- A killed browser can lose a minute of typing. I didn't try that one.

### What the proofs allow

In a scratch copy I made six slips at once, and all 119 claims were still proved. They negated each
value as it's read, multiplied an uncertainty that has its own unit by ten, converted it the wrong way
round, ignored the size of the result's unit, dropped one warning when another stood, and took any
calculation with no target for a blank one. The committed program has none of these, but only tests
guard against them.
