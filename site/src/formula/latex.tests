import ./parse { parse }

fn written(text: Str) -> Text { from_piece(typeset.typeset(parse(text))) }

expect written("asin(x) - log10(y)") == `\arcsin \left(x\right) - \log_{10} \left(y\right)`
expect written("sqrt(abs(x_1)) * 2") == `\sqrt{\left|x_{\mathrm{1}}\right|} {\times} 2`

expect upright("MPa m^0.5") == `\mathrm{MPa\,m^{0.5}}`
