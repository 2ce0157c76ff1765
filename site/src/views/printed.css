.printed { --symbol-size: 1em; display: flex; overflow-x: auto; font: 1.5rem/1.2 var(--font-math) }
.whole { display: flex; margin: auto; padding: 0.4em 0.2em; white-space: nowrap }

.run { display: inline-flex; gap: 0.12em; align-items: center; justify-content: center }
.sign { margin-inline: 0.14em }

.fraction { display: inline-grid }
.fraction > .run { padding: 0.16em 0.2em }
.below { border-top: 1.5px solid }

.exponent { align-self: start; margin: -0.25em 0 0.6em; font-size: max(0.66em, 0.6rem) }

.root { position: relative; padding-left: 0.6em }
.radicand { padding: 0.15em 0.12em 0; border-top: 1.5px solid }
svg { position: absolute; left: 0; width: 0.6em; height: 100%; overflow: visible }
path { fill: none; stroke: currentColor; stroke-width: 1.3; vector-effect: non-scaling-stroke }

.bars, .brackets { min-height: 1.15em; padding-inline: 0.22em; border-inline: 1.5px solid }
.brackets { border-inline-width: 2px; border-radius: 0.3em / 50% }
