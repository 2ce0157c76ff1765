.judgment { font-size: 1.02rem }
.judgment strong { color: var(--caution) }
.judgment .holds { color: var(--good) }

figure { --simulated: light-dark(#9dbcd6, #456b8a); display: grid; gap: 0.45rem; text-align: center }
svg { display: block; width: 100% }
polyline { fill: none; vector-effect: non-scaling-stroke; stroke-linejoin: round }
.straight { stroke: var(--foreground); stroke-width: 1.4; stroke-dasharray: 5 4 }

.histogram { height: 9.5rem; border-bottom: 1px solid var(--muted-foreground) }
rect { fill: var(--simulated) }

.range { display: flex; flex-direction: column; min-width: 0 }
.range p { align-self: center; min-width: 9.5rem }
.span { height: 0.55rem; margin-bottom: 0.15rem }
.simulated .span { border: solid var(--simulated); border-width: 0 3px 3px }
.approximate .span { border: 1.5px solid; border-top: 0; border-bottom-style: dashed }

.sections { display: flex; flex-wrap: wrap; gap: 0.6rem; justify-content: center; margin-top: 0.6rem }
.sections > div { flex: 1 1 5.5rem; max-width: 12rem; overflow-wrap: anywhere }
.sections svg { height: 6.5rem; margin-bottom: 0.2rem; border-radius: var(--radius); background: var(--desk) }
.curve { stroke: var(--tint); stroke-width: 5; opacity: 0.6 }
