.descent {
  position: relative;
  height: 12rem;
  margin: 0.3rem 3rem 1.7rem 2.8rem;
  border: solid var(--muted-foreground);
  border-width: 0 0 1px 1px;
}

svg { display: block; width: 100%; height: 100% }
polyline, line { fill: none; vector-effect: non-scaling-stroke }
polyline { stroke: var(--tint); stroke-width: 2.5 }
line { stroke: var(--good); stroke-dasharray: 5 4 }
rect { fill: var(--good); opacity: 0.09 }

.level, .name { position: absolute; translate: 0 -50%; white-space: nowrap }
.level { right: calc(100% + 0.45rem) }
.wanted { color: var(--good) }
.name { left: calc(100% + 0.3rem); max-width: 3.5rem; overflow-x: clip; text-overflow: ellipsis }

.dot {
  position: absolute;
  width: 0.8rem;
  aspect-ratio: 1;
  translate: -50% -50%;
  border: 3px solid var(--tint);
  border-radius: 50%;
  background: var(--paper);
}

.ticks { position: absolute; inset: calc(100% + 0.2rem) 0 auto; display: flex; justify-content: space-between }
figcaption { text-align: center }
