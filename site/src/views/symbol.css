var { font-family: var(--font-math); font-size: var(--symbol-size, 1.2em); line-height: 1 }
sub { font-size: 0.68em; font-style: normal }
.tinted { color: var(--tint) }
