.summary {
  position: absolute;
  inset: 0.5rem;
  display: grid;
  gap: 0.5rem;
  max-width: 44rem;
  height: fit-content;
  max-height: calc(100% - 1rem);
  margin: auto;
  padding: clamp(1rem, 4vw, 2rem);
  overflow: auto;
  outline: none;
  box-shadow: 0 0 0 100vmax #10112488;
  text-align: center;
  animation: pop 0.4s;
}

h2, p, dl, dd { margin: 0 }
h2 { font-size: 1.5rem }
dt, small { font-size: 0.8rem; color: var(--faint-chalk) }
dl { display: grid; grid-template-columns: repeat(3, 1fr); gap: 0.5rem; align-items: end }
dl div { display: block }
dd { font: 700 1.3rem var(--font-heading) }
footer { justify-content: center; margin-top: 1rem }

.total { font: 700 clamp(2.6rem, 12vw, 4rem) / 1.1 var(--font-heading); color: var(--both-feet) }

svg { width: 100%; margin: 0.5rem 0; border-radius: 0.5rem; background: #ffffff0d }
rect { opacity: 0.42 }
.left { fill: var(--left-foot) }
.right { fill: var(--right-foot) }
.both { fill: var(--both-feet) }
polyline { fill: none; stroke: white; stroke-width: 80; stroke-linecap: round; stroke-linejoin: round }
.missed { fill: none; stroke: var(--alarm); stroke-width: 18 }
