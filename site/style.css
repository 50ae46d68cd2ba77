@import "stet/look";

@palette { color: #ffd95e; gray: cool }

:root {
  --left-foot: #ff9ec7;
  --right-foot: #86dcff;
  --both-feet: #ffe98a;
  --dusk: #1b1c4a;
  --slate: #262838;
  --faint-chalk: #c6c9d8;
  --alarm: #ff8f85;
  --notice: #ffc48a;
  --font-size: 1rem;
  --font-heading: "Chalkboard SE", ui-rounded, "Comic Sans MS", var(--font-sans);

  /* The panels are measured in rems, and fit any window when that's 16px. So a rem follows the
     browser's text size only up to --room, which is the most that each layout below can take. Here
     a side is 15.5rem wide, the course is 87vh wide, and the left side is 35rem high. */
  --room: min((100vw - 87vh) / 31, 100vh / 35, 100vw / 61);

  font-size: min(1rem, max(16px, var(--room)));
  color-scheme: dark;
}

/* This is the browser's text size, for whatever has more room than the panels. */
@property --chosen-size { syntax: "<length>"; inherits: true; initial-value: 16px }
body { font-size: medium; --chosen-size: 1em }

/* The street's colors at each hour of the day. */
.noon {
  --sky-high: #62b8ee;
  --sky-low: #dcf3fb;
  --sun: #fffbe0;
  --sun-height: -42px;
  --lawn: #7fbf63;
  --sidewalk: #515664;
  --glass: #b5e0f2;
  --daylight: 100%;
  --starlight: 0;
}

.afternoon {
  --sky-high: #7db0e0;
  --sky-low: #ffe7b3;
  --sun: #fff3b8;
  --sun-height: -26px;
  --lawn: #93b957;
  --sidewalk: #575461;
  --glass: #d5e6e6;
  --daylight: 94%;
  --starlight: 0;
}

.sunset {
  --sky-high: #6a5aa8;
  --sky-low: #ffa877;
  --sun: #ffdf8f;
  --sun-height: -4px;
  --lawn: #66894f;
  --sidewalk: #4a4459;
  --glass: #ffd98a;
  --daylight: 72%;
  --starlight: 0.3;
}

.night {
  --sky-high: #10173d;
  --sky-low: #39447f;
  --sun: #e9edff;
  --sun-height: -44px;
  --lawn: #2b4d4a;
  --sidewalk: #2f3349;
  --glass: #ffe28a;
  --daylight: 40%;
  --starlight: 1;
}

.dawn {
  --sky-high: #8f9fe0;
  --sky-low: #ffd3d6;
  --sun: #fff0d0;
  --sun-height: -12px;
  --lawn: #6da56b;
  --sidewalk: #4c4f63;
  --glass: #f6e3c8;
  --daylight: 84%;
  --starlight: 0;
}

main {
  position: fixed;
  inset: 0;
  overflow: hidden;
  font-size: 1rem;
}

.scene {
  position: absolute;
  inset: 0;
  width: 100%;
  height: 100%;
  cursor: crosshair;
  outline: none;
  touch-action: none;
  user-select: none;
}

/* The street can be aimed at through the gaps between the panels. */
.panels {
  position: absolute;
  inset: 1rem;
  display: grid;
  grid-template:
    "title news tools" auto
    "title news company" auto
    "score news legend" 1fr
    "pocket . legend" auto
    / 14.5rem 1fr 14.5rem;
  gap: 0.45rem 1rem;
  pointer-events: none;
}

.panel {
  padding: 0.75rem 1rem;
  border-radius: 0.9rem;
  background: var(--slate);
  color: #fffaf0;
  box-shadow: 0 3px 12px #0000002a;
  pointer-events: auto;
}

.tone-good { --tone: #9df0b4 }
.tone-poor { --tone: var(--both-feet) }
.tone-bad { --tone: var(--alarm) }

dialog, dialog::backdrop { pointer-events: auto }
dialog { background: var(--slate); font-size: clamp(1rem, 4.4vmin, var(--chosen-size)) }

@keyframes pop { from { opacity: 0; scale: 0.7 } }

@media (width < 980px) or (height < 560px) {
  :root { --room: min(100vw / 41, 100vh / 22.5) }

  .panels {
    inset: 0.5rem;
    grid-template:
      "title company score score" auto
      "pocket . . news" 1fr
      "pocket . . tools" auto
      / auto auto 1fr 25%;
    gap: 0.35rem;
  }

  /* The title gives up its room to the players. */
  .panels.for-match {
    grid-template:
      "company news score" auto
      "pocket news score" 1fr
      "pocket . tools" auto
      / auto 1fr auto;
  }
}

@media (orientation: portrait) {
  :root { --room: min(100vw / 22.5, 100vh / 40) }

  .panels {
    grid-template:
      "title company tools" auto
      "score score score" auto
      "news news news" auto
      "pocket pocket pocket" 1fr
      / 1fr auto auto;
  }

  .panels.for-match {
    grid-template:
      "company tools" auto
      "score score" auto
      "news news" auto
      "pocket pocket" 1fr
      / 1fr auto;
  }
}
